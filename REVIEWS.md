# Reviews
Of the bugs below, 1, 2, 9 and 11 have since been fixed. So have 12, apart from `[NIT]`, and the Google
Groups sender in 7. With `--since`, a withdrawal now finds an earlier objection. The rest are open.

## 2027-01-09, at 37a8d3f
I read the code and ran the built program on about 110 handmade archives: missing messages, `--since`,
tags in subjects, pasted and Outlook quotations, HTML, greetings, withdrawals, and cited sections in
plain and Markdown drafts. I also tried the same file twice, a pipe, a file cut short, links and bad
dates. About 30,000 runs on random mail, drafts and rulings gave no panic, and each report listed
every message. 100,000 messages with labelled withdrawals took 4 seconds. All of the mail was made up.

Below, each message has its own sender, id and date, and "O" stands for
`[OBJECTION] The retry timer is too short for satellite links.`

### Bugs, worst first
**1. An objection vanishes with no note, when its parent is missing or left out by `--since`.**

| Date | From | Subject | In reply to | Text |
|-|-|-|-|-|
| 2026-03-02 | Pat | `Last call` | | Please comment. |
| 2026-03-04 | Ann | `[OBJECTION] Last call` | | The timer is too short. |
| 2026-03-05 | Bob | `[OBJECTION] Re: Last call` | Pat | Names must allow Unicode. |

- Right: with `--since 2026-03-04`, two unanswered objections (rule 6 in NOTES.md, and the ticket's
  "must hold"). Bob didn't reply to Ann, so he can't have inherited her tag. His objection is raised
  without the option, and with it if Ann's message is taken out.
- Got: "1 objection in 2 messages", and "None." to check by hand. Bob's words are nowhere in the report.
- It's the same with no option if Pat's message isn't in the files, or if Ann and Bob both use Bob's
  subject in reply to two different messages from before the period. If both use it with no
  references, Bob's objection only shows as "may have answered" hers.

**2. An objection's own email answers it, when it's copied below "Ann wrote:" with no marks.** Ann
sends O, a blank line and `Please fix this.` Bob replies:

    +1

    On 2 March, Ann Lee wrote:

    [OBJECTION] The retry timer is too short for satellite links.

    Please fix this.

- Right: unanswered, and supported by Bob, as it is without the last paragraph. Bob wrote only "+1",
  and NOTES.md says that what follows "Ann wrote:" is a quotation (and see rules 2 and 6).
- Got: "0 unanswered, 1 answered", with no note. The course says that Bob "answered it" with Ann's
  words, "Please fix this." It's the same in HTML mail that quotes with a `div`.
- A copied withdrawal counts too. Bob replies to O with `Hi Ann,`, a blank line and `[WITHDRAW]`, and is
  refused. Ann replies "No, it stands.", and copies that below "On Monday, Bob Roy wrote:". Her
  objection is then withdrawn. README.md owns up to a bare paste, but this one has an attribution.

**3. A quoted objection whose message is missing gets no note, if one of its lines is found
elsewhere.** Pat writes `The new text is this. A client MUST retry after five seconds.` The reply to
that is missing. Bob replies to the missing one, with both ids in his References:

    > [OBJECTION] I cannot accept the rule that
    > A client MUST retry after five seconds.
    > It breaks satellite links.

    +1

- Right: it's listed to check by hand, as README.md says of "an objection that survives only in a
  quotation". It is listed if Pat's message doesn't have that sentence.
- Got: "0 objections", and "None." to check by hand.
- An inline reply in Outlook's style is lost in the same way. Pat sends two paragraphs. Bob writes "See
  inline." above a copied header, and puts an `[OBJECTION] …` line between them with no blank lines.
  With blank lines around it, it's listed.

**4. A changed Markdown section is called the same, if a subheading begins with a number.** The objection
is `[OBJECTION] Section 2 makes clients retry.` Its draft has this between sections 1 and 3, and the
next draft changes `MUST` to `MUST NOT`:

    ## 2. Errors

    A server sends these.

    ### 429 Too Many Requests

    The client MUST retry.

- Right: "Section 2 changed" (rule 8, and "a section is compared with its subsections"). That's what it
  says if the subheading is `### Too Many Requests`.
- Got: "the text is the same in" the next draft. So it does with `### 1. First step`.

**5. Ordinary punctuation hides a cited section, and the text is then called the same.** Section 3
changes between two drafts, and section 2 doesn't. The objection is
`[OBJECTION] Section 2 conflicts with Section 3’s limit.`, with a curly apostrophe.
- Right: "Section 3 changed" (rule 8), as with a straight apostrophe.
- Got: "the text is the same". So it is with `“Section 3”`, `*Section 3*`, `Section 3(b)`,
  `Section 3—names are too short`, and a no-break space before the 3. If that's the only section in the
  text, and the subject has "Section 2", the subject's is compared in its place.

**6. A greeting answers an objection.** Ann sends O. Bob replies `Hi Ann, hi all,`, a blank line and `+1`.
- Right: unanswered, and supported by Bob (rule 7), as with `Hi Ann,` or no greeting.
- Got: answered, by the words "Hi Ann, hi all,". So it is by `Hi Ann (and all),`, `Greetings!` and
  `Good day`.
- A sign-off does it too. `Does anyone have an answer?` counts as an answer if the next lines are `Best`
  and `Bob`, though not with a blank line before them. So it does with `BR,` and `Bob`, or with
  `Sent from my iPhone`. NOTES.md's list of sign-offs leaves these out, but rule 7 doesn't.

**7. An author answers her own objection through a list that rewrites senders.** O is from
`Ann Lee <ann@x>`. The reply "It also hurts radio links." is from `"'Ann Lee' via Widgets" <w@list>`,
which is how Google Groups writes it, with no X-Original-From.
- Right: unanswered, since "the author's name at another address" can't answer (and rule 2). It is
  with `Ann Lee via Widgets`.
- Got: answered. So it is from `"Lee, Ann" <ann@home>` and `"Ann Lee (alee)" <ann@corp>`, though NOTES.md
  doesn't say whether those are the same name.

**8. A message is lost if a `>From ` line follows its mbox separator,** as some delivery programs leave
one. Ann sends O. Bob's reply is next in the file, and begins:

    From x Mon Mar  2 09:00:00 2026
    >From bob@x Mon Mar  2 09:00:00 2026
    Message-ID: <2@x>

- Right: two messages (rule 4), or else an error or a note.
- Got: "1 objection in 1 message", and "None." to check by hand. Bob's answer is nowhere.

### For the owner to decide
These follow README.md or NOTES.md, or aren't ruled out there. I saw each of them.

An open objection leaves the unanswered list, with no note:
- With `--since`, a withdrawal that was meant for an earlier objection takes one in the period. That's
  the open question in NOTES.md.
- A label outweighs a quotation. Ann has `[OBJECTION 1]` in two threads. In the second, she quotes the
  first one and writes `[WITHDRAW 1]` below it. The second is withdrawn.
- `[WITHDRAW] the timer` takes the objection that it replies to, though that's labelled `names`.
- The author's status line `Withdrawn: none` withdraws her objection. So does her paste of a bare
  `[WITHDRAW]` below "I do not accept it."
- Anybody can withdraw Ann's objection from their own address, by putting " via " in their name and her
  address in an X-Original-From header. The report shows only her address.
- Bob replies to Ann's `[OBJECTION] Re: Last call` with the same subject and an objection of his own.
  His isn't raised, and it answers hers.
- These count as answers: "Ping", a bounce that's marked `Auto-Submitted: auto-generated`, the objection
  pasted without its tag, "Ann:" or "Ann -" above "+1", and "Welcome to the list, Bob." below Bob's "+1".
- "Typo fixed." answers an email with a tag in its subject and a typo in its second paragraph. It also
  answers O if the typo was reported below Ann's name or a `--` line, even when Bob quotes it.

An objection is missed or cut short, with no note:
- It's in quoted text and doesn't begin its line, as in `[BR] [OBJECTION] …` inline in an Outlook reply,
  or in a table's row, `| 1 | [OBJECTION] … |`. NOTES.md says that "a tag anywhere else is listed".
- Its tag is close to a usual one: `OBJECTION - …`, `Objection (major): …`, or the subjects
  `Formal Objection to draft-widgets-02` and `draft-widgets-02: Objection: timer`.
- It's only in an HTML part, beside the text "View this in HTML". A picture gets no note either.
- An email with a tag in its subject opens with `Thanks,` on its own line. Only the subject is shown.
- One of its lines begins `>= 30 seconds`. It's shown only as far as the line above.

Drafts:
- The text is called the same when the section that's named is, but a changed passage is quoted below
  an objection that ends in a full stop, or is pasted after a colon with more words after it.
- "Unlike RFC 9110, Section 3 …" doesn't cite section 3, and "Section 3 of draft-gadgets" does.
- An objection from ten past midnight on a draft's publication day is put against that draft.

Other things:
- A folder of mail with a link to a file outside it stops the run. The error tells the chair to edit
  package.stet. Naming the link itself works.
- 5,000 objections that begin with the same ten words took 5 seconds, which is longer than the 100,000
  messages above.

## 2027-01-09, at 9af0f46
A second look at the same code, where the review above didn't go. I ran the built program on about 140
handmade archives: what list software does to senders and attachments, MIME parts, character sets, date
formats, withdrawals in guessed threads, styles of list, rulings, a group's own tags, and drafts with
figures and repeated text. Dates at the period's edge and the usual character sets were read correctly.
Nothing panicked. Emails of 4,000 paragraphs took up to 5.3 seconds, and a 140 MB chain that quotes its
whole history took 2. All of the mail was made up, and the lists' formats are from memory.

"O" is as above, and "N" stands for `[OBJECTION] Names must allow Unicode in every field.` The subject
is `Last call`, with "Re:" in a reply. The bugs' numbers go on from those above, which are still open.

### Bugs, worst first
**9. Anybody withdraws anybody's objection, on a list that puts "via" in brackets,** as Sympa does. O is
from `"Ann Lee" (via widgets Mailing List) <w@list>`, with `X-Original-From: ann@x`. The reply
`[WITHDRAW] Moot now.` is from `"Bob Roy" (via widgets Mailing List) <w@list>`, with
`X-Original-From: bob@x`.
- Right: unanswered, and Bob's attempt is refused (SPEC.md, and rule 2). It is with
  `Bob Roy via widgets <w@list>` and the same for Ann.
- Got: withdrawn, with no note. The course says that Ann Lee raised it and Bob Roy "withdrew it". It's
  the same with the brackets inside the quotation marks. A real answer from Bob only "followed it up".

**10. A withdrawal takes the wrong objection, when a message is missing.** Ann sends O, and then N in
reply to it. A reply to N is missing. Ann replies to that with `[WITHDRAW] Unicode is in, thanks.`, and
has an In-Reply-To but no References.
- Right: neither is withdrawn, and it's listed to check by hand, as it is with References. It "could
  mean two of its sender's objections", and only a guess from the subject puts it below O.
- Got: O is withdrawn, with no note, and N stays open. So it is with no In-Reply-To either.
- It also happens when she quotes the one that she means. Let N be the missing message, with References
  that lead back to O. Bob quotes N and answers it, and Ann writes `[WITHDRAW]` above or below a
  quotation of all that. O is withdrawn, though README.md says that it takes "the one that you quote".
  The only note is that N isn't counted. With N in the files, N is withdrawn.

**11. A message whose whole text Pipermail took out gets no note, and counts as an answer.** Ann sends
O. Bob's reply was only in HTML, so this is all that the archive has of it:

    An HTML attachment was scrubbed...
    URL: <http://lists.example/pipermail/w/attachments/1/attachment.html>

- Right: O is unanswered, and Bob's message is listed to check by hand (rules 6 and 9). There's no text
  for the HTML to be a copy of, and it may say "+1" or raise an objection.
- Got: Bob "answered it" with the notice, and "None." to check by hand. There's no note either if the
  message begins a thread, or has a blank text and a "next part" line above the notice.
- Blank text beside HTML that has O gets no note either, once the list adds its footer as another part.
  It's listed without the footer. Nor is `Skipped content of type multipart/alternative` listed.
- An encrypted reply is listed, but it answers O with the words "-----BEGIN PGP MESSAGE-----".

**12. A reply to one item of a list answers the objection in another.** Ann sends this, and Bob quotes
only its second line and writes `Fixed.`:

    i. [OBJECTION] The retry timer is too short for satellite links.
    ii. There is a typo in the abstract.

- Right: unanswered (SPEC.md, and rule 3, "with or without blank lines"), as with `1.` and `2.`
- Got: answered, with no note. So it is with `(i)` and `(ii)`, with `1.` and `1a.`, and with no numbers
  if the second line begins `[NIT]`.
- So it is with `1.` and `2.` too, if the tag is in the subject. With a blank line between the items,
  Bob only "may have answered".
- Rulings don't part them. Under the subject `[OBJECTION] Two things`, Ann lists `1. The timer is too
  short.` and `2. Names must allow Unicode.`, and the chair rules each an objection. The report says "O1
  is an objection" twice, and a reply to the first item leaves nothing unanswered. With no tag in the
  subject there are two, as NOTES.md says of a list.
- If the second line is `ii.` and N, there's one objection and a note. Ruling N an objection only
  removes the note, and N is still answered by a reply to the first line.

**13. Changed text is called the same, if its old words are somewhere else in the new draft.** The
objection is `[OBJECTION] Section 2.1 lets anybody delete.` Sections 1.1 and 2.1 are both titled
`Authentication`, and both say `None is required.` The next draft changes 2.1 to `A signature is required.`
- Right: "Section 2.1 changed" (rule 8).
- Got: "the text is the same".
- So it is for the quoted passage "MUST retry after five seconds", when its sentence changes to thirty
  and a new appendix of changes shows the old sentence.

**14. A changed section is called the same, when part of it is overlooked.** The objection cites Section
2, and the next draft changes a `MUST` in it.
- Right: "Section 2 changed", or at least "couldn't be compared" (rule 8, and NOTES.md on "a number out
  of turn").
- Got: "the text is the same", in plain text that isn't indented, if the paragraph is `5.8 GHz radios
  MUST retry.` or the list's item `A. It MUST retry.` With `1.` for `A.`, it "couldn't be compared". In
  Markdown, a line `#12 tracks this.` above the change hides it too.
- So it is when the change is to a packet diagram, where a field grows from 4 bits to 8:

      | Type  |        Length         |
      |     Type      |    Length     |

- A quoted passage's sentence is cut short as well. "A client MUST use a cipher" is called the same when
  `A client MUST use a cipher, e.g. AES with 128 bits.` changes to 256.

**15. An objection that's tagged in its subject isn't raised, if its email pastes another.** Ann sends
O. Bob replies under the subject `[OBJECTION] Names`, with three paragraphs: `Ann raised this:`, O with no
marks, and `Mine is different. Names must allow Unicode.`
- Right: two unanswered objections (rule 6), as when O is marked with ">". The report itself says that
  the paste "was taken as a quotation".
- Got: one. The note is only about the paste, and Bob's words only "may have answered" Ann.

**16. An out-of-office reply with no references withdraws or raises an objection.** Ann sends
`[OBJECTION timer] Too short.` Bob replies under the subject `[WITHDRAW timer] Last call`, and is refused.
Ann's "I am away." has the subject `Automatic reply: [WITHDRAW timer] Last call`, and is marked
`Auto-Submitted: auto-replied`.
- Right: unanswered. The tag is Bob's, and NOTES.md lets such a message act only by "tags of its own".
- Got: withdrawn, with no note. Likewise `Automatic reply: [OBJECTION] Timer` raises a second objection.

**17. A quotation or its attribution answers the objection, if it isn't in plain ASCII letters.** Ann
sends O, with `It breaks them all.` on the next line. Bob replies `José> It breaks them all.`, a blank line
and `+1`.
- Right: unanswered, and supported by Bob, as with `Jose>` (NOTES.md has "Ann>" as a mark).
- Got: answered, by the quoted line. So it is with `Jean-Luc>`.
- `Thanks.` above `Ann Lee <ann@x> 于2026年3月2日周一 09:00写道：` and a quotation of O is an answer too, by
  the words of the attribution.

**18. A withdrawal or an answer is dropped, if its sender cut the whole quotation.** Ann replies to her O
with `On Monday, Bob Roy wrote:`, `[...]` on the next line, a blank line and `[WITHDRAW] Fine now.`
- Right: withdrawn, as with `> [...]`, or else a note.
- Got: unanswered, with no note and no line in its course. Bob's answer below `<snip>` is likewise shown as
  "not to this point".

**19. A group's own tag is missed in another case, if it has an accent.** Pass `--objection-tag OBJEÇÃO`,
and send `[Objeção] Nomes.`
- Right: an objection, as `[Objection]` is with `--objection-tag OBJECTION`.
- Got: none, and no note.

### For the owner to decide
These follow README.md or NOTES.md, or aren't ruled out there. I saw each of them.

Objections and answers:
- People who share an address, as with a tracker's notifications, withdraw each other's objections with
  no note, even when their names differ.
- The subject `[OBJECTION] Timer` and its untagged paragraph vanish with no note, if the email goes on
  `[OBJECTION] Also, names …`. The last ticket asked for a note when a ruling has that effect.
- These raise nothing, and get no note: `[*OBJECTION*]`, `[OBJECTION, timer]`, `[OBJECTION1]`, a no-break
  space before a label, `OBJECTION：` with a wide colon, and `Objection: …` in an HTML table's second cell.
- `[FORMAL OBJECTION WITHDRAWN]` and `[OBJECTION 1 WITHDRAWN]` raise a second objection.
- A thumbs-up with "Bob Roy reacted via Gmail" is an answer. So is "CAUTION: This email came from
  outside." above "+1".
- `In-Reply-To: Message from Ann Lee <ann@x> of "…" <1@x>` makes up a missing message `<ann@x>`, and the
  reply is then in no objection's course.

Rulings:
- If `--rulings` is given twice, the first file is ignored in silence, though MAIL and the tags may be
  repeated.
- Ruling "But names must allow Unicode" an objection undoes the `[WITHDRAW]` that begins its paragraph.

Drafts:
- The text is called the same if Section 1 is, though the objection also points at changed text by
  "Section 1, 2 and 3", "Sections 1 (intro) and 2", "Sec.2", "subsection 2", a passage in ‘single marks’,
  or a line "Section 2:" above its paragraph.
- An objection that asks for an older draft's words to be put back is put against that draft, and listed
  as against text that has since changed. It's the latest draft that it objects to.
- A draft that's named only in the subject, as in `Last call for draft-w-01`, doesn't count as named.
- A section is called changed when only its "See Section 3" was renumbered, and a passage when only the
  next sentence changed, if that begins with a digit or a quotation mark.
