# Reviews

## 2027-01-09, at 37a8d3f
I read the code and ran the built program on about 110 handmade archives: missing messages, `--since`,
tags in subjects, pasted and Outlook quotations, HTML, greetings, withdrawals, and cited sections in
plain and Markdown drafts. I also tried the same file twice, a pipe, a file cut short, links and bad
dates. About 30,000 runs on random mail, drafts and rulings gave no panic, and each report listed
every message. 100,000 messages with labelled withdrawals took 4 seconds. All of the mail was made up.

Below, each message has its own sender, id and date, and "O" stands for
`[OBJECTION] The retry timer is too short for satellite links.`

### Bugs, worst first
**1. An objection vanishes with no note, when its parent is missing or left out by `--since`.**

| Date | From | Subject | In reply to | Text |
|-|-|-|-|-|
| 2026-03-02 | Pat | `Last call` | | Please comment. |
| 2026-03-04 | Ann | `[OBJECTION] Last call` | | The timer is too short. |
| 2026-03-05 | Bob | `[OBJECTION] Re: Last call` | Pat | Names must allow Unicode. |

- Right: with `--since 2026-03-04`, two unanswered objections (rule 6 in NOTES.md, and the ticket's
  "must hold"). Bob didn't reply to Ann, so he can't have inherited her tag. His objection is raised
  without the option, and with it if Ann's message is taken out.
- Got: "1 objection in 2 messages", and "None." to check by hand. Bob's words are nowhere in the report.
- It's the same with no option if Pat's message isn't in the files, or if Ann and Bob both use Bob's
  subject in reply to two different messages from before the period. If both use it with no
  references, Bob's objection only shows as "may have answered" hers.

**2. An objection's own email answers it, when it's copied below "Ann wrote:" with no marks.** Ann
sends O, a blank line and `Please fix this.` Bob replies:

    +1

    On 2 March, Ann Lee wrote:

    [OBJECTION] The retry timer is too short for satellite links.

    Please fix this.

- Right: unanswered, and supported by Bob, as it is without the last paragraph. Bob wrote only "+1",
  and NOTES.md says that what follows "Ann wrote:" is a quotation (and see rules 2 and 6).
- Got: "0 unanswered, 1 answered", with no note. The course says that Bob "answered it" with Ann's
  words, "Please fix this." It's the same in HTML mail that quotes with a `div`.
- A copied withdrawal counts too. Bob replies to O with `Hi Ann,`, a blank line and `[WITHDRAW]`, and is
  refused. Ann replies "No, it stands.", and copies that below "On Monday, Bob Roy wrote:". Her
  objection is then withdrawn. README.md owns up to a bare paste, but this one has an attribution.

**3. A quoted objection whose message is missing gets no note, if one of its lines is found
elsewhere.** Pat writes `The new text is this. A client MUST retry after five seconds.` The reply to
that is missing. Bob replies to the missing one, with both ids in his References:

    > [OBJECTION] I cannot accept the rule that
    > A client MUST retry after five seconds.
    > It breaks satellite links.

    +1

- Right: it's listed to check by hand, as README.md says of "an objection that survives only in a
  quotation". It is listed if Pat's message doesn't have that sentence.
- Got: "0 objections", and "None." to check by hand.
- An inline reply in Outlook's style is lost in the same way. Pat sends two paragraphs. Bob writes "See
  inline." above a copied header, and puts an `[OBJECTION] …` line between them with no blank lines.
  With blank lines around it, it's listed.

**4. A changed Markdown section is called the same, if a subheading begins with a number.** The objection
is `[OBJECTION] Section 2 makes clients retry.` Its draft has this between sections 1 and 3, and the
next draft changes `MUST` to `MUST NOT`:

    ## 2. Errors

    A server sends these.

    ### 429 Too Many Requests

    The client MUST retry.

- Right: "Section 2 changed" (rule 8, and "a section is compared with its subsections"). That's what it
  says if the subheading is `### Too Many Requests`.
- Got: "the text is the same in" the next draft. So it does with `### 1. First step`.

**5. Ordinary punctuation hides a cited section, and the text is then called the same.** Section 3
changes between two drafts, and section 2 doesn't. The objection is
`[OBJECTION] Section 2 conflicts with Section 3’s limit.`, with a curly apostrophe.
- Right: "Section 3 changed" (rule 8), as with a straight apostrophe.
- Got: "the text is the same". So it is with `“Section 3”`, `*Section 3*`, `Section 3(b)`,
  `Section 3—names are too short`, and a no-break space before the 3. If that's the only section in the
  text, and the subject has "Section 2", the subject's is compared in its place.

**6. A greeting answers an objection.** Ann sends O. Bob replies `Hi Ann, hi all,`, a blank line and `+1`.
- Right: unanswered, and supported by Bob (rule 7), as with `Hi Ann,` or no greeting.
- Got: answered, by the words "Hi Ann, hi all,". So it is by `Hi Ann (and all),`, `Greetings!` and
  `Good day`.
- A sign-off does it too. `Does anyone have an answer?` counts as an answer if the next lines are `Best`
  and `Bob`, though not with a blank line before them. So it does with `BR,` and `Bob`, or with
  `Sent from my iPhone`. NOTES.md's list of sign-offs leaves these out, but rule 7 doesn't.

**7. An author answers her own objection through a list that rewrites senders.** O is from
`Ann Lee <ann@x>`. The reply "It also hurts radio links." is from `"'Ann Lee' via Widgets" <w@list>`,
which is how Google Groups writes it, with no X-Original-From.
- Right: unanswered, since "the author's name at another address" can't answer (and rule 2). It is
  with `Ann Lee via Widgets`.
- Got: answered. So it is from `"Lee, Ann" <ann@home>` and `"Ann Lee (alee)" <ann@corp>`, though NOTES.md
  doesn't say whether those are the same name.

**8. A message is lost if a `>From ` line follows its mbox separator,** as some delivery programs leave
one. Ann sends O. Bob's reply is next in the file, and begins:

    From x Mon Mar  2 09:00:00 2026
    >From bob@x Mon Mar  2 09:00:00 2026
    Message-ID: <2@x>

- Right: two messages (rule 4), or else an error or a note.
- Got: "1 objection in 1 message", and "None." to check by hand. Bob's answer is nowhere.

### For the owner to decide
These follow README.md or NOTES.md, or aren't ruled out there. I saw each of them.

An open objection leaves the unanswered list, with no note:
- With `--since`, a withdrawal that was meant for an earlier objection takes one in the period. That's
  the open question in NOTES.md.
- A label outweighs a quotation. Ann has `[OBJECTION 1]` in two threads. In the second, she quotes the
  first one and writes `[WITHDRAW 1]` below it. The second is withdrawn.
- `[WITHDRAW] the timer` takes the objection that it replies to, though that's labelled `names`.
- The author's status line `Withdrawn: none` withdraws her objection. So does her paste of a bare
  `[WITHDRAW]` below "I do not accept it."
- Anybody can withdraw Ann's objection from their own address, by putting " via " in their name and her
  address in an X-Original-From header. The report shows only her address.
- Bob replies to Ann's `[OBJECTION] Re: Last call` with the same subject and an objection of his own.
  His isn't raised, and it answers hers.
- These count as answers: "Ping", a bounce that's marked `Auto-Submitted: auto-generated`, the objection
  pasted without its tag, "Ann:" or "Ann -" above "+1", and "Welcome to the list, Bob." below Bob's "+1".
- "Typo fixed." answers an email with a tag in its subject and a typo in its second paragraph. It also
  answers O if the typo was reported below Ann's name or a `--` line, even when Bob quotes it.

An objection is missed or cut short, with no note:
- It's in quoted text and doesn't begin its line, as in `[BR] [OBJECTION] …` inline in an Outlook reply,
  or in a table's row, `| 1 | [OBJECTION] … |`. NOTES.md says that "a tag anywhere else is listed".
- Its tag is close to a usual one: `OBJECTION - …`, `Objection (major): …`, or the subjects
  `Formal Objection to draft-widgets-02` and `draft-widgets-02: Objection: timer`.
- It's only in an HTML part, beside the text "View this in HTML". A picture gets no note either.
- An email with a tag in its subject opens with `Thanks,` on its own line. Only the subject is shown.
- One of its lines begins `>= 30 seconds`. It's shown only as far as the line above.

Drafts:
- The text is called the same when the section that's named is, but a changed passage is quoted below
  an objection that ends in a full stop, or is pasted after a colon with more words after it.
- "Unlike RFC 9110, Section 3 …" doesn't cite section 3, and "Section 3 of draft-gadgets" does.
- An objection from ten past midnight on a draft's publication day is put against that draft.

Other things:
- A folder of mail with a link to a file outside it stops the run. The error tells the chair to edit
  package.stet. Naming the link itself works.
- 5,000 objections that begin with the same ten words took 5 seconds, which is longer than the 100,000
  messages above.
