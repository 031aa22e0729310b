# Notes

## Rules that must always hold
README.md says where the program still falls short of these.

1. Quoting an objection never raises it again, however short it is, and however the quotation is
   numbered, with or without `--since`. An unmarked repeat is an objection only if the chair rules
   so, or if it's its author's first in the period, of an objection from before that.
2. Only its author withdraws an objection, with or without `--since`, and the author never answers it,
   from any of their addresses.
3. A reply to one point doesn't answer the others in that email, with or without blank lines between
   the items of its list.
4. Each message either appears once, or is counted once as left out. The order of the files makes no
   difference.
5. No thread loops back on itself.
6. An objection that's raised in the period, that nobody else has answered, and that its author hasn't
   withdrawn, is listed as unanswered, even if the draft has changed. Without `--since`, the period
   takes in all the mail.
7. A greeting at a message's start, or a sign-off at its end, never changes an objection's status.
8. An objection is listed as against changed text just when a section or a passage that it cites is
   different in the latest draft whose text is given. If one of them can't be compared, the text is
   never called the same.
9. An unread attachment that could hold an objection is never passed over in silence.
10. As mail is added, a ruling never moves to another objection or message, and is never ignored in
    silence.
11. Ruling on one objection's answer changes no other objection.

## Other rules
SPEC.md and README.md give the main ones. Here a *duplicate* is a second record of one message, a
*paste* is a quotation with no marks, and a *repeat* is a paste of an objection or a withdrawal.

### Messages and threads
- Two records are duplicates if they have the same id, sender and date, and one's text begins with the
  other's. With no id, the subject and the text have to be the same. Line endings and footers don't
  count. The one with the most text is kept. If the text and the subject are the same, it's an undamaged
  one, and then the one with the most references. An unread part, or the mark of an automatic reply, counts
  if any of them has it. A record whose sender the list has rewritten is a second message, and is listed
  to check by hand.
- A list's footer is a rule with words about the list below it. Duplicates are matched without it if
  the rule is `-- `, `_____` or ten marks, and the words are such as "widgets mailing list" or
  "unsubscribe", unless a quotation, a tag or a postscript follows. It's read as a sign-off if the rule
  has ten marks or more, and its paragraph goes on to say "to unsubscribe", "you receive all messages"
  or "you received this message".
- Hidden files aren't read. Any other file that isn't mail stops the run.
- A message is listed once to check by hand if it has an attachment, an attached message, an encrypted
  or opaquely signed body, or Pipermail's notice of such a part. Signatures and pictures don't count,
  going by the type that they declare. Unread HTML counts unless the sender has text beside it. A
  quotation is such text, but a footer isn't, and nor is a part that comes after the HTML's.
- Pipermail's "… was scrubbed..." with its fields, "Skipped content of type …" and encrypted text are
  read as blank lines, in a quotation too.
- Dates are shown and compared in UTC. A reply is read after its parent, whatever its date.
- A reply that leads back to no known message joins the latest thread with its subject.
- A loop of references is cut at its earliest message.
- A new subject begins a new thread, but objections are followed across the split. Case, "Re:",
  leading tags in brackets and "(was: …)" don't make a subject new.

### The comment period
- A message with no readable date stays in, and so does every draft. A reply that's dated before the
  period is left out, even if its parent is in the period.
- The report says how many messages were left out, and its names begin at M1 and O1. An earlier message
  is "missing" where a later one refers to it.
- The period's objections, courses and notes are as without `--since`, except that an earlier message
  does nothing about them, a marked quotation of an earlier objection is listed to check by hand, and an
  author may make their own earlier objection again, unquoted.
- One that's made again is a new objection. Words that could mean either go to the new one. A reply in
  the earlier one's own thread doesn't reach the new one, unless it leads back to that too.

### People
- An address is the same in any case. "Ann via List" is her X-Original-From, or else that name at the
  list's address, whatever brackets or quotation marks are around either part. With neither, the sender
  is unknown.
- A namesake is the author's name, in any case, at another address, going by the objection's message and
  the reply. Neither a namesake nor an unknown sender can answer or withdraw.

### Tags and points
- FORMAL OBJECTION is a tag too, and so are WITHDRAWN, WITHDRAWAL, OBJECTION WITHDRAWN and WITHDRAW
  OBJECTION. A group's own tags of either kind replace the usual ones of that kind.
- A tag may follow whatever begins an item of a list, and may be in *bold*. Without brackets, it has
  to begin with a capital. A tag anywhere else is listed to check by hand, if it's in brackets, or in
  capitals before a colon.
- A bracketed tag below a line of 60 bytes or more may have been wrapped there. A withdrawal then
  counts only if that line ends a sentence or ends in a colon, and else is listed to check by hand.
- Each paragraph is a point, apart from greetings, sign-offs and the header of a PGP signed message.
  An objection that's only a tag, or that ends in a colon, takes in the next paragraph.
- An item of a list begins, after any indentation, with one of these. The next item is of the same kind
  at the same indentation, or is indented less, and any other stays in the item above.
  - A bullet and a space: `-`, `*`, `+`, `•`, `·`, `◦`, `▪`, `‣`, `–` or `—`.
  - A number that ends in `.` or `)`, such as `1.`, `(3)`, `3.1.` or, before a space, `1a.`. A bare one,
    such as `3.1`, begins an item only in a list where one like it has an objection's tag after it.
  - A letter or a Roman numeral below 100, with `.` or `)` and a space, such as `a.`, `(c)` or `IX.`.
- If an objection's tag begins an item of a list, each later item of that list, or of a list
  around it, is a point, in a quotation too. Untagged items that are indented deeper stay in the
  objection, up to a blank line.
- A greeting above a reply isn't shown. It's a line such as "Hi Ann" or "Ann and Bob,", but not
  "Yes," or "Ann:". One on the reply's own line, as in "Hi Ann, I agree", is shown but changes
  nothing. A whole paragraph of up to three words that begins with "Hi" is only a greeting.
- A sign-off begins at a line that's only `-- ` (with or without its space), Pipermail's "next part"
  line, `-----BEGIN PGP SIGNATURE-----`, a common English closing with its comma, or the sender's
  name or first name, perhaps after a dash or a closing. It runs to the next quotation, tag or
  postscript, and isn't shown. In a quotation, the name is that of whoever is quoted.

### Tags in the subject
- A subject's tag doesn't count if the text has tags of that kind, or if it may be inherited:
  - It's after "Re:". If the parent has the tag or is missing, any colon before it is taken for one.
  - The parent has the same tag and label, and the same subject, or one that this adds words after.
    Any subject adds to one that's only tags. With added words and no "Re:", it's listed to check by
    hand. For an objection's tag with no colon before it, only references make a parent.
- An email whose subject raises an objection is one objection. The items of its outermost list are
  paragraphs, and words directly above the first go with that one. If it has several paragraphs, words
  that would answer it only "may have answered" beside a quotation that leaves one out, even if the
  reply quotes the rest elsewhere. So do the replies that follow, until one quotes them all. Three
  words that only one paragraph has are enough to quote it.
- Ruling a paragraph an objection stops the subject's tag from counting, and ends a note about that
  tag, just as a tag in the text would. The email is then listed to check by hand if any of its points,
  apart from quotations and withdrawals, is in no objection, even if it would have been a repeat. But a
  ruling on the only paragraph, or on words that only the subject has, confirms the whole email.

### Quotations, pastes and repeats
- A quotation is marked by ">", "|" or "Ann>", or follows "Ann wrote:" or a copied header. A line with
  no marks that goes on from a quoted one, as the earlier message did, is quoted too.
- A copied header has From and Sent, or From, Date and Subject, in any order, and in any of the
  fifteen or so languages in src/copied_header.stet.
- Below "Ann wrote:", the first paragraph is a quotation whoever wrote it. So is all that's pasted from
  the parent, even if it's wrapped again. That's each whole line, any three words that begin a
  paragraph, and lines that go on from those. The same words a second time are the sender's own. If the
  first line isn't the parent's, or is the parent's own quotation, the attribution has to name the
  parent's sender, or say "you".
- A repeat has the same tag and words as an earlier message's objection, of any length, and isn't
  written against a different quotation. Case, punctuation and a number before the tag don't count, and
  it may go on with the original's sign-off. If both have ten words or more, counting the tag, either
  may go on in any way. A ruled objection is repeated by its words with any objection's tag before them.
  - It's a quotation, and is listed to check by hand. The untagged items after it in a list are quoted too.
  - Words that would answer an objection only "may have answered" it if their message repeats it. So
    does a reply to those words, unless it quotes the objection too.
  - A withdrawal with words after its tag can repeat somebody else's refused withdrawal of that
    objection, and any words may then follow on a new line. It withdraws nothing, and is listed too.
- A quotation from further up the thread than the parent has to have three words, and be part of an
  objection or of what was said about one. If it's quoted twice over and the parent has the same
  words about another point, a reply to it only "may have answered". Outside its thread, it has to
  have five words, and the tag, the whole objection or the author's name.

### Answers
- A reply is judged by its first paragraph that does more than thank. In doubt, the objection stays
  unanswered, because overlooking one is the worse mistake.
- Words below a quotation answer the objection that it ends in. If it takes in other points too,
  the reply has to quote that email in several parts.
- Words at the top answer an email, or the part of it that's quoted below, only if all of that is one
  objection and the subject hasn't changed. A quotation from another thread has to have it too. They
  answer nothing if the sender also writes below a quotation.
- A reply to a follow-up on an objection is a reply to the objection.
- A reply that begins "+1" or "me too" supports the objection. These only "may have answered":
  - A reply to several points at once or to the paragraph after an objection, or one that leads up to a
    new objection.
  - A paragraph that ends in a colon directly above a quoted objection or its attribution. An earlier
    paragraph is still a reply, and so is one above a quoted follow-up.
  - A reply that agrees in any clause, as in "Ann, I fully agree", that ends in a question, apart from
    thanks, or that only thanks.
  - A postscript, which is a point of its own.
  - A reply that opens with a closing, if its next line of text has five words or more, counted between
    spaces. A shorter line is taken for a name. The closing and that line's paragraph are shown together.
    It's a sign-off in every other way, so from the objection's author it isn't shown.
- A message that's marked `Auto-Submitted: auto-replied` does no more than an empty reply would, apart
  from any tags of its own.

### Withdrawals
- A withdrawal that could mean two of its sender's objections withdraws neither.
- One at the top or in the subject could mean any objection that its message quotes. One in the text
  that ends in a colon means the quotation below it.
- With no label or quotation, one in reply to an email that's all about one objection means that one,
  even if it's somebody else's and the withdrawal is refused.
- A label is looked for further up the thread, and only if nobody used it there, in the other mail.
- If there's no label in the brackets, and the first word after them is the label of one of the
  sender's objections, it can't take a different one. It's then listed as not picking out one
  objection. Case, and punctuation around that word, don't count.

### Drafts
- An objection is against the newest draft that was published by its day, unless it names an earlier
  one, or quotes text that only an earlier one has.
- It cites a section by number, in its text or else its subject. "Sections 2 to 4" cites all three. A
  section next to an RFC's name, as in "Section 3 of RFC 9110", isn't the draft's.
- It cites a passage of three words or more by quoting it. Each side of a "[...]" is a passage. So is
  each paragraph of a quotation, unless that's above the objection and ends in a closing such as
  "Regards,", as a whole email does. Quoted words that aren't in the draft are ignored.
- A section that isn't found, or a passage that's in the draft twice, can't be compared. The text
  then "may have changed", unless something else that's cited has.
- A section is compared with its subsections, and a passage with the rest of its sentences. Case and
  punctuation count, and so do words that are added at either end of a sentence. Line breaks, pages,
  renumbering and a change that was taken back don't. A sentence goes on over a page break, so a
  paragraph that ends a page with no full stop is compared together with the next sentence.
- A section ends at the next heading that isn't below it. In plain text, one with no number has to be
  a usual title, such as "Authors' Addresses". A number out of turn there, as in a list that isn't
  indented, leaves the section above it unclear, and so it can't be compared.

### Rulings
- The order of the rulings doesn't matter. Blank lines, lines that begin with `#`, and space around and
  between the parts of a ruling are skipped. `because` needs a reason after it.
- An id's case counts. An address may go without its angle brackets only if the report shows it so. A
  ruling can't name a message that has no id, is missing, is from before the period or shares its id
  with another. Nor can it join an unknown sender to anybody.
- The quoted words are whole words, and may have quotation marks in them. Their punctuation counts, but
  case and line breaks don't. They have to be in just one of the message's objections, or to raise one,
  in just one of the sender's own paragraphs.
- Added mail can stop a ruling that used to work, if it reuses the id or shows that the paragraph was a
  quotation. Nothing is kept between runs, so if the words are in two paragraphs, and added mail changes
  which of them is the quotation, the ruling goes to the other.
- An answer can't be ruled from the author, a namesake, an unknown sender or an automatic reply. No
  ruling can be on a reply that isn't read after the objection.
- Replies to a reply that's ruled out still count as they did.
- A ruling may be given twice. A checked message's notes are then below both.
- A reply whose only lines are attempts to withdraw gets the ruling's line after those.
- An unknown sender's objection may be ruled answered, by any known sender.
- An author's follow-up that's ruled not to answer still gives the author the last word.
- A ruled objection ends where a tagged one would, and has no label unless its own tag does. In a list,
  it's the item that has the words, even with no blank lines between the items.
- Words in a greeting or a sign-off are ruled an objection only if none of the sender's points has
  them. A line such as "Ann wrote:" can't be, and nor can an untagged paragraph that was pasted from
  the parent, unless it's a ruled objection there.
