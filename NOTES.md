# Notes

## Open questions about the spec
- **With `--since`, does a reply to an earlier objection reach the one that makes it again?** Not if
  the reply is in the earlier one's thread and doesn't lead back to the later. In doubt, the objection
  stays unanswered, and the chair can rule. The alternative is to treat the two as one objection.

## Rules that must always hold
1. Quoting an objection never raises it again, however short it is, and however the quotation is
   numbered, with or without `--since`. An unmarked repeat is an objection only if the chair rules
   so, or if it's its author's first in the period, of an objection from before that.
2. Only its author withdraws an objection, with or without `--since`, and the author never answers it,
   from any of their addresses.
3. A reply to one point doesn't answer the others in that email, with or without blank lines between
   the items of its list.
4. Each message either appears once, or is counted once as left out. The order of the files makes no
   difference.
5. No thread loops back on itself.
6. An objection that's raised in the period, that nobody else has answered, and that its author hasn't
   withdrawn, is listed as unanswered, even if the draft has changed. Without `--since`, the period
   takes in all the mail.
7. A greeting at a message's start, or a sign-off at its end, never changes an objection's status.
8. An objection is listed as against changed text just when a section or a passage that it cites is
   different in the latest draft whose text is given. If one of them can't be compared, the text is
   never called the same.
9. An unread attachment that could hold an objection is never passed over in silence.
10. As mail is added, a ruling never moves to another objection or message, and is never ignored in
    silence.
11. Ruling on one objection's answer changes no other objection.

## Other rules
Messages and threads
- The records are real mail.
- A reply that's dated before the period is left out, even if its parent is in the period.
- With `--since`, words that could mean an earlier objection or the one that makes it again go to the
  later one.
- Two messages are one if they have the same id, sender and date, and one's text begins with the
  other's. With no id, the subject and the text have to be the same. Line endings and lists' footers
  don't count. A copy whose sender the list has rewritten is a second message, and is listed to check by
  hand.
- For that, a footer is a rule, `-- ` or `_____`, above words such as "widgets mailing list" or
  "unsubscribe". One that has a quotation, a tag or a postscript below it is the sender's text.
- The copy with the most text is kept. If the text and the subject are the same, it's an undamaged
  one, and then the one with the most references.
- Dates are shown and compared in UTC. A reply is read after its parent, whatever its date.
- Attachments, attached messages and hidden files aren't read. Any other file that isn't mail stops
  the run.
- A message with an attachment, an attached message, or an encrypted or opaquely signed body is listed
  once to check by hand, even if only one of its copies has that. So is one with Pipermail's notice
  of such a part. Signatures and pictures don't count, going by the type that a part declares.
- Unread HTML is listed too, unless the sender has text beside it. A quotation is such text, but a list's
  footer isn't, and nor is a part that comes after the HTML's.
- Pipermail's "… was scrubbed..." with its fields, "Skipped content of type …" and encrypted text are
  read as blank lines, in a quotation too.
- A reply that leads back to no known message joins the latest thread with its subject.
- A loop of references is cut at its earliest message.
- A new subject begins a new thread, but objections are followed across the split. Case, "Re:",
  leading tags in brackets and "(was: …)" don't make a subject new.

People
- A person is an address, in any case, and any others that rulings join to it. "Ann via List" is her
  X-Original-From, or else that name at the list's address, whatever brackets or quotation marks are
  around either part. With neither, the sender is unknown.
- The author's name at another address, or an unknown sender, can neither answer nor withdraw.

Objections
- The tags are OBJECTION and WITHDRAW, and also FORMAL OBJECTION, WITHDRAWN, WITHDRAWAL, OBJECTION
  WITHDRAWN and WITHDRAW OBJECTION. A group's own tags of either kind replace the usual ones of that
  kind.
- A tag may follow whatever begins an item of a list, and may be in *bold*. Without brackets, it has
  to begin with a capital.
- A tag anywhere else is listed to check by hand, if it's in brackets, or in capitals before a colon.
- An objection that's only a tag, or that ends in a colon, takes in the next paragraph.
- A tag in the subject doesn't count after "Re:", if the parent has the same subject and tag, or if
  the text has tags of that kind. If the parent has the tag or is missing, any colon before the tag
  is taken for a "Re:". For an objection's tag with no colon before it, only references make a parent.
- When a subject adds words after all of its parent's subject, the tag that it inherits doesn't count.
  With no "Re:" before it, it's listed to check by hand. A tag with another label isn't inherited. If
  the parent's subject is only tags, any subject adds to it.
- A quotation is marked by ">", "|" or "Ann>", or follows "Ann wrote:" or a copied header.
- Below "Ann wrote:" with no marks, all that's copied from the parent counts as it would with ">", even
  if it's wrapped again. That's each whole line, any three words that begin a paragraph, and lines that
  go on from those. The same words a second time are the sender's own. The first paragraph is a
  quotation whoever wrote it.
- A copy that begins with the parent's own quotation is one only if the attribution names the parent's
  sender, or says "you". So is one whose first line isn't the parent's.
- A copied header has From and Sent, or From, Date and Subject, in any order. Their names may be in
  any of the fifteen or so languages in src/copied_header.stet. Below a header in another language,
  the copy is read as the sender's own words, apart from repeats.
- A line with no marks that goes on from a quoted one, as the earlier message did, is quoted too.
- A bracketed tag below a line of 60 bytes or more may have been wrapped there. A withdrawal then
  counts only if that line ends a sentence or ends in a colon, and else is listed to check by hand.
- Repeating an earlier message's objection with no marks, attribution or copied header is quoting it,
  whatever its length, unless the two are written against different quotations. It's listed to check
  by hand.
- A repeat has the same tag and words. Case, punctuation and a number before the tag don't count. It
  may go on with the original's sign-off. If both have ten words or more, counting the tag, either
  may go on in any way.
- Part of an objection is a repeat only if it has the tag and ten words. So a short subject line
  that's pasted without its email is raised again, and an objection's text that's pasted without its
  tag can count as an answer.

Answers and withdrawals
- An answer is any reply to the point by somebody else, apart from agreement or a question. Whether
  it's a good answer is for the chair to judge. In doubt, the objection stays unanswered, because
  overlooking one is the worse mistake.
- So "Ping", "FYI" above a forward, an out-of-office reply that isn't marked as one and a disclaimer
  with no sign-off above it all count as answers.
- Each paragraph is a point, apart from greetings, sign-offs and the header of a PGP signed message.
- A greeting above a reply isn't shown. It's a line such as "Hi Ann" or "Ann and Bob,", but not
  "Yes," or "Ann:". One on the reply's own line, as in "Hi Ann, I agree", is shown but changes
  nothing. A whole paragraph of up to three words that begins with "Hi" is only a greeting.
- A sign-off begins at a line that's only `-- ` (with or without its space), Pipermail's "next part"
  line, `-----BEGIN PGP SIGNATURE-----`, a common English closing with its comma, or the sender's
  name or first name, perhaps after a dash or a closing. It runs to the next quotation, tag or
  postscript, and isn't shown. In a quotation, the name is that of whoever is quoted.
- When a reply opens with a closing, and its next line of text has five words or more, it "may have
  answered". The closing and that line's paragraph are shown together. It's a sign-off in every other
  way, so from the objection's author it isn't shown. Words are counted between spaces.
- A list's footer is a sign-off too. It's a rule of ten marks or more, in a paragraph that goes on to
  say "to unsubscribe", "you receive all messages" or "you received this message".
- If an objection's tag begins an item of a list, each later item of that list, or of a list
  around it, is a point, in a quotation too. Bullets, numbers and letters don't continue each other's
  lists. Untagged items that are indented deeper stay in the objection, up to a blank line.
- Under a subject whose tag raises an objection, the items of the outermost list count as they would
  with blank lines between them. Words directly above the first item go with that one.
- In a list that has a pasted objection, the untagged items after it are quoted too.
- Words below a quotation answer the objection that it ends in. If it takes in other points too,
  the reply has to quote that email in several parts.
- Words at the top answer an email, or the part of it that's quoted below, only if all of that is one
  objection and the subject hasn't changed. A quotation from another thread has to have it too.
- Words at the top answer nothing if the sender also writes below a quotation.
- A reply to a follow-up on an objection is a reply to the objection.
- These only "may have answered": a reply to several points at once or to the paragraph after an
  objection, one that leads up to a new objection, and one that ends in a colon directly above a
  quoted objection or its attribution.
- A colon only ends the words of its own paragraph. An earlier paragraph is still a reply, so a
  reminder of two paragraphs counts as an answer. So does one above a quoted follow-up.
- A reply also only "may have answered" if it agrees in any clause, as in "Ann, I fully agree", if it
  ends in a question, apart from thanks, or if it only thanks. One that begins "+1" or "me too"
  supports the objection.
- An email with the tag in its subject is one objection. If it has several paragraphs, words that
  would answer it only "may have answered" beside a quotation that leaves one out, even if the reply
  quotes the rest elsewhere. So do the replies that follow, until one quotes them all. Three words
  that only one paragraph has are enough to quote it. So a reply to each paragraph in turn only "may
  have answered".
- Words that would answer an objection only "may have answered" it if their message repeats it. So
  does a reply to those words, unless it quotes the objection too.
- A message that's marked `Auto-Submitted: auto-replied`, in any of its copies, does no more than an
  empty reply would, apart from any tags of its own.
- A postscript is a point of its own, and only "may have answered" the quotation above it.
- A reply is judged by its first paragraph that does more than thank.
- A quotation from further up the thread than the parent has to have three words, and be part of an
  objection or of what was said about one. If it's quoted twice over and the parent has the same
  words about another point, a reply to it only "may have answered".
- Outside its thread, a quotation has to have five words, and the tag, the whole objection or the
  author's name.
- A withdrawal that could mean two of its sender's objections withdraws neither.
- A withdrawal at the top or in the subject could mean any objection that its message quotes. One in
  the text that ends in a colon means the quotation below it.
- A label belongs inside the brackets. If a withdrawal has none there, and its first word is the label
  of one of its sender's objections, it can't take a different one. It's then listed as not picking
  out one objection. Case, and punctuation around that word, don't count.
- A withdrawal with words after its tag, which repeats somebody else's refused withdrawal of that
  objection, withdraws nothing, and is listed to check by hand. It's a repeat as an objection would
  be, except that any words may follow on a new line.
- A label is looked for further up the thread, and only if nobody used it there, in the other mail.
- With no label or quotation, a withdrawal in reply to an email that's all about one objection means
  that one, even if it's somebody else's and the withdrawal is refused.

Drafts
- An objection is against the newest draft that was published by its day, unless it names an earlier
  one, or quotes text that only an earlier one has. Drafts have no time of day, so on the day that one
  comes out, it's the new one.
- Only a draft's text can show a change. With dates alone, we only say that a later draft exists.
- It cites a section by number, in its text or else its subject, and a passage of three words or more
  by quoting it. Quoted words that aren't in the draft are ignored.
- "Sections 2 to 4" cites all three. A section next to an RFC's name, as in "Section 3 of RFC 9110",
  isn't the draft's. Only an RFC is known to be another document, so "section 3 of draft-gadgets" is
  taken for this draft's.
- Each side of a "[...]" is a passage. So is each paragraph of a quotation, unless that's above the
  objection and ends in a closing such as "Regards,", as a whole email does.
- A section that isn't found, or a passage that's in the draft twice, can't be compared. The text
  then "may have changed", unless something else that's cited has.
- A section is compared with its subsections, and a passage with the rest of its sentences. Case and
  punctuation count. Line breaks, pages, renumbering and a change that was taken back don't.
- A section ends at the next heading that isn't below it. In plain text, one with no number has to be
  a usual title, such as "Authors' Addresses". A number out of turn there, as in a list that isn't
  indented, leaves the section above it unclear, and so it can't be compared.
- Words that are added at either end of a sentence change it. A sentence goes on over a page break,
  so a paragraph that ends a page with no full stop is compared together with the next sentence.

Rulings
- Space around and between the parts of a ruling doesn't count. `because` needs a reason after it.
- An id's case counts, and an address's doesn't. An address may go without its angle brackets only if
  the report shows it so.
- The quoted words are whole words, and their punctuation counts. They may have quotation marks in
  them.
- A ruling may be given twice. A checked message's notes are then below both.
- A reply whose only lines are attempts to withdraw gets the ruling's line after those.
- An unknown sender's objection may be ruled answered, by any known sender.
- An author's follow-up that's ruled not to answer still gives the author the last word.
- Joining two addresses merges no messages. A namesake is still told by the names on the objection's
  message and on the reply.
- In a list, a ruled objection is the item that has the words, even with no blank lines between the
  items. Under a tagged subject, the first item takes in any words that are directly above it.
- Ruling a paragraph an objection stops a tag in its email's subject from counting, as a tag in the
  text does. But a ruling on the only paragraph, or on words that only the subject has, confirms the
  whole email.
- If a ruling stops a subject's tag from counting, and leaves any of that email's points in no
  objection, the email is listed to check by hand. Quotations and withdrawals aren't such points. An
  email that would have been a repeat is listed too.
- A ruled objection takes in the next paragraph if it ends in a colon, and has no label unless its own
  tag does. Pasting it later with a tag before it is a repeat.
- Words in a greeting or a sign-off are ruled an objection only if none of the sender's points has
  them. A line such as "Ann wrote:" can't be, and nor can an untagged paragraph that was pasted from
  the parent, unless it's a ruled objection there.
- A note about a tag in the subject goes with a ruled objection only if a tag in the text would have
  ended it too.
