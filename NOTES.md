# Notes

## Open questions about the spec
- **What do the records look like?** The spec gives no format. We read real mail, in mbox files or
  one message to a file.
- **What are the group's tags?** We take `[OBJECTION]` and `[WITHDRAW]`, and a group can name others.
- **How can dates alone show that text has changed?** They can't. A draft may come with its text,
  which is then compared. With dates alone, we only say that a later draft exists.
- **What is an answer?** Any reply to the point by somebody else, apart from plain agreement. Whether
  it's a good answer is for the chair to judge. In doubt, the objection stays unanswered, because
  overlooking one is the worse mistake.

## Rules that must always hold
1. Quoting an objection never raises it again.
2. Only its author can withdraw an objection.
3. A reply to one point doesn't answer the others in that email.
4. Every message appears once.
5. No thread loops back on itself.
6. An objection that nobody else has answered, and that its author hasn't withdrawn, is listed as
   unanswered, even if the draft has changed.
