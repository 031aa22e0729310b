// Words that are repeated with no marks may be a quotation, or a second person's own.
import ./samples { doubts, email, story }

const stock = "[OBJECTION] I object to publishing this draft."
const short = "[OBJECTION] Timer too short."

test "the same stock objection doesn't answer the first, and a short one isn't raised again" {
  mails = [
    email(1, :ann, [], stock),
    email(2, :bob, [], "{stock}\n\nIt has had too little review."),
    email(3, :cy, [], short),
    email(4, :dee, [], "1. {short}"),
  ]
  expect story(mails) == [stock, "bob unclear It has had too little review.", short]
  expect doubts(mails) == [:repeated, :repeated]
}
