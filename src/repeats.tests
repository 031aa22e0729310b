// Words that are repeated with no marks may be a quotation, or a second person's own.
import ./mail { Mail }
import ./sample_reports { reported }
import ./samples { Few, Member, SignOff, doubts, email, quote, record, story }

const stock = "[OBJECTION] I object to publishing this draft."
const short = "[OBJECTION] Timer too short."

test "the same stock objection doesn't answer the first, and a short one isn't raised again" {
  mails = [
    email(1, :ann, [], stock),
    email(2, :bob, [], "{stock}\n\nIt has had too little review."),
    email(3, :cy, [], short),
    email(4, :dee, [], "1. {short}"),
  ]
  expect story(mails) == [stock, "bob unclear It has had too little review.", short]
  expect doubts(mails) == [:repeated, :repeated]
}

type Length = Int where 0 <= it <= 12

// Returns that many words, as a sentence.
fn sentence(length: Length) -> Text {
  words = "The retry timer is far too short for any slow satellite link".words().list()
  if length == 0 { "" } else { " {words[..length].join(" ")}." }
}

table Marker | text: Str {
  without    | ""
  number     | "1. "
  bullet     | "- "
}

// A repeat replies to nothing, to the objection, to a reply to that, or to a missing message.
fn references(choice: Few?) -> List<Int> { List.filled_by((choice else -1) + 1, at => at + 1) }

table Comment | text: Str                       | act: Str {
  answer      | "It has had too little review." | "unclear"
  question    | "Has anybody reviewed it?"      | "unclear"
  support     | "+1"                            | "supported"
}

test "a repeat of any length raises nothing, and no words beside it answer" (
  length: Length,
  marker: Marker,
  parent: Few?,
  comment: Comment,
  is_above: Bool,
) {
  objection = "[OBJECTION]{sentence(length)}"
  repeat = "{marker.text}{objection}"

  // A bare tag would take in the paragraph below it.
  text = if is_above or length == 0 {
    "{comment.text}\n\n{repeat}"
  } else {
    "{repeat}\n\n{comment.text}"
  }

  mails = [
    email(1, :ann, [], objection),
    email(2, :ann, [1], ""),
    Mail { ..email(4, :bob, references(parent), text), subject: "Last call" },
  ]
  expect story(mails) == [objection, "bob {comment.act} {comment.text}"]
  expect doubts(mails) == [:repeated]
}

test "a repeat is another objection just when the two are against different quotations" (
  length: Length,
  first: Few?,
  second: Few?,
  sender: Member,
) {
  texts = [first, second].map(passage => {
    quotation = if passage is some(number) { "> Wait {number} seconds.\n" } else { "" }
    "{quotation}[OBJECTION]{sentence(length)}"
  })

  mails = [email(1, :ann, [], texts[0]), email(2, sender, [], texts[1])]
  is_another = first is not none and second is not none and first != second
  expect story(mails).size == if is_another { 2 } else { 1 }
  expect doubts(mails).has(:repeated) == not is_another
}

test "a repeat of any length may have its sign-off" (length: Length) {
  objection = "[OBJECTION] No.{sentence(length)}"
  mails = [email(1, :ann, [], "{objection}\nAnn"), email(2, :bob, [], "{objection}\nAnn")]
  expect story(mails) == [objection] and doubts(mails) == [:repeated]
}

test "a stock objection that goes on to its own reasons is another objection" {
  reason = "It has had too little review."
  second = each(email(2, :bob, [], "{stock}{each(" ", "\n")}{reason}"), Mail {
    ..email(2, :bob, [], reason),
    subject: stock,
  })

  expect story([email(1, :ann, [], stock), second]) == [stock, "{stock} {reason}"]
}

test "a message that repeats an objection doesn't answer it below a quotation either" {
  reply = "{quote(stock)}\n\nIt has had too little review.\n\n{stock}"
  expect story([email(1, :ann, [], stock), email(2, :bob, [1], reply)])
    == [stock, "bob unclear It has had too little review."]
}

test "a reply to the words beside a repeat answers only if it quotes the objection" {
  words = "It has had too little review."
  (reply, act) = each(
    ("It had three.", "unclear"),
    ("{quote(words)}\nIt had three.", "unclear"),
    ("{quote(stock)}\n>\n{quote(words)}\nIt had three.", "answered"),
  )
  expect story([
    email(1, :ann, [], stock),
    email(2, :bob, [1], "{stock}\n\n{words}"),
    email(3, :cy, [2], reply),
  ]) == [stock, "bob unclear {words}", "cy {act} It had three."]
}

test "its author can repeat an objection to follow it up, or to withdraw it" {
  first = email(1, :ann, [], short)
  expect story([
    first,
    email(2, :ann, [1], "{short}\n\nIt still is."),
    email(3, :bob, [2], "Fixed."),
  ]) == [short, "ann followed_up It still is.", "bob answered Fixed."]
  expect story([first, email(2, :ann, [], "{short}\n\n[WITHDRAW]")])
    == [short, "ann withdrawn [WITHDRAW]"]
}

const moot = "[WITHDRAW] This is moot now."

test "pasting somebody else's withdrawal to dispute it withdraws nothing" {
  records = [
    record(1, "ann@x", [], short),
    record(2, "bob@x", [1], moot),
    record(3, "ann@x", [1, 2], "You said\n\n{moot}\n\nbut it is not."),
  ]
  expect reported(records, "UNANSWERED") == "O1  M1  2026-03-01  ann@x\n    | {short}"
  expect reported(records, "TO CHECK BY HAND") == """
    M3  2026-03-03  ann@x
      This repeats somebody else's withdrawal, so nothing was withdrawn.
        | {moot}
    """
}

// How a message pastes TEXT.
table Pasting    | text: Str {
  alone          | "TEXT"
  run_together   | "You said\nTEXT\nbut it is not."
  unknown_header | "No.\n\nKimden: Bob Roy\nKonu: Last call\n\nTEXT"
}

test "a refused withdrawal withdraws nothing, however it's pasted and whoever pastes it" (
  length: Length,
  has_stop: Bool,
  marker: Marker,
  sign_off: SignOff?,
  pasting: Pasting,
  is_wrapped: Bool,
) {
  withdrawal = "[WITHDRAW] Moot{sentence(length).trim_suffix(".")}{if has_stop { "." } else { "" }}"
  signature = sign_off?.text(:bob) else ""
  pasted = marker.text + (if is_wrapped { withdrawal.replace(" ", "\n") } else { withdrawal })
  mails = [
    email(1, :ann, [], short),
    email(2, :bob, [1], withdrawal + signature),
    email(3, each(Member.ann, Member.cy), [1, 2], pasting.text.replace("TEXT", pasted + signature)),
  ]
  expect story(mails) == [short, "bob refused {withdrawal}"]
    and doubts(mails) == [:repeated_withdrawal]
}

test "the author still withdraws with a bare tag, in other words, or another objection" {
  (tried, text) = each(
    ("[WITHDRAW]", "[WITHDRAW]"),
    ("[WITHDRAW]", "[WITHDRAW]\nThis is moot now."),
    (moot, "[WITHDRAW]"),
    (moot, "[WITHDRAW] This is moot now, I agree."),
    ("{quote(stock)}\n{moot}", "{quote(short)}\n{moot}"),
  )
  mails = [
    email(1, :ann, [], stock),
    email(2, :ann, [], short),
    email(3, :bob, [2], tried),
    email(4, :ann, [2, 3], text),
  ]
  expect story(mails).last() is some(last) and last.starts_with("ann withdrawn")
  expect doubts(mails).is_empty()
}
