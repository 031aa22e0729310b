// A reply that a program sent, such as an out-of-office notice, answers nothing.
import ./sample_reports { reported }
import ./samples { Few, Member, cipher, quote, record, timer }

const away = "I am out of the office until 9 March."

test "an out-of-office reply has only replied to the email" {
  records = [
    record(1, "ann@x", [], timer),
    "Auto-Submitted: auto-replied\n" + record(2, "bob@x", [1], away),
    record(3, "cy@x", [], cipher),
    "Auto-Submitted: no\n" + record(4, "dee@x", [3], "We'll drop it."),
  ]
  expect reported(records, "COURSE OF EACH OBJECTION") == """
    O1  unanswered
      M1  2026-03-01  ann@x  raised it
        | {timer}
      M2  2026-03-02  bob@x  replied to the email, but not to this point

    O2  answered
      M3  2026-03-03  cy@x  raised it
        | {cipher}
      M4  2026-03-04  dee@x  answered it
        | We'll drop it.
    """
}

table Mark  | field: Str                                | is_automatic: Bool {
  plain     | "Auto-Submitted: auto-replied"            | true
  capitals  | "AUTO-SUBMITTED: Auto-Replied"            | true
  parameter | "Auto-Submitted: auto-replied; owner-email=\"bob@x\"" | true
  comment   | "Auto-Submitted: auto-replied (vacation)" | true
  folded    | "Auto-Submitted: (away)\n auto-replied"   | true
  denied    | "Auto-Submitted: no (not auto-replied)"   | false
  generated | "Auto-Submitted: auto-generated"          | false
}

type Says = away | plus_one | question | above_quotation | below_quotation

// It replies to the message that's `back` before the latest.
data Reply { sender: Member, back: Few, says: Says, mark: Mark, changes_subject: Bool }
type Replies = List<Reply> where it.size <= 4

// No two replies are the same, since one would be taken for a paste of the other.
fn Says.text(self, number: Int) -> Text {
  words = "{away} Please call {number}."
  match self {
    :away => words
    :plus_one => "+1"
    :question => "Can it wait {number} days?"
    :above_quotation => "{words}\n\n{quote(timer)}"
    :below_quotation => "{quote(timer)}\n\n{words}"
  }
}

// Without `has_marks`, the automatic replies are empty, and the others are unmarked.
fn course_of(replies: [Reply], has_marks: Bool) -> Text {
  var records: List<Text> = [record(1, "ann@x", [], timer, "Last call")]
  for reply in replies {
    subject = if reply.changes_subject { "Automatic reply: Last call" } else { "Re: Last call" }
    parent = max(records.size - reply.back, 1)
    mark = if has_marks { "{reply.mark.field}\n" } else { "" }
    text = if reply.mark.is_automatic and not has_marks {
      ""
    } else {
      reply.says.text(records.size)
    }

    records.push(mark + record(records.size + 1, "{reply.sender.name}@x", [parent], text, subject))
  }

  reported(records, "COURSE OF EACH OBJECTION")
}

test "an automatic reply does no more than an empty one, anywhere in a thread" (replies: Replies) {
  expect course_of(replies, has_marks: true) == course_of(replies, has_marks: false)
}

test "it's still automatic if the list's copy has lost the header" {
  records = [
    record(1, "ann@x", [], timer),
    "{Mark.plain.field}\n" + record(2, "bob@x", [1], away),
    record(2, "bob@x", [1], "{away}{each("", "\n_____\nwg mailing list")}"),
  ]
  expect reported(each(records, records.reversed()), "UNANSWERED")
    == "O1  M1  2026-03-01  ann@x\n    | {timer}"
}
