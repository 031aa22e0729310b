import ./sample_reports { ruled_report, ruled_section }
import ./samples { email, timer }

fn with_attachment(number: Int) -> Mail {
  Mail { ..email(number, :cy, [], "See my review."), has_unread_part: true }
}

test "a checked message's notes move below its ruling" {
  mails = [
    Mail { ..with_attachment(1), text: "[WITHDRAW]" },
    with_attachment(2),
    with_attachment(3),
  ]
  file = "<3> is checked because it's a  CV\n<1> is checked"
  expect ruled_section(mails, file, "RULINGS") == """
    M3 is checked because it's a  CV
      It has a part that wasn't read, such as an attachment.

    M1 is checked
      It has a part that wasn't read, such as an attachment.
      This withdrawal doesn't pick out one objection, so nothing was withdrawn.
        | [WITHDRAW]
    """
  expect ruled_section(mails, file, "TO CHECK BY HAND") == """
    M2  2026-03-01  Cy Tanaka <cy>
      It has a part that wasn't read, such as an attachment.
    """
}

test "blank lines, comments and spacing are skipped" {
  mails = [email(1, :ann, [], timer)]
  expect ruled_section(mails, each("", "# <9> is checked\n \n"), "RULINGS") == "None."
  file = each("\u{feff}<1> is checked\r\n", "  # Note\n\n\t<1>\tis  checked ")
  expect ruled_section(mails, file, "RULINGS") == "M1 is checked"
}

test "a line in none of the forms is refused" {
  line = each(
    "<1>",
    "<1 is checked",
    "<1>is checked",
    "<1> is checked.",
    "<1> is checked twice",
    "<1> is checked because",
    "<1> is checked becauseI did",
    "<9> was checked",
    "é",
    "<ann> is the same person as",
    "<ann> is the same person as <ann> too",
    `<1> "timer is answered by <1>`,
    "<1> timer is answered by <1>",
    `<1> "timer" is answered by`,
    `<1> "timer" is answered by <1> and <2>`,
    `<1> "timer" is checked`,
    `<1> "timer" is an objection too`,
    "<1> is an objection",
  )
  expect ruled_report([email(1, :ann, [], timer)], "# First\n\n{line}") == "3: this isn't a ruling"
}

test "an id has to be one message's" {
  mails = [email(1, :ann, [], timer), email(1, :bob, [], "Hello"), email(3, :cy, [2], "Hello")]
  expect ruled_report(mails, "<1> is checked") == "1: more than one message has the id <1>"
  id = each("<2>", "M3", "3", "<>")
  expect ruled_report(mails, "{id} is checked") == "1: no message has the id {id}"
}

test "a reason can't send control codes to the terminal" {
  expect ruled_section([email(1, :ann, [], timer)], "<1> is checked because \u{1b}[2J", "RULINGS")
    == "M1 is checked because \u{fffd}[2J"
}

test "the words and the reason may have quotation marks, and the words of a ruling" {
  mails = [
    email(1, :ann, [], `[OBJECTION] It says "MUST" because it is answered by <2>.`),
    email(2, :bob, [], ""),
  ]
  words = each(`says "MUST"`, `"must" because`, "is answered by <2>")
  reason = `because "no" is not answered by <2>`
  expect ruled_section(mails, "<1> \"{words}\" is answered by <2> {reason}", "RULINGS")
    == "O1 is answered by M2 {reason}"
}
