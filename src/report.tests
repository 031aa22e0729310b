import ./mail { Mail }
import ./sample_reports { plain_report, section_of }
import ./samples { message }

test "the report lists the unanswered objections, and each one's course" {
  mails = [
    message(1, "ann", [], "[OBJECTION] Too slow.\n[OBJECTION] Too weak."),
    message(2, "bob", [1], "> [OBJECTION] Too slow.\nIt's fast enough."),
    message(3, "ann", [2], "> It's fast enough.\nNot for us."),
    message(4, "cy", [1], "Fixed."),
  ]
  expect section_of(plain_report(mails), "UNANSWERED") == """
    O2  M1  2026-03-01  ann
        | [OBJECTION] Too weak.
      There may be an answer in M4.
    """
  expect section_of(plain_report(mails), "COURSE OF EACH OBJECTION") == """
    O1  answered, but its author had the last word
      M1  2026-03-01  ann  raised it
        | [OBJECTION] Too slow.
      M2  2026-03-01  bob  answered it
        | It's fast enough.
      M3  2026-03-01  ann  followed it up
        | Not for us.
      M4  2026-03-01  cy  may have answered it
        | Fixed.

    O2  unanswered
      M1  2026-03-01  ann  raised it
        | [OBJECTION] Too weak.
      M2  2026-03-01  bob  replied to the email, but not to this point
      M4  2026-03-01  cy  may have answered it
        | Fixed.
    """
}

test "an empty archive has an empty report" {
  expect section_of(plain_report([]), each("UNANSWERED", "THREADS")) == "None."
}

test "flawed records and uncounted tags are listed under their messages" {
  mails = [
    message(1, "ann", [1], "[WITHDRAW]"),
    Mail { ..message(1, "", [], ""), sent: none, is_damaged: true },
  ]
  expect section_of(plain_report(mails), "TO CHECK BY HAND") == """
    M1  2026-03-01  ann
      Its references lead back to itself, so they were ignored.
      This withdrawal doesn't pick out one objection, so nothing was withdrawn.
        | [WITHDRAW]

    M2  undated  an unknown sender
      It has no sender, so it can't answer or withdraw anything.
      It has no date that can be read.
      It's malformed, so some of its text may not have been read.
      A different message has the same id, and replies were given to that one.
    """
}
