// A reply that a program sent, such as an out-of-office notice, answers nothing.
import ./samples { record, reported }

const timer = "[OBJECTION] The retry timer is far too short for a satellite link."
const cipher = "[OBJECTION] Nobody should use that cipher today, as it is broken."
const away = "I am out of the office until 9 March."

test "an out-of-office reply has only replied to the email" {
  records = [
    record(1, :ann, "\n{timer}"),
    record(2, :bob, "References: <1@x>\nAuto-Submitted: auto-replied\n\n{away}"),
    record(3, :cy, "\n{cipher}"),
    record(4, :dee, "References: <3@x>\nAuto-Submitted: no\n\nWe'll drop it."),
  ]
  expect reported(records, "COURSE OF EACH OBJECTION") == """
    O1  unanswered
      M1  2026-03-01  ann@x  raised it
        | {timer}
      M2  2026-03-02  bob@x  replied to the email, but not to this point

    O2  answered
      M3  2026-03-03  cy@x  raised it
        | {cipher}
      M4  2026-03-04  dee@x  answered it
        | We'll drop it.
    """
}
