import ./sample_reports { courses, ruled_report, ruled_section }
import ./mail { Mail }
import ./samples { cipher, email, timer }

fn from_ann(number: Int, address: Str, replies_to: [Int], text: Str) -> Mail {
  Mail { ..email(number, :ann, replies_to, text), sender: Person { name: "A. Lee", address } }
}

const joined = "<home> is the same person as <ann>"

test "any of a person's addresses withdraws, and none answers, however they're joined" {
  mails = [
    email(1, :ann, [], "{timer}\n\n{cipher}"),
    from_ann(2, "home", [1], "> {cipher}\n\nIt fails in our lab too."),
    from_ann(3, "phone", [1], "> {timer}\n\n[WITHDRAW]"),
  ]
  link = each("<phone> is the same person as <home>", "<ann> is the same person as <phone>")
  file = each("{joined}\n{link}", "{link}\n{joined}", "{joined}\n{link}\n{joined}")
  expect courses(mails, file) == """
    O1 withdrawn
    M1 raised it
    | {timer}
    M3 withdrew it
    | [WITHDRAW]
    O2 unanswered
    M1 raised it
    | {cipher}
    M2 followed it up
    | It fails in our lab too.
    """
  expect ruled_report(mails, file).contains("M3  2026-03-01  A. Lee <phone>  withdrew it")
}

test "a withdrawal is weighed against the objections from all of a person's addresses" {
  mails = [
    email(1, :ann, [], "[OBJECTION timer] Too short."),
    from_ann(2, "home", [1], "[OBJECTION] Too weak.\n\nThe logo is blurred."),
    from_ann(3, "home", [2], each("> [OBJECTION] Too weak.\n\n[WITHDRAW] timer", "[WITHDRAW]")),
  ]
  expect courses(mails, "").contains("O2 withdrawn")
  expect not courses(mails, joined).contains("withdr")
}

test "a withdrawal under the same person's other point doesn't take their objection" {
  mails = [
    email(1, :ann, [], timer),
    from_ann(2, "home", [1], "> Some other text.\n\nThe logo is blurred."),
    email(3, :ann, [2], "> The logo is blurred.\n\n[WITHDRAW]"),
  ]
  expect courses(mails, "").starts_with("O1 withdrawn")
  expect courses(mails, joined).starts_with("O1 unanswered")
}

test "the author's other address can't be ruled to answer, whichever line comes first" {
  mails = [email(1, :ann, [], timer), from_ann(2, "home", [1], "Fixed.")]
  answer = `<1> "timer" is answered by <2>`
  expect ruled_report(mails, "{answer}\n{joined}") == "1: an objection's author can't answer it"
  expect ruled_report(mails, "{joined}\n{answer}") == "2: an objection's author can't answer it"
}

test "addresses are written as the report shows them, and the entry is as written" {
  mails = [
    email(1, :ann, [], timer),
    from_ann(2, "a. lee via wg@x", [1], "[WITHDRAW]"),
    Mail { ..email(3, :ann, [1], "[WITHDRAW]"), sender: Person { name: "", address: "lee@x" } },
  ]
  file =
    "<Ann> is the same person as {each("<a. lee via wg@x>", "<lee@x>", "lee@x")} because I asked"
  expect ruled_section(mails, file, "RULINGS") == file
  expect courses(mails, file).starts_with("O1 withdrawn")
}

test "an address has to have sent something" {
  mails = [email(1, :ann, [], timer), from_ann(2, "", [1], "[WITHDRAW]")]
  address = each("<bob>", "<>", "ann")
  file = each("<ann> is the same person as {address}", "{address} is the same person as <ann>")
  expect ruled_report(mails, file) == "1: no message is shown as sent by {address}"
}
