import ./sample_reports { courses, ruled_report, ruled_section }
import ./mail { Mail, Person }
import ./samples { cipher, email, timer }

test "a ruled answer keeps its words, and changes no other line" {
  mails = [email(1, :ann, [], "{timer}\n\n{cipher}"), email(2, :bob, [1], "Mostly fixed.")]
  expect courses(mails, `<1> "RETRY timer" is answered by <2>`) == """
    O1 answered
    M1 raised it
    | {timer}
    M2 answered it, by ruling
    | Mostly fixed.
    O2 unanswered
    M1 raised it
    | {cipher}
    M2 may have answered it
    | Mostly fixed.
    """
}

test "a reply with no line gets one in the order of reading, and not of dates" {
  mails = [
    email(1, :ann, [], timer),
    email(2, :dee, [4], "It's 30 seconds now."),
    email(3, :cy, [1], "+1"),
    email(4, :bob, [], "A new draft is out."),
    email(5, :ann, [1], "Still too short."),
  ]
  expect courses(mails, `<1> "timer" is answered by <2>`) == """
    O1 answered, but its author had the last word
    M1 raised it
    | {timer}
    M3 supported it
    | +1
    M2 answered it, by ruling
    M5 followed it up
    | Still too short.
    """
}

test "an attempt to withdraw is left as it was" {
  (verb, status, act) =
    each(("is", "answered", "answered"), ("is not", "unanswered", "didn't answer"))
  mails = [email(1, :ann, [], timer), email(2, :bob, [1], "[WITHDRAW] It's fixed.")]
  expect courses(mails, "<1> \"timer\" {verb} answered by <2>") == """
    O1 {status}
    M1 raised it
    | {timer}
    M2 tried to withdraw it, which only its author can do
    | [WITHDRAW] It's fixed.
    M2 {act} it, by ruling
    """
}

test "a reply that's ruled out is neither an answer nor a possible one" {
  mails = [
    email(1, :ann, [], timer),
    email(2, :dee, [1], "> {timer}\n\nEditors, please respond.\n\n> {timer}\n\nIt's urgent."),
    email(3, :bob, [1], "Which satellites?"),
    email(4, :cy, [1], "Which timer?"),
  ]
  file = "<1> \"timer\" is not answered by <2>\n<1> \"timer\" is not answered by <3>"
  expect ruled_section(mails, file, "UNANSWERED").ends_with("\n  There may be an answer in M4.")
  expect courses(mails, file).count("M2 didn't answer it, by ruling\n| ") == 2
}

test "ruling out a reply leaves the answer below it, and the author's last word" {
  mails = [
    email(1, :ann, [], timer),
    email(2, :dee, [1], "Editors, please respond."),
    email(3, :bob, [2], "We'll raise it."),
    email(4, :ann, [3], "Not by enough."),
  ]
  expect courses(mails, "<1> \"timer\" is not answered by <{each(2, 4)}>")
    .starts_with("O1 answered, but its author had the last word\n")
}

test "the words have to be in just one of the message's objections" {
  mails = [email(1, :ann, [], "{timer}\n\n{cipher}\n\nA typo."), email(2, :bob, [1], "> {timer}")]
  (id, words, how_many) =
    each((1, "is", "more than one"), (1, "typo", "none"), (1, "", "none"), (2, "timer", "none"))
  expect ruled_report(mails, "<{id}> \"{words}\" is answered by <2>")
    == "1: \"{words}\" is in {how_many} of that message's objections"
}

test "a reply has to be read after the objection" {
  mails = [email(1, :dee, [3], "Fixed."), email(2, :bob, [], "Hello"), email(3, :ann, [], timer)]
  ruling = "<3> \"timer\" {each("is", "is not")} answered by"
  expect ruled_report(mails, "{ruling} <2>") == "1: that reply is read before the objection"
  expect ruled_report(mails, "{ruling} <3>") == "1: that reply is the objection's own message"
  expect courses(mails, "{ruling} <1>").ends_with(" it, by ruling\n| Fixed.")
}

test "a message that could never answer can only be ruled out" {
  (name, address, is_auto_reply, who) = each(
    ("A. Lee", "ann", false, "an objection's author can't answer it"),
    ("ANN LEE", "lee", false, "somebody with the author's name can't answer an objection"),
    ("", "", false, "an unknown sender can't answer an objection"),
    ("Bob Roy", "bob", true, "an automatic reply can't answer an objection"),
  )
  reply = Mail { ..email(2, :bob, [1], "Fixed."), sender: Person { name, address }, is_auto_reply }
  mails = [email(1, :ann, [], timer), reply]
  expect ruled_report(mails, `<1> "timer" is answered by <2>`) == "1: {who}"
  expect courses(mails, `<1> "timer" is not answered by <2>`)
    .contains("M2 didn't answer it, by ruling")
}

test "an unknown sender's objection can be ruled answered" {
  raising = Mail { ..email(1, :ann, [], timer), sender: Person { name: "", address: "" } }
  expect courses([raising, email(2, :bob, [1], "Fixed.")], `<1> "timer" is answered by <2>`)
    .starts_with("O1 answered\n")
}

test "a reply can be ruled on twice, but not both ways" {
  mails = [email(1, :ann, [], timer), email(2, :bob, [], "Fixed.")]
  (verb, opposite) = each(("is", "is not"), ("is not", "is"))
  first = "<1> \"timer\" {verb} answered by <2>"
  expect courses(mails, "{first}\n{first}") == courses(mails, first)
  expect ruled_report(mails, "{first}\n\n<1> \"satellite\" {opposite} answered by <2>")
    == "3: line 1 rules the opposite"
}
