import ./sample_reports { courses, ruled_report, ruled_section }
import ./samples { cipher, email, quote, timer }

const privacy = "Anyone can track a widget by its serial number."
const serial = `<1> "serial number" is an objection`

fn not_found(words: Str, how_many: Str) -> Text {
  "1: \"{words}\" is in {how_many} of the sender's own paragraphs"
}

test "a ruled objection is numbered, answered and withdrawn as a tagged one is" {
  mails = [
    email(1, :dee, [], "Hi all,\n{privacy}\n\n{timer}\n\nDee"),
    email(2, :bob, [1], "> {privacy}\n\nWe'll hash it."),
    email(3, :dee, [2], "[WITHDRAW]"),
  ]
  expect ruled_section(mails, serial, "RULINGS") == "O1 is an objection"
  expect courses(mails, serial) == """
    O1 withdrawn
    M1 raised it, by ruling
    | {privacy}
    M2 answered it
    | We'll hash it.
    M3 withdrew it
    | [WITHDRAW]
    O2 unanswered
    M1 raised it
    | {timer}
    M2 replied to the email, but not to this point
    """
}

test "an answer can be ruled on above the ruling that makes its objection" {
  mails = [email(1, :dee, [], privacy), email(2, :bob, [], "We'll hash it.")]
  expect ruled_section(mails, "<1> \"track\" is answered by <2>\n{serial}", "RULINGS")
    == "O1 is answered by M2\n\nO1 is an objection"
}

test "a ruling on a tagged objection only confirms it" {
  mails = [
    email(1, :ann, [], "[OBJECTION a] Too slow.\n\n{cipher}"),
    email(2, :ann, [], "[WITHDRAW a]"),
  ]
  expect courses(mails, "<1> \"slow\" is an objection\n<1> \"too\" is an objection")
    == courses(mails, "")
      .replace("raised it\n| [OBJECTION a]", "raised it, by ruling\n| [OBJECTION a]")
}

test "a ruled repeat is raised, and only its own note goes" {
  mails = [email(1, :ann, [], "{timer}\n\n{cipher}"), email(2, :bob, [], "{timer}\n\n{cipher}")]
  file = `<2> "cipher" is an objection`
  expect courses(mails, file).ends_with("O3 unanswered\nM2 raised it, by ruling\n| {cipher}")
  expect ruled_section(mails, file, "TO CHECK BY HAND").ends_with(
    "<bob>\n  This repeats an earlier objection, so it was taken as a quotation.\n    | {timer}"
  )
}

test "an uncounted tag's note goes, and a tag that was wrapped raises nothing more" {
  text = "The serial number lets anyone track a widget, so please take this as an\n[OBJECTION] too."
  mails = [email(1, :dee, [], text)]
  expect ruled_section(mails, "", "TO CHECK BY HAND") != "None."
  expect ruled_section(mails, serial, "TO CHECK BY HAND") == "None."
  expect ruled_report(mails, serial).starts_with("1 objection in")
}

test "no quotation but an unmarked repeat can be ruled an objection" {
  text = each(
    "> {privacy}",
    "> [OBJECTION] {privacy}",
    "Dee wrote:\n{privacy}",
    "On the serial number, Dee wrote:\n> Hello",
    "From: Dee\nSent: Monday\n\n{privacy}",
    "> Anyone can track a widget by its\nserial number.",
    "{privacy}\n\nI wonder.",
    "1. {timer}\n2. It has a serial number.",
  )
  mails = [email(0, :dee, [], "{privacy}\n\n{timer}"), email(1, :bob, [0], text)]
  expect ruled_report(mails, serial) == not_found("serial number", "none")
}

test "the words have to be in just one paragraph, not counting quotations" {
  other = each("Drop the serial number.", "[OBJECTION] Drop the serial number.")
  expect ruled_report([email(1, :dee, [], "{privacy}\n\n{other}")], serial)
    == not_found("serial number", "more than one")
  expect courses([email(1, :dee, [], "{privacy}\n\n> {other}")], serial).ends_with("| {privacy}")
}

test "a ruling stops the run once added mail shows that its paragraph was pasted" {
  reply = email(1, :bob, [0], "{privacy}\n\nRegards,\nSerial Number Corp")
  expect courses([reply], serial) == "O1 unanswered\nM1 raised it, by ruling\n| {privacy}"
  expect ruled_report([email(0, :dee, [], privacy), reply], serial)
    == not_found("serial number", "none")
}

test "words that were taken for a sign-off can be ruled an objection" {
  expect courses([email(1, :dee, [], "Thanks,\n\n{privacy}\n\nDee")], serial)
    == "O1 unanswered\nM1 raised it, by ruling\n| {privacy}"
}

test "a ruled objection that ends in a colon takes in the next paragraph" {
  expect courses(
    [email(1, :dee, [], "\n[...]\nOn the serial number:\n\nDrop it.\n\nA typo.")],
    serial,
  ).ends_with("by ruling\n| On the serial number: Drop it.")
}

test "a ruled item of a list is an objection by itself, with or without blank lines" {
  items = [
    "1. The title has a typo.",
    "2. {privacy}\n   - It's unique.\n   - It's sent.",
    "3. The logo is blurred.",
  ]
  (quoted, act) = each(
    (0, "replied to the email, but not to this point"),
    (1, "answered it\n| Fixed."),
    (2, "may have answered it\n| Fixed."),
  )
  mails = [
    email(1, :dee, [], each("", "My comments\n") + items.join(each("\n", "\n\n"))),
    email(2, :bob, [1], "{quote(items[quoted])}\n\nFixed."),
  ]
  told = courses(mails, "<1> \"{each("serial", "unique")}\" is an objection")
  expect told.cut_text("by ruling\n").1 is some(rest)
    and rest.starts_with("| 2. {privacy} - It's unique. - It's sent.\nM2 ")
  expect told.ends_with(act)
}

test "the words have to be in just one item, unless they're above the list" {
  mails = [email(1, :dee, [], "I have two reasons\n- The first reason.\n- The second reason.")]
  expect ruled_report(mails, `<1> "reason" is an objection`) == not_found("reason", "more than one")
  expect courses(mails, `<1> "two" is an objection`)
    .ends_with("| I have two reasons - The first reason. - The second reason.")
  expect courses(mails, "<1> \"second\" is an objection\n<1> \"first\" is an objection")
      .count("raised it, by ruling\n| - The")
    == 2
}

test "a number that begins a line doesn't make a list" {
  text = each("30 seconds is short, and\n60 is enough.", "It's wrong in Section\n2. Now is enough.")
  expect courses(
    [email(1, :dee, [], text)],
    "<1> \"{each("enough", text.first_bytes(10))}\" is an objection",
  ).ends_with("by ruling\n| {text.replace("\n", " ")}")
}

test "the items after a ruled repeat are the sender's own" {
  mails = [email(0, :ann, [], timer), email(1, :dee, [], "1. {timer}\n2. {privacy}")]
  expect ruled_section(mails, "{serial}\n<1> \"timer\" is an objection", "RULINGS")
    == "O3 is an objection\n\nO2 is an objection"
}

test "a ruling on the subject or the only paragraph of a tagged email confirms it" {
  (words, rest) = each(("serial number", ""), ("privacy", "\n\nA typo.\n\n-- \nPrivacy Corp"))
  mails = [
    email(1, :dee, [], privacy + rest, "[OBJECTION a] Privacy"),
    email(2, :dee, [], "[WITHDRAW a]"),
  ]
  expect courses(mails, "<1> \"{words}\" is an objection")
    == courses(mails, "").replace("raised it", "raised it, by ruling")
}

test "a ruling on one of a tagged email's paragraphs says which is the objection" {
  mails = [email(1, :dee, [], "A typo.\n\n{privacy}", "[OBJECTION] Privacy")]
  expect courses(mails, serial) == "O1 unanswered\nM1 raised it, by ruling\n| {privacy}"
}

test "the items of a tagged email are apart, for replies and for rulings" {
  mails = [
    email(
      1,
      :ann,
      [],
      "1. The timer is too short.\n2. There is a typo in the abstract.",
      "[OBJECTION] Timer",
    ),
    email(2, :bob, [1], "> 2. There is a typo in the abstract.\n\nFixed.", "Re: [OBJECTION] Timer"),
    email(
      3,
      :cy,
      [],
      "1. That cipher is broken.\n2. Names must allow Unicode.",
      "[OBJECTION] Two things",
    ),
    email(
      4,
      :dee,
      [3],
      "> 1. That cipher is broken.\n\nWe'll drop it.",
      "Re: [OBJECTION] Two things",
    ),
  ]
  file = "<3> \"cipher\" is an objection\n<3> \"Unicode\" is an objection"
  expect courses(mails, file) == """
    O1 unanswered
    M1 raised it
    | [OBJECTION] Timer 1. The timer is too short. 2. There is a typo in the abstract.
    M2 may have answered it
    | Fixed.
    O2 answered
    M3 raised it, by ruling
    | 1. That cipher is broken.
    M4 answered it
    | We'll drop it.
    O3 unanswered
    M3 raised it, by ruling
    | 2. Names must allow Unicode.
    M4 replied to the email, but not to this point
    """
  expect ruled_section(mails, file, "TO CHECK BY HAND") == "None."
}

const overruled = "Its subject has a tag, but only the ruled paragraphs were counted."

test "a tagged email is listed if a ruling leaves one of its points in no objection" {
  text = each(
    "A typo.\n\n{privacy}\n\nAnother typo.",
    "{privacy}\n\nDee\n\nP.S. The title has a typo.",
    "My comments\n\n1. {privacy}\n2. A typo.",
    "1. A typo.\n2. {privacy}",
    "> Wait 5 seconds.\n\nToo soon.\n\n{privacy}",
    "Too soon.\n\nRegards,\nSerial Number Corp",
  )
  mails = [email(1, :dee, [], text, "[OBJECTION] Privacy")]
  expect ruled_section(mails, "", "TO CHECK BY HAND") == "None."
  expect ruled_section(mails, serial, "TO CHECK BY HAND")
    == "M1  2026-03-01  Dee Okafor <dee>\n  {overruled}"

  checked = "{serial}\n<1> is checked"
  expect ruled_section(mails, checked, "TO CHECK BY HAND") == "None."
  expect ruled_section(mails, checked, "RULINGS").ends_with("M1 is checked\n  {overruled}")
}

test "a tagged email isn't listed if all of its own points are in objections" {
  pasted = "The last call ends on the first of April."
  (text, more) = each(
    ("Hi all,\n\n{privacy}\n\nToo soon.\n\nDee", `<1> "soon" is an objection`),
    ("> Wait 5 seconds.\n\nToo soon.\n\n{privacy}", `<1> "soon" is an objection`),
    ("{pasted}\n\n{privacy}", ""),
    ("[WITHDRAW a]\n\nToo soon.\n\n{privacy}", `<1> "soon" is an objection`),
    ("On the serial number:\n\nDrop it.", ""),
    ("1. A typo.\n2. {privacy}", `<1> "typo" is an objection`),
  )
  mails = [
    email(0, :dee, [], "{pasted}\n\n[OBJECTION a] No."),
    email(1, :dee, [0], text, "[OBJECTION] Privacy"),
  ]
  expect ruled_section(mails, "{serial}\n{more}", "TO CHECK BY HAND") == "None."
}

test "an email isn't listed if no ruling stopped its subject's tag from counting" {
  (subject, rest) = each(
    ("Privacy", ""),
    ("Re: [OBJECTION] Timer", ""),
    ("[OBJECTION] Timer", ""),
    ("[OBJECTION] Timer and privacy", ""),
    ("[OBJECTION] Privacy", "\n\n{cipher}"),
    ("[WITHDRAW] Timer", ""),
  )
  mails = [
    email(0, :dee, [], "It's too short.", "[OBJECTION] Timer"),
    email(1, :dee, [0], "A typo.\n\n{privacy}{rest}", subject),
  ]
  expect ruled_section(mails, serial, "TO CHECK BY HAND") == "None."
}

test "a tagged email that's a repeat is still listed once one of its paragraphs is ruled" {
  mails = [0, 1].map(number => {
    email(number, :dee, [], "A typo.\n\n{privacy}", "[OBJECTION] Privacy")
  })

  expect ruled_section(mails, serial, "TO CHECK BY HAND").ends_with("<dee>\n  {overruled}")
}

type Layout = paragraphs | items | after_quotations
type Choices = List<Bool> where 1 <= it.size <= 5

test "rulings never drop a point of a tagged email unseen" (is_ruled: Choices, layout: Layout) {
  var text = "Hi all,\n\nHere is point 0.\n", file = ""
  for at in 1..is_ruled.size {
    text.add(match layout {
      :paragraphs => "\nHere is point {at}.\n"
      :items => "{if at == 1 { "\n" } else { "" }}- Here is point {at}.\n"
      :after_quotations => "\n> Rule {at} of the draft\n\nHere is point {at}.\n"
    })
  }

  for at, is_chosen in is_ruled {
    if is_chosen { file.add("<1> \"point {at}\" is an objection\n") }
  }

  mails = [email(1, :dee, [], "{text}\nDee", "[OBJECTION] Privacy")]
  listed = ruled_section(mails, file, "UNANSWERED")
  is_dropped = any at in 0..is_ruled.size { not listed.contains("{at}.") }
  expect ruled_section(mails, file, "TO CHECK BY HAND").contains(overruled) == is_dropped
}

test "a tagged email that's a repeat can be ruled an objection, even with no text" {
  (text, words) = each(("", "privacy"), (privacy, "serial number"))
  mails = [
    email(0, :ann, [], text, "[OBJECTION] Privacy"),
    email(1, :dee, [], text, "[OBJECTION] Privacy"),
  ]
  file = "<1> \"{words}\" is an objection"
  expect courses(mails, file)
    .ends_with("M2 raised it, by ruling\n| [OBJECTION] Privacy {text}".trim())
  expect ruled_section(mails, file, "TO CHECK BY HAND") == "None."
}

test "the note on an inherited tag goes when a paragraph is ruled an objection" {
  mails = [
    email(0, :ann, [], "It's too short.", "[OBJECTION] Timer"),
    email(1, :dee, [0], privacy, "[OBJECTION] Timer and privacy"),
  ]
  expect ruled_section(mails, "", "TO CHECK BY HAND") != "None."
  expect ruled_section(mails, serial, "TO CHECK BY HAND") == "None."
  expect courses(mails, serial).ends_with("M2 raised it, by ruling\n| {privacy}")
}

test "pasting a ruled objection with a tag before it doesn't raise it again" {
  (text, signed) = each((privacy, ""), ("Drop the serial number.", "\nDee"))
  tag = each("[OBJECTION]", "3. Formal objection:")
  mails = [
    email(1, :dee, [], "{each("", "1. ", "a) ")}{text}{signed}"),
    email(2, :bob, [], "{tag} {text}{signed}"),
  ]
  expect ruled_report(mails, serial).starts_with("1 objection in")
  expect ruled_section(mails, serial, "TO CHECK BY HAND").contains("This repeats an earlier")
}

test "a paste of a ruled objection is a quotation, unless it's ruled an objection too" {
  mails = [email(1, :dee, [], privacy), email(2, :bob, [1], privacy)]
  expect ruled_report(mails, serial).starts_with("1 objection in 2 messages: 1 unanswered")
  expect courses(mails, "<2> \"track\" is an objection\n{serial}")
    .ends_with("O2 unanswered\nM2 raised it, by ruling\n| {privacy}")
}

test "a repeat of a ruled objection may keep the number that it begins with" {
  text = "16 bytes is too few for a serial number."
  expect ruled_report([email(1, :dee, [], text), email(2, :bob, [], "[OBJECTION] {text}")], serial)
    .starts_with("1 objection in")
}

test "a ruled objection is answered however its quotation is numbered" {
  mails = [
    email(1, :dee, [], "1. Typo.\n2. {privacy}"),
    email(2, :bob, [1], "> {each("", "2. ", "7. ", "b) ")}{privacy}\n\nFixed."),
  ]
  expect courses(mails, serial).starts_with("O1 answered")
}

test "a reply below a ruled objection and a short item only may have answered it" {
  list = each("1. Typo.\n2. {privacy}", "- {privacy}\n- Typo.")
  mails = [email(1, :dee, [], list), email(2, :bob, [1], "{quote(list)}\n\nFixed.")]
  expect courses(mails, serial).ends_with("M2 may have answered it\n| Fixed.")
}
