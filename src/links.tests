import ./samples { message }

// Describes each link as "child>parent", or "child~parent" for a guess.
fn links_of(mails: [Mail]) -> Text {
  found = find(mails, mails.map(mail => subject.parse(mail.subject)))
  ids = mails.map(mail => copy (mail.id else "")) + found.missing_ids
  var described = List<Text>()
  for item, link in found.links {
    if link.would_loop { described.push("{ids[item]}!") }
    parent = link.parent else continue
    mark = if link.is_guess { "~" } else { ">" }
    described.push("{ids[item]}{mark}{ids[parent]}")
  }

  described.join(" ")
}

test "references reach across missing messages" {
  expect links_of([message(1, "ann", [], ""), message(4, "bob", [1, 2, 3], "")]) == "4>3 3>2 2>1"
}

test "a message's own header outranks what others say of it" {
  expect links_of([
    message(1, "ann", [], ""),
    message(2, "bob", [], ""),
    message(3, "cy", [1, 2], ""),
  ]) == "3>2"
}

test "a loop is cut at its earliest message" {
  expect links_of([message(1, "ann", [1], "")]) == "1!"
  expect links_of([
    message(1, "ann", [3], ""),
    message(2, "bob", [1], ""),
    message(3, "cy", [2], ""),
  ]) == "1! 2>1 3>2"
  expect links_of([message(1, "ann", [8, 9, 8], "")]) == "1>8 8>9"
}

test "a reply that lost its references is placed by its subject" {
  opener = message(1, "ann", [], "", "Timer")
  expect links_of([opener, message(3, "bob", [], "", "Re: Timer")]) == "3~1"
  expect links_of([opener, message(3, "bob", [2], "", "Re: Timer")]) == "3>2 2~1"
  expect links_of([opener, message(3, "bob", [], "", "Jitter (was: Timer)")]) == "3~1"
}

test "a new message on the same subject starts its own thread" {
  expect links_of([
    message(1, "ann", [], "", "Last call"),
    message(2, "bob", [], "", "Last call"),
    message(3, "cy", [], "", "Re: Last call"),
  ]) == "3~2"
}

test "a guess never puts a message below a later one" {
  expect links_of([
    message(2, "ann", [1], "", "Timer"),
    message(3, "bob", [], "", "Jitter"),
    message(4, "cy", [1], "", "Re: Jitter"),
  ]) == "2>1 4>1"
}
