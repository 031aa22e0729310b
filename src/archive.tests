import ./samples { message }

test "a message that's in two files is kept once, with the most text" {
  sent = message(1, "ann", [], "Hello")
  listed = Mail { ..sent, subject: "[wg] Comments", text: "Hello\n____\nwg mailing list" }
  later = message(2, "bob", [], "Hi")
  expect merge([later, listed, sent, later]) == [listed, later]
}

test "different messages are kept, even with the same id or none" {
  first = Mail { ..message(1, "ann", [], "Hello"), id: each("1", none) }
  second = each(
    Mail { ..first, text: "Hi" },
    Mail { ..first, sent: none },
    Mail { ..message(1, "bob", [], "Hello"), id: first.id },
  )
  expect merge([second, first, second, first]) == [first, second]
}
