fn texts(file: Str) -> List<Text> { split(file).map(message => message.utf8_lossy().trim() + "") }

const separator = "From ann@example.org Mon Mar  2 09:00:00 2026"

test "an mbox is split at its separators" {
  expect texts("{separator}\nSubject: a\n\nOne\n\n{separator}\r\nSubject: b\r\n\r\nTwo\r\n")
    == ["Subject: a\n\nOne", "Subject: b\r\n\r\nTwo"]
}

test "any other file is one message, or none if it's blank" {
  expect texts("From: ann@example.org\n\n>From here") == ["From: ann@example.org\n\n>From here"]
  expect texts(" \n").is_empty()
}

test "a sentence that begins with From stays in its message, and isn't a quotation" {
  expect texts("{separator}\nSubject: a\n\nFrom what I see\nNote: no\n>From here\n>>From there")
    == ["Subject: a\n\nFrom what I see\nNote: no\nFrom here\n>From there"]
}

test "nor does it begin a message above a link" {
  message = "Subject: a\n\nFrom RFC9110:\nhttps://example.org/rfc9110"
  expect texts("{separator}\n{message}") == [message]
}

test "an mbox is split at each kind of separator, and at no kind of sentence" {
  between = each(
    separator,
    "From ann",
    "From - Mon Mar 02 09:00 2026",
    "From ann at example.org  Mon Mar  2 09:00:00 2026",
    "From 1234@xxx Mon Mar 02 09:00:00 +0000 2026",
  )
  sentence =
    each("From Ann:", "From memory,", "From here.", "From 10:00 on, we vote.", "From my notes")
  below = each("https://example.org", "OBJECTION: no.", "Subject: timers", "Plain words.")
  message = "Subject: a\n\n{sentence}\n{below}"
  expect texts("{between}\n{message}\n\n{between}\n{message}") == [message, message]
}
