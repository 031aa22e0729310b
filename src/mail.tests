import codec
import time
import ./sample_reports { reported }
import ./samples { parsed, record }

test "a message's header and text are decoded" {
  message = """
    Message-ID: <c@x>
    From: =?utf-8?Q?Ren=C3=A9e?= <Renee@Example.org>
    Date: Mon, 2 Mar 2026 10:00:00 +0100
    Subject: Re: Retry
      timer
    References: <a@x> <b@x>
    Content-Transfer-Encoding: quoted-printable

    Too sh=
    ort.
    """
  expect parsed(message) == Mail {
    id: "c@x",
    sender: Person { name: "Renée", address: "renee@example.org" },
    sent: time.parse("2026-03-02T09:00:00Z"),
    subject: "Re: Retry timer",
    references: ["a@x", "b@x"],
    text: "Too short.",
  }
}

test "a file's line endings make no difference" {
  message = "From: ann@x\nSubject: s\n\nOne\n\nTwo\n"
  expect parsed(message.replace("\n", "\r\n")) == parsed(message)
}

test "In-Reply-To names the parent" {
  expect parsed("Subject: s\nReferences: <a@x>\nIn-Reply-To: <b@x>\n").references == ["a@x", "b@x"]
  expect parsed("Subject: s\nReferences: <a@x> <b@x>\nIn-Reply-To: <a@x>\n").references == ["a@x"]
  expect parsed("Subject: s\nIn-Reply-To: a@x\n").references == ["a@x"]
}

test "a message is kept without a sender, a date or an id" {
  mail = parsed("Date: last week\n\nHello")
  expect mail.id is none and mail.sent is none and mail.sender.address == ""
  expect parse("Just some notes.\n") is none
}

test "a date with no known zone is in UTC" {
  expect parsed("Date: Mon, 2 Mar 2026 09:00:00{each("", " -0000", " XYZ")}\n").sent
    == time.parse("2026-03-02T09:00:00Z")
}

test "an archive's disguised address is read" {
  expect parsed("From: ann at example.org (Ann Lee)\n").sender
    == Person { name: "Ann Lee", address: "ann@example.org" }
}

test "people who share the list's address stay apart" {
  expect parsed("From: Ann via WG <wg@x>\n").sender.address == "ann via wg@x"
  expect parsed("From: Ann via WG <wg@x>\nX-Original-From: <ann@x>\n").sender.address == "ann@x"
}

test "text that can't be decoded is flagged" {
  expect parsed("Subject: s\nContent-Transfer-Encoding: rot13\n\nUryyb").is_damaged
}

test "HTML is read if there's no plain text" {
  expect parsed("Subject: s\nContent-Type: text/html\n\n<b>[OBJECTION]</b> No.").text
    == "[OBJECTION] No."
}

test "a list that puts via in brackets doesn't let Bob withdraw Ann's objection" {
  via = "(via widgets Mailing List)"
  records = [
    record(1, "\"Ann Lee\" {via} <w@list>\nX-Original-From: ann@x", [1], "[OBJECTION] Too short."),
    record(2, "\"Bob Roy\" {via} <w@list>\nX-Original-From: bob@x", [1], "[WITHDRAW] Moot now."),
    record(3, "\"Cy Tanaka {via}\" <w@list>\nX-Original-From: cy@x", [1], "It was doubled."),
  ]
  expect reported(records, "COURSE OF EACH OBJECTION") == """
    O1  answered
      M1  2026-03-01  ann@x  raised it
        | [OBJECTION] Too short.
      M2  2026-03-02  bob@x  tried to withdraw it, which only its author can do
        | [WITHDRAW] Moot now.
      M3  2026-03-03  cy@x  answered it
        | It was doubled.
    """
}

// What a list may put around a sender's name, or around the words that it adds.
table Wrapping | opener: Str | closer: Str {
  plain        | ""          | ""
  quoted       | "\""        | "\""
  apostrophes  | "'"         | "'"
  curly        | "“"         | "”"
  round        | "("         | ")"
  square       | "["         | "]"
  angled       | "<"         | ">"
}

fn Wrapping.around(self, text: Str) -> Text { "{@opener}{text}{@closer}" }

type Field = bare | quoted | encoded | comment | pipermail

fn Field.text(self, display: Str) -> Text {
  match self {
    :bare => "{display} <w@list>"
    :quoted => "\"{display.replace("\"", "\\\"")}\" <w@list>"
    :encoded => "=?utf-8?B?{codec.base64(display)}?= <w@list>"
    :comment => "w@list ({display})"
    :pipermail => "w at list ({display})"
  }
}

test "a rewritten sender is the same person, whatever the brackets and quotation marks" {
  name = each("Bob Roy", "Seán O'Neil")
  written = each(Wrapping.plain, :quoted, :apostrophes, :curly).around(name)
  via = each(Wrapping.all).around("via widgets Mailing List")
  from = each(Field.all).text("{written} {via}")
  expect parsed("From: {from}\n").sender
    == Person { name, address: "{unicode.lower(name)} via w@list" }
  expect parsed("From: {from}\nX-Original-From: bob@x\n").sender.address == "bob@x"
}

test "other names stay as they are, and X-Original-From doesn't count beside them" {
  name = each("Olivia Roy", "Anna Via Rossi", "Bob Roy (viaduct team)", "'Bob Roy'")
  expect parsed("From: \"{name}\" <via@x>\nX-Original-From: ann@x\n").sender
    == Person { name, address: "via@x" }
}

test "a rewritten sender with no name is unknown, and isn't everybody else who has none" {
  expect parsed("From: {each("(via widgets)", "\"\" via widgets")} <w@list>\n").sender.address == ""
}
