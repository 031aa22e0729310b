// The chair is told of each message that has a part which wasn't read.
import ./sample_reports { reported }
import ./samples { Footer, header, record }

const warning = "It has a part that wasn't read, such as an attachment."
const attached = "Content-Disposition: attachment; filename=\"file\"\n"

fn leaf(kind: Str, body: Str, more_fields: Str = "") -> Text {
  "Content-Type: {kind}\n{more_fields}\n{body}\n"
}

fn multipart(kind: Str, parts: [Text]) -> Text {
  boundary = "{kind}{parts.sum(part => part.size)}."
  body = parts.map(part => "--{boundary}\n{part}").join("") + "--{boundary}--"
  leaf("multipart/{kind}; boundary=\"{boundary}\"", body)
}

test "an attachment or an opaque signature is listed once, but not a signature or an HTML copy" {
  text = leaf("text/plain", "It is ready.")
  review = leaf("text/plain", "[OBJECTION] The retry timer is far too short.", attached)
  records = [
    header(1, "ann@x", []) + multipart("mixed", [text, review, review]),
    header(2, "bob@x", []) + leaf("application/pkcs7-mime; smime-type=signed-data", "MIAGCSqG"),
    header(3, "cy@x", [])
      + multipart("signed", [text, leaf("application/pgp-signature", "iQEz", attached)]),
    header(4, "dee@x", [])
      + multipart("alternative", [text, leaf("text/html", "<p>It is ready.</p>")]),
  ]
  expect reported(records, "COURSE OF EACH OBJECTION") == "None."
  expect reported(records, "TO CHECK BY HAND")
    == "M1  2026-03-01  ann@x\n  {warning}\n\nM2  2026-03-02  bob@x\n  {warning}"
}

const objection = "[OBJECTION] No."

// What a generated message has besides its text.
table Extra       | kind: Str                       | is_harmless: Bool {
  text_file       | "text/plain"                    | false
  web_page        | "text/html"                     | false
  document        | "application/pdf"               | false
  unknown         | "application/octet-stream"      | false
  forwarded       | "message/rfc822"                | false
  encrypted       | "application/pgp-encrypted"     | false
  opaque          | "application/x-pkcs7-mime"      | false
  picture         | "IMAGE/PNG"                     | true
  pgp_signature   | "application/pgp-signature"     | true
  smime_signature | "application/pkcs7-signature"   | true
  older_signature | "application/x-pkcs7-signature" | true
}

// Each layer is wrapped around the message so far.
type Layer = html_copy | in_html_copy(Extra) | after(Extra) | before(Extra) | footer
type Layers = List<Layer> where it.size <= 4

fn Extra.part(self) -> Text { leaf(@kind, "Subject: Review\n\n{objection}", attached) }

fn Layer.around(self, inner: Text) -> Text {
  page = leaf("text/html", "<p>See my review.</p>")
  match self {
    :html_copy => multipart("alternative", [inner, page])
    :in_html_copy(extra) =>
      multipart("alternative", [inner, multipart("mixed", [page, extra.part()])])
    :after(extra) => multipart("mixed", [inner, extra.part()])
    :before(extra) => multipart("mixed", [extra.part(), inner])
    :footer =>
      multipart("mixed", [inner, leaf("text/plain", "wg list", "Content-Disposition: inline\n")])
  }
}

fn is_listed(copies: [Text]) -> Bool {
  notes = reported(copies.map(rest => header(1, "ann@x", []) + rest), "TO CHECK BY HAND")
  expect notes == "None." or notes == "M1  2026-03-01  ann@x\n  {warning}"
  notes != "None."
}

test "a message is listed just when a part that may hold text is unread, at any depth" (
  layers: Layers,
) {
  var message = leaf("text/plain", "See my review.")
  for layer in layers { message = layer.around(message) }
  expect is_listed([message]) == layers.any(layer => {
    layer is :in_html_copy(extra) | :after(extra) | :before(extra) and not extra.is_harmless
  })
}

test "it's still listed if the list's copy has lost the attachment" (extra: Extra) {
  sent = multipart("mixed", [leaf("text/plain", "See my review."), extra.part()])
  stripped = "\nSee my review." + each("", "\n_____\nwg mailing list")
  expect is_listed(each([sent, stripped], [stripped, sent])) == not extra.is_harmless
}

test "it's still listed if Pipermail has taken the attachment out" (extra: Extra) {
  notice = "A non-text attachment was scrubbed...\nName: file\nType: {extra.kind}\nSize: 9 bytes"
  expect is_listed(["\nSee my review.\n-------- next part --------\n{notice}"])
    == not extra.is_harmless
  expect not is_listed(["\n{samples.quote(notice)}"])
}

test "an unread part is found in the text too, and in HTML that isn't a copy" {
  expect is_listed([
    each(
      "\n-----BEGIN PGP MESSAGE-----\n\nhQEMA\n-----END PGP MESSAGE-----",
      "\nSee my review.\n\nbegin 644 review.txt\n#86)C\n`\nend\n",
      "\nAn embedded message was scrubbed...\nURL: <x>",
      "\nAn embedded and charset-unspecified text was scrubbed...\nURL: <x>",
      multipart("alternative", [leaf("text/plain", ""), leaf("text/html", objection)]),
    ),
  ])
}

test "text that was read isn't listed for having a name, and nor is its scrubbed HTML" {
  expect not is_listed([
    each(
      leaf("text/plain; name=\"review.txt\"", "It is ready."),
      "\nIt is ready.\n-------- next part --------\nAn HTML attachment was scrubbed...\nURL: <x>",
    ),
  ])
}

const scrubbed_html =
  "An HTML attachment was scrubbed...\nURL: <http://lists.example/attachment.html>"

const next_part = "-------------- next part --------------"

test "a notice doesn't answer, and is listed unless it's of HTML beside the sender's text" {
  records = [
    record(1, "ann@x", [], objection),
    record(2, "bob@x", [1], scrubbed_html),
    record(3, "cy@x", [1], "Skipped content of type multipart/alternative"),
    record(4, "dee@x", [], "\n{next_part}\n{scrubbed_html}"),
    record(5, "ann@x", [], "The call ends on Friday.\n{next_part}\n{scrubbed_html}"),
  ]
  expect reported(records, "COURSE OF EACH OBJECTION") == """
    O1  unanswered
      M1  2026-03-01  ann@x  raised it
        | {objection}
      M2  2026-03-02  bob@x  replied to the email, but not to this point
      M3  2026-03-03  cy@x  replied to the email, but not to this point
    """
  expect reported(records, "TO CHECK BY HAND")
    == ["M2  2026-03-02  bob@x", "M3  2026-03-03  cy@x", "M4  2026-03-04  dee@x"]
      .map(heading => "{heading}\n  {warning}")
      .join("\n\n")
}

// What stands in a message's text for a part that can't be read.
type StandIn =
  | html
  | skipped_html
  | skipped
  | skipped_above_more
  | file
  | embedded
  | charset
  | encrypted

fn StandIn.text(self) -> Text {
  match self {
    :html => "{scrubbed_html}"
    :skipped_html => "Skipped content of type text/html"
    :skipped => "Skipped content of type multipart/alternative"
    :skipped_above_more => "Skipped content of type multipart/mixed{next_part}"
    :file => "A non-text attachment was scrubbed...\nName: a.pdf\nType: application/pdf\nSize: 9 bytes\nDesc: not available\nUrl : http://x/a.pdf"
    :embedded => "An embedded message was scrubbed...\nFrom: Cy\nSubject: A long\n\treview\nDate: Monday\nSize: 9\nURL:\n<http://x/a.eml>"
    :charset =>
      "An embedded and charset-unspecified text was scrubbed...\nName: a.txt\nURL: <http://x/a>"
    :encrypted =>
      "-----BEGIN PGP MESSAGE-----\nVersion: GnuPG v2\n\nhQEMA\n=Ab12\n-----END PGP MESSAGE-----"
  }
}

table Own   | text: Str {
  nothing   | ""
  answer    | "Fixed."
  quotation | "> [OBJECTION] No."
  objection | "[OBJECTION] See this:"
}

fn courses_with(reply: Str) -> Text {
  reported(
    [record(1, "ann@x", [], objection), record(2, "bob@x", [1], reply)],
    "COURSE OF EACH OBJECTION",
  )
}

test "what stands for an unread part says nothing, and is listed unless it may be a copy" (
  own: Own,
  stand_in: StandIn,
  is_above: Bool,
  has_gap: Bool,
  footer: Footer?,
) {
  gap = if has_gap { "\n\n" } else { "\n" }
  end = footer.map(added => "\n\n{added.text}") else ""
  text = if is_above {
    "{stand_in.text()}{gap}{own.text}"
  } else {
    "{own.text}{gap}{stand_in.text()}"
  }

  expect courses_with("{text}{end}") == courses_with("{own.text}{end}")
  expect reported([record(1, "ann@x", [], "{text}{end}")], "TO CHECK BY HAND").contains(warning)
    == (own is :nothing or stand_in is not :html | :skipped_html)
}

test "unread HTML is listed just when the sender has no text, whatever the list adds" (
  has_text: Bool,
  footer: Footer?,
  is_own_part: Bool,
) {
  own = if has_text { "It is ready.\n" } else { "" }
  added = footer?.text else ""
  page = leaf("text/html", objection)
  message = if is_own_part {
    multipart("mixed", [
      multipart("alternative", [leaf("text/plain", own), page]),
      leaf("text/plain", each(added, "The widgets list")),
    ])
  } else {
    multipart("alternative", [leaf("text/plain", "{own}{added}"), page])
  }

  expect is_listed([message]) == not has_text
  expect is_listed(["\n{own}{added}\n{next_part}\n{scrubbed_html}"]) == not has_text
}

test "the words below a quoted notice are the sender's own" (stand_in: StandIn) {
  copied = each(stand_in.text(), samples.quote(stand_in.text()))
  expect courses_with("Cy wrote:\n{copied}\n\n[OBJECTION] Mine.").contains("bob@x  raised it")
}
