// The chair is told of each message that has a part which wasn't read.
import ./samples { record, reported }

const warning = "It has a part that wasn't read, such as an attachment."
const attached = "Content-Disposition: attachment; filename=\"file\"\n"

fn leaf(kind: Str, body: Str, more_fields: Str = "") -> Text {
  "Content-Type: {kind}\n{more_fields}\n{body}\n"
}

fn multipart(kind: Str, parts: [Text]) -> Text {
  boundary = "{kind}{parts.sum(part => part.size)}."
  body = parts.map(part => "--{boundary}\n{part}").join("") + "--{boundary}--"
  leaf("multipart/{kind}; boundary=\"{boundary}\"", body)
}

test "an attachment or an opaque signature is listed once, but not a signature or an HTML copy" {
  text = leaf("text/plain", "It is ready.")
  review = leaf("text/plain", "[OBJECTION] The retry timer is far too short.", attached)
  records = [
    record(1, :ann, multipart("mixed", [text, review, review])),
    record(2, :bob, leaf("application/pkcs7-mime; smime-type=signed-data", "MIAGCSqG")),
    record(3, :cy, multipart("signed", [
      text,
      leaf("application/pgp-signature", "iQEz", attached),
    ])),
    record(4, :dee, multipart("alternative", [text, leaf("text/html", "<p>It is ready.</p>")])),
  ]
  expect reported(records, "COURSE OF EACH OBJECTION") == "None."
  expect reported(records, "TO CHECK BY HAND")
    == "M1  2026-03-01  ann@x\n  {warning}\n\nM2  2026-03-02  bob@x\n  {warning}"
}
