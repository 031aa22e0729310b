// Finds the parts of a message that aren't read, but that could hold an objection.
import extra/mime
import ./html_text

// `shown` are the parts that were read, and `text` is what they say.
pub fn any_unread(message: mime.Part, shown: [mime.Part], text: Str) -> Bool {
  has_file = message.attachments().any(file => {
    may_hold_text(file.headers.content_type())
      and not shown.any(part => (part.start, part.end) == (file.start, file.end))
  })

  has_file or shows_unread_part(text) or (text.is_blank() and has_words_in_html(message))
}

const signatures = [
  "application/pgp-signature", "application/pkcs7-signature", "application/x-pkcs7-signature",
]

fn may_hold_text(content_type: Str) -> Bool {
  not content_type.starts_with("image/") and not signatures.has(content_type)
}

// PGP may encrypt the text in place, and Pipermail leaves a notice where it took a part out.
fn shows_unread_part(text: Str) -> Bool {
  var is_scrubbed = false
  for line in text.lines() {
    if line == "-----BEGIN PGP MESSAGE-----" { return true }
    if line.ends_with(" was scrubbed...") {
      if line.starts_with("An embedded ") { return true }
      is_scrubbed = line.starts_with("A non-text attachment ")
    } else if is_scrubbed and line.strip_prefix("Type: ") is some(content_type) {
      if may_hold_text(content_type.lower_ascii()) { return true }
      is_scrubbed = false
    }
  }

  false
}

// Beside blank text, such HTML is no copy.
fn has_words_in_html(message: mime.Part) -> Bool {
  message.body_parts("text/html").any(part => not html_text.convert(part.text_lossy()).is_blank())
}
