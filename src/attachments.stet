// Finds the parts of a message that aren't read, but that could hold an objection.
import extra/mime
import ./footers
import ./html_text
import ./notices
import ./sign_offs

// `shown` are the parts that were read, and `texts` has what each says.
pub fn any_unread(message: mime.Part, shown: [mime.Part], texts: [Text]) -> Bool {
  has_file = message.attachments().any(file => {
    may_hold_text(file.headers.content_type())
      and not shown.any(part => (part.start, part.end) == (file.start, file.end))
  })

  has_file or shows_unread_part(texts.join("\n\n")) or has_lone_html(message, shown, texts)
}

const signatures = [
  "application/pgp-signature", "application/pkcs7-signature", "application/x-pkcs7-signature",
]

fn may_hold_text(content_type: Str) -> Bool {
  not content_type.starts_with("image/") and not signatures.has(content_type)
}

// HTML is only a version of the text if the sender has some.
fn shows_unread_part(text: Str) -> Bool {
  var lines = text.lines()
  found = notices.take_out(edit lines)
  found.any(notice => not notice.is_html and may_hold_text(notice.content_type))
    or (found.any(notice => notice.is_html) and not has_own_text(text))
}

// Whether HTML with words is a version of no text. Parts that come after it may be a list's.
fn has_lone_html(part: mime.Part, shown: [mime.Part], texts: [Text]) -> Bool {
  if part.headers.content_type() != "multipart/alternative" {
    return part.parts.any(inner => has_lone_html(inner, shown, texts))
  }

  count = shown.count(earlier => earlier.start < part.end)
  not texts[..count].any(text => has_own_text(text))
    and part.body_parts("text/html")
      .any(page => not html_text.convert(page.text_lossy()).is_blank())
}

fn has_own_text(text: Str) -> Bool {
  var lines = text.lines()
  _ = notices.take_out(edit lines)
  lines.retain(line => not sign_offs.is_next_part(line.trim()))
  not footers.cut(lines.join("\n")).0.is_blank()
}
