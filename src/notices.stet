// What a message's text has in place of a part that can't be read. Pipermail leaves a notice where
// it took a part out, and PGP may encrypt the text in place.

// `size` is its number of lines. `content_type` is in lower case, and is empty if it isn't known.
// `is_html` says that the part may have been a version of the text, and not a file.
pub data Notice { size: Size, content_type: Text = "", is_html: Bool = false }

// Returns the notice that `lines` begin with, if there's one.
fn leading(lines: [Str]) -> Notice? {
  first = (try lines.first()).trim()
  if first == "-----BEGIN PGP MESSAGE-----" {
    return Notice { size: 1 + size_of_encrypted(lines[1..]) }
  }

  if first.strip_prefix("Skipped content of type ") is some(rest) {
    // The rule above the next part may be on the same line.
    content_type = rest.cut_text("--").0.trim().lower_ascii()
    if content_type.has(' ') { return none }
    return Notice { size: 1, content_type, is_html: content_type == "text/html" }
  }

  part = try first.strip_suffix(" was scrubbed...")
  if part is not "An HTML attachment" | "A non-text attachment"
      and not part.starts_with("An embedded ") {
    return none
  }

  size = 1 + size_of_fields(lines[1..])
  declared = lines[..size].filter_map(line => line.strip_prefix("Type: ")).first() else ""
  Notice { size, content_type: declared.lower_ascii(), is_html: part == "An HTML attachment" }
}

const fields = ["Name", "Type", "Size", "Desc", "From", "Subject", "Date"]

// Counts the lines that describe the part. A field may be folded, and the link comes last.
fn size_of_fields(lines: [Str]) -> Size {
  for at, line in lines {
    (name, value) = line.cut(':')
    if name.trim() is "URL" | "Url" and value is some(link) {
      is_wrapped = link.is_blank() and lines.get(at + 1)?.contains("://") == true
      return if is_wrapped { at + 2 } else { at + 1 }
    }

    if line.is_blank() or not (fields.has(name) or line[0].is_space()) { return at }
  }

  lines.size
}

// Counts the lines after the first. If the last was cut off, they end where there are words again.
fn size_of_encrypted(lines: [Str]) -> Size {
  if lines.find_where(line => line.contains(" PGP MESSAGE-----")) is some(at)
      and lines[at].contains("-----END") {
    return at + 1
  }

  lines.find_where(line => line.words().count() > 1 and not is_armor_field(line)) else lines.size
}

fn is_armor_field(line: Str) -> Bool { line.cut(':').0 is "Version" | "Comment" | "Charset" }

// Makes each notice's lines blank, and returns the notices.
pub fn take_out(edit lines: [Str]) -> List<Notice> {
  var found = List<Notice>()
  for at in 0..lines.size {
    notice = leading(lines[at..]) else continue
    for edit line in lines[at..][..notice.size] { line = "" }
    found.push(notice)
  }

  found
}

test "a sentence about a notice isn't one, and words after a cut one aren't part of it" {
  expect leading([
    each("Skipped content of type text/html is all I see.", "The launch was scrubbed..."),
  ]) is none
  expect leading([
    "-----BEGIN PGP MESSAGE-----",
    "Version: 2",
    "",
    "hQEMA",
    "[OBJECTION] No.",
  ])?.size == 4
}
