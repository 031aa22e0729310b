// The numbers and bullets that begin the items of a list.
import unicode

pub type Style = number | letter | bullet

// A bare marker, as in "30 seconds" or "-Bob", only begins an item in a list of others like it.
pub data Marker { indent: Size, style: Style, is_bare: Bool }

const marker_bytes = ascii_set("-*#.()0123456789")

pub fn marker(line: Str) -> Marker? {
  text = unicode.trim(line)
  if spaced_marker(text) is some((style, _)) {
    return Marker { indent: indent(line), style, is_bare: false }
  }

  end = text.bytes.skip(0, marker_bytes)
  mark = text[..end]
  is_number = mark.bytes.any(c => c.is_digit()) and not mark.starts_with("-")
  if not is_number and mark is not "-" | "*" { return none }
  is_set_off = if is_number {
    // A letter may come between the number and its stop, as in "1a.".
    mark[end - 1] is '.' | ')' or spaced_marker(text[end..])?.0 == :letter
  } else {
    indent(text[end..]) > 0
  }

  Marker {
    indent: indent(line),
    style: if is_number { :number } else { :bullet },
    is_bare: not is_set_off,
  }
}

pub fn begins_item(line: Str) -> Bool { marker(line) is some(found) and not found.is_bare }

// Reads one of the markers that need a space after them, such as "a)" or "•", and returns the rest.
fn spaced_marker(text: Str) -> (Style, Str)? {
  (mark, rest) = unicode.split_prefix_where(text, c => not c.is_space())
  if rest.is_empty() { return none }
  if mark is "+" | "•" | "·" | "◦" | "▪" | "‣" | "–" | "—" { return (:bullet, rest) }
  name = mark.trim_prefix("(")
  letters = try (name.strip_suffix(".") else name.strip_suffix(")"))
  if (letters.size == 1 and letters[0].is_letter()) or is_numeral(letters) {
    (:letter, rest)
  } else {
    none
  }
}

const tens = ["", "x", "xx", "xxx", "xl", "l", "lx", "lxx", "lxxx", "xc"]
const units = ["", "i", "ii", "iii", "iv", "v", "vi", "vii", "viii", "ix"]

// Roman numerals count as letters, since "i." and "v." are both. A larger one than these is
// likelier to be a word that ends a sentence, such as "mix" or "CLI".
fn is_numeral(text: Str) -> Bool {
  if text.is_empty() or text.size > "lxxxviii".size { return false }
  lower = text.lower_ascii()
  (text == lower or text == text.upper_ascii())
    and tens.any(ten => lower.strip_prefix(ten) is some(unit) and units.has(unit))
}

// Drops the bullets, numbers and marks of emphasis that may come before a tag.
pub fn without_marker(line: Str) -> Str {
  var text = line
  loop {
    text = unicode.split_prefix_where(text, c => c.is_space()).1
    rest = spaced_marker(text)?.1 else text.trim_start_chars(marker_bytes).trim_start_chars("_")
    if rest.size == text.size { return text }
    text = rest
  }
}

pub fn indent(line: Str) -> Size {
  var columns = 0
  for c in unicode.split_prefix_where(line, c => c.is_space()).0.chars {
    columns += if c == '\t' { 8 - columns % 8 } else { 1 }
  }

  columns
}

// Returns the lines that begin the items of the outermost list, if there are several.
pub fn item_starts(lines: [Str]) -> List<Size> {
  var starts = List<Size>(), latest: Marker? = none
  for at, line in lines {
    next = marker(line) else continue
    if next.is_bare or (latest is some(earlier) and not next.follows(earlier)) { continue }
    starts.push(at)
    latest = next
  }

  if starts.size > 1 { starts } else { [] }
}

// Whether this begins a later item of the list that `earlier` is in, or of a list around that one.
pub fn Marker.follows(self, earlier: Marker) -> Bool {
  (earlier.is_bare or not @is_bare)
    and (@indent < earlier.indent or (@indent == earlier.indent and @style == earlier.style))
}
