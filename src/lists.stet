// The numbers and bullets that begin the items of a list.
import unicode

// A bare marker, as in "30 seconds" or "-Bob", only begins an item in a list of others like it.
pub data Marker { indent: Size, is_number: Bool, is_bare: Bool }

const marker_bytes = ascii_set("-*#.()0123456789")

pub fn marker(line: Str) -> Marker? {
  text = unicode.trim(line)
  end = text.bytes.skip(0, marker_bytes)
  mark = text[..end]
  is_number = mark.bytes.any(c => c.is_digit()) and not mark.starts_with("-")
  if not is_number and mark is not "-" | "*" { return none }
  is_set_off = if is_number { mark[end - 1] is '.' | ')' } else { indent(text[end..]) > 0 }
  Marker { indent: indent(line), is_number, is_bare: not is_set_off }
}

pub fn indent(line: Str) -> Size {
  var columns = 0
  for c in unicode.split_prefix_where(line, c => c.is_space()).0.chars {
    columns += if c == '\t' { 8 - columns % 8 } else { 1 }
  }

  columns
}

// Whether this begins a later item of the list that `earlier` is in, or of a list around that one.
pub fn Marker.follows(self, earlier: Marker) -> Bool {
  (earlier.is_bare or not @is_bare)
    and (@indent < earlier.indent
      or (@indent == earlier.indent and @is_number == earlier.is_number))
}
