// Finds the headings of a draft that's in plain text or Markdown.

// `level` is the number of its "#" marks, and so is 0 in plain text.
pub data Heading { number: Text?, title: Text, level: Size = 0 }

// Returns the heading that each line is, if any.
pub fn find(lines: [Str]) -> List<Heading?> {
  is_markdown = lines.any(
    line => line.starts_with("## ")
      or (line.starts_with("# ") and markdown_heading(line)?.number is not none)
  )
  var found = List<Heading?>(), is_in_code = false
  for at, line in lines {
    if line.starts_with("```") or line.starts_with("~~~") { is_in_code = not is_in_code }
    heading = if is_markdown {
      if is_in_code { none } else { markdown_heading(line) }
    } else if lines.get(at - 1) is some(above) and not above.is_blank() {
      none
    } else {
      plain_heading(line, is_alone: (lines.get(at + 1) else "").is_blank())
    }

    found.push(heading)
  }

  found
}

fn markdown_heading(line: Str) -> Heading? {
  level = line.bytes.skip(0, "#")
  if level == 0 { return none }
  text = line.trim_chars("#").trim()
  if numbered(text) is some(heading) { return Heading { ..heading, level } }
  if line[level..].starts_with(" ") { Heading { number: none, title: text, level } } else { none }
}

const closing_titles = [
  "acknowledgements",
  "acknowledgments",
  "acknowledgement",
  "acknowledgment",
  "contributors",
  "references",
  "index",
  "author's address",
  "authors' addresses",
  "editor's address",
  "editors' addresses",
  "full copyright statement",
]

// A paragraph may begin with a number too, as in "64 KB is the most." or "2.5 seconds is enough."
fn plain_heading(line: Str, is_alone: Bool) -> Heading? {
  text = line.trim_end()
  if closing_titles.any(title => text.equals_no_case_ascii(title)) {
    return Heading { number: none, title: text }
  }

  heading = try numbered(text)
  has_dot = text.cut(' ').0.has('.')
  is_sentence = text.ends_with(".")
  is_heading = if heading.title[0] is 'a'..='z' {
    has_dot and is_alone and not is_sentence
  } else {
    has_dot or not is_sentence or text.starts_with("Appendix ")
  }

  if is_heading { heading } else { none }
}

// Reads the number and title of "3.2.  Timers" or "Appendix A.  Examples".
fn numbered(text: Str) -> Heading? {
  (first, rest) = text.trim_prefix("Appendix ").cut(' ')
  title = (try rest).trim()
  is_numbered =
    first.has('.') or text.starts_with("Appendix ") or first.parse_digits(10) is not none
  if not is_numbered or title.is_empty() { return none }
  Heading { number: try section_number(first.trim_suffix(".")), title }
}

// Returns `text` if it's a section's number, such as 3, 3.2 or A.1.
pub fn section_number(text: Str) -> Text? {
  parts = text.split('.').list()
  is_appendix = parts[0].size == 1 and parts[0][0] is 'A'..='Z'
  numbers = if is_appendix { parts[1..] } else { parts[..] }
  if numbers.all(part => part.parse_digits(10) is not none) { text } else { none }
}

// Whether `inner` begins a part of this heading's section.
pub fn Heading.encloses(self, inner: Heading) -> Bool {
  if @number is some(outer) and inner.number is some(number) {
    number.starts_with("{outer}.")
  } else {
    inner.level > @level
  }
}

// In plain text, a whole number that isn't the next one may begin an item of a list.
pub fn Heading.is_out_of_turn(self, previous: Heading) -> Bool {
  @level == 0
    and @number?.to_int() is some(number)
    and previous.number?.cut('.').0.to_int() != number - 1
}
