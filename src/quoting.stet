// Tells the lines that a sender wrote from the ones that they quoted.
import unicode

// `depth` is 0 for the sender's own words, 1 for a quotation, 2 for a quotation in that, and so on.
pub data Line { depth: Size, text: Str }

pub fn lines(body: Str) -> List<Line> {
  raw = body.lines()
  var result = List<Line>(), histories = 0
  for at, line in raw {
    (marks, text) = strip_marks(line)
    if marks == 0 and begins_history(raw[at..]) { histories += 1 }
    result.push(Line { depth: histories + marks, text })
  }

  result
}

// Counts the marks at the start of a line, which may be ">", "|" or a name, as in "Ann>".
fn strip_marks(line: Str) -> (Size, Str) {
  var marks = 0, rest = line
  while after_mark(unicode.split_prefix_where(rest, c => c.is_space()).1) is some(after) {
    marks += 1
    rest = after.trim_prefix(" ")
  }

  (marks, rest)
}

const letters = ascii_set_where(c => c.is_letter())

fn after_mark(text: Str) -> Str? {
  first = try text.get(0)
  if first is '>' | '|' { return text[1..] }
  after = try text[text.bytes.skip(0, letters)..].strip_prefix(">")
  if first is 'A'..='Z' and (after.is_empty() or after[0] is ' ' | '>') { after } else { none }
}

// Whether the rest of the message is an earlier one, copied without marks, as Outlook does it.
fn begins_history(rest: [Str]) -> Bool {
  if is_history_banner(rest[0]) { return true }
  if field_name(rest[0]) != "from" { return false }
  fields = rest.first_items(6).filter_map(line => field_name(line))
  fields.has("sent") or (fields.has("date") and fields.has("subject"))
}

const banner_edges = ascii_set(" \t-:*")

pub fn is_history_banner(line: Str) -> Bool {
  banner = line.trim_chars(banner_edges)
  ["original message", "forwarded message", "begin forwarded message"].any(
    known => banner.equals_no_case_ascii(known)
  )
}

// Returns the name of the header field that a line seems to be, in lower case.
pub fn field_name(line: Str) -> Text? {
  (name, some(_)) = line.cut(':') else return none
  name.trim_chars(banner_edges).lower_ascii()
}

fn depths(body: Str) -> List<Size> { lines(body).map(line => line.depth) }

test "each kind of mark is counted" {
  expect lines(" > >> a") == [Line { depth: 3, text: "a" }]
  expect depths("mine\n| theirs\n  Ann> > older\nx> y\nA>B") == [0, 1, 2, 0, 0]
}

test "all that follows a copied header is quoted" {
  expect depths("mine\n-----Original Message-----\ntheirs\n> older") == [0, 1, 1, 2]
  expect depths("mine\nFrom: Ann\nSent: Monday\n\ntheirs") == [0, 1, 1, 1, 1]
  expect depths("From: the draft\nTo: the editor\nmine") == [0, 0, 0]
}
