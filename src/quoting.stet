// Tells the lines that a sender wrote from the ones that they quoted.
import unicode
import ./copied_header
import ./notices

// `depth` is 0 for the sender's own words, 1 for a quotation, 2 for a quotation in that, and so on.
// `begins_header` says that an earlier message is copied from here on, as Outlook does it.
// `is_spilled` says that it's the end of the quoted line above, and has no marks of its own.
// `begins_untagged_objection` says that the chair has ruled so.
// `is_set_apart` says that it begins an item, which counts as if a blank line were above it.
// `is_notice` says that it's blank because it only stood for a part that wasn't read.
pub data Line {
  depth: Size,
  text: Str,
  begins_header: Bool = false,
  is_spilled: Bool = false,
  begins_untagged_objection: Bool = false,
  is_set_apart: Bool = false,
  is_notice: Bool = false,
}

// The lines whose indexes are in `pasted` are read as if they had one more mark.
pub fn lines(body: Str, pasted: [Size] = []) -> List<Line> {
  var marked = body.lines().map(line => strip_marks(line))
  for at in pasted { marked[at].0 += 1 }
  var texts = List<Str>()
  for run in marked.chunks_by(((marks, _)) => marks) {
    start = texts.size
    for (_, text) in run { texts.push(text) }
    _ = notices.take_out(edit texts[start..])
  }

  var result = List<Line>(), header_end = 0
  var headers = List<Size>()  // how many marks each copied header that we're below has
  for at, text in texts {
    (marks, written) = marked[at]
    while not text.is_blank() and headers.last() is some(last) and last > marks {
      _ = headers.pop()
    }

    header_size = if at < header_end { none } else { copied_header.size(texts[at..]) }
    if header_size is some(size) {
      headers.push(marks)
      header_end = at + size
    }

    result.push(Line {
      depth: headers.size + marks,
      text,
      begins_header: header_size is not none,
      is_notice: text.size < written.size,
    })
  }

  result
}

// Counts the marks at the start of a line, which may be ">", "|" or a name, as in "Ann>".
fn strip_marks(line: Str) -> (Size, Str) {
  var marks = 0, rest = line
  while after_mark(unicode.split_prefix_where(rest, c => c.is_space()).1) is some(after) {
    marks += 1
    rest = after.trim_prefix(" ")
  }

  (marks, rest)
}

const letters = ascii_set_where(c => c.is_letter())

fn after_mark(text: Str) -> Str? {
  first = try text.get(0)
  if first is '>' | '|' { return text[1..] }
  after = try text[text.bytes.skip(0, letters)..].strip_prefix(">")
  if first is 'A'..='Z' and (after.is_empty() or after[0] is ' ' | '>') { after } else { none }
}

fn depths(body: Str) -> List<Size> { lines(body).map(line => line.depth) }

test "each kind of mark is counted" {
  expect lines(" > >> a") == [Line { depth: 3, text: "a" }]
  expect depths("mine\n| theirs\n  Ann> > older\nx> y\nA>B") == [0, 1, 2, 0, 0]
}

test "all that follows a copied header is quoted" {
  expect depths("mine\n-----Original Message-----\ntheirs\n> older") == [0, 1, 1, 2]
  expect depths("mine\nFrom: Ann\nSent: Monday\n\ntheirs") == [0, 1, 1, 1, 1]
  expect depths("From: the draft\nTo: the editor\nmine") == [0, 0, 0]
}

test "a copied message in a quotation is quoted more deeply, until that quotation ends" {
  expect depths("> theirs\n> -- Nachricht --\n> Von: Ann\n> Gesendet: Montag\n>\n> older\nmine")
    == [1, 2, 2, 2, 2, 2, 0]
}
