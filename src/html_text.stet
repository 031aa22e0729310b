// Turns a message that's only in HTML into plain text, with its quotations marked.
import html

const blocks = ["p", "li", "ul", "ol", "tr", "hr", "pre", "h1", "h2", "h3", "h4", "h5", "h6"]
const unseen = ["style", "script", "title"]

// A deeper quotation is still a quotation. Marking every level would make the text's size
// quadratic.
const max_marks = 100

type Writer { text: Text = "", line: Text = "", depth: Size = 0 }

pub fn convert(page: Str) -> Text {
  var writer = Writer {}, is_unseen = false, is_preformatted = false
  for token in html.tokenizer(page) {
    match token {
      :start(tag) => {
        writer.break_at(tag.name)
        if tag.name == "br" { writer.end_line() }
        if tag.name == "blockquote" { writer.depth += 1 }
        if tag.name == "pre" { is_preformatted = true }
        is_unseen = unseen.has(tag.name)
      }
      :end(name) => {
        writer.break_at(name)
        if name == "blockquote" and writer.depth > 0 { writer.depth -= 1 }
        if name == "pre" { is_preformatted = false }
        is_unseen = false
      }
      :text(text) => if not is_unseen { writer.add(text, is_preformatted) }
      :comment(_) => {}
    }
  }

  writer.end_line()
  writer.text
}

fn Writer.add(edit self, text: Str, is_preformatted: Bool) {
  for at, piece in text.split('\n').list() {
    if at > 0 {
      if is_preformatted { @end_line() } else { @line.push(' ') }
    }

    @line.add(piece)
  }
}

// A div ends a line, and any other block ends a paragraph.
fn Writer.break_at(edit self, name: Str) {
  ends_paragraph = blocks.has(name) or name == "blockquote"
  if (ends_paragraph or name == "div") and not @line.is_blank() { @end_line() }
  if ends_paragraph { @end_line() }
}

fn Writer.end_line(edit self) {
  @text.add(">".repeat(min(@depth, max_marks)) + @line.words().list().join(" ") + "\n")
  @line.clear()
}

test "blocks become paragraphs, and blockquotes become quotations" {
  page = "<style>p \{}</style><div>A &amp;\nB<br>C</div><blockquote><p>D<blockquote>E</blockquote></blockquote><pre>F\nG</pre>"
  expect convert(page).lines().filter(line => not line.trim_chars(">").is_empty())
    == ["A & B", "C", ">D", ">>E", "F", "G"]
  expect convert("<div>A</div><div><br></div><div>B</div>").trim() == "A\n\nB"
}

test "deep nesting doesn't blow up the text" {
  expect convert("<blockquote>a".repeat(5000)).size < 5000 * 300
}
