// The words by which a ruling picks out an objection or a paragraph.
import unicode

// `key` is what's compared, and `written` is for messages.
pub type Phrase { pub readonly written: Text, key: Text }

pub fn Phrase.new(written: Str) -> Phrase { Phrase { written, key: spaced(written) } }

// Case and line breaks don't count. Punctuation does, and so do the ends of words.
pub fn Phrase.is_in(self, lines: [Text]) -> Bool {
  not @key.is_blank() and spaced(lines.join(" ")).contains(@key)
}

// Returns the words and the marks in lower case, each with a space before and after it.
fn spaced(text: Str) -> Text {
  var result = " "
  for c in text.chars {
    is_in_word = unicode.is_letter(c) or unicode.is_digit(c)
    if not is_in_word and not result.ends_with(" ") { result.push(' ') }
    if c.is_space() { continue }
    result.push_char(unicode.fold_char(c))
    if not is_in_word { result.push(' ') }
  }

  if not result.ends_with(" ") { result.push(' ') }
  result
}

test "a phrase is whole words with their punctuation, in any case and on any lines" {
  lines: List<Text> = ["The well-", "known Retry\u{a0}timer (ÉCRIT in C++)", "is short."]
  expect Phrase(each("well-known", " retry  TIMER ", "écrit", "c++) is", "short.")).is_in(lines)
  expect not Phrase(each("try timer", "retry time", "timer écrit", "short!", "", " ")).is_in(lines)
}
