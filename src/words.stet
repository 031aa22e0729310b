// Text reduced to its words, so that a quotation still matches after it has been wrapped again.
import unicode

// `text` has the words in lower case, each with a space before and after it.
pub type Words { pub readonly text: Text, pub readonly count: Size }

pub fn Words.of(prose: Str) -> Words {
  var text = " ", count = 0
  for c in prose.chars {
    if unicode.is_letter(c) or unicode.is_digit(c) {
      text.push_char(unicode.fold_char(c))
    } else if not text.ends_with(" ") {
      text.push(' ')
      count += 1
    }
  }

  if not text.ends_with(" ") {
    text.push(' ')
    count += 1
  }

  Words { text, count }
}

// Whether `part` has words, and they're all here in a row.
pub fn Words.contains(self, part: Words) -> Bool { part.count > 0 and @text.contains(part.text) }

pub fn Words.starts_with(self, part: Words) -> Bool { @text.starts_with(part.text) }

pub fn Words.is_one_of(self, phrases: [Str]) -> Bool { phrases.has(@text.trim()) }

// Returns the first `count` words, or all of them if there are fewer.
pub fn Words.first(self, count: Size) -> Words {
  Words.of(@text.words().list().first_items(count).join(" "))
}

// Returns each run of `length` words, in order.
pub fn Words.runs(self, length: Size) -> List<Str> {
  var spaces = List<Size>()
  for at, byte in @text.bytes {
    if byte == ' ' { spaces.push(at) }
  }

  List.filled_by(max(spaces.size - length, 0), at => @text[spaces[at]..spaces[at + length]])
}

test "case, punctuation and line breaks don't count, but the ends of words do" {
  whole = Words.of("The *Retry* timer,\n  écrit ici, is too short.")
  expect whole.count == 8 and whole.contains(Words.of("retry timer ÉCRIT"))
  expect not whole.contains(Words.of("try timer")) and not whole.contains(Words.of("..."))
  expect Words.of("a b c").runs(2) == [" a b", " b c"] and Words.of("a").runs(3).is_empty()
}
