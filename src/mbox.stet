// Splits a file of mail into its messages.

// Returns the messages of an mbox. Any other file is taken as one message, unless it's blank.
pub fn split(file: [u8]) -> List<List<u8>> {
  contents = (file.strip_prefix("\u{feff}") else file).trim_start()
  if contents.is_empty() { return [] }
  if not contents.starts_with("From ") { return [copy contents] }

  lines = contents.split('\n').list()
  var messages = List<List<u8>>(), message = List<u8>()
  for at in 1..lines.size {
    if lines.get(at + 1) is some(next) and is_separator(lines[at], next) {
      messages.push(replace(edit message, []))
    } else {
      message.extend(unescaped(lines[at]))
      message.push('\n')
    }
  }

  messages.push(message)
  messages
}

// Some archives don't escape a sentence that begins with "From", so the rest has to fit too.
fn is_separator(line: [u8], next: [u8]) -> Bool {
  line.starts_with("From ")
    and line.trim_end().last() is not some(':' | ',' | '.')
    and (line.words().count() <= 2 or line.words().any(word => is_time(word)))
    and is_header_field(next)
}

fn is_time(word: [u8]) -> Bool {
  word.has(':') and word.split(':').all(part => part.parse_digits(10) is not none)
}

fn is_header_field(line: [u8]) -> Bool {
  (name, some(_)) = line.cut(':') else return false
  not name.is_empty() and name.all(c => c.is_letter() or c.is_digit() or c is '-' | '_')
}

// An mbox writes "From" as ">From", which would otherwise look like a quotation.
fn unescaped(line: [u8]) -> [u8] {
  marks = line.skip(0, ">")
  if marks > 0 and line[marks..].starts_with("From ") { line[1..] } else { line }
}
