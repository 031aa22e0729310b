// The lines with which people greet each other and sign off.
import unicode
import ./words { Words }

const greetings = ["hi", "hello", "dear", "hey"]

const closings = [
  "regards", "best regards", "kind regards", "warm regards", "warmest regards", "with regards",
  "with best regards", "with kind regards", "thanks and regards", "best", "all the best",
  "best wishes", "cheers", "sincerely", "yours", "yours sincerely", "sincerely yours",
  "yours truly", "yours faithfully", "respectfully", "thanks", "many thanks", "thanks again",
  "thanks in advance", "thank you",
]

// Whether a paragraph is nothing but politeness. `sender` has no words if it's a quotation.
pub fn is_all(lines: [Text], sender: Words) -> Bool {
  if lines is [closing, name] and is_closing(closing) and Words.of(name).count <= 2 { return true }
  lines.all(line => {
    words = Words.of(line)
    first = words.text.words().first() else return true
    is_greeting = words.count <= 3 and (line.ends_with(",") or greetings.has(first))
    is_greeting
      or sender.contains(words)
      or words.is_one_of(closings)
      or line.starts_with("Sent from my ")
  })
}

fn is_closing(text: Str) -> Bool { Words.of(text).is_one_of(closings) }

// Returns the line at which a sign-off begins. `author` is the name of whoever wrote the lines, or
// is empty if that isn't known.
pub fn find_sign_off(lines: [Text], author: Str) -> Size? {
  names = signed_names(author)
  lines.find_where(line => {
    line is "--" | "-----BEGIN PGP SIGNATURE-----"
      or (line.starts_with("--") and line.trim_chars(dashes) == "next part")
      or (line.ends_with(",") and is_closing(line))
      or names.any(name => is_signed(line, name))
  })
}

const dashes = ascii_set(" -")
const stops = ascii_set(" .!")

// Returns the name and the first name. A header may have "Roy, Bob" or "Bob Roy (Example Corp)".
fn signed_names(author: Str) -> List<Text> {
  name = author.cut('(').0.trim()
  var forms: List<Text> = [name]
  if name.cut(',') is (surname, some(given)) { forms.push("{given.trim()} {surname}") }
  forms += forms.filter_map(form => form.words().first().map(first => copy first))
  forms.map(form => copy form.trim_end_chars(stops)).filter(form => not form.is_empty())
}

// Whether a line is only `name`, perhaps after a dash or a closing.
fn is_signed(line: Str, name: Str) -> Bool {
  text = line.trim_end_chars(stops)
  if not unicode.equals_no_case(text.last_bytes(name.size), name) { return false }
  lead = text.trim_suffix(text.last_bytes(name.size))

  // For a sender called Mark, "mark." is only the end of a sentence that was wrapped.
  if lead.is_empty() { return text == line or line[0] is not 'a'..='z' }
  lead.chars.all(c => c is '-' | '–' | '—' | ' ')
    or (is_closing(lead) and not lead[lead.size - 1].is_letter())
}

test "a sign-off is a closing with its comma, or the author's name" {
  line = each("Warm regards,", "Bob Roy", "bob", "Bob.", "—Bob", "Cheers, Bob Roy", "Thanks Bob!")
  expect find_sign_off(["Fixed.", line], each("Bob Roy", "Roy, Bob", "Bob Roy (Example)")) == 1
}

test "other short lines don't begin a sign-off" {
  line =
    each("Thanks", "However,", "Thanks, Ann", "Mark,", "Ask Mark", "Denmark", "mark.", "Roy", ".")
  expect find_sign_off([line], each("Mark Roy", "")) is none
}
