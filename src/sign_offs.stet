// Finds where a writer's own words end, and their sign-off begins.
import unicode
import ./courtesy
import ./footers

// Returns the line at which a sign-off begins. `author` is the name of whoever wrote the lines, or
// is empty if that isn't known.
pub fn find(lines: [Text], author: Str) -> Size? {
  names = signed_names(author)
  signed = lines.find_where(line => {
    line is "--" | "-----BEGIN PGP SIGNATURE-----"
      or is_next_part(line)
      or courtesy.is_closing_line(line)
      or names.any(name => is_signed(line, name))
  })

  footers.find_as_sign_off(lines[..signed else lines.size]) else signed
}

// Pipermail writes this between a message's parts.
pub fn is_next_part(line: Str) -> Bool {
  line.starts_with("--") and line.trim_chars(dashes) == "next part"
}

const dashes = ascii_set(" -")
const stops = ascii_set(" .!")

// Returns the name and the first name. A header may have "Roy, Bob" or "Bob Roy (Example Corp)".
fn signed_names(author: Str) -> List<Text> {
  name = author.cut('(').0.trim()
  var forms: List<Text> = [name]
  if name.cut(',') is (surname, some(given)) { forms.push("{given.trim()} {surname}") }
  forms += forms.filter_map(form => form.words().first().map(first => copy first))
  forms.map(form => copy form.trim_end_chars(stops)).filter(form => not form.is_empty())
}

// Whether a line is only `name`, perhaps after a dash or a closing.
fn is_signed(line: Str, name: Str) -> Bool {
  text = line.trim_end_chars(stops)
  if not unicode.equals_no_case(text.last_bytes(name.size), name) { return false }
  lead = text.trim_suffix(text.last_bytes(name.size))

  // For a sender called Mark, "mark." is only the end of a sentence that was wrapped.
  if lead.is_empty() { return text == line or line[0] is not 'a'..='z' }
  lead.chars.all(c => c is '-' | '–' | '—' | ' ')
    or (courtesy.is_closing(lead) and not lead[lead.size - 1].is_letter())
}

test "a sign-off is a closing with its comma, or the author's name" {
  line = each("Warm regards,", "Bob Roy", "bob", "Bob.", "—Bob", "Cheers, Bob Roy", "Thanks Bob!")
  expect find(["Fixed.", line], each("Bob Roy", "Roy, Bob", "Bob Roy (Example)")) == 1
}

test "other short lines don't begin a sign-off" {
  line =
    each("Thanks", "However,", "Thanks, Ann", "Mark,", "Ask Mark", "Denmark", "mark.", "Roy", ".")
  expect find([line], each("Mark Roy", "")) is none
}

test "a rule begins a sign-off only above a list's notice" {
  expect find(["Fixed.", "------------", "To unsubscribe, write to us."], "") == 1
  expect find(["Nits", "------------", "There is a typo."], "") is none
}
