// What an objection says about the text that it's against.
import ./body { Paragraph }
import ./headings
import ./words { Words }

pub type Citation = section(Text) | passage(Text)

// Anything shorter in quotation marks is likelier to be a term than a passage.
const min_passage_words = 3

// `subject` is the subject of the objection's email, which only counts if the text names no
// section.
pub fn of(objection: Paragraph, subject: Str) -> List<Citation> {
  text = objection.text()
  var passages = in_quotation_marks(text) + objection.beside
  if objection.lines.find_where(line => line.ends_with(":")) is some(at) {
    passages.push(objection.lines[at + 1..].join(" "))
  }

  var sections = sections_in(text)
  if sections.is_empty() { sections = sections_in(subject) }

  var found = List<Citation>()
  for number in sections { found.push_unique(:section(number)) }
  for passage in passages.flat_map(whole => body.between_elisions(whole)) {
    if Words.of(passage).count >= min_passage_words { found.push_unique(:passage(passage)) }
  }

  found
}

fn in_quotation_marks(text: Str) -> List<Text> {
  parts = text.replace("“", "\"").replace("”", "\"").split_text("\"").map(part => copy part)
  List.filled_by((parts.size - 1) / 2, at => parts[2 * at + 1])
}

const punctuation = ascii_set(".,;:!?()[]'\"")
const singulars = ["§", "section", "sec", "sect", "appendix"]
const plurals = ["sections", "appendices"]
const abbreviations = ["sec", "sect"]

// Returns the words of each sentence, without their punctuation. "3-5" becomes "3 to 5".
fn sentences(text: Str) -> List<List<Text>> {
  spaced = text.replace("§§", " sections ").replace("§", " § ").replace("–", "-")
  var found = List<List<Text>>(), words = List<Text>()
  for token in spaced.words() {
    word = token.trim_suffix("'s").trim_chars(punctuation)
    if word.cut('-') is (first, some(last)) and headings.section_number(first) is not none {
      words.extend([first, "to", last])
    } else {
      words.push(word)
    }

    if token.ends_with(".") and not abbreviations.has(word.lower_ascii()) {
      found.push(replace(edit words, []))
    }
  }

  found + [words]
}

// Finds "Section 3", "§3.2" and "sections 3 to 5", but not "Section 3 of RFC 9110".
fn sections_in(text: Str) -> List<Text> {
  var found = List<Text>()
  for sentence in sentences(text) {
    for at, token in sentence {
      word = token.lower_ascii()
      if not singulars.has(word) and not plurals.has(word) { continue }
      if word == "section" and sentence.get(at + 1) == "I" { continue }

      (numbers, size) = leading_numbers(sentence[at + 1..], plurals.has(word))
      is_foreign = sentence[at + 1 + size..] is [joiner, document, ..]
          and joiner is "of" | "in"
          and document.starts_with("RFC")
        or sentence[..at].last_items(2).any(before => before.starts_with("RFC"))
      if not is_foreign { found.append(numbers) }
    }
  }

  found
}

// Returns the sections that `words` begin by listing, and how many words that takes. After a
// singular, as in "change Section 2 to 30 seconds", there's no range and no comma.
fn leading_numbers(words: [Text], is_plural: Bool) -> (List<Text>, Size) {
  var last = headings.section_number(words.first() else "") else return ([], 0)
  var numbers: List<Text> = [last], size = 1
  while words.get(size) is some(next) {
    is_range = is_plural and next is "to" | "through" | "-"
    is_joined = is_range or next is "and" | "or" | "&"
    if not is_joined and not is_plural { break }
    at = if is_joined { size + 1 } else { size }
    number = headings.section_number(words.get(at) else break) else break
    if is_range { numbers.append(between(last, number)) }
    numbers.push(number)
    last = number
    size = at + 1
  }

  (numbers, size)
}

const max_range = 100

// Returns the sections inside a range. One that can't be counted through, such as 2.3 to 4, is
// returned whole, and so is cited as something that the draft can't be compared on.
fn between(first: Str, last: Str) -> List<Text> {
  parent = first.trim_end_chars(digits)
  if first[parent.size..].to_int() is some(low)
      and last.strip_prefix(parent)?.to_int() is some(high)
      and 0 < high - low <= max_range {
    return List.filled_by(high - low - 1, n => "{parent}{low + 1 + n}")
  }

  ["{first} to {last}"]
}

const digits = ascii_set("0123456789")
