// What an objection says about the text that it's against.
import ./body { Paragraph }
import ./draft_text
import ./words { Words }

pub type Citation = section(Text) | passage(Text)

// Anything shorter in quotation marks is likelier to be a term than a passage.
const min_passage_words = 3

// `subject` is the subject of the objection's email, which only counts if the text names no
// section.
pub fn of(objection: Paragraph, subject: Str) -> List<Citation> {
  text = objection.text()
  var passages = in_quotation_marks(text)
  if objection.beside is some(quotation) { passages.push(quotation) }
  if objection.lines.find_where(line => line.ends_with(":")) is some(at) {
    passages.push(objection.lines[at + 1..].join(" "))
  }

  var sections = sections_in(text)
  if sections.is_empty() { sections = sections_in(subject) }

  var found = List<Citation>()
  for number in sections { found.push_unique(:section(number)) }
  for passage in passages {
    if Words.of(passage).count >= min_passage_words { found.push_unique(:passage(passage)) }
  }

  found
}

fn in_quotation_marks(text: Str) -> List<Text> {
  parts = text.replace("“", "\"").replace("”", "\"").split_text("\"").map(part => copy part)
  List.filled_by((parts.size - 1) / 2, at => parts[2 * at + 1])
}

const punctuation = ascii_set(".,;:!?()[]'\"")
const section_words = ["§", "section", "sections", "sec", "sect", "appendix"]

// Finds "Section 3", "§3.2" and "sections 3 and 4", but not "Section 3 of RFC 9110".
fn sections_in(text: Str) -> List<Text> {
  spaced = text.replace("§", " § ")
  tokens = spaced.words().map(token => token.trim_suffix("'s").trim_chars(punctuation))
  var found = List<Text>()
  for at, token in tokens {
    word = token.lower_ascii()
    if not section_words.has(word) { continue }

    var numbers = List<Text>(), end = at + 1
    while end < tokens.size and (numbers.is_empty() or word == "sections") {
      if draft_text.section_number(tokens[end]) is some(number) {
        numbers.push(number)
      } else if numbers.is_empty() or tokens[end] != "and" {
        break
      }

      end += 1
    }

    is_foreign = tokens[end..] is [joiner, document, ..]
        and joiner is "of" | "in"
        and document.starts_with("RFC")
      or tokens[..at].last_items(2).any(before => before.starts_with("RFC"))
    if not is_foreign { found.append(numbers) }
  }

  found
}
