// The lines with which people greet each other and sign off.
import unicode
import ./lists
import ./words { Words }

const greetings = ["hi", "hello", "dear", "hey"]
const times_of_day = ["good morning", "good afternoon", "good evening"]

// Besides names, a greeting may have these words.
const greeting_words = [
  "morning", "afternoon", "evening", "there", "and", "of", "the", "all", "everyone",
  "everybody", "folks", "friends", "colleagues", "team", "list", "working", "group", "members",
  "chair", "chairs", "editor", "editors", "authors",
]

// These can stand before a comma as a name does, but they begin the reply itself.
const openers = [
  "yes", "no", "ok", "okay", "sure", "right", "true", "correct", "indeed", "agreed", "agree",
  "seconded", "fixed", "done", "accepted", "rejected", "noted", "sorry", "well", "so", "but",
  "however", "also", "actually", "unfortunately", "first", "in", "on", "for", "with",
]

const closings = [
  "regards", "best regards", "kind regards", "warm regards", "warmest regards", "with regards",
  "with best regards", "with kind regards", "thanks and regards", "best", "all the best",
  "best wishes", "cheers", "sincerely", "yours", "yours sincerely", "sincerely yours",
  "yours truly", "yours faithfully", "respectfully", "thanks", "many thanks", "thanks again",
  "thanks in advance", "thank you",
]

// Whether a paragraph is nothing but politeness. `sender` has no words if it's a quotation.
pub fn is_polite_only(lines: [Text], sender: Words) -> Bool {
  if lines is [closing, name] and is_closing(closing) and Words.of(name).count <= 2 { return true }
  lines.all(line => {
    words = Words.of(line)
    first = words.text.words().first() else return true
    (words.count <= 3
        and ((line.ends_with(",") and not lists.begins_item(line)) or greetings.has(first)))
      or sender.contains(words)
      or words.is_one_of(closings)
      or line.starts_with("Sent from my ")
      or line.starts_with("Get Outlook for ")
  })
}

const punctuation = ascii_set(",.!:-&")

// Whether a line only greets or names its readers, as "Hi Ann" and "Ann and Bob," do. This is
// stricter than `is_polite_only`, since the line may instead begin the sentence that's below it.
pub fn is_greeting(line: Str) -> Bool {
  is_hello = says_hello(line)
  if not is_hello and not line.ends_with(",") { return false }
  words = line.words().map(word => word.trim_chars(punctuation))

  // Any word or two may follow "Hi", unless a comma shows that the greeting is over.
  is_short = is_hello and words.size <= (if line.trim_suffix(",").has(',') { 2 } else { 3 })
  for at, word in words {
    initial = word.chars.first() else continue
    lower = word.lower_ascii()
    if not unicode.is_letter(initial) or openers.has(lower) { return false }
    may_be_name = at == 0 or is_short or not unicode.is_lower(initial)
    if not may_be_name and not greeting_words.has(lower) { return false }
  }

  true
}

pub fn may_be_name(text: Str) -> Bool {
  text.chars.first() is some(initial) and not unicode.is_lower(initial) and is_greeting("{text},")
}

fn says_hello(line: Str) -> Bool {
  first = (line.words().first() else return false).trim_chars(punctuation).lower_ascii()
  greetings.has(first) or (first == "good" and Words.of(line).first(2).is_one_of(times_of_day))
}

const pauses = ascii_set(",.!:")

// Drops a greeting that's on the same line as a reply, as in "Hi Ann, I agree."
pub fn after_greeting(text: Str) -> Str {
  (start, some(rest)) = text.cut_in(pauses) else return text
  if says_hello(start) and is_greeting(start) { rest.trim_start() } else { text }
}

// "PS" needs a stop or a colon, since it may also be a Proposed Standard.
pub fn is_postscript(line: Str) -> Bool {
  first = line.words().first() else return false
  first.size <= "P.P.S.:".size
    and (first.has('.') or first.has(':'))
    and first.lower_ascii().replace(".", "").trim_suffix(":") is "ps" | "pps"
}

pub fn is_closing(text: Str) -> Bool { Words.of(text).is_one_of(closings) }

pub fn is_closing_line(line: Str) -> Bool { line.ends_with(",") and is_closing(line) }

const min_sentence_words = 5

// Whether the line after a closing is too long to be taken for a name. "We'll" is one word here.
pub fn may_be_sentence(line: Str) -> Bool {
  line.words().filter(word => Words.of(word).count > 0).size >= min_sentence_words
}

test "a greeting has only names, or a word or two after its hello" {
  expect is_greeting(each("Hi Ann -", "Hi Ann & Bob,", "Hi you two,", "Dear Dr. Lee,", "Ann, Bob,"))
  expect not is_greeting(
    each("Hi, me too", "Hi, +1", "Hello messages are short,", "In TLS,", "Ann")
  )
}
