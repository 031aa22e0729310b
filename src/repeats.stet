// Tells whether a tagged paragraph repeats an earlier one.
import ./body { Paragraph }
import ./lists
import ./tags { Tags }
import ./words { Words }

// It takes this many words to call two texts the same if one goes on after the other ends.
const min_shared_words = 10

pub fn is_repeat(paragraph: Paragraph, original: Paragraph) -> Bool {
  earlier = original.words()
  not is_against_another(paragraph, original) and readings(paragraph).any(words => {
    has_sign_off =
      original.uncut is some(uncut) and uncut.starts_with(words) and words.contains(earlier)
    says_the_same(words, earlier) or has_sign_off
  })
}

// Returns an objection as its repeats would have it. One that was only ruled may be given any tag.
pub fn tagged_forms(objection: Paragraph, tags: Tags) -> List<Paragraph> {
  if objection.role is not :untagged_objection { return [objection] }
  text = objection.wording()
  sign_off = objection.uncut.map(uncut => uncut.text.trim_prefix(objection.words().text))
  var forms = List<Paragraph>()
  for name in tags.names_of(:objection) {
    // A number that it begins with may be a list's, or part of its sentence.
    for rest in Set.of([text[..], lists.without_marker(text)]) {
      forms.push(Paragraph {
        ..objection,
        lines: ["{name} {rest}"],
        uncut: sign_off.map(signed => Words.of("{name} {rest} {signed}")),
      })
    }
  }

  forms
}

fn says_the_same(one: Words, another: Words) -> Bool {
  one == another
    or (min(one.count, another.count) >= min_shared_words
      and (one.starts_with(another) or another.starts_with(one)))
}

// Returns the words that may have been pasted. In doubt, an objection is counted and a withdrawal
// isn't, so only a withdrawal's first lines are tried without the rest.
fn readings(paragraph: Paragraph) -> List<Words> {
  var found: List<Words> = [paragraph.words()], start = ""
  if paragraph.is_objection() { return found }
  for line in paragraph.wording().lines() {
    start.add("{line}\n")
    words = Words.of(start)
    if words.count >= min_shared_words { break }
    found.push_unique(words)
  }

  found
}

// The same words about two different passages of the draft are two objections.
fn is_against_another(one: Paragraph, another: Paragraph) -> Bool {
  quotes_more(one.beside, another.beside) and quotes_more(another.beside, one.beside)
}

fn quotes_more(one: [Text], another: [Text]) -> Bool {
  known = Set.of(another.map(text => Words.of(text)))
  one.any(text => not known.has(Words.of(text)))
}

// A paragraph's first words, and a passage that it's against. With none, that may be any passage.
data Key { opening: Words, passage: Words? }

// Finds the few paragraphs that a later one may repeat, each by the id that it was added with.
pub type RepeatIndex { ids: Map<Key, List<Size>> }

pub fn RepeatIndex.new() -> RepeatIndex { RepeatIndex { ids: Map() } }

pub fn RepeatIndex.add(edit self, id: Size, original: Paragraph) {
  // A repeat may have any amount of its sign-off.
  words = original.words()
  signed = original.uncut else words
  passages = if original.beside.is_empty() { [""] } else { original.beside }
  for count in min(words.count, min_shared_words)..=min(signed.count, min_shared_words) {
    opening = signed.first(count)
    @ids.get_or_insert(Key { opening, passage: none }, []).push(id)
    for text in passages {
      @ids.get_or_insert(Key { opening, passage: Words.of(text) }, []).push(id)
    }
  }
}

pub fn RepeatIndex.like(self, paragraph: Paragraph) -> List<Size> {
  passages: List<Words?> = if paragraph.beside.is_empty() {
    [none]
  } else {
    (paragraph.beside + [""]).map(text => some(Words.of(text)))
  }

  var found = Set<Size>()
  for words in readings(paragraph) {
    opening = words.first(min_shared_words)
    for passage in passages {
      found.extend(@ids.get(Key { opening, passage }) else continue)
    }
  }

  found.keys().sorted()
}
