// The text of one draft, in a form that doesn't depend on its line breaks and pages.
import ./headings { Heading }
import ./words { Words }

// `start` is where the sentence begins in `DraftText.words`, and `exact_start` where it does in
// `DraftText.exact`.
data Sentence { start: Size, exact_start: Size, text: Text }

// Some whole sentences, and the one on either side of them.
pub data Excerpt { before: Text?, text: Text, after: Text? }

// `text` has the section's title and its subsections, but none of their numbers.
// `may_go_on` says that what ended it may not have been a heading.
data Section { heading: Heading, text: Text = "", may_go_on: Bool = false }

pub type DraftText { words: Text, sentences: List<Sentence>, exact: Text, sections: List<Section> }

pub fn parse(text: Str) -> DraftText {
  lines = without_page_breaks(text.lines())
  found = headings.find(lines)
  var draft = DraftText { words: " ", sentences: [], exact: " ", sections: [] }
  var open = List<Size>()  // the section that we're in, and those around it
  var paragraph = List<Str>()
  for at, line in lines {
    if line == page_break and paragraph.last() is some(last) and not ends_in_stop(last.trim_end()) {
      continue
    }

    if found[at] is none and not line.is_blank() {
      paragraph.push(line)
      continue
    }

    draft.add_paragraph(replace(edit paragraph, []), open)
    if found[at] is some(heading) { draft.add_heading(heading, edit open) }
  }

  draft.add_paragraph(paragraph, open)
  draft
}

// A blank line, except that a sentence may go on after it.
const page_break = "\u{c}"

// Drops an Internet-Draft's footers, such as "Lee  Expires May 2026  [Page 3]", the header that
// follows each, and the blank lines around them. What's left in their place is a `page_break`.
fn without_page_breaks(lines: [Str]) -> List<Str> {
  var kept = List<Str>(), is_header_next = false
  for line in lines {
    if line.trim_end().ends_with("]") and line.contains("  [Page ") {
      while kept.last() is some(last) and last.is_blank() { _ = kept.pop() }
      kept.push(page_break)
      is_header_next = true
    } else if is_header_next and is_running_header(line) {
      is_header_next = false
    } else if not line.is_blank() or kept.last() != page_break {
      kept.push(line)
      is_header_next = false
    }
  }

  kept
}

fn is_running_header(line: Str) -> Bool {
  text = line.trim()
  text.lower_ascii().starts_with("internet-draft")
    or text.starts_with("RFC ")
    or text.contains("   ")
}

fn DraftText.add_heading(edit self, heading: Heading, edit open: List<Size>) {
  // A table of contents goes back to the first heading, but a list goes back to another title.
  if @sections.last() is some(last)
      and heading.is_out_of_turn(last.heading)
      and heading != @sections[0].heading {
    for section in open { @sections[section].may_go_on = true }
  }

  open.retain(outer => @sections[outer].heading.encloses(heading))
  if heading.number is not none {
    open.push(@sections.size)
    @sections.push(Section { heading })
  }

  @add_paragraph([heading.title], open)
}

fn DraftText.add_paragraph(edit self, lines: [Str], open: [Size]) {
  var sentence = ""
  tokens = lines.flat_map(line => line.words().list())
  for at, token in tokens {
    // A line may break after a hyphen, so a space there means nothing.
    sentence.add(token)
    if not token.ends_with("-") { sentence.push(' ') }
    if at + 1 < tokens.size and not ends_sentence(token, tokens[at + 1]) { continue }

    @sentences.push(Sentence { start: @words.size, exact_start: @exact.size, text: sentence })
    @words.add(Words.of(sentence).text[1..])
    @exact.add(sentence)
    for section in open { @sections[section].text.add(sentence) }
    sentence.clear()
  }
}

fn ends_in_stop(text: Str) -> Bool { text.bytes.last() is some('.' | '?' | '!') }
fn ends_sentence(token: Str, next: Str) -> Bool { ends_in_stop(token) and next[0] is 'A'..='Z' }

// Returns the whole sentences that `passage` is part of, if it's in just one place. They keep their
// case and punctuation, since "may" and "MAY", or "<" and "<=", are different things in a standard.
pub fn DraftText.sentences_around(self, passage: Words) -> Excerpt? {
  if passage.count == 0 { return none }
  space = try @words.bytes.find_bytes(passage.text)
  if @words[space + 1..].contains(passage.text) { return none }
  first = @sentences.partition_point(sentence => sentence.start <= space + 1) - 1
  end = @sentences.partition_point(sentence => sentence.start < space + passage.text.size)
  Excerpt {
    before: @sentences.get(first - 1)?.text,
    text: @sentences[first..end].map(sentence => sentence.text).join(""),
    after: @sentences.get(end)?.text,
  }
}

pub fn DraftText.mentions(self, passage: Words) -> Bool { @words.contains(passage.text) }

// Whether the sentences are here, with no words added at either end. A new layout may run them
// together with their old neighbors, which adds nothing.
pub fn DraftText.has_sentences(self, excerpt: Excerpt) -> Bool {
  var from = 0
  while @exact.bytes[from..].find_bytes(excerpt.text) is some(offset) {
    start = from + offset
    end = start + excerpt.text.size
    has_same_start = @is_between_sentences(start)
      or (excerpt.before is some(text) and @exact[..start].ends_with(text))
    has_same_end = @is_between_sentences(end)
      or (excerpt.after is some(text) and @exact[end..].starts_with(text))
    if has_same_start and has_same_end { return true }
    from = start + 1
  }

  false
}

fn DraftText.is_between_sentences(self, at: Size) -> Bool {
  next = @sentences.get(@sentences.partition_point(sentence => sentence.exact_start < at))
  (next?.exact_start else @exact.size) == at
}

// Returns none unless it's clear where the section begins and ends. Its number may also be in the
// table of contents, where it has only a title.
pub fn DraftText.section(self, number: Str) -> Str? {
  var found: Size? = none
  for at, section in @sections {
    if section.heading.number != number { continue }
    if section.may_go_on { return none }
    if found is some(earlier) and @sections[earlier].has_body() {
      if section.has_body() { return none }
    } else {
      found = at
    }
  }

  @sections[try found].text
}

fn Section.has_body(self) -> Bool { @text.words().count() > @heading.title.words().count() }

// Whether some section has just this text, even if its number is different.
pub fn DraftText.has_section(self, text: Str) -> Bool {
  @sections.any(section => section.text == text and not section.may_go_on)
}
