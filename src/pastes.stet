// Finds pastes, which are quotations with no marks, so that they aren't taken for the sender's
// words.
part of debate

// Two people may well choose the same few words. Without a tag, it takes more to call them a paste.
const min_same_words = 6

// This many words at the end of a quoted line show whether the next line goes on from them.
const words_before_spill = 4

// Returns a message's lines, with what it pastes below an attribution as a quotation.
fn marked_lines(place: Place, text: Str, tags: Tags) -> List<quoting.Line> {
  lines = quoting.lines(text)
  parent = place.threads.present_parent(place.node) else return lines
  pasted = attributed.pasted_lines(text, lines, place.threads.mail_at(parent), tags)
  if pasted.is_empty() { lines } else { quoting.lines(text, pasted) }
}

// Wrapping a quoted line again can leave its end on a line of its own, with no marks.
fn Debate.mark_spills(self, place: Place, edit lines: [quoting.Line], tags: Tags) {
  var above: Size? = none  // the last line that isn't blank
  for at in 0..lines.size {
    if lines[at].text.is_blank() { continue }
    quoted = replace(edit above, at) else continue
    if lines[at].depth > 0 or lines[quoted].depth == 0 { continue }
    if quoted < at - 1 and tags.leading(lines[at].text) is not none { continue }
    if @goes_on_from(place, lines[quoted], lines[at].text)
        and sign_offs.find([lines[at].text.trim()], place.sender().name) is none {
      lines[at].depth = lines[quoted].depth
      lines[at].is_spilled = true
    }
  }
}

// Whether an earlier message has the end of `quoted`, and then `line`.
fn Debate.goes_on_from(self, place: Place, quoted: quoting.Line, line: Str) -> Bool {
  end = lists.without_marker(quoted.text).words().list().last_items(words_before_spill).join(" ")
  joined = Words.of("{end} {line}")
  if not 0 < Words.of(line).count < joined.count { return false }
  nearby = [
    place.threads.present_parent(place.node),
    place.threads.ancestor(place.node, quoted.depth),
  ]
  nearby.any(above => above is some(node) and not @sources.matches_in(node, joined).is_empty())
    or not @sources.matches_anywhere(joined).is_empty()
}

// Makes a quotation of each paragraph that's a repeat, or is pasted from the parent, unless it
// `stays_own`.
fn Debate.find_pastes(
  self,
  place: Place,
  take paragraphs: List<Paragraph>,
  tags: Tags,
  stays_own: fn(Paragraph) -> Bool,
) -> List<Piece> {
  var pieces = List<Piece>()
  pieces.reserve(paragraphs.size)
  parent = place.threads.present_parent(place.node)
  for paragraph in take paragraphs {
    if paragraph.depth > 0 {
      pieces.push(Piece { paragraph })
      continue
    }

    repeated = @objections_repeated(paragraph, tags)
    renews = @objections_renewed(place, repeated)
    is_below_quotation = pieces.last() is some(above) and above.paragraph.depth > 0
    is_paste = if repeated.is_empty() {
      parent is some(node) and @is_from(node, paragraph, is_below_quotation)
    } else {
      renews.is_empty()
    }

    if is_paste and not stays_own(paragraph) {
      pieces.push(Piece { paragraph: Paragraph { ..paragraph, depth: 1 }, repeats: repeated })
    } else {
      pieces.push(Piece { paragraph, renews })
    }
  }

  quote_later_items(edit pieces)
  pieces
}

// The items after a pasted objection are other points, and not replies to it.
fn quote_later_items(edit pieces: [Piece]) {
  var objection_depth = 0
  for edit piece in pieces {
    edit paragraph = piece.paragraph
    if paragraph.is_objection() { objection_depth = paragraph.depth }
    if paragraph.is_later_item and paragraph.role is :prose and objection_depth > 0 {
      paragraph.depth = objection_depth
    }
  }
}

fn Debate.objections_repeated(self, paragraph: Paragraph, tags: Tags) -> List<Size> {
  if not paragraph.is_objection() { return [] }
  @repeat_index.like(paragraph).filter(index => {
    repeats.tagged_forms(@objections[index].paragraph, tags)
      .any(form => repeats.is_repeat(paragraph, form))
  })
}

// An author may make an objection from before the period again, but only once.
fn Debate.objections_renewed(self, place: Place, repeated: [Size]) -> List<Size> {
  own = repeated.filter(index => @objections[index].is_by(place.sender()))
  is_renewal = not place.is_earlier()
    and own.all(index => place.threads.period.leaves_out(@objections[index].mail))
  if is_renewal { own } else { [] }
}

// Whether `paragraph` was pasted from the message at `node`.
fn Debate.is_from(self, node: Size, paragraph: Paragraph, is_below_quotation: Bool) -> Bool {
  if paragraph.role is not :prose { return false }
  words = paragraph.words()
  if words.count >= min_same_words and @sources.has_paragraph(node, words) { return true }

  // It may be the sign-off of what was pasted.
  is_below_quotation and @sources.has_aside(node, words)
}
