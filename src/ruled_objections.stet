// Finds the paragraphs that the chair has ruled to be objections.
part of debate

// What a message's rulings pick out. `starts` has the first line of each objection that has no tag,
// and `ambiguous` has the rulings whose words are in several places.
data Ruled { starts: List<Size> = [], ambiguous: List<Pick> = [] }

// `written` are the paragraphs of `lines`.
fn Debate.find_ruled(
  self,
  place: Place,
  lines: [quoting.Line],
  written: [Paragraph],
  subject: SubjectTags,
  tags: Tags,
) -> Ruled {
  var ruled = Ruled {}
  phrases = place.given.objections_in(place.mail)
  if phrases.is_empty() { return ruled }

  pieces = @open_to_rulings(place, written, tags)
  indexes = body.line_indexes(written, lines)
  with_subject = subject.applied_to(written)
  for phrase in phrases {
    // A signature that happens to have the words mustn't spoil a ruling, or take it over.
    is_in_point = with_subject.any(point => point.is_point() and has_own(point, phrase))
    var found = List<(Size, Size)>()  // each paragraph that has the words, and where a tag would go
    for at, piece in pieces {
      paragraph = piece.paragraph
      is_eligible = paragraph.is_point() or not (is_in_point or paragraph.role is :attribution)
      if not is_eligible or not has_own(paragraph, phrase) { continue }
      items = lists.item_starts(indexes[at].map(index => lines[index].text))
      found += starts_of(phrase, paragraph, items).map(start => (at, indexes[at][start]))
    }

    if found.size > 1 {
      ruled.ambiguous.push(Pick { mail: place.mail, words: phrase })
    }

    [(at, line)] = found else continue

    // The subject's tag stands for a tag on the only paragraph.
    is_objection = written[at].is_objection()
      or with_subject.any(whole => whole.gathered == [written[at].words()])
    if not is_objection { ruled.starts.push(line) }
  }

  ruled
}

// Returns the paragraphs with their pastes as quotations, since a ruling can't raise those. It can
// raise a repeat, and a paste of the parent's untagged objection counts as one.
fn Debate.open_to_rulings(self, place: Place, written: [Paragraph], tags: Tags) -> List<Piece> {
  parent = place.threads.present_parent(place.node)
  untagged = (parent.map(node => @objections_of(node)) else [])
    .filter(index => @objections[index].paragraph.role is :untagged_objection)
    .map(index => @objections[index].paragraph.words())
  @find_pastes(place, written, tags, stays_own: paragraph => {
    place.is_ruled(paragraph) or untagged.has(paragraph.words())
  })
}

// Returns the lines of a paragraph at which an objection with `phrase` may begin. A list's `items`
// are separate points, or a reply to one would answer another.
fn starts_of(phrase: Phrase, paragraph: Paragraph, items: [Size]) -> List<Size> {
  all = paragraph.lines
  first = items.first() else return [0]
  if paragraph.is_objection() or phrase.is_in(all[..first]) { return [0] }
  var found = List<Size>()
  for at, start in items {
    if phrase.is_in(all[start..items.get(at + 1) else all.size]) { found.push(start) }
  }

  if found.is_empty() { [0] } else { found }
}

fn has_own(paragraph: Paragraph, phrase: Phrase) -> Bool {
  paragraph.depth == 0 and phrase.is_in(paragraph.lines)
}

// Whether a ruling names this objection of the sender's, which is then never taken for a repeat.
fn Place.is_ruled(self, paragraph: Paragraph) -> Bool {
  paragraph.is_objection() and @given.has_objection_in(@mail, paragraph.lines)
}

// Fails unless a ruling that some words are an objection has made them just one.
fn Debate.confirm_objection(edit self, pick: Pick, nodes: [Size], ruling: Ruling) {
  found = @objections_with(pick, nodes)
  is_ambiguous = @ambiguous.has(pick) or found.size > 1
  if is_ambiguous or found.is_empty() {
    fail ruling.misses(pick, is_ambiguous, "the sender's own paragraphs")
  }

  @picked[pick] = found[0]
}
