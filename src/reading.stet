// The steps from a message's text to its paragraphs. None of them changes the debate.
part of debate

// `ambiguous` has the rulings whose words are in several of the sender's paragraphs.
data Reading { pieces: List<Piece>, notes: List<Note>, ambiguous: List<Pick> }

fn Debate.read_text(self, place: Place, tags: Tags) -> Reading {
  mail = place.threads.mails[place.mail]
  text = mail.full_text()
  subject = SubjectTags.of(place, tags)

  // First find the quoted lines, since a paragraph ends where a quotation begins or ends. A spilled
  // line goes on from a quoted one, which may be one that was pasted.
  var lines = marked_lines(place, text, tags)
  @mark_spills(place, edit lines, tags)
  var written = body.paragraphs(lines, mail.sender.name, tags)

  // Under a tagged subject, each item of a list is a paragraph. That has to be so before a ruling
  // picks one out.
  items = subject.items_to_set_apart(lines, written, tags)
  if not items.is_empty() {
    for at in items { lines[at].is_set_apart = true }
    written = body.paragraphs(lines, mail.sender.name, tags)
  }

  // A ruled objection ends where it would with a tag, so the text is split again as if it had one.
  // Like a tag in the text, it stops the subject's from counting.
  ruled = @find_ruled(place, lines, written, subject, tags)
  is_subject_overruled = not ruled.starts.is_empty() and subject.raises_objection(written)
  if not ruled.starts.is_empty() {
    for at in ruled.starts { lines[at].begins_untagged_objection = true }
    written = body.paragraphs(lines, mail.sender.name, tags)
  }

  // Only now is it known whether the subject's tags count. Pasted paragraphs are found after that,
  // since an objection that's a whole email may be a repeat too.
  var notes = subject.notes(place.mail, written)
  pieces = @find_pastes(place, subject.applied_to(written), tags, stays_own: paragraph => {
    place.is_ruled(paragraph)
  })

  for piece in pieces {
    if piece.repeats.is_empty() { continue }
    notes.push(Note { mail: place.mail, doubt: :repeated, text: piece.paragraph.text() })
  }

  if is_subject_overruled and pieces.any(piece => is_own_prose(piece.paragraph)) {
    notes.push(Note { mail: place.mail, doubt: :overruled_subject, text: "" })
  }

  Reading { pieces, notes, ambiguous: ruled.ambiguous }
}
