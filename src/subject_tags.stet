// A tag in the subject line, which applies to the whole message.
part of debate

// A reply inherits its parent's subject, tags and all, and that's only a quotation.
// Returns a note on each tag that may have been meant, but wasn't counted.
fn apply_subject_tags(place: Place, edit paragraphs: List<Paragraph>, tags: Tags) -> List<Note> {
  var notes = List<Note>()
  line = place.threads.mails[place.mail].subject
  subject = place.threads.subjects[place.mail]
  parent = if place.threads.present_parent(place.node) is some(node) {
    place.threads.mail_index(node)
  } else {
    none
  }

  parent_line = if parent is some(index) { place.threads.mails[index].subject[..] } else { "" }
  parent_key = parent.map(index => place.threads.subjects[index].key[..])
  is_parent_missing = place.threads.forest.parents[place.node] is some(node)
    and place.threads.mail_index(node) is none

  found = tags.in_subject(line)
  if found.is_empty() and tags.count_in(line) > tags.count_in(parent_line) {
    notes.push(Note { mail: place.mail, doubt: :stray_tag, text: line })
  }

  for tag in found {
    // The tags in the text are more exact, so the subject's only announces them.
    if paragraphs.any(paragraph => paragraph.depth == 0 and paragraph.has_tag(tag.kind)) {
      continue
    }

    // In doubt, an objection is counted and a withdrawal isn't.
    needs_references = tag.kind is :objection and tags.in_subject(subject.opening()).has(tag)
    is_inherited = tags.passes_on(parent_line, tag)
      and not (needs_references and place.threads.is_parent_guessed(place.node))
    may_be_inherited = is_inherited or is_parent_missing
    is_own =
      tags.in_subject(if may_be_inherited { subject.opening() } else { subject.own_part }).has(tag)
    if is_inherited and parent_key is some(key) {
      if key == subject.key or (not is_own and Words.of(line).contains(Words.of(key))) { continue }
    }

    if not is_own or (is_inherited and adds_to(line, parent_line)) {
      notes.push(Note { mail: place.mail, doubt: :tag_in_reply_subject, text: line })
    } else if tag.kind is :objection {
      gather_objection(edit paragraphs, Paragraph { depth: 0, role: :tagged(tag), lines: [line] })
    } else {
      // A colon at the end of the subject doesn't point at the first quotation.
      text = subject.own_part.trim_end_chars(":")
      paragraphs.insert(0, Paragraph { depth: 0, role: :tagged(tag), lines: [text] })
    }
  }

  notes
}

// A tag in the subject doesn't say which item of a list it's for, so each is a paragraph.
fn set_items_apart(place: Place, edit lines: [quoting.Line], tags: Tags) {
  if tags.in_subject(place.threads.subjects[place.mail].own_part).is_empty() { return }
  paragraphs = body.paragraphs(lines, place.sender().name, tags)
  if not has_subject_objection(place, paragraphs, tags) { return }

  var prose = List<List<Size>>()
  for at, indexes in body.line_indexes(paragraphs, lines) {
    if is_own_prose(paragraphs[at]) { prose.push(indexes) }
  }

  // A list may be in one paragraph, or run through several.
  for indexes in prose + [prose.flat_map(paragraph => paragraph)] {
    for at, start in lists.item_starts(indexes.map(index => lines[index].text)) {
      if at > 0 { lines[indexes[start]].is_set_apart = true }
    }
  }
}

// Whether it's the subject's tag that makes an objection of these paragraphs.
fn has_subject_objection(place: Place, paragraphs: [Paragraph], tags: Tags) -> Bool {
  var with_subject = copy paragraphs
  _ = apply_subject_tags(place, edit with_subject, tags)
  has_own_objection(with_subject) and not has_own_objection(paragraphs)
}

// Makes one objection of the subject and all of the sender's prose.
fn gather_objection(edit paragraphs: List<Paragraph>, take whole: Paragraph) {
  at = paragraphs.find_where(paragraph => is_own_prose(paragraph)) else 0
  prose = paragraphs.filter(paragraph => is_own_prose(paragraph))
  whole.lines.append(prose.flat_map(paragraph => paragraph.lines))
  whole.gathered = prose.map(paragraph => paragraph.words())
  quoted = paragraphs.filter(paragraph => paragraph.depth > 0 and paragraph.is_point())
  whole.beside = quoted.filter(point => point.depth == quoted[0].depth).map(point => point.text())
  paragraphs.retain(paragraph => not is_own_prose(paragraph))
  paragraphs.insert(at, whole)
}

fn is_own_prose(paragraph: Paragraph) -> Bool { paragraph.depth == 0 and paragraph.role is :prose }
