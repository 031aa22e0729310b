// A tag in the subject line, which applies to the whole message.
part of debate

// What a message's subject says, whatever its text does. `own` has the first tag of each kind that
// the sender put there, and `doubtful` has those before it that may be another message's.
// `has_stray` says that there's only something that looks like a tag.
type SubjectTags {
  line: Str,
  own_part: Str,
  own: List<Tag> = [],
  doubtful: List<Tag> = [],
  has_stray: Bool,
}

fn SubjectTags.of(place: Place, tags: Tags) -> SubjectTags {
  line = place.threads.mails[place.mail].subject[..]
  written = tags.in_subject(line)
  var found = SubjectTags {
    line,
    own_part: place.threads.subjects[place.mail].own_part,
    has_stray: written.is_empty() and tags.count_in(line) > tags.count_in(parent_line(place)),
  }

  for tag in written {
    if found.own.any(first => first.kind == tag.kind) { continue }
    match origin_of(tag, place, tags) {
      :own => found.own.push(tag)
      :doubtful => found.doubtful.push(tag)
      :inherited => {}
    }
  }

  found
}

fn parent_line(place: Place) -> Str {
  place.threads.mail_at(place.threads.present_parent(place.node) else return "").subject
}

type TagOrigin = own | doubtful | inherited

// A reply inherits its parent's subject, tags and all, and that's only a quotation.
fn origin_of(tag: Tag, place: Place, tags: Tags) -> TagOrigin {
  threads = place.threads
  line = threads.mails[place.mail].subject
  subject = threads.subjects[place.mail]

  // In doubt, an objection is counted and a withdrawal isn't.
  needs_references = tag.kind is :objection and tags.in_subject(subject.opening()).has(tag)
  is_inherited = tags.passes_on(parent_line(place), tag)
    and not (needs_references and threads.is_parent_guessed(place.node))
  is_parent_missing =
    threads.forest.parents[place.node] is some(node) and threads.mail_index(node) is none
  may_be_inherited = is_inherited or is_parent_missing
  is_own =
    tags.in_subject(if may_be_inherited { subject.opening() } else { subject.own_part }).has(tag)
  if is_inherited and threads.present_parent(place.node) is some(parent) {
    key = threads.subject_at(parent).key
    if key == subject.key or (not is_own and Words.of(line).contains(Words.of(key))) {
      return :inherited
    }
  }

  if not is_own or (is_inherited and adds_to(line, parent_line(place))) { :doubtful } else { :own }
}

// The tags in the text are more exact, so one of the same kind in the subject only announces them.
fn only_announces(tag: Tag, paragraphs: [Paragraph]) -> Bool {
  paragraphs.any(paragraph => paragraph.depth == 0 and paragraph.kind() == tag.kind)
}

// Whether it's the subject's tag that makes an objection of these paragraphs.
fn SubjectTags.raises_objection(self, paragraphs: [Paragraph]) -> Bool {
  @own.any(tag => tag.kind is :objection and not only_announces(tag, paragraphs))
}

// Returns a note on each tag that may have been meant, but doesn't count.
fn SubjectTags.notes(self, mail: Size, paragraphs: [Paragraph]) -> List<Note> {
  if @has_stray { return [Note { mail, doubt: :stray_tag, text: @line }] }
  @doubtful
    .filter(tag => not only_announces(tag, paragraphs))
    .map(_ => Note { mail, doubt: :tag_in_reply_subject, text: @line })
}

// Returns the paragraphs with the subject's own objection or withdrawal among them.
fn SubjectTags.applied_to(self, take paragraphs: List<Paragraph>) -> List<Paragraph> {
  for tag in @own {
    if only_announces(tag, paragraphs) { continue }
    if tag.kind is :objection {
      gather_objection(edit paragraphs, Paragraph { depth: 0, role: :tagged(tag), lines: [@line] })
    } else {
      // A colon at the end of the subject doesn't point at the first quotation.
      text = @own_part.trim_end_chars(":")
      paragraphs.insert(0, Paragraph { depth: 0, role: :tagged(tag), lines: [text] })
    }
  }

  paragraphs
}

// Makes one objection of the subject and all of the sender's prose.
fn gather_objection(edit paragraphs: List<Paragraph>, take whole: Paragraph) {
  at = paragraphs.find_where(paragraph => is_own_prose(paragraph)) else 0
  prose = paragraphs.filter(paragraph => is_own_prose(paragraph))
  whole.lines.append(prose.flat_map(paragraph => paragraph.lines))
  whole.gathered = prose.map(paragraph => paragraph.words())
  quoted = paragraphs.filter(paragraph => paragraph.depth > 0 and paragraph.is_point())
  whole.beside = quoted.filter(point => point.depth == quoted[0].depth).map(point => point.text())
  paragraphs.retain(paragraph => not is_own_prose(paragraph))
  paragraphs.insert(at, whole)
}

fn is_own_prose(paragraph: Paragraph) -> Bool { paragraph.depth == 0 and paragraph.role is :prose }

// A tag in the subject doesn't say which item of a list it's for, so each has to be a paragraph.
// Returns the lines that begin the items after the first.
fn SubjectTags.items_to_set_apart(
  self,
  lines: [quoting.Line],
  paragraphs: [Paragraph],
  tags: Tags,
) -> List<Size> {
  // The second test only matters for a subject such as "[a:b] OBJECTION: c [d] (was: [OBJECTION])",
  // whose tag is found in its opening but not in its own part as a whole.
  if not @raises_objection(paragraphs) or tags.in_subject(@own_part).is_empty() { return [] }

  var prose = List<List<Size>>(), found = List<Size>()
  for at, indexes in body.line_indexes(paragraphs, lines) {
    if is_own_prose(paragraphs[at]) { prose.push(indexes) }
  }

  // A list may be in one paragraph, or run through several.
  for indexes in prose + [prose.flat_map(paragraph => paragraph)] {
    for at, start in lists.item_starts(indexes.map(index => lines[index].text)) {
      if at > 0 { found.push(indexes[start]) }
    }
  }

  found
}
