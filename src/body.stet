// Splits a message's text into paragraphs. Each is one point, unless it's only an aside.
import unicode
import ./copied_header
import ./courtesy
import ./footers
import ./lists
import ./quoting
import ./sign_offs
import ./tags { Tag, Tags }
import ./words { Words }

// An aside, such as a greeting or a sign-off, makes no point. Nor does an attribution, such as
// "Ann wrote:", or the header of a copied message, which say whose words come next.
// An untagged objection is one only by a ruling, and is read as if it had a tag.
pub type Role = prose | tagged(Tag) | untagged_objection | aside | attribution | header

// A paragraph as its own message shows it. What the earlier mail shows is in `turns.Piece`.
pub data Paragraph {
  depth: Size,  // 0 for the sender's own words, and more for a quotation
  role: Role,
  lines: List<Text>,
  is_later_item: Bool = false,  // it follows an objection in the same list
  uncut: Words? = none,  // its words as they were written, if a courtesy has been cut from it
  beside: List<Text> = [],  // the quoted paragraphs that an objection is written against
  gathered: List<Words> = [],  // the paragraphs of an email that's all one objection
}

pub fn Paragraph.text(self) -> Text { @lines.join(" ").words().list().join(" ") }
pub fn Paragraph.words(self) -> Words { Words.of(@wording()) }
pub fn Paragraph.is_point(self) -> Bool { @role is :prose or @kind() is not none }

// Returns the lines that quotations are matched by. Whoever quotes a tag may number it differently.
pub fn Paragraph.wording(self) -> Text {
  all = @lines.join("\n")
  if @role is :tagged(_) { lists.without_marker(all) } else { all }
}

// Returns whether it's an objection or a withdrawal, or none if it's neither.
pub fn Paragraph.kind(self) -> tags.Kind? {
  match @role {
    :tagged(tag) => tag.kind
    :untagged_objection => :objection
    :prose | :aside | :attribution | :header => none
  }
}

pub fn Paragraph.is_objection(self) -> Bool { @kind() == :objection }
pub fn Paragraph.is_withdrawal(self) -> Bool { @kind() == :withdrawal }

pub fn Paragraph.label(self) -> Str? {
  if @role is :tagged(tag) { tag.label } else { none }
}

// Returns the paragraph with only its lines from `start` to `end`.
pub fn Paragraph.part(self, start: Size, end: Size) -> Paragraph {
  Paragraph { ..self, lines: @lines[start..end], uncut: @uncut else @words() }
}

fn Paragraph.aside(self, start: Size, end: Size) -> Paragraph {
  Paragraph { depth: @depth, role: :aside, lines: @lines[start..end] }
}

pub fn Paragraph.is_courtesy(self, sender: Words) -> Bool {
  @role is :prose
    and courtesy.is_polite_only(@lines, if @depth == 0 { sender } else { Words.of("") })
}

fn Paragraph.heads_quotation(self) -> Bool {
  @role is :attribution or (@depth > 0 and @role is :header)
}

// Whether this is an objection whose substance is still to come, as in "[OBJECTION] It says:".
pub fn Paragraph.introduces(self) -> Bool {
  is_only_tag = @role is :tagged(tag) and tag.is_bare and @lines.size == 1
  @is_objection() and (is_only_tag or @lines.last() is some(last) and last.ends_with(":"))
}

pub fn paragraphs(lines: [quoting.Line], sender_name: Str, tags: Tags) -> List<Paragraph> {
  var found = cut_greetings(cut_sign_offs(split(lines, tags), sender_name))
  sender = Words.of(sender_name)
  for edit paragraph in found {
    if paragraph.is_courtesy(sender) { paragraph.role = :aside }
  }

  for at in 0..found.size {
    if found[at].is_objection() { found[at].beside = quotation_beside(found, at) }
  }

  found
}

// Returns the lines of each of a whole message's paragraphs, as indexes into its `lines`.
pub fn line_indexes(all: [Paragraph], lines: [quoting.Line]) -> List<List<Size>> {
  kept = rows_of(lines).map(row => row.at)
  var found = List<List<Size>>(), start = 0
  for paragraph in all {
    found.push(kept[start..][..paragraph.lines.size])
    start += paragraph.lines.size
  }

  found
}

// That's the quotation below an objection that introduces one, and otherwise the one above it.
fn quotation_beside(all: [Paragraph], at: Size) -> List<Text> {
  if all[at].introduces() and all.get(at + 1) is some(below) and below.depth > all[at].depth {
    rest = all[at + 1..]
    size = rest.find_where(next => next.depth != below.depth) else rest.size
    return rest[..size].map(quoted => quoted.text())
  }

  above = all.get(at - 1) else return []
  if above.depth <= all[at].depth { return [] }
  start = (all[..at].find_last_where(earlier => earlier.depth != above.depth) else -1) + 1
  is_taken = all.get(start - 1) is some(earlier) and earlier.introduces()
  if is_taken { return [] }

  // A quotation that ends in a sign-off is a whole email, and not a piece of the draft.
  if above.is_point() { all[start..at].map(quoted => quoted.text()) } else { [above.text()] }
}

// A line that has text, which is in just one paragraph. `at` is its index, and `text` is trimmed.
data Row { at: Size, text: Str, is_after_blank: Bool, is_after_notice: Bool }

// Leaves out the blank lines, and the sender's own such as "[...]", which count as blank.
fn rows_of(lines: [quoting.Line]) -> List<Row> {
  var rows = List<Row>(), gap_start = 0
  rows.reserve(lines.size)
  for at, line in lines {
    text = unicode.trim(line.text)
    if text.is_empty() or (line.depth == 0 and is_elision(text)) { continue }
    gap = lines[gap_start..at]
    rows.push(Row {
      at,
      text,
      is_after_blank: not gap.is_empty() or line.is_set_apart,
      is_after_notice: gap.any(blank => blank.is_notice),
    })

    gap_start = at + 1
  }

  rows
}

fn split(lines: [quoting.Line], tags: Tags) -> List<Paragraph> {
  var found = List<Paragraph>(), list = OpenList {}
  var is_pasted = false  // the last paragraph is a quotation only because it's below an attribution
  for row in rows_of(lines) {
    line = lines[row.at]
    role = role_at(lines, row, tags)
    is_later_item = list.advance(line)
    depth = if is_pasted and not row.is_after_blank { max(line.depth, 1) } else { line.depth }
    if edit found.last() is some(last)
        and last.depth == depth
        and not is_later_item
        and role is not :untagged_objection
        and (line.is_spilled or continues(last, role, line.text, row.is_after_blank)) {
      last.lines.push(row.text)
      continue
    }

    is_pasted = line.depth == 0 and is_attributed(found.last(), role, row)
    paragraph = Paragraph {
      depth: if is_pasted { 1 } else { line.depth },
      role,
      lines: [row.text],
      is_later_item,
    }

    list.begin(paragraph, line)
    found.push(paragraph)
  }

  found
}

fn role_at(lines: [quoting.Line], row: Row, tags: Tags) -> Role {
  if lines[row.at].begins_untagged_objection { return :untagged_objection }
  if lines[row.at].begins_header { return :header }
  role_of(row.text, lines.get(row.at + 1)?.text else "", tags)
}

// Whether the sender's "Ann wrote:" is for the paragraph that `row` begins. If a notice comes
// between them, it was for that.
fn is_attributed(above: Paragraph?, role: Role, row: Row) -> Bool {
  above is some(last)
    and last.role is :attribution
    and last.depth == 0
    and role is not :attribution
    and not row.is_after_notice
}

// Follows a list that has had an objection, since each of its later items is a point. `item` is the
// latest, and `depth` is how deeply that's quoted.
type OpenList { item: lists.Marker? = none, depth: Size = 0 }

// Moves on to `line`, and returns whether it begins a later item. One at another depth ends the
// list.
fn OpenList.advance(edit self, line: quoting.Line) -> Bool {
  if line.depth != @depth { @item = none }
  @item is some(earlier) and lists.marker(line.text) is some(marker) and marker.follows(earlier)
}

// Takes in a paragraph that begins with `line`. It's an item, or is inside one, or ends the list.
fn OpenList.begin(edit self, paragraph: Paragraph, line: quoting.Line) {
  @depth = line.depth
  if marker_of(paragraph, line.text) is some(marker) {
    @item = marker
  } else if @item is some(latest) and lists.indent(line.text) <= latest.indent {
    @item = none
  }
}

// Returns the marker of an objection or a later item. With no tag after it, a bare one is likelier
// to begin a sentence, as in "30 seconds is too long".
fn marker_of(paragraph: Paragraph, line: Str) -> lists.Marker? {
  if paragraph.is_later_item { return lists.marker(line) }
  if not paragraph.is_objection() { return none }
  marker = try lists.marker(line)
  if marker.is_bare and paragraph.role is :untagged_objection { none } else { marker }
}

// Returns the role of a paragraph that begins with `line`.
pub fn role_of(line: Str, next: Str, tags: Tags) -> Role {
  if tags.leading(line) is some(tag) { return :tagged(tag) }
  if ends_attribution(line) or is_wrapped_attribution(line, next) { return :attribution }
  if copied_header.names_sender(line) { return :header }
  is_aside = footers.is_separator(line) or line == "-----BEGIN PGP SIGNED MESSAGE-----"
  if is_aside { :aside } else { :prose }
}

fn is_wrapped_attribution(line: Str, next: Str) -> Bool {
  opener =
    ["On ", "Le ", "El ", "Am "].first_where(word => line.starts_with(word)) else return false
  not next.starts_with(opener)
    and not line.ends_with(".")
    and ends_attribution("{line} {next.trim()}")
}

fn ends_attribution(line: Str) -> Bool {
  ["wrote:", "writes:", "écrit :", "escribió:"].any(ending => line.ends_with(ending))
    or (line.ends_with(":") and line.contains(" schrieb "))
}

// Whether a line that could begin a paragraph with `role` belongs to `last` instead.
fn continues(last: Paragraph, role: Role, line: Str, is_after_blank: Bool) -> Bool {
  if is_after_blank { return role is :prose and last.introduces() }
  previous = last.lines[last.lines.size - 1]
  if last.role is :attribution { return not ends_attribution(last.lines.join(" ")) }
  match role {
    :prose => not courtesy.is_postscript(line)
    :tagged(tag) => last.is_point() and may_be_wrapped(previous, line) and match tag.kind {
      // In doubt, an objection is counted and a withdrawal isn't.
      :objection =>
        last.role is :prose | :untagged_objection and previous[previous.size - 1].is_letter()
      :withdrawal =>
        previous.trim_end_chars(closers).bytes.last() is not some('.' | '?' | '!' | ':')
    }
    :untagged_objection | :aside | :attribution | :header => false
  }
}

// Mail is wrapped at 72 columns or so, which can bring a mention of a tag to the start of a line.
fn may_be_wrapped(previous: Str, line: Str) -> Bool {
  previous.size >= 60 and line.starts_with("[")
}

const closers = ascii_set(")'\"")

const elisions = ["[...]", "[…]", "(...)", "[snip]", "<snip>", "...", "…"]

// Splits a quotation where words were cut out of it, and into its lines.
pub fn between_elisions(quotation: Str) -> List<Text> {
  var text = copy quotation
  for elision in elisions { text = text.replace(elision, "\n") }
  text.lines().map(piece => copy piece.trim())
}

fn is_elision(line: Str) -> Bool {
  elisions.has(line) or (line.size < 16 and Words.of(line).is_one_of(["snip", "snipped"]))
}

// Follows a sign-off through a message's paragraphs. It runs to the next quotation, tag or
// postscript.
pub type SignOff { depth: Size? = none }

pub fn SignOff.new() -> SignOff { SignOff {} }

// Returns the line from which the next paragraph is part of a sign-off by `author`, if it is.
pub fn SignOff.find(edit self, paragraph: Paragraph, author: Str) -> Size? {
  is_tagged = paragraph.kind() is not none
  is_postscript = courtesy.is_postscript(paragraph.lines[0])
  if is_tagged or is_postscript or paragraph.heads_quotation() or @depth != paragraph.depth {
    @depth = none
  }

  if @depth is not none { return 0 }
  if paragraph.heads_quotation() { return none }

  first = if is_tagged { 1 } else { 0 }
  at = try sign_offs.find(paragraph.lines[first..], author)
  @depth = paragraph.depth
  first + at
}

// Who signed a quotation isn't known until it has been traced, which is done in turns.stet.
fn cut_sign_offs(take all: List<Paragraph>, sender_name: Str) -> List<Paragraph> {
  var found = List<Paragraph>(), sign_off = SignOff()
  for paragraph in take all {
    at = sign_off.find(paragraph, if paragraph.depth == 0 { sender_name } else { "" }) else {
      found.push(paragraph)
      continue
    }

    if at > 0 { found.push(paragraph.part(0, at)) }
    found.push(paragraph.aside(at, paragraph.lines.size))
  }

  found
}

// A greeting comes before its writer's other words, so none is looked for in their next paragraph.
fn cut_greetings(take all: List<Paragraph>) -> List<Paragraph> {
  var found = List<Paragraph>()
  for paragraph in take all {
    is_opening = paragraph.role is :prose
      and not (found.last() is some(last) and last.depth == paragraph.depth and last.role is :prose)
    size = paragraph.lines.size
    at = if is_opening {
      paragraph.lines.find_where(line => not courtesy.is_greeting(line)) else size
    } else {
      0
    }

    if at == 0 {
      found.push(paragraph)
      continue
    }

    found.push(paragraph.aside(0, at))
    if at < size { found.push(paragraph.part(at, size)) }
  }

  found
}
