// Finds the lines that are pasted from the parent below "Ann wrote:", with no marks of their own.
import unicode
import ./body
import ./courtesy
import ./lists
import ./mail { Mail, Person }
import ./quoting { Line }
import ./tags { Tags }
import ./words { Words }

// Fewer words could be the sender's own, unless they're a whole line of the parent.
const min_words = 3

// `lines` are those of `text`. Returns the indexes of the ones that lack a mark.
pub fn pasted_lines(text: Str, lines: [Line], parent: Mail, tags: Tags) -> List<Size> {
  var found = List<Size>(), parent_text: ParentText? = none, end = 0
  written = text.lines()
  for at in 0..lines.size {
    if at < end { continue }
    attribution = attribution_at(lines, at, tags) else continue
    start = next_line(lines, at) else break

    // A paste begins with marks only if the parent has them, and then the name has to show whose it
    // is.
    if lines[start].depth > 0 and not parent.text.contains(written[start]) { continue }
    is_named = may_name(attribution, parent.sender)
    if lines[start].depth > 0 and not is_named { continue }

    if parent_text is none { parent_text = ParentText.of(parent.full_text()) }
    unused = parent_text else continue
    pasted = (copy unused).pasted_from(start, lines, is_named, tags)
    found.extend(pasted)
    end = (pasted.last() else at) + 1
  }

  found
}

// Returns the sender's own attribution that ends with the line `at`, if there's one.
fn attribution_at(lines: [Line], at: Size, tags: Tags) -> Text? {
  if lines[at].depth > 0 { return none }
  line = unicode.trim(lines[at].text)
  if not line.ends_with(":") { return none }
  if lines.get(at - 1) is some(above)
      and above.depth == 0
      and body.role_of(unicode.trim(above.text), line, tags) is :attribution {
    return "{above.text} {line}"
  }

  if body.role_of(line, "", tags) is :attribution { line } else { none }
}

// Whether it has any word of the person's name, or says "you". That's enough, as the only question
// is whether it means the parent. A list may leave only an address, so the start of that counts
// too.
fn may_name(attribution: Str, person: Person) -> Bool {
  words = Words.of(attribution)
  "you {person.name} {person.address.cut('@').0}".words()
    .any(name => words.contains(Words.of(name)))
}

fn next_line(lines: [Line], at: Size) -> Size? {
  at + 1 + try lines[at + 1..].find_where(line => not is_blank(line))
}

fn is_blank(line: Line) -> Bool { unicode.trim(line.text).is_empty() }

// Returns a line as it's compared, with a space at each end. That's its words, if it has any.
fn key_of(line: Line) -> Text {
  words = Words.of(line.text)
  if words.count > 0 { words.text } else { " {unicode.trim(line.text)} " }
}

// One of the parent's lines, by the offset of the space before its key.
data Start { offset: Size, depth: Size, begins_point: Bool }

// The parent's text. `keys` has its lines' keys in a row, and those that have been pasted are
// erased, since the same words after that are the sender's own. `starts` ends with one past the
// last line. `cursor` is where the paste has got to.
type ParentText { keys: List<u8>, starts: List<Start>, cursor: Size = 0 }

fn ParentText.of(text: Str) -> ParentText {
  var keys: List<u8> = [' '], starts = List<Start>()
  lines = quoting.lines(text)
  for at, line in lines {
    if is_blank(line) { continue }
    starts.push(Start {
      offset: keys.size - 1,
      depth: line.depth,
      begins_point: begins_paragraph(lines, at) or lists.begins_item(line.text),
    })

    keys.extend(key_of(line)[1..])
  }

  starts.push(Start { offset: keys.size - 1, depth: 0, begins_point: true })
  ParentText { keys, starts }
}

fn begins_paragraph(lines: [Line], at: Size) -> Bool {
  lines.get(at - 1) is not some(above) or is_blank(above) or above.depth != lines[at].depth
}

// Returns the lines that are pasted, from `start` as far as the sender's next attribution.
// `is_named` says that the one above them names the parent's sender.
fn ParentText.pasted_from(
  take self,
  start: Size,
  lines: [Line],
  is_named: Bool,
  tags: Tags,
) -> List<Size> {
  var found = List<Size>(), has_unmarked = false
  for at in start..lines.size {
    line = lines[at]
    if is_blank(line) { continue }
    is_below_paste = found.last() == at - 1
    if @erase(lines, at, opens: at == start or is_below_paste or begins_paragraph(lines, at))
        is some(depth) {
      // Words that the parent only quotes may be pasted from where they were written.
      if at == start and depth > 0 and not is_named { break }
      found.push(at)
    } else if attribution_at(lines, at, tags) is not none
        or not (has_unmarked or (at == start and is_named and line.depth == 0)) {
      break
    } else if @is_cut_from(line)
        or (is_below_paste and @is_inside_point() and tags.leading(line.text) is none) {
      // The paste may be altered, as links often are.
      found.push(at)
    }

    if line.depth == 0 { has_unmarked = true }
  }

  if has_unmarked { found } else { [] }
}

// Erases the words that the line `at` pastes, if it does, and returns how deeply they were quoted.
// `opens` says that the line doesn't go on from the sender's own words.
fn ParentText.erase(edit self, lines: [Line], at: Size, opens: Bool) -> Size? {
  line = lines[at]
  key = key_of(line)
  next = next_line(lines, at).map(below => key_of(lines[below]))
  count = Words.of(line.text).count
  for (from, to) in [(@cursor, @keys.size), (0, @cursor + 1)] {
    var offset = from
    while @keys[offset..to].find_bytes(key) is some(skipped) {
      offset += skipped
      end = offset + key.size - 1
      source = @start_before(offset)
      is_whole = source.offset == offset and @start_before(end).offset == end
      goes_on = next is some(below) and @keys[end..].starts_with(below)
      is_paste = (is_whole and (source.depth == line.depth or offset == @cursor))
        or (opens and (count >= min_words or goes_on or (offset == @cursor and @is_inside_point())))

      // Many people write "Regards," or "--", so what comes next has to be the same too.
      may_be_own =
        (count == 0 or courtesy.is_closing(line.text)) and not goes_on and end < @keys.size - 1
      if is_paste and not may_be_own and (line.depth == 0 or line.depth == source.depth) {
        for index in offset + 1..end { @keys[index] = 0 }
        @cursor = end
        return source.depth
      }

      offset += 1
    }
  }

  none
}

fn ParentText.start_before(self, offset: Size) -> Start {
  @starts[@starts.partition_point(start => start.offset <= offset) - 1]
}

fn ParentText.is_inside_point(self) -> Bool {
  start = @start_before(@cursor)
  start.offset < @cursor or not start.begins_point
}

// Whether a line is the parent's words, with some cut out of the middle.
fn ParentText.is_cut_from(self, line: Line) -> Bool {
  pieces =
    body.between_elisions(line.text).map(piece => Words.of(piece)).filter(words => words.count > 0)
  pieces.size > 1
    and pieces.sum(words => words.count) >= min_words
    and pieces.all(words => @keys.contains(words.text))
}
