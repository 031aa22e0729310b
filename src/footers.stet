// Finds the footers that lists add to a message. Each is a rule with words about the list below it.
//
// There are two tests, because their mistakes cost different things. `cut` hides nothing. It's for
// matching duplicates, and for telling whether the sender wrote anything beside unread HTML. A
// missed footer is the worse mistake there, so it takes any rule and the slightest mention of a
// list. `find_as_sign_off` hides text from the report, so it takes a long rule and a whole notice.
// It also has to work on one paragraph, which may be in a quotation.
import ./courtesy
import ./lists
import ./quoting
import ./tags { Tags }
import ./words { Words }

// A separator begins an aside wherever it is, as the one above a signature does.
pub fn is_separator(line: Str) -> Bool { line == "--" or line.starts_with("_____") }

const rule_marks = ascii_set("-=_*")
const min_rule_bytes = 10

// A long rule may only underline a heading or divide two points, so by itself it changes nothing.
fn is_long_rule(line: Str) -> Bool {
  line.size >= min_rule_bytes and line.trim_chars(rule_marks).is_empty()
}

fn is_any_rule(line: Str) -> Bool { is_separator(line.trim()) or is_long_rule(line.trim()) }

const list_notices = ["to unsubscribe", "you receive all messages", "you received this message"]

fn has_list_notice(words: Words) -> Bool {
  list_notices.any(notice => words.contains(Words.of(notice)))
}

// Returns the line of a paragraph at which a footer begins.
pub fn find_as_sign_off(lines: [Text]) -> Size? {
  rule = try lines.find_where(line => is_long_rule(line))
  if has_list_notice(Words.of(lines[rule..].join(" "))) { rule } else { none }
}

// Returns the sender's text, and the footers after it. Only the last may have several paragraphs,
// and only if it has a whole notice.
pub fn cut(text: Str) -> (Str, Str) {
  lines = text.split('\n').list()
  var end = lines.size
  for at in reverse 0..lines.size {
    if not is_any_rule(lines[at]) { continue }
    below = lines[at + 1..end]
    start = below.find_where(line => not line.is_blank()) else continue
    size = below[start..].find_where(line => line.is_blank() or is_any_rule(line))
      else below.size - start
    first = below[start..][..size]
    if not names_list(lines[at], first) { continue }

    may_go_on = end == lines.size and has_list_notice(Words.of(first.join(" ")))
    has_more = below[start + size..].any(line => not line.is_blank() and not is_any_rule(line))
    if (has_more and not may_go_on) or below.any(line => may_be_senders(line)) { break }
    end = at
  }

  own = text[..min(lines[..end].sum(line => line.size + 1), text.size)].trim_end()
  (own, text[own.size..])
}

// Mailman writes "widgets mailing list" below a low rule, and other programs say how to leave.
fn names_list(rule: Str, lines: [Str]) -> Bool {
  words = Words.of(lines.join(" "))
  has_list_notice(words)
    or ["unsubscribe", "listinfo"].any(word => words.contains(Words.of(word)))
    or (rule.starts_with("_") and words.contains(Words.of("list")))
    or lines.any(line => line.trim().lower_ascii().ends_with(" mailing list"))
}

// A quotation, a tag or a postscript shows that the sender has gone on below a pasted footer.
fn may_be_senders(line: Str) -> Bool {
  quoting.lines(line).any(read => read.depth > 0)
    or lists.without_marker(line).starts_with("[")
    or Tags().leading(line) is not none
    or courtesy.is_postscript(line)
}
