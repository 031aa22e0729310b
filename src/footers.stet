// Finds what lists have added to the end of a message.
import ./courtesy
import ./lists
import ./quoting
import ./tags { Tags }
import ./words { Words }

// Returns the sender's text, and the footers after it. A footer is a rule with words about the list
// below it. Only the last may have several paragraphs, and only if it's read as a sign-off.
pub fn cut(text: Str) -> (Str, Str) {
  lines = text.split('\n').list()
  var end = lines.size
  for at in reverse 0..lines.size {
    if not is_rule(lines[at]) { continue }
    below = lines[at + 1..end]
    start = below.find_where(line => not line.is_blank()) else continue
    size =
      below[start..].find_where(line => line.is_blank() or is_rule(line)) else below.size - start
    first = below[start..][..size]
    if not names_list(lines[at], first) { continue }

    may_go_on = end == lines.size and courtesy.has_list_notice(Words.of(first.join(" ")))
    has_more = below[start + size..].any(line => not line.is_blank() and not is_rule(line))
    if (has_more and not may_go_on) or below.any(line => may_be_senders(line)) { break }
    end = at
  }

  own = text[..min(lines[..end].sum(line => line.size + 1), text.size)].trim_end()
  (own, text[own.size..])
}

fn is_rule(line: Str) -> Bool {
  text = line.trim()
  text == "--" or text.starts_with("_____") or courtesy.is_rule(text)
}

// Mailman writes "widgets mailing list" below a low rule, and other programs say how to leave.
fn names_list(rule: Str, lines: [Str]) -> Bool {
  words = Words.of(lines.join(" "))
  courtesy.has_list_notice(words)
    or ["unsubscribe", "listinfo"].any(word => words.contains(Words.of(word)))
    or (rule.starts_with("_") and words.contains(Words.of("list")))
    or lines.any(line => line.trim().lower_ascii().ends_with(" mailing list"))
}

// A quotation, a tag or a postscript shows that the sender has gone on below a pasted footer.
fn may_be_senders(line: Str) -> Bool {
  quoting.lines(line).any(read => read.depth > 0)
    or lists.without_marker(line).starts_with("[")
    or Tags().leading(line) is not none
    or courtesy.is_postscript(line)
}
