// What a subject line says about its thread.
import unicode
import ./words { Words }

// `key` is the same for two subjects on one topic, whatever their prefixes, tags and case.
// `former_key` is the key of the old subject in "New (was: Old)".
// `own_part` leaves out what was carried over from another message: all from "Re:" or "(was" on.
pub data Subject { key: Text, former_key: Text?, is_reply: Bool, own_part: Text }

const reply_prefixes = [
  "re", "aw", "sv", "vs", "antw", "odp", "r", "rif", "res", "答复", "回复", "回覆", "fw", "fwd",
]

const former_marks = ["(was:", "(was ", "[was:", "[was ", " was: "]

pub fn parse(line: Str) -> Subject {
  (current, former) = cut_former(line)
  var rest = current.trim(), own_size = current.size, is_reply = false
  loop {
    if after_reply_prefix(rest) is some(after) {
      if not is_reply { own_size = current.trim_end().size - rest.size }
      is_reply = true
      rest = after.trim()
    } else if rest.starts_with("[") and rest.cut(']') is (_, some(after)) {
      rest = after.trim()
    } else {
      break
    }
  }

  Subject {
    key: unicode.name_key(rest.words().list().join(" ")),
    former_key: former.map(old_subject => key_of(old_subject)),
    is_reply,
    own_part: current[..own_size].trim(),
  }
}

// Returns `own_part` as far as its first colon outside brackets, which may end an unfamiliar "Re:".
pub fn Subject.opening(self) -> Str {
  var is_in_brackets = false
  for (at, c) in unicode.char_indices(@own_part) {
    if c is '[' | ']' { is_in_brackets = c == '[' }
    if is_colon(c) and not is_in_brackets { return @own_part[..at + c.utf8_size()] }
  }

  @own_part
}

// Whether a line has words after all of an earlier subject, which may have lost its prefixes.
pub fn adds_to(line: Str, earlier: Str) -> Bool {
  after = Words.of(line).text.cut_text(Words.of(earlier).text).1 else ""
  not after.is_empty() or Words.of(key_of(line)).starts_with(Words.of(key_of(earlier)))
}

fn is_colon(c: Char) -> Bool { c is ':' | '：' }

fn key_of(line: Str) -> Text { parse(cut_former(line).0).key }

fn cut_former(line: Str) -> (Str, Str?) {
  lower = line.lower_ascii()
  found = former_marks.filter_map(mark => lower.bytes.find_bytes(mark).map(at => (at, mark.size)))
  (at, size) = found.min() else return (line, none)
  former = line[at + size..].trim()
  closer = if line[at] == '(' { ")" } else if line[at] == '[' { "]" } else { "" }
  (line[..at], former.trim_suffix(closer))
}

// Strips one prefix, such as "Re:", "AW :" or "Re[2]:".
fn after_reply_prefix(text: Str) -> Str? {
  (prefix, rest) = unicode.split_prefix_where(text, c => not is_colon(c))
  after = rest.strip_prefix(":") else rest.strip_prefix("：")
  word = prefix.trim_chars(counter_chars)
  is_prefix =
    not prefix.starts_with("[") and reply_prefixes.any(known => word.equals_no_case_ascii(known))
  if is_prefix { after } else { none }
}

const counter_chars = ascii_set(" []()0123456789")

test "prefixes, tags and case don't make another subject" {
  line = each(
    "Retry timer",
    "Re: [wg] RE[2]: retry  Timer",
    "[wg] [OBJECTION] AW : Retry timer ",
    "回复：Retry timer",
  )
  expect parse(line).key == "retry timer"
}

test "a reply's subject is carried over from Re: on" {
  expect parse("[wg] Re: [OBJECTION] Timer")
    == Subject { key: "timer", former_key: none, is_reply: true, own_part: "[wg]" }
  expect parse("Review: timer") == Subject {
    key: "review: timer",
    former_key: none,
    is_reply: false,
    own_part: "Review: timer",
  }
}

test "a new subject names the old one" {
  line = each("Jitter (was: Re: [wg] Timer)", "Jitter [was Timer]", "Jitter WAS: Timer (was: x)")
  expect parse(line)
    == Subject { key: "jitter", former_key: "timer", is_reply: false, own_part: "Jitter" }
}
