// The group's tags for objections and withdrawals.
import unicode
import ./lists

pub type Kind = objection | withdrawal

// `label` is what follows the tag's name, as in "[OBJECTION timer]", in lower case.
// `is_bare` says that nothing else is on the tag's line.
pub data Tag { kind: Kind, label: Text? = none, is_bare: Bool = false }

pub type Tags { names: List<(Text, Kind)> }

const usual_objections: List<Text> = ["objection", "formal objection"]

const usual_withdrawals: List<Text> = [
  "withdraw",
  "withdrawn",
  "withdrawal",
  "objection withdrawn",
  "withdraw objection",
]

const name_edges = ascii_set(" []:")
const label_edges = ascii_set(" :#-")
const emphasis = ascii_set("*_")

// An empty list stands for the usual names.
pub fn Tags.new(objections: [Text] = [], withdrawals: [Text] = []) -> Tags {
  var names = List<(Text, Kind)>()
  for name in if objections.is_empty() { usual_objections } else { objections } {
    names.push((plain_name(name), :objection))
  }

  for name in if withdrawals.is_empty() { usual_withdrawals } else { withdrawals } {
    names.push((plain_name(name), :withdrawal))
  }

  // The longest is tried first, so that "objection withdrawn" isn't an objection with a label.
  names.sort_by(((name, _)) => -name.size)
  Tags { names }
}

pub fn Tags.ambiguous_name(self) -> Text? {
  @names.first_where(((name, kind)) => kind is :objection and @names.has((name, :withdrawal)))?.0
}

pub fn Tags.names_of(self, kind: Kind) -> List<Text> {
  @names.filter(((_, its_kind)) => its_kind == kind).map(((name, _)) => name)
}

pub fn plain_name(name: Str) -> Text { name.trim_chars(name_edges).lower_ascii() }

// Reads the tag that begins a line, or that follows its bullet or number.
pub fn Tags.leading(self, line: Str) -> Tag? {
  text = lists.without_marker(line)
  if text.strip_prefix("[") is some(opened) {
    (inside, rest) = opened.cut(']')
    return @named(inside, try rest)
  }

  // Without brackets, it takes a capital and at most a number to tell a tag from a sentence.
  (name, some(rest)) = text.cut(':') else return none
  tag = try @named(unicode.trim(name).trim_end_chars(emphasis), rest.trim_start_chars(emphasis))
  is_numbered = tag.label is some(label)
    and not label.has(' ')
    and label.cut_text("：").0.bytes.any(c => c.is_digit())
  if name[0] is not 'a'..='z' and (tag.label is none or is_numbered) { tag } else { none }
}

// Returns the bracketed tags anywhere in `text`.
fn Tags.all_in(self, text: Str) -> List<Tag> {
  text.split('[').list()[1..].filter_map(opened => {
    (inside, rest) = opened.cut(']')
    @named(inside, try rest)
  })
}

// Returns the tags in a subject line, such as "[wg] [OBJECTION] Timer" or "[wg] Objection: timer".
pub fn Tags.in_subject(self, subject: Str) -> List<Tag> {
  var found = @all_in(subject).map(tag => Tag { ..tag, is_bare: false })
  opening = subject.cut(':').0
  for start in [opening, subject].map(part => (part.bytes.find_last(']') else -1) + 1) {
    if @leading(subject[start..]) is some(tag) { found.push_unique(Tag { ..tag, is_bare: false }) }
  }

  found
}

// Whether a subject line has `tag` for a reply to inherit, even if that's behind a "Re:".
pub fn Tags.passes_on(self, subject: Str, tag: Tag) -> Bool {
  parts = subject.split(':').list()
  @in_subject(subject).has(tag)
    or parts[..parts.size - 1].any(part => @in_subject("{part}:").has(tag))
}

// Returns what follows the first withdrawal's tag in a paragraph or a subject line.
pub fn Tags.after_withdrawal(self, text: Str) -> Str {
  for at, byte in text.bytes {
    if byte is ']' | ':' and @in_subject(text[..at + 1]).any(tag => tag.kind is :withdrawal) {
      return text[at + 1..]
    }
  }

  ""
}

// A name in capitals that's this close before a colon may have been meant as a tag.
const max_label_bytes = 20

// Counts what looks like a tag, anywhere in `text`.
pub fn Tags.count_in(self, text: Str) -> Int {
  text.split('[').list().sum(piece => {
    if piece.cut(']') is (inside, some(rest)) and @named(inside, rest) is not none {
      1 + @count_unbracketed(rest)
    } else {
      @count_unbracketed(piece)
    }
  })
}

fn Tags.count_unbracketed(self, text: Str) -> Int {
  parts = text.split(':').list()
  parts[..parts.size - 1].count(
    part => @names.any(
      ((name, _)) => part.last_bytes(name.size + max_label_bytes).contains(name.upper_ascii())
    )
  )
}

fn Tags.named(self, inside: Str, rest: Str) -> Tag? {
  lower = inside.trim().lower_ascii()
  for (name, kind) in @names {
    after = lower.strip_prefix(name) else continue
    if after.get(0) is some(next) and not label_edges.has(next) { continue }
    label = after.trim_chars(label_edges)
    return Tag {
      kind,
      label: if label.is_empty() { none } else { label },
      is_bare: rest.trim_chars(label_edges).is_blank(),
    }
  }

  none
}

test "a tag begins its line" {
  line = each("[OBJECTION] No.", "  2. [objection] No.", "Objection: no", "* [Formal Objection] No")
  expect Tags().leading(line) == Tag { kind: :objection }
  expect Tags().leading("[Objection withdrawn]") == Tag { kind: :withdrawal, is_bare: true }
}

test "a tag may have a label" {
  line = each("[OBJECTION A1] No.", "[OBJECTION: #a1] No.", "OBJECTION A1: No.")
  expect Tags().leading(line) == Tag { kind: :objection, label: "a1" }
}

test "a sentence isn't a tag" {
  line = each(
    "I have no [OBJECTION].",
    "objection: none",
    "Withdraw it or else: I",
    "[Objections]",
    "[",
    ":",
  )
  expect Tags().leading(line) is none
}

test "a label doesn't run past a wide colon" {
  expect Tags().leading("OBJECTION a：0: Last call") is none
}

test "a group's own tags replace the usual ones" {
  ours = Tags(["[DISCUSS]"], [])
  expect ours.leading("[discuss] Why?") == Tag { kind: :objection }
  expect ours.leading("[OBJECTION] No.") is none
  expect ours.all_in("[wg] [WITHDRAW] Timer") == [Tag { kind: :withdrawal }]
}
