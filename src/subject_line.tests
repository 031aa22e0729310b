// An objection or a withdrawal whose tag is in the subject line.
import ./mail { Mail }
import ./samples { Member, SignOff, doubts, email, quote, story }

test "a reply to one paragraph doesn't answer the email, and a reply to all of them does" {
  typo = "Also there is a typo on page four."
  expect story([
    email(1, :ann, [], "The timer is too short for us.\n\n{typo}", "[OBJECTION] Timer"),
    email(2, :bob, [1], "> {typo}\n\nFixed.", "Re: [OBJECTION] Timer"),
    email(
      3,
      :cy,
      [],
      "That cipher is broken.\n\nNobody should use it today.",
      "[OBJECTION] Cipher",
    ),
    email(
      4,
      :bob,
      [3],
      "> That cipher is broken.\n>\n> Nobody should use it today.\n\nWe'll drop it.",
      "Re: [OBJECTION] Cipher",
    ),
  ])
    == [
      "[OBJECTION] Timer The timer is too short for us. {typo}",
      "bob unclear Fixed.",
      "[OBJECTION] Cipher That cipher is broken. Nobody should use it today.",
      "bob answered We'll drop it.",
    ]
}

// How much of each of the email's paragraphs a reply quotes.
type Excerpt = nothing | whole | start | end
type Excerpts = List<Excerpt> where 1 <= it.size <= 4

// The paragraphs have words in common, which don't show which of them is quoted.
fn Excerpt.of(self, number: Int) -> Text {
  (start, end) = ("Clause {number} of the draft", "is wrong on page {number}.")
  match self {
    :nothing => ""
    :whole => "{start}\n{end}"
    :start => "{start} [...]"
    :end => "{end}"
  }
}

// Returns what was done about Ann's email, which has as many paragraphs as `excerpts`.
fn course_of(excerpts: [Excerpt], sign_off: SignOff?, replies: [(Member, Text)]) -> List<Text> {
  text = List.filled_by(excerpts.size, at => Excerpt.whole.of(at)).join("\n\n")
  var mails: List<Mail> = [
    email(1, :ann, [], "Hi all,\n\n{text}{sign_off?.text(:ann) else ""}", "[OBJECTION] Timer"),
  ]
  for at, (sender, reply) in replies {
    mails.push(email(at + 2, sender, [at + 1], reply, "Re: [OBJECTION] Timer"))
  }

  story(mails)[1..]
}

fn quotation_of(excerpts: [Excerpt]) -> Text {
  List.filled_by(excerpts.size, at => quote(excerpts[at].of(at))).join("\n>\n")
}

// With no quotation, a reply is to the whole email.
fn leaves_one_out(excerpts: [Excerpt]) -> Bool {
  excerpts.has(:nothing) and excerpts.any(excerpt => excerpt is not :nothing)
}

test "a reply, or one further down, answers just when no paragraph was left out" (
  excerpts: Excerpts,
  sign_off: SignOff?,
  is_at_top: Bool,
) {
  quotation = quotation_of(excerpts)
  reply = if is_at_top {
    "That is fixed now.\n\n{quotation}"
  } else {
    "{quotation}\n\nThat is fixed now."
  }

  act = if leaves_one_out(excerpts) { "unclear" } else { "answered" }
  expect course_of(excerpts, sign_off, [
    (:bob, reply),
    (:ann, "> That is fixed now.\nIn which draft?"),
    (:cy, "In the next."),
  ]) == ["bob {act} That is fixed now.", "ann followed_up In which draft?", "cy {act} In the next."]
}

test "any part of the email is enough to support it or to withdraw it" (excerpts: Excerpts) {
  (sender, words, act) =
    each((Member.bob, "+1", "supported"), (Member.ann, "[WITHDRAW]", "withdrawn"))
  expect course_of(excerpts, none, [(sender, "{quotation_of(excerpts)}\n\n{words}")])
    == ["{sender.name} {act} {words}"]
}

test "a reply to each paragraph in turn only may have answered" {
  reply = "{quote(Excerpt.whole.of(0))}\nFixed.\n{quote(Excerpt.whole.of(1))}\nDone."
  expect course_of([:whole, :whole], none, [(:bob, reply)])
    == ["bob unclear Fixed.", "bob unclear Done."]
}

test "a quotation of a whole list answers, however short or alike its items are" {
  list =
    each("- timers,\n- names,\n- and ciphers.", "- Names are short.\n- Names are short in titles.")
  expect story([
    email(1, :ann, [], list, "[OBJECTION] Limits"),
    email(2, :bob, [1], "{quote(list)}\n\nFixed.", "Re: [OBJECTION] Limits"),
  ]) == ["[OBJECTION] Limits {list.replace("\n", " ")}", "bob answered Fixed."]
}

test "an item is apart from the paragraph that ends the one before it" {
  text = "1. The timer is short.\n\nIt breaks slow links.\n2. There is a typo."
  expect story([
    email(1, :ann, [], text, "[OBJECTION] Timer"),
    email(2, :bob, [1], "{quote(text.cut_text("\n2.").0)}\n\nFixed.", "Re: [OBJECTION] Timer"),
  ])[1..] == ["bob unclear Fixed."]
}

test "words that are in two paragraphs don't quote both" {
  expect course_of([:whole, :whole], none, [(:bob, "> is wrong on page\nFixed.")])
    == ["bob unclear Fixed."]
}

test "a reply that adds words to the subject doesn't raise its objection again" {
  mails = [
    email(1, :ann, [], "The timer is too short for us.", "[OBJECTION] Timer"),
    email(2, :bob, [1], "We'll make it 30 seconds.", "[OBJECTION] Timer - a fix"),
  ]
  expect story(mails)
    == ["[OBJECTION] Timer The timer is too short for us.", "bob unclear We'll make it 30 seconds."]
  expect doubts(mails) == [:tag_in_reply_subject]
}

table Addition | text: Str {
  dashed       | " - a fix"
  colon        | ": a fix"
  bracketed    | " [fixed]"
  plain        | " and jitter"
}

// A reply may put "Re:" before its parent's subject, or take it away, and may add words after it.
data Retitling { has_re: Bool, addition: Addition? }

test "a subject's tag counts once, whatever replies put after it" (steps: List<Retitling>) {
  first = each(
    "[OBJECTION] Timer",
    "[wg] OBJECTION: Timer",
    "Timer [OBJECTION t1]",
    "[OBJECTION]",
    "[WITHDRAW] Last call",
  )
  var mails: List<Mail> = [
    email(1, :ann, [], "[OBJECTION] No."),
    email(2, :bob, [1], "It's wrong.", first),
  ]
  var subject = copy first, noted = 0
  for at, step in steps {
    if step.addition is some(addition) {
      // After a subject that's only tags, "[fixed]" is one more, and other words are always noted.
      is_only_tags = subject.replace(" [fixed]", "") == "[OBJECTION]"
      is_noted = if is_only_tags { addition is not :bracketed } else { not step.has_re }
      if is_noted { noted += 1 }
      subject.add(addition.text)
    }

    line = (if step.has_re { "Re: " } else { "" }) + subject
    mails.push(email(at + 3, :ann, [at + 2], "Reply {at}.", line))
  }

  tagged = story(mails).filter(line => line.contains("OBJECTION") or line.contains("WITHDRAW"))
  expect tagged
    == story(mails[..2]).filter(line => line.contains("OBJECTION") or line.contains("WITHDRAW"))
  expect doubts(mails) == List.filled(noted, :tag_in_reply_subject)
}

test "a tag still counts with another label, or without all of the parent's subject" {
  subject = each(
    "[OBJECTION 2] Slow timer - and jitter",
    "[OBJECTION] Slow start",
    "[OBJECTION] Slow timers",
  )
  mails = [email(1, :ann, [], "", "[OBJECTION] Slow timer"), email(2, :bob, [1], "", subject)]
  expect story(mails).has(subject) and doubts(mails).is_empty()
}

test "a tag with no brackets is inherited from behind a Re:" {
  expect story([
    email(1, :ann, [], "", "OBJECTION: Timer"),
    email(2, :ann, [1], "", "Re: OBJECTION: Timer"),
    email(3, :bob, [2], "No.", "OBJECTION: Timer{each("", " - a fix")}"),
  ]) == ["OBJECTION: Timer"]
}

test "a guess from the subject doesn't make an objection's tag somebody else's" {
  mails = [
    email(1, :ann, [], "The timer is too short.", "[OBJECTION] Last call"),
    email(2, :bob, [0], "Names must allow Unicode.", "[OBJECTION] Re: Last call"),
  ]
  expect story(mails) == [
    "[OBJECTION] Last call The timer is too short.",
    "[OBJECTION] Re: Last call Names must allow Unicode.",
  ]
  expect doubts(mails).is_empty()
}

// A generated message on one subject. Its references may lead back to an earlier one, or not.
table Heading | text: Str                   | has_tag: Bool | has_colon_first: Bool {
  untagged    | "Last call"                 | false         | false
  tagged      | "[OBJECTION] Last call"     | true          | false
  before_re   | "[OBJECTION] Re: Last call" | true          | false
  unbracketed | "OBJECTION: Last call"      | true          | false
  after_re    | "Re: [OBJECTION] Last call" | true          | true
}

data Posting { heading: Heading, parent: u8?, follows_gap: Bool }
type Postings = List<Posting> where it.size <= 6

test "a tag that opens the subject raises an objection, unless references show it's inherited" (
  postings: Postings,
) {
  var mails = List<Mail>(), expected = List<Text>()
  for at, posting in postings {
    parent = if at > 0 and posting.parent is some(n) { Int(n) % at } else { none }
    var replies_to: List<Int> = if parent is some(above) { [above] } else { [] }
    if posting.follows_gap { replies_to.push(100 + at) }
    heading = posting.heading
    mails.push(email(at, :ann, replies_to, "Clause {at} is wrong.", heading.text))

    // A tag with no brackets is part of the subject, which is then another one.
    is_inherited = parent is some(above)
      and postings[above].heading.has_tag
      and (postings[above].heading is :unbracketed) == (heading is :unbracketed)
    if heading.has_tag and not heading.has_colon_first and not is_inherited {
      expected.push("{heading.text} Clause {at} is wrong.")
    }
  }

  expect story(mails).filter(line => line.contains("OBJECTION")) == expected
}
