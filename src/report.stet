// Writes the report for the chair.
import printf
import time
import unicode
import unicode/wrapping
import ./citations { Citation }
import ./debate { Debate, Doubt }
import ./drafts { Draft, Review }
import ./mail { Mail }
import ./objection { Act, Event, Objection, Status }
import ./period { Period }
import ./rulings { Ruling, Rulings }
import ./thread_list { heading, mail_name }
import ./threads { Flaw, Threads }

const text_columns = 88.0
const passage_columns = 40
const reply_columns = 240  // A reply is cut short here. An objection is always shown in full.

// An objection as the report shows it. `review` is none if its draft isn't known.
data Entry { name: Text, raised: read Objection, review: Review? }

pub fn write(threads: Threads, debate: Debate, published: [Draft], given: Rulings? = none) -> Text {
  all = debate.objections
  listed = in_period(all, threads)
  var names = Map<Size, Text>()
  for at, index in listed { names[index] = "O{at + 1}" }
  entries = listed.map(index => Entry {
    name: names[index],
    raised: all[index],
    review: review_of(all[index], threads.mails[all[index].mail], published),
  })

  var lines: List<Text> = [summary(threads, entries)]
  if period_line(threads.period) is some(line) { lines.push(line) }
  lines += section(
    "UNANSWERED",
    unanswered(entries).flat_map(index => unanswered_lines(threads, entries[index], published)),
  )
  if not published.is_empty() { lines += draft_sections(entries, published) }
  notes = notes_by_mail(threads, debate)
  if given is some(ruled) {
    lines += section(
      "RULINGS",
      ruled.all.flat_map(ruling => ruling_lines(ruling, threads, debate, names, notes)),
    )
  }

  lines += section("TO CHECK BY HAND", note_lines(threads, notes, given?.all else []))
  lines += section(
    "COURSE OF EACH OBJECTION",
    entries.flat_map(entry => course_lines(threads, entry, published)),
  )
  lines += section("THREADS", thread_list.lines_of(threads.of_period()))

  // All that's printed passes through here, since any line may hold a stranger's text.
  lines.map(line => printf.replace_control_chars(line) + "\n").join("")
}

// Returns the indexes of the period's objections, in the order of its messages.
fn in_period(all: [Objection], threads: Threads) -> List<Size> {
  claim every index in 0..all.size {
    result.has(index) == (all[index].mail >= threads.period.left_out)
  }

  var indexes = List<Size>()
  for index, raised in all {
    if not threads.period.leaves_out(raised.mail) { indexes.push(index) }
  }

  indexes.sort_by(index => threads.place_in_period(all[index].mail))
  indexes
}

// Each entry begins with a blank line of its own.
fn section(title: Str, entries: [Text]) -> List<Text> {
  var lines: List<Text> = ["", "== {title} =="]
  lines.extend(if entries.is_empty() { ["", "None."] } else { entries })
  lines
}

fn summary(threads: Threads, all: [Entry]) -> Text {
  counts =
    Status.all.map(status => "{all.count(entry => entry.raised.status() == status)} {status.name}")
  messages = threads.of_period().mails.size.with_noun("message", "messages")
  "{all.size.with_noun("objection", "objections")} in {messages}: {counts.join(", ")}."
}

fn period_line(period: Period) -> Text? {
  since = try period.since
  messages = period.left_out.with_noun("earlier message", "earlier messages")
  "Since {since}, leaving out {messages}."
}

// Returns the indexes of the objections that are listed as unanswered.
fn unanswered(all: [Entry]) -> List<Size> {
  claim every index in 0..all.size {
    result.has(index)
      == every event in all[index].raised.course { event.act is not :answered | :withdrawn }
  }

  var indexes = List<Size>()
  for index, entry in all {
    if entry.raised.status() is :unanswered { indexes.push(index) }
  }

  indexes
}

fn unanswered_lines(threads: Threads, entry: Entry, published: [Draft]) -> List<Text> {
  raised = entry.raised
  var lines: List<Text> = ["", "{entry.name}  {heading(threads, raised.mail)}"]
  lines.append(excerpt(raised.paragraph.text()))
  lines.append(standing_lines(entry, published))
  var doubts = raised.course
    .filter(event => event.act is :unclear)
    .map(event => mail_name(threads, event.mail))
  doubts.dedup()
  if not doubts.is_empty() {
    lines.push("  There may be an answer in {doubts.join(", ")}.")
  }

  lines
}

fn review_of(raised: Objection, mail: Mail, published: [Draft]) -> Review? {
  cited = citations.of(raised.paragraph, mail.subject)
  drafts.review(published, time.date(try mail.sent), raised.paragraph.words(), cited)
}

fn draft_sections(entries: [Entry], published: [Draft]) -> List<Text> {
  var changed = List<Text>(), uncompared = List<Text>()
  for entry in entries {
    lines = ["", "{entry.name}  {status_text(entry.raised)}"] + standing_lines(entry, published)
    match entry.review?.standing else :unknown {
      :changed(_) => changed.append(lines)
      :unknown => uncompared.append(lines)
      :latest | :unchanged => {}
    }
  }

  section("RAISED AGAINST TEXT THAT HAS SINCE CHANGED", changed)
    + section("RAISED AGAINST TEXT THAT MAY HAVE CHANGED", uncompared)
}

fn standing_lines(entry: Entry, published: [Draft]) -> List<Text> {
  latest = published.last() else return []
  review =
    entry.review else return ["  No listed draft is known to have been out when it was raised."]
  against = "  It's against {published[review.against].name}"
  match review.standing {
    :latest => ["{against}, the latest draft."]
    :unchanged => ["{against}, and the text is the same in {draft_title(latest)}."]
    :unknown => ["{against}, and couldn't be compared with {draft_title(latest)}."]
    :changed(changes) => ["{against}."] + changes.map(change => {
      "  {citation_text(change.citation)} changed in {draft_title(published[change.draft])}."
    })
  }
}

fn draft_title(draft: Draft) -> Text { "{draft.name} ({draft.published})" }

fn citation_text(citation: Citation) -> Text {
  match citation {
    :section(number) => "Section {number}"
    :passage(passage) => "The text at \"{unicode.truncate(passage, passage_columns)}\""
  }
}

// `names` has the name of each of the period's objections, which are all that a ruling can pick.
fn ruling_lines(
  ruling: Ruling,
  threads: Threads,
  debate: Debate,
  names: Map<Size, Text>,
  notes: [List<Text>],
) -> List<Text> {
  statement = match ruling.decision {
    :answer(pick, reply, is_answer) => {
      verb = if is_answer { "is" } else { "is not" }
      "{names[debate.picked[pick]]} {verb} answered by {mail_name(threads, reply)}"
    }
    :objection(pick) => "{names[debate.picked[pick]]} is an objection"
    :same_person(one, other) => "{one.written} is the same person as {other.written}"
    :checked(index) => "{mail_name(threads, index)} is checked"
  }

  var lines: List<Text> = ["", "{statement} {ruling.reason}".trim_end()]
  if ruling.decision is :checked(index) { lines.extend(notes[index]) }
  lines
}

fn notes_by_mail(threads: Threads, debate: Debate) -> List<List<Text>> {
  var by_mail = List.filled(threads.mails.size, List<Text>())
  for (index, flaw) in threads.flaws() { by_mail[index].push("  {flaw_text(flaw)}") }
  for note in debate.notes {
    by_mail[note.mail] += ["  {doubt_text(note.doubt)}"] + excerpt(note.text)
  }

  by_mail
}

fn note_lines(threads: Threads, by_mail: [List<Text>], given: [Ruling]) -> List<Text> {
  var lines = List<Text>(), checked = Set<Size>()
  for ruling in given {
    if ruling.decision is :checked(index) { checked.add(index) }
  }

  for index, notes in by_mail {
    if not notes.is_empty() and not checked.has(index) and not threads.period.leaves_out(index) {
      lines += ["", heading(threads, index)] + notes
    }
  }

  lines
}

table flaw_text(flaw: Flaw) -> Str {
  :no_sender   => "It has no sender, so it can't answer or withdraw anything."
  :no_date     => "It has no date that can be read."
  :damaged     => "It's malformed, so some of its text may not have been read."
  :unread_part => "It has a part that wasn't read, such as an attachment."
  :reused_id   => "A different message has the same id, and replies were given to that one."
  :circular    => "Its references lead back to itself, so they were ignored."
}

table doubt_text(doubt: Doubt) -> Str {
  :unclear_withdrawal   => "This withdrawal doesn't pick out one objection, so nothing was withdrawn."
  :repeated             => "This repeats an earlier objection, so it was taken as a quotation."
  :repeated_withdrawal  => "This repeats somebody else's withdrawal, so nothing was withdrawn."
  :only_quoted          => "This quotes an objection whose own message wasn't found. It isn't counted."
  :stray_tag            => "This has a tag inside a sentence, which wasn't counted."
  :tag_in_reply_subject => "This subject's tag seems to come from another message, so it wasn't counted."
  :overruled_subject    => "Its subject has a tag, but only the ruled paragraphs were counted."
}

fn course_lines(threads: Threads, entry: Entry, published: [Draft]) -> List<Text> {
  raised = entry.raised
  var lines: List<Text> = ["", "{entry.name}  {status_text(raised)}"]
  how = if raised.is_ruled { ", by ruling" } else { "" }
  lines.push("  {heading(threads, raised.mail)}  raised it{how}")
  lines.append(excerpt(raised.paragraph.text()))
  for event in raised.course {
    lines.push("  {heading(threads, event.mail)}  {event_text(event)}")
    lines.append(excerpt(unicode.truncate(event.text, reply_columns)))
  }

  lines + standing_lines(entry, published)
}

fn status_text(raised: Objection) -> Str {
  if raised.is_pressed() {
    "answered, but its author had the last word"
  } else {
    raised.status().name
  }
}

fn event_text(event: Event) -> Str {
  if not event.is_ruled { return act_text(event.act) }
  if event.act is :answered { "answered it, by ruling" } else { "didn't answer it, by ruling" }
}

table act_text(act: Act) -> Str {
  :answered    => "answered it"
  :followed_up => "followed it up"
  :supported   => "supported it"
  :unclear     => "may have answered it"
  :passed_over => "replied to the email, but not to this point"
  :withdrawn   => "withdrew it"
  :refused     => "tried to withdraw it, which only its author can do"
}

// The bar keeps a sender's words from passing for a line of the report.
fn excerpt(text: Str) -> List<Text> {
  if text.is_empty() { return [] }
  wrapping
    .at_spaces(text, text_columns, word => F64(unicode.display_width(word)))
    .map(row => "    | {row}")
}
