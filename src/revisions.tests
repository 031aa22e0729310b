// Generated drafts, whose changes are known, and the report's lists of the objections against them.
import time
import ./draft_text
import ./drafts { Draft }
import ./mail { Mail }
import ./sample_reports { plain_report, section_of }
import ./samples { message }

// A draft has four rules, each of which is one sentence.
type Rule = Int where 0 <= it < 4
type Wording = original | recased | repunctuated | longer_start | longer_end | removed

// The last rule has no full stop, as in a list.
fn Wording.text(self, rule: Int) -> Text {
  sentence = "TLS clients of kind {rule} may wait < 5 well-timed seconds in case {rule}"
  stop = if rule < 3 { "." } else { "" }
  match self {
    :original => sentence + stop
    :recased => sentence.replace("may", "MAY") + stop
    :repunctuated => sentence.replace("<", "<=") + stop
    :longer_start => "Only new {sentence}{stop}"
    :longer_end => "{sentence} at most{stop}"
    :removed => ""
  }
}

// `rules` is the range of those that are in the section or its subsection.
table Section | title: Str | offset: Int | suffix: Str | rules: (Int, Int) {
  timers      | "Timers"   | 0           | ""          | (0, 3)
  jitter      | "Jitter"   | 0           | ".1"        | (2, 3)
  ciphers     | "Ciphers"  | 1           | ""          | (3, 4)
}

type Small = Int where 0 <= it <= 3
type Width = Int where 1 <= it <= 12  // in words
type Format = markdown | plain | paged(lines: Width)

// Each revision comes out `days` after the one before, with some of its rules reworded.
data Revision {
  days: Small,
  edits: List<(Rule, Wording)>,
  has_text: Bool,
  format: Format,
  width: Width,
  first_number: Width,
}

data Version { name: Text, day: Int, wordings: List<Wording>, revision: Revision }

fn versions(revisions: [Revision]) -> List<Version> {
  var all = List<Version>(), wordings = List.filled(4, Wording.original), day = 1
  for at, revision in revisions {
    day += revision.days
    for (rule, wording) in revision.edits.first_items(2) { wordings[rule] = wording }
    all.push(Version { name: "draft-0{at}", day, wordings, revision })
  }

  all
}

fn Version.number(self, section: Section) -> Text {
  "{@revision.first_number + section.offset}{section.suffix}"
}

const page_break = "\nLee  Expires May 2026  [Page 1]\n\u{c}\nInternet-Draft  Widgets\n"

fn Version.text(self) -> Text {
  is_markdown = @revision.format is :markdown
  var lines = List<Text>()
  for section in Section.all {
    lines += ["{if is_markdown { "## " } else { "" }}{@number(section)}.  {section.title}", ""]
    (start, end) = if section is :timers { (0, 2) } else { section.rules }
    prose = List.filled_by(end - start, n => @wordings[start + n].text(start + n)).join(" ")
    words = prose.replace("-", "- ").words().map(word => copy word)
    for row in words.chunks(@revision.width) {
      lines.push("   " + row.join(" ").replace("- ", "-"))
    }

    lines.push("")
  }

  :paged(size) = @revision.format else return lines.join("\n")
  lines.chunks(size).map(page => page.join("\n")).join("\n{page_break}\n")
}

fn march(day: Int) -> time.Date { time.Date.of(2026, 3, day) else panic("that's a date") }

fn Version.title(self) -> Text { "{@name} ({march(@day)})" }

fn Version.draft(self) -> Draft {
  text = if @revision.has_text { draft_text.parse(@text()) } else { none }
  Draft { name: @name, published: march(@day), text }
}

type Cited = section(Section) | start_of(Rule) | end_of(Rule) | nothing
data Complaint { day: Width, names: Small?, cited: Cited }

// Returns the wordings of what's cited, or none if this version doesn't have it.
fn Version.wording_of(self, cited: Cited) -> List<Wording>? {
  match cited {
    :section(section) => @wordings[section.rules.0..section.rules.1].list()
    :start_of(rule) | :end_of(rule) => {
      if @wordings[rule] is :removed { none } else { @wordings[rule..=rule].list() }
    }
    :nothing => none
  }
}

// Returns the index of the version that it's against, by the rule in NOTES.md.
fn Complaint.against(self, all: [Version]) -> Size? {
  newest = try Size.of(all.count(version => version.day <= @day) - 1)
  if @names is some(named) and named <= newest { return named }
  for index in reverse 0..=newest {
    if not all[index].revision.has_text { break }
    if all[index].wording_of(@cited) is not none { return index }
  }

  newest
}

// Returns the words that cite it, and how the report refers to that.
fn Complaint.citation(self, all: [Version]) -> (Text, Text) {
  passage = match @cited {
    :section(section) => {
      number = all[@against(all) else 0].number(section)
      return ("section {number}", "Section {number}")
    }
    :start_of(rule) => "clients of kind {rule}"
    :end_of(rule) => "well-timed seconds in case {rule}"
    :nothing => return ("all of it", "")
  }

  ("\"{passage}\"", "The text at \"{passage}\"")
}

fn Complaint.mail(self, number: Int, all: [Version]) -> Mail {
  name = if @names is some(named) { " in draft-0{named}" } else { "" }
  text = "[OBJECTION] Point {number} is about {@citation(all).0}{name}."
  Mail {
    ..message(number, "ann", [], text),
    sent: Moment.from_seconds(1_772_323_200 + (@day - 1) * 86_400),
  }
}

type Verdict = changed(Text) | may_have_changed(Text) | not_listed

fn Complaint.verdict(self, all: [Version]) -> Verdict {
  against = @against(all)
    else return :may_have_changed("  No listed draft is known to have been out when it was raised.")
  if against == all.size - 1 { return :not_listed }
  latest = all[all.size - 1]
  lead = "  It's against {all[against].name}"
  unsure: Verdict = :may_have_changed("{lead}, and couldn't be compared with {latest.title()}.")
  original = all[against].wording_of(@cited)
  if original is none or not all[against].revision.has_text { return unsure }

  // A change that was taken back is forgotten.
  var changed_in: Text? = none
  for later in all[against + 1..].filter(version => version.revision.has_text) {
    changed_in = if later.wording_of(@cited) == original {
      none
    } else {
      changed_in else later.title()
    }
  }

  if changed_in is some(title) {
    return :changed("{lead}.\n  {@citation(all).1} changed in {title}.")
  }

  if latest.revision.has_text { :not_listed } else { unsure }
}

fn listing(entries: [Text]) -> Text {
  if entries.is_empty() { "None." } else { entries.join("\n\n") }
}

test "the report lists just the objections whose text has changed, or may have" (
  first: Revision,
  later: List<Revision>,
  complaints: List<Complaint>,
) {
  all = versions([first] + later.first_items(3))
  sent = complaints.sorted_by(complaint => complaint.day)
  var changed = List<Text>(), uncompared = List<Text>()
  for at, complaint in sent {
    match complaint.verdict(all) {
      :changed(lines) => changed.push("O{at + 1}  unanswered\n{lines}")
      :may_have_changed(lines) => uncompared.push("O{at + 1}  unanswered\n{lines}")
      :not_listed => {}
    }
  }

  mails = List.filled_by(sent.size, at => sent[at].mail(at, all))
  text = plain_report(mails, all.map(version => version.draft()))
  expect section_of(text, "RAISED AGAINST TEXT THAT HAS SINCE CHANGED") == listing(changed)
  expect section_of(text, "RAISED AGAINST TEXT THAT MAY HAVE CHANGED") == listing(uncompared)

  // No change to the draft answers an objection.
  expect section_of(text, "UNANSWERED").count("| [OBJECTION]") == sent.size
}
