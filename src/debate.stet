// Follows each objection through the messages.
part pastes, reading, ruled_answers, ruled_objections, subject_tags, withdrawals

import unicode
import ./attributed
import ./body { Paragraph }
import ./lists
import ./mail { Mail, Person }
import ./objection { Act, Deed, Objection, Obstacle }
import ./passages { Passage, Topic }
import ./people { People }
import ./phrase { Phrase }
import ./quoting
import ./repeats { RepeatIndex }
import ./replies
import ./rulings { Pick, Ruling, Rulings }
import ./sign_offs
import ./sources { Sources }
import ./subject { adds_to }
import ./tags { Tag, Tags }
import ./targets { Parent, Target }
import ./threads { Threads }
import ./turns { Piece, Turn }
import ./words { Words }

// Something in a message that changed no objection, but that the chair should look at.
pub data Note { mail: Size, doubt: Doubt, text: Text }

pub type Doubt =
  | unclear_withdrawal
  | repeated
  | repeated_withdrawal
  | only_quoted
  | stray_tag
  | tag_in_reply_subject
  | overruled_subject

pub type Debate {
  pub readonly objections: List<Objection> = [],
  pub readonly notes: List<Note> = [],
  pub readonly picked: Map<Pick, Size> = Map(),  // the objection that each ruling names
  raised_in: Map<Size, List<Size>> = Map(),  // each node's objections
  only_quoted: Map<Words, Note> = Map(),  // the note on each objection that's :only_quoted
  labels: Set<(Text, Words)> = Set(),  // each author's address, with each of their labels
  repeat_index: RepeatIndex = RepeatIndex(),  // the objections, to find their repeats by
  refusals: Map<Size, Refusals> = Map(),  // by objection
  ambiguous: Set<Pick> = Set(),  // ruled objections whose words are in several paragraphs
  sources: Sources = Sources(),
}

// The message that's being read, by its node and its index in the archive.
data Place { threads: read Threads, given: read Rulings, node: Size, mail: Size }
  where mail < threads.mails.size

// Every address in the debate comes from here, so it's the one that stands for the whole person.
fn Place.sender(self) -> Person { @given.people.person(@threads.mails[@mail].sender) }
fn Place.is_earlier(self) -> Bool { @threads.period.leaves_out(@mail) }
fn Place.is_auto_reply(self) -> Bool { @threads.mails[@mail].is_auto_reply }

// Whether the objection at `index` has had `act`. One that's still to be raised hasn't.
spec fn Debate.has(self, index: Int, act: Act) -> Bool {
  0 <= index < @objections.size and @objections[index].has(act)
}

spec fn Debate.gained(self, before: Debate, index: Int, act: Act) -> Bool {
  @has(index, act) and not before.has(index, act)
}

spec fn Debate.gained_none(self, before: Debate, act: Act) -> Bool {
  every index in 0..@objections.size { not @gained(before, index, act) }
}

// Whether each objection, and all that was done about it, is put down to whoever sent that message.
// Nothing is put down to a message from before the period, apart from its own objections.
spec fn is_credited(objections: [Objection], threads: Threads, people: People) -> Bool {
  every raised in objections {
    threads.mails.get(raised.mail) is some(first)
      and people.person(first.sender) == raised.author
      and every event in raised.course {
        threads.mails.get(event.mail) is some(mail)
          and people.identity(mail.sender.address) == event.sender
          and event.mail >= threads.period.left_out
      }
  }
}

spec fn Debate.stays_credited(self, before: Debate, place: Place) -> Bool {
  if is_credited(before.objections, place.threads, place.given.people) {
    is_credited(@objections, place.threads, place.given.people)
  }
}

pub fn follow(threads: Threads, tags: Tags, given: Rulings = Rulings()) -> Debate {
  // An objection is withdrawn only by a message from the person who raised it, and answered only by
  // one from another.
  claim every raised in result.objections {
    every event in raised.course {
      author = given.people.identity(threads.mails[raised.mail].sender.address)
      sender = given.people.identity(threads.mails[event.mail].sender.address)
      (if event.act is :withdrawn { sender == author and sender != "" })
        and if event.act is :answered { sender != author }
    }
  }

  claim is_credited(result.objections, threads, given.people)

  // Nothing is recorded anywhere else, so the claims of `read_turns` cover whole messages.
  claim never uses Objection.record except [Debate.read_turns]

  var debate = Debate {}
  for node in 0..threads.nodes.size {
    invariant is_credited(debate.objections, threads, given.people)

    mail = threads.mail_index(node) else continue
    debate.read_message(Place { threads, given, node, mail }, tags)
  }

  debate
}

fn Debate.read_message(edit self, place: Place, tags: Tags) {
  claim @stays_credited(old self, place)

  reading = @read_text(place, tags)
  @notes.extend(reading.notes)
  @ambiguous.extend(reading.ambiguous)

  all = turns.of_message(reading.pieces, place.node, place.threads, @sources)
  @read_turns(place, all, @parent_of(place, all), tags)
  if not place.is_earlier() { @note_uncounted_tags(place, all, tags) }
}

spec fn Debate.has_only_fair_answers(self, before: Debate, all: [Turn], parent: Parent) -> Bool {
  every index in 0..@objections.size {
    if @gained(before, index, :answered) {
      not all.any(turn => turn.repeats(index)) and any at, turn in all {
        turn.has_prose() and targets.singles_out(all, at, parent, index)
      }
    }
  }
}

fn Debate.read_turns(edit self, place: Place, all: [Turn], parent: Parent, tags: Tags) {
  claim @stays_credited(old self, place)

  // A message answers an objection only with words of its own that reply to no other point, and
  // never one that it repeats.
  claim @has_only_fair_answers(old self, all, parent)

  // An automatic reply answers none.
  claim if place.is_auto_reply() { @gained_none(old self, :answered) }

  // It withdraws one only with a tag of its own.
  claim all.any(turn => turn.has_withdrawal()) or @gained_none(old self, :withdrawn)

  reply_targets = targets.of(all, parent)
  var latest: Size? = none  // the objection that the sender may still be writing about
  for at, turn in all {
    invariant if place.is_auto_reply() { @gained_none(old self, :answered) }
    invariant all.any(each_turn => each_turn.has_withdrawal()) or @gained_none(old self, :withdrawn)

    if turn.passages().any(passage => passage.source is not none) { latest = none }
    var reply_to = @record_reply(place, all, at, reply_targets[at])
    for piece in turn.own {
      invariant @has_only_fair_answers(old self, all, parent)
      invariant if place.is_auto_reply() { @gained_none(old self, :answered) }
      invariant all.any(each_turn => each_turn.has_withdrawal())
        or @gained_none(old self, :withdrawn)

      paragraph = piece.paragraph
      var topic: Topic = :other, is_doubtful = false
      if @raise(place, paragraph, tags) is some(raised) {
        topic = :about(raised)
        latest = raised
        @sources.renewals.add(raised, piece.renews)
      } else if paragraph.is_withdrawal() {
        @record_withdrawal(place, paragraph, all, at, reply_targets[at], tags)
      } else if paragraph.role is :prose {
        if reply_to.take() is some(bearing) {
          topic = :about(bearing.objection)
          is_doubtful = bearing.is_doubtful
          latest = bearing.objection
        } else if latest is some(index) {
          topic = :near(index)
        }
      }

      @sources.add(place.node, paragraph, topic, is_doubtful)
    }
  }

  @record_passed_over(place)
}

// Tells the chair of each tag that may stand for an objection or a withdrawal that wasn't counted.
fn Debate.note_uncounted_tags(edit self, place: Place, all: [Turn], tags: Tags) {
  for turn in all {
    for quotation in turn.quotations {
      quoted = quotation.paragraph

      // A repeat has a note of its own.
      is_unknown = quoted.is_objection()
        and quotation.repeats.is_empty()
        and quotation.passages.all(passage => not is_from_period(passage, place.threads))
      if is_unknown { @note_only_quoted(place, quoted) }
    }

    for piece in turn.own {
      paragraph = piece.paragraph
      has_counted = paragraph.kind() is not none and tags.count_in(paragraph.lines[0]) > 0
      has_stray = tags.count_in(paragraph.text()) > (if has_counted { 1 } else { 0 })
      if has_stray and not place.is_ruled(paragraph) {
        @notes.push(Note { mail: place.mail, doubt: :stray_tag, text: paragraph.text() })
      }
    }
  }
}

// The note goes with the first of the period's messages to quote that objection.
fn Debate.note_only_quoted(edit self, place: Place, quoted: Paragraph) {
  words = quoted.words()
  if @only_quoted.get(words) is some(noted) {
    threads = place.threads
    if threads.place_in_period(noted.mail) <= threads.place_in_period(place.mail) { return }
    @notes.retain(other => other != noted)
  }

  note = Note { mail: place.mail, doubt: :only_quoted, text: quoted.text() }
  @only_quoted[words] = note
  @notes.push(note)
}

fn is_from_period(passage: Passage, threads: Threads) -> Bool {
  passage.source is some(node)
    and threads.mail_index(node) is some(index)
    and not threads.period.leaves_out(index)
}

fn Debate.raise(edit self, place: Place, paragraph: Paragraph, tags: Tags) -> Size? {
  claim @stays_credited(old self, place)
  claim @gained_none(old self, :answered) and @gained_none(old self, :withdrawn)

  @objections.push(
    try objection.raise(place.mail, place.sender(), paragraph, place.is_ruled(paragraph))
  )
  @raised_in.get_or_insert(place.node, []).push(@objections.size - 1)
  if paragraph.label() is some(label) { @labels.add((place.sender().address, Words.of(label))) }
  for form in repeats.tagged_forms(paragraph, tags) {
    @repeat_index.add(@objections.size - 1, form)
  }

  @objections.size - 1
}

fn Debate.objections_of(self, node: Size) -> List<Size> { @raised_in.get(node) else [] }

fn Debate.record(edit self, place: Place, index: Size, deed: Deed, text: Str) {
  claim @stays_credited(old self, place) and @objections.size == old @objections.size
  claim every other in 0..@objections.size {
    (if @gained(old self, other, :answered) {
      other == index and deed is :replies and not @is_own(place, index)
    }) and if @gained(old self, other, :withdrawn) { other == index and deed is :withdraws }
  }

  // A reply is read after its parent whatever its date, so one from before the period can reach an
  // objection in it. The report can't name that message, so it mustn't settle anything.
  if place.is_earlier() { return }
  @objections[index].record(place.mail, place.sender(), deed, text)
}

fn Debate.parent_of(self, place: Place, all: [Turn]) -> Parent {
  has_quoted_subject = has_subject_of_quoted(place, all)
  node = place.threads.forest.parents[place.node]
    else return Parent { has_same_subject: has_quoted_subject }
  Parent {
    points: @sources.points_of(node),
    has_same_subject: has_quoted_subject and place.threads.starts[place.node] != place.node,
    is_guess: place.threads.nodes[place.node].is_guess,
  }
}

// A thread shows where its subject changes. A message that's quoted from outside it has to be
// compared directly.
fn has_subject_of_quoted(place: Place, all: [Turn]) -> Bool {
  quoted = all.flat_map(turn => turn.passages())
  outermost = quoted.map(passage => passage.depth).min()
  quoted
    .filter(passage => passage.depth == outermost)
    .filter_map(passage => passage.source)
    .all(source => {
      place.threads.forest.is_above(source, place.node)
        or place.threads.subject_at(source).key == place.threads.subject_at(place.node).key
    })
}

// The objection that some words are about. If it `is_doubtful`, neither they nor a reply to them
// can answer it.
data Bearing { objection: Size, is_doubtful: Bool }

// Records the words that begin `all[at]`, and returns the objection that they're clearly about.
fn Debate.record_reply(edit self, place: Place, all: [Turn], at: Size, target: Target) -> Bearing? {
  require at < all.size
  claim @stays_credited(old self, place) and @gained_none(old self, :withdrawn)
  claim every index in 0..@objections.size {
    if @gained(old self, index, :answered) {
      all[at].has_prose()
        and target.is_clear
        and target.objections.has(index)
        and not all.any(turn => turn.repeats(index))
        and not place.is_auto_reply()
    }
  }

  if place.is_auto_reply() { return none }
  turn = all[at]
  @record_after_closing(place, turn, target)
  reply = try reply_in(turn)

  // Words that lead up to another objection, whether it's new or quoted, may only introduce it.
  introduced = introduced_by(reply, turn, all.get(at + 1))
  is_clear = target.is_clear
    and not turn.own.any(piece => piece.paragraph.is_objection())
    and (introduced is none or introduced?.topic == :about(target.objections[0]))
  if not is_clear {
    for index in target.objections { @record(place, index, :may_reply, reply.text()) }
    return none
  }

  index = target.objections[0]
  deed = replies.deed_of(reply.text(), is_reminder: introduced is not none)

  // Somebody else who repeats an objection may be raising it too, and giving their reasons.
  is_doubtful = target.is_doubtful
    or (deed is :replies
      and not @objections[index].is_by(place.sender())
      and all.any(other => other.repeats(index)))
  @record(
    place,
    index,
    if is_doubtful and deed is :replies { :may_reply } else { deed },
    reply.text(),
  )
  Bearing { objection: index, is_doubtful }
}

// What follows "Thanks," stays a sign-off, which changes no status. So it isn't a follow-up either,
// as that would give the author the last word.
fn Debate.record_after_closing(edit self, place: Place, turn: Turn, target: Target) {
  claim @stays_credited(old self, place)
  claim @gained_none(old self, :answered) and @gained_none(old self, :withdrawn)

  reply = turn.reply_after_closing(place.sender().name) else return
  for index in target.objections {
    if not @objections[index].is_by(place.sender()) {
      @record(place, index, :may_reply, reply.text())
    }
  }
}

// That's the first paragraph before any objection, or a later one if the first only thanks.
fn reply_in(turn: Turn) -> Paragraph? {
  claim if result is not none { turn.has_prose() }

  end = turn.own.find_where(piece => piece.paragraph.is_objection()) else turn.own.size
  own = turn.own[..end]
  first = try own.find_where(piece => piece.paragraph.role is :prose)
  at = own.find_where(piece => {
    piece.paragraph.role is :prose and not replies.is_only_thanks(piece.paragraph.text())
  })

  own[at else first].paragraph
}

// Returns the quoted objection that `reply` is directly above, if it ends in a colon.
fn introduced_by(reply: Paragraph, turn: Turn, next: Turn?) -> Passage? {
  is_last = turn.own.last_where(piece => piece.paragraph.is_point())?.paragraph == reply
  if is_last and reply.text().ends_with(":") { (try next).opening_objection() } else { none }
}

// Shows where somebody replied to an objection's email and left the objection out.
fn Debate.record_passed_over(edit self, place: Place) {
  claim @stays_credited(old self, place)
  claim @gained_none(old self, :answered) and @gained_none(old self, :withdrawn)

  parent = place.threads.forest.parents[place.node] else return
  for index in @objections_of(parent) {
    raised = @objections[index]
    is_addressed = raised.course.last()?.mail == place.mail
    if not is_addressed and not raised.is_by(place.sender()) {
      @record(place, index, :passes_over, "")
    }
  }
}
