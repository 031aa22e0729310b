// Works out which objection a withdrawal means. Whether it counts is up to `Objection.record`.
part of debate

// `all[at]` is the turn that `paragraph` is in, and `target` is what that turn replies to.
fn Debate.record_withdrawal(
  edit self,
  place: Place,
  paragraph: Paragraph,
  all: [Turn],
  at: Size,
  target: Target,
  tags: Tags,
) {
  claim @stays_credited(old self, place) and @gained_none(old self, :answered)

  // It takes back one objection at most, which is the one that it was found to mean, and only if
  // its own words leave no doubt of that.
  spec meant =
    (old self).objection_meant(place, paragraph.label(), quoted_beside(paragraph, all, at), target)
  claim every index in 0..@objections.size {
    @has(index, :withdrawn)
      == ((old self).has(index, :withdrawn)
        or (meant == index
          and not place.is_earlier()
          and @is_own(place, index)
          and (old self).doubt_about(place, paragraph, index, tags) is none))
  }

  quoted = quoted_beside(paragraph, all, at)
  index = @objection_meant(place, paragraph.label(), quoted, target) else {
    @notes.push(Note { mail: place.mail, doubt: :unclear_withdrawal, text: paragraph.text() })
    return
  }

  if @doubt_about(place, paragraph, index, tags) is some(doubt) {
    @notes.push(Note { mail: place.mail, doubt, text: paragraph.text() })
  } else {
    @record(place, index, :withdraws, paragraph.text())
    has_words = first_word(paragraph, tags) is not none
    if has_words and not @objections[index].is_by(place.sender()) {
      @refusals.get_or_insert(index, Refusals {}).add(place.sender(), paragraph)
    }
  }
}

// One objection's refused withdrawals, with their senders' addresses. Those that are only a tag are
// left out, since the author's own would look the same.
type Refusals { all: List<(Text, Paragraph)> = [], repeat_index: RepeatIndex = RepeatIndex() }

fn Refusals.add(edit self, sender: Person, withdrawal: Paragraph) {
  @repeat_index.add(@all.size, withdrawal)
  @all.push((sender.address, withdrawal))
}

fn Refusals.is_repeated_by(self, sender: Person, withdrawal: Paragraph) -> Bool {
  @repeat_index.like(withdrawal).any(id => {
    (address, refused) = @all[id]
    address != sender.address and repeats.is_repeat(withdrawal, refused)
  })
}

// Returns why a withdrawal's own words keep it from taking the objection at `index`, if they do.
fn Debate.doubt_about(
  self,
  place: Place,
  withdrawal: Paragraph,
  index: Size,
  tags: Tags,
) -> Doubt? {
  word = first_word(withdrawal, tags) else return none
  names_another = withdrawal.label() is none
    and @labels.has((place.sender().address, word))
    and @objections[index].label().map(label => Words.of(label)) != word
  if names_another { return :unclear_withdrawal }
  if (try @refusals.get(index)).is_repeated_by(place.sender(), withdrawal) {
    :repeated_withdrawal
  } else {
    none
  }
}

// Returns the word after the tag. One such as "3.1" or "a1-b" is taken whole, as it may be a label.
fn first_word(withdrawal: Paragraph, tags: Tags) -> Words? {
  whole = withdrawal.text()
  text = tags.after_withdrawal(whole)
  from =
    unicode.split_prefix_where(text, c => not unicode.is_letter(c) and not unicode.is_digit(c)).1
  word =
    unicode.split_prefix_where(from, c => not c.is_space() and c is not ',' | '\'' | '’' | '—').0
  if word.is_empty() { none } else { Words.of(word) }
}

spec fn Debate.is_own(self, place: Place, index: Int) -> Bool {
  @objections.get(index) is some(raised)
    and place.threads.mails.get(place.mail) is some(mail)
    and place.given.people.identity(mail.sender.address) == raised.author.address
    and raised.author.address != ""
}

// Whether it's one of the sender's, apart from one from before the period that they've made again.
spec fn Debate.is_current(self, place: Place, index: Size) -> Bool {
  @is_own(place, index) and every later: Size { not @sources.renewals.renews(later, index) }
}

// Returns the objection that a withdrawal means, if it picks out one. That's another person's,
// where it'll be refused, only if it can't mean one of the sender's own.
fn Debate.objection_meant(
  self,
  place: Place,
  label: Str?,
  quoted: [Passage],
  target: Target,
) -> Size? {
  // With a label, it's an objection that has that label. If the sender has used the label twice,
  // it has to be the one of those that's further up the thread.
  claim if label is not none and result is some(index) {
    @objections[index].label() == label and every other in 0..@objections.size {
      if other != index and @is_current(place, other) and @objections[other].label() == label {
        @objections_above(place).has(index) and not @objections_above(place).has(other)
      }
    }
  }

  // Beside words about an objection, it's one that's quoted. If two of the sender's are, it has to
  // be the one that the turn singles out.
  claim if label is none
      and result is some(index)
      and quoted.any(passage => passage.topic is :about(_)) {
    quoted.any(passage => passage.topic.objection() == index) and every passage in quoted {
      if passage.topic.objection() is some(other) and other != index and @is_current(place, other) {
        target.is_clear and target.objections[0] == index
      }
    }
  }

  // Otherwise it's the one that's being replied to, or the sender's only one further up the thread.
  claim if label is none
      and result is some(index)
      and not quoted.any(passage => passage.topic is :about(_)) {
    (quoted.is_empty() and target.is_clear and target.objections.has(index))
      or (@objections_above(place).has(index) and every other in @objections_above(place) {
        if @is_current(place, other) { other == index }
      })
  }

  // A withdrawal does reach the one objection that it quotes or replies to.
  claim if label is none
      and target.is_clear
      and target.objections is [index]
      and (quoted.is_empty() or quoted.last()?.topic == :about(index)) {
    result == index
  }

  candidates = @sources.renewals.without_renewed(
    if label is some(name) { @labeled(place, name) } else { @meant_by(place, quoted, target) }
  )

  own = candidates.filter(index => @objections[index].is_by(place.sender()))
  if (if own.is_empty() { candidates } else { own }) is [index] { index } else { none }
}

// At the top of a message, or in its subject, a withdrawal may be about anything that's quoted.
fn quoted_beside(withdrawal: Paragraph, all: [Turn], at: Size) -> List<Passage> {
  if withdrawal.text().ends_with(":") {
    all.get(at + 1)?.passages() else []
  } else if all[at].quotations.is_empty() {
    all[at + 1..].flat_map(turn => turn.passages())
  } else {
    all[at].passages()
  }
}

// People reuse labels such as "1", so the ones further up this thread come first.
fn Debate.labeled(self, place: Place, label: Str) -> List<Size> {
  above = @objections_above(place).filter(index => @objections[index].label() == label)
  if not above.is_empty() { return above }
  List<Size>
    .filled_by(@objections.size, index => index)
    .filter(index => @objections[index].label() == label)
}

// Returns the objections that a withdrawal beside `quoted` may mean.
fn Debate.meant_by(self, place: Place, quoted: [Passage], target: Target) -> List<Size> {
  last = quoted.last()
    else return if target.is_clear { target.objections } else { @objections_above(place) }
  if target.is_clear and last.topic == :about(target.objections[0]) { return target.objections }
  if quoted.any(passage => passage.topic is :about(_)) { return passages.objections_in(quoted) }

  // Under somebody's reply, it's the objection that began the exchange. But the sender's own words,
  // or words that we can't place, may be a different point of theirs.
  is_reply = last.source is some(source)
    and place.given.people.identity(place.threads.mail_at(source).sender.address)
      != place.sender().address
  if is_reply { @objections_above(place) } else { [] }
}

fn Debate.objections_above(self, place: Place) -> List<Size> {
  var found = List<Size>(), node = place.node
  while place.threads.forest.parents[node] is some(parent) {
    found.append(@objections_of(parent))
    node = parent
  }

  found
}
