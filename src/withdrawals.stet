// Works out which objection a withdrawal means. Whether it counts is up to `Objection.record`.
part of debate

// `all[at]` is the turn that `paragraph` is in, and `target` is what that turn replies to.
fn Debate.record_withdrawal(
  edit self,
  place: Place,
  paragraph: Paragraph,
  all: [Turn],
  at: Size,
  target: Target,
) {
  claim @stays_credited(old self, place) and @gained_none(old self, :answered)

  candidates = if paragraph.role is :tagged(tag) and tag.label is some(label) {
    @labeled(place, label)
  } else {
    @meant_by(place, quoted_beside(paragraph, all, at), target)
  }

  // A withdrawal takes back one objection at most. It's put down to another person's objection,
  // where it'll be refused, only if it can't mean one of the sender's own.
  own = candidates.filter(index => @objections[index].is_by(place.sender()))
  if (if own.is_empty() { candidates } else { own }) is [index] {
    @record(place, index, :withdraws, paragraph.text())
  } else {
    @notes.push(Note { mail: place.mail, doubt: :unclear_withdrawal, text: paragraph.text() })
  }
}

// At the top of a message, or in its subject, a withdrawal may be about anything that's quoted.
fn quoted_beside(withdrawal: Paragraph, all: [Turn], at: Size) -> List<Passage> {
  if withdrawal.text().ends_with(":") {
    all.get(at + 1)?.passages() else []
  } else if all[at].quotations.is_empty() {
    all[at + 1..].flat_map(turn => turn.passages())
  } else {
    all[at].passages()
  }
}

// People reuse labels such as "1", so the ones further up this thread come first.
fn Debate.labeled(self, place: Place, label: Str) -> List<Size> {
  above = @objections_above(place).filter(index => @objections[index].label() == label)
  if not above.is_empty() { return above }
  List<Size>
    .filled_by(@objections.size, index => index)
    .filter(index => @objections[index].label() == label)
}

// Returns the objections that a withdrawal beside `quoted` may mean.
fn Debate.meant_by(self, place: Place, quoted: [Passage], target: Target) -> List<Size> {
  last = quoted.last()
    else return if target.is_clear { target.objections } else { @objections_above(place) }
  if target.is_clear and last.topic == :about(target.objections[0]) { return target.objections }
  if quoted.any(passage => passage.topic is :about(_)) { return passages.objections_in(quoted) }

  // Under somebody's reply, it's the objection that began the exchange. But the sender's own words,
  // or words that we can't place, may be a different point of theirs.
  is_reply = last.source is some(source)
    and place.threads.mail_at(source).sender.address != place.sender().address
  if is_reply { @objections_above(place) } else { [] }
}

fn Debate.objections_above(self, place: Place) -> List<Size> {
  var found = List<Size>(), node = place.node
  while place.threads.forest.parents[node] is some(parent) {
    found.append(@objections_of(parent))
    node = parent
  }

  found
}
