// Applies the rulings on answers. They come after all the mail has been read, so that they can't
// change how any other reply is understood.
part of debate

// Follows the debate as the chair has ruled, or fails with a ruling that can't be applied.
pub fn follow_rulings(threads: Threads, tags: Tags, given: Rulings) -> Debate {
  // Whatever is ruled, only its author withdraws an objection, and the author never answers it.
  claim if succeeds {
    every raised in result.objections {
      every event in raised.course {
        author = given.people.identity(threads.mails[raised.mail].sender.address)
        sender = given.people.identity(threads.mails[event.mail].sender.address)
        (if event.act is :withdrawn { sender == author and sender != "" })
          and if event.act is :answered { sender != author }
      }
    }
  }

  // No message from before the period answers or withdraws one.
  claim if succeeds { is_credited(result.objections, threads, given.people) }

  var debate = follow(threads, tags, given)
  nodes = threads.nodes_by_mail

  // These come first, since a ruling on an answer may only be wrong because one of them is.
  for ruling in given.all {
    if ruling.decision is :objection(pick) { debate.confirm_objection(pick, nodes, ruling) }
  }

  var earlier = Map<(Size, Size), (Size, Bool)>()  // the line on each objection and reply
  for ruling in given.all {
    invariant is_credited(debate.objections, threads, given.people)

    :answer(pick, reply, is_answer) = ruling.decision else continue
    index = debate.pick_objection(pick, nodes, ruling)
    (line, was_answer) = earlier.get_or_insert((index, reply), (ruling.line, is_answer))
    if was_answer != is_answer { fail ruling.problem("line {line} rules the opposite") }

    place = Place { threads, given, node: nodes[reply], mail: reply }
    if debate.rule_on_reply(place, nodes, index, is_answer) is some(obstacle) {
      fail ruling.problem(obstacle.message)
    }
  }

  debate
}

// Returns the objection that a ruling's words pick out, and keeps it for the report.
// `nodes` has each message's node.
fn Debate.pick_objection(edit self, pick: Pick, nodes: [Size], ruling: Ruling) -> Size {
  claim identical(@objections, old @objections)

  found = @objections_with(pick, nodes)
  [index] = found else fail ruling.misses(pick, found.size > 1, "that message's objections")
  @picked[pick] = index
  index
}

fn Debate.objections_with(self, pick: Pick, nodes: [Size]) -> List<Size> {
  @objections_of(nodes[pick.mail])
    .filter(index => pick.words.is_in(@objections[index].paragraph.lines))
}

// Rules on whether the message at `place` answers an objection, or returns why that can't be done.
fn Debate.rule_on_reply(
  edit self,
  place: Place,
  nodes: [Size],
  index: Size,
  is_answer: Bool,
) -> Obstacle? {
  require not place.is_earlier()
  claim @stays_credited(old self, place)

  // It changes no other objection.
  claim @objections.size == old @objections.size and every other in 0..@objections.size {
    if other != index { @objections[other] == (old self).objections[other] }
  }

  // It's made or refused, and never ignored. An automatic reply isn't ruled to answer.
  claim if result is none {
    @objections[index].shows_ruling(place.mail, is_answer)
      and not (is_answer and place.is_auto_reply())
  }

  edit raised = @objections[index]
  if place.mail == raised.mail { return :own_message }
  if place.node < nodes[raised.mail] { return :read_before }
  if is_answer and place.is_auto_reply() { return :auto_reply }
  turn = raised.course.find_where(event => nodes[event.mail] > place.node) else raised.course.size
  raised.rule(place.mail, place.sender(), is_answer, turn)
}
