// Decides which objection each of a message's turns replies to.
import ./passages { Passage }
import ./turns { Turn }

// The objections that some words may be a reply to. If `is_clear`, there's just one.
// If it `is_doubtful` too, they can support it or withdraw it, but not answer it.
pub data Target { objections: List<Size> = [], is_clear: Bool = false, is_doubtful: Bool = false }
  where not is_clear or objections.size == 1

// What's known of the message that's being replied to. It has no `points` if there's no such
// message, or it's missing. `is_guess` says that only the subject makes it the parent.
pub data Parent {
  points: List<Passage> = [],
  has_same_subject: Bool = true,
  is_guess: Bool = false,
}

// Whether the words of `all[at]` reply to one objection, and to no other point.
pub spec fn singles_out(all: [Turn], at: Size, parent: Parent, index: Size) -> Bool {
  turn = all.get(at) else return false
  quoted = turns.quoted_in([turn])
  below = turns.quoted_in(all[at + 1..])
  if quoted.last() is some(last) {
    // They're directly under it, and under no other point, unless the reply goes point by point.
    last.topic == :about(index)
      and (last.source is some(source) and turns.is_quoted_twice(all, source)
        or every passage in quoted {
          if passage.depth <= last.depth { passage.topic == :about(index) }
        })
  } else if not parent.has_same_subject or all.any(other => other.is_inline()) {
    false
  } else if below.is_empty() {
    not parent.is_guess and is_only_about(parent.points, index)
  } else {
    is_only_about(below, index)
  }
}

// Whether the passages are about one objection, apart from what they quote in their turn.
pub spec fn is_only_about(quoted: [Passage], index: Size) -> Bool {
  any outermost in quoted {
    every passage in quoted {
      outermost.depth <= passage.depth
        and if passage.depth == outermost.depth { passage.topic == :about(index) }
    }
  }
}

// Returns what each turn replies to. Above an inline reply there's only an introduction.
pub fn of(all: [Turn], parent: Parent) -> List<Target> {
  claim result.size == all.size
  claim every at, target in result {
    if target.is_clear {
      target.objections is [index] and singles_out(all, at, parent, index)
    }
  }

  // Such a reply is recognized, unless its quotation has another objection quoted inside it.
  claim every at, target in result {
    every index: Size {
      if singles_out(all, at, parent, index)
          and turns.quoted_in([all[at]])
            .all(passage => (passage.topic.objection() else index) == index) {
        target.is_clear and target.objections == [index]
      }
    }
  }

  in_parts = turns.quoted_in_parts(all)
  has_inline = all.any(turn => turn.is_inline())
  List.filled_by(all.size, at => {
    quoted = all[at].passages()
    if quoted.last() is some(last) {
      target_of(quoted, last.source is some(source) and in_parts.has(source))
    } else if has_inline {
      Target {}
    } else {
      target_of_top(parent, all[at + 1..].flat_map(turn => turn.passages()))
    }
  })
}

fn target_of(quoted: [Passage], is_point_by_point: Bool) -> Target {
  if passages.addressed(quoted, is_point_by_point) is some(index) {
    Target {
      objections: [index],
      is_clear: true,
      is_doubtful: passages.are_doubtful(quoted, index),
    }
  } else {
    Target {
      objections: passages.objections_in(
        if is_point_by_point { quoted.last_items(1) } else { quoted }
      ),
    }
  }
}

// Words at the top of a message reply to the message that's quoted below, or else to its parent.
fn target_of_top(parent: Parent, below: [Passage]) -> Target {
  claim every index: Size {
    (result.is_clear and result.objections == [index])
      == (parent.has_same_subject
        and if below.is_empty() {
          not parent.is_guess and is_only_about(parent.points, index)
        } else {
          is_only_about(below, index)
        })
  }

  points = if below.is_empty() { parent.points[..] } else { below }
  depth = points.map(passage => passage.depth).min() else return Target {}
  target = target_of(points.filter(passage => passage.depth == depth), false)
  is_sure = parent.has_same_subject and not (below.is_empty() and parent.is_guess)
  Target { ..target, is_clear: target.is_clear and is_sure }
}
