// Decides which objection a reply addresses, from the passages that it quotes.

// The objection that a passage belongs to, by its index. A passage that's `near` one, such as the
// paragraph after it, may be more of that objection or may be another point.
pub type Topic = about(Size) | near(Size) | other

// `depth` is how deeply it's quoted, and `source` is the node that it came from, if that was found.
// `is_objection` is true of an objection's own words, and not of the replies that are about it.
// `is_doubtful` says that a reply to it may be about something else, and so can't be an answer.
pub data Passage {
  depth: Size,
  topic: Topic,
  source: Size?,
  is_objection: Bool = false,
  is_doubtful: Bool = false,
}

pub fn Topic.objection(self) -> Size? {
  match self {
    :about(index) | :near(index) => index
    :other => none
  }
}

// Returns the objection whose own words these are.
pub fn Passage.quoted_objection(self) -> Size? {
  if @is_objection { @topic.objection() } else { none }
}

// Returns the one objection that a reply below `quoted` addresses, if that's clear.
//
// Someone who replies point by point means the passage just above their words. Anyone else may mean
// any part of the quotation, so all of it has to be about one objection, apart from what that
// objection quoted in its turn.
pub fn addressed(quoted: [Passage], is_point_by_point: Bool) -> Size? {
  // A reply never answers an objection other than the one that it's directly under.
  claim if result is some(index) { quoted.last()?.topic == :about(index) }

  // If it's under two points at once, it answers neither.
  claim if result is some(index) and not is_point_by_point {
    every passage in quoted {
      if passage.depth <= quoted[quoted.size - 1].depth { passage.topic == :about(index) }
    }
  }

  // A reply that quotes just one objection does address it.
  claim if quoted.last()?.topic is some(:about(index))
      and (is_point_by_point or quoted.all(passage => passage.topic == :about(index))) {
    result == index
  }

  last = try quoted.last()
  :about(index) = last.topic else return none
  is_clear = is_point_by_point or quoted.all(passage => {
    passage.topic == last.topic
      or (passage.depth > last.depth and (passage.topic.objection() else index) == index)
  })

  if is_clear { index } else { none }
}

// Where an objection's own words are quoted, they outweigh what was said about them.
pub fn are_doubtful(quoted: [Passage], index: Size) -> Bool {
  about = quoted.filter(passage => passage.topic == :about(index))
  has_objection = about.any(passage => passage.is_objection)
  about.any(passage => passage.is_doubtful and passage.is_objection == has_objection)
}

// Returns each objection that the passages may belong to, once.
pub fn objections_in(quoted: [Passage]) -> List<Size> {
  claim every index in result { quoted.any(passage => passage.topic.objection() == index) }
  claim every passage in quoted {
    if passage.topic.objection() is some(index) { result.has(index) }
  }

  Set.of(quoted.filter_map(passage => passage.topic.objection())).keys()
}

fn passage(depth: Size, topic: Topic) -> Passage { Passage { depth, topic, source: none } }

test "an objection's own quotation of the draft isn't another point" {
  expect addressed([passage(2, :other), passage(1, :about(7))], false) == 7
  expect addressed([passage(2, :about(6)), passage(1, :about(7))], false) is none
  expect addressed([passage(1, :near(7))], true) is none
}
