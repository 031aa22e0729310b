// Finds where quoted words came from.
import ./body { Paragraph }
import ./lists
import ./mail { Person }
import ./passages { Passage, Topic }
import ./renewals { Renewals }
import ./threads { Threads }
import ./words { Words }

// Fewer words in a row could be there by chance.
const min_words = 3
const min_words_across_threads = 5

// A paragraph that somebody wrote, as quotations are matched with it. `uncut` lets one run a point
// and its courtesy together. `objection` is the one that it raises, and `is_doubtful` is for the
// passages that quote it.
data Source {
  node: Size,
  words: Words,
  uncut: Words?,
  is_aside: Bool,
  topic: Topic,
  objection: Size?,
  is_doubtful: Bool,
}

// What's kept only of an objection's own paragraph, which is the source at `id`.
data Raised { id: Size, gathered: List<Words>, is_untagged: Bool }

// The paragraphs of the messages so far. `by_run` only has those that have a topic.
pub type Sources {
  pub renewals: Renewals = Renewals(),
  all: List<Source> = [],
  by_node: Map<Size, List<Size>> = Map(),
  by_run: Map<Text, List<Size>> = Map(),
  by_objection: Map<Size, Raised> = Map(),
  has_untagged: Bool = false,
}

// The message that's quoting. `attributions` are its lines such as "Ann wrote:".
pub data Quoter { node: Size, parent: Size?, attributions: Words }

pub fn Sources.new() -> Sources { Sources {} }

// Adds one of the sender's own paragraphs. If it's an objection, that's what its `topic` is about.
pub fn Sources.add(
  edit self,
  node: Size,
  paragraph: Paragraph,
  topic: Topic,
  is_doubtful: Bool = false,
) {
  id = @all.size
  @by_node.get_or_insert(node, []).push(id)
  objection = if paragraph.is_objection() { topic.objection() } else { none }
  if objection is some(index) {
    is_untagged = paragraph.role is :untagged_objection
    @by_objection[index] = Raised { id, gathered: paragraph.gathered, is_untagged }
    if is_untagged { @has_untagged = true }
  }

  words = paragraph.words()
  if topic is not :other {
    for run in words.runs(min_words) {
      edit ids = @by_run.get_or_insert(run, [])
      if ids.last() != id { ids.push(id) }
    }
  }

  is_aside = not paragraph.is_point()
  @all.push(Source { node, words, uncut: paragraph.uncut, is_aside, topic, objection, is_doubtful })
}

// Returns a message's points, as if they were all quoted.
pub fn Sources.points_of(self, node: Size) -> List<Passage> {
  @passages_of(@by_node.get(node) else return [], 1)
}

fn Sources.passages_of(self, ids: [Size], depth: Size) -> List<Passage> {
  current = Set.of(@objections_among(ids))
  ids
    .filter(id => if @all[id].objection is some(index) {
      current.has(index)
    } else {
      not @all[id].is_aside
    })
    .map(id => Passage {
      depth,
      topic: @all[id].topic,
      source: @all[id].node,
      is_objection: @all[id].objection is not none,
      is_doubtful: @all[id].is_doubtful,
    })
}

// Words that are in an objection, and in the one that makes it again, quote only the later one.
fn Sources.objections_among(self, ids: [Size]) -> List<Size> {
  @renewals.without_renewed(ids.filter_map(id => @all[id].objection))
}

// Returns the passages that a repeat of some `objections` stands for.
pub fn Sources.locate_repeat(
  self,
  threads: Threads,
  quoter: Quoter,
  objections: [Size],
  depth: Size,
) -> List<Passage> {
  ids = objections.map(index => @by_objection[index].id)
  unsure_if_several(@passages_of(@nearest_above(threads, quoter, ids) else ids, depth))
}

// Returns the points that a quoted paragraph takes in, in order.
pub fn Sources.locate(self, threads: Threads, quoter: Quoter, quoted: Paragraph) -> List<Passage> {
  if @find(threads, quoter, quoted, quoted.words()) is some(whole) { return whole }

  // A ruled objection has no tag to show that its number doesn't count.
  if @has_untagged
      and @find(threads, quoter, quoted, Words.of(lists.without_marker(quoted.wording())))
        is some(item)
      and item.any(passage => @is_untagged(passage)) {
    return item
  }

  // The quoter may have cut words out, or run two paragraphs together.
  unknown = Passage {
    depth: quoted.depth,
    topic: :other,
    source: none,
    is_objection: quoted.is_objection(),
  }

  var found = List<Passage>(), has_short_item_first = false
  for piece in body.between_elisions(quoted.wording()) {
    words = Words.of(piece)

    // A short piece is ignored, unless it's an item of a list that takes the quotation further.
    if words.count >= min_words
        or (lists.marker(piece) is not none
          and found.last() is some(above)
          and not @is_part_of(above, words)) {
      found.append(@find(threads, quoter, quoted, words) else [unknown])
    } else if found.is_empty() and lists.marker(piece) is not none {
      has_short_item_first = true
    }
  }

  // In a quoted list, no tag sets a ruled objection off from the items above it.
  if has_short_item_first and found.any(passage => @is_untagged(passage)) {
    found.insert(0, unknown)
  }

  if found.is_empty() { [unknown] } else { found }
}

fn Sources.is_untagged(self, passage: Passage) -> Bool {
  passage.quoted_objection() is some(index) and @by_objection[index].is_untagged
}

// Whether `words` are in the point that `passage` came from, and aren't a point of their own.
fn Sources.is_part_of(self, passage: Passage, words: Words) -> Bool {
  node = passage.source else return false
  not @has_paragraph(node, words)
    and @by_node[node].any(id => @all[id].topic == passage.topic and @all[id].words.contains(words))
}

// Looks in the parent first, then further up the thread, and then among all of the objections.
fn Sources.find(
  self,
  threads: Threads,
  quoter: Quoter,
  quoted: Paragraph,
  words: Words,
) -> List<Passage>? {
  in_parent = if quoter.parent is some(parent) { @matches_in(parent, words) } else { [] }
  if not in_parent.is_empty() {
    // Words that are quoted twice over may be an earlier message's, which the parent only echoed.
    earlier = threads.ancestor(quoter.node, quoted.depth)
    echoed = if earlier is some(node) and node != quoter.parent {
      @matches_in(node, words)
    } else {
      []
    }

    return unsure_if_several(@passages_of(echoed + in_parent, quoted.depth))
  }

  matches = @matches_anywhere(words)
  if @nearest_above(threads, quoter, matches) is some(nearest) {
    return unsure_if_several(@passages_of(nearest, quoted.depth))
  }

  elsewhere = @objections_among(matches).map(index => @by_objection[index].id)
  if elsewhere.is_empty() or words.count < min_words_across_threads { return none }

  // Out of its thread, a few of an objection's words may only be the draft's, which both quote.
  source = @all[elsewhere[0]]
  is_sure = elsewhere.size == 1
    and (quoted.is_objection()
      or source.words == words
      or names_in_full(quoter.attributions, threads.mail_at(source.node).sender))
  found = @passages_of(elsewhere, quoted.depth)
  if is_sure { found } else { unsure(found) }
}

// Returns those of `ids` that are in the nearest message up the thread that has any.
fn Sources.nearest_above(self, threads: Threads, quoter: Quoter, ids: [Size]) -> List<Size>? {
  nearest = try ids.last_where(id => threads.forest.is_above(@all[id].node, quoter.node))
  ids.filter(id => @all[id].node == @all[nearest].node)
}

pub fn Sources.matches_in(self, node: Size, words: Words) -> List<Size> {
  ids = @by_node.get(node) else return []
  whole = ids.filter(id => @all[id].words == words)
  if not whole.is_empty() or words.count < min_words { return whole }
  within = ids.filter(id => @all[id].words.contains(words))
  if not within.is_empty() { return within }
  ids.filter(id => @all[id].uncut is some(uncut) and uncut.contains(words))
}

// Whether an objection has several paragraphs, and `quoted` has nothing of one of them.
pub fn Sources.leaves_out_paragraph(self, objection: Size, quoted: [Words]) -> Bool {
  paragraphs = @by_objection[objection].gathered
  if paragraphs.size < 2 { return false }
  joined = Words.of(quoted.map(words => words.text[..]).join(""))
  if joined.contains(Words.of(paragraphs.map(words => words.text[..]).join(""))) { return false }
  not paragraphs.all(paragraph => {
    // Words that two of them have don't show which was quoted.
    quoted.has(paragraph) or paragraph.runs(min(min_words, paragraph.count)).any(run => {
      words = Words.of(run)
      joined.contains(words) and paragraphs.count(other => other.contains(words)) == 1
    })
  })
}

pub fn Sources.has_paragraph(self, node: Size, words: Words) -> Bool {
  @by_node.get(node) is some(ids)
    and ids.any(id => @all[id].words == words or @all[id].uncut == words)
}

pub fn Sources.has_aside(self, node: Size, words: Words) -> Bool {
  @by_node.get(node) is some(ids) and ids.any(id => @all[id].is_aside and @all[id].words == words)
}

pub fn Sources.matches_anywhere(self, words: Words) -> List<Size> {
  var rarest: [Size]? = none
  for run in words.runs(min_words) {
    ids = @by_run.get(run) else return []
    if ids.size < (rarest?.size else Int.max_value()) { rarest = ids }
  }

  (rarest else return []).filter(id => @all[id].words.contains(words))
}

// In another thread the words could be anybody's, so it takes the whole name or address.
fn names_in_full(attributions: Words, person: Person) -> Bool {
  attributions.contains(Words.of(person.name)) or attributions.contains(Words.of(person.address))
}

fn unsure_if_several(take found: List<Passage>) -> List<Passage> {
  if found.all(passage => passage.topic == found[0].topic) { found } else { unsure(found) }
}

fn unsure(found: [Passage]) -> List<Passage> {
  found.map(passage => Passage {
    ..passage,
    topic: if passage.topic is :about(index) { :near(index) } else { passage.topic },
  })
}
