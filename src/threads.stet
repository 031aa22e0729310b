// Arranges the messages in threads.
import ./forest { Forest }
import ./links { Link }
import ./mail { Mail }
import ./period { Period }
import ./subject { Subject }

// A message that we have, by its index in `mails`, or the id of one that's only referred to.
pub type Entry = present(Size) | missing(Text)

pub data Node { entry: Entry, is_guess: Bool, would_loop: Bool }

// `nodes` are in order of time, except that a reply always comes after its parent.
// `forest` has every reply's link, even where a change of subject began another thread.
// `starts` has the first node of each node's thread.
// `mails` begins with those that the `period` leaves out, which help to read the rest.
// `by_itself` has the threads of the period's mail alone, if that isn't all the mail.
// `nodes_by_mail` has each message's node, which is its place in the order of reading.
pub type Threads {
  pub readonly mails: List<Mail>,
  pub readonly subjects: List<Subject>,
  pub readonly nodes: List<Node>,
  pub readonly forest: Forest,
  pub readonly starts: List<Size>,
  pub readonly nodes_by_mail: List<Size>,
  pub readonly period: Period,
  by_itself: Box<Threads>?,
}
  // Every message has exactly one node.
  claim @forest.parents.size == @nodes.size
  claim every index in 0..@mails.size { @nodes.count(node => node.entry == :present(index)) == 1 }

  // Each is either in the period's threads or left out.
  claim (@by_itself?.value.mails.size else @mails.size) + @period.left_out == @mails.size

// `mails` are in order of date.
pub fn build(take mails: List<Mail>, period: Period = Period {}) -> Threads {
  claim result.mails == old mails and result.period == period

  subjects = mails.map(mail => subject.parse(mail.subject))
  found = links.find(mails, subjects)
  order = forest.sorted_indexes(timeline(mails, found.links))

  var node_of = List<Size>.filled(order.size, 0)
  for node, item in order { node_of[item] = node }
  tree = Forest.of(order.map(item => found.links[item].parent.map(parent => node_of[parent])))

  nodes = nodes_of(order, found, mails.size)
  starts = split_by_subject(nodes, tree, subjects)
  nodes_by_mail = node_of[..mails.size].list()
  by_itself = if period.left_out == 0 {
    none
  } else {
    Box.of(build(without_texts(period.own_mails(mails))))
  }

  Threads { mails, subjects, nodes, forest: tree, starts, nodes_by_mail, period, by_itself }
}

// Threads don't depend on the texts, which take most of the memory.
fn without_texts(mails: [Mail]) -> List<Mail> { mails.map(mail => Mail { ..mail, text: "" }) }

// Returns the threads that the period's mail makes by itself, which are the ones that are reported.
pub fn Threads.of_period(self) -> read Threads {
  claim result.mails.size + @period.left_out == @mails.size

  if @by_itself is some(own) { own.value } else { self }
}

// Returns the place of one of the period's messages in the order of those threads. That can differ
// from the order of reading, if only an earlier parent says where an undated message goes.
pub fn Threads.place_in_period(self, index: Size) -> Size {
  @of_period().nodes_by_mail[@period.own_index(index)]
}

fn nodes_of(order: [Size], found: links.Links, mail_count: Size) -> List<Node> {
  require mail_count <= order.size
  claim result.size == order.size
  claim every index in 0..mail_count {
    result.count(node => node.entry == :present(index)) == order.count_of(index)
  }

  var nodes = List<Node>()
  for at, item in order {
    invariant every index in 0..mail_count {
      nodes.count(node => node.entry == :present(index)) == order[..at].count_of(index)
    }

    link = found.links[item]
    entry: Entry = if item < mail_count {
      :present(item)
    } else {
      :missing(found.missing_ids[item - mail_count])
    }

    nodes.push(Node { entry, is_guess: link.is_guess, would_loop: link.would_loop })
  }

  nodes
}

// Returns each item's time and depth, which sort it after its parent whatever its sender's clock
// said. An item with no date goes just before its first reply, or else just after its parent.
fn timeline(mails: [Mail], all: [Link]) -> List<(Int, Int)> {
  order = parents_first(all)
  dates = List<Int?>.filled_by(all.size, item => mails.get(item)?.sent?.ms())
  var times = copy dates
  for item in reverse order {
    parent = all[item].parent else continue
    time = times[item] else continue
    if dates[parent] is none { times[parent] = min(time, times[parent] else time) }
  }

  var keys = times.map(time => (time else Int.max_value(), 0))
  for item in order {
    (parent_time, depth) = keys[all[item].parent else continue]
    keys[item] = (max(times[item] else parent_time, parent_time), depth + 1)
  }

  keys
}

fn parents_first(all: [Link]) -> List<Size> {
  var children = List.filled(all.size, List<Size>()), order = List<Size>()
  for item, link in all {
    if link.parent is some(parent) { children[parent].push(item) } else { order.push(item) }
  }

  for at in 0..all.size { order.extend(children[order[at]]) }
  order
}

// A thread has the first subject that appears in it, and a reply with another begins a new thread.
fn split_by_subject(nodes: [Node], tree: Forest, subjects: [Subject]) -> List<Size> {
  var starts = List<Size>(), keys = Map<Size, Text>()
  for node, link in tree.parents {
    var start = if link is some(parent) { starts[parent] } else { node }
    if nodes[node].entry is :present(index) and not subjects[index].key.is_empty() {
      key = subjects[index].key
      if keys.get(start) is some(current) and current != key { start = node }
      keys[start] = key
    }

    starts.push(start)
  }

  starts
}

// Returns the node's index in `mails`, or none if its message is missing.
pub fn Threads.mail_index(self, node: Size) -> Size? {
  if @nodes[node].entry is :present(index) { index } else { none }
}

pub fn Threads.mail_at(self, node: Size) -> read Mail {
  @mails[@mail_index(node) else panic("only asked of a message that's present")]
}

pub fn Threads.subject_at(self, node: Size) -> read Subject {
  @subjects[@mail_index(node) else panic("only asked of a message that's present")]
}

// Returns the nearest message above `node` that isn't missing.
pub fn Threads.present_parent(self, node: Size) -> Size? {
  var above = try @forest.parents[node]
  while @mail_index(above) is none { above = try @forest.parents[above] }
  above
}

// Whether it takes a guess from the subject to reach that message.
pub fn Threads.is_parent_guessed(self, node: Size) -> Bool {
  var below = node
  while not @nodes[below].is_guess {
    below = @forest.parents[below] else return false
    if @mail_index(below) is not none { return false }
  }

  true
}

// Returns the message that's `steps` replies above `node`, unless it's missing.
pub fn Threads.ancestor(self, node: Size, steps: Size) -> Size? {
  var above = node
  for _ in 0..steps { above = try @forest.parents[above] }
  if @mail_index(above) is none { none } else { above }
}

pub type Flaw = no_sender | no_date | damaged | unread_part | reused_id | circular

// Returns what's wrong with the records themselves, each with its message's index.
pub fn Threads.flaws(self) -> List<(Size, Flaw)> {
  var found = List<(Size, Flaw)>(), ids = Set<Text>()
  for index, mail in @mails {
    if mail.sender.address.is_empty() { found.push((index, :no_sender)) }
    if mail.sent is none { found.push((index, :no_date)) }
    if mail.is_damaged { found.push((index, :damaged)) }
    if mail.has_unread_part { found.push((index, :unread_part)) }
    if mail.id is some(id) and not ids.add(id) { found.push((index, :reused_id)) }
  }

  for node in @nodes {
    if node.would_loop and node.entry is :present(index) { found.push((index, :circular)) }
  }

  found
}

// Returns the nodes thread by thread, with each one followed by its replies.
pub fn Threads.outline(self) -> List<Size> {
  claim result.size == @nodes.size
  claim every node in 0..@nodes.size { result.count_of(node) == 1 }

  @forest.outline(@starts)
}
