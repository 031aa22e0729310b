// Works out which message each one replies to.
import graph
import ./mail { Mail }
import ./subject { Subject }

pub data Link {
  parent: Size? = none,
  is_guess: Bool = false,    // only the subject says that this is the parent
  would_loop: Bool = false,  // the parent that the header names was refused
}

// `links` has an item for each message, and after those, one for each of `missing_ids`.
pub type Links {
  pub readonly links: List<Link>,
  pub readonly missing_ids: List<Text>,
  items_by_id: Map<Text, Size>,
  trees: graph.UnionFind,
}

// `mails` are in order of date, and `subjects` has the subject of each.
pub fn find(mails: [Mail], subjects: [Subject]) -> Links {
  var found = Links {
    links: List.filled(mails.size, Link {}),
    missing_ids: [],
    items_by_id: Map(),
    trees: graph.UnionFind.new(),
  }

  // If an id was reused, replies go to the first message that had it.
  for item, mail in reverse mails {
    if mail.id is some(id) { found.items_by_id[id] = item }
  }

  // The latest goes first, so that a loop is cut at its earliest message.
  for item, mail in reverse mails {
    parent_id = mail.references.last() else continue
    parent = found.item_for(parent_id)
    found.links[item].would_loop = not found.attach(item, parent)
  }

  for mail in mails { found.place_missing(mail.references, mails.size) }
  found.join_by_subject(mails, subjects)
  found
}

fn Links.item_for(edit self, id: Str) -> Size {
  if @items_by_id.get(id) is some(item) { return item }
  item = @links.size
  @items_by_id[id] = item
  @links.push(Link {})
  @missing_ids.push(id)
  item
}

// Gives a root its parent, unless that parent is in the root's own tree.
fn Links.attach(edit self, root: Size, parent: Size) -> ignorable Bool {
  require @links[root].parent is none

  if not @trees.union(root, parent) { return false }
  @links[root].parent = parent
  true
}

// A missing message has no header, so its parent comes from the References of a later one.
fn Links.place_missing(edit self, references: [Text], mail_count: Size) {
  for at in reverse 1..references.size {
    item = @item_for(references[at])
    if item < mail_count or @links[item].parent is not none { continue }
    @attach(item, @item_for(references[at - 1]))
  }
}

// Joins each reply that leads back to no known message to the latest thread on its subject.
fn Links.join_by_subject(edit self, mails: [Mail], subjects: [Subject]) {
  var openers = Map<Text, Size>(), seen_roots = Set<Size>()
  for item, subject in subjects {
    // Only a tree's first message places it, or earlier ones could end up below a later one.
    if @detached_root(item, mails.size) is some(root)
        and seen_roots.add(root)
        and not subject.key.is_empty() {
      is_reply =
        subject.is_reply or subject.former_key is not none or not mails[item].references.is_empty()
      if not is_reply {
        openers[subject.key] = item
      } else if (openers.get(subject.key) else openers.get(subject.former_key else ""))
          is some(opener) {
        @links[root].is_guess = @attach(root, opener)
      }
    }

    if not subject.key.is_empty() { _ = openers.get_or_insert(subject.key, item) }
  }
}

// Returns the root above `item`, if all of the messages above it are missing.
fn Links.detached_root(self, item: Size, mail_count: Size) -> Size? {
  var root = item
  while @links[root].parent is some(parent) {
    if parent < mail_count { return none }
    root = parent
  }

  root
}
