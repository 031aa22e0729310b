// The report's list of threads, and the names by which the rest of it refers to messages.
import time
import ./mail { Mail }
import ./threads { Threads }

// Deeper replies aren't indented any further. Each line names its parent anyway.
const max_indent = 10

// `threads` have only the period's mail, so an earlier message is shown as missing.
pub fn lines_of(threads: Threads) -> List<Text> {
  var lines = List<Text>(), depths = List.filled(threads.nodes.size, 0)
  titles = thread_titles(threads)
  for node in threads.outline() {
    parent = threads.forest.parents[node]
    if threads.starts[node] == node {
      origin = if parent is some(above) { " (split from {node_name(threads, above)})" } else { "" }
      lines.extend(["", "{titles.get(node) else "(no subject)"}{origin}"])
    } else if parent is some(above) {
      depths[node] = depths[above] + 1
    }

    lines.push("  ".repeat(min(depths[node], max_indent) + 1) + node_line(threads, node))
  }

  lines
}

// Returns the first subject in each thread, by the thread's first node.
fn thread_titles(threads: Threads) -> Map<Size, Text> {
  var titles = Map<Size, Text>()
  for node, start in threads.starts {
    subject = threads.mails[threads.mail_index(node) else continue].subject
    if not subject.is_empty() { _ = titles.get_or_insert(start, subject) }
  }

  titles
}

fn node_line(threads: Threads, node: Size) -> Text {
  var line = match threads.nodes[node].entry {
    :present(index) => {
      id = if threads.mails[index].id is some(known) { "<{known}>" } else { "(no id)" }
      "{heading(threads, index)}  {id}"
    }
    :missing(id) => "missing <{id}>"
  }

  if threads.forest.parents[node] is some(parent) {
    line.add("  re {node_name(threads, parent)}")
    if threads.nodes[node].is_guess { line.add(", going by its subject") }
  }

  line
}

fn node_name(threads: Threads, node: Size) -> Text {
  match threads.nodes[node].entry {
    :present(index) => mail_name(threads, index)
    :missing(id) => "<{id}>"
  }
}

pub fn mail_name(threads: Threads, index: Size) -> Text { "M{threads.period.own_index(index) + 1}" }

pub fn heading(threads: Threads, index: Size) -> Text {
  mail = threads.mails[index]
  "{mail_name(threads, index)}  {date_text(mail)}  {mail.sender.full_name()}"
}

fn date_text(mail: Mail) -> Text {
  if mail.sent is some(moment) { "{time.date(moment)}" } else { "undated" }
}
