import ./samples { message }

// Lists each thread's messages by id, with the missing ones in parentheses.
fn shape(mails: [Mail]) -> Text {
  built = build(mails)
  built.outline()
    .map(node => {
      name = match built.nodes[node].entry {
        :present(index) => copy (mails[index].id else "")
        :missing(id) => "({id})"
      }

      if built.starts[node] == node { "| {name}" } else { name }
    })
    .join(" ")
}

test "replies to a missing message stay together" {
  expect shape([
    message(2, "ann", [1], ""),
    message(3, "bob", [], "", "Lunch"),
    message(4, "cy", [1], ""),
  ]) == "| (1) 2 4 | 3"
}

test "a change of subject begins a thread, and a blank subject doesn't" {
  expect shape([
    message(1, "ann", [], "", "Timer"),
    message(2, "bob", [1], "", "Jitter (was: Timer)"),
    message(3, "cy", [1], "", ""),
    message(4, "ann", [1, 2], "", "Re: Jitter"),
    message(6, "dee", [1, 3, 5], "", "Re: [wg] timer"),
  ]) == "| 1 3 (5) 6 | 2 4"
}

test "a reply comes after its parent, whatever its date" {
  undated = Mail { ..message(3, "cy", [], ""), sent: none }
  expect shape([message(1, "bob", [2], ""), message(2, "ann", [3], ""), undated]) == "| 3 2 1"
}

type Id = Int where 0 <= it < 8

table Title | text: Str {
  plain     | "A"
  reply     | "Re: A"
  renamed   | "B (was: A)"
  blank     | ""
}

data Header { id: Id, references: List<Id>, title: Title, is_dated: Bool }

test "however tangled the headers are, each message is listed once, below its parent" (
  headers: List<Header>,
) {
  mails = headers.map(header => {
    dated = message(header.id, "ann", header.references.map(id => Int(id)), "", header.title.text)
    Mail { ..dated, sent: if header.is_dated { dated.sent } else { none } }
  })

  built = build(mails)
  outline = built.outline()
  expect outline.filter_map(node => built.mail_index(node)).sorted()
    == List<Size>.filled_by(mails.size, index => index)
  for at, node in outline {
    if built.forest.parents[node] is some(parent) { expect outline[..at].has(parent) }
  }
}
