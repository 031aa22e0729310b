import ./quoting
import ./samples { message }
import ./tags { Tags }

fn first_paragraph(text: Str) -> Paragraph { body.paragraphs(quoting.lines(text), "", Tags())[0] }

// Ann raises two objections in node 0. Bob replies in node 1, Cy replies to him in node 2, and
// node 3 is in another thread.
fn topics(node: Size, quotation: Str, attribution: Str = "") -> List<Topic> {
  built = threads.build([
    message(1, "ann", [], ""),
    message(2, "bob", [1], ""),
    message(3, "cy", [1, 2], ""),
    message(4, "dee", [], "", "Elsewhere"),
  ])
  var sources = Sources()
  texts = [
    "[OBJECTION] The retry timer is far too short, as I said before.",
    "[OBJECTION] The cipher is too weak, as I said before.",
  ]
  for index, text in texts { sources.add(0, first_paragraph(text), :about(index)) }

  quoter = Quoter { node, parent: built.forest.parents[node], attributions: Words.of(attribution) }
  sources.locate(built, quoter, first_paragraph(quotation)).map(passage => passage.topic)
}

test "a trimmed and rewrapped quotation is found up the thread" {
  expect topics(each(1, 2), "> timer is far\n> too short") == [:about(0)]
  expect topics(each(1, 2), "> The retry timer [...] too short, as I said")
    == [:about(0), :about(0)]
}

test "words that are in two objections pick out neither" {
  expect topics(each(1, 2), "> as I said before") == [:near(0), :near(1)]
}

test "words that nobody wrote have no topic" {
  expect topics(each(1, 2, 3), "> The retry timer is far too long") == [:other]
}

test "another thread needs the tag or the author's name" {
  expect topics(3, "> [OBJECTION] The retry timer is") == [:about(0)]
  expect topics(3, "> retry timer is far too short", "Ann wrote:") == [:about(0)]
  expect topics(3, "> retry timer is far too short", "Bob wrote:") == [:near(0)]
  expect topics(3, "> far too short", "Ann wrote:") == [:other]
}
