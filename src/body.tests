// Lists the points, each as its depth, a "!" if it's tagged, and its text.
fn points(text: Str) -> List<Text> {
  paragraphs(quoting.lines(text), "Ann Lee", Tags())
    .filter(paragraph => paragraph.is_point())
    .map(point => {
      mark = if point.role is :tagged(_) { "!" } else { "" }
      "{point.depth}{mark} {point.text()}"
    })
}

test "a blank line, a tag or a quotation begins a point" {
  expect points("One\nline.\n\nTwo.\n[OBJECTION] A\nb\n[OBJECTION] C\n> [OBJECTION] D\n>\n> E") == [
    "0 One line.", "0 Two.", "0! [OBJECTION] A b", "0! [OBJECTION] C", "1! [OBJECTION] D", "1 E",
  ]
}

test "a tag on its own takes the next paragraph" {
  expect points("[OBJECTION]\n\nToo short.\n\nA typo.")
    == ["0! [OBJECTION] Too short.", "0 A typo."]
}

test "greetings, attributions and signatures aren't points" {
  text = """
    Hi all,

    Fixed.
    On Mon, 2 Mar 2026 at 09:00, Bob Roy <bob@example.org>
    wrote:
    > Why?
    <snip>
    > Thanks,
    > Bob

    Ann

    -- 
    Ann Lee, Example Inc.

    This message is confidential.
    """
  expect points(text) == ["0 Fixed.", "1 Why?"]
}

test "a tag still counts below a signature" {
  expect points("-- \nAnn\n\n[OBJECTION] One more.") == ["0! [OBJECTION] One more."]
}

test "a paragraph that's attributed to someone is quoted, even without marks" {
  expect points("Bob wrote:\n[OBJECTION] Too\nshort.\n\nIt isn't.")
    == ["1! [OBJECTION] Too short.", "0 It isn't."]
}

test "wrapping doesn't turn a mention into a tag" {
  start = "Whatever the editors may say about it, I'm not about to send a"
  expect points("{start}\n[WITHDRAW] today.") == ["0 {start} [WITHDRAW] today."]
}

test "each item after an objection is a point, and so is an item of a list around it" {
  expect points("1. Major\n   * [OBJECTION] A\n   * B\n2. Minor\n3. Nits")
    == ["0 1. Major", "0! * [OBJECTION] A", "0 * B", "0 2. Minor", "0 3. Nits"]
}

test "a wrapped number or another list doesn't end an objection" {
  rest = each("30 seconds.", "3.2 says so.", "- Here.", "\t2. Here.")
  expect points("  1. [OBJECTION] See\n  {rest}") == ["0! 1. [OBJECTION] See {rest.trim()}"]
}

test "a word that ends a sentence isn't a numeral" {
  word = each("mix.", "CLI.", "Li.", "ill.", "did.")
  expect points("i. [OBJECTION] See\n{word} Here.") == ["0! i. [OBJECTION] See {word} Here."]
}

test "a list with no objection is one point" {
  expect points("1. [OBJECTION] A\n\nNits:\n1. B\n2. C\n> - [OBJECTION] D\n- E\n- F")
    == ["0! 1. [OBJECTION] A", "0 Nits: 1. B 2. C", "1! - [OBJECTION] D", "0 - E - F"]
}
