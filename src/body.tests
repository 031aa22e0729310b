// Lists the points, each as its depth, a "!" if it's tagged, and its text.
fn points(text: Str) -> List<Text> {
  paragraphs(text, "Ann Lee", Tags()).filter(paragraph => paragraph.is_point()).map(point => {
    mark = if point.role is :tagged(_) { "!" } else { "" }
    "{point.depth}{mark} {point.text()}"
  })
}

test "a blank line, a tag or a quotation begins a point" {
  expect points("One\nline.\n\nTwo.\n[OBJECTION] A\nb\n[OBJECTION] C\n> [OBJECTION] D\n>\n> E") == [
    "0 One line.", "0 Two.", "0! [OBJECTION] A b", "0! [OBJECTION] C", "1! [OBJECTION] D", "1 E",
  ]
}

test "a tag on its own takes the next paragraph" {
  expect points("[OBJECTION]\n\nToo short.\n\nA typo.")
    == ["0! [OBJECTION] Too short.", "0 A typo."]
}

test "greetings, attributions and signatures aren't points" {
  text = """
    Hi all,

    Fixed.
    On Mon, 2 Mar 2026 at 09:00, Bob Roy <bob@example.org>
    wrote:
    > Why?
    <snip>
    > Thanks,
    > Bob

    Ann

    -- 
    Ann Lee, Example Inc.

    This message is confidential.
    """
  expect points(text) == ["0 Fixed.", "1 Why?"]
}

test "a tag still counts below a signature" {
  expect points("-- \nAnn\n\n[OBJECTION] One more.") == ["0! [OBJECTION] One more."]
}

test "a paragraph that's attributed to someone is quoted, even without marks" {
  expect points("Bob wrote:\n[OBJECTION] Too\nshort.\n\nIt isn't.")
    == ["1! [OBJECTION] Too short.", "0 It isn't."]
}

test "wrapping doesn't turn a mention into a tag" {
  start = "Whatever the editors may say about it, I'm not about to send a"
  expect points("{start}\n[WITHDRAW] today.") == ["0 {start} [WITHDRAW] today."]
}
