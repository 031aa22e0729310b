const paged = """
  Table of Contents

     1.  Timers

  1.  Timers

     Clients MUST re-
     try after 5 seconds.  They MAY

  Lee                  Expires May 2026                  [Page 1]
  \u{c}
  Internet-Draft            Widgets                    March 2026

     give up.

  1.1.  Jitter

     Add some.

  Appendix A.  Examples

     Add some.
  """

test "a section has its subsections, and nothing of the pages" {
  draft = parse(paged)
  expect draft.section("1")
    == "Timers Clients MUST re-try after 5 seconds. They MAY give up. Jitter Add some. "
  expect draft.section("A") == "Examples Add some. " and draft.section("2") is none
}

test "a line of the table of contents isn't the section" {
  (contents, section) = ("1. Timers", "1. Timers\n\nWait.")
  expect parse(each("{contents}\n\n{section}", "{section}\n\n{contents}")).section("1")
    == "Timers Wait. "
}

test "a section is the same under another number, in another format" {
  markdown = parse("# Widgets\n## 7.2 Jitter\nAdd\nsome.\n## 8. Steps\n\n1. Begin")
  expect markdown.has_section(parse(paged).section("1.1") else panic("it's there"))
  expect markdown.section("1") is none
}

test "a passage stands for its sentences, if it's in one place" {
  draft = parse(paged)
  expect draft.sentences_around(Words.of("they may give"))?.text == "They MAY give up. "
  expect draft.sentences_around(Words.of("after 5 seconds"))?.text
    == "Clients MUST re-try after 5 seconds. "
  expect draft.sentences_around(Words.of(each("add some", "not there", ""))) is none
}

fn is_kept(passage: Str, original: Str, later: Str) -> Bool {
  excerpt = parse(original).sentences_around(Words.of(passage)) else panic("it's there")
  parse(later).has_sentences(excerpt)
}

test "words that are added at either end of a sentence change it" {
  original = "Be safe. TLS is required"
  expect not is_kept(
    "TLS is required",
    original,
    each("Be safe. DTLS is required", "{original} at times"),
  )
  expect is_kept("TLS is required", original, "DTLS is required\n\nTLS is required\n\nBe safe.")
}

test "a sentence goes on over the page" {
  expect not is_kept("seconds. They may", paged, paged.replace("give up", "go on"))
  expect not is_kept("give up", paged, paged.replace("They MAY", "They MUST"))
}

test "a page that runs two paragraphs together changes neither" {
  apart = "Figure 1\n\nTLS is required."
  together = "Figure 1\n\nLee  [Page 1]\n\u{c}\nInternet-Draft\n\nTLS is required."
  passage = each("figure 1", "TLS is required")
  expect is_kept(passage, apart, together) and is_kept(passage, together, apart)
}

test "a section ends at the next heading, even one with no number or no capital" {
  draft = each(
    "1.  Timers\n\n   Wait.\n\nAuthors' Addresses\n\n   Lagos",
    "1.  Timers\n\n   Wait.\n\n2.  mDNS\n\n   Ask.",
    "## 1. Timers\n\nWait.\n\n## Thanks\n\nBob",
  )
  expect parse(draft).section("1") == "Timers Wait. "
}

test "a section is never cut short" {
  draft = each(
    "3. Timers\n\nDo this:\n\n1. Send.\n\nThen wait.",
    "3. Timers\n\n3. Send.\n\n4. Sleep.\n\nThen wait.",
    "3. Timers\n\n64 KB is the most.\n\nThen wait.",
    "## 3. Timers\n\n```\n# 1. Send\n```\n\nThen wait.",
    "3. Timers\n\n   Send.\n\nLee  [Page 1]\n\u{c}\n   Then wait.",
  )
  expect (parse(draft).section("3") else "Then wait. ").ends_with("Then wait. ")
}

// A generated draft, whose sections have things in them that look like headings.
type Layout = indented | flush | markdown | top_level_markdown
type Block = prose | steps | quantity | code | page_end
type Blocks = List<Block> where it.size <= 3
data Part { is_lower_case: Bool, has_subsection: Bool, blocks: Blocks }
type Parts = List<Part> where 1 <= it.size <= 4

fn Layout.heading(self, text: Str, is_subsection: Bool = false) -> Text {
  marks = match self {
    :indented | :flush => ""
    :markdown => if is_subsection { "### " } else { "## " }
    :top_level_markdown => if is_subsection { "## " } else { "# " }
  }

  "{marks}{text}\n\n"
}

fn Block.text(self, layout: Layout) -> Text {
  indent = if layout is :indented { "   " } else { "" }
  match self {
    :prose => "{indent}Clients wait.\n\n"
    :steps => "{indent}1. Send it\n\n{indent}2. Wait for it.\n\n{indent}3. Give up\n\n"
    :quantity => "{indent}64 KB is the most.\n\n"
    :code => if layout is :indented | :flush { "" } else { "```\n# 2. Wait\n## Done\n```\n\n" }
    :page_end => "Lee  [Page 1]\n\u{c}\n"
  }
}

test "a section has all of its own text, and no other" (layout: Layout, parts: Parts) {
  var text = ""
  for at, part in parts {
    text += layout.heading("{at + 1}.  {if part.is_lower_case { "mDNS" } else { "Names" }} {at}")
    text += part.blocks.map(block => block.text(layout)).join("")
    if part.has_subsection {
      text += layout.heading("{at + 1}.1.  Details", is_subsection: true)
    }

    text += "   It ends with mark{at}.\n\n"
  }

  draft = parse(text + layout.heading(each("Acknowledgements", "Authors' Addresses")) + "   mark9")

  // With no indentation and no Markdown, a list can't be told from the headings.
  may_give_up = layout is :flush and parts.any(part => part.blocks.has(:steps))
  for at in 0..parts.size {
    section = draft.section("{at + 1}") else {
      expect may_give_up
      continue
    }

    expect section.ends_with("mark{at}. ") and section.count("mark") == 1
    expect section.count("Clients wait") == parts[at].blocks.count(block => block is :prose)
  }
}

test "a list that's added to the end of a section changes it" {
  expect not parse("3. Timers\n\nWait.\n\n1. Then send.").has_section("Timers Wait. ")
}
