const paged = """
  Table of Contents

     1.  Timers

  1.  Timers

     Clients MUST re-
     try after 5 seconds.  They MAY

  Lee                  Expires May 2026                  [Page 1]
  \u{c}
  Internet-Draft            Widgets                    March 2026

     give up.

  1.1.  Jitter

     Add some.

  Appendix A.  Examples

     Add some.
  """

test "a section has its subsections, and nothing of the pages" {
  draft = parse(paged)
  expect draft.section("1")
    == "Timers Clients MUST re-try after 5 seconds. They MAY give up. Jitter Add some. "
  expect draft.section("A") == "Examples Add some. " and draft.section("2") is none
}

test "a line of the table of contents isn't the section" {
  (contents, section) = ("1. Timers", "1. Timers\n\nWait.")
  expect parse(each("{contents}\n\n{section}", "{section}\n\n{contents}")).section("1")
    == "Timers Wait. "
}

test "a section is the same under another number, in another format" {
  markdown = parse("# Widgets\n## 7.2 Jitter\nAdd\nsome.\n## 8. Steps\n\n1. Begin")
  expect markdown.has_section(parse(paged).section("1.1") else panic("it's there"))
  expect markdown.section("1") is none
}

test "a passage stands for its sentences, if it's in one place" {
  draft = parse(paged)
  expect draft.sentences_around(Words.of("they may give"))?.text == "They MAY give up. "
  expect draft.sentences_around(Words.of("after 5 seconds"))?.text
    == "Clients MUST re-try after 5 seconds. "
  expect draft.sentences_around(Words.of(each("add some", "not there", ""))) is none
}

fn is_kept(passage: Str, original: Str, later: Str) -> Bool {
  excerpt = parse(original).sentences_around(Words.of(passage)) else panic("it's there")
  parse(later).has_sentences(excerpt)
}

test "words that are added at either end of a sentence change it" {
  original = "Be safe. TLS is required"
  expect not is_kept(
    "TLS is required",
    original,
    each("Be safe. DTLS is required", "{original} at times"),
  )
  expect is_kept("TLS is required", original, "DTLS is required\n\nTLS is required\n\nBe safe.")
}

test "a sentence goes on over the page" {
  expect not is_kept("seconds. They may", paged, paged.replace("give up", "go on"))
  expect not is_kept("give up", paged, paged.replace("They MAY", "They MUST"))
}

test "a page that runs two paragraphs together changes neither" {
  apart = "Figure 1\n\nTLS is required."
  together = "Figure 1\n\nLee  [Page 1]\n\u{c}\nInternet-Draft\n\nTLS is required."
  passage = each("figure 1", "TLS is required")
  expect is_kept(passage, apart, together) and is_kept(passage, together, apart)
}

test "a section ends at the next heading, even one with no number or no capital" {
  draft = each(
    "1.  Timers\n\n   Wait.\n\nAuthors' Addresses\n\n   Lagos",
    "1.  Timers\n\n   Wait.\n\n2.  mDNS\n\n   Ask.",
    "## 1. Timers\n\nWait.\n\n## Thanks\n\nBob",
  )
  expect parse(draft).section("1") == "Timers Wait. "
}

test "a section is never cut short" {
  draft = each(
    "3. Timers\n\nDo this:\n\n1. Send.\n\nThen wait.",
    "3. Timers\n\n64 KB is the most.\n\nThen wait.",
    "## 3. Timers\n\n```\n# 1. Send\n```\n\nThen wait.",
    "3. Timers\n\n   Send.\n\nLee  [Page 1]\n\u{c}\n   Then wait.",
  )
  expect (parse(draft).section("3") else "Then wait. ").ends_with("Then wait. ")
}
