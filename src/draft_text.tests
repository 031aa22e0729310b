const paged = """
  Table of Contents

     1.  Timers

  1.  Timers

     Clients MUST re-
     try after 5 seconds.  They MAY

  Lee                  Expires May 2026                  [Page 1]
  \u{c}
  Internet-Draft            Widgets                    March 2026

     give up.

  1.1.  Jitter

     Add some.

  Appendix A.  Examples

     Add some.
  """

test "a section has its subsections, and nothing of the pages" {
  draft = parse(paged)
  expect draft.section("1")
    == "Timers Clients MUST re-try after 5 seconds. They MAY give up. Jitter Add some. "
  expect draft.section("A") == "Examples Add some. " and draft.section("2") is none
}

test "a section is the same under another number, in another format" {
  markdown = parse("# Widgets\n## 7.2 Jitter\nAdd\nsome.\n## 8. Steps\n\n1. Begin")
  expect markdown.has_section(parse(paged).section("1.1") else panic("it's there"))
  expect markdown.section("1") is none
}

test "a passage stands for its sentences, if it's in one place" {
  draft = parse(paged)
  expect draft.sentences_around(Words.of("they may give")) == "They MAY give up. "
  expect draft.sentences_around(Words.of("after 5 seconds"))
    == "Clients MUST re-try after 5 seconds. "
  expect draft.sentences_around(Words.of(each("add some", "not there", ""))) is none
}
