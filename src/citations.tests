import ./quoting
import ./tags

fn cited(text: Str, subject: Str = "") -> List<Citation> {
  of(
    body.paragraphs(quoting.lines(text), "", tags.Tags())
        .first_where(paragraph => paragraph.is_objection())
      else panic("it's tagged"),
    subject,
  )
}

test "sections are cited in several ways" {
  expect cited("[OBJECTION] Section 3.2's timer, (§4), and sections 5, 6 and A.1.")
    == [:section("3.2"), :section("4"), :section("5"), :section("6"), :section("A.1")]
  expect cited("[OBJECTION] No.", "On section 7") == [:section("7")]
}

test "another document's sections aren't cited" {
  expect cited("[OBJECTION] See Section 3 of RFC 9110, [RFC8446] section 4, or this section.")
    .is_empty()
}

test "a passage is in quotation marks, in a quotation, or after a colon" {
  text = each(
    "[OBJECTION] \"Wait 5 seconds\" isn't \"safe\".",
    "[OBJECTION] “Wait 5 seconds” is wrong.",
    "> Wait 5 seconds\n[OBJECTION] No.",
    "> Something else here\n[OBJECTION] It says:\n> Wait 5 seconds",
    "[OBJECTION] It says:\n\n   Wait 5 seconds",
  )
  expect cited(text) == [:passage("Wait 5 seconds")]
}

test "each section of a range or a list is cited" {
  text = each("Sections 2 to 4", "§§ 2, 3 or 4", "Section 2 and 3 cite RFC 9110. Section 4")
  expect cited("[OBJECTION] {text} can't stay.") == [:section("2"), :section("3"), :section("4")]
}

test "each part of a quotation is cited" {
  text = each(
    "> Wait 5 seconds\n>\n> Then give up\n\n[OBJECTION] No.",
    "[OBJECTION] \"Wait 5 seconds [...] Then give up\" is wrong.",
  )
  expect cited(text) == [:passage("Wait 5 seconds"), :passage("Then give up")]
}

// A generated objection, which cites a run of sections and some passages.
type Count = Int where 1 <= it <= 4
type Listed = commas(last: Joiner) | span(Span) | one_by_one
type Quoted = above | below | elided | in_marks | elided_in_marks

table Joiner | text: Str {
  both       | " and "
  serial     | ", and "
  either     | " or "
  sign       | " & "
}

table Span | text: Str {
  to       | " to "
  through  | " through "
  hyphen   | "-"
  dash     | "–"
  spaced   | " - "
}

fn Listed.text(self, plural: Str, numbers: [Text]) -> Text {
  [first, .., last] = numbers else return "Section {numbers[0]}"
  match self {
    :commas(joiner) => "{plural}{numbers[..numbers.size - 1].join(", ")}{joiner.text}{last}"
    :span(span) => "{plural}{first}{span.text}{last}"
    :one_by_one => numbers.map(number => "Section {number}").join(" and ")
  }
}

fn Quoted.text(self, objection: Str, passages: [Text]) -> Text {
  block = passages.map(passage => "> {passage}").join("\n>\n")
  match self {
    :above => "{block}\n\n{objection}"
    :below => "{objection} It says:\n{block}"
    :elided => "> {passages.join("\n> [...]\n> ")}\n\n{objection}"
    :in_marks => "{objection} See \"{passages.join("\" and \"")}\"."
    :elided_in_marks => "{objection} See \"{passages.join(" … ")}\"."
  }
}

test "all that an objection cites is found, and nothing else" (
  listed: Listed,
  first: Count,
  sections: Count,
  quoted: Quoted,
  quotations: Count,
) {
  parent = each("", "3.", "A.")
  numbers = List.filled_by(sections, at => "{parent}{first + at}")
  passages = List.filled_by(quotations, at => "Rule {at} is here")
  lead = each("", "It cites RFC 9110. ", "In this section I see two. ", "See that section. A ")
  rest = each(" can't stay.", ". A client waits.", ". 9 seconds is too long.")
  objection = "[OBJECTION] {lead}{listed.text(each("sections ", "§§"), numbers)}{rest}"
  expect Set.of(cited(quoted.text(objection, passages))) == Set.of(
    numbers.map(number => Citation.section(number))
      + passages.map(passage => Citation.passage(passage))
  )
}

test "a number after one section isn't another, and an uneven range isn't guessed at" {
  expect cited("[OBJECTION] {each("Set Section 2 to 30", "In section 2, 30")} seconds.")
    == [:section("2")]
  expect cited("[OBJECTION] Sections 2.3 to 4.")
    == [:section("2.3"), :section("2.3 to 4"), :section("4")]
}

test "a whole email that's quoted above an objection isn't cited" {
  expect cited("> Widgets find each other.\n>\n> Regards,\n> Pat\n\n[OBJECTION] No.").is_empty()
}
