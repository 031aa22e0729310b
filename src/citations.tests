import ./quoting
import ./tags

fn cited(text: Str, subject: Str = "") -> List<Citation> {
  of(
    body.paragraphs(quoting.lines(text), "", tags.Tags())
        .first_where(paragraph => paragraph.has_tag(:objection))
      else panic("it's tagged"),
    subject,
  )
}

test "sections are cited in several ways" {
  expect cited("[OBJECTION] Section 3.2's timer, (§4), and sections 5, 6 and A.1.")
    == [:section("3.2"), :section("4"), :section("5"), :section("6"), :section("A.1")]
  expect cited("[OBJECTION] No.", "On section 7") == [:section("7")]
}

test "another document's sections aren't cited" {
  expect cited("[OBJECTION] See Section 3 of RFC 9110, [RFC8446] section 4, or this section.")
    .is_empty()
}

test "a passage is in quotation marks, in a quotation, or after a colon" {
  text = each(
    "[OBJECTION] \"Wait 5 seconds\" isn't \"safe\".",
    "[OBJECTION] “Wait 5 seconds” is wrong.",
    "> Wait 5 seconds\n[OBJECTION] No.",
    "> Something else here\n[OBJECTION] It says:\n> Wait 5 seconds",
    "[OBJECTION] It says:\n\n   Wait 5 seconds",
  )
  expect cited(text) == [:passage("Wait 5 seconds")]
}

test "each section of a range or a list is cited" {
  text = each("Sections 2 to 4", "§§ 2, 3 or 4", "Section 2 and 3 cite RFC 9110. Section 4")
  expect cited("[OBJECTION] {text} can't stay.") == [:section("2"), :section("3"), :section("4")]
}

test "each part of a quotation is cited" {
  text = each(
    "> Wait 5 seconds\n>\n> Then give up\n\n[OBJECTION] No.",
    "[OBJECTION] \"Wait 5 seconds [...] Then give up\" is wrong.",
  )
  expect cited(text) == [:passage("Wait 5 seconds"), :passage("Then give up")]
}
