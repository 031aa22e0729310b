// Reports on made-up mail, and their sections, for the tests.
import ./archive
import ./debate
import ./drafts { Draft }
import ./mail { Mail }
import ./report
import ./rulings
import ./samples { parsed }
import ./tags { Tags }
import ./threads

pub fn plain_report(mails: [Mail], published: [Draft] = []) -> Text {
  built = threads.build(mails)
  report.write(built, debate.follow(built, Tags()), published)
}

// Returns the report, or else the number of the line that was refused and what's wrong with it.
pub fn ruled_report(mails: [Mail], file: Str, published: [Draft] = []) -> Text {
  built = threads.build(mails)
  given = rulings.parse(file, built.mails) catch bad { return refusal(bad) }
  found = debate.follow_rulings(built, Tags(), given) catch bad { return refusal(bad) }
  report.write(built, found, published, given: given)
}

fn refusal(bad: rulings.BadRuling) -> Text { "{bad.line}: {bad.message}" }

// Returns the section of a report that has `title`.
pub fn section_of(whole: Str, title: Str) -> Text {
  rest = whole.cut_text("== {title} ==\n").1 else panic("there's no such section in: {whole}")
  rest.cut_text("\n== ").0.trim()
}

pub fn ruled_section(mails: [Mail], file: Str, title: Str) -> Text {
  section_of(ruled_report(mails, file), title)
}

// Returns a section of the report on some records, which may overlap.
pub fn reported(records: [Text], title: Str) -> Text {
  mails = records.map(text => parsed(text))
  section_of(plain_report(archive.merge(mails)), title)
}

// Returns the courses without their dates and senders.
pub fn courses(mails: [Mail], file: Str) -> Text {
  section = ruled_section(mails, file, "COURSE OF EACH OBJECTION")
  section.lines()
    .filter(line => line != "")
    .map(line => {
      parts = line.trim().split_text("  ")
      if line.starts_with("  M") { "{parts[0]} {parts[3]}" } else { parts.join(" ") }
    })
    .join("\n")
}
