// Reports with rulings, for the tests.
import ./debate
import ./drafts { Draft }
import ./mail { Mail }
import ./report
import ./rulings
import ./tags { Tags }
import ./threads

pub const timer = "[OBJECTION] The retry timer is far too short for a satellite link."
pub const cipher = "[OBJECTION] Nobody should use that cipher today, as it is broken."

// Returns the report, or else the number of the line that was refused and what's wrong with it.
pub fn ruled_report(mails: [Mail], file: Str, published: [Draft] = []) -> Text {
  built = threads.build(mails)
  given = rulings.parse(file, built.mails) catch bad { return refusal(bad) }
  found = debate.follow_rulings(built, Tags(), given) catch bad { return refusal(bad) }
  report.write(built, found, published, given: given)
}

fn refusal(bad: rulings.BadRuling) -> Text { "{bad.line}: {bad.message}" }

pub fn ruled_section(mails: [Mail], file: Str, title: Str) -> Text {
  whole = ruled_report(mails, file)
  (whole.cut_text("== {title} ==\n").1 else panic("refused at line {whole}")).cut_text("\n== ").0
    .trim()
}

// Returns the courses without their dates and senders.
pub fn courses(mails: [Mail], file: Str) -> Text {
  section = ruled_section(mails, file, "COURSE OF EACH OBJECTION")
  section.lines()
    .filter(line => line != "")
    .map(line => {
      parts = line.trim().split_text("  ")
      if line.starts_with("  M") { "{parts[0]} {parts[3]}" } else { parts.join(" ") }
    })
    .join("\n")
}
