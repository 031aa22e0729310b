// Reports with rulings, for the tests.
import ./debate
import ./mail { Mail }
import ./report
import ./rulings
import ./tags { Tags }
import ./threads

pub const timer = "[OBJECTION] The retry timer is far too short for a satellite link."
pub const cipher = "[OBJECTION] Nobody should use that cipher today, as it is broken."

// Returns the report, or else the number of the line that was refused and what's wrong with it.
pub fn ruled_report(mails: [Mail], file: Str) -> Text {
  built = threads.build(mails)
  given = rulings.parse(file, built.mails) catch bad { return "{bad.line}: {bad.message}" }
  report.write(built, debate.follow(built, Tags()), [], given)
}

pub fn ruled_section(mails: [Mail], file: Str, title: Str) -> Text {
  whole = ruled_report(mails, file)
  (whole.cut_text("== {title} ==\n").1 else panic("refused at line {whole}")).cut_text("\n== ").0
    .trim()
}
