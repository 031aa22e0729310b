// The command: reads the files that it's given, and prints the report.
import cli
import io
import system
import time
import ./archive
import ./debate
import ./draft_folder
import ./drafts { Draft }
import ./mail { Mail }
import ./mbox
import ./period { Period }
import ./report
import ./rulings
import ./tags { Tags }
import ./threads { Threads }

// Finds the objections on a mailing list that never got an answer.
data Options {
  mail: Sources,  // an mbox, a single message, or a folder of either
  drafts: cli.File?,  // a folder whose drafts.csv has the columns draft, published and file
  rulings: cli.File?,  // a file of the chair's rulings, one on each line
  since: time.Date?,  // leave out the mail from before this day in UTC, such as 2026-03-04
  objection_tags: List<TagName>,  // a tag for objections, in place of OBJECTION
  withdrawal_tags: List<TagName>,  // a tag for withdrawals, in place of WITHDRAW
}

type TagName = Text where not tags.plain_name(it).is_empty(), "needs a name"

type Sources = List<cli.File> where it.size > 0

Options is cli.Cli {
  mail as "MAIL"
  drafts as "--drafts FOLDER"
  rulings as "--rulings FILE"
  since as "--since DATE"
  objection_tags as "--objection-tag TAG"
  withdrawal_tags as "--withdrawal-tag TAG"
}

type BadInput { message: Text }

fn read_file(path: Path, name: Str) -> List<Mail> {
  messages = mbox.split(io.read(path))
  List.filled_by(messages.size, at => {
    which = if messages.size == 1 { "this" } else { "message {at + 1}" }
    mail.parse(messages[at]) else fail BadInput { message: "{name}: {which} isn't mail" }
  })
}

fn read_source(source: cli.File) -> List<Mail> {
  if io.stat(source.path())?.kind != :folder { return read_file(source.path(), source.text()) }

  var mails = List<Mail>()
  for entry in io.walk(source.path(), enter: name => not is_hidden(name)) {
    if entry.stat.kind is :folder or is_hidden(entry.name) { continue }
    mails.append(read_file(entry.path, "{source.text()}/{entry.name}"))
  }

  mails
}

fn is_hidden(name: Str) -> Bool { name.starts_with(".") or name.contains("/.") }

fn make_report(options: Options) -> Text {
  group_tags = Tags(options.objection_tags, options.withdrawal_tags)
  if group_tags.ambiguous_name() is some(name) {
    fail BadInput { message: "{name} can't be a tag for both objections and withdrawals" }
  }

  drafts = if options.drafts is some(folder) { draft_folder.load(folder.path()) } else { [] }
  mails = archive.merge(options.mail.flat_map(source => read_source(source)))
  period = options.since.map(day => Period.of(mails, day)) else Period {}
  built = threads.build(mails, period)
  file = options.rulings else return report.write(built, debate.follow(built, group_tags), drafts)
  ruled_report(built, group_tags, drafts, io.read_text(file.path())) catch rulings.BadRuling(bad) {
    fail BadInput { message: "{file.text()}: line {bad.line}: {bad.message}" }
  }
}

fn ruled_report(built: Threads, group_tags: Tags, drafts: [Draft], text: Str) -> Text {
  given = rulings.parse(text, built.mails, built.period)
  report.write(built, debate.follow_rulings(built, group_tags, given), drafts, given)
}

fn main() -> u8 {
  options = cli.read<Options>("objections") catch e { return cli.report(e) }
  text = make_report(options) catch e {
    message = match e {
      BadInput(bad) => bad.message
      draft_folder.BadList(bad) => "drafts.csv: {bad.message}"
      io.Error(reason) => "{reason.unquoted()}"
    }

    return io.report(2, "objections: {system.unquoted_line(message)}")
  }

  io.with_stdout(add => add(text)) catch e {
    return io.report(3, "objections: the report is incomplete: {e}")
  }

  0
}
