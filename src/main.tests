// These tests run the real main on a simulated machine.
import server/scenarios { CommandResult, run_command, write_file }
import ./sample_reports { section_of }

fn with_tool(scene: fn()) { scenarios.run(main, autostart: false, scene) }

fn refusal(message: Str) -> CommandResult {
  CommandResult { exit_code: 2, stderr: "objections: {message}\n" }
}

test "mail is read from files and folders, apart from hidden ones" with scenarios {
  with_tool(() => {
    write_file("one.eml", "From: ann@x\nSubject: Apples\n\nHello")
    write_file("list/cur/1", "From: bob@x\nSubject: Beans\n\nHello")
    write_file("list/.index", "not mail")
    run = run_command("one.eml list")
    expect run.exit_code == 0 and run.stdout.contains("Apples") and run.stdout.contains("Beans")
  })
}

test "input that can't be read stops the run" with scenarios {
  with_tool(() => {
    write_file("list/notes.txt", "Buy milk.")
    expect run_command("list") == refusal("list/notes.txt: this isn't mail")
    write_file("torn.mbox", "From ann\nSubject: Hello\n\nFrom bob\nX-Status: read\n")
    expect run_command("torn.mbox") == refusal("torn.mbox: message 2 isn't mail")
    expect run_command("gone") == refusal("gone: no such file or folder")
    expect run_command("").exit_code == 2
  })
}

test "mail can't send control codes to the terminal" with scenarios {
  with_tool(() => {
    write_file("one.eml", "From: ann@x\nSubject: a\u{1b}[2Jb\n\nHello")
    expect run_command("one.eml").stdout.contains("a\u{fffd}[2Jb")
  })
}

test "a group names its own tags" with scenarios {
  with_tool(() => {
    write_file("one.eml", "From: ann@x\n\n[DISCUSS] Why?\n\n[BLOCK] No.\n\n[OBJECTION] Unused.")
    expect run_command("one.eml --objection-tag discuss --objection-tag [BLOCK]").stdout
      .starts_with("2 objections in 1 message: 2 unanswered, 0 answered, 0 withdrawn.\n")
    expect run_command("one.eml --objection-tag WITHDRAW")
      == refusal("withdraw can't be a tag for both objections and withdrawals")
    expect run_command("one.eml --objection-tag []").exit_code == 2
  })
}

test "a group's own tag withdraws, and the usual one then doesn't" with scenarios {
  (tag, counts) = each(
    ("[CLEARED]", "0 unanswered, 0 answered, 1 withdrawn"),
    ("[WITHDRAW]", "1 unanswered, 0 answered, 0 withdrawn"),
  )
  with_tool(() => {
    write_file("1.eml", "Message-ID: <1@x>\nFrom: ann@x\n\n[OBJECTION] No.")
    write_file("2.eml", "In-Reply-To: <1@x>\nFrom: Ann <ANN@X>\n\n{tag}")
    expect run_command("1.eml 2.eml --withdrawal-tag cleared").stdout
      .starts_with("1 objection in 2 messages: {counts}.\n")
  })
}

// A generated file, which has some of the same four messages as the others.
type Number = Int where 0 <= it < 4
data Export { numbers: List<Number>, is_mbox: Bool, has_crlf: Bool, has_footer: Bool }
type Exports = List<Export> where 1 <= it.size <= 4

// Each message has an objection, and replies to the one before. The last has no id.
fn record(number: Number, has_footer: Bool) -> Text {
  id = if number < 3 { "Message-ID: <{number}@x>\n" } else { "" }
  footer = if number < 3 and has_footer { "\n_____\nwg mailing list\n" } else { "" }
  "{id}In-Reply-To: <{number - 1}@x>\nFrom: p{number}@x\nDate: 5 Mar 2026 09:0{number} +0000\n"
    + "Subject: Last call\n\n[OBJECTION] Not {number}.\nFrom here on, it's wrong.\n{footer}"
}

fn Export.write(self, name: Str) {
  ending = if @has_crlf { "\r\n" } else { "\n" }
  records = @numbers.map(number => record(number, @has_footer))
  if @is_mbox or records.is_empty() {
    entries = records.map(text => "From list\n{text.replace("\nFrom ", "\n>From ")}\n")
    write_file(name, entries.join("").replace("\n", ending))
  } else {
    for at, text in records { write_file("{name}/{at}.eml", text.replace("\n", ending)) }
  }
}

test "the report has each message once, however the files overlap" (exports: Exports)
    with scenarios {
  with_tool(() => {
    names = List.filled_by(exports.size, at => "export{at}")
    for at, export in exports { export.write(names[at]) }
    report = run_command(names.join(" ")).stdout
    expect run_command(names.reversed().join(" ")).stdout == report

    listing = section_of(report, "THREADS")
    for number in 0..4 {
      times = if exports.any(export => export.numbers.has(number)) { 1 } else { 0 }
      expect listing.count("  p{number}@x  ") == times
      expect report.count("  p{number}@x  raised it\n    | [OBJECTION] Not {number}. From") == times
    }
  })
}

const objecting = "From: ann@x\nDate: 5 Mar 2026 09:00 +0000\n\n[OBJECTION] Section 1 is wrong."

test "a change of text is listed, and doesn't answer the objection" with scenarios {
  with_tool(() => {
    write_file("one.eml", objecting)
    write_file(
      "d/drafts.csv",
      "draft,published,file\nv2, 2026-03-09, 2.txt\nv1, 2026-03-01, 1.txt\n",
    )
    write_file("d/1.txt", "1. Timers\n\nWait 5 seconds.")
    write_file("d/2.txt", "1. Timers\n\nWait 9 seconds.")
    report = run_command("one.eml --drafts d").stdout
    expect report.starts_with("1 objection in 1 message: 1 unanswered")
    expect report.contains(
      "SINCE CHANGED ==\n\nO1  unanswered\n  It's against v1.\n  Section 1 changed in v2 (2026-03-09).\n"
    )
  })
}

test "with dates alone, the text only may have changed" with scenarios {
  with_tool(() => {
    write_file("one.eml", objecting)
    write_file("d/drafts.csv", "draft,published\nv1,2026-03-01\nv2,2026-03-09\n")
    report = run_command("one.eml --drafts d").stdout
    expect report.contains("SINCE CHANGED ==\n\nNone.")
    expect report.contains(
      "MAY HAVE CHANGED ==\n\nO1  unanswered\n  It's against v1, and couldn't be compared with v2 (2026-03-09).\n"
    )
  })
}

test "a bad list of drafts stops the run" with scenarios {
  (rows, message) = each(
    ("v1,2026-03-01,\nv1,2026-03-02,", "drafts.csv: v1 is listed twice"),
    (",2026-03-01,", "drafts.csv: a draft has no name"),
    ("v1,2026-03-01,../one.eml", "drafts.csv: ../one.eml isn't inside the folder"),
    ("v1,2026-03-01,gone.txt", "d/gone.txt: no such file or folder"),
    ("v1,March,", "drafts.csv: published: must be a date, such as 2026-01-02, on line 2"),
  )
  with_tool(() => {
    write_file("one.eml", objecting)
    write_file("d/drafts.csv", "draft,published,file\n{rows}\n")
    expect run_command("one.eml --drafts d") == refusal(message)
  })
}

test "the section of rulings is there only with the option" with scenarios {
  with_tool(() => {
    write_file("one.eml", "Message-ID: <1@x>\n{objecting}")
    write_file("rulings.txt", "<1@x> is checked\n")
    expect run_command("one.eml --rulings rulings.txt").stdout
      == run_command("one.eml").stdout
        .replace("== TO CHECK", "== RULINGS ==\n\nM1 is checked\n\n== TO CHECK")
  })
}

test "a bad file of rulings stops the run" with scenarios {
  with_tool(() => {
    write_file("one.eml", objecting)
    write_file("r.txt", "# Last call\n<1@x> is checked\n")
    expect run_command("one.eml --rulings r.txt")
      == refusal("r.txt: line 2: no message has the id <1@x>")
    expect run_command("one.eml --rulings gone") == refusal("gone: no such file or folder")
    write_file("r.txt", [u8(0xff)])
    expect run_command("one.eml --rulings r.txt") == refusal("r.txt: it isn't UTF-8 text")
  })
}

test "a ruled objection is compared with the drafts by the quotation above it" with scenarios {
  with_tool(() => {
    write_file(
      "one.eml",
      "Message-ID: <1@x>\nFrom: ann@x\nDate: 5 Mar 2026 09:00 +0000\n\n> Wait 5 seconds.\n\nToo soon.",
    )
    write_file("d/drafts.csv", "draft,published,file\nv1,2026-03-01,1.txt\nv2,2026-03-09,2.txt\n")
    write_file("d/1.txt", "1. Timers\n\nWait 5 seconds.")
    write_file("d/2.txt", "1. Timers\n\nWait 9 seconds.")
    write_file("r.txt", `<1@x> "too soon" is an objection`)
    expect run_command("one.eml --drafts d --rulings r.txt").stdout.contains(
      "SINCE CHANGED ==\n\nO1  unanswered\n  It's against v1.\n  The text at \"Wait 5 seconds.\" changed"
    )
  })
}

const example_list: [u8] = embed "../example/list.mbox"
const example_drafts: [u8] = embed "../example/drafts/drafts.csv"
const example_02: [u8] = embed "../example/drafts/widgets-02.txt"
const example_03: [u8] = embed "../example/drafts/widgets-03.txt"
const example_report: [u8] = embed "../example/report.txt"

test "the example gives its report" with scenarios {
  with_tool(() => {
    write_file("list.mbox", example_list)
    write_file("drafts/drafts.csv", example_drafts)
    write_file("drafts/widgets-02.txt", example_02)
    write_file("drafts/widgets-03.txt", example_03)
    expect run_command("list.mbox --drafts drafts")
      == CommandResult { stdout: example_report.utf8_lossy() }
  })
}
