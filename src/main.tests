// These tests run the real main on a simulated machine.
import server/scenarios { CommandResult, run_command, write_file }

fn with_tool(scene: fn()) { scenarios.run(main, autostart: false, scene) }

fn refusal(message: Str) -> CommandResult {
  CommandResult { exit_code: 2, stderr: "objections: {message}\n" }
}

test "mail is read from files and folders, apart from hidden ones" with scenarios {
  with_tool(() => {
    write_file("one.eml", "From: ann@x\nSubject: Apples\n\nHello")
    write_file("list/cur/1", "From: bob@x\nSubject: Beans\n\nHello")
    write_file("list/.index", "not mail")
    run = run_command("one.eml list")
    expect run.exit_code == 0 and run.stdout.contains("Apples") and run.stdout.contains("Beans")
  })
}

test "input that can't be read stops the run" with scenarios {
  with_tool(() => {
    write_file("list/notes.txt", "Buy milk.")
    expect run_command("list") == refusal("list/notes.txt: this isn't mail")
    expect run_command("gone") == refusal("gone: no such file or folder")
    expect run_command("").exit_code == 2
  })
}

test "mail can't send control codes to the terminal" with scenarios {
  with_tool(() => {
    write_file("one.eml", "From: ann@x\nSubject: a\u{1b}[2Jb\n\nHello")
    expect run_command("one.eml").stdout.contains("a\u{fffd}[2Jb")
  })
}

test "a group names its own tags" with scenarios {
  with_tool(() => {
    write_file("one.eml", "From: ann@x\n\n[DISCUSS] Why?\n\n[BLOCK] No.\n\n[OBJECTION] Unused.")
    expect run_command("one.eml --objection-tag discuss --objection-tag [BLOCK]").stdout
      .starts_with("2 objections in 1 message: 2 unanswered, 0 answered, 0 withdrawn.\n")
    expect run_command("one.eml --objection-tag WITHDRAW")
      == refusal("withdraw can't be a tag for both objections and withdrawals")
    expect run_command("one.eml --objection-tag []").exit_code == 2
  })
}
