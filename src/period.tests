// These tests run the real main with --since, on a simulated machine.
import server/scenarios { CommandResult, run_command, write_file }
import ./main
import ./sample_reports { section_of }
import ./samples { Member, ann, bob, cipher, cy, dee, march, mbox_of, names, record, timer }

fn with_tool(scene: fn()) { scenarios.run(main.main, autostart: false, scene) }

fn run_on(mails: [Text], options: Str) -> CommandResult {
  write_file("list.mbox", mbox_of(mails))
  run_command("list.mbox {options}")
}

const with_attachment = """
  Message-ID: <2@x>
  From: Cy Tanaka <cy@example.org>
  Date: Tue, 03 Mar 2026 09:00:00 +0000
  Subject: Review
  Content-Type: multipart/mixed; boundary="b"

  --b
  Content-Type: text/plain

  My review is attached.
  --b
  Content-Type: text/plain
  Content-Disposition: attachment; filename="review.txt"

  It is ready.
  --b--

  """

test "earlier messages are counted once, and their objections and notes go" with scenarios {
  mails = [
    record(1, dee, [], names, "Names", march(2)),
    record(1, dee, [], names, "Names", march(2)),
    with_attachment,
    record(4, ann, [], timer, "Last call", march(5)),
    record(5, bob, [4], "We'll make it 30 seconds.", "Re: Last call", march(6)),
  ]
  with_tool(() => {
    report = """
      1 objection in 2 messages: 0 unanswered, 1 answered, 0 withdrawn.
      Since 2026-03-04, leaving out 2 earlier messages.

      == UNANSWERED ==

      None.

      == TO CHECK BY HAND ==

      None.

      == COURSE OF EACH OBJECTION ==

      O1  answered
        M1  2026-03-05  Ann Lee <ann@example.org>  raised it
          | [OBJECTION] The retry timer is far too short for a satellite link.
        M2  2026-03-06  Bob Roy <bob@example.org>  answered it
          | We'll make it 30 seconds.

      == THREADS ==

      Last call
        M1  2026-03-05  Ann Lee <ann@example.org>  <4@x>
          M2  2026-03-06  Bob Roy <bob@example.org>  <5@x>  re M1

      """
    expect run_on(mails, "--since 2026-03-04") == CommandResult { stdout: report }
  })
}

test "the period begins at midnight in UTC, and undated mail stays in" with scenarios {
  mails = [
    record(1, dee, [], names, "Names", "Wed, 04 Mar 2026 00:59:59 +0100"),
    record(2, ann, [], timer, "Timer", "Wed, 04 Mar 2026 00:00:00 +0000"),
    record(3, cy, [], cipher, "Cipher", "Tue, 03 Mar 2026 23:30:00 -0500"),
    record(4, bob, [], "It is ready.", "My view", "soon"),
  ]
  with_tool(() => {
    report = """
      2 objections in 3 messages: 2 unanswered, 0 answered, 0 withdrawn.
      Since 2026-03-04, leaving out 1 earlier message.

      == UNANSWERED ==

      O1  M1  2026-03-04  Ann Lee <ann@example.org>
          | [OBJECTION] The retry timer is far too short for a satellite link.

      O2  M2  2026-03-04  Cy Tanaka <cy@example.org>
          | [OBJECTION] Nobody should use that cipher today, as it is broken.

      == TO CHECK BY HAND ==

      M3  undated  Bob Roy <bob@example.org>
        It has no date that can be read.

      == COURSE OF EACH OBJECTION ==

      O1  unanswered
        M1  2026-03-04  Ann Lee <ann@example.org>  raised it
          | [OBJECTION] The retry timer is far too short for a satellite link.

      O2  unanswered
        M2  2026-03-04  Cy Tanaka <cy@example.org>  raised it
          | [OBJECTION] Nobody should use that cipher today, as it is broken.

      == THREADS ==

      Timer
        M1  2026-03-04  Ann Lee <ann@example.org>  <2@x>

      Cipher
        M2  2026-03-04  Cy Tanaka <cy@example.org>  <3@x>

      My view
        M3  undated  Bob Roy <bob@example.org>  <4@x>

      """
    expect run_on(mails, "--since 2026-03-04") == CommandResult { stdout: report }
  })
}

test "an earlier parent is missing, and an earlier draft is kept" with scenarios {
  privacy = "[OBJECTION] Section 2 lets anyone track a widget by its serial number."
  mails = [
    record(1, dee, [], "The last call opens on 4 March.", "Last call", march(2)),
    record(4, ann, [1], privacy, "Re: Last call", march(5)),
    record(5, cy, [1], "It is ready.", "Re: Last call", march(6)),
  ]
  draft = "1.  Timers\n\n   A client retries after one second.\n\n2.  Privacy\n\n   A widget sends"
  with_tool(() => {
    write_file(
      "d/drafts.csv",
      "draft,published,file\ndraft-w-02,2026-02-20,02.txt\ndraft-w-03,2026-03-10,03.txt\n",
    )
    write_file("d/02.txt", "{draft} its serial number.\n")
    write_file("d/03.txt", "{draft} a hash of its serial number.\n")
    report = """
      1 objection in 2 messages: 1 unanswered, 0 answered, 0 withdrawn.
      Since 2026-03-04, leaving out 1 earlier message.

      == UNANSWERED ==

      O1  M1  2026-03-05  Ann Lee <ann@example.org>
          | [OBJECTION] Section 2 lets anyone track a widget by its serial number.
        It's against draft-w-02.
        Section 2 changed in draft-w-03 (2026-03-10).

      == RAISED AGAINST TEXT THAT HAS SINCE CHANGED ==

      O1  unanswered
        It's against draft-w-02.
        Section 2 changed in draft-w-03 (2026-03-10).

      == RAISED AGAINST TEXT THAT MAY HAVE CHANGED ==

      None.

      == TO CHECK BY HAND ==

      None.

      == COURSE OF EACH OBJECTION ==

      O1  unanswered
        M1  2026-03-05  Ann Lee <ann@example.org>  raised it
          | [OBJECTION] Section 2 lets anyone track a widget by its serial number.
        It's against draft-w-02.
        Section 2 changed in draft-w-03 (2026-03-10).

      == THREADS ==

      Re: Last call
        missing <1@x>
          M1  2026-03-05  Ann Lee <ann@example.org>  <4@x>  re <1@x>
          M2  2026-03-06  Cy Tanaka <cy@example.org>  <5@x>  re <1@x>

      """
    expect run_on(mails, "--since 2026-03-04 --drafts d") == CommandResult { stdout: report }
  })
}

test "the report is printed even if no mail remains" with scenarios {
  mails = [
    record(1, dee, [], names, "Names", march(2)),
    record(2, ann, [], timer, "Last call", march(3)),
  ]
  with_tool(() => {
    report = """
      0 objections in 0 messages: 0 unanswered, 0 answered, 0 withdrawn.
      Since 2026-04-01, leaving out 2 earlier messages.

      == UNANSWERED ==

      None.

      == TO CHECK BY HAND ==

      None.

      == COURSE OF EACH OBJECTION ==

      None.

      == THREADS ==

      None.

      """
    expect run_on(mails, "--since 2026-04-01") == CommandResult { stdout: report }
  })
}

test "a ruling applies to the remaining mail, and can't name an earlier message" with scenarios {
  mails = [
    record(1, dee, [], names, "Names", march(2)),
    record(4, ann, [], "{timer}\n\n{cipher}", "Last call", march(5)),
    record(5, bob, [4], "Most of this is fixed in the next draft.", "Re: Last call", march(6)),
  ]
  options = "--since 2026-03-04 --rulings rulings.txt"
  with_tool(() => {
    write_file("rulings.txt", `<4@x> "cipher" is answered by <5@x>`)
    report = """
      2 objections in 2 messages: 1 unanswered, 1 answered, 0 withdrawn.
      Since 2026-03-04, leaving out 1 earlier message.

      == UNANSWERED ==

      O1  M1  2026-03-05  Ann Lee <ann@example.org>
          | [OBJECTION] The retry timer is far too short for a satellite link.
        There may be an answer in M2.

      == RULINGS ==

      O2 is answered by M2

      == TO CHECK BY HAND ==

      None.

      == COURSE OF EACH OBJECTION ==

      O1  unanswered
        M1  2026-03-05  Ann Lee <ann@example.org>  raised it
          | [OBJECTION] The retry timer is far too short for a satellite link.
        M2  2026-03-06  Bob Roy <bob@example.org>  may have answered it
          | Most of this is fixed in the next draft.

      O2  answered
        M1  2026-03-05  Ann Lee <ann@example.org>  raised it
          | [OBJECTION] Nobody should use that cipher today, as it is broken.
        M2  2026-03-06  Bob Roy <bob@example.org>  answered it, by ruling
          | Most of this is fixed in the next draft.

      == THREADS ==

      Last call
        M1  2026-03-05  Ann Lee <ann@example.org>  <4@x>
          M2  2026-03-06  Bob Roy <bob@example.org>  <5@x>  re M1

      """
    expect run_on(mails, options) == CommandResult { stdout: report }

    write_file("rulings.txt", "<1@x> is checked\n")
    expect run_on(mails, options) == CommandResult {
      exit_code: 2,
      stderr: "objections: rulings.txt: line 1: no message has the id <1@x>\n",
    }
  })
}

test "the period's line is there even if nothing is left out" with scenarios {
  mails = [record(1, dee, [], names, "Names", march(2))]
  since = each("2026-03-02", "2024-02-29", "0000-01-01")
  with_tool(() => {
    expect run_on(mails, "--since {since}").stdout == run_on(mails, "").stdout
      .replace("withdrawn.\n", "withdrawn.\nSince {since}, leaving out 0 earlier messages.\n")
  })
}

test "a date that isn't a real day in the right form stops the run" with scenarios {
  date = each(
    "2026-02-30",
    "2026-02-29",
    "2026-13-01",
    "2026-3-4",
    "20260304",
    "04/03/2026",
    "2026-03-04T00:00:00Z",
    "",
  )
  with_tool(() => {
    run = run_on([record(1, dee, [], names, "Names", march(2))], "--since={date}")
    expect run.exit_code == 2 and run.stdout == "" and run.stderr.contains("--since")
  })
}

test "an objection that's made again in the period is unanswered, whatever became of the first"
    with scenarios {
  mails = [
    record(1, ann, [], timer, "Timer", march(1)),
    record(2, bob, [1], "We'll make it 30 seconds.", "Re: Timer", march(2)),
    record(3, ann, [], timer, "Last call", march(5)),
  ]
  with_tool(() => {
    expect run_on(mails, "--since 2026-03-04").stdout
      .starts_with("1 objection in 1 message: 1 unanswered")
  })
}

test "an earlier objection is only repeated by anybody else, or below an attribution"
    with scenarios {
  (sender, lead) = each((Member.cy, ""), (Member.ann, "Ann Lee wrote:\n"))
  mails = [
    record(1, ann, [], timer, "Timer", march(1)),
    record(3, sender.mailbox(), [], "{lead}{timer}", "Last call", march(5)),
  ]
  with_tool(() => {
    report = run_on(mails, "--since 2026-03-04").stdout
    expect report.starts_with("0 objections in 1 message") and report.count("    | {timer}") == 1
  })
}

test "words that could mean an earlier objection or its renewal go to the renewal" with scenarios {
  labeled = timer.replace("]", " 1]")
  (sender, text, counts) = each<(Member, Text, Text)>(
    (:ann, "[WITHDRAW 1]", "0 unanswered, 0 answered, 1 withdrawn"),
    (:ann, "> {labeled}\n\n[WITHDRAW]", "0 unanswered, 0 answered, 1 withdrawn"),
    (:ann, "{labeled}\n\n[WITHDRAW]", "0 unanswered, 0 answered, 1 withdrawn"),
    (:bob, "> {labeled}\n\nFixed.", "0 unanswered, 1 answered, 0 withdrawn"),
    (:ann, labeled, "1 unanswered, 0 answered, 0 withdrawn"),
  )
  mails = [
    record(1, ann, [], labeled, "Timer", march(1)),
    record(2, ann, each<List<Int>>([], [1]), labeled, "Last call", march(5)),
    record(3, sender.mailbox(), each<List<Int>>([], [2]), text, "News", march(6)),
  ]
  with_tool(() => {
    expect run_on(mails, "--since 2026-03-04").stdout
      .starts_with("1 objection in 2 messages: {counts}.")
  })
}

test "a ruling that confirms a renewal leaves it one" with scenarios {
  mails = [
    record(1, ann, [], timer, "Timer", march(1)),
    record(2, ann, [], timer, "Last call", march(5)),
    record(3, bob, [], "> {timer}\n\nFixed.", "News", march(6)),
  ]
  with_tool(() => {
    write_file("rulings.txt", `<2@x> "timer" is an objection`)
    expect run_on(mails, "--since 2026-03-04 --rulings rulings.txt").stdout
      .starts_with("1 objection in 2 messages: 0 unanswered, 1 answered")
  })
}

test "a reply to the earlier objection itself leaves its renewal open" with scenarios {
  (sender, words) = each((Member.bob, "Fixed."), (Member.ann, "[WITHDRAW]"))
  mails = [
    record(1, ann, [], timer, "Timer", march(1)),
    record(2, ann, [], timer, "Last call", march(5)),
    record(3, sender.mailbox(), [1], each("", "> {timer}\n\n") + words, "Re: Timer", march(6)),
  ]
  with_tool(() => {
    expect run_on(mails, "--since 2026-03-04").stdout
      .starts_with("1 objection in 2 messages: 1 unanswered")
  })
}

test "earlier mail changes no name, and no ruling can use its ids or addresses" with scenarios {
  mails = [
    record(1, dee, [], names, "Names", march(1)),
    record(2, dee, [], "Hello.", "Hello", march(2)),
    record(2, ann, [], timer, "Timer", march(5)),
    record(3, cy, [1], cipher, "Re: Names", "soon"),
  ]
  options = "--since 2026-03-04 --rulings rulings.txt"
  with_tool(() => {
    write_file("rulings.txt", "<2@x> \"timer\" is an objection\n<3@x> is checked")
    expect run_on(mails, options).stdout.contains("O1 is an objection\n\nM2 is checked\n")
    write_file("rulings.txt", "<ann@example.org> is the same person as <dee@example.org>")
    expect run_on(mails, options).stderr
      .contains("no message is shown as sent by <dee@example.org>")
  })
}

test "words about an earlier objection neither raise it nor settle one in the period"
    with scenarios {
  (sender, words) = each((Member.bob, "We'll make it 30 seconds."), (Member.ann, "[WITHDRAW]"))
  mails = [
    record(1, ann, [], timer, "[OBJECTION] Timer", march(2)),
    record(2, ann, [1], cipher, "Re: [OBJECTION] Timer", march(5)),
    record(
      3,
      sender.mailbox(),
      each([1], [1, 2]),
      "> {timer}\n\n{words}",
      "Re: [OBJECTION] Timer",
      march(6),
    ),
  ]
  with_tool(() => {
    report = run_on(mails, "--since 2026-03-04").stdout
    expect report.starts_with("1 objection in 2 messages: 1 unanswered")
    expect report.contains("This quotes an objection whose own message wasn't found.")
  })
}

test "a withdrawal of an earlier objection leaves the period's, with the same label"
    with scenarios {
  mails = [
    record(
      1,
      ann,
      [],
      "[OBJECTION 1] The retry timer is too short for satellite links.",
      "Timer",
      march(2),
    ),
    record(3, ann, [], "[OBJECTION 1] Names must allow Unicode in every field.", "Names", march(4)),
    record(4, ann, [1], "[WITHDRAW 1]", "Re: Timer", march(5)),
  ]
  with_tool(() => {
    report = """
      1 objection in 2 messages: 1 unanswered, 0 answered, 0 withdrawn.
      Since 2026-03-04, leaving out 1 earlier message.

      == UNANSWERED ==

      O1  M1  2026-03-04  Ann Lee <ann@example.org>
          | [OBJECTION 1] Names must allow Unicode in every field.

      == TO CHECK BY HAND ==

      None.

      == COURSE OF EACH OBJECTION ==

      O1  unanswered
        M1  2026-03-04  Ann Lee <ann@example.org>  raised it
          | [OBJECTION 1] Names must allow Unicode in every field.

      == THREADS ==

      Names
        M1  2026-03-04  Ann Lee <ann@example.org>  <3@x>

      Re: Timer
        missing <1@x>
          M2  2026-03-05  Ann Lee <ann@example.org>  <4@x>  re <1@x>

      """
    expect run_on(mails, "--since 2026-03-04") == CommandResult { stdout: report }
  })
}

test "only its author raises an earlier objection again, and not by quoting it" with scenarios {
  short = "[OBJECTION] The retry timer is too short for satellite links."
  broken = "[OBJECTION] The cipher list allows a broken algorithm."
  mails = [
    record(0, dee, [], "Names must allow Unicode.", "[OBJECTION] Names", march(1)),
    record(1, ann, [], short, "Timer", march(2)),
    record(2, cy, [], broken, "Cipher", march(3)),
    record(3, dee, [], "From before the last call:\n\n{short}", "Summary", march(4)),
    record(4, bob, [0], "They now do.", "[OBJECTION] Names", march(5)),
    record(5, cy, [], broken, "My review", march(6)),
    record(6, dee, [1], "> {short}\n\nThis still matters.", "Re: Timer", march(7)),
  ]
  with_tool(() => {
    report = """
      1 objection in 4 messages: 1 unanswered, 0 answered, 0 withdrawn.
      Since 2026-03-04, leaving out 3 earlier messages.

      == UNANSWERED ==

      O1  M3  2026-03-06  Cy Tanaka <cy@example.org>
          | [OBJECTION] The cipher list allows a broken algorithm.

      == TO CHECK BY HAND ==

      M1  2026-03-04  Dee Okafor <dee@example.org>
        This repeats an earlier objection, so it was taken as a quotation.
          | [OBJECTION] The retry timer is too short for satellite links.

      M4  2026-03-07  Dee Okafor <dee@example.org>
        This quotes an objection whose own message wasn't found. It isn't counted.
          | [OBJECTION] The retry timer is too short for satellite links.

      == COURSE OF EACH OBJECTION ==

      O1  unanswered
        M3  2026-03-06  Cy Tanaka <cy@example.org>  raised it
          | [OBJECTION] The cipher list allows a broken algorithm.

      == THREADS ==

      Summary
        M1  2026-03-04  Dee Okafor <dee@example.org>  <3@x>

      [OBJECTION] Names
        missing <0@x>
          M2  2026-03-05  Bob Roy <bob@example.org>  <4@x>  re <0@x>

      My review
        M3  2026-03-06  Cy Tanaka <cy@example.org>  <5@x>

      Re: Timer
        missing <1@x>
          M4  2026-03-07  Dee Okafor <dee@example.org>  <6@x>  re <1@x>

      """
    expect run_on(mails, "--since 2026-03-04") == CommandResult { stdout: report }
  })
}

// Each of these times is next to the start of 4 March 2026, or far from it.
table When    | date: Str                    | is_earlier: Bool {
  long_before | "1 Jan 1970 00:00:00 +0000"  | true
  last_second | "3 Mar 2026 23:59:59 +0000"  | true
  in_the_east | "4 Mar 2026 13:59:59 +1400"  | true
  midnight    | "4 Mar 2026 00:00:00 +0000"  | false
  in_the_west | "3 Mar 2026 12:00:00 -1200"  | false
  far_ahead   | "31 Dec 9999 23:59:59 -1200" | false
  unreadable  | "soon"                       | false
}

// A generated message, which raises an objection. It may answer its parent's, whatever their dates.
data Post { sender: Member, when: When, parent: u8?, is_answer: Bool, is_copied: Bool }
type Posts = List<Post> where it.size <= 6

fn objection(number: Int) -> Text { "[OBJECTION] Requirement {number} can't be met." }

fn Post.parent_of(self, number: Int) -> Int? {
  if number == 0 { none } else { Int(try @parent) % number }
}

fn Post.records(self, number: Int) -> List<Text> {
  var text = objection(number), replies_to = List<Int>()
  if @parent_of(number) is some(parent) {
    replies_to.push(parent)
    if @is_answer {
      text.add("\n\n> {objection(parent)}\n\nIt's met in draft {number}.")
    }
  }

  sent = record(number, @sender.mailbox(), replies_to, text, "Last call", @when.date)
  List.filled(if @is_copied { 2 } else { 1 }, sent)
}

fn archive_of(posts: [Post], is_cut: Bool) -> List<Text> {
  var records = List<Text>()
  for number, post in posts {
    if not (is_cut and post.when.is_earlier) { records += post.records(number) }
  }

  records
}

// A course is in the order of the whole archive, in which an undated reply may come elsewhere.
// That order also says who had the last word.
fn with_courses_sorted(report: Str) -> List<Text> {
  report.replace(", but its author had the last word", "").split_text("\n\n").map(entry => {
    lines = entry.lines()
    (if entry.contains("raised it") { lines.sorted() } else { lines }).join("\n")
  })
}

test "without pastes or withdrawals, the report is that of files cut by hand" (posts: Posts)
    with scenarios {
  count = posts.count(post => post.when.is_earlier)
  line = "Since 2026-03-04, leaving out {count} earlier message{if count == 1 { "" } else { "s" }}."
  with_tool(() => {
    by_hand = run_on(archive_of(posts, is_cut: true), "").stdout
    run = run_on(archive_of(posts, is_cut: false).reversed(), "--since 2026-03-04")
    expect run == CommandResult { stdout: run.stdout }
    expect with_courses_sorted(run.stdout)
      == with_courses_sorted(by_hand.replace("withdrawn.\n", "withdrawn.\n{line}\n"))
  })
}

test "each of the period's messages appears once, and none of its open objections is missed" (
  posts: Posts,
) with scenarios {
  var answered = Set<Int>()
  for number, post in posts {
    parent = post.parent_of(number) else continue
    if post.is_answer and not post.when.is_earlier and post.sender != posts[parent].sender {
      answered.add(parent)
    }
  }

  with_tool(() => {
    report = run_on(archive_of(posts, is_cut: false), "--since 2026-03-04").stdout
    unanswered = report.cut_text("== TO CHECK BY HAND ==").0
    for number, post in posts {
      expect report.count("@example.org>  <{number}@x>") == if post.when.is_earlier { 0 } else { 1 }
      expect unanswered.contains(objection(number))
        == not (post.when.is_earlier or answered.has(number))
    }
  })
}

// A generated message, which does something about its parent. It may be earlier than that.
type Move = raise | raise_in_subject | reply | quote | paste | withdraw | withdraw_by_label
data Step { sender: Member, is_earlier: Bool, parent: u8?, move: Move, has_re: Bool }
type Steps = List<Step> where it.size <= 7

// Each message has a day of its own, and the earlier ones are in February.
fn debate_of(steps: [Step]) -> List<Text> {
  var records = List<Text>(), subjects = List<Text>(), raised = List<(Member, Text)>()
  for number, step in steps {
    parent = if number > 0 and step.parent is some(n) { Int(n) % number } else { none }
    prefix = if step.has_re { "Re: " } else { "" }
    subjects.push(
      if step.move is :raise_in_subject {
        "[OBJECTION] Clause {number}"
      } else {
        parent.map(above => "{prefix}{subjects[above]}") else "Topic {number}"
      }
    )

    // A paste may renew an earlier objection of the sender's own, as an earlier paste may have
    // been.
    others =
      raised.last_where(((author, _)) => author != step.sender and not step.is_earlier)?.1 else ""
    text = match step.move {
      :raise => "[OBJECTION 1] Requirement {number} can't be met."
      :raise_in_subject => "Clause {number} can't stay."
      :reply => "That was settled in draft {number}."
      :quote => "> {raised.last()?.1 else ""}\n\nThat was measured in test {number}."
      :paste => "{others}"
      :withdraw => "[WITHDRAW]"
      :withdraw_by_label => "[WITHDRAW 1]"
    }

    if step.move is :raise { raised.push((step.sender, text)) }
    date = "{number + 1} {if step.is_earlier { "Feb" } else { "Mar" }} 2026 09:00 +0000"
    replies_to: List<Int> = if parent is some(above) { [above] } else { [] }
    records.push(record(number, step.sender.mailbox(), replies_to, text, subjects[number], date))
  }

  records
}

// Returns what a section says of March's messages, entry by entry, without names or statuses.
fn entries_for_march(report: Str, title: Str) -> List<Text> {
  var entries = List<Text>()
  for entry in section_of(report, title).split_text("\n\n") {
    if not (entry.cut_text("  2026-").1 else "").starts_with("03") { continue }
    var kept = "", is_kept = false
    for line in entry.lines() {
      (_, dated) = line.cut_text("  2026-")
      if dated is some(rest) { is_kept = rest.starts_with("03") }
      if is_kept { kept.add("{dated else line}\n") }
    }

    entries.push(kept)
  }

  entries.sorted()
}

test "the period's objections, courses and notes are as without the option" (steps: Steps)
    with scenarios {
  with_tool(() => {
    whole = run_on(debate_of(steps), "").stdout
    period = run_on(debate_of(steps), "--since 2026-03-01").stdout
    expect not period.contains("2026-02-")
    expect entries_for_march(period, "COURSE OF EACH OBJECTION")
      == entries_for_march(whole, "COURSE OF EACH OBJECTION")
    expect entries_for_march(period, "TO CHECK BY HAND")
        .filter(note => not note.contains("This quotes an objection"))
      == entries_for_march(whole, "TO CHECK BY HAND")
        .filter(note => not note.contains("This quotes an objection"))
  })
}
