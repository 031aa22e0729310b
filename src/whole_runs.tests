// Whole runs of the real main, each with its exact report.
import server/scenarios { CommandResult, run_command, write_file }
import ./main
import ./samples { Footer, ann, bob, cy, dee, march, mbox_of, pat, record }

const retry = "[OBJECTION] The retry timer is too short for satellite links."
const any_names = "[OBJECTION] Names must allow Unicode in every field."
const broken = "[OBJECTION] The cipher list allows a broken algorithm."
const footer = Footer.groups_io.text

test "flawed records and a tag inside a sentence are listed to check by hand" with scenarios {
  records: List<Text> = [
    record(1, ann, [], retry, "Last call", march(2)),
    "Message-ID: <2@x>\nReferences: <1@x>\nDate: Tue, 03 Mar 2026 09:00:00 +0000\nSubject: Re: Last call\n\n"
      + "It was doubled.",
    "From: Cy Tanaka <cy@example.org>\nDate: Wed, 04 Mar 2026 09:00:00 +0000\nSubject: My view\n\n"
      + "I may send an [OBJECTION] on Friday.",
    record(4, dee, [4], "It is ready.", "Ready", march(5)),
    record(1, pat, [], "Two days are left.", "Reminder", march(6)),
  ]
  report = """
    1 objection in 5 messages: 1 unanswered, 0 answered, 0 withdrawn.

    == UNANSWERED ==

    O1  M1  2026-03-02  Ann Lee <ann@example.org>
        | [OBJECTION] The retry timer is too short for satellite links.
      There may be an answer in M2.

    == TO CHECK BY HAND ==

    M2  2026-03-03  an unknown sender
      It has no sender, so it can't answer or withdraw anything.

    M3  2026-03-04  Cy Tanaka <cy@example.org>
      This has a tag inside a sentence, which wasn't counted.
        | I may send an [OBJECTION] on Friday.

    M4  2026-03-05  Dee Okafor <dee@example.org>
      Its references lead back to itself, so they were ignored.

    M5  2026-03-06  Pat Chair <pat@example.org>
      A different message has the same id, and replies were given to that one.

    == COURSE OF EACH OBJECTION ==

    O1  unanswered
      M1  2026-03-02  Ann Lee <ann@example.org>  raised it
        | [OBJECTION] The retry timer is too short for satellite links.
      M2  2026-03-03  an unknown sender  may have answered it
        | It was doubled.

    == THREADS ==

    Last call
      M1  2026-03-02  Ann Lee <ann@example.org>  <1@x>
        M2  2026-03-03  an unknown sender  <2@x>  re M1

    My view
      M3  2026-03-04  Cy Tanaka <cy@example.org>  (no id)

    Ready
      M4  2026-03-05  Dee Okafor <dee@example.org>  <4@x>

    Reminder
      M5  2026-03-06  Pat Chair <pat@example.org>  <1@x>

    """
  scenarios.run(main.main, autostart: false, () => {
    write_file("list.mbox", mbox_of(records))
    expect run_command("list.mbox") == CommandResult { stdout: report }
  })
}

test "each objection is put against its draft, or against none" with scenarios {
  records: List<Text> = [
    record(
      1,
      ann,
      [],
      "[OBJECTION] We don't need this draft.",
      "Need",
      "10 Feb 2026 09:00:00 +0000",
    ),
    record(2, bob, [], "[OBJECTION] I oppose \"sends its serial number\".", "Privacy", march(3)),
    record(3, cy, [], "[OBJECTION] The whole design is too loose.", "Design", march(4)),
    record(11, dee, [], "[OBJECTION] Section 1 is too hasty.", "Timers", march(12)),
  ]
  report = """
    4 objections in 4 messages: 4 unanswered, 0 answered, 0 withdrawn.

    == UNANSWERED ==

    O1  M1  2026-02-10  Ann Lee <ann@example.org>
        | [OBJECTION] We don't need this draft.
      No listed draft is known to have been out when it was raised.

    O2  M2  2026-03-03  Bob Roy <bob@example.org>
        | [OBJECTION] I oppose "sends its serial number".
      It's against draft-w-02.
      The text at "sends its serial number" changed in draft-w-03 (2026-03-10).

    O3  M3  2026-03-04  Cy Tanaka <cy@example.org>
        | [OBJECTION] The whole design is too loose.
      It's against draft-w-02, and couldn't be compared with draft-w-03 (2026-03-10).

    O4  M4  2026-03-12  Dee Okafor <dee@example.org>
        | [OBJECTION] Section 1 is too hasty.
      It's against draft-w-03, the latest draft.

    == RAISED AGAINST TEXT THAT HAS SINCE CHANGED ==

    O2  unanswered
      It's against draft-w-02.
      The text at "sends its serial number" changed in draft-w-03 (2026-03-10).

    == RAISED AGAINST TEXT THAT MAY HAVE CHANGED ==

    O1  unanswered
      No listed draft is known to have been out when it was raised.

    O3  unanswered
      It's against draft-w-02, and couldn't be compared with draft-w-03 (2026-03-10).

    == TO CHECK BY HAND ==

    None.

    == COURSE OF EACH OBJECTION ==

    O1  unanswered
      M1  2026-02-10  Ann Lee <ann@example.org>  raised it
        | [OBJECTION] We don't need this draft.
      No listed draft is known to have been out when it was raised.

    O2  unanswered
      M2  2026-03-03  Bob Roy <bob@example.org>  raised it
        | [OBJECTION] I oppose "sends its serial number".
      It's against draft-w-02.
      The text at "sends its serial number" changed in draft-w-03 (2026-03-10).

    O3  unanswered
      M3  2026-03-04  Cy Tanaka <cy@example.org>  raised it
        | [OBJECTION] The whole design is too loose.
      It's against draft-w-02, and couldn't be compared with draft-w-03 (2026-03-10).

    O4  unanswered
      M4  2026-03-12  Dee Okafor <dee@example.org>  raised it
        | [OBJECTION] Section 1 is too hasty.
      It's against draft-w-03, the latest draft.

    == THREADS ==

    Need
      M1  2026-02-10  Ann Lee <ann@example.org>  <1@x>

    Privacy
      M2  2026-03-03  Bob Roy <bob@example.org>  <2@x>

    Design
      M3  2026-03-04  Cy Tanaka <cy@example.org>  <3@x>

    Timers
      M4  2026-03-12  Dee Okafor <dee@example.org>  <11@x>

    """
  scenarios.run(main.main, autostart: false, () => {
    write_file("list.mbox", mbox_of(records))
    write_file(
      "d/drafts.csv",
      "draft,published,file\ndraft-w-03,2026-03-10,03.txt\ndraft-w-02,2026-02-20,02.txt\n",
    )
    write_file(
      "d/02.txt",
      "1.  Timers\n\n   A client retries after one second.\n\n2.  Privacy\n\n   A widget sends its serial number.\n",
    )
    write_file(
      "d/03.txt",
      "1.  Timers\n\n   A client retries after one second.\n\n2.  Privacy\n\n   A widget sends a random token.\n",
    )
    expect run_command("list.mbox --drafts d") == CommandResult { stdout: report }
  })
}

test "a copied header, HTML and a wrapped quotation each show which point is meant" with scenarios {
  records: List<Text> = [
    record(1, ann, [], "{retry}\n\n{any_names}", "Last call", march(2)),
    record(
      2,
      bob,
      [1],
      "Most of this is fixed.\n\nFrom: Ann Lee <ann@example.org>\nSent: Monday, March 2, 2026 9:00 AM\nTo: widgets\nSubject: Last call\n\n{retry}\n\n{any_names}",
      "Re: Last call",
      march(3),
    ),
    "MIME-Version: 1.0\nContent-Type: text/html\n" + record(
      3,
      cy,
      [1],
      "<blockquote><p>{any_names}</p></blockquote><p>They now do.</p>",
      "Re: Last call",
      march(4),
    ),
    record(
      4,
      dee,
      [1],
      "Ann> [OBJECTION] The retry timer is too short for\nsatellite links.\n\n+1",
      "Re: Last call",
      march(5),
    ),
  ]
  report = """
    2 objections in 4 messages: 1 unanswered, 1 answered, 0 withdrawn.

    == UNANSWERED ==

    O1  M1  2026-03-02  Ann Lee <ann@example.org>
        | [OBJECTION] The retry timer is too short for satellite links.
      There may be an answer in M2.

    == TO CHECK BY HAND ==

    None.

    == COURSE OF EACH OBJECTION ==

    O1  unanswered
      M1  2026-03-02  Ann Lee <ann@example.org>  raised it
        | [OBJECTION] The retry timer is too short for satellite links.
      M2  2026-03-03  Bob Roy <bob@example.org>  may have answered it
        | Most of this is fixed.
      M3  2026-03-04  Cy Tanaka <cy@example.org>  replied to the email, but not to this point
      M4  2026-03-05  Dee Okafor <dee@example.org>  supported it
        | +1

    O2  answered
      M1  2026-03-02  Ann Lee <ann@example.org>  raised it
        | [OBJECTION] Names must allow Unicode in every field.
      M2  2026-03-03  Bob Roy <bob@example.org>  may have answered it
        | Most of this is fixed.
      M3  2026-03-04  Cy Tanaka <cy@example.org>  answered it
        | They now do.
      M4  2026-03-05  Dee Okafor <dee@example.org>  replied to the email, but not to this point

    == THREADS ==

    Last call
      M1  2026-03-02  Ann Lee <ann@example.org>  <1@x>
        M2  2026-03-03  Bob Roy <bob@example.org>  <2@x>  re M1
        M3  2026-03-04  Cy Tanaka <cy@example.org>  <3@x>  re M1
        M4  2026-03-05  Dee Okafor <dee@example.org>  <4@x>  re M1

    """
  scenarios.run(main.main, autostart: false, () => {
    write_file("list.mbox", mbox_of(records))
    expect run_command("list.mbox") == CommandResult { stdout: report }
  })
}

test "a folder of messages is read with the group's own tags" with scenarios {
  report = """
    2 objections in 3 messages: 0 unanswered, 1 answered, 1 withdrawn.

    == UNANSWERED ==

    None.

    == TO CHECK BY HAND ==

    None.

    == COURSE OF EACH OBJECTION ==

    O1  withdrawn
      M1  2026-03-02  Ann Lee <ann@example.org>  raised it
        | [DISCUSS timer] The timer is too short.
      M2  2026-03-03  Bob Roy <bob@example.org>  replied to the email, but not to this point
      M3  2026-03-04  Ann Lee <ann@example.org>  withdrew it
        | [CLEARED timer] Fine now.

    O2  answered
      M1  2026-03-02  Ann Lee <ann@example.org>  raised it
        | DISCUSS: Names must allow Unicode.
      M2  2026-03-03  Bob Roy <bob@example.org>  answered it
        | They now do.

    == THREADS ==

    Last call
      M1  2026-03-02  Ann Lee <ann@example.org>  <1@x>

    Names (was: Last call) (split from M1)
      M2  2026-03-03  Bob Roy <bob@example.org>  <2@x>  re M1
        M3  2026-03-04  Ann Lee <ann@example.org>  <3@x>  re M2

    """
  scenarios.run(main.main, autostart: false, () => {
    write_file(
      "mail/c.eml",
      record(
        1,
        ann,
        [],
        "[DISCUSS timer] The timer is too short.\n\nDISCUSS: Names must allow Unicode.\n\n{broken}",
        "Last call",
        march(2),
      ),
    )
    write_file(
      "mail/b.eml",
      record(
        2,
        bob,
        [1],
        "> DISCUSS: Names must allow Unicode.\n\nThey now do.",
        "Names (was: Last call)",
        march(3),
      ),
    )
    write_file(
      "mail/a.eml",
      record(3, ann, [1, 2], "[CLEARED timer] Fine now.", "Re: Names (was: Last call)", march(4)),
    )
    write_file("mail/.index", "This isn't mail.\n")
    expect run_command("mail --objection-tag DISCUSS --withdrawal-tag CLEARED")
      == CommandResult { stdout: report }
  })
}

test "an objection that's made again in the period isn't reached through the earlier one's thread"
    with scenarios {
  records: List<Text> = [
    record(1, ann, [], retry, "Timer", march(2)),
    record(2, cy, [], broken, "Cipher", march(3)),
    record(3, ann, [], retry, "My review", march(4)),
    record(4, cy, [], broken, "Still broken", march(5)),
    record(5, bob, [1], "It was doubled.", "Re: Timer", march(6)),
    record(6, dee, [], "> {broken}\n\nWe'll drop it.", "The next draft", march(7)),
    record(7, bob, [], retry, "Summary", march(8)),
  ]
  report = """
    2 objections in 5 messages: 1 unanswered, 1 answered, 0 withdrawn.
    Since 2026-03-04, leaving out 2 earlier messages.

    == UNANSWERED ==

    O1  M1  2026-03-04  Ann Lee <ann@example.org>
        | [OBJECTION] The retry timer is too short for satellite links.

    == TO CHECK BY HAND ==

    M5  2026-03-08  Bob Roy <bob@example.org>
      This repeats an earlier objection, so it was taken as a quotation.
        | [OBJECTION] The retry timer is too short for satellite links.

    == COURSE OF EACH OBJECTION ==

    O1  unanswered
      M1  2026-03-04  Ann Lee <ann@example.org>  raised it
        | [OBJECTION] The retry timer is too short for satellite links.

    O2  answered
      M2  2026-03-05  Cy Tanaka <cy@example.org>  raised it
        | [OBJECTION] The cipher list allows a broken algorithm.
      M4  2026-03-07  Dee Okafor <dee@example.org>  answered it
        | We'll drop it.

    == THREADS ==

    My review
      M1  2026-03-04  Ann Lee <ann@example.org>  <3@x>

    Still broken
      M2  2026-03-05  Cy Tanaka <cy@example.org>  <4@x>

    Re: Timer
      missing <1@x>
        M3  2026-03-06  Bob Roy <bob@example.org>  <5@x>  re <1@x>

    The next draft
      M4  2026-03-07  Dee Okafor <dee@example.org>  <6@x>

    Summary
      M5  2026-03-08  Bob Roy <bob@example.org>  <7@x>

    """
  scenarios.run(main.main, autostart: false, () => {
    write_file("list.mbox", mbox_of(records))
    expect run_command("list.mbox --since 2026-03-04") == CommandResult { stdout: report }
  })
}

test "a ruled objection can be repeated, and a ruling confirms a tagged email" with scenarios {
  records: List<Text> = [
    record(1, ann, [], "Hi all,\n\nNames must allow Unicode.\n\nAnn", "Last call", march(2)),
    record(2, bob, [], "1. [OBJECTION] Names must allow Unicode.", "Summary", march(3)),
    record(3, cy, [], "Hi all,\n\nThe timer is too short.\n\nCy", "[OBJECTION] Timer", march(4)),
    record(4, dee, [3], "It was doubled.", "Re: [OBJECTION] Timer", march(5)),
  ]
  report = """
    2 objections in 4 messages: 1 unanswered, 1 answered, 0 withdrawn.

    == UNANSWERED ==

    O1  M1  2026-03-02  Ann Lee <ann@example.org>
        | Names must allow Unicode.

    == RULINGS ==

    O1 is an objection

    O2 is an objection

    == TO CHECK BY HAND ==

    M2  2026-03-03  Bob Roy <bob@example.org>
      This repeats an earlier objection, so it was taken as a quotation.
        | 1. [OBJECTION] Names must allow Unicode.

    == COURSE OF EACH OBJECTION ==

    O1  unanswered
      M1  2026-03-02  Ann Lee <ann@example.org>  raised it, by ruling
        | Names must allow Unicode.

    O2  answered
      M3  2026-03-04  Cy Tanaka <cy@example.org>  raised it, by ruling
        | [OBJECTION] Timer The timer is too short.
      M4  2026-03-05  Dee Okafor <dee@example.org>  answered it
        | It was doubled.

    == THREADS ==

    Last call
      M1  2026-03-02  Ann Lee <ann@example.org>  <1@x>

    Summary
      M2  2026-03-03  Bob Roy <bob@example.org>  <2@x>

    [OBJECTION] Timer
      M3  2026-03-04  Cy Tanaka <cy@example.org>  <3@x>
        M4  2026-03-05  Dee Okafor <dee@example.org>  <4@x>  re M3

    """
  scenarios.run(main.main, autostart: false, () => {
    write_file("list.mbox", mbox_of(records))
    write_file(
      "rulings.txt",
      "<1@x> \"Unicode\" is an objection\n<3@x> \"too short\" is an objection\n",
    )
    expect run_command("list.mbox --rulings rulings.txt") == CommandResult { stdout: report }
  })
}

test "a footer is a sign-off, and a rule alone isn't" with scenarios {
  records: List<Text> = [
    record(1, ann, [], "{retry}\n{footer}", "Last call", march(2)),
    record(2, bob, [1], "> {retry}\n\n{footer}", "Re: Last call", march(3)),
    record(3, cy, [], "Comments\n------------\n{broken}\n\n{footer}", "Cipher", march(4)),
    record(
      4,
      dee,
      [1],
      "> {retry}\n\nRegards,\nDee\n\nP.S. The meeting is on Friday.\n\n{footer}",
      "Re: Last call",
      march(5),
    ),
  ]
  report = """
    2 objections in 4 messages: 2 unanswered, 0 answered, 0 withdrawn.

    == UNANSWERED ==

    O1  M1  2026-03-02  Ann Lee <ann@example.org>
        | [OBJECTION] The retry timer is too short for satellite links.
      There may be an answer in M4.

    O2  M3  2026-03-04  Cy Tanaka <cy@example.org>
        | [OBJECTION] The cipher list allows a broken algorithm.

    == TO CHECK BY HAND ==

    None.

    == COURSE OF EACH OBJECTION ==

    O1  unanswered
      M1  2026-03-02  Ann Lee <ann@example.org>  raised it
        | [OBJECTION] The retry timer is too short for satellite links.
      M2  2026-03-03  Bob Roy <bob@example.org>  replied to the email, but not to this point
      M4  2026-03-05  Dee Okafor <dee@example.org>  may have answered it
        | P.S. The meeting is on Friday.

    O2  unanswered
      M3  2026-03-04  Cy Tanaka <cy@example.org>  raised it
        | [OBJECTION] The cipher list allows a broken algorithm.

    == THREADS ==

    Last call
      M1  2026-03-02  Ann Lee <ann@example.org>  <1@x>
        M2  2026-03-03  Bob Roy <bob@example.org>  <2@x>  re M1
        M4  2026-03-05  Dee Okafor <dee@example.org>  <4@x>  re M1

    Cipher
      M3  2026-03-04  Cy Tanaka <cy@example.org>  <3@x>

    """
  scenarios.run(main.main, autostart: false, () => {
    write_file("list.mbox", mbox_of(records))
    expect run_command("list.mbox") == CommandResult { stdout: report }
  })
}

test "a tag can't be of both kinds" with scenarios {
  records: List<Text> = [record(1, ann, [], retry, "Last call", march(2))]
  scenarios.run(main.main, autostart: false, () => {
    write_file("list.mbox", mbox_of(records))
    run = run_command("list.mbox --objection-tag WITHDRAW")
    expect run.exit_code == 2 and run.stdout == "" and run.stderr.contains("both")
  })
}
