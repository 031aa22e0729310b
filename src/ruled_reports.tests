// Whole reports with rulings, for the chair's own cases.
import time
import ./draft_text
import ./drafts { Draft }
import ./sample_reports { ruled_report }
import ./samples { ann, bob, cipher, cy, dee, header, march, names, parsed, pat, record, timer }

const lee = "A. Lee <lee@home.example>"

const attached = """
  Content-Type: multipart/mixed; boundary="b"

  --b
  Content-Type: text/plain

  My review is attached.
  --b
  Content-Type: text/plain
  Content-Disposition: attachment; filename="review.txt"

  It is ready.
  --b--
  """

fn draft(name: Str, published: time.Date, sends: Str) -> Draft {
  text = "1.  Timers\n\n   A client retries after one second.\n\n2.  Privacy\n\n   A widget sends {sends}.\n"
  Draft { name, published, text: draft_text.parse(text) }
}

test "two objections are ruled answered, one from another thread" {
  mails = [
    record(
      1,
      ann,
      [],
      "[OBJECTION] The retry\ntimer is far too short for a satellite link.\n\n{cipher}\n\n{names}",
      "Last call",
      march(2),
    ),
    record(2, bob, [1], "Most of this is fixed in the next draft.", "Re: Last call", march(3)),
    record(3, bob, [], "Names may now have 32 bytes.", "The next draft", march(4)),
    record(4, ann, [1], "> {names}\n\nWe need at least 64.", "Re: Last call", march(5)),
  ].map(text => parsed(text))
  file = """
    # Last call

    <1@x> "sixteen bytes" is answered by <3@x>
    <1@x> "RETRY timer" is answered by <2@x> because it now says 30 seconds
    """
  expect ruled_report(mails, file) == """
    3 objections in 4 messages: 1 unanswered, 2 answered, 0 withdrawn.

    == UNANSWERED ==

    O2  M1  2026-03-02  Ann Lee <ann@example.org>
        | [OBJECTION] Nobody should use that cipher today, as it is broken.
      There may be an answer in M2.

    == RULINGS ==

    O3 is answered by M3

    O1 is answered by M2 because it now says 30 seconds

    == TO CHECK BY HAND ==

    None.

    == COURSE OF EACH OBJECTION ==

    O1  answered
      M1  2026-03-02  Ann Lee <ann@example.org>  raised it
        | [OBJECTION] The retry timer is far too short for a satellite link.
      M2  2026-03-03  Bob Roy <bob@example.org>  answered it, by ruling
        | Most of this is fixed in the next draft.

    O2  unanswered
      M1  2026-03-02  Ann Lee <ann@example.org>  raised it
        | [OBJECTION] Nobody should use that cipher today, as it is broken.
      M2  2026-03-03  Bob Roy <bob@example.org>  may have answered it
        | Most of this is fixed in the next draft.

    O3  answered, but its author had the last word
      M1  2026-03-02  Ann Lee <ann@example.org>  raised it
        | [OBJECTION] Sixteen bytes is too few for the names of our products.
      M2  2026-03-03  Bob Roy <bob@example.org>  may have answered it
        | Most of this is fixed in the next draft.
      M3  2026-03-04  Bob Roy <bob@example.org>  answered it, by ruling
      M4  2026-03-05  Ann Lee <ann@example.org>  followed it up
        | We need at least 64.

    == THREADS ==

    Last call
      M1  2026-03-02  Ann Lee <ann@example.org>  <1@x>
        M2  2026-03-03  Bob Roy <bob@example.org>  <2@x>  re M1
        M4  2026-03-05  Ann Lee <ann@example.org>  <4@x>  re M1

    The next draft
      M3  2026-03-04  Bob Roy <bob@example.org>  <3@x>

    """
}

test "nudges and a question are ruled out" {
  mails = [
    record(1, ann, [], timer, "Last call", march(2)),
    record(2, pat, [1], "> {timer}\n\nEditors, please respond to this.", "Re: Last call", march(3)),
    record(3, bob, [1], "> {timer}\n\nWhich satellites do you mean?", "Re: Last call", march(4)),
    record(4, cy, [], cipher, "Cipher", march(5)),
    record(5, pat, [4], "> {cipher}\n\nEditors, please respond to this.", "Re: Cipher", march(6)),
    record(6, bob, [4, 5], "We'll drop it.", "Re: Cipher", march(7)),
  ].map(text => parsed(text))
  file = """
    <1@x> "timer" is not answered by <2@x> because it only nudges
    <1@x> "timer" is not answered by <3@x>
    <4@x> "cipher" is not answered by <5@x>
    """
  expect ruled_report(mails, file) == """
    2 objections in 6 messages: 1 unanswered, 1 answered, 0 withdrawn.

    == UNANSWERED ==

    O1  M1  2026-03-02  Ann Lee <ann@example.org>
        | [OBJECTION] The retry timer is far too short for a satellite link.

    == RULINGS ==

    O1 is not answered by M2 because it only nudges

    O1 is not answered by M3

    O2 is not answered by M5

    == TO CHECK BY HAND ==

    None.

    == COURSE OF EACH OBJECTION ==

    O1  unanswered
      M1  2026-03-02  Ann Lee <ann@example.org>  raised it
        | [OBJECTION] The retry timer is far too short for a satellite link.
      M2  2026-03-03  Pat Chair <pat@example.org>  didn't answer it, by ruling
        | Editors, please respond to this.
      M3  2026-03-04  Bob Roy <bob@example.org>  didn't answer it, by ruling
        | Which satellites do you mean?

    O2  answered
      M4  2026-03-05  Cy Tanaka <cy@example.org>  raised it
        | [OBJECTION] Nobody should use that cipher today, as it is broken.
      M5  2026-03-06  Pat Chair <pat@example.org>  didn't answer it, by ruling
        | Editors, please respond to this.
      M6  2026-03-07  Bob Roy <bob@example.org>  answered it
        | We'll drop it.

    == THREADS ==

    Last call
      M1  2026-03-02  Ann Lee <ann@example.org>  <1@x>
        M2  2026-03-03  Pat Chair <pat@example.org>  <2@x>  re M1
        M3  2026-03-04  Bob Roy <bob@example.org>  <3@x>  re M1

    Cipher
      M4  2026-03-05  Cy Tanaka <cy@example.org>  <4@x>
        M5  2026-03-06  Pat Chair <pat@example.org>  <5@x>  re M4
          M6  2026-03-07  Bob Roy <bob@example.org>  <6@x>  re M5

    """
}

test "an untagged objection is ruled one, and compared with the drafts" {
  mails = [
    record(
      1,
      dee,
      [],
      "Section 2 lets anyone track a widget by its serial number.\n\nThe title page has a typo.",
      "Last call",
      march(2),
    ),
    record(2, ann, [], "[OBJECTION] Section 1 makes the timer too short.", "Timer", march(3)),
    record(3, cy, [1], "> The title page has a typo.\n\nFixed.", "Re: Last call", march(4)),
    record(
      4,
      bob,
      [1],
      "> Section 2 lets anyone track a widget by its serial number.\n\nWe'll hash it.",
      "Re: Last call",
      march(5),
    ),
  ].map(text => parsed(text))
  file = `<1@x> "serial number" is an objection`
  published = [
    draft("draft-w-02", time.Date { year: 2026, month: 2, day: 20 }, "its serial number"),
    draft("draft-w-03", time.Date { year: 2026, month: 3, day: 10 }, "a hash of its serial number"),
  ]
  expect ruled_report(mails, file, published) == """
    2 objections in 4 messages: 1 unanswered, 1 answered, 0 withdrawn.

    == UNANSWERED ==

    O2  M2  2026-03-03  Ann Lee <ann@example.org>
        | [OBJECTION] Section 1 makes the timer too short.
      It's against draft-w-02, and the text is the same in draft-w-03 (2026-03-10).

    == RAISED AGAINST TEXT THAT HAS SINCE CHANGED ==

    O1  answered
      It's against draft-w-02.
      Section 2 changed in draft-w-03 (2026-03-10).

    == RAISED AGAINST TEXT THAT MAY HAVE CHANGED ==

    None.

    == RULINGS ==

    O1 is an objection

    == TO CHECK BY HAND ==

    None.

    == COURSE OF EACH OBJECTION ==

    O1  answered
      M1  2026-03-02  Dee Okafor <dee@example.org>  raised it, by ruling
        | Section 2 lets anyone track a widget by its serial number.
      M3  2026-03-04  Cy Tanaka <cy@example.org>  may have answered it
        | Fixed.
      M4  2026-03-05  Bob Roy <bob@example.org>  answered it
        | We'll hash it.
      It's against draft-w-02.
      Section 2 changed in draft-w-03 (2026-03-10).

    O2  unanswered
      M2  2026-03-03  Ann Lee <ann@example.org>  raised it
        | [OBJECTION] Section 1 makes the timer too short.
      It's against draft-w-02, and the text is the same in draft-w-03 (2026-03-10).

    == THREADS ==

    Last call
      M1  2026-03-02  Dee Okafor <dee@example.org>  <1@x>
        M3  2026-03-04  Cy Tanaka <cy@example.org>  <3@x>  re M1
        M4  2026-03-05  Bob Roy <bob@example.org>  <4@x>  re M1

    Timer
      M2  2026-03-03  Ann Lee <ann@example.org>  <2@x>

    """
}

test "a repeat is ruled an objection, and an attachment is checked" {
  mails = [
    record(1, ann, [], "[OBJECTION] I object to publishing this draft.", "Last call", march(2)),
    record(
      2,
      bob,
      [],
      "[OBJECTION] I object to publishing this draft.\n\nIt has had too little review.",
      "My view",
      march(3),
    ),
    record(3, ann, [1], "[WITHDRAW]", "Re: Last call", march(4)),
    header(4, cy, [], "Review", march(5)) + attached,
    header(5, dee, [], "Comments", march(6)) + attached,
  ].map(text => parsed(text))
  file = """
    <4@x> is checked because it has no objection
    <2@x> "I object" is an objection
    """
  expect ruled_report(mails, file) == """
    2 objections in 5 messages: 1 unanswered, 0 answered, 1 withdrawn.

    == UNANSWERED ==

    O2  M2  2026-03-03  Bob Roy <bob@example.org>
        | [OBJECTION] I object to publishing this draft.

    == RULINGS ==

    M4 is checked because it has no objection
      It has a part that wasn't read, such as an attachment.

    O2 is an objection

    == TO CHECK BY HAND ==

    M5  2026-03-06  Dee Okafor <dee@example.org>
      It has a part that wasn't read, such as an attachment.

    == COURSE OF EACH OBJECTION ==

    O1  withdrawn
      M1  2026-03-02  Ann Lee <ann@example.org>  raised it
        | [OBJECTION] I object to publishing this draft.
      M3  2026-03-04  Ann Lee <ann@example.org>  withdrew it
        | [WITHDRAW]

    O2  unanswered
      M2  2026-03-03  Bob Roy <bob@example.org>  raised it, by ruling
        | [OBJECTION] I object to publishing this draft.

    == THREADS ==

    Last call
      M1  2026-03-02  Ann Lee <ann@example.org>  <1@x>
        M3  2026-03-04  Ann Lee <ann@example.org>  <3@x>  re M1

    My view
      M2  2026-03-03  Bob Roy <bob@example.org>  <2@x>

    Review
      M4  2026-03-05  Cy Tanaka <cy@example.org>  <4@x>

    Comments
      M5  2026-03-06  Dee Okafor <dee@example.org>  <5@x>

    """
}

test "three addresses are one person" {
  mails = [
    record(
      1,
      ann,
      [],
      "[OBJECTION timer] The retry timer is far too short for a satellite link.\n\n[OBJECTION cipher] Nobody should use that cipher today, as it is broken.",
      "Last call",
      march(2),
    ),
    record(
      2,
      lee,
      [1],
      "> [OBJECTION cipher] Nobody should use that cipher today, as it is broken.\n\nIt fails in our lab too.",
      "Re: Last call",
      march(3),
    ),
    record(3, "Ann Lee <ann@phone.example>", [1], "[WITHDRAW timer]", "Re: Last call", march(4)),
  ].map(text => parsed(text))
  file = """
    <ann@phone.example> is the same person as <lee@home.example>
    <ann@example.org> is the same person as <lee@home.example>
    """
  expect ruled_report(mails, file) == """
    2 objections in 3 messages: 1 unanswered, 0 answered, 1 withdrawn.

    == UNANSWERED ==

    O2  M1  2026-03-02  Ann Lee <ann@example.org>
        | [OBJECTION cipher] Nobody should use that cipher today, as it is broken.

    == RULINGS ==

    <ann@phone.example> is the same person as <lee@home.example>

    <ann@example.org> is the same person as <lee@home.example>

    == TO CHECK BY HAND ==

    None.

    == COURSE OF EACH OBJECTION ==

    O1  withdrawn
      M1  2026-03-02  Ann Lee <ann@example.org>  raised it
        | [OBJECTION timer] The retry timer is far too short for a satellite link.
      M3  2026-03-04  Ann Lee <ann@phone.example>  withdrew it
        | [WITHDRAW timer]

    O2  unanswered
      M1  2026-03-02  Ann Lee <ann@example.org>  raised it
        | [OBJECTION cipher] Nobody should use that cipher today, as it is broken.
      M2  2026-03-03  A. Lee <lee@home.example>  followed it up
        | It fails in our lab too.

    == THREADS ==

    Last call
      M1  2026-03-02  Ann Lee <ann@example.org>  <1@x>
        M2  2026-03-03  A. Lee <lee@home.example>  <2@x>  re M1
        M3  2026-03-04  Ann Lee <ann@phone.example>  <3@x>  re M1

    """
}

test "an answer from the author's other address is refused" {
  mails = [
    record(1, ann, [], cipher, "Last call", march(2)),
    record(2, lee, [1], "> {cipher}\n\nIt fails in our lab too.", "Re: Last call", march(3)),
  ].map(text => parsed(text))
  file = """
    <1@x> "cipher" is answered by <2@x>
    <lee@home.example> is the same person as <ann@example.org>
    """
  expect ruled_report(mails, file) == `1: an objection's author can't answer it`
}

test "a marked quotation is refused as an objection" {
  mails = [
    record(1, ann, [], timer, "Last call", march(2)),
    record(2, bob, [1], "> {timer}\n\n+1", "Re: Last call", march(3)),
  ].map(text => parsed(text))
  file = `<2@x> "retry timer" is an objection`
  expect ruled_report(mails, file) == `1: "retry timer" is in none of the sender's own paragraphs`
}

test "words that are in two objections are refused" {
  mails = [
    record(1, ann, [], "{timer}\n\n{names}", "Last call", march(2)),
    record(2, bob, [1], "Most of this is fixed in the next draft.", "Re: Last call", march(3)),
  ].map(text => parsed(text))
  file = `<1@x> "too" is answered by <2@x>`
  expect ruled_report(mails, file) == `1: "too" is in more than one of that message's objections`
}

test "a tagged email is listed until each of its paragraphs is ruled an objection" {
  mails = [
    record(
      1,
      ann,
      [],
      "The timer is too short for us.\n\nSection 2 lets anyone track a widget by its serial number.",
      "[OBJECTION] Timer",
      march(2),
    ),
    record(
      2,
      cy,
      [],
      "Hi all,\n\nThat cipher is broken.\n\nNames need more bytes.\n\nCy",
      "[OBJECTION] Two faults",
      march(3),
    ),
  ].map(text => parsed(text))
  file = """
    <1@x> "serial number" is an objection
    <2@x> "cipher" is an objection
    <2@x> "more bytes" is an objection
    """
  expect ruled_report(mails, file) == """
    3 objections in 2 messages: 3 unanswered, 0 answered, 0 withdrawn.

    == UNANSWERED ==

    O1  M1  2026-03-02  Ann Lee <ann@example.org>
        | Section 2 lets anyone track a widget by its serial number.

    O2  M2  2026-03-03  Cy Tanaka <cy@example.org>
        | That cipher is broken.

    O3  M2  2026-03-03  Cy Tanaka <cy@example.org>
        | Names need more bytes.

    == RULINGS ==

    O1 is an objection

    O2 is an objection

    O3 is an objection

    == TO CHECK BY HAND ==

    M1  2026-03-02  Ann Lee <ann@example.org>
      Its subject has a tag, but only the ruled paragraphs were counted.

    == COURSE OF EACH OBJECTION ==

    O1  unanswered
      M1  2026-03-02  Ann Lee <ann@example.org>  raised it, by ruling
        | Section 2 lets anyone track a widget by its serial number.

    O2  unanswered
      M2  2026-03-03  Cy Tanaka <cy@example.org>  raised it, by ruling
        | That cipher is broken.

    O3  unanswered
      M2  2026-03-03  Cy Tanaka <cy@example.org>  raised it, by ruling
        | Names need more bytes.

    == THREADS ==

    [OBJECTION] Timer
      M1  2026-03-02  Ann Lee <ann@example.org>  <1@x>

    [OBJECTION] Two faults
      M2  2026-03-03  Cy Tanaka <cy@example.org>  <2@x>

    """
}
