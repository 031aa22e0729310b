# Objections Across the Drafts

Reads a working group's mail, and tells the chair which objections never got an answer, which were
raised against text that has since changed, and what became of each. It restores the threads around
missing messages, and uses quotations to see which point each reply addresses.

    stet build
    tmp/main example/list.mbox --drafts example/drafts

That prints [example/report.txt](example/report.txt), where O1 is an objection and M1 a message.
Read its section "To check by hand" too. It has what the program wouldn't guess at, such as an
objection that survives only in a quotation.

**Read the answered objections too.** No rule can tell every answer from other words. A greeting, a
sign-off, a list's footer, thanks, "+1", agreement, a question and a line that introduces a quoted
objection aren't answers. But other words in reply to an objection count as one, such as a disclaimer
with no sign-off above it, a nudge, or support in unusual words. So does an out-of-office reply,
unless it's marked `Auto-Submitted: auto-replied`. Correct those with [rulings](#rulings).

The exit code is 0 after a report, 2 for bad input, and 3 if the report couldn't be written.

## What it reads
**Mail:** any number of mbox files, files of one message, or folders of those. They may overlap, and
a message that went to several lists appears once, if the footer that each added is a rule above words
such as "widgets mailing list" or "unsubscribe".

**Tags** begin a line or the subject. An objection without one isn't found, unless you rule it one.

| Write | To |
|-|-|
| `[OBJECTION] …` or `OBJECTION: …` | raise an objection, which is that paragraph. In the subject, it's the whole email |
| `[OBJECTION timer] …` | raise one with a label |
| `[WITHDRAW]` | withdraw the one that you quote or reply to, or else your only one further up the thread |
| `[WITHDRAW timer]` | withdraw one by its label |

For a group with other tags, pass `--objection-tag DISCUSS` or `--withdrawal-tag CLEARED`, as often
as you need.

**Lists** need no blank lines. The items after an objection are other points, and under a tagged subject
each item is a paragraph. A line begins an item if it begins with one of these, after any indentation:

| Kind | Such as |
|-|-|
| A bullet and a space | `-`, `*`, `+`, `•`, `·`, `◦`, `▪`, `‣`, `–`, `—` |
| A number that ends in `.` or `)`, perhaps with a letter before that and a space after | `1.`, `2)`, `(3)`, `3.1.`, `1a.`, `(1b)` |
| A letter or a Roman numeral below 100, with `.` or `)` and a space | `a.`, `B)`, `(c)`, `ii.`, `(iv)`, `IX.` |

The next item is of the same kind at the same indentation, or is indented less. Any other stays in the
item above. A bare number, such as `3.1` or `30`, begins an item only in a list where one like it has
an objection's tag after it.

**Drafts** are optional. `--drafts` names a folder that has a drafts.csv:

    draft,published,file
    draft-widgets-02,2026-02-20,widgets-02.txt
    draft-widgets-03,2026-03-09,widgets-03.txt

Each file is plain text or Markdown. The sections and passages that an objection cites are compared
with the later drafts. Without the `file` column, the report can only say that text may have changed.

[NOTES.md](NOTES.md) has the finer rules.

## Just the comment period
    tmp/main example/list.mbox --drafts example/drafts --since 2026-03-04

That leaves out the mail that was sent before that day, in UTC, and says so below the summary:

    1 objection in 4 messages: 1 unanswered, 0 answered, 0 withdrawn.
    Since 2026-03-04, leaving out 2 earlier messages.

Names begin at M1 and O1, an earlier message is "missing" where a later one refers to it, and a ruling
that names one stops the run. A message with no readable date stays in, and so does every draft.

The earlier mail still helps to read the rest, so give it the whole archive. The period's objections,
courses and notes are as they are without the option, except that:
- An earlier message never answers or withdraws one of them.
- An author who makes their own earlier objection again in the period, unquoted, raises it.
- A marked quotation of an earlier objection is listed to check by hand.

## Rulings
Write down what you decide, and each later report follows it:

    tmp/main example/list.mbox --drafts example/drafts --rulings example/rulings.txt

With [example/rulings.txt](example/rulings.txt), that prints
[example/ruled_report.txt](example/ruled_report.txt). Its section "RULINGS" has each ruling with
today's names, such as "O3 is answered by M5".

Each line is one ruling, and may end with `because` and a reason. Blank lines, and lines that begin
with `#`, are skipped. The order doesn't matter.

| Write | To |
|-|-|
| `<2@x> "retry timer" is answered by <5@x>` | count a reply, in any thread, as an answer |
| `<3@x> "an error" is not answered by <7@x>` | rule a reply out. Replies to that reply still count as they did |
| `<4@x> "serial number" is an objection` | raise a paragraph or a list's item of the sender's own, or an unmarked repeat, as if it had a tag |
| `<cy@home.example> is the same person as <cy@example.org>` | let each withdraw the other's objections, and never answer them |
| `<6@x> is checked` | move that message's notes from "To check by hand" to below the ruling |

Copy ids and addresses from the report's section "THREADS". The quoted words have to be in just one of
that message's objections, or to raise one, in just one of the sender's own paragraphs. Case and line
breaks don't count, but punctuation does.

If you rule on some paragraphs of an email that's tagged in its subject, only those count. It's then
listed to check by hand, until each of its points is in an objection or you rule that it's checked.

**Some messages can't be named:** one that's shown with "(no id)", one that's "missing", and any two
that have the same id, such as a message and a copy whose sender the list has rewritten. An unknown
sender can't be joined to anybody.

A ruling that can't be applied stops the run, with its line's number and what's wrong. That includes
an answer from the author, a namesake, an unknown sender or an automatic reply, and any ruling on a
reply that isn't read after the objection. Added mail can stop a ruling that used to work, if it reuses
the id or shows that the paragraph was a quotation.

Choose words that the message has just once, even counting what it pastes. Nothing is kept between
runs, so if added mail made one such paragraph a quotation, and the other no longer one, the ruling
would go to the other.

## Where the mail can't settle it
- **Repeats.** A second person who objects in the very same words can't be told from one who pastes
  them. It's taken as a quotation, and listed to check by hand. A paste that's reworded is raised as
  a new objection. So is one that's cut or added to, unless both have ten words or more, and that
  includes a short subject line without its email. A paste that leaves out the tag is read as the
  sender's own words.
- **A tag in the subject** doesn't say which paragraph is the objection. So a reply that quotes only
  some of them "may have answered", even if it picks the right one. A reply that quotes them all, or
  none, answers it, even if it only fixes a typo.
- **An inherited tag.** An objection's tag with no colon before it, as in `[OBJECTION] Re: Last call`, is
  inherited only through references, and never through a guess from the subject. So a reply without
  references, or whose references lead only to missing mail, may be raised as an objection. And an
  objection under its parent's own subject and tag isn't raised, but is read as a reply.
- **A longer subject,** such as `[OBJECTION] Timer - a fix` in reply to `[OBJECTION] Timer`, raises
  nothing, even if it was meant to. It's listed to check by hand. A subject that's reworded in any
  other way, with no "Re:", raises a new objection.
- **A label outside the brackets,** as in `[WITHDRAW] timer`, doesn't pick an objection. It only keeps
  the withdrawal from taking a different one, and only if it's the first word. So
  `[WITHDRAW] the timer` takes the objection that's quoted or replied to, whichever that is.
- **A pasted withdrawal** is only known for one if it repeats somebody else's that was refused for the
  same objection, and has words after its tag. It's then listed to check by hand, even if the author
  meant it. If the author pastes a bare `[WITHDRAW]`, or any other, with no marks and no line such as
  "Bob wrote:" above it, it counts.
- **A copy with no marks** below "Ann wrote:" is found by comparing it with the parent. If that message
  is missing, only the first paragraph is taken for a quotation, apart from repeats.
- **A reply that opens with a closing,** such as "Thanks," on a line of its own, "may have answered" if
  its next line has five words or more, even if that's a job title. A shorter line is taken for a
  name, and isn't shown.
- **Attachments** aren't read, and nor is encrypted or opaquely signed mail. Each such message is
  listed to check by hand. So is one whose only text is Pipermail's notice that it took out some HTML.
  Such notices and encrypted text answer nothing. Signatures, pictures, and HTML beside the sender's own
  text aren't listed, so an objection that's only in one of those is missed.
- **A draft's publication day.** Drafts have no time of day, so an objection from that day is put
  against the new draft, unless it names an earlier one or quotes text that only an earlier one has.
  One from that morning that only cites a section isn't listed as changed.
- **Another draft's section.** "Section 3 of draft-gadgets" is taken for section 3 of this draft. Only
  an RFC is known to be another document.

## What's proved
The proofs start from mail and drafts that have already been read. Reading them is only tested: finding
the messages, senders, dates, tags, quotations and points. So is printing the report. That means that
**it isn't proved that every objection is found**, and a quotation that isn't recognized counts as the
sender's own words. [REVIEWS.md](REVIEWS.md) has cases of both.

- **Quoting.** A paragraph that's recognized as a quotation never raises, answers or withdraws an
  objection.
- **Authors.** Whatever is ruled, an objection is withdrawn only by a message from the person who raised
  it, and answered only by one from another. A person is an address, with any that rulings join to it.
  Joining two people joins all of their addresses and nobody else's, and no later ruling undoes it.
  An unknown sender can't answer. Nor can the author's name at another address, if it's written just
  the same way apart from case, so "Lee, Ann" can answer "Ann Lee". A forged From or X-Original-From
  header isn't detected.
- **Replies.** Unless you rule otherwise, a message answers an objection only with words of its own
  that single it out. Here, an earlier reply to the objection, even "+1", stands for the objection too.
  - Words below a quotation have to be directly under the objection. The quotation has no other point,
    unless the reply quotes that email in several parts.
  - For words at the top, all that's quoted below has to be that objection. With no quotation, all of
    the parent message has to be, and the parent can't be a guess from the subject. Either way the
    subject hasn't changed, and the sender writes below no quotation.

  Quotations inside the quotation don't count as other points. Such words are always matched to that
  objection, unless the quotation above them has another objection inside it. A message never answers
  an objection that it's found to repeat, and one that's marked as an automatic reply answers none.

  Only tested: tracing quoted words to their points, finding repeats, comparing subjects, telling an
  answer from "+1" or a question, and that matched words are then recorded as an answer.
- **Withdrawals.** A message withdraws nothing without a tag, and each tag withdraws one objection at
  most.
  - With a label, it takes only an objection that has that label, whatever it quotes. If two of the
    sender's have the label, it takes neither, unless just one is further up the thread.
  - With no label, it takes only one that's quoted or replied to, or the sender's only one further up
    the thread. Beside quotations of two of the sender's, it takes neither, unless it singles one out
    as a reply does.

  An objection from before the period isn't counted as one of two, once its author has made it again.

  Only tested: finding the quotation beside a tag and the objections further up the thread, that a
  label or the thread leads to an objection at all, and holding back a withdrawal that seems to be
  pasted or to name another objection.
- **Rulings on replies.** Such a ruling is either refused, or makes the reply count as you ruled. It
  changes no other objection, removes no other message from the objection's course, and neither makes
  nor undoes a withdrawal. An automatic reply is never ruled to answer.

  Only tested: reading the file, finding the objection and the reply, that every line is applied, and
  the order and the words of the course. So are the rulings "is an objection" and "is checked".
- **The unanswered list.** Of the period's objections that were found, it has exactly those with no
  recorded answer or withdrawal.
- **Messages.** Merging files that overlap loses no message's text, makes up no message, and leaves no
  two copies of one. Copies have the same id, sender and date, and one's text begins with the other's.
  With no id, they have the same subject and text. Text here leaves out what was taken for a list's
  footer, and finding those is only tested. The order of the files makes no difference to the
  merged messages. If any copy was found to have an unread part, or to be an automatic reply, the
  message stays marked so. Each message that isn't left out has exactly one place in the threads.
- **The period.** Just the messages that are dated before its first day, in UTC, are left out. Each
  message either stays or is counted once as left out, and an undated one stays. No earlier message
  answers or withdraws an objection. That no ruling makes one do so is checked on every call. The
  objections that are picked for the report are just those that the period's mail raised. That their
  courses and notes are as without the option, and that an author can make one again, is only tested.
- **Drafts.** Once the drafts are sorted by date, an objection is never put against one that came out
  after its day. If its draft and the latest both have their text, it counts as against changed text
  just when a section or a passage that it cites is found in its draft and not in the latest. The text
  is called the same only if all that it cites was compared, apart from quoted words that its draft
  doesn't have.

  Not proved: sorting the drafts, choosing among the earlier ones, finding what an objection cites and
  where a section ends, comparing two texts, and saying which draft made the change. So changed text
  can be called the same, if a citation or part of a section is missed.

## What's checked on every run
Every reply is checked to come after its parent, and it's proved that threads which pass that check
can't loop. Cutting the loops in bad headers, so that they do pass, is tested on generated tangles.

## What's only tested
Besides examples, these are generated and compared with an outcome that's worked out separately:
- conversations with replies at the top, inline and to follow-ups, with and without greetings and
  sign-offs
- debates with labels, tags in the subject, missing messages and two people with one name
- replies to the items of a list, introductions to objections, and renumbered quotations
- lists under a tagged subject, with and without blank lines
- chains of replies with copied headers, wrapped lines, list footers and any prefix in the subject
- chains of replies that copy their parent below an attribution, with and without marks
- chains of replies that add words to a tagged subject
- messages on one tagged subject, with and without references
- repeats of objections and of refused withdrawals, of every length
- objections that cite several sections and passages, and drafts with lists and code in them
- replies that quote any choice of the paragraphs of an email that's tagged in its subject
- conversations with rulings in place of tags, with rulings on replies, and with mail added in any order
- debates in which each message has a new address, and rulings join them
- emails that are tagged in the subject, with any choice of their points ruled objections
- archives with copies and with dates around the period's start, and the same files cut by hand
- debates on both sides of the period's start, with and without `--since`
- senders that a list has rewritten, with any brackets and quotation marks
- threads with automatic replies in them
- lines of every length after a closing
- attachments of each kind, at any depth
- notices of unread parts, beside any text and any list's footer
- copies with several lists' footers
- overlapping files, in either order and with either line ending
- drafts that are reworded, renumbered and laid out anew, and the report's lists of changed text

The tests use made-up mail, and no real list's archive. 100,000 messages (200 MB) take up to 20
seconds and about 1 GB of memory, or nearer 4 GB if most of their text is about objections. On
100,000 short messages, 500,000 rulings take about 15 seconds more. `--since` doesn't save time, as
the earlier mail is read too.
