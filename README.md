# Objections Across the Drafts

This program helps the chair of a working group to sum up a final comment period. It reads the group's
mail, and tells you which objections never got an answer, which were raised against text that has since
changed, and what became of each.

## Run it
Build the program, and give it the mail and the drafts. This runs it on the example that comes with it:

    stet build
    tmp/main example/list.mbox --drafts example/drafts

You can name any number of mbox files, files of one message, or folders of those, and they may overlap.
The exit code is 0 after a report, 2 for bad input, and 3 if the report couldn't be written.

The program finds objections and withdrawals by their tags, which begin a line or the subject.

| A member writes | To |
|-|-|
| `[OBJECTION] …` or `OBJECTION: …` | raise an objection, which is that paragraph. In the subject, it's the whole email |
| `[OBJECTION timer] …` | raise one with a label |
| `[WITHDRAW]` | withdraw the one that they quote or reply to, or else their only one further up the thread |
| `[WITHDRAW timer]` | withdraw one by its label |

If your group has other tags, pass `--objection-tag DISCUSS` or `--withdrawal-tag CLEARED`, as often as
you need.

The drafts are optional. Their folder has a drafts.csv, which names a plain text or Markdown file for
each. Without the `file` column, the report can only say that text may have changed.

    draft,published,file
    draft-widgets-02,2026-02-20,widgets-02.txt
    draft-widgets-03,2026-03-09,widgets-03.txt

## Read the report
The example prints [example/report.txt](example/report.txt), which begins like this:

    3 objections in 6 messages: 2 unanswered, 0 answered, 1 withdrawn.

    == UNANSWERED ==

    O2  M2  2026-03-03  Ann Lee <ann@example.org>
        | [OBJECTION] Section 3 lets anyone on the network pose as a widget. Signatures have to be
        | required.
      It's against draft-widgets-02, and the text is the same in draft-widgets-03 (2026-03-09).

O2 is the second objection, M2 is the message that raised it, and the words after a bar are the sender's.

1. **Unanswered** lists the objections that nobody else has answered and that their authors haven't
   withdrawn. A doubtful reply, such as a question, only "may have answered", so its objection stays here.
2. The two sections on text that **has since changed**, or **may have changed**, compare the sections and
   passages that each objection cites with the later drafts.
3. **To check by hand** has what the program wouldn't guess at, such as an attachment that it didn't
   read, or an objection that survives only in a quotation.
4. **Course of each objection** shows who did what about it, and in which words.
5. **Threads** lists every message under the one that it replies to.

**Read the courses of the answered and withdrawn objections too.** Almost any words in reply to an
objection count as an answer, apart from courtesies, agreement and questions. Whether it's a good answer
is for you to judge, and the program has [limits](#what-it-can-get-wrong).

## Report on just the comment period
    tmp/main example/list.mbox --drafts example/drafts --since 2026-03-04

That leaves the mail from before that day, in UTC, out of the report. Give it the whole archive all the
same, because the earlier mail helps it to read the rest. An earlier message never answers or withdraws
one of the period's objections.

## Correct it with rulings
Write down what you decide in a file, one ruling to a line, and give that to each later run:

    tmp/main example/list.mbox --drafts example/drafts --rulings example/rulings.txt

With [example/rulings.txt](example/rulings.txt), that prints
[example/ruled_report.txt](example/ruled_report.txt), whose section "Rulings" repeats each one.

| Write | To |
|-|-|
| `<2@x> "retry timer" is answered by <5@x>` | count a reply, in any thread, as an answer |
| `<3@x> "an error" is not answered by <7@x>` | rule a reply out |
| `<4@x> "serial number" is an objection` | raise a paragraph, a list's item or an unmarked repeat, as if it had a tag |
| `<cy@home.example> is the same person as <cy@example.org>` | let each withdraw the other's objections, and never answer them |
| `<6@x> is checked` | move that message's notes from "To check by hand" to below the ruling |

Copy the ids and addresses from "Threads", and quote words that the message has just once. A ruling may
end with `because` and a reason. One that can't be applied stops the run, and you're told its line and
what's wrong.

## What's proved and what's only tested
The proofs start from mail, drafts and rulings that have already been read. Reading them is only tested,
and so is printing the report. So **it isn't proved that every objection is found**, and a quotation that
isn't recognized counts as the sender's own words. Within those bounds, the following is proved.

- **Quoting.** A paragraph that's recognized as a quotation never raises, answers or withdraws an
  objection.
- **Authors.** Whatever is ruled, an objection is withdrawn only by the person who raised it, and
  answered only by another. A person is an address, with any that rulings join to it.
- **Replies.** Unless you rule otherwise, a message answers an objection only with words of its own that
  single out that objection, or an earlier reply to it. It never answers one that it's found to repeat,
  and a reply that's marked as automatic answers none. Tracing quoted words to their points, and telling
  an answer from "+1" or a question, are only tested. So is that a real answer gets recorded.
- **Withdrawals.** A message withdraws nothing without a tag, and each tag withdraws one objection at
  most. A tag with a label takes only an objection that has that label. Finding the quotation beside a
  tag, and the objections further up the thread, is only tested.
- **The unanswered list** has exactly those of the period's objections that were found and that have no
  recorded answer or withdrawal.
- **Messages.** Merging files makes up no message, leaves no duplicates, and loses no text apart from
  what was taken for a list's footer. The order of the files makes no difference. Each message that
  isn't left out has exactly one place in the threads.
- **The period.** Just the messages that are dated before it are left out, and none of them answers or
  withdraws an objection. That no ruling makes one do so is checked on every call. That the period's
  courses and notes are as they would be without `--since` is only tested.
- **Rulings.** A ruling on a reply is either refused, or makes the reply count as you ruled. It changes
  no other objection, and neither makes nor undoes a withdrawal. Finding what a ruling names is only
  tested, and so are the rulings "is an objection" and "is checked".
- **Drafts.** Once the drafts are sorted by date, an objection is never put against one that came out
  after its day. If its draft and the latest both have their text, it counts as against changed text
  just when something that it cites is found in its draft and not in the latest. Choosing among the
  earlier drafts, finding what's cited and comparing two texts are only tested.

Every run checks that each reply comes after its parent, and it's proved that threads which pass that
check can't loop. Cutting the loops in bad headers is only tested.

The tests use examples, and generated mail and drafts whose outcome is worked out separately. All of that
mail is made up, and none is from a real list's archive. To run the proofs and the tests, use
`stet prove --thorough` and `stet test --thorough --scripts`.

## What it can get wrong
Most of these leave nothing to check by hand.

**An open objection can leave the unanswered list.**
- Words that aren't an answer can count as one. That includes a nudge, support in unusual words, a
  disclaimer or a warning banner, an emoji reaction, a bounce, an out-of-office reply that isn't marked
  `Auto-Submitted: auto-replied`, and the objection itself if it's pasted without its tag.
- An unusual greeting, sign-off or quotation mark can be misread as an answer, such as "Greetings!",
  "Ann:", `José>` or "Ann wrote:" in Chinese. So can the paste of a missing message, after its first
  paragraph, and the author's own reply from another address, if her name is written "Lee, Ann" there.
- A reply to another point can count. That happens if the point is on a `[NIT]` line directly below the
  objection, is below the author's sign-off, or is in an email whose tag is in its subject.
- A withdrawal can take the wrong objection when a message is missing, when its author has used a label
  twice, or when the label is outside the brackets, as in `[WITHDRAW] the timer`.
- The author can withdraw by accident, with a line such as `Withdrawn: none`, by pasting a `[WITHDRAW]`
  with no marks, or by an automatic reply that has no references and somebody else's tag in its subject.
- People who share an address can withdraw each other's objections. A forged From or X-Original-From
  header isn't detected.

**Changed text can be called the same.**
- A citation can be missed if it's written unusually, as in `*Section 3*`, `Section 3’s`,
  "subsection 2", "Section 1, 2 and 3" or "Unlike RFC 9110, Section 3". So can a passage that's in single
  quotation marks, or that's quoted below the objection or run in with other words.
- Part of a section can be overlooked, after a subheading or a line that begins like a section's
  number. So can a change to a diagram's spacing, or to a sentence after an "e.g.".
- The old words may still be somewhere else in the new draft, as in an appendix of changes.
- The wrong text can be compared. "Section 3 of draft-gadgets" is taken for this draft's, a draft that's
  named only in the subject isn't noticed, and an objection from a draft's publication day is put
  against the new draft.

**An objection, a reply or a message can be missed.**
- An objection isn't found if it has no tag, or an unusual one such as `OBJECTION - …`, `[OBJECTION1]`,
  or a group's own accented tag in another case. Nor is one that's in a table, or is written inside
  quoted text, or is only in a picture or in HTML beside other text.
- A tag in the subject can be lost if the parent has the same subject and tag, or if the email pastes
  another objection or has a tag in its text too.
- A second person who objects in the very same words is taken to be quoting, though that's listed to
  check by hand. An objection that survives only in a quotation isn't listed if one of its lines is also
  in another message.
- An objection is shown cut short at a line that begins with `>=`, or after an opening "Thanks,".
- An answer or a withdrawal is dropped below "Ann wrote:" and a quotation that's cut down to `[...]`, or
  if an old-style In-Reply-To has an address before the id. Ruling a withdrawal's paragraph an objection
  drops the withdrawal.
- A message is lost if a `>From ` line directly follows its separator in an mbox.
- If `--rulings` is given twice, the first file is ignored.

It can also report too much. A reworded paste, a reworded subject that keeps its tag, or
`[OBJECTION 1 WITHDRAWN]` raises a second objection. Text can be called changed when only a
cross-reference or the next sentence did, or when an objection asks for an older draft's words back.

A link to a file outside a folder of mail stops the run, so name that link by itself. 100,000 messages
(200 MB) take up to 20 seconds and 1 to 4 GB of memory, and thousands of objections that begin with the
same ten words slow it down.

[NOTES.md](NOTES.md) has the finer rules.
