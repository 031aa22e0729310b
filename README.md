# Objections Across the Drafts

Reads a working group's mail, and tells the chair which objections never got an answer, which were
raised against text that has since changed, and what became of each. It restores the threads around
missing messages, and uses quotations to see which point each reply addresses.

    stet build
    tmp/main example/list.mbox --drafts example/drafts

That prints [example/report.txt](example/report.txt), where O1 is an objection and M1 a message.
Read its section "To check by hand" too. It has what the program wouldn't guess at, such as an
objection that survives only in a quotation.

**Read the answered objections too.** No rule can tell every answer from other words. A greeting, a
sign-off, "+1", a question and a line that introduces a quoted objection aren't answers. But other
words in reply to an objection count as one, such as a disclaimer with no sign-off above it, a nudge,
or support in unusual words.

The exit code is 0 after a report, 2 for bad input, and 3 if the report couldn't be written.

## What it reads
**Mail:** any number of mbox files, files of one message, or folders of those. They may overlap.

**Tags** begin a line or the subject. An objection without one isn't found.

| Write | To |
|-|-|
| `[OBJECTION] …` or `OBJECTION: …` | raise an objection, which is that paragraph. In the subject, it's the whole email |
| `[OBJECTION timer] …` | raise one with a label |
| `[WITHDRAW]` | withdraw the one that you quote or reply to, or else your only one further up the thread |
| `[WITHDRAW timer]` | withdraw one by its label |

For a group with other tags, pass `--objection-tag DISCUSS` or `--withdrawal-tag CLEARED`, as often
as you need.

**Drafts** are optional. `--drafts` names a folder that has a drafts.csv:

    draft,published,file
    draft-widgets-02,2026-02-20,widgets-02.txt
    draft-widgets-03,2026-03-09,widgets-03.txt

Each file is plain text or Markdown. The sections and passages that an objection cites are compared
with the later drafts. Without the `file` column, the report can only say that text may have changed.

[NOTES.md](NOTES.md) has the finer rules.

## What's proved
- A paragraph that's recognized as a quotation never raises an objection. Recognizing quotations is
  only tested.
- An objection is withdrawn only by a message from its author's address, and answered only by one
  from another address. Reading the address, and finding which objection a withdrawal means, are
  only tested. A forged From header isn't detected.
- The rule that matches a quotation to an objection picks at most one, which is the one that the
  quotation ends in. If the quotation takes in another point at the same level, it picks none, unless
  the reply goes point by point. Tracing quoted words to their points, and applying the rule to a
  whole email, are only tested.
- The objections that are chosen for the unanswered list are exactly those with no recorded answer
  or withdrawal.
- Merging files drops a message only for a copy that has its id, sender, date and all of its text.
  Each merged message has exactly one place in the threads. Splitting an mbox, dropping every
  duplicate and printing the report are only tested.

## What's checked on every run, or only tested
Every reply is checked to come after its parent, and it's proved that threads which pass that check
can't loop. Cutting the loops in bad headers, so that they do pass, is tested on generated tangles.

The rest is tested: restoring and splitting threads, comparing drafts, and whole debates, which are
generated and compared with what their senders meant. Generated mail also tests that greetings and
sign-offs change nothing, that a reply to one item of a list answers no other, that introducing an
objection doesn't answer it, and that a quotation may be numbered in any way. The tests use made-up
mail, and no real list's archive. 100,000 messages (200 MB) take up to 20 seconds and about 1 GB of
memory.
