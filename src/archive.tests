import random
import ./mail { Person }
import ./sample_reports { ruled_section }
import ./samples { Footer, message, parsed }

test "a message that's in two files is kept once, with the most text" {
  sent = message(1, "ann", [], "Hello")
  listed = Mail { ..sent, subject: "[wg] Comments", text: "Hello\n____\nwg mailing list" }
  later = message(2, "bob", [], "Hi")
  expect merge([later, listed, sent, later]) == [listed, later]
}

test "different messages are kept, even with the same id or none" {
  first = Mail { ..message(1, "ann", [], "Hello"), id: each("1", none) }
  second = each(
    Mail { ..first, text: "Hi" },
    Mail { ..first, sent: none },
    Mail { ..message(1, "bob", [], "Hello"), id: first.id },
  )
  expect merge([second, first, second, first]) == [first, second]
}

test "of two copies with the same text, the more complete one is kept" {
  whole = message(2, "bob", [0, 1], "Hi")
  poorer = each(Mail { ..whole, references: ["1"] }, Mail { ..whole, is_damaged: true })
  expect merge([whole, poorer]) == [whole] and merge([poorer, whole]) == [whole]
}

// A generated copy of a message. There are few of each part, so that copies often match.
type Two = Int where 0 <= it <= 1

table Wording | text: Str {
  blank       | ""
  short       | "Hello"
  with_footer | "Hello\n____\nwg mailing list"
  longer      | "Hello again"
  unrelated   | "Hi"
}

data Record {
  id: Two?,
  sender: Two,
  hour: Two?,
  wording: Wording,
  is_prefixed: Bool,
  is_named: Bool,
  references: List<Two>,
  is_damaged: Bool,
}

fn Record.mail(self) -> Mail {
  Mail {
    id: @id.map(id => "{id}"),
    sender: Person { name: if @is_named { "Ann" } else { "" }, address: "ann{@sender}" },
    sent: @hour.map(hour => Moment.from_seconds(3600 * hour)),
    subject: if @is_prefixed { "[wg] Comments" } else { "Comments" },
    references: @references.map(id => "{id}"),
    text: @wording.text,
    is_damaged: @is_damaged,
  }
}

// Whether two records are of one message, by the rule in NOTES.md.
fn is_one_message(one: Mail, another: Mail) -> Bool {
  if (one.id, one.sender.address, one.sent) != (another.id, another.sender.address, another.sent) {
    return false
  }

  if one.id is none {
    return one.subject == another.subject and one.text == another.text
  }

  one.text.starts_with(another.text) or another.text.starts_with(one.text)
}

test "each message is kept once, with all of its text, in order of date" (records: List<Record>) {
  mails = records.map(record => record.mail())
  merged = merge(mails)
  expect merged.map(kept => kept.sent?.ms() else Int.max_value()).is_sorted()
  for kept in merged {
    expect mails.has(kept) and merged.count(other => is_one_message(kept, other)) == 1
  }

  for given in mails {
    expect merged.any(kept => is_one_message(kept, given) and kept.text.size >= given.text.size)
  }
}

test "neither the order of the mail nor repeating it makes a difference" (
  records: List<Record>,
  seed: u64,
) {
  // Each record has a twin that differs only in what the list may rewrite.
  mails = records.flat_map(record => {
    twin = Record { ..records[0], id: record.id, sender: record.sender, hour: record.hour }
    [record.mail(), Record { ..twin, wording: record.wording }.mail()]
  })

  var shuffled = mails + mails[..mails.size / 2], rng = random.new(seed)
  rng.shuffle(edit shuffled)
  expect merge(shuffled) == merge(mails)
}

// Merges the messages that have `header` and each of `texts`, as they would be in files.
fn merged_texts(texts: [Text], header: Str = "Message-ID: <1@x>\n") -> List<Mail> {
  merge(texts.map(text => parsed("{header}From: ann@x\nDate: 2 Mar 2026 09:00 +0000\n\n{text}")))
}

test "a message to two lists appears once, and a ruling can name it" {
  objection = "[OBJECTION] The retry timer is too short for satellite links."
  copies = ["widgets", "last-call"].map(list => {
    "{objection}\n{"_".repeat(47)}\n{list} mailing list\n{list}@x\nhttps://x/mailman/listinfo/{list}"
  })

  merged = merged_texts(copies)
  expect merged.size == 1
  expect ruled_section(merged, "<1@x> is checked", "RULINGS") == "M1 is checked"
}

// What a sender wrote. None of these begins with another, though some look like a footer.
table Written | text: Str {
  plain       | "It is ready."
  signed      | "Yes.\n-- \nAnn"
  other_name  | "Yes.\n-- \nLee"
  divided     | "Nits\n____________\nA typo."
  other_nit   | "Nits\n____________\nThe logo."
  below_paste | "See\n_____\nwg mailing list\n\nIt is wrong."
  other_reply | "See\n_____\nwg mailing list\n\nIt is right."
  tagged      | "Or\n----------\nTo unsubscribe, write.\n\n[OBJECTION] Too slow."
  other_tag   | "Or\n----------\nTo unsubscribe, write.\n\n[OBJECTION] Too weak."
}

// A copy may have been through one list and then another.
data Delivery { written: Written, is_relayed: Bool, footer: Footer?, has_gap: Bool }

test "there's one message for each text that was written, whatever footers its copies have" (
  deliveries: List<Delivery>,
  has_id: Bool,
) {
  texts = deliveries.map(delivery => {
    gap = if delivery.has_gap { "\n\n" } else { "\n" }
    relay = if delivery.is_relayed { "{gap}{Footer.mailman.text}" } else { "" }
    "{delivery.written.text}{relay}{gap}{delivery.footer?.text else ""}"
  })

  header = if has_id { "Message-ID: <1@x>\n" } else { "" }
  merged = merged_texts(texts, header)
  expect merged.size == Set.of(deliveries.map(delivery => delivery.written.name)).size
  expect deliveries.all(
    delivery => merged.any(kept => kept.text.starts_with(delivery.written.text))
  )
  expect merged_texts(texts.reversed(), header) == merged
}
