// Merges the mail from several files, which may overlap, into one list.
import ./mail { Mail }

// Whether `whole` is the same message as `part`, and has all of its text. It may have more, since
// not every list's footer is known for one. An id alone isn't enough, as some programs reuse them.
fn stands_for(whole: Mail, part: Mail) -> Bool {
  whole.id == part.id
    and whole.sender.address == part.sender.address
    and whole.sent == part.sent
    and if whole.id is none {
      whole.subject == part.subject and whole.text == part.text
    } else {
      whole.text.starts_with(part.text)
    }
}

// A list may strip what sets a flag from its own record, so any duplicate's flag is the message's.
fn with_flags_of(mail: Mail, other: Mail) -> Mail {
  Mail {
    ..mail,
    has_unread_part: mail.has_unread_part or other.has_unread_part,
    is_auto_reply: mail.is_auto_reply or other.is_auto_reply,
  }
}

// Records are sorted by these fields, in this order. Every field of a Mail has to be among them, or
// the order of the files would choose between two duplicates.
data SortKey {
  // These put the messages in order of date, and each one's duplicates side by side.
  sent: Int,
  has_id: Bool,
  id: Str,
  address: Str,
  text: Str,
  subject_if_no_id: Str,  // another subject is then another message, whatever its footer

  // Of the records with the most text, these put the one to keep last.
  footer_size: Int,
  footer: Str,
  subject: Str,
  is_undamaged: Bool,
  reference_count: Int,

  // These only break ties.
  references: [Text],
  name: Str,
  has_unread_part: Bool,
  is_auto_reply: Bool,
}

SortKey is Ordered

fn sort_key(mail: Mail) -> SortKey {
  SortKey {
    sent: mail.sent?.micros() else Int.max_value(),
    has_id: mail.id is not none,
    id: mail.id else "",
    address: mail.sender.address,
    text: mail.text,
    subject_if_no_id: if mail.id is none { mail.subject } else { "" },
    footer_size: mail.footer.size,
    footer: mail.footer,
    subject: mail.subject,
    is_undamaged: not mail.is_damaged,
    reference_count: mail.references.size,
    references: mail.references,
    name: mail.sender.name,
    has_unread_part: mail.has_unread_part,
    is_auto_reply: mail.is_auto_reply,
  }
}

// What it takes for two records to be of one message.
spec fn is_duplicate(one: Mail, another: Mail) -> Bool {
  (one.id, one.sender.address, one.sent) == (another.id, another.sender.address, another.sent)
    and if one.id is none {
      (one.subject, one.text) == (another.subject, another.text)
    } else {
      one.text.starts_with(another.text) or another.text.starts_with(one.text)
    }
}

// What it takes for nothing of `given` to be lost.
spec fn preserves(kept: Mail, given: Mail) -> Bool {
  is_duplicate(kept, given)
    and kept.text.starts_with(given.text)
    and (if given.has_unread_part { kept.has_unread_part })
    and if given.is_auto_reply { kept.is_auto_reply }
}

spec fn differs_only_in_flags(one: Mail, another: Mail) -> Bool {
  Mail { ..one, has_unread_part: another.has_unread_part, is_auto_reply: another.is_auto_reply }
    == another
}

// Whether `kept` is one of the `given` records, and each of its flags is from a duplicate of that.
spec fn comes_from(kept: Mail, given: [Mail]) -> Bool {
  given.any(mail => differs_only_in_flags(mail, kept))
    and (if kept.has_unread_part {
      given.any(mail => mail.has_unread_part and preserves(kept, mail))
    })
    and if kept.is_auto_reply {
      given.any(mail => mail.is_auto_reply and preserves(kept, mail))
    }
}

spec fn keeps_all(kept: [Mail], given: [Mail]) -> Bool {
  every mail in given {
    any candidate in kept { preserves(candidate, mail) }
  }
}

spec fn has_no_duplicates(mails: [Mail]) -> Bool {
  every later in 0..mails.size {
    every earlier in 0..later { not is_duplicate(mails[earlier], mails[later]) }
  }
}

spec fn is_in_order(mails: [Mail]) -> Bool {
  every later in 0..mails.size {
    every earlier in 0..later { sort_key(mails[earlier]) <= sort_key(mails[later]) }
  }
}

// Returns each message once, by date, with the undated ones last.
pub fn merge(take mails: List<Mail>) -> List<Mail> {
  // No message is lost, none is made up, and none is there twice.
  claim keeps_all(result, old mails)
  claim every kept in result { comes_from(kept, old mails) }
  claim has_no_duplicates(result)
  claim mail.are_by_date(result)

  // `order_is_ignored` rests on the mail being sorted first. The prover can see that from a body
  // this short, and this claim keeps it known if the body grows.
  claim result == without_duplicates(in_order(old mails))

  without_duplicates(in_order(mails))
}

// The order of the files, or of the messages in them, makes no difference.
pub proof fn order_is_ignored(one: List<Mail>, another: List<Mail>) {
  require is_permutation(one, another)
  claim merge(one) == merge(another) by {
    permutation_sorted(in_order(one), in_order(another), (a, b) => sort_key(a) < sort_key(b))
  }
}

fn in_order(take mails: List<Mail>) -> List<Mail> {
  claim is_permutation(result, old mails) and is_in_order(result)

  mails.sort_by(mail => sort_key(mail))
  mails
}

fn without_duplicates(mails: [Mail]) -> List<Mail> {
  claim keeps_all(result, mails)
  claim every kept in result { comes_from(kept, mails) }
  claim if is_in_order(mails) { has_no_duplicates(result) and is_in_order(result) }

  var merged = List<Mail>()
  for at, mail in mails {
    invariant keeps_all(merged, mails[..at])
    invariant if at > 0 {
      merged.last() is some(last) and differs_only_in_flags(last, mails[at - 1])
    } else {
      merged.is_empty()
    }

    invariant if is_in_order(mails) { is_in_order(merged) }
    invariant if is_in_order(mails) { has_no_duplicates(merged) }

    if edit merged.last() is some(last) and stands_for(mail, last) {
      last = with_flags_of(mail, last)
    } else {
      merged.push(mail)
    }
  }

  merged
}
