// Merges the mail from several files, which may overlap, into one list.
import ./mail { Mail }

// Whether `whole` is the same message as `part`, and has all of its text. It may have more, since
// the list adds a footer to its own copy. An id alone isn't enough, as some programs reuse them.
fn stands_for(whole: Mail, part: Mail) -> Bool {
  whole.id == part.id
    and whole.sender.address == part.sender.address
    and whole.sent == part.sent
    and if whole.id is none {
      whole.subject == part.subject and whole.text == part.text
    } else {
      whole.text.starts_with(part.text)
    }
}

// Puts a message's copies side by side, with the one to keep last. Every field has to be in the
// key, or the order of the files would choose between two copies.
fn sort_key(mail: Mail) -> (Int, Bool, Str, Str, Str, Str, Bool, Int, [Text], Str) {
  (
    mail.sent?.micros() else Int.max_value(),
    mail.id is not none,
    mail.id else "",
    mail.sender.address,
    mail.text,
    mail.subject,
    not mail.is_damaged,
    mail.references.size,
    mail.references,
    mail.sender.name,
  )
}

// What it takes for nothing of `given` to be lost.
spec fn preserves(kept: Mail, given: Mail) -> Bool {
  (kept.id, kept.sender.address, kept.sent) == (given.id, given.sender.address, given.sent)
    and kept.text.starts_with(given.text)
}

// Returns each message once, by date, with the undated ones last. The order of the input makes no
// difference.
pub fn merge(take mails: List<Mail>) -> List<Mail> {
  // No message is lost, and none is made up.
  claim every given in old mails {
    any kept in result { preserves(kept, given) }
  }

  claim every kept in result { (old mails).has(kept) }

  mails.sort_by(mail => sort_key(mail))

  var merged = List<Mail>()
  for at, mail in mails {
    invariant every given in mails[..at] {
      any kept in merged { preserves(kept, given) }
    }

    if merged.last() is some(last) and stands_for(mail, last) { _ = merged.pop() }
    merged.push(mail)
  }

  merged
}
