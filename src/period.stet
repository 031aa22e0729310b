// Leaves out the mail from before the comment period.
import time
import ./mail { Mail }

// `left_out` is the number of messages that were sent before its first day.
pub data Period { since: time.Date, left_out: Size }

spec fn is_earlier(mail: Mail, day: time.Date) -> Bool {
  mail.sent is some(moment) and moment < day.start_of_day()
}

// Removes the messages that were sent before `since`, in UTC. One with no date stays.
pub fn leave_out_earlier(edit mails: List<Mail>, since: time.Date) -> Period {
  // Just the earlier messages go, and the rest keep their order.
  claim mails == (old mails).filter(mail => not is_earlier(mail, since))

  // Each message either stays or is counted, and never both.
  claim mails.size + result.left_out == old mails.size and result.since == since

  // A message that the report would date in the period, or call undated, is never lost. Times from
  // before the year 0 are all shown as its first day.
  claim every mail in old mails {
    if mail.sent is not some(moment) or (time.date(moment) >= since and since.year > 0) {
      mails.has(mail)
    }
  }

  count = mails.size
  start = since.start_of_day()
  mails.retain(mail => (mail.sent else start) >= start)
  Period { since, left_out: count - mails.size }
}
