// Finds the mail from before the comment period. It's read, but left out of the report.
import time
import ./mail { Mail }

// `left_out` is the number of messages that were sent before its first day. They come first in the
// archive. With no first day, the period takes in all the mail.
pub data Period { since: time.Date? = none, left_out: Size = 0 }

// Whether the message at `index` in the archive is from before the period.
pub fn Period.leaves_out(self, index: Size) -> Bool { index < @left_out }

// Returns the index that one of the period's messages has among those.
pub fn Period.own_index(self, index: Size) -> Size {
  require not @leaves_out(index)

  index - @left_out
}

pub fn Period.own_mails(self, mails: [Mail]) -> [Mail] { mails[@left_out..] }

spec fn is_earlier(mail: Mail, day: time.Date) -> Bool {
  mail.sent is some(moment) and moment < day.start_of_day()
}

// Counts the messages that were sent before `since`, in UTC. One with no date is in the period.
pub fn Period.of(mails: [Mail], since: time.Date) -> Period {
  proved require mail.are_by_date(mails)

  // Just the earlier messages are left out. Each either stays or is counted, and never both.
  claim result.left_out <= mails.size and result.since == since
  claim every at, mail in mails { (at < result.left_out) == is_earlier(mail, since) }

  // A message that the report would date in the period, or call undated, is never lost. Times from
  // before the year 0 are all shown as its first day.
  claim every at, mail in mails {
    if mail.sent is not some(moment) or (time.date(moment) >= since and since.year > 0) {
      at >= result.left_out
    }
  }

  start = since.start_of_day()
  Period {
    since,
    left_out: mails.find_where(mail => (mail.sent else start) >= start) else mails.size,
  }
}
