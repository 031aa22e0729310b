// Leaves out the mail from before the comment period.
import time
import ./mail { Mail }

// `left_out` is the number of messages that were sent before its first day.
pub data Period { since: time.Date, left_out: Size }

// Removes the messages that were sent before `since`, in UTC. One with no date stays.
pub fn leave_out_earlier(edit mails: List<Mail>, since: time.Date) -> Period {
  count = mails.size
  start = since.start_of_day()
  mails.retain(mail => (mail.sent else start) >= start)
  Period { since, left_out: count - mails.size }
}
