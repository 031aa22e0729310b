// Writes the report for the chair.
import printf
import ./mail { Mail }

pub fn write(mails: [Mail]) -> Text {
  mails
    .map(mail => printf.replace_control_chars("{mail.sender.full_name()}: {mail.subject}") + "\n")
    .join("")
}
