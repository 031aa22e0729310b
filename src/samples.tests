// Mail for the tests.
import ./debate
import ./mail { Mail, Person }
import ./tags { Tags }
import ./threads

pub const timer = "[OBJECTION] The retry timer is far too short for a satellite link."
pub const cipher = "[OBJECTION] Nobody should use that cipher today, as it is broken."
pub const names = "[OBJECTION] Sixteen bytes is too few for the names of our products."

// These have under ten words, so words that are added to one make it another objection.
pub const short_timer = "[OBJECTION] The retry timer is far too short."
pub const short_cipher = "[OBJECTION] Nobody should use that cipher today."

// Returns the message whose id is `number`, sent that many hours into March 2026. `replies_to` has
// the numbers in its References.
pub fn message(
  number: Int,
  sender: Str,
  replies_to: [Int],
  text: Str,
  subject: Str = "Comments",
) -> Mail {
  Mail {
    id: "{number}",
    sender: Person { name: "", address: sender },
    sent: Moment.from_seconds(1_772_323_200 + number * 3600),
    subject,
    references: replies_to.map(id => "{id}"),
    text,
  }
}

pub table Member | full_name: Str | first_name: Str {
  ann            | "Ann Lee"      | "Ann"
  bob            | "Bob Roy"      | "Bob"
  cy             | "Cy Tanaka"    | "Cy"
  dee            | "Dee Okafor"   | "Dee"
}

// A message that replies to none begins a thread with a subject of its own.
pub fn email(number: Int, sender: Member, replies_to: [Int], text: Str) -> Mail {
  subject = if replies_to.is_empty() and number > 1 { "Topic {number}" } else { "Last call" }
  Mail {
    ..message(number, sender.name, replies_to, text, subject),
    sender: Person { name: sender.full_name, address: sender.name },
  }
}

// Returns each objection's text, and after it what each sender did about it, and in what words.
pub fn story(mails: [Mail]) -> List<Text> {
  debate.follow(threads.build(mails), Tags()).objections.flat_map(raised => {
    var lines: List<Text> = [raised.paragraph.text()]
    for event in raised.course {
      lines.push("{event.sender} {event.act.name} {event.text}".trim_end())
    }

    lines
  })
}

pub fn doubts(mails: [Mail]) -> List<debate.Doubt> {
  debate.follow(threads.build(mails), Tags()).notes.map(note => note.doubt)
}

// Returns a message as it is in a file. `rest` has any more of its header, and then its body.
pub fn record(number: Int, sender: Member, rest: Str) -> Text {
  "Message-ID: <{number}@x>\nFrom: {sender.name}@x\nDate: {number} Mar 2026 09:00 +0000\n{rest}"
}

pub fn quote(text: Str) -> Text { text.lines().map(line => "> {line}").join("\n") }

// What lists add to the end of a message.
pub table Footer | text: Str {
  mailman        | "_______________________________________________\nwidgets mailing list\nwidgets@x\nhttps://x/mailman/listinfo/widgets"
  mailman_3      | "-- \nlast-call mailing list -- last-call@x\nTo unsubscribe send an email to last-call-leave@x"
  short          | "_____\nwg mailing list"
  groups_io      | "-=-=-=-=-=-=-=-=-=-=-=-\nGroups.io Links: You receive all messages sent to this group.\n-=-=-=-=-=-=-=-=-=-=-=-"
  ezmlm          | "------------------------------\nTo unsubscribe, e-mail: wg-unsubscribe@x\n\nThe list has a code of conduct."
  google         | "-- \nYou received this message because you are subscribed to the group."
}

pub type Few = Int where 0 <= it <= 2

pub type Opening =
  | dashes
  | next_part
  | pgp
  | closing
  | full_name
  | first_name
  | dashed_name
  | thanks

pub type Rest = nothing | job_title | disclaimer
pub data SignOff { opening: Opening, rest: Rest, has_gap: Bool }

pub table Greeting | text: Str {
  hi               | "Hi Ann,"
  lower_case       | "hi ann"
  hello            | "Hello!"
  name             | "Ann,"
  group            | "All,"
  two_people       | "Dear Ann and Bob,"
  time_of_day      | "Good morning, everyone,"
}

pub fn SignOff.text(self, sender: Member) -> Text {
  opening = match @opening {
    :dashes => "-- "
    :next_part => "-------------- next part --------------"
    :pgp => "-----BEGIN PGP SIGNATURE-----"
    :closing => "Best regards,"
    :full_name => "{sender.full_name}"
    :first_name => "{sender.first_name}"
    :dashed_name => "-- {sender.first_name}"
    :thanks => "Thanks, {sender.first_name}"
  }

  rest = match @rest {
    :nothing => ""
    :job_title => "\nPrincipal Engineer, Example Corp"
    :disclaimer => "\n\nOrbit Networks\n\nThis email is confidential."
  }

  (if @has_gap { "\n\n" } else { "\n" }) + opening + rest
}
