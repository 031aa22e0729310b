// Mail for the tests. `message` and `email` build it as it is once it has been read, and `record`
// as it is in a file. All three take their arguments in the same order.
import ./debate
import ./mail { Mail, Person }
import ./tags { Tags }
import ./threads

pub const timer = "[OBJECTION] The retry timer is far too short for a satellite link."
pub const cipher = "[OBJECTION] Nobody should use that cipher today, as it is broken."
pub const names = "[OBJECTION] Sixteen bytes is too few for the names of our products."

// These have under ten words, so words that are added to one make it another objection.
pub const short_timer = "[OBJECTION] The retry timer is far too short."
pub const short_cipher = "[OBJECTION] Nobody should use that cipher today."

// Returns the message whose id is `number`, sent that many hours into March 2026. `replies_to` has
// the numbers in its References.
pub fn message(
  number: Int,
  sender: Str,
  replies_to: [Int],
  text: Str,
  subject: Str = "Comments",
) -> Mail {
  Mail {
    id: "{number}",
    sender: Person { name: "", address: sender },
    sent: Moment.from_seconds(1_772_323_200 + number * 3600),
    subject,
    references: replies_to.map(id => "{id}"),
    text,
  }
}

pub table Member | full_name: Str | first_name: Str {
  ann            | "Ann Lee"      | "Ann"
  bob            | "Bob Roy"      | "Bob"
  cy             | "Cy Tanaka"    | "Cy"
  dee            | "Dee Okafor"   | "Dee"
}

pub fn Member.mailbox(self) -> Text { "{@full_name} <{@name}@example.org>" }

// Returns a message whose sender has a name. Unless it's given a subject, one that replies to none
// begins a thread with a subject of its own.
pub fn email(
  number: Int,
  sender: Member,
  replies_to: [Int],
  text: Str,
  subject: Str? = none,
) -> Mail {
  usual = if replies_to.is_empty() and number > 1 { "Topic {number}" } else { "Last call" }
  Mail {
    ..message(number, sender.name, replies_to, text, subject else usual),
    sender: Person { name: sender.full_name, address: sender.name },
  }
}

// The senders of records whose reports show a name and an address.
pub const ann = Member.ann.mailbox()
pub const bob = Member.bob.mailbox()
pub const cy = Member.cy.mailbox()
pub const dee = Member.dee.mailbox()
pub const pat = "Pat Chair <pat@example.org>"

pub fn march(day: Int) -> Text { "{day} Mar 2026 09:00:00 +0000" }

// Returns a message as it is in a file. With no `date`, its number is its day in March 2026.
pub fn record(
  number: Int,
  sender: Str,
  replies_to: [Int],
  text: Str,
  subject: Str = "",
  date: Str? = none,
) -> Text {
  "{header(number, sender, replies_to, subject, date)}\n{text}"
}

// Returns the fields of a record, to which a test may add more.
pub fn header(
  number: Int,
  sender: Str,
  replies_to: [Int],
  subject: Str = "",
  date: Str? = none,
) -> Text {
  """
    Message-ID: <{number}@x>
    References: {replies_to.map(id => "<{id}@x>").join(" ")}
    From: {sender}
    Date: {date else march(number)}
    Subject: {subject}

    """
}

pub fn mbox_of(records: [Text]) -> Text { records.map(text => "From list\n{text}\n\n").join("") }

pub fn parsed(text: Str) -> Mail { mail.parse(text) else panic("that's mail") }

// Returns each objection's text, and after it what each sender did about it, and in what words.
pub fn story(mails: [Mail]) -> List<Text> {
  debate.follow(threads.build(mails), Tags()).objections.flat_map(raised => {
    var lines: List<Text> = [raised.paragraph.text()]
    for event in raised.course {
      lines.push("{event.sender} {event.act.name} {event.text}".trim_end())
    }

    lines
  })
}

pub fn doubts(mails: [Mail]) -> List<debate.Doubt> {
  debate.follow(threads.build(mails), Tags()).notes.map(note => note.doubt)
}

pub fn quote(text: Str) -> Text { text.lines().map(line => "> {line}").join("\n") }

// What lists add to the end of a message.
pub table Footer | text: Str {
  mailman        | "_______________________________________________\nwidgets mailing list\nwidgets@x\nhttps://x/mailman/listinfo/widgets"
  mailman_3      | "-- \nlast-call mailing list -- last-call@x\nTo unsubscribe send an email to last-call-leave@x"
  short          | "_____\nwg mailing list"
  groups_io      | "-=-=-=-=-=-=-=-=-=-=-=-\nGroups.io Links: You receive all messages sent to this group.\n-=-=-=-=-=-=-=-=-=-=-=-"
  ezmlm          | "------------------------------\nTo unsubscribe, e-mail: wg-unsubscribe@x\n\nThe list has a code of conduct."
  google         | "-- \nYou received this message because you are subscribed to the group."
}

pub type Few = Int where 0 <= it <= 2

pub type Opening =
  | dashes
  | next_part
  | pgp
  | closing
  | full_name
  | first_name
  | dashed_name
  | thanks

pub type Rest = nothing | job_title | disclaimer
pub data SignOff { opening: Opening, rest: Rest, has_gap: Bool }

pub table Greeting | text: Str {
  hi               | "Hi Ann,"
  lower_case       | "hi ann"
  hello            | "Hello!"
  name             | "Ann,"
  group            | "All,"
  two_people       | "Dear Ann and Bob,"
  time_of_day      | "Good morning, everyone,"
}

pub fn SignOff.text(self, sender: Member) -> Text {
  opening = match @opening {
    :dashes => "-- "
    :next_part => "-------------- next part --------------"
    :pgp => "-----BEGIN PGP SIGNATURE-----"
    :closing => "Best regards,"
    :full_name => "{sender.full_name}"
    :first_name => "{sender.first_name}"
    :dashed_name => "-- {sender.first_name}"
    :thanks => "Thanks, {sender.first_name}"
  }

  rest = match @rest {
    :nothing => ""
    :job_title => "\nPrincipal Engineer, Example Corp"
    :disclaimer => "\n\nOrbit Networks\n\nThis email is confidential."
  }

  (if @has_gap { "\n\n" } else { "\n" }) + opening + rest
}
