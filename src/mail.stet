// One message, as its header and text describe it.
import unicode
import zone
import extra/mime
import ./attachments
import ./footers
import ./html_text

// `address` identifies the person. It's in lower case, and is empty if the sender is unknown.
pub data Person { name: Text, address: Text }

pub data Mail {
  id: Text?,
  sender: Person,
  sent: Moment?,
  subject: Text,
  references: List<Text>,  // the ids of the messages that led to this one, ending with its parent
  text: Text,  // without its footer, so it's `full_text` that is read
  footer: Text = "",  // what lists seem to have added after the text
  is_damaged: Bool = false,  // some of its text may not have been read
  has_unread_part: Bool = false,  // such as an attachment
  is_auto_reply: Bool = false,  // such as an out-of-office notice
}

// Whether the messages are in order of date, with the undated ones last.
pub spec fn are_by_date(mails: [Mail]) -> Bool {
  every later in 0..mails.size {
    every earlier in 0..later {
      if mails[later].sent is some(moment) {
        mails[earlier].sent is some(before) and before <= moment
      }
    }
  }
}

// Returns none if `bytes` isn't mail at all.
pub fn parse(bytes: [u8]) -> Mail? {
  (message, problems) = mime.parse(bytes, mime.Limits {})
  headers = message.headers
  if ["from", "date", "subject", "message-id"].all(name => headers.get(name) is none) {
    return none
  }

  parts = message.body_parts("text/plain")
  texts = parts.map(part => text_of(part))
  whole = texts.join("\n\n")
  (text, footer) = footers.cut(whole.trim_end())
  Mail {
    id: ids_in(headers, "message-id").first(),
    sender: sender_of(headers),
    sent: date_of(headers),
    subject: (headers.get_text("subject") else "").words().list().join(" "),
    references: references_of(headers),
    text,
    footer,
    is_damaged: not problems.is_empty() or parts.any(part => not can_decode(part)),
    has_unread_part: attachments.any_unread(message, parts, texts),
    is_auto_reply: is_auto_reply(headers),
  }
}

// Duplicates of a message are matched by their text, so it mustn't depend on a file's line endings.
fn text_of(part: mime.Part) -> Text {
  var text = part.text_lossy()
  if text.has('\r') { text = text.replace("\r\n", "\n") }
  if part.headers.content_type() == "text/html" { html_text.convert(text) } else { text }
}

fn can_decode(part: mime.Part) -> Bool {
  _ = part.decoded_body_strict() catch _ { return false }
  true
}

// The keyword may have comments around it, and parameters after it (RFC 3834).
fn is_auto_reply(headers: mime.Headers) -> Bool {
  value = headers.get_text("auto-submitted") else return false
  uncommented = value.split('(').map(piece => piece.cut_last(')').1 else piece).join(" ")
  uncommented.cut(';').0.trim().equals_no_case_ascii("auto-replied")
}

fn ids_in(headers: mime.Headers, field: Str) -> List<Text> {
  value = headers.get(field) else return []
  ids = mime.parse_message_ids(value).filter(id => not id.is_empty())
  is_bare_id = ids.is_empty() and value.has('@') and value.words().count() == 1
  if is_bare_id { [value.utf8_lossy()] } else { ids }
}

fn references_of(headers: mime.Headers) -> List<Text> {
  var references = ids_in(headers, "references")
  if ids_in(headers, "in-reply-to").first() is some(parent) {
    if references.find(parent) is some(at) { references.truncate(at) }
    references.push(parent)
  }

  references
}

// A date with no known zone is taken as UTC, as RFC 5322 says.
fn date_of(headers: mime.Headers) -> Moment? {
  written = try zone.parse_email_date(try headers.get_text("date"))
  local = written.local_time()
  written.moment() else local.date.at(local.time)
}

fn sender_of(headers: mime.Headers) -> Person {
  sender = person_in(headers, "from") else return Person { name: "", address: "" }

  // Some lists send everyone's mail from their own address, as "Ann via List". That address alone
  // would make all of those people one author. In round brackets, "via List" isn't in the name.
  written = before_via(sender.name)
  if written is none and before_via(headers.get_text("from") else "") is none { return sender }
  if person_in(headers, "x-original-from") is some(original) { return original }
  name = without_edges(written else sender.name)
  Person {
    name,
    address: if name.is_empty() { "" } else { "{unicode.name_key(name)} via {sender.address}" },
  }
}

// Returns what comes before the word "via".
fn before_via(text: Str) -> Str? {
  var start = 0
  while text[start..].bytes.find_bytes("via ") is some(found) {
    before = text[..start + found]
    if before.chars.last() is not some(last) or may_lead_to_via(last) { return before }
    start = before.size + 1
  }

  none
}

fn without_edges(name: Str) -> Str {
  rest = unicode.split_prefix_where(name, c => is_quoting(c)).1
  unicode.split_suffix_where(rest, c => may_lead_to_via(c)).0
}

fn may_lead_to_via(c: Char) -> Bool { is_quoting(c) or c is '(' | '[' | '<' | '{' }

fn is_quoting(c: Char) -> Bool {
  c.is_space() or c is '"' | '\'' | '\\' | '“' | '”' | '‘' | '’' | '„' | '«' | '»'
}

fn person_in(headers: mime.Headers, field: Str) -> Person? {
  value = try headers.get(field)

  // Pipermail's archives write "ann at example.org (Ann Lee)".
  written = if value.has('@') { copy value } else { value.replace(" at ", "@") }
  mailbox = try mime.parse_mailboxes_lossy(written).first()
  name = if mailbox.name.is_blank() { final_comment(value) else "" } else { mailbox.name }
  Person { name: name.trim(), address: unicode.name_key(mailbox.address) }
}

fn final_comment(value: [u8]) -> Text? {
  (_, comment) = (try value.strip_suffix(")")).cut('(')
  mime.decode_header_text(try comment)
}

// Returns the text to read. The footer is only kept apart so that duplicates can be matched without
// it, and that test is loose enough to take some of the sender's words. footers.stet says more.
pub fn Mail.full_text(self) -> Text { @text + @footer }

pub fn Person.full_name(self) -> Text {
  if @address.is_empty() {
    "an unknown sender"
  } else if @name.is_empty() {
    @address
  } else {
    "{@name} <{@address}>"
  }
}
