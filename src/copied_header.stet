// The header that a mail program writes above a message that it copies without marks.
import unicode

type Field = from | sent | date | subject | recipient

table field_named(name: Str) -> Field? {
  "from" or "von" or "de" or "da" or "van" or "från" or "fra" or "od" or "от" => :from
  "发件人" or "寄件者" or "差出人" or "보낸 사람" => :from
  "sent" or "gesendet" or "envoyé" or "enviado" or "enviado el" or "enviada em" => :sent
  "inviato" or "verzonden" or "skickat" or "sendt" or "wysłano" or "отправлено" => :sent
  "发送时间" or "寄件日期" or "送信日時" or "보낸 날짜" => :sent
  "date" or "datum" or "fecha" or "data" or "dato" or "дата" or "日期" or "日付" or "날짜" => :date
  "subject" or "betreff" or "objet" or "asunto" or "assunto" or "oggetto" => :subject
  "onderwerp" or "ämne" or "emne" or "temat" or "тема" => :subject
  "主题" or "主旨" or "件名" or "제목" => :subject
  "to" or "cc"                         => :recipient
  else                                 => none
}

const edges = ascii_set(" \t-:*")
const max_name_bytes = 32

// Returns the field that a line seems to be.
fn field_of(line: Str) -> Field? {
  (name, rest) =
    unicode.split_prefix_where(line.first_bytes(max_name_bytes), c => c is not ':' | '：')
  if rest.is_empty() { return none }
  field_named(unicode.lower(unicode.trim(name.trim_chars(edges))))
}

// A header's first lines may have blank ones between them. Wrapped recipients can make it long.
const min_lines = 6
const max_lines = 60

// Returns how many of `lines` the header or the banner that begins there takes up, if there's one.
pub fn size(lines: [Str]) -> Size? {
  first = try lines.first()
  is_banner = is_known_banner(first)
  is_dashed = first.trim().starts_with("--") and first.trim().ends_with("--")
  if not is_banner and not is_dashed { return size_of_fields(lines) }
  below = size_of_fields(lines[1..]) else return if is_banner { 1 } else { none }
  below + 1
}

fn size_of_fields(lines: [Str]) -> Size? {
  if field_of(try lines.first()) is none { return none }
  near = lines.first_items(max_lines)
  end = near.find_where(line => line.is_blank()) else near.size

  fields = near.first_items(max(end, min_lines)).map(line => field_of(line))
  has_sender = fields[..end].has(:from)
  is_header = has_sender and (fields.has(:sent) or (fields.has(:date) and fields.has(:subject)))
  if is_header { end } else { none }
}

fn is_known_banner(line: Str) -> Bool {
  banner = line.trim_chars(edges)
  ["original message", "forwarded message", "begin forwarded message"].any(
    known => banner.equals_no_case_ascii(known)
  )
}

// Whether a line may begin a header whose other fields have been trimmed away.
pub fn names_sender(line: Str) -> Bool {
  line.cut(':') is (name, some(_)) and name.trim_chars(edges).equals_no_case_ascii("from")
}
