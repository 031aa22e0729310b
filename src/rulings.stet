// Reads the chair's file of rulings, and finds the messages that they name.
import unicode
import ./mail { Mail }
import ./people { Address, People }
import ./period { Period }
import ./phrase { Phrase }

// Some words in one message.
pub data Pick { mail: Size, words: Phrase }

// An address, and how the chair wrote it.
pub data Named { address: Address, written: Text }

// A message is given by its index in the archive.
pub type Decision =
  | answer(Pick, reply: Size, is_answer: Bool)
  | objection(Pick)
  | same_person(Named, Named)
  | checked(Size)

// `line` is its number in the file. `reason` begins with its "because", or is empty.
pub data Ruling { line: Size, decision: Decision, reason: Text }

pub type Rulings {
  pub readonly all: List<Ruling>,  // in the file's order
  pub readonly people: People,
  objections: Map<Size, List<Phrase>>,  // by message
}
  // No ruling that joins two addresses is undone by another.
  claim every ruling in @all {
    if ruling.decision is :same_person(one, other) {
      @people.identity(one.address) == @people.identity(other.address)
    }
  }

pub fn Rulings.new() -> Rulings { Rulings { all: [], people: People(), objections: Map() } }

fn Rulings.add(edit self, take ruling: Ruling) {
  match ruling.decision {
    :objection(pick) => @objections.get_or_insert(pick.mail, []).push(pick.words)
    :same_person(one, other) => @people.join(one.address, other.address)
    :answer(_, _, _) | :checked(_) => {}
  }

  @all.push(ruling)
}

// Returns the words of a message that are ruled to be objections.
pub fn Rulings.objections_in(self, mail: Size) -> List<Phrase> { @objections.get(mail) else [] }

// Whether some lines of a message have words that are ruled to be an objection.
pub fn Rulings.has_objection_in(self, mail: Size, lines: [Text]) -> Bool {
  @objections.get(mail) is some(phrases) and phrases.any(phrase => phrase.is_in(lines))
}

pub data BadRuling { line: Size, message: Text }

pub fn Ruling.problem(self, message: Str) -> BadRuling { BadRuling { line: @line, message } }

// The problem with words that aren't in just one of `places`.
pub fn Ruling.misses(self, pick: Pick, is_ambiguous: Bool, places: Str) -> BadRuling {
  how_many = if is_ambiguous { "more than one" } else { "none" }
  @problem("\"{pick.words.written}\" is in {how_many} of {places}")
}

// No ruling can name a message from before the period, or an address that only those have.
pub fn parse(text: Str, mails: [Mail], period: Period = Period {}) -> Rulings {
  var rulings = Rulings(), reader = Reader(mails, period)
  for at, whole in text.lines() {
    line = whole.trim()
    if line.is_empty() or line.starts_with("#") { continue }
    reader.line = at + 1
    rulings.add(reader.ruling(line) else fail reader.problem("this isn't a ruling"))
  }

  rulings
}

// `ids` has the messages that have each id. The keys of both maps are as the report shows them.
type Reader { line: Size, ids: Map<Text, List<Size>>, addresses: Map<Text, Address> }

fn Reader.new(mails: [Mail], period: Period) -> Reader {
  var reader = Reader { line: 0, ids: Map(), addresses: Map() }
  for index, mail in mails {
    if period.leaves_out(index) { continue }
    if mail.id is some(id) { reader.ids.get_or_insert("<{id}>", []).push(index) }
    address = Address.of(mail.sender.address) else continue
    reader.addresses["<{address}>"] = address
    if mail.sender.name.is_empty() { reader.addresses[address] = address }
  }

  reader
}

fn Reader.problem(self, message: Str) -> BadRuling { BadRuling { line: @line, message } }

// Returns none if the line is in none of the forms. Names are only looked up once it's in one.
fn Reader.ruling(self, line: Str) -> Ruling? {
  (name, rest) = leading_name(line)
  if rest.strip_prefix("\"") is some(quoted) {
    // The words and the reason may have quotation marks of their own.
    for at, byte in quoted.bytes {
      if byte == '"' and @ruling_on(name, quoted[..at], quoted[at + 1..]) is some(ruling) {
        return ruling
      }
    }
  }

  if after(rest, "is the same person as") is some(named) {
    (other, reason) = try name_and_reason(named)
    return Ruling { line: @line, decision: :same_person(@named(name), @named(other)), reason }
  }

  reason = try reason_in(try after(rest, "is checked"))
  Ruling { line: @line, decision: :checked(@mail(name)), reason }
}

// Reads what follows the quoted `words`.
fn Reader.ruling_on(self, id: Str, words: Str, rest: Str) -> Ruling? {
  if after(rest, "is an objection") is some(end) {
    reason = try reason_in(end)
    return Ruling { line: @line, decision: :objection(@pick(id, words)), reason }
  }

  answered = after(rest, "is answered by")
  (reply, reason) = try name_and_reason(try (answered else after(rest, "is not answered by")))
  decision: Decision = :answer(@pick(id, words), @mail(reply), answered is not none)
  Ruling { line: @line, decision, reason }
}

fn Reader.pick(self, id: Str, words: Str) -> Pick { Pick { mail: @mail(id), words: Phrase(words) } }

// A reused id names neither message, or mail that's added could take a ruling over.
fn Reader.mail(self, id: Str) -> Size {
  found = @ids.get(id) else fail @problem("no message has the id {id}")
  [index] = found else fail @problem("more than one message has the id {id}")
  index
}

fn Reader.named(self, written: Str) -> Named {
  address = @addresses.get(unicode.name_key(written))
    else fail @problem("no message is shown as sent by {written}")
  Named { address, written }
}

fn name_and_reason(text: Str) -> (Str, Str)? {
  (name, end) = leading_name(text)
  if name.is_empty() { none } else { (name, try reason_in(end)) }
}

// Splits off an id or an address, which may have spaces if it's in angle brackets.
fn leading_name(text: Str) -> (Str, Str) {
  for at, byte in text.bytes {
    if byte.is_space() and (text[0] != '<' or text[at - 1] == '>') {
      return (text[..at], text[at..].trim_start())
    }
  }

  (text, "")
}

// Returns what follows `keywords`, if `text` begins with them.
fn after(text: Str, keywords: Str) -> Str? {
  var rest = text
  for keyword in keywords.words() {
    if rest.words().first() != keyword { return none }
    rest = rest.trim_start()[keyword.size..]
  }

  rest.trim_start()
}

// Returns the end of a line, if that's nothing or a reason.
fn reason_in(end: Str) -> Str? {
  if end.is_empty() or not (try after(end, "because")).is_empty() { end } else { none }
}
