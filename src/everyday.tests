// The habits of everyday mail, such as signing it, mustn't change what becomes of an objection.
import ./debate
import ./sample_reports { ruled_report }
import ./mail { Mail }
import ./samples { Few, Greeting, Member, SignOff, cipher, doubts, email, quote, story, timer }
import ./tags { Tags }
import ./threads

const ann_wrote = "On Mon, 2 Mar 2026 at 09:00, Ann Lee <ann@example.org> wrote:"

// Ann sends `first`, and Bob replies with `reply`.
fn exchange(first: Str, reply: Str) -> List<Text> {
  story([email(1, :ann, [], first), email(2, :bob, [1], reply)])
}

test "a sign-off doesn't answer the objection above it" {
  sign_off = each(
    "\nRegards,\nBob Roy\nPrincipal Engineer, Example Corp",
    "\nThanks, Bob",
    "-------------- next part --------------\nAn HTML attachment was scrubbed...\nURL: <http://x/a>",
    "\n-- \n\nExample Labs, Lagos\n\nThis email is confidential.",
    "-----BEGIN PGP SIGNATURE-----\n\niQEzBAEBCAAdFiEE\n-----END PGP SIGNATURE-----",
  )
  reply = "{ann_wrote}\n> {timer}\n\nWe'll make it 30 seconds.\n\n> {cipher}\n{sign_off}"
  expect exchange("{timer}\n\n{cipher}", reply)
    == [timer, "bob answered We'll make it 30 seconds.", cipher, "bob passed_over"]
}

test "words after a closing may have answered, and a name there hasn't" {
  reply = "> {timer}\n\nThanks,\nwe'll make it 30 seconds.\n\n> {cipher}\n\nThanks,\nBob Roy"
  expect exchange("{timer}\n\n{cipher}", reply)
    == [timer, "bob unclear Thanks, we'll make it 30 seconds.", cipher, "bob passed_over"]
}

type LineLength = Int where 1 <= it <= 7

test "a reply that opens with a closing is shown just when its next line has five words" (
  length: LineLength,
  greeting: Greeting?,
  has_gap: Bool,
  sign_off: SignOff?,
) {
  closing = each("Thanks,", "Thank you,", "Best regards,")
  line = "We'll re-run it, with 3.5 more seconds".words().list()[..length].join(" ") + " -"
  reply = (if greeting is some(opening) { "{opening.text}\n" } else { "" })
    + "{closing}{if has_gap { "\n\n" } else { "\n" }}{line}\nthat should be enough for any link."
    + (sign_off?.text(:bob) else "\n\nThis is another paragraph of mine.")
  text = each("{reply}", "> {timer}\n\n{reply}", "{reply}\n\n{ann_wrote}\n> {timer}")
  shown = "bob unclear {closing} {line} that should be enough for any link."
  expect exchange(timer, text) == [timer, if length >= 5 { shown[..] } else { "bob passed_over" }]
}

test "a closing shows nothing more after other words, above an attribution or from the author" {
  closed = "Thanks,\nthat should be enough for any link."
  expect exchange(
    timer,
    each("-- \n{closed}", "Bob\n\n{closed}", "Thanks,\n{ann_wrote}\n> {timer}"),
  ) == [timer, "bob passed_over"]
  expect story([
    email(1, :ann, [], timer),
    email(2, :bob, [1], each("Fixed.\n\n{closed}", "Fixed.")),
    email(3, :ann, [2], closed),
  ]) == [timer, "bob answered Fixed."]
}

test "words after a closing don't keep the words at the top from answering" {
  closed = "Thanks, that should be enough for any link."
  expect exchange(timer, "Fixed.\n\n> {timer}\n\n{closed.replace(", ", ",\n")}")
    == [timer, "bob answered Fixed.", "bob unclear {closed}"]
}

test "the objector's sign-off isn't a point, and a reply is shown without its own" {
  expect exchange(
    "{timer}\n\nBest regards,\nAnn Lee\nOrbit Networks",
    "We'll make it 30 seconds.\n-Bob\n\n{ann_wrote}\n> {timer}\n>\n> Best regards,\n> Ann Lee\n> Orbit Networks",
  ) == [timer, "bob answered We'll make it 30 seconds."]
}

test "the header that comes with a PGP signature isn't an answer" {
  header = "-----BEGIN PGP SIGNED MESSAGE-----\nHash: SHA256"
  expect exchange(timer, "{header}\n\n+1\n-----BEGIN PGP SIGNATURE-----\n\niQEzBAEBCAAdFiEE")
    == [timer, "bob supported +1"]
}

test "a sign-off ends at the next quotation or tag" {
  expect exchange(timer, "Regards,\nBob\n\n> {timer}\nFixed.\nBob\n{cipher}\nBob")
    == [timer, "bob unclear Fixed.", cipher]
  expect exchange(timer, "Bob\n\n{ann_wrote}\n{timer}\n\nFixed.") == [timer, "bob answered Fixed."]
}

test "in a quotation, only its own author's name begins a sign-off" {
  first = "{timer}\n\nThanks, Bob.\n\nThere is a typo on page four."
  expect exchange(first, "{quote(first)}\nFixed.") == [timer, "bob unclear Fixed."]
}

test "a reply to a postscript doesn't answer the objection" {
  postscript = "P.S. There is a typo on page four."
  expect exchange("{timer}\nAnn{each("\n", "\n\n")}{postscript}", "> {postscript}\nFixed.")
    == [timer, "bob unclear Fixed."]
}

test "nor does one below a quotation of the whole email" {
  first = "{timer}\n\nRegards,\nAnn\n\nP.S. There is a typo on page four."
  expect exchange(first, "{quote(first)}\n\nTypo fixed.") == [timer, "bob unclear Typo fixed."]
}

test "a signed objection is still found when it's wrapped again or pasted" {
  short = "[OBJECTION] The timer is too short for us."
  (reply, act) =
    each(("> {short} Ann Lee\nFixed.", "answered"), ("{short}\nAnn Lee\n\nFixed.", "unclear"))
  expect exchange("{short}\nAnn Lee", reply) == [short, "bob {act} Fixed."]
}

test "a pasted sign-off doesn't answer the objection that it was pasted with" {
  signed = "{timer}\n\nAnn Lee\nOrbit Networks"
  expect exchange(signed, each("", "{ann_wrote}\n") + signed) == [timer, "bob passed_over"]
}

test "the thanks above a quoted name aren't a point" {
  signed = "{timer}\n\nThanks\nAnn\nOrbit Networks"
  expect story([email(1, :ann, [], signed), email(2, :bob, [], "{quote(signed)}\nFixed.")])
    == [timer, "bob answered Fixed."]
}

test "words under a quoted `-- ` aren't the end of that line" {
  expect story([
    email(1, :ann, [], timer),
    email(2, :bob, [1], "+1\n-- "),
    email(3, :cy, [2], "> +1\n> -- \n+1"),
  ]) == [timer, "bob supported +1", "cy supported +1"]
}

test "a sign-off below a quotation isn't the end of that, even if its author signed the same way" {
  expect exchange("{timer}\nBest regards,\nAnn", "> {timer}\nBest regards,\n\nOrbit Networks")
    == [timer, "bob passed_over"]
}

test "a sign-off is found below words that the parent also wrote" {
  expect story([
    email(1, :ann, [], timer),
    email(2, :cy, [1], "+1\n\nThanks, Cy"),
    email(3, :bob, [2], "+1\n> +1\n>\n> Thanks, Cy"),
    email(4, :dee, [3], "> +1\n> > +1\n> >\n> > Thanks, Cy\nFixed."),
  ]).last() == "dee answered Fixed."
}

const typo = "There is a typo on page four."

test "a reply to one item of a list doesn't answer another" {
  expect exchange(
    "1. {timer}\n2. {typo}\n3. {cipher}",
    "{ann_wrote}\n> 1. {timer}\n> 2. {typo}\n\nFixed.\n\n> 3. {cipher}\n\nWe'll drop it.",
  ) == ["1. {timer}", "bob unclear Fixed.", "3. {cipher}", "bob answered We'll drop it."]
}

test "nor does it if the items are numbered ii., (ii) or 1a." {
  [one, two, three] = each(["i.", "ii.", "iii."], ["(i)", "(ii)", "(iii)"], ["1.", "1a.", "1b."])
  expect story([
    email(1, :ann, [], "{one} {timer}\n{two} {typo}\n{three} {cipher}"),
    email(2, :bob, [1], "> {two} {typo}\n\nFixed."),
    email(3, :cy, [1], "> {three} {cipher}\n\nWe'll drop it."),
  ])
    == [
      "{one} {timer}",
      "bob unclear Fixed.",
      "cy passed_over",
      "{three} {cipher}",
      "bob passed_over",
      "cy answered We'll drop it.",
    ]
}

test "items that are indented deeper stay in the objection" {
  first = "- [OBJECTION] The timer fails in two ways."
  expect story([
    email(1, :ann, [], "{first}\n  - On a satellite link.\n  - On a busy radio link.\n- {typo}"),
    email(2, :bob, [1], "> - {typo}\n\nFixed."),
    email(3, :cy, [1], ">   - On a busy radio link.\n\nWe'll make it 30 seconds."),
  ])
    == [
      "{first} - On a satellite link. - On a busy radio link.",
      "bob unclear Fixed.",
      "cy answered We'll make it 30 seconds.",
    ]
}

test "a short item in a trimmed quotation is another point only if it was one" {
  first = "- [OBJECTION] The timer fails in two ways.\n  - Radio.\n  - Satellite.\n- Timer."
  expect exchange(first, "> - [OBJECTION] [...] in two ways.\n>   - Satellite.\nFixed.")[1]
    == "bob answered Fixed."
  expect exchange(first, "> in two ways.\n> - Timer.\nFixed.")[1] == "bob unclear Fixed."
}

test "a reminder doesn't answer the objection that it introduces, but new text does" {
  expect story([
    email(1, :ann, [], "{timer}\n\n{cipher}"),
    email(2, :dee, [], "This one still has no answer:\n\n> {timer}"),
    email(3, :bob, [1], "> {cipher}\n\nThe new text is:\n\n> Clients MUST use AES."),
  ])
    == [
      timer,
      "dee unclear This one still has no answer:",
      "bob passed_over",
      cipher,
      "bob answered The new text is:",
    ]
}

test "a heading doesn't answer the objection above it" {
  expect exchange("{timer}\n\n{cipher}", "> {timer}\n\nOn the cipher:\n\n> {cipher}")
    == [timer, "bob unclear On the cipher:", cipher, "bob passed_over"]
}

test "a reply to a reminder answers its objection, and a reply to a heading answers none" {
  first = email(1, :ann, [], "{timer}\n\n{cipher}")
  reminder = email(2, :dee, [1], "This one is still open:\nDee\n\n> {timer}")
  expect answered([first, reminder]) == ([], 2)
  expect answered([first, reminder, email(3, :bob, [2], "> This one is still open:\nFixed.")])
    == ([0], 2)
  expect answered([
    first,
    email(2, :dee, [1], "> {timer}\nOn the cipher:\n> {cipher}"),
    email(3, :bob, [2], "> On the cipher:\nFixed."),
  ]) == ([], 2)
}

test "a heading may introduce an objection whose message is missing" {
  expect exchange(timer, "> {timer}\nOn the cipher:\n> {cipher}")
    == [timer, "bob unclear On the cipher:"]
}

test "a greeting or a name doesn't make an answer of +1 or a question" {
  expect story([
    email(1, :ann, [], timer),
    email(2, :cy, [1], "Hi Ann,\n+1\n\n{ann_wrote}\n> {timer}"),
    email(3, :bob, [1], "> {timer}\n\nCan an editor look at this?\nBob"),
  ]) == [timer, "cy supported +1", "bob unclear Can an editor look at this?"]
}

test "a numbered summary doesn't raise its objections again" {
  mails = [
    email(1, :ann, [], "{timer}\n\n{cipher}"),
    email(2, :dee, [], "Still open:\n\n1. {timer}\n2. {cipher}"),
  ]
  expect story(mails) == [timer, "dee unclear Still open:", cipher, "dee unclear Still open:"]
  expect doubts(mails) == [:repeated, :repeated]
}

test "a reply means the same after any greeting, and wherever its first line ends" {
  (start, act) = each(
    ("+1", "supported"),
    ("Me too", "supported"),
    ("Seconded", "supported"),
    ("Agreed", "unclear"),
    ("I agree", "unclear"),
    ("No", "answered"),
    ("Good point", "answered"),
  )
  reply = "{start},{each(" ", "\n")}I've measured it."
  shown = "{start}, I've measured it."
  expect exchange(timer, reply) == [timer, "bob {act} {shown}"]
  expect exchange(timer, "{each(Greeting.all).text}\n{reply}") == [timer, "bob {act} {shown}"]
  expect exchange(timer, "Hi Ann, {shown}") == [timer, "bob {act} Hi Ann, {shown}"]
}

test "a sign-off isn't a point, wherever it's quoted" (sign_off: SignOff) {
  objection = each(timer, "[OBJECTION] The timer is too short for us.")
  signed = objection + sign_off.text(:ann)
  reply = each(
    email(3, :bob, [1], "{quote(signed)}\n\nFixed."),
    email(3, :bob, [1, 2], "{quote(quote(signed))}\n\nFixed."),
    email(3, :bob, [], "{quote(signed)}\n\nFixed."),
    Mail {
      ..email(3, :bob, [], "Fixed.\n\n-----Original Message-----\nFrom: Ann Lee\n\n{signed}"),
      subject: "Last call",
    },
  )
  expect story([email(1, :ann, [], signed), reply]) == [objection, "bob answered Fixed."]
}

test "a postscript is another point, and answers nothing, below any sign-off" (sign_off: SignOff?) {
  postscript = each("\n", "\n\n") + each("P.S.", "PS:", "p.s.") + " There is a typo on page four."
  first = timer + (sign_off?.text(:ann) else "") + postscript
  reply = each(
    "Fixed.",
    "Fixed.\n\n{quote(first)}",
    "{quote(first)}\n\nFixed.",
    "{quote(timer)}\n{sign_off?.text(:bob) else ""}{postscript}",
  )
  expect answered([email(1, :ann, [], first), email(2, :bob, [1], reply)]) == ([], 1)
  expect exchange(first, "> {timer}\nFixed.{postscript}") == [timer, "bob answered Fixed."]
}

// A generated list. Its first item is an objection, and each later one may be.
type Marker =
  | dash
  | star
  | plus
  | bullet
  | dot
  | bracket
  | section
  | letter
  | roman
  | roman_in_brackets
  | capital_roman
  | lettered_number

type Shape = short | long | wrapped | nested | colon
data Item { is_tagged: Bool, shape: Shape, has_gap: Bool }
data Listing { marker: Marker, first_number: u8, indent: Few, first: Shape, later: List<Item> }

const numerals = ["i", "ii", "iii", "iv", "v", "vi", "ix", "x", "xi", "xiv", "xxxviii", "xl"]

fn Marker.text(self, number: Int) -> Text {
  numeral = numerals[number % numerals.size]
  match self {
    :dash => "-"
    :star => "*"
    :plus => "+"
    :bullet => "•"
    :letter => "{"abcdefgh"[number % 8..][..1]})"
    :dot => "{number}."
    :bracket => "({number})"
    :section => "3.{number}"
    :roman => "{numeral}."
    :roman_in_brackets => "({numeral})"
    :capital_roman => "{numeral.upper_ascii()})"
    :lettered_number => "{number / 3}{["", "a", "b"][number % 3]}."
  }
}

fn Listing.items(self) -> List<Item> {
  var all: List<Item> = [Item { is_tagged: true, shape: @first, has_gap: false }]
  all.extend(@later.first_items(4))
  all
}

fn Listing.item_text(self, at: Size) -> Text {
  item = @items()[at]
  indent = " ".repeat(@indent)
  tag = if item.is_tagged { "[OBJECTION] Clause {at} can't stay. " } else { "" }
  "{indent}{@marker.text(Int(@first_number) + at)} {tag}" + match item.shape {
    :short => "Typo{at}."
    :long => "Page {at} is quite wrong."
    :wrapped => "Page {at} is quite\nwrong about case {at}."
    :nested =>
      "Page {at} is wrong twice.\n{indent}   - Once in line {at}.\n{indent}   - And in note {at}."
    :colon => "See page {at}:"
  }
}

fn Listing.text(self, start: Size, end: Size) -> Text {
  List
    .filled_by(end - start, n => {
      (if @items()[start + n].has_gap { "\n" } else { "" }) + @item_text(start + n)
    })
    .join("\n")
    .trim_start_chars("\n")
}

// Returns the numbers of the objections that are answered, counting from 0, and how many there are.
fn answered(mails: [Mail]) -> (List<Size>, Size) {
  all = debate.follow(threads.build(mails), Tags()).objections
  indexes = List<Size>.filled_by(all.size, index => index)
  (indexes.filter(index => all[index].status() is :answered), all.size)
}

test "a reply answers an item only if it quotes just that one" (list: Listing, a: u8, b: u8) {
  items = list.items()
  start = Int(a) % items.size
  end = start + 1 + Int(b) % (items.size - start)
  expected: List<Size> = if end == start + 1 and items[start].is_tagged {
    [items[..start].count(item => item.is_tagged)]
  } else {
    []
  }

  // The quotation may leave out the first line of an item that has more.
  lines = quote(list.text(start, end)).lines().map(line => copy line)
  trimmed = if items[start].shape is :wrapped | :nested { each(0, 1) } else { 0 }
  expect answered([
    email(1, :ann, [], list.text(0, items.size)),
    email(2, :bob, [1], lines[trimmed..].join("\n") + "\n\nFixed."),
  ]) == (expected, items.count(item => item.is_tagged))
}

test "the items of a pasted list don't answer each other" (list: Listing) {
  text = list.text(0, list.items().size)
  pasted = email(2, :bob, each<List<Int>>([], [1]), each("", "{ann_wrote}\n") + text)
  expect answered([email(1, :ann, [], text), pasted])
    == ([], list.items().count(item => item.is_tagged))
}

test "under a tagged subject, items count as they would with blank lines between them" (
  list: Listing,
  a: u8,
  b: u8,
  ruled: List<u8>,
) {
  // With no tag after it, a number such as 3.1 is taken to begin a sentence.
  if list.marker is :section { return }
  items = List.filled_by(
    list.items().size,
    at => list.item_text(at).replace("[OBJECTION] ", "Item{at}: "),
  )
  start = Int(a) % items.size
  quoted = items[start..][..1 + Int(b) % (items.size - start)]
  file = ruled
    .map(n => Int(n) % items.size)
    .filter(at => list.items()[at].is_tagged)
    .map(at => "<1> \"item{at}\" is an objection\n")
    .join("")
  lead = each("", "My comments\n", "My comments\n\n")
  reports = ["\n", "\n\n"].map(gap => {
    first = Mail { ..email(1, :ann, [], lead + items.join(gap)), subject: "[OBJECTION] Last call" }
    ruled_report([first, email(2, :bob, [1], "{quote(quoted.join("\n"))}\n\nFixed.")], file)
  })

  expect reports[0] == reports[1]
}

// A generated reply, which quotes each of Ann's objections in turn.
type Remark = silence | answer | new_text | earlier_words
type Excerpt = whole | trimmed | attributed | with_draft | pasted
data Step { is_introduced: Bool, excerpt: Excerpt, remark: Remark }

// After a silence there has to be a heading, or the reply would be under two objections at once.
fn Step.text(self, number: Size, objection: Str, previous: Step?) -> Text {
  needs_heading = previous?.remark == :silence
  lead = if @is_introduced or needs_heading { "Now for number {number}:\n\n" } else { "" }
  quotation = match @excerpt {
    :whole => "> {objection}"
    :trimmed => "> {objection.trim_prefix("[OBJECTION] ")}"
    :attributed => "{ann_wrote}\n> {objection}"
    :with_draft => "> > Some words of the draft.\n> {objection}"
    :pasted => "{objection}"
  }

  lead + quotation + match @remark {
    :silence => ""
    :answer => "\n\nFixed."
    :new_text => "\n\nThe new text is:\n\n> Clients MUST wait.\n\nIt's in the next draft."
    :earlier_words => "\n\nCy has the fix:\n\n> I'd make it optional."
  }
}

test "words that introduce an objection answer none" (first: Step, second: Step, third: Step) {
  steps = [first, second, third][..each(1, 2, 3)]
  objections = List.filled_by(steps.size, at => "[OBJECTION] Requirement {at} can't be met by us.")
  parts = List.filled_by(steps.size, at => steps[at].text(at, objections[at], steps.get(at - 1)))
  expect answered([
    email(1, :ann, [], objections.join("\n\n")),
    email(2, :ann, [1], "> {objections[0]}\nI'd make it optional."),
    email(3, :bob, [2], parts.join("\n\n")),
  ]).0
    == List<Size>
      .filled_by(steps.size, at => at)
      .filter(at => steps[at].remark is not :silence and steps[at].excerpt is not :pasted)
}

data Numbering { marker: Marker, number: u8 }

fn numbered(numbering: Numbering?, text: Str) -> Text {
  Numbering { marker, number } = numbering else return text
  "{marker.text(number)} {text}"
}

test "a quotation is the same objection, however either is numbered" (
  written: Numbering?,
  quoted: Numbering?,
) {
  start = "[OBJECTION] The timer is"
  objection = "{start} too short for us."
  reply = each(
    numbered(quoted, objection),
    "> {numbered(quoted, objection)}",
    "> {numbered(quoted, start)} [...] too short for us.",
    "> {numbered(quoted, start)} too\nshort for us.",
  )
  summary = "{each("", "> ")}{numbered(quoted, objection)}"
  mails = [
    email(1, :ann, [], numbered(written, objection)),
    email(2, :bob, [1], "{reply}\n\nFixed."),
    email(3, :cy, [], "{summary}\n\nDone."),
  ]
  acts = [reply, summary].map(text => if text.starts_with(">") { "answered" } else { "unclear" })
  expect story(mails)
    == [numbered(written, objection), "bob {acts[0]} Fixed.", "cy {acts[1]} Done."]
  expect not doubts(mails).has(:only_quoted)
}

fn is_answer(reply: Str) -> Bool {
  answered([email(1, :ann, [], timer), email(2, :bob, [1], "> {timer}\n\n{reply}")]).0 == [0]
}

test "everyday agreement, questions and thanks aren't answers" {
  expect not is_answer(
    each(
      "I support this objection.",
      "I strongly agree.",
      "Ann, I agree.",
      "Big +1",
      "Can an editor look at this?\nThanks",
      "Do you mean \"5 seconds?\"",
      "Thanks, Ann.\n\n+1",
      "Thanks for the review.\n\nWhich timer?",
    )
  )
}

table Lead     | text: Str {
  nothing      | ""
  name         | "Ann, "
  addressed    | "Ann: "
  yes          | "Yes - "
  praise       | "Good catch. "
  thanks       | "Thanks Ann, "
  thanks_above | "Thank you for the review, Ann.\n\n"
  greeting     | "Hi all,\n\n"
}

table Ending   | text: Str {
  nothing      | ""
  smile        | " :)"
  thanks       | " Thanks!"
  thanks_below | "\nThanks"
  named_thanks | " Many thanks, Ann."
  signed       | "\n\nCheers,\nBob"
}

// `ADVERB` is where one may go.
table Gist         | text: Str                             | is_answer: Bool {
  agreeing         | "I ADVERB agree with this."           | false
  agreed           | "ADVERB agreed."                      | false
  supporting       | "we ADVERB support this objection."   | false
  objecting        | "I ADVERB object."                    | false
  concerned        | "I ADVERB have the same concern."     | false
  plus_one         | "ADVERB +1"                           | false
  asking           | "Is it ADVERB too short?"             | false
  asking_in_quotes | "Do you ADVERB mean \"5 seconds?\""   | false
  fixing           | "We'll ADVERB make it n + 1 seconds." | true
  disagreeing      | "I ADVERB don't agree."               | true
  explaining       | "Why? We ADVERB support slow links, as agreed in May." | true
}

test "whether a reply answers depends on its gist, and not on the words around it" {
  gist = each(Gist.all)
  text = gist.text.replace("ADVERB ", each("", "also ", "strongly ", "very much "))
  expect is_answer("{each(Lead.all).text}{text}{each(Ending.all).text}") == gist.is_answer
}
