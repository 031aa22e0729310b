// Generated debates in which each sender sets out to do one thing, so that the outcome is known.
// They have labels, tags in the subject, missing messages and people who share a name.
import random
import ./debate { Debate }
import ./mail { Mail, Person }
import ./rulings
import ./samples { message, quote }
import ./tags { Tags }
import ./threads

table Sender | full_name: Str | address: Str {
  ann        | "Ann Lee"      | "ann@x"
  bob        | "Bob Roy"      | "bob@x"
  namesake   | "Ann Lee"      | "lee@y"
  initials   | "A. Lee"       | "ann@x"
  unknown    | ""             | ""
}

fn Sender.is_same_person(self, other: Sender) -> Bool {
  @address == other.address and @address != ""
}

fn Sender.is_surely_another(self, other: Sender) -> Bool {
  @address != other.address
    and @full_name != other.full_name
    and @address != ""
    and other.address != ""
}

table Label | suffix: Str {
  without   | ""
  one       | " 1"
  timer     | " timer"
}

type Form = single | pair | in_subject
type Layout = unquoted | above_quotation | below_quotation
type Position = in_subject | at_top | at_end
type Picks = List<u8> where it.size <= 2

// What a withdrawal in the text says after its tag.
table Remark | text: Str            | names: Label {
  nothing    | ""                   | :without
  one        | " 1"                 | :one
  timer      | " Timer, at last."   | :timer
  moot       | " This is moot now." | :without
}

// A withdrawal quotes the objections that are picked.
type Intent = raise(Form, Label) | reply(Layout) | withdraw(Position, Label, Remark, Picks)
data Post { sender: Sender, parent: u8?, follows_gap: Bool, omits_re: Bool, intent: Intent }
type Posts = List<Post> where it.size <= 10

// `outcome` has the messages that answered or withdrew it.
// `refused` has the address and the words of each other sender who tried to.
data Raised {
  mail: Size,
  author: Sender,
  label: Label,
  text: Text,
  outcome: List<Text> = [],
  refused: List<(Text, Text)> = [],
}

// `topic` is the objection that all of the sender's own `words` are about.
data Sent { parent: Size?, words: Text, topic: Size? = none }

data Script { mails: List<Mail> = [], sent: List<Sent> = [], raised: List<Raised> = [] }

fn Script.play(edit self, post: Post) {
  at = @mails.size
  parent = if at > 0 and post.parent is some(n) { Int(n) % at } else { none }
  var mail = Mail {
    ..message(2 * at, "", [], "", "Topic {at}"),
    sender: Person { name: post.sender.full_name, address: post.sender.address },
  }

  // The odd numbers are missing messages.
  if parent is some(above) {
    mail.references = ["{2 * above}"] + if post.follows_gap { ["{2 * at - 1}"] } else { [] }
    mail.subject = (if post.omits_re { "" } else { "Re: " }) + @mails[above].subject
  }

  sent = match post.intent {
    :raise(form, label) => @raise(post, parent, edit mail, form, label)
    :reply(layout) => @reply(post, parent, edit mail, layout)
    :withdraw(position, label, remark, picks) => @withdraw(
      post,
      parent,
      edit mail,
      position,
      label,
      if position is :in_subject { :nothing } else { remark },
      picks,
    )
  }

  @mails.push(mail)
  @sent.push(sent)
}

fn Script.raise(
  edit self,
  post: Post,
  parent: Size?,
  edit mail: Mail,
  form: Form,
  label: Label,
) -> Sent {
  first = @raised.size
  var paragraphs = List<Text>()
  for own_label in if form is :pair { [label, :without][..] } else { [label][..] } {
    tag = "[OBJECTION{own_label.suffix}] Clause {@raised.size}"
    reason = "Requirement {@raised.size} can't be met."
    text = "{tag}\n{reason}"
    if form is :in_subject { mail.subject = tag }
    paragraphs.push(if form is :in_subject { reason } else { text })
    @raised.push(Raised { mail: @mails.size, author: post.sender, label: own_label, text })
  }

  mail.text = paragraphs.join("\n\n")
  Sent { parent, words: mail.text, topic: if form is :pair { none } else { first } }
}

// From the objection's author, it's a follow-up, which the next reply may answer.
fn Script.reply(edit self, post: Post, parent: Size?, edit mail: Mail, layout: Layout) -> Sent {
  words = "That was measured in test {@mails.size}."
  quotation = quote(parent.map(above => copy @sent[above].words) else "")
  mail.text = match layout {
    :unquoted => words
    :above_quotation => "{words}\n\n{quotation}"
    :below_quotation => "{quotation}\n\n{words}"
  }

  is_lost = post.follows_gap and layout is :unquoted
  topic = if parent is some(above) and not is_lost { @sent[above].topic } else { none }
  if topic is some(index) and post.sender.is_surely_another(@raised[index].author) {
    @raised[index].outcome.push("{@mails.size} answered")
  }

  Sent { parent, words, topic }
}

fn Script.withdraw(
  edit self,
  post: Post,
  parent: Size?,
  edit mail: Mail,
  position: Position,
  label: Label,
  remark: Remark,
  picks: [u8],
) -> Sent {
  tag = "[WITHDRAW{label.suffix}]{remark.text}"
  quoted = if @raised.is_empty() {
    []
  } else {
    Set.of(picks.map(n => Size(Int(n) % @raised.size))).keys()
  }

  quotations = quoted.map(index => quote(@raised[index].text))
  question = "Is this still needed?"
  comments = quotations.map(quotation => "{quotation}\n\n{question}\n\n").join("")
  is_inherited = position is :in_subject and mail.subject.contains(tag)
  if position is :in_subject { mail.subject = "{tag} {mail.subject}" }
  mail.text = match position {
    :in_subject => comments
    :at_top => "{tag}\n\n{comments}"
    :at_end => "{quotations.join("\n>\n")}\n\n{tag}"
  }

  meant = @meant(post, parent, label, quoted)
  own = meant.filter(index => post.sender.is_same_person(@raised[index].author))
  if (if own.is_empty() { meant } else { own }) is [index] and not is_inherited {
    words = if position is :in_subject { mail.subject.cut_text("Re:").0.trim() } else { tag[..] }
    @try_to_withdraw(
      index,
      post.sender,
      if label is :without { remark.names } else { :without },
      words,
    )
  }

  // A tag that the subject already had is no withdrawal, which leaves only a follow-up.
  if is_inherited and quoted is [index] { return Sent { parent, words: question, topic: index } }
  Sent { parent, words: tag }
}

// `named` is the label that the first word after the tag may be.
fn Script.try_to_withdraw(edit self, index: Size, sender: Sender, named: Label, words: Str) {
  if @has_used(sender, named) and named != @raised[index].label { return }
  edit raised = @raised[index]
  is_bare = words.cut(']').1 == ""
  if not is_bare and raised.refused.any(((by, said)) => by != sender.address and said == words) {
    return
  }

  if sender.is_same_person(raised.author) {
    raised.outcome.push("{@mails.size} withdrawn")
  } else {
    raised.refused.push((sender.address, words))
  }
}

fn Script.has_used(self, sender: Sender, label: Label) -> Bool {
  label is not :without
    and @raised.any(raised => raised.label == label and sender.is_same_person(raised.author))
}

// Returns the objections that a withdrawal could mean, whoever raised them.
fn Script.meant(self, post: Post, parent: Size?, label: Label, quoted: [Size]) -> List<Size> {
  all = List<Size>.filled_by(@raised.size, index => index)
  above = all.filter(index => @leads_to(@raised[index].mail, parent))
  if label is not :without {
    labeled = all.filter(index => @raised[index].label == label)
    nearby = labeled.filter(index => above.has(index))
    return if nearby.is_empty() { labeled } else { nearby }
  }

  if not quoted.is_empty() { return quoted }
  if parent is some(at) and not post.follows_gap and @sent[at].topic is some(index) {
    [index]
  } else {
    above
  }
}

fn Script.leads_to(self, earlier: Size, later: Size?) -> Bool {
  later is some(at) and (at == earlier or @leads_to(earlier, @sent[at].parent))
}

fn outcomes(found: Debate) -> List<List<Text>> {
  found.objections.map(raised => {
    raised.course
      .filter(event => event.act is :answered | :withdrawn)
      .map(event => "{event.mail} {event.act.name}")
  })
}

test "each answer and withdrawal reaches the objection that its sender meant" (posts: Posts) {
  var script = Script {}
  for post in posts { script.play(post) }
  expect outcomes(debate.follow(threads.build(script.mails), Tags()))
    == script.raised.map(raised => raised.outcome)
}

test "so it does from a new address each time, if rulings join them" (posts: Posts, seed: u8) {
  var script = Script {}
  for post in posts { script.play(post) }

  // Each address is joined to any earlier one of its sender's, and the lines are in any order.
  var rng = random.new(seed), used = Map<Text, List<Text>>(), file = List<Text>()
  for at, edit mail in script.mails {
    if mail.sender.address.is_empty() { continue }
    edit earlier = used.get_or_insert(mail.sender.address, [])
    mail.sender.address.add("{at}")
    if rng.choice(earlier) is some(other) {
      var pair: List<Text> = ["<{mail.sender.address}>", "<{other}>"]
      rng.shuffle(edit pair)
      file.push(pair.join(" is the same person as "))
    }

    earlier.push(mail.sender.address)
  }

  rng.shuffle(edit file)
  given = rulings.parse(file.join("\n"), script.mails)
  expect outcomes(debate.follow_rulings(threads.build(script.mails), Tags(), given))
    == script.raised.map(raised => raised.outcome)
}
