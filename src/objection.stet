// One objection and its course. The rules on who may raise, answer and withdraw it are all here.
import unicode
import ./body { Paragraph }
import ./mail { Person }

// What a message does about an objection, whoever sent it.
pub type Deed = replies | agrees | may_reply | passes_over | withdraws

// What that counts as, given who sent it.
pub type Act = answered | followed_up | supported | unclear | passed_over | withdrawn | refused

pub type Status = unanswered | answered | withdrawn

// `mail` is the message's index in the archive, and `sender` is an address.
// `is_ruled` says that the chair has ruled on whether it's an answer.
pub data Event { mail: Size, sender: Text, act: Act, text: Text, is_ruled: Bool = false }

// Whether it's a line of that message which a ruling would change, as any is but a withdrawal's.
fn Event.is_reply_from(self, mail: Size) -> Bool {
  @mail == mail and @act is not :withdrawn | :refused
}

// Why a ruling on a reply can't be made.
pub table Obstacle | message: Str {
  own_message      | "that reply is the objection's own message"
  read_before      | "that reply is read before the objection"
  auto_reply       | "an automatic reply can't answer an objection"
  author           | "an objection's author can't answer it"
  namesake         | "somebody with the author's name can't answer an objection"
  unknown_sender   | "an unknown sender can't answer an objection"
}

// `is_ruled` says that a ruling calls it an objection, whether or not it has a tag.
pub type Objection {
  pub readonly mail: Size,
  pub readonly author: Person,
  pub readonly paragraph: Paragraph,
  pub readonly is_ruled: Bool,
  pub readonly course: List<Event>,
}
  // A quotation is never an objection.
  claim @paragraph.depth == 0

  // Only its author withdraws it, and only somebody else answers it.
  claim every event in @course {
    if event.act is :withdrawn { event.sender == @author.address and event.sender != "" }
  }
  claim every event in @course {
    if event.act is :answered { event.sender != @author.address }
  }

// Returns the objection that a paragraph raises, if it does.
pub fn raise(
  mail: Size,
  author: Person,
  paragraph: Paragraph,
  is_ruled: Bool = false,
) -> Objection? {
  claim (result is not none)
    == (paragraph.depth == 0
      and (paragraph.role is :untagged_objection
        or (paragraph.role is :tagged(tag) and tag.kind is :objection)))
  claim if result is some(raised) {
    (raised.mail, raised.author, raised.paragraph) == (mail, author, paragraph)
      and raised.course.is_empty()
  }

  if paragraph.depth > 0 or not paragraph.is_objection() { return none }
  Objection { mail, author, paragraph, is_ruled, course: [] }
}

// `maybe_author` can neither withdraw nor answer. It's an unknown sender, or the author's name at
// another address.
type Sender = author | maybe_author | other

table act_of(deed: Deed, sender: Sender) -> Act {
  :withdraws   | :author => :withdrawn
  :withdraws   | _       => :refused
  :passes_over | _       => :passed_over
  _            | :author => :followed_up
  :agrees      | _       => :supported
  :replies     | :other  => :answered
  _            | _       => :unclear
}

pub fn Objection.is_by(self, person: Person) -> Bool {
  person.address == @author.address and person.address != ""
}

fn Objection.sender_of(self, person: Person) -> Sender {
  if @is_by(person) { return :author }
  if person.address == "" or @author.address == "" { return :maybe_author }
  if @has_authors_name(person) { :maybe_author } else { :other }
}

fn Objection.has_authors_name(self, person: Person) -> Bool {
  person.name != "" and unicode.equals_no_case(person.name, @author.name)
}

// Whether two people are known to be different. A name at two addresses may be one person's.
pub spec fn is_another(one: Person, other: Person) -> Bool {
  one.address != other.address
    and one.address != ""
    and other.address != ""
    and (one.name == "" or not unicode.equals_no_case(one.name, other.name))
}

pub fn Objection.record(edit self, mail: Size, sender: Person, deed: Deed, text: Str) {
  claim @mail == old @mail and @author == old @author and @paragraph == old @paragraph

  // It's withdrawn just when its author says so, and then it stays withdrawn.
  claim (@status() is :withdrawn)
    == ((old self).status() is :withdrawn
      or (deed is :withdraws and sender.address == @author.address and sender.address != ""))

  // Nothing else but another person's reply takes it off the list of the unanswered.
  claim if (old self).status() is :unanswered and @status() is :answered {
    deed is :replies and sender.address != @author.address
  }

  // Nobody who may be its author answers it, and anybody else's reply does.
  claim @has(:answered)
    == ((old self).has(:answered) or (deed is :replies and is_another(sender, @author)))

  claim @course.size == old @course.size + 1 and @course[..@course.size - 1] == old @course
  claim @course.last() is some(event) and event.mail == mail and event.sender == sender.address

  @course.push(Event { mail, sender: sender.address, act: act_of(deed, @sender_of(sender)), text })
}

// Rules on whether a message answers it, or returns why it can't. If the message has no line to
// rule on, it gets one at `turn` in the course.
pub fn Objection.rule(
  edit self,
  mail: Size,
  sender: Person,
  is_answer: Bool,
  turn: Size,
) -> Obstacle? {
  require turn <= @course.size
  claim @mail == old @mail and @author == old @author and @paragraph == old @paragraph
  claim if result is not none { @course == old @course }

  // Nobody who may be its author is ruled to answer it, and any other ruling is made.
  claim (result is none)
    == (not is_answer
      or (sender.address != ""
        and sender.address != @author.address
        and (sender.name == "" or not unicode.equals_no_case(sender.name, @author.name))))
  claim if result is none { @shows_ruling(mail, is_answer) }

  // No line is added or lost but the reply's own, and no withdrawal.
  claim every event in @course {
    (old @course).has(event)
      or (event.mail == mail and event.sender == sender.address and event.act is not :withdrawn)
  }

  claim every event in old @course {
    if event.mail != mail or event.act is :withdrawn | :refused { @course.has(event) }
  }

  if is_answer and sender.address == "" { return :unknown_sender }
  if is_answer and @is_by(sender) { return :author }
  if is_answer and @has_authors_name(sender) { return :namesake }

  if not @course.any(event => event.is_reply_from(mail)) {
    @course.insert(turn, Event { mail, sender: sender.address, act: :passed_over, text: "" })
  }

  @course = @course.map(event => {
    if not event.is_reply_from(mail) { return event }
    Event {
      mail,
      sender: sender.address,
      act: ruled_act(is_answer, event.act),
      text: event.text,
      is_ruled: true,
    }
  })

  none
}

// Whether a message has a line that's by ruling, and is an answer or no possible one, as was ruled.
pub spec fn Objection.shows_ruling(self, mail: Size, is_answer: Bool) -> Bool {
  @course.any(
    event => event.mail == mail and event.is_ruled and event.act is not :withdrawn | :refused
  )
    and every event in @course {
      if event.mail == mail and event.act is not :withdrawn | :refused {
        if is_answer { event.act is :answered } else { event.act is not :answered | :unclear }
      }
    }
}

// A follow-up stays one, since its author has still had the last word.
table ruled_act(is_answer: Bool, act: Act) -> Act {
  true  | _            => :answered
  false | :followed_up => :followed_up
  false | _            => :passed_over
}

pub fn Objection.has(self, act: Act) -> Bool { @course.any(event => event.act == act) }

pub fn Objection.status(self) -> Status {
  claim (result is :unanswered)
    == every event in @course { event.act is not :answered | :withdrawn }

  if @has(:withdrawn) { :withdrawn } else if @has(:answered) { :answered } else { :unanswered }
}

// Whether its author has come back to it since the last answer.
pub fn Objection.is_pressed(self) -> Bool {
  @status() is :answered
    and @course.last_where(event => event.act is :answered | :followed_up)?.act == :followed_up
}

pub fn Objection.label(self) -> Str? { @paragraph.label() }
