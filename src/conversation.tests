// Generated conversations, in which each post replies to an earlier one, and may raise objections.
import random
import ./sample_reports { courses, ruled_report }
import ./mail { Mail }
import ./samples { Few, Greeting, Member, SignOff, email, message, quote, story, timer }

type Layout = unquoted | above_quotation | below_quotation | inline
type Response = silence | answer | question | plus_one | agreement | withdrawal

data Post {
  sender: Member,
  parent: u8,
  layout: Layout,
  inline_at: u8,
  response: Response,
  raises: Few,
  has_remark: Bool,
  excerpt: u8?,  // it quotes only this one of its parent's paragraphs
  changes_subject: Bool,
  greeting: Greeting?,
  greets_first: Bool,  // at the message's start, and not above its response
  has_gap: Bool,       // below the greeting
  sign_off: SignOff?,
  trims_courtesies: Bool,  // they're left out of the quotation
}

type Posts = List<Post> where it.size <= 6

fn Response.text(self, number: Int) -> Text {
  match self {
    :silence => ""
    :answer => "That's settled in draft {number}."
    :question => "Can editor {number} look at this?"
    :plus_one => "+1"
    :agreement => "I agree, for reason {number}."
    :withdrawal => "[WITHDRAW]"
  }
}

fn Post.objections(self, number: Int) -> List<Text> {
  List.filled_by(@raises, n => "[OBJECTION] Requirement {number}{n} can't be met.")
}

fn Post.remarks(self, number: Int) -> List<Text> {
  if @has_remark { ["There is a typo on page {number}."] } else { [] }
}

// Returns the paragraphs of its parent that it quotes above its response, and those below.
fn Post.quoted<T: Copy>(self, parent: [T]) -> (List<T>, List<T>) {
  if @layout is :unquoted { return ([], []) }
  quoted = if @excerpt is some(n) { parent[Int(n) % parent.size..][..1] } else { parent }
  at = match @layout {
    :unquoted | :above_quotation => 0
    :below_quotation => quoted.size
    :inline => Int(@inline_at) % (quoted.size + 1)
  }

  (quoted[..at], quoted[at..])
}

// Returns a post's paragraphs, given its parent's. Each courtesy is joined to one of those, so that
// a reply is put in the same place with and without them.
fn Post.paragraphs(self, number: Int, parent: [Text], is_polite: Bool) -> List<Text> {
  (above, below) = @quoted(parent.map(text => quote(text)))
  at = above.size
  own = @objections(number) + @remarks(number)
  var all = above + [@response.text(number)] + below + own
  if is_polite and @greeting is some(greeting) {
    first = if @greets_first or @response is :silence { 0 } else { at }
    all[first] = greeting.text + (if @has_gap { "\n\n" } else { "\n" }) + all[first]
  }

  if is_polite and @sign_off is some(sign_off) {
    last = if @layout is :above_quotation and own.is_empty() { 0 } else { all.size - 1 }
    all[last] += sign_off.text(@sender)
  }

  all
}

fn conversation(posts: [Post], is_polite: Bool) -> List<Mail> {
  var mails: List<Mail> = [email(1, :ann, [], timer)]
  var plain: List<List<Text>> = [[timer]], sent: List<List<Text>> = [[timer]]
  for post in posts {
    number = mails.size + 1
    parent = Int(post.parent) % mails.size
    quoted = if post.trims_courtesies { plain[parent] } else { sent[parent] }
    sent.push(post.paragraphs(number, quoted, is_polite))
    plain.push(post.paragraphs(number, plain[parent], false))
    mails.push(Mail {
      ..email(number, post.sender, [parent + 1], sent[number - 1].join("\n\n")),
      subject: if post.changes_subject { "Topic {number}" } else { mails[parent].subject },
    })
  }

  mails
}

test "a conversation has the same story with and without its courtesies" (posts: Posts) {
  expect story(conversation(posts, is_polite: true)) == story(conversation(posts, is_polite: false))
}

test "a ruled objection has the course that it would have with a tag" (posts: Posts, skip: Few) {
  tagged = conversation(posts, is_polite: each(false, true))
  var mails = copy tagged, told = courses(tagged, ""), file = ""
  for at, post in posts {
    for objection in post.objections(at + 2).last_items(max(post.raises - skip, 0)) {
      words = objection.trim_prefix("[OBJECTION] ")
      for edit mail in mails { mail.text = mail.text.replace(objection, words) }
      told = told.replace("raised it\n| {objection}", "raised it, by ruling\n| {words}")
      file.add("<{at + 2}> \"{words}\" is an objection\n")
    }
  }

  expect courses(mails, file) == told
}

// A model of NOTES.md, which works from what each post is made of. It reads no text, and uses none
// of the program's code.
type Bearing = about(Size) | near(Size) | unrelated

// A paragraph, which was first written in the message at `source`, if that can be told.
// A `:silence` is an empty one.
data Point {
  depth: Size = 0,
  source: Size?,
  text: Text,
  says: Response?,  // none for an objection
  bearing: Bearing = :unrelated,
}

fn Point.objection(self) -> Size? {
  match @bearing {
    :about(index) | :near(index) => index
    :unrelated => none
  }
}

fn Point.unsure(self) -> Point {
  Point { ..self, bearing: if @objection() is some(index) { :near(index) } else { :unrelated } }
}

fn Point.is_blank(self) -> Bool { @says == :silence }

data Message { sender: Member, parent: Size?, points: List<Point> }
data Course { mail: Size, lines: List<Text> }
data Model { messages: List<Message>, courses: List<Course> }

// The objections that some words may be about, and the one that they're clearly about.
data Scope { possible: List<Size> = [], clear: Size? = none }

fn scope_of(points: [Point]) -> Scope {
  last = points.last() else return Scope {}
  possible = Set.of(points.filter_map(point => point.objection())).keys()
  is_one_point = points.all(point => point.depth > last.depth or point.bearing == last.bearing)
  is_clear = possible.size == 1 and last.bearing is :about(_) and is_one_point
  Scope { possible, clear: if is_clear { possible[0] } else { none } }
}

fn Model.scope_of_top(self, post: Post, parent: Size, below: [Point]) -> Scope {
  scope = scope_of(
    if below.map(point => point.depth).min() is some(outermost) {
      below.filter(point => point.depth == outermost)
    } else {
      @messages[parent].points.filter(point => point.depth == 0 and not point.is_blank())
    }
  )

  Scope { ..scope, clear: if post.changes_subject { none } else { scope.clear } }
}

// `elsewhere` is the post's other quotation, which may show that it goes point by point.
fn scope_below(quoted: [Point], elsewhere: [Point]) -> Scope {
  last = quoted[quoted.size - 1]
  is_point_by_point =
    last.source is not none and elsewhere.any(point => point.source == last.source)
  scope_of(if is_point_by_point { [last] } else { quoted })
}

fn Model.author(self, index: Size) -> Member { @messages[@courses[index].mail].sender }

fn Model.add_event(edit self, index: Size, sender: Member, act: Str, text: Str) {
  @courses[index].lines.push("{sender.name} {act} {text}".trim_end())
}

fn Model.reply(edit self, sender: Member, point: Point, scope: Scope) {
  for index in scope.possible {
    act = if @author(index) == sender {
      "followed_up"
    } else if scope.clear == index and point.says == :answer {
      "answered"
    } else if scope.clear == index and point.says == :plus_one {
      "supported"
    } else {
      "unclear"
    }

    @add_event(index, sender, act, point.text)
  }
}

fn Model.objections_above(self, parent: Size) -> List<Size> {
  own = List<Size>.filled_by(@courses.size, at => at).filter(at => @courses[at].mail == parent)
  own + if @messages[parent].parent is some(next) { @objections_above(next) } else { [] }
}

// `beside` is the quotation above the withdrawal, or if it's at the top, the one below.
fn Model.withdraw(edit self, sender: Member, parent: Size, beside: [Point], scope: Scope) {
  possible: List<Size> = if scope.clear is some(index)
      and (beside.last()?.bearing else :about(index)) == :about(index) {
    [index]
  } else if beside.any(point => point.bearing is :about(_)) {
    scope_of(beside).possible
  } else if beside.last() is some(last)
      and not (last.source is some(source) and @messages[source].sender != sender) {
    []
  } else {
    @objections_above(parent)
  }

  own = possible.filter(index => @author(index) == sender)
  if own is [index] { @add_event(index, sender, "withdrawn", "[WITHDRAW]") }
  if own.is_empty() and possible is [index] { @add_event(index, sender, "refused", "[WITHDRAW]") }
}

// Reads the sender's words that are together, and gives each its bearing. `latest` is the objection
// that they may still be writing about.
fn Model.read(
  edit self,
  post: Post,
  edit own: [Point],
  beside: [Point],
  scope: Scope,
  edit latest: Size?,
) {
  parent = Int(post.parent) % @messages.size
  var clear = if own.any(point => point.says is none) { none } else { scope.clear }
  if own.first_where(point => not point.is_blank() and point.says != :withdrawal) is some(reply)
      and reply.says is not none {
    @reply(post.sender, reply, Scope { ..scope, clear })
  }

  for edit point in own {
    if point.says is none {
      latest = @courses.size
      point.bearing = :about(@courses.size)
      @courses.push(Course { mail: @messages.size, lines: [point.text] })
    } else if point.says == :withdrawal {
      @withdraw(post.sender, parent, beside, scope)
    } else if point.is_blank() {
      continue
    } else if clear.take() is some(index) {
      latest = index
      point.bearing = :about(index)
    } else if latest is some(index) {
      point.bearing = :near(index)
    }
  }
}

// Returns what a reader can tell of a quoted point. The parent's own words are always recognized.
// Earlier ones have to bear on an objection and be long enough, unless the parent echoed them.
fn Model.traced(self, point: Point, parent: Size) -> List<Point> {
  if point.is_blank() { return [] }
  if point.depth == 1 { return [point] }
  if @messages[parent].points.first_where(own => own.depth == 0 and own.text == point.text)
      is some(echo) {
    both = [point, Point { ..echo, depth: point.depth }]
    return both.map(either => if point.bearing == echo.bearing { either } else { either.unsure() })
  }

  is_lost = point.bearing is :unrelated or point.says == :plus_one
  [if is_lost { Point { ..point, source: none, bearing: :unrelated } } else { point }]
}

fn Model.send(edit self, post: Post) {
  source = @messages.size
  number = source + 1
  parent = Int(post.parent) % source
  (above, below) =
    post.quoted(@messages[parent].points.map(point => Point { ..point, depth: point.depth + 1 }))
  var own = [Point { source, text: post.response.text(number), says: post.response }]
    + post.objections(number).map(text => Point { source, text, says: none })
    + post.remarks(number).map(text => Point { source, text, says: :answer })

  // The response is a turn of its own only if it has words, and there's a quotation below it.
  var first = above.flat_map(point => @traced(point, parent))
  var second = below.flat_map(point => @traced(point, parent))
  if post.response is :silence { first.append(replace(edit second, [])) }
  split = if second.is_empty() { own.size } else { 1 }

  sizes = @courses.map(course => course.lines.size)
  var latest: Size? = none
  if not first.is_empty() {
    @read(post, edit own[..split], first, scope_below(first, second), edit latest)
  } else {
    is_introduction = split < own.size
    scope = if is_introduction { Scope {} } else { @scope_of_top(post, parent, second) }
    @read(post, edit own[..split], second, scope, edit latest)
  }

  if not second.is_empty() {
    if second.any(point => point.source is not none) { latest = none }
    @read(post, edit own[split..], second, scope_below(second, first), edit latest)
  }

  for index, size in sizes {
    is_untouched = @courses[index].mail == parent and @courses[index].lines.size == size
    if is_untouched and @author(index) != post.sender {
      @add_event(index, post.sender, "passed_over", "")
    }
  }

  @messages.push(Message {
    sender: post.sender,
    parent,
    points: above + own[..1] + below + own[1..],
  })
}

fn expected_story(posts: [Post]) -> List<Text> {
  opening = Point { source: 0, text: timer, says: none, bearing: :about(0) }
  var model = Model {
    messages: [Message { sender: :ann, parent: none, points: [opening] }],
    courses: [Course { mail: 0, lines: [timer] }],
  }

  for post in posts { model.send(post) }
  model.courses.flat_map(course => course.lines)
}

test "a conversation has the story that the model gives it" (posts: Posts) {
  expect story(conversation(posts, is_polite: each(false, true))) == expected_story(posts)
}

// A ruling on a reply, which picks its objection and its message by these numbers.
data Verdict { objection: u8, reply: u8, is_answer: Bool }
type Verdicts = List<Verdict> where it.size <= 4

// The ticket's rules, applied to the lines of one course as the report gives it with no rulings.
// Each entry is a message's number, what it did and its words.
fn ruled_course(
  course: [(Int, Text, Text)],
  reply: Int,
  is_answer: Bool,
) -> List<(Int, Text, Text)> {
  act = if is_answer { "answered it, by ruling" } else { "didn't answer it, by ruling" }
  var lines = course.map(((number, was, words)) => {
    (number, if number == reply and not was.contains("withdr") { copy act } else { was }, words)
  })

  if not lines.any(((number, now, _)) => number == reply and now == act) {
    lines.push((reply, act, ""))
  }

  lines.sorted_by(((number, _, _)) => number)
}

fn entries(told: Str) -> List<List<(Int, Text, Text)>> {
  var all = List<List<(Int, Text, Text)>>()
  for line in told.lines() {
    if line.starts_with("O") {
      all.push([])
      continue
    }

    edit course = all[all.size - 1]
    if line.starts_with("|") {
      course[course.size - 1].2.add(line)
    } else if line[1..].cut(' ') is (digits, some(act)) and digits.to_int() is some(number) {
      course.push((number, act, ""))
    }
  }

  all
}

test "rulings on replies change just their own lines, in any order" (
  posts: Posts,
  verdicts: Verdicts,
) {
  mails = conversation(posts, is_polite: false)
  var expected = entries(courses(mails, "")), file = List<Text>(), seen = Set<(Int, Int)>()
  for verdict in verdicts {
    index = Int(verdict.objection) % expected.size
    (raised_in, _, words) = expected[index][0]
    if raised_in == mails.size { continue }
    reply = raised_in + 1 + Int(verdict.reply) % (mails.size - raised_in)
    if not seen.add((index, reply)) { continue }
    is_answer = verdict.is_answer and mails[reply - 1].sender != mails[raised_in - 1].sender
    verb = if is_answer { "is" } else { "is not" }
    file.push("<{raised_in}> \"{words[2..]}\" {verb} answered by <{reply}>")
    expected[index] = ruled_course(expected[index], reply, is_answer)
  }

  expect entries(courses(mails, file.join("\n"))) == expected
  expect courses(mails, file.reversed().join("\n")) == courses(mails, file.join("\n"))
  is_open = expected.map(
    course => not course.any(((_, act, _)) => act.starts_with("answered") or act == "withdrew it")
  )
  expect ruled_report(mails, file.join("\n"))
    .contains(": {is_open.count(open => open)} unanswered,")
}

test "as mail is added, rulings keep to their objections or stop the run" (posts: Posts, seed: u8) {
  mails = conversation(posts, is_polite: true)
  last = mails.size + 1
  number = posts.find_last_where(post => post.raises > 0) else return
  words = posts[number].objections(number + 2)[0]
  file = "<{number + 2}> \"{words}\" is answered by <{last}>\n<{last}> \"Drop it\" is an objection"
  var rng = random.new(seed)
  var added = copy mails
  var present: List<Mail> = [message(last, "editor", [], "Drop it.")]
  rng.shuffle(edit added)
  for mail in added {
    present.push(mail)
    present.sort_by(sent => sent.sent?.ms() else 0)
    if not present.any(sent => sent.id == "{number + 2}") {
      expect ruled_report(present, file) == "1: no message has the id <{number + 2}>"
      continue
    }

    all = entries(courses(present, file))
    answered = all.filter(course => course.any(((_, act, _)) => act == "answered it, by ruling"))
    expect answered.map(course => course[0].2) == ["| {words}"]
    expect all.filter(course => course[0].1 == "raised it, by ruling").map(course => course[0].2)
      == ["| Drop it."]
  }
}
