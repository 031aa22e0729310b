import ./mail { Mail }
import ./samples { Few, Member, doubts, message, short_cipher, short_timer }

// Returns each objection's course, as its author and then each sender and act.
fn courses(mails: [Mail]) -> List<Text> {
  follow(threads.build(mails), Tags()).objections.map(raised => {
    raised.author.address + raised.course.map(event => ", {event.sender} {event.act.name}").join("")
  })
}

// Ann sends `first`, and Bob replies with `reply`.
fn exchange(first: Str, reply: Str) -> List<Text> {
  courses([message(1, "ann", [], first), message(2, "bob", [1], reply)])
}

test "a reply to one point doesn't answer the other" {
  both = "{short_timer}\n\n{short_cipher}"
  expect exchange(both, "> {short_timer}\nIt's fine.")
    == ["ann, bob answered", "ann, bob passed_over"]
  expect exchange(both, "> {short_timer}\nIt's fine.\n> {short_cipher}")
    == ["ann, bob answered", "ann, bob passed_over"]
  expect exchange(both, "It's fine.\n\n> use that cipher")
    == ["ann, bob passed_over", "ann, bob answered"]
  expect exchange(both, "> {short_timer}\nIt's fine.\n> {short_cipher}\nSo is that.")
    == ["ann, bob answered", "ann, bob answered"]
}

test "a reply to a whole email of several points answers none" {
  reply = each(
    "Fixed.",
    "Fixed.\n> {short_timer}\n> {short_cipher}",
    "> {short_timer}\n>\n> {short_cipher}\nFixed.",
  )
  expect exchange("{short_timer}\n{short_cipher}", reply)
    == ["ann, bob unclear", "ann, bob unclear"]
}

test "a reply to an untagged point doesn't answer the objection" {
  typo = "There's a typo on page 4."
  expect exchange("{typo}\n\n{short_timer}", "> {typo}\nFixed.") == ["ann, bob passed_over"]
  expect exchange("{typo}\n\n{short_timer}", "> {typo}\n>\n> {short_timer}\nFixed.")
    == ["ann, bob unclear"]
  expect exchange("{short_timer}\n\n{typo}", "> {typo}\nFixed.") == ["ann, bob unclear"]
}

test "any reply answers an email that has just one point" {
  reply = each(
    "It's fine.",
    "It's fine.\n> {short_timer}",
    "> Hi all,\n>\n> {short_timer}\n>\n> Cheers\nIt's fine.",
  )
  expect exchange("Hi all,\n\n{short_timer}\n\nCheers", reply) == ["ann, bob answered"]
}

test "quoting, asking, agreeing and objecting too aren't answers" {
  expect exchange(short_timer, each("Ann wrote:\n> {short_timer}", "> {short_timer}\n\nThanks"))
    == ["ann, bob passed_over"]
  expect exchange(short_timer, "> {short_timer}\n+1, it is.") == ["ann, bob supported"]
  expect exchange(short_timer, "> {short_timer}\nCan somebody answer this?") == ["ann, bob unclear"]
  expect exchange(short_timer, "> {short_timer}\nI agree with Ann.") == ["ann, bob unclear"]
  expect exchange(short_timer, "> {short_timer}\n{short_cipher}") == ["ann, bob passed_over", "bob"]
}

test "a new subject or a guessed parent needs a quotation to answer" {
  (replies_to, subject) = each<(List<Int>, Text)>(([1], "Lunch"), ([], "Re: Comments"))
  first = message(1, "ann", [], short_timer)
  expect courses([first, message(2, "bob", replies_to, "Fine.", subject)]) == ["ann, bob unclear"]
  expect courses([first, message(2, "bob", replies_to, "> {short_timer}\nFine.", subject)])
    == ["ann, bob answered"]
}

test "an objection is followed through replies to replies, and across a missing message" {
  expect courses([
    message(1, "ann", [], "{short_timer}\n\n{short_cipher}"),
    message(2, "ann", [1], "> {short_timer}\nHas anyone looked at this?"),
    message(3, "bob", [1, 2], "> Has anyone looked at this?\nYes, and it's fine."),
    message(5, "cy", [1, 4], "> > {short_cipher}\nWe'll replace it."),
  ]) == ["ann, ann followed_up, bob answered", "ann, cy answered"]
}

fn statuses(mails: [Mail]) -> List<objection.Status> {
  follow(threads.build(mails), Tags()).objections.map(raised => raised.status())
}

test "words that are quoted twice over aren't taken for the parent's, if it says the same" {
  echo = each("+1", "I share this concern.")
  expect statuses([
    message(1, "ann", [], "{short_timer}\n\n{short_cipher}"),
    message(2, "bob", [1], "> {short_timer}\n{echo}"),
    message(3, "cy", [2], "> {echo}\n\n> > {short_cipher}\n{echo}\n> > {short_timer}"),
    message(4, "dee", [3], "> > {echo}\nThe timer is fixed."),
  ]) == [:unanswered, :unanswered]
}

test "only its author withdraws an objection" {
  text =
    each("[WITHDRAW]", "> {short_timer}\n[WITHDRAW] Never mind.", "[WITHDRAW]\n> {short_timer}")
  first = message(1, "ann", [], short_timer)
  expect courses([first, message(2, "ann", [1], text)]) == ["ann, ann withdrawn"]
  expect courses([first, message(2, "bob", [1], text)]) == ["ann, bob refused"]
  expect statuses([first, message(2, "bob", [1], text)]) == [:unanswered]
}

test "a quoted withdrawal withdraws nothing" {
  expect statuses([
    message(1, "ann", [], short_timer),
    message(2, "bob", [1], "[WITHDRAW]"),
    message(3, "ann", [1, 2], "> [WITHDRAW]\nThat's not for you to say."),
  ]) == [:unanswered]
}

test "a withdrawal picks its objection by a label, a quotation or the answer that it follows" {
  text = each(
    "[WITHDRAW B]",
    "> Nobody should use that\n[WITHDRAW]",
    "> We'll replace it.\nGood.\n\n[WITHDRAW]",
    "[WITHDRAW]",
    "> {short_timer}\nI still think so.\n\n[WITHDRAW] this one:\n> use that cipher",
  )
  expect statuses([
    message(1, "ann", [], "{short_timer}\n\n[OBJECTION B] Nobody should use that cipher today."),
    message(2, "bob", [1], "> use that cipher today\nWe'll replace it."),
    message(3, "ann", [1, 2], text),
  ]) == [:unanswered, :withdrawn]
}

test "a withdrawal that may mean something else withdraws nothing" {
  (first, text) = each<(Text, Text)>(
    ("{short_timer}\n\n{short_cipher}", "[WITHDRAW]"),
    ("{short_timer}\n\n{short_cipher}", "> {short_timer}\n> {short_cipher}\n[WITHDRAW]"),
    ("{short_timer}", "[WITHDRAW Z]"),
    ("{short_timer}", "> from a message that's missing\n[WITHDRAW]"),
    ("{short_timer}\n\nAnd fix that typo.", "> And fix that typo.\n[WITHDRAW]"),
  )
  mails = [message(1, "ann", [], first), message(2, "ann", [1], text)]
  expect statuses(mails).all(status => status is :unanswered)
  expect doubts(mails) == [:unclear_withdrawal]
}

test "a withdrawal above replies to two objections doesn't take the first" {
  first = message(1, "ann", [], "{short_timer}\n\n{short_cipher}")
  replies = "> {short_timer}\nI still think so.\n\n> {short_cipher}\nYou've convinced me."
  mails = [
    first,
    each(
      message(2, "ann", [1], replies, "[WITHDRAW] Re: Comments"),
      message(2, "ann", [1], replies, "[WITHDRAW] One of these:"),
      message(2, "ann", [1], "[WITHDRAW] See below.\n\n{replies}"),
    ),
  ]
  expect statuses(mails) == [:unanswered, :unanswered] and doubts(mails) == [:unclear_withdrawal]

  pointed = "[WITHDRAW] this one:\n> {short_timer}\nBut I keep the other.\n\n> {short_cipher}"
  expect statuses([first, message(2, "ann", [1], pointed)]) == [:withdrawn, :unanswered]
}

test "a label that's used twice means the one in this thread" {
  mails = [
    message(1, "ann", [], "[OBJECTION 1] Too slow."),
    message(2, "ann", [], "[OBJECTION 1] Too weak.", "More"),
  ]
  expect statuses(mails + [message(4, "ann", [1, 3], "[WITHDRAW 1]")]) == [:withdrawn, :unanswered]
  expect doubts(mails + [message(4, "ann", [], "[WITHDRAW 1]", "Other")]) == [:unclear_withdrawal]
}

test "a label after the brackets keeps a withdrawal from taking another objection" {
  mails = [
    message(1, "ann", [], "[OBJECTION timer] The retry timer is far too short.", "Timer"),
    message(2, "ann", [], "[OBJECTION cipher] Nobody should use that cipher today.", "Cipher"),
    message(3, "ann", [2], "[WITHDRAW] timer", "Re: Cipher"),
    message(4, "ann", [1], "[WITHDRAW] timer", "Re: Timer"),
  ]
  expect courses(mails) == ["ann, ann withdrawn", "ann"] and doubts(mails) == [:unclear_withdrawal]
}

test "that's so however the tag and its first word are written" {
  label = each("timer", "3.1", "a1-b")
  tag = each(
    "[WITHDRAW] ",
    "1. [Objection withdrawn]: ",
    "*WITHDRAW*: ",
    "[WITHDRAW] - ",
    "[WITHDRAW]\n",
  )
  (word, is_label) = each<(Text, Bool)>(
    ("{label}", true),
    ("#{label.upper_ascii()}.", true),
    ("\"{label}\",as it's fixed", true),
    ("{label}'s fixed", true),
    ("{label}0", false),
    ("The {label} is fixed.", false),
  )
  mails = [
    message(1, "ann", [], "[OBJECTION {label}] Too short.", "Timer"),
    message(2, "ann", [], "[OBJECTION 3] Too weak.", "Cipher"),
    each(
      message(3, "ann", [2], "{tag}{word}", "Re: Cipher"),
      message(3, "ann", [2], "", "[wg] {tag.trim()} {word}"),
    ),
  ]
  expect statuses(mails) == [:unanswered, if is_label { :unanswered } else { :withdrawn }]
  expect doubts(mails).has(:unclear_withdrawal) == is_label
}

test "quoting an objection never raises it again" {
  reply = each(
    ">> {short_timer}",
    "  | {short_timer}",
    "Ann> {short_timer}",
    "Ann wrote:\n{short_timer}",
    "-----Original Message-----\nFrom: Ann\nSent: Monday\n\n{short_timer}",
    "From: Ann\nDate: Monday\nSubject: Comments\n\n{each(short_timer, "[OBJECTION] The retry timer")}",
    "---------- Forwarded message ---------\n\n{short_timer}",
    "    [OBJECTION] The retry timer\n    is far too short.",
  )
  expect exchange(short_timer, reply) == ["ann, bob passed_over"]
}

test "a pasted objection only may be answered, and is noted" {
  mails = [
    message(1, "ann", [], short_timer),
    message(2, "bob", [], "{short_timer}\n\nIt's fine.", "Summary"),
  ]
  expect courses(mails) == ["ann, bob unclear"] and doubts(mails) == [:repeated]
}

test "a long objection that's pasted in part, or with more after it, isn't raised again" {
  start = "[OBJECTION] The retry timer is far too short for a satellite"
  expect exchange("{start} link.", each("{start}", "{start} link (Ann, Monday)."))
    == ["ann, bob passed_over"]
}

test "the same words may be another objection" {
  expect exchange("> Wait 5 seconds.\n{short_timer}", "> Wait 9 seconds.\n{short_timer}").size == 2
  longer = "[OBJECTION] The retry timer is far too short{each(" ", "\n")}for a satellite."
  expect exchange(short_timer, longer).size == 2
}

test "the end of a badly wrapped quotation isn't an answer" {
  expect exchange(short_timer, "> [OBJECTION] The retry timer is far\ntoo short.")
    == ["ann, bob passed_over"]
}

test "an objection that's only seen in quotations is noted once, and isn't raised" {
  mails = [
    message(2, "bob", [1], "> {short_timer}\nNo."),
    message(3, "cy", [1, 2], "> > {short_timer}\nYes."),
  ]
  expect courses(mails).is_empty() and doubts(mails) == [:only_quoted]
}

test "a tag inside a sentence is noted" {
  expect doubts([
    message(1, "ann", [], each("This is an [OBJECTION].", "{short_timer} {short_cipher}")),
  ]) == [:stray_tag]
}

test "a tag in the subject makes the whole message one objection, which replies don't raise again" {
  subject = each("[wg] [OBJECTION] Timer", "[wg] Objection: timer")
  mails = [
    message(1, "ann", [], "It's too short.\n\nSatellites need more time.", subject),
    message(
      2,
      "bob",
      [1],
      "> Satellites need more time.\nThey don't.",
      each("Re: {subject}", "{subject}"),
    ),
    message(3, "cy", [1, 2], "Lunch?", "Lunch (was: {subject})"),
  ]
  expect courses(mails) == ["ann, bob unclear, cy unclear"] and doubts(mails).is_empty()
}

test "a tag in the subject only announces the tags in the text" {
  expect courses([message(1, "ann", [], "{short_timer}\n{short_cipher}", "[OBJECTION] Two")])
    == ["ann", "ann"]
}

test "an objection in the subject is against the text that its message quotes" {
  mails = [message(1, "ann", [], "> Wait 5 seconds.\nThat's too short.", "[OBJECTION] Timer")]
  expect follow(threads.build(mails), Tags()).objections.map(raised => raised.paragraph.beside)
    == [["Wait 5 seconds."]]
}

test "a withdrawal in the subject counts if its sender put it there" {
  first = message(1, "ann", [], "", "[OBJECTION] Timer")
  withdrawal = "[WITHDRAWN] Re: [OBJECTION] Timer"
  mails = [first, message(2, "ann", [1], "", withdrawal)]
  expect statuses(mails) == [:withdrawn] and doubts(mails).is_empty()
  expect statuses([
    first,
    message(2, "bob", [1], "", withdrawal),
    message(3, "ann", [1, 2], "No.", each("Re: {withdrawal}", "{withdrawal}")),
  ]) == [:unanswered]
}

test "a tag after Re: is noted if the parent doesn't have it" {
  mails = [message(2, "bob", [1], "No.", "Re: [OBJECTION] Timer")]
  expect courses(mails).is_empty() and doubts(mails) == [:tag_in_reply_subject]
}

test "a tag after a colon is noted if the parent has it on another subject, and else counts" {
  second = message(2, "bob", [1], "It's weak.", "{each("Re", "Section 4")}: [OBJECTION] Cipher")
  expect doubts([message(1, "ann", [], "", "[OBJECTION] Timer"), second]) == [:tag_in_reply_subject]
  expect courses([
    message(1, "ann", [], ""),
    Mail { ..second, subject: "Section 4: [OBJECTION] No" },
  ]) == ["bob"]
}

// A debate that's made up from what its senders meant, so that the right outcome is known.
table Style | mark: Str {
  plain     | "> "
  nested    | ">> "
  barred    | "| "
}

table Response | text: Str {
  silence      | ""
  answer       | "That's settled."
  plus_one     | "+1"
  withdrawal   | "[WITHDRAW]"
}

data Quote { which: u8, style: Style, response: Response }
data Post { sender: Member, parent: u8?, is_renamed: Bool, raises: Few, quotes: List<Quote> }

fn objection_text(number: Int, mark: Str) -> Text {
  "{mark}[OBJECTION] Requirement {number}\n{mark}can't be met.\n"
}

test "statuses match what the senders meant, however the threads are broken" (posts: List<Post>) {
  var mails = List<Mail>(), authors = List<Member>(), expected = List<objection.Status>()
  for at, post in posts {
    earlier = authors.size
    var text = ""
    for _ in 0..post.raises {
      text += objection_text(authors.size, "")
      authors.push(post.sender)
      expected.push(:unanswered)
    }

    for quote in if earlier > 0 { post.quotes } else { [] } {
      number = Int(quote.which) % earlier
      text += "\nSomebody wrote:\n{objection_text(number, quote.style.mark)}{quote.response.text}\n"
      is_author = authors[number] == post.sender
      if quote.response is :withdrawal and is_author { expected[number] = :withdrawn }
      if quote.response is :answer and not is_author and expected[number] is :unanswered {
        expected[number] = :answered
      }
    }

    // The odd numbers are missing messages.
    replies_to: List<Int> = if at > 0 and post.parent is some(n) { [Int(n) % (2 * at)] } else { [] }
    subject = if post.is_renamed { "Topic {at}" } else { "Re: Comments" }
    mails.push(message(2 * at, post.sender.name, replies_to, text, subject))
  }

  expect statuses(mails) == expected
}

test "a tag counts after any bullet, in bold, and in a subject that has other brackets" {
  (text, subject) = each(
    ("• OBJECTION: It's too short.", "Timer"),
    ("a) OBJECTION: It's too short.", "Timer"),
    ("*OBJECTION*: It's too short.", "Timer"),
    ("It's too short.", "[wg] OBJECTION: the timer in [RFC6298]"),
  )
  expect courses([message(1, "ann", [], text, subject)]) == ["ann"]
}

test "a tag is counted or noted, whatever text is around it" (before: Text, after: Text) {
  tag = each("[OBJECTION]", "OBJECTION:", "OBJECTION 2:", "*OBJECTION*:", "OBJECTION (timer):")
  line = "{before} {tag} {after}".replace("\n", " ")
  if quoting.lines(line)[0].depth > 0 { return }  // A quoted tag isn't the sender's.
  mail = each(message(1, "ann", [], line), message(1, "ann", [], "", line))
  expect not courses([mail]).is_empty() or not doubts([mail]).is_empty()
}
