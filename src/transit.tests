// What a mail program or a list does to a message mustn't change what becomes of an objection.
import ./debate
import ./mail { Mail }
import ./samples { Few, Member, email, quote, story, timer }
import ./tags { Tags }
import ./threads

const copied_headers = [
  "Von: Bob Roy\nGesendet: Montag\nAn: wg@x\nBetreff: Last call",
  "发件人：Bob Roy\n发送时间：2026年3月2日\n收件人：wg@x\n主题：Last call",
  "From: Bob Roy\nDate: Monday\nTo: ann@x,\ncy@x\nCc: dee@x,\nwg@x\nSubject: Last call",
  "Date: Monday\nFrom: Bob Roy\nTo: wg@x\nSubject: Last call",
]

test "a withdrawal below a copied header isn't the sender's" {
  header = each(copied_headers)
  expect story([
    email(1, :ann, [], timer),
    email(2, :bob, [1], "[WITHDRAW] It's moot."),
    email(3, :ann, [1, 2], "It isn't.\n\n{header}\n\n[WITHDRAW] It's moot."),
  ]) == [timer, "bob refused [WITHDRAW] It's moot."]
}

test "a copied header doesn't answer the objection above it" {
  header = each(copied_headers)
  expect story([
    email(1, :bob, [], "Please comment."),
    email(2, :ann, [1], timer),
    email(3, :cy, [1, 2], "+1\n\n{header}\n\n{timer}\n\n{header}\n\nPlease comment."),
  ]) == [timer, "cy supported +1"]
}

test "a wrapped attribution doesn't answer the objection below it" {
  attribution = "Le lun. 2 mars 2026 à 09:00, Ann Lee <ann@example.org> a\nécrit :"
  expect story([email(1, :ann, [], timer), email(2, :bob, [1], "{attribution}\n{quote(timer)}")])
    == [timer, "bob passed_over"]
}

test "an email that's copied below an attribution, with no marks, neither answers nor withdraws" {
  first = "{timer}\n\nPlease fix this."
  expect story([
    email(1, :ann, [], first),
    email(2, :bob, [1], "+1\n\nOn 2 March, Ann Lee wrote:\n\n{first}"),
  ]) == [timer, "bob unclear +1"]

  attempt = "Hi Cy,\n\n[WITHDRAW]"
  expect story([
    email(1, :cy, [], timer),
    email(2, :dee, [1], attempt),
    email(3, :cy, [1, 2], "No, it stands.\n\nOn 5 March, Dee Okafor wrote:\n\n{attempt}"),
  ]) == [timer, "dee refused [WITHDRAW]"]
}

// A generated chain of replies, each of which is written above all of the message before it.
type Says = nothing | answer | plus_one | withdrawal | objection | two_points
data Reply { sender: Member, says: Says, copying: Copying, footer: SignOffFooter? }
type Chain = List<Reply> where it.size <= 4

fn Says.text(self, number: Int) -> Text {
  objection = "[OBJECTION] Requirement {number} can't be met."
  match self {
    :nothing => ""
    :answer => "That's settled in draft {number}."
    :plus_one => "+1"
    :withdrawal => "[WITHDRAW]"
    :objection => objection
    :two_points => "{objection}\n\nThere is a typo on page {number}."
  }
}

table Language | from: Str    | date: Str        | to: Str     | subject: Str    | banner: Str {
  outlook      | "From: "     | "Sent: "         | "To: "      | "Subject: "     | "Original Message"
  english      | "From: "     | "Date: "         | "To: "      | "Subject: "     | "Reply above this line"
  bold         | "*From:* "   | "*Sent:* "       | "*To:* "    | "*Subject:* "   | "Original message"
  german       | "Von: "      | "Gesendet: "     | "An: "      | "Betreff: "     | "Ursprüngliche Nachricht"
  french       | "De\u{a0}: " | "Envoyé\u{a0}: " | "À\u{a0}: " | "Objet\u{a0}: " | "Message d'origine"
  spanish      | "De: "       | "Fecha: "        | "Para: "    | "Asunto: "      | "Mensaje original"
  russian      | "От: "       | "Отправлено: "   | "Кому: "    | "Тема: "        | "Исходное сообщение"
  chinese      | "发件人："   | "发送时间："     | "收件人："  | "主题："        | "邮件原件"
  japanese     | "差出人: "   | "日付: "         | "宛先: "    | "件名: "        | "元のメッセージ"
}

table Attribution | text: Str {
  english         | "On Mon, 2 Mar 2026 at 09:00, WHO <a@x> wrote:"
  french          | "Le lun. 2 mars 2026 à 09:00, WHO <a@x> a écrit :"
  spanish         | "El lun, 2 mar 2026 a las 9:00, WHO (<a@x>) escribió:"
  german          | "Am Mo., 2. März 2026 um 09:00 Uhr schrieb WHO <a@x>:"
}

// `first` says which field of a header comes first.
data Header { language: Language, has_banner: Bool, first: Few, more_recipients: Few }

// An attribution is wrapped before its last word, or one of the two before that.
type Copying = header(Header) | attribution(Attribution, Few)

table Notice      | text: Str {
  groups_io       | "Groups.io Links: You receive all messages sent to this group.\nMute This Topic: x"
  older_groups_io | "Links: You receive all messages sent to this group."
  ezmlm           | "To unsubscribe, e-mail: wg-unsubscribe@x\nFor additional commands, e-mail: wg-help@x"
  oasis           | "To unsubscribe from this mail list, you must leave the TC that\ngenerates this mail."
  majordomo       | "This is the widgets list.\nArchive: x\nTo unsubscribe, write to majordomo@x."
  google          | "You received this message because you are subscribed to the group."
}

table Rule | text: Str {
  dashes   | "--"
  double   | "=="
  mixed    | "-="
  low      | "__"
  stars    | "**"
}

// Each of these is read as a sign-off, which isn't so of every `samples.Footer`.
data SignOffFooter { rule: Rule, notice: Notice, has_gap: Bool, has_more: Bool }

fn SignOffFooter.text(self) -> Text {
  (if @has_gap { "\n\n" } else { "\n" })
    + "{@rule.text.repeat(12)}\n{@notice.text}"
    + if @has_more { "\n\nThe list has a code of conduct." } else { "" }
}

fn Header.text(self, author: Member) -> Text {
  recipients = "wg@x" + ",\ncy@x,\ndee@x".repeat(@more_recipients)
  var fields: List<Text> = [
    "{@language.from}{author.full_name}",
    "{@language.date}Monday",
    "{@language.subject}Last call",
  ]
  fields.swap(0, @first)
  fields.insert(2, "{@language.to}{recipients}")
  (if @has_banner { "-----{@language.banner}-----\n" } else { "" }) + fields.join("\n")
}

fn Copying.text(self, parent: Mail, author: Member) -> Text {
  match self {
    :header(header) => "{header.text(author)}\n\n{parent.text}"
    :attribution(attribution, later) => {
      words = attribution.text.replace("WHO", author.full_name).words().map(word => copy word)
      at = words.size - 1 - later
      "{words[..at].join(" ")}\n{words[at..].join(" ")}\n{quote(parent.text)}"
    }
  }
}

// Without `has_habits`, each reply only puts ">" before its parent's lines.
fn mails_of(chain: [Reply], has_habits: Bool) -> List<Mail> {
  var mails: List<Mail> = [email(1, :ann, [], timer)]
  for at, reply in chain {
    author = chain.get(at - 1)?.sender else :ann
    copied = if has_habits { reply.copying.text(mails[at], author) } else { quote(mails[at].text) }
    footer = if has_habits and reply.footer is some(added) { added.text() } else { "" }
    mails.push(email(at + 2, reply.sender, [at + 1], "{reply.says.text(at)}\n\n{copied}{footer}"))
  }

  mails
}

test "a chain of replies has the same story, whichever programs sent them" (chain: Chain) {
  expect story(mails_of(chain, has_habits: true)) == story(mails_of(chain, has_habits: false))
}

test "a reply's prefix doesn't make the subject's tag its own" {
  prefix = each("答复: ", "回复：", "Automatic reply: ", "EXTERNAL: Re: ")
  first = Mail { ..email(1, :ann, [], "It's too short."), subject: "[OBJECTION] Timer" }
  reply = Mail { ..email(2, :bob, [1], "> It's too short.\nNo."), subject: prefix + first.subject }
  expect story([first, reply]) == ["[OBJECTION] Timer It's too short.", "bob answered No."]

  refused = Mail { ..email(2, :bob, [1], ""), subject: "[WITHDRAW] Last call" }
  protest = Mail { ..email(3, :ann, [1, 2], "No."), subject: prefix + refused.subject }
  expect story([email(1, :ann, [], timer), refused, protest])
    == [timer, "bob refused [WITHDRAW] Last call"]
}

// Any word but a tag may be some program's "Re", and a list may put its own name before it.
data Prefix { word: Text, is_wide: Bool, has_list_name: Bool }

fn Prefix.text(self) -> Text {
  unbracketed = @word.replace("[", "").replace("]", "").replace(":", "")
  word = if Tags().leading("{unbracketed}:") is none { unbracketed } else { "Re" }
  (if @has_list_name { "[wg] " } else { "" }) + word + if @is_wide { "：" } else { ": " }
}

test "a subject's tag counts once, whatever replies put before it" (
  prefixes: List<Prefix>,
  is_one_missing: Bool,
) {
  tag = each("[OBJECTION] ", "OBJECTION: ", "[WITHDRAW] ", "[WITHDRAW] Re: ")
  var subject = "{tag}Last call"
  var mails: List<Mail> = [email(1, :ann, [], timer), Mail { ..email(2, :bob, [1], ""), subject }]
  for at, prefix in prefixes {
    subject = prefix.text() + subject
    mails.push(Mail { ..email(at + 3, :ann, [1, at + 2], "No."), subject })
  }

  if is_one_missing { _ = mails.remove(1) }
  objections = debate.follow(threads.build(mails), Tags()).objections
  expect objections.size == if tag.contains("OBJECTION") and not is_one_missing { 2 } else { 1 }
  expect objections.all(raised => raised.status() is :unanswered or raised.mail == 1)
}

test "the end of a badly wrapped quotation answers nothing, whoever is quoted" {
  (start, end) = ("[OBJECTION] The retry timer is far too short for a", "satellite link.")
  expect story([
    email(1, :ann, [], timer),
    email(2, :cy, [1], "{quote(timer)}\n+1"),
    email(3, :bob, [1, 2], "> > {start}\n{end}\n> +1"),
    email(4, :dee, [], "> {start}\n{end}\n+1"),
  ]) == [timer, "cy supported +1", "dee supported +1"]
}

test "a tag that wrapping brings to the start of a line withdraws nothing" {
  request = "Ann, if this text is good enough for you, please just reply with"
  reply = each(
    "> {request}\n[WITHDRAW] today.\n\nNo.",
    "Whatever the editors may say about it, I won't send them the tag,\n[WITHDRAW], for this.",
    "[OBJECTION] The cipher is no better, and I'm certainly not about to\n[WITHDRAW] the other.",
  )
  mails = [
    email(1, :ann, [], timer),
    email(2, :bob, [1], "{request} [WITHDRAW] today."),
    email(3, :ann, [1, 2], reply),
  ]
  expect not debate.follow(threads.build(mails), Tags()).objections[0].has(:withdrawn)
}

type Width = Int where 0 <= it <= 12

// Wraps at 72 columns or a little more. What spills from a quoted line loses its marks.
fn wrapped(text: Str, width: Width) -> Text {
  var result = ""
  for line in text.lines() {
    var column = 0
    for word in line.words() {
      if column > 0 {
        is_full = column + 1 + word.size > 72 + width
        result.add(if is_full { "\n" } else { " " })
        column = if is_full { 0 } else { column + 1 }
      }

      result.add(word)
      column += word.size
    }

    result.add("\n")
  }

  result
}

// A sentence of one or two lines, with a tag in the middle that's only a mention.
data Mention { lead: Width, has_comma: Bool, tail: Width }

fn Mention.text(self, topic: Str) -> Text {
  "I said that the {topic} is not{" very".repeat(@lead)} good{if @has_comma { "," } else { "" }}"
    + " [WITHDRAW] is not{" so".repeat(@tail)} near."
}

test "a debate has the same story, wherever its lines are wrapped" (
  first: Mention,
  second: Mention,
  width: Width,
  says: Says,
  has_gap: Bool,
) {
  objection = "[OBJECTION] {first.text("timer")}"
  follow_up = second.text("fix")
  (quoted, replies_to) = each<(Text, List<Int>)>(
    (objection, [1]),
    (objection, []),
    (quote(objection), [2]),
    (follow_up, [2]),
  )
  reply = "{quote(quoted)}\n{if has_gap { "\n" } else { "" }}{says.text(3)}"
  mails = [
    email(1, :ann, [], objection),
    email(2, :ann, [1], "{quote(objection)}\n\n{follow_up}"),
    email(3, each(Member.ann, Member.bob), replies_to, reply),
  ]
  rewrapped = List.filled_by(3, at => {
    is_wrapped = at == 2 or each(false, true)
    if is_wrapped { Mail { ..mails[at], text: wrapped(mails[at].text, width) } } else { mails[at] }
  })

  expect story(rewrapped) == story(mails)
}

test "a list's footer doesn't answer the objection that's quoted above it" {
  footer = each(
    "-=-=-=-=-=-=-=-=-=-=-=-\nGroups.io Links: You receive all messages sent to this group.",
    "----------------------------------------\nTo unsubscribe, e-mail: wg-unsubscribe@x",
    "Get Outlook for iOS<https://example.org/ios>",
  )
  expect story([email(1, :ann, [], timer), email(2, :bob, [1], "+1\n\n{quote(timer)}\n\n{footer}")])
    == [timer, "bob supported +1"]
}

test "a new subject's words don't answer the objection below them, if the references are lost" {
  agenda = Mail { ..email(2, :bob, [], "We meet on Tuesday.\n\n{quote(timer)}"), subject: "Agenda" }
  expect story([email(1, :ann, [], timer), agenda]) == [timer, "bob unclear We meet on Tuesday."]
}

test "words at the top answer just when the subject is the objection's, whatever the references" {
  (subject, act) = each(
    ("Last call", "answered"),
    ("Re: Last call", "answered"),
    ("Agenda", "unclear"),
    ("Re: Agenda", "unclear"),
    ("Lunch (was: Last call)", "unclear"),
  )

  // The second message is in another thread, and the third is missing.
  replies_to = each<List<Int>>([1], [1, 3], [3], [], [2], [2, 3])
  expect story([
    email(1, :ann, [], timer),
    Mail { ..email(2, :cy, [], "We meet on Tuesday."), subject: "Agenda" },
    Mail { ..email(4, :bob, replies_to, "Done.\n\n{quote(timer)}"), subject },
  ]) == [timer, "bob {if replies_to.has(2) { "unclear" } else { act }} Done."]
}
