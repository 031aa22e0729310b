// Generated conversations, in which each post replies to an earlier one, and may raise objections.
import ./mail { Mail }
import ./samples { Few, Greeting, Member, SignOff, email, quote, story }

const timer = "[OBJECTION] The retry timer is far too short for a satellite link."

type Layout = unquoted | above_quotation | below_quotation | inline
type Response = silence | answer | question | plus_one | agreement | withdrawal

data Post {
  sender: Member,
  parent: u8,
  layout: Layout,
  inline_at: u8,
  response: Response,
  raises: Few,
  has_remark: Bool,
  greeting: Greeting?,
  greets_first: Bool,  // at the message's start, and not above its response
  has_gap: Bool,       // below the greeting
  sign_off: SignOff?,
  trims_courtesies: Bool,  // they're left out of the quotation
}

type Posts = List<Post> where it.size <= 6

fn Response.text(self, number: Int) -> Text {
  match self {
    :silence => ""
    :answer => "That's settled in draft {number}."
    :question => "Can editor {number} look at this?"
    :plus_one => "+1"
    :agreement => "I agree, for reason {number}."
    :withdrawal => "[WITHDRAW]"
  }
}

// Returns a post's paragraphs, given its parent's. Each courtesy is joined to one of those, so that
// a reply is put in the same place with and without them.
fn Post.paragraphs(self, number: Int, parent: [Text], is_polite: Bool) -> List<Text> {
  quoted = if @layout is :unquoted { [] } else { parent.map(text => quote(text)) }
  at = match @layout {
    :unquoted | :above_quotation => 0
    :below_quotation => quoted.size
    :inline => Int(@inline_at) % (quoted.size + 1)
  }

  var own = List.filled_by(@raises, n => "[OBJECTION] Requirement {number}{n} can't be met.")
  if @has_remark { own.push("There is a typo on page {number}.") }

  var all = quoted[..at] + [@response.text(number)] + quoted[at..] + own
  if is_polite and @greeting is some(greeting) {
    first = if @greets_first or @response is :silence { 0 } else { at }
    all[first] = greeting.text + (if @has_gap { "\n\n" } else { "\n" }) + all[first]
  }

  if is_polite and @sign_off is some(sign_off) {
    last = if @layout is :above_quotation and own.is_empty() { 0 } else { all.size - 1 }
    all[last] += sign_off.text(@sender)
  }

  all
}

fn conversation(posts: [Post], is_polite: Bool) -> List<Mail> {
  var mails: List<Mail> = [email(1, :ann, [], timer)]
  var plain: List<List<Text>> = [[timer]], sent: List<List<Text>> = [[timer]]
  for post in posts {
    number = mails.size + 1
    parent = Int(post.parent) % mails.size
    quoted = if post.trims_courtesies { plain[parent] } else { sent[parent] }
    sent.push(post.paragraphs(number, quoted, is_polite))
    plain.push(post.paragraphs(number, plain[parent], false))
    mails.push(email(number, post.sender, [parent + 1], sent[number - 1].join("\n\n")))
  }

  mails
}

test "a conversation has the same story with and without its courtesies" (posts: Posts) {
  expect story(conversation(posts, is_polite: true)) == story(conversation(posts, is_polite: false))
}
