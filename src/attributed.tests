// What's copied below "Ann wrote:" with no marks counts as it would with ">".
import ./sample_reports { ruled_report }
import ./mail { Mail }
import ./samples { Greeting, Member, SignOff, email, quote, story, timer }

table Says   | text: Str {
  nothing    | ""
  answer     | "That's settled in draft #."
  short      | "Fixed."
  plus_one   | "+1"
  withdrawal | "[WITHDRAW]"
  objection  | "[OBJECTION] Requirement # can't be met.\n\nPlease fix this."
  list       | "1. [OBJECTION] Clause # can't stay.\n2. A typo."
}

table Attribution | text: Str {
  plain           | "On 2 March, WHO wrote:\n\n"
  without_gap     | "WHO writes:\n"
  wrapped         | "Am Montag schrieb WHO\n<a@x>:\n\n"
}

// A generated reply. It copies all of its parent, and may have words above and below that.
data Reply {
  sender: Member,
  greeting: Greeting?,
  above: Says,
  attribution: Attribution,
  has_marks: Bool,
  below: Says,
  has_gap: Bool,
  sign_off: SignOff?,
}

type Chain = List<Reply> where 1 <= it.size <= 3

fn Reply.text(self, number: Int, parent: Mail, has_marks: Bool) -> Text {
  (@greeting.map(greeting => "{greeting.text}\n\n") else "")
    + "{@above.text.replace("#", "{number}a")}\n\n"
    + @attribution.text.replace("WHO", parent.sender.name)
    + (if has_marks { quote(parent.text) } else { parent.text })
    + (if @has_gap { "\n\n" } else { "\n" })
    + @below.text.replace("#", "{number}b")
    + (@sign_off?.text(@sender) else "")
}

test "each reply of a chain gives the same report with and without its marks" (
  chain: Chain,
  is_in_subject: Bool,
) {
  var mails: List<Mail> = [
    if is_in_subject {
      Mail {
        ..email(1, :ann, [], "Too short.\n\nPlease fix it."),
        subject: "[OBJECTION] Last call",
      }
    } else {
      email(1, :ann, [], timer)
    },
  ]
  for at, reply in chain {
    reports = [true, false].map(has_marks => {
      ruled_report(
        mails + [email(at + 2, reply.sender, [at + 1], reply.text(at, mails[at], has_marks))],
        "",
      )
    })

    expect reports[1] == reports[0]
    mails.push(email(at + 2, reply.sender, [at + 1], reply.text(at, mails[at], reply.has_marks)))
  }
}

const rest = "No server can wait\nso briefly, as the tests at example.org show.\n\nRegards,\nAnn"

// Ann's email has two points, and Bob replies with `text` below an attribution.
fn reply_below(text: Str) -> List<Text> {
  story([
    email(1, :ann, [], "{timer}\n\n{rest}"),
    email(2, :bob, [1], "Ann Lee wrote:\n\n{text}"),
  ])[1..]
}

test "a copy is still one if it's wrapped again, cut or altered" {
  copied = each(
    rest.replace(" ", "\n"),
    "No server can wait so briefly,\nas the tests at example.org show.",
    "as the tests at example.org show.",
    "No server [...] so briefly",
    rest.replace("example.org", "safe.example/?u=1"),
  )
  expect reply_below(each("{timer}\n\n{copied}", "{copied}\n\n{timer}")) == ["bob passed_over"]
}

test "the sender's own words count between the parts of a copy, even if the parent has them" {
  words = each("No.", "Fixed.", "The retry timer is far too short")
  expect reply_below("{timer}{each("\n", "\n\n")}{words}\n\n{rest}") == ["bob answered {words}"]
}

test "the sender's own closing isn't a copy of the parent's" {
  expect reply_below("{timer}\n\nRegards,\nRobert") == ["bob passed_over"]
}

test "a withdrawal is the author's own unless it's in a copy of the parent" {
  attempt = "> {timer}\n\n[WITHDRAW]"
  (text, is_own) = each<(Text, Bool)>(
    ("Bob Roy wrote:\n{attempt}", false),
    ("On Monday, you wrote:\n{attempt}", false),
    ("Bob Roy wrote:\n{timer}\n\n[WITHDRAW]", false),
    ("Bob Roy wrote:\n{attempt}\n\n[WITHDRAW]", true),
    ("Bob Roy wrote:\n> > {timer}\n\n[WITHDRAW]", true),
    ("Ann Lee wrote:\n{attempt}", true),
    ("Ann Lee wrote:\n{timer}\n\n[WITHDRAW]", true),
  )
  tried = each(email(2, :bob, [1], attempt), samples.message(2, "bob@x", [1], attempt, "Last call"))
  expect story([email(1, :ann, [], timer), tried, email(3, :ann, [2], text)])
      .has("ann withdrawn [WITHDRAW]")
    == is_own
}
