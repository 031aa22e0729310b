// What's copied below "Ann wrote:" with no marks counts as it would with ">".
import ./hearings { ruled_report, timer }
import ./mail { Mail }
import ./samples { Greeting, Member, SignOff, email, quote }

table Says   | text: Str {
  nothing    | ""
  answer     | "That's settled in draft #."
  short      | "Fixed."
  plus_one   | "+1"
  withdrawal | "[WITHDRAW]"
  objection  | "[OBJECTION] Requirement # can't be met.\n\nPlease fix this."
  list       | "1. [OBJECTION] Clause # can't stay.\n2. A typo."
}

table Attribution | text: Str {
  plain           | "On 2 March, WHO wrote:\n\n"
  without_gap     | "WHO writes:\n"
  wrapped         | "Am Montag schrieb WHO\n<a@x>:\n\n"
}

// A generated reply. It copies all of its parent, and may have words above and below that.
data Reply {
  sender: Member,
  greeting: Greeting?,
  above: Says,
  attribution: Attribution,
  has_marks: Bool,
  below: Says,
  has_gap: Bool,
  sign_off: SignOff?,
}

type Chain = List<Reply> where 1 <= it.size <= 3

fn Reply.text(self, number: Int, parent: Mail, has_marks: Bool) -> Text {
  (@greeting.map(greeting => "{greeting.text}\n\n") else "")
    + "{@above.text.replace("#", "{number}a")}\n\n"
    + @attribution.text.replace("WHO", parent.sender.name)
    + (if has_marks { quote(parent.text) } else { parent.text })
    + (if @has_gap { "\n\n" } else { "\n" })
    + @below.text.replace("#", "{number}b")
    + (@sign_off?.text(@sender) else "")
}

test "each reply of a chain gives the same report with and without its marks" (
  chain: Chain,
  is_in_subject: Bool,
) {
  var mails: List<Mail> = [
    if is_in_subject {
      Mail {
        ..email(1, :ann, [], "Too short.\n\nPlease fix it."),
        subject: "[OBJECTION] Last call",
      }
    } else {
      email(1, :ann, [], timer)
    },
  ]
  for at, reply in chain {
    reports = [true, false].map(has_marks => {
      ruled_report(
        mails + [email(at + 2, reply.sender, [at + 1], reply.text(at, mails[at], has_marks))],
        "",
      )
    })

    expect reports[1] == reports[0]
    mails.push(email(at + 2, reply.sender, [at + 1], reply.text(at, mails[at], reply.has_marks)))
  }
}
