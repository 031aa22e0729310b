// The habits of everyday mail, such as signing it, mustn't change what becomes of an objection.
import ./debate
import ./mail { Mail, Person }
import ./samples { message }
import ./tags { Tags }
import ./threads

const timer = "[OBJECTION] The retry timer is far too short for a satellite link."
const cipher = "[OBJECTION] Nobody should use that cipher today, as it is broken."
const ann_wrote = "On Mon, 2 Mar 2026 at 09:00, Ann Lee <ann@example.org> wrote:"

table Member | full_name: Str | first_name: Str {
  ann        | "Ann Lee"      | "Ann"
  bob        | "Bob Roy"      | "Bob"
  cy         | "Cy Tanaka"    | "Cy"
  dee        | "Dee Okafor"   | "Dee"
}

// A message that replies to none begins a thread with a subject of its own.
fn email(number: Int, sender: Member, replies_to: [Int], text: Str) -> Mail {
  subject = if replies_to.is_empty() and number > 1 { "Topic {number}" } else { "Last call" }
  Mail {
    ..message(number, sender.name, replies_to, text, subject),
    sender: Person { name: sender.full_name, address: sender.name },
  }
}

// Returns each objection's text, and after it what each sender did about it, and in what words.
fn story(mails: [Mail]) -> List<Text> {
  debate.follow(threads.build(mails), Tags()).objections.flat_map(raised => {
    var lines: List<Text> = [raised.paragraph.text()]
    for event in raised.course {
      lines.push("{event.sender} {event.act.name} {event.text}".trim_end())
    }

    lines
  })
}

// Ann sends `first`, and Bob replies with `reply`.
fn exchange(first: Str, reply: Str) -> List<Text> {
  story([email(1, :ann, [], first), email(2, :bob, [1], reply)])
}

test "a sign-off doesn't answer the objection above it" {
  sign_off = each(
    "\nRegards,\nBob Roy\nPrincipal Engineer, Example Corp",
    "\nThanks, Bob",
    "-------------- next part --------------\nAn HTML attachment was scrubbed...\nURL: <http://x/a>",
    "\n-- \n\nExample Labs, Lagos\n\nThis email is confidential.",
    "-----BEGIN PGP SIGNATURE-----\n\niQEzBAEBCAAdFiEE\n-----END PGP SIGNATURE-----",
  )
  reply = "{ann_wrote}\n> {timer}\n\nWe'll make it 30 seconds.\n\n> {cipher}\n{sign_off}"
  expect exchange("{timer}\n\n{cipher}", reply)
    == [timer, "bob answered We'll make it 30 seconds.", cipher, "bob passed_over"]
}

test "the objector's sign-off isn't a point, and a reply is shown without its own" {
  expect exchange(
    "{timer}\n\nBest regards,\nAnn Lee\nOrbit Networks",
    "We'll make it 30 seconds.\n-Bob\n\n{ann_wrote}\n> {timer}\n>\n> Best regards,\n> Ann Lee\n> Orbit Networks",
  ) == [timer, "bob answered We'll make it 30 seconds."]
}

test "a name below a question doesn't make it an answer" {
  expect exchange(timer, "> {timer}\n\nCan an editor look at this?\nBob")
    == [timer, "bob unclear Can an editor look at this?"]
}
