// An objection or a withdrawal whose tag is in the subject line.
import ./mail { Mail }
import ./samples { Member, email, story }

fn titled(subject: Str, number: Int, sender: Member, replies_to: [Int], text: Str) -> Mail {
  Mail { ..email(number, sender, replies_to, text), subject }
}

test "a reply to one paragraph doesn't answer the email, and a reply to all of them does" {
  typo = "Also there is a typo on page four."
  expect story([
    titled("[OBJECTION] Timer", 1, :ann, [], "The timer is too short for us.\n\n{typo}"),
    titled("Re: [OBJECTION] Timer", 2, :bob, [1], "> {typo}\n\nFixed."),
    titled(
      "[OBJECTION] Cipher",
      3,
      :cy,
      [],
      "That cipher is broken.\n\nNobody should use it today.",
    ),
    titled(
      "Re: [OBJECTION] Cipher",
      4,
      :bob,
      [3],
      "> That cipher is broken.\n>\n> Nobody should use it today.\n\nWe'll drop it.",
    ),
  ])
    == [
      "[OBJECTION] Timer The timer is too short for us. {typo}",
      "bob unclear Fixed.",
      "[OBJECTION] Cipher That cipher is broken. Nobody should use it today.",
      "bob answered We'll drop it.",
    ]
}
