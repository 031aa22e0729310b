// Mail for the tests.
import ./mail { Mail, Person }

// Returns the message whose id is `number`, sent that many hours into March 2026. `replies_to` has
// the numbers in its References.
pub fn message(
  number: Int,
  sender: Str,
  replies_to: [Int],
  text: Str,
  subject: Str = "Comments",
) -> Mail {
  Mail {
    id: "{number}",
    sender: Person { name: "", address: sender },
    sent: Moment.from_seconds(1_772_323_200 + number * 3600),
    subject,
    references: replies_to.map(id => "{id}"),
    text,
  }
}
