// What a mail program or a list does to a message mustn't change what becomes of an objection.
import ./samples { email, quote, story }

const timer = "[OBJECTION] The retry timer is far too short for a satellite link."

const copied_headers = [
  "Von: Bob Roy\nGesendet: Montag\nAn: wg@x\nBetreff: Last call",
  "发件人：Bob Roy\n发送时间：2026年3月2日\n收件人：wg@x\n主题：Last call",
  "From: Bob Roy\nDate: Monday\nTo: ann@x,\ncy@x\nCc: dee@x,\nwg@x\nSubject: Last call",
  "Date: Monday\nFrom: Bob Roy\nTo: wg@x\nSubject: Last call",
]

test "a withdrawal below a copied header isn't the sender's" {
  header = each(copied_headers)
  expect story([
    email(1, :ann, [], timer),
    email(2, :bob, [1], "[WITHDRAW] It's moot."),
    email(3, :ann, [1, 2], "It isn't.\n\n{header}\n\n[WITHDRAW] It's moot."),
  ]) == [timer, "bob refused [WITHDRAW] It's moot."]
}

test "a copied header doesn't answer the objection above it" {
  header = each(copied_headers)
  expect story([
    email(1, :bob, [], "Please comment."),
    email(2, :ann, [1], timer),
    email(3, :cy, [1, 2], "+1\n\n{header}\n\n{timer}\n\n{header}\n\nPlease comment."),
  ]) == [timer, "cy supported +1"]
}

test "a wrapped attribution doesn't answer the objection below it" {
  attribution = "Le lun. 2 mars 2026 à 09:00, Ann Lee <ann@example.org> a\nécrit :"
  expect story([email(1, :ann, [], timer), email(2, :bob, [1], "{attribution}\n{quote(timer)}")])
    == [timer, "bob passed_over"]
}
