import ./tags { Tag }

fn person(name: Str, address: Str) -> Person { Person { name, address } }

fn objection_by(author: Person) -> Objection {
  paragraph = Paragraph { depth: 0, role: :tagged(Tag { kind: :objection }), lines: ["No."] }
  raise(0, author, paragraph) else panic("that's an objection")
}

test "an answer is pressed when the author comes back to it" {
  ann = person("Ann", "ann@x")
  var objection = objection_by(ann)
  objection.record(1, ann, :replies, "Anyone?")
  expect objection.status() is :unanswered and not objection.is_pressed()
  objection.record(2, person("Bob", "bob@x"), :replies, "It's fine.")
  expect objection.status() is :answered and not objection.is_pressed()
  objection.record(3, ann, :replies, "It isn't.")
  expect objection.is_pressed()
  objection.record(4, ann, :withdraws, "")
  expect objection.status() is :withdrawn and not objection.is_pressed()
}

test "someone who may be the author neither answers nor withdraws" {
  (author, sender) = each(
    (person("Ann", "ann@x"), person("ANN", "ann@home")),
    (person("Ann", "ann@x"), person("", "")),
    (person("", ""), person("", "")),
  )
  var objection = objection_by(author)
  objection.record(1, sender, :replies, "")
  objection.record(2, sender, :withdraws, "")
  expect objection.course.map(event => event.act) == [:unclear, :refused]
}
