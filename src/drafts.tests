fn march(day: Int) -> time.Date { time.Date.of(2026, 3, day) else panic("that's a date") }

// The drafts come out on March 10th, 20th and 30th.
fn published(texts: [Text?]) -> List<Draft> {
  List.filled_by(texts.size, at => Draft {
    name: "draft-0{at}",
    published: march(10 + 10 * at),
    text: texts[at].map(text => draft_text.parse(text)),
  })
}

const may = "1. Timers\n\nClients may wait 5 seconds. Then they retry.\n\n2. Ciphers\n\nUse any."
const must = "1. Timers\n\nClients MUST wait 5 seconds. Then they retry.\n\n2. Ciphers\n\nUse any."

fn reviewed(texts: [Text?], day: Int, citation: Citation, words: Str = "") -> Review? {
  review(published(texts), march(day), Words.of(words), [citation])
}

test "cited text has changed from the first draft that differs" {
  citation = each<Citation>(:section("1"), :passage("wait 5 seconds"))
  expect reviewed([may, may, must], 10, citation)
    == Review { against: 0, standing: :changed([Change { citation, draft: 2 }]) }
}

test "a change elsewhere, or one that was taken back, doesn't count" {
  citation = each<Citation>(:section("2"), :passage("then they retry"))
  expect reviewed([may, must], 15, citation)?.standing == :unchanged
  expect reviewed([may, must, may], 15, :section("1"))?.standing == :unchanged
}

test "an objection is against the newest draft, unless it names or quotes an older one" {
  expect reviewed([may, must], 9, :section("1")) is none
  expect reviewed([may, must], 20, :section("1")) == Review { against: 1, standing: :latest }
  expect reviewed([may, must], 25, :section("1"), "in draft-00")?.against == 0
  expect reviewed([may, must], 15, :section("1"), "fix it in draft-01")?.against == 0
  expect reviewed([may, must], 25, :passage("clients may wait"))?.against == 0
}

test "a passage that's still there doesn't hide one that only an older draft has" {
  (gone, kept) = (Citation.passage("clients may wait"), Citation.passage("then they retry"))
  cited = each([gone, kept], [kept, gone])
  expect review(published([may, must]), march(25), Words.of(""), cited)
    == Review { against: 0, standing: :changed([Change { citation: gone, draft: 1 }]) }
}

test "nothing is said to be changed or unchanged without text to compare" {
  texts = each<List<Text?>>([none, none], [may, none], [none, may], [may, may, none])
  expect reviewed(texts, 15, :section("1"))?.standing == :unknown
  expect reviewed([may, must], 15, :section("9"))?.standing == :unknown
}

test "the text isn't called the same if some of what's cited couldn't be compared" {
  twice = [may, must].map(text => "{text}\n\n3. Servers\n\nServers may wait 5 seconds.")
  cited: List<Citation> = [:section("2"), each<Citation>(:passage("wait 5 seconds"), :section("9"))]
  expect review(published([twice[0], twice[1]]), march(15), Words.of(""), cited)?.standing
    == :unknown
}
