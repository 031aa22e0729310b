// Works out which draft an objection was raised against, and whether its text has changed since.
import time
import ./citations { Citation }
import ./draft_text { DraftText, Excerpt }
import ./words { Words }

pub data Draft { name: Text, published: time.Date, text: DraftText? }

// `draft` is the first one in which the cited text was different.
pub data Change { citation: Citation, draft: Size }

// `latest` means that no draft has come out since. `unknown` means that one has, but either its
// text or what the objection cites couldn't be found.
pub type Standing = latest | unchanged | changed(List<Change>) | unknown

pub data Review { against: Size, standing: Standing }

spec fn is_in_order(drafts: [Draft]) -> Bool {
  every later in 0..drafts.size {
    every earlier in 0..later { drafts[earlier].published <= drafts[later].published }
  }
}

// Returns none if no draft is known to have been out on the day that the objection was `sent`.
// `drafts` are in order of publication.
pub fn review(drafts: [Draft], sent: time.Date, words: Words, cited: [Citation]) -> Review? {
  claim (result is none) == drafts.all(draft => draft.published > sent)

  // It's never against a draft that came out later.
  claim if result is some(found) and is_in_order(drafts) { drafts[found.against].published <= sent }
  claim if result is some(found) { found.standing == standing(drafts, found.against, cited) }

  newest = try drafts.find_last_where(draft => draft.published <= sent)
  out = drafts[..newest + 1]
  against = out.find_last_where(draft => is_named(draft, words))
    else cited.filter_map(citation => holding_passage(out, citation)).min()
    else newest
  Review { against, standing: standing(drafts, against, cited) }
}

// A name such as "3" could be any number in the text.
fn is_named(draft: Draft, words: Words) -> Bool {
  draft.name.bytes.any(c => c.is_letter()) and words.contains(Words.of(draft.name))
}

// People go on quoting a draft after the next one is out.
fn holding_passage(out: [Draft], citation: Citation) -> Size? {
  claim if result is some(index) { index < out.size }

  :passage(passage) = citation else return none
  for index, draft in reverse out {
    if (try draft.text).mentions(Words.of(passage)) { return index }
  }

  none
}

fn standing(drafts: [Draft], against: Size, cited: [Citation]) -> Standing {
  claim (result is :latest) == (against == drafts.size - 1)

  // Text is only called the same if the latest draft has all that was cited. Only words that were
  // never the draft's, such as a proposal, can go uncompared.
  claim if result is :unchanged {
    drafts[against].text is some(original)
      and drafts[drafts.size - 1].text is some(latest)
      and cited.any(citation => wording_in(original, citation) is not none)
      and every citation in cited {
        if wording_in(original, citation) is some(wording) {
          is_kept(wording, latest)
        } else {
          citation is :passage(passage) and not original.mentions(Words.of(passage))
        }
      }
  }

  // Anything that's cited, and that the latest draft no longer has, is listed as changed.
  claim if against < drafts.size - 1
      and drafts[against].text is some(original)
      and drafts[drafts.size - 1].text is some(latest) {
    (result is :changed(_)) == cited.any(
      citation => wording_in(original, citation) is some(wording) and not is_kept(wording, latest)
    )
  }

  if against == drafts.size - 1 { return :latest }
  original = drafts[against].text else return :unknown
  var changes = List<Change>()
  for at, citation in cited {
    invariant if drafts[drafts.size - 1].text is some(latest) {
      changes.is_empty() == cited[..at].all(
        done => wording_in(original, done) is not some(wording) or is_kept(wording, latest)
      )
    }

    wording = wording_in(original, citation) else continue
    if first_change(drafts, against, wording) is some(draft) {
      changes.push(Change { citation, draft })
    }
  }

  if not changes.is_empty() { return :changed(changes) }
  is_all_compared = drafts[drafts.size - 1].text is not none
    and cited.any(citation => wording_in(original, citation) is not none)
    and not cited.any(citation => is_unplaced(original, citation))
  if is_all_compared { :unchanged } else { :unknown }
}

// Whether it's a section that the draft doesn't seem to have, or a passage that it has twice.
fn is_unplaced(text: DraftText, citation: Citation) -> Bool {
  wording_in(text, citation) is none
    and (citation is not :passage(passage) or text.mentions(Words.of(passage)))
}

// What a citation stands for in the draft that it's against.
type Wording = section(Text) | sentences(Excerpt)

fn wording_in(text: DraftText, citation: Citation) -> Wording? {
  match citation {
    :section(number) => :section(try text.section(number))
    :passage(passage) => :sentences(try text.sentences_around(Words.of(passage)))
  }
}

fn is_kept(wording: Wording, text: DraftText) -> Bool {
  match wording {
    :section(section) => text.has_section(section)
    :sentences(excerpt) => text.has_sentences(excerpt)
  }
}

// A change that a later draft took back doesn't count.
fn first_change(drafts: [Draft], against: Size, wording: Wording) -> Size? {
  claim if against < drafts.size - 1 and drafts[drafts.size - 1].text is some(latest) {
    (result is none) == is_kept(wording, latest)
  }

  var first: Size? = none
  for index in reverse against + 1..drafts.size {
    if is_kept(wording, drafts[index].text else continue) { break }
    first = index
  }

  first
}
