// Tells an answer from support, a question or mere thanks.
import unicode
import ./courtesy
import ./objection { Deed }
import ./words { Words }

const support = ["me too", "seconded", "i second", "same here", "i also object", "i share this"]

// "Agreed" may come from an editor who gives way, or from someone who objects too. A question may
// be a retort, or the chair asking for an answer.
pub fn deed_of(reply: Str, is_reminder: Bool) -> Deed {
  claim result is not :withdraws

  text = courtesy.after_greeting(reply)
  if text.starts_with("+1") or opens_with(Words.of(text), support) {
    :agrees
  } else if is_reminder
      or courtesy.is_postscript(text)
      or is_question(text)
      or has_agreement(text)
      or is_only_thanks(text) {
    :may_reply
  } else {
    :replies
  }
}

fn opens_with(words: Words, phrases: [Str]) -> Bool {
  phrases.any(phrase => words.starts_with(Words.of(phrase)))
}

const clause_ends = ascii_set(",.;:!?()")

fn clauses(text: Str) -> List<Text> {
  text.replace(" - ", ",")
    .split_in(clause_ends)
    .filter(clause => Words.of(clause).count > 0)
    .map(clause => copy clause.trim())
}

const agreement = [
  "agreed", "agree", "i agree", "we agree", "i concur", "ditto", "i support", "we support this",
  "i object", "we object", "i share", "we share", "same concern", "i have the same",
  "we have the same",
]

const adverbs = [
  "also", "too", "do", "strongly", "fully", "totally", "completely", "entirely", "absolutely",
  "definitely", "very", "much", "yes", "and", "fwiw",
]

fn has_agreement(text: Str) -> Bool {
  clauses(text).any(clause => {
    words = Words.of(clause)
    plain = Words.of(words.text.words().filter(word => not adverbs.has(word)).join(" "))
    clause.words().has("+1") or opens_with(plain, support) or opens_with(plain, agreement)
  })
}

// Whether it ends in a question, apart from any thanks.
fn is_question(text: Str) -> Bool {
  (asked, rest) = unicode.split_suffix_where(text, c => c is not '?' | '？')
  not asked.is_empty() and (Words.of(rest).count == 0 or is_only_thanks(rest))
}

const thanks = ["thanks", "thank you", "many thanks", "thx", "cheers", "regards", "best regards"]

// Whether it says no more than "Thanks for the review, Ann."
pub fn is_only_thanks(text: Str) -> Bool {
  all = clauses(text)
  all.any(clause => opens_with(Words.of(clause), thanks))
    and all.all(clause => opens_with(Words.of(clause), thanks) or courtesy.may_be_name(clause))
}
