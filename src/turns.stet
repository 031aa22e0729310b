// Reads a message as turns, each of which is a quotation and the sender's words below it.
import ./body { Paragraph, SignOff }
import ./courtesy
import ./passages { Passage }
import ./sign_offs
import ./sources { Quoter, Sources }
import ./threads { Threads }
import ./words { Words }

// A paragraph, once it has been compared with the earlier objections. A quotation `repeats` those
// that it quotes only by saying the same, with no marks. An objection `renews` its author's from
// before the period that it makes again.
pub data Piece { paragraph: Paragraph, repeats: List<Size> = [], renews: List<Size> = [] }

// A quoted point, and where it came from. It has no passages if it was an aside where it was
// written, as a disclaimer is. Words that are under nothing else then reply to no objection.
pub data Quotation { paragraph: Paragraph, repeats: List<Size>, passages: List<Passage> }

pub data Turn { quotations: List<Quotation> = [], own: List<Piece> = [] }

pub fn Turn.passages(self) -> List<Passage> {
  @quotations.flat_map(quotation => quotation.passages)
}

pub fn Turn.has_points(self) -> Bool { @own.any(piece => piece.paragraph.is_point()) }

pub spec fn Turn.has_prose(self) -> Bool { @own.any(piece => piece.paragraph.role is :prose) }

pub spec fn Turn.has_withdrawal(self) -> Bool { @own.any(piece => piece.paragraph.is_withdrawal()) }

pub fn Turn.repeats(self, objection: Size) -> Bool {
  @quotations.any(quotation => quotation.repeats.has(objection))
}

pub fn Turn.is_inline(self) -> Bool { not @quotations.is_empty() and @has_points() }

// Returns the objection that the turn's quotation begins with, perhaps below what it quotes itself.
pub fn Turn.opening_objection(self) -> Passage? {
  quoted = @passages()
  if (try quoted.first()).is_objection { return quoted[0] }
  outermost = try quoted.min_by(passage => passage.depth)
  if outermost.is_objection { outermost } else { none }
}

// Returns a closing that opens the sender's words, and the paragraph after it, if that may be a
// reply.
pub fn Turn.reply_after_closing(self, sender_name: Str) -> Paragraph? {
  at = try @own.find_where(piece => {
    piece.paragraph.is_point() or sign_offs.find(piece.paragraph.lines, sender_name) is not none
  })

  first = @own[at].paragraph
  closing = first.lines[0]
  if not courtesy.is_closing_line(closing) { return none }
  next = (try @own.get(if first.lines.size > 1 { at } else { at + 1 })).paragraph
  lines = if first.lines.size > 1 { next.lines[1..] } else { next.lines[..] }
  if next.role is not :aside or not courtesy.may_be_sentence(lines[0]) { return none }
  end = 1 + (sign_offs.find(lines[1..], sender_name) else lines.size - 1)
  Paragraph { ..next, lines: [closing] + lines[..end] }
}

pub fn of_message(pieces: [Piece], node: Size, threads: Threads, sources: Sources) -> List<Turn> {
  // Nothing that's quoted is taken for the sender's own words.
  claim every turn in result {
    every piece in turn.own { piece.paragraph.depth == 0 and pieces.has(piece) }
  }

  attributions = pieces.filter(piece => piece.paragraph.role is :attribution | :header)
  quoter = Quoter {
    node,
    parent: threads.present_parent(node),
    attributions: Words.of(attributions.map(piece => piece.paragraph.text()).join(" ")),
  }

  var turns = List<Turn>(), turn = Turn {}, tracer = Tracer { threads, sources, quoter }
  for piece in pieces {
    if piece.paragraph.depth == 0 {
      turn.own.push(piece)
      tracer.sign_off = SignOff()
    } else if tracer.quotation(piece.paragraph, piece.repeats) is some(quotation) {
      if not turn.own.is_empty() { turns.push(replace(edit turn, Turn {})) }
      turn.quotations.push(quotation)
    }
  }

  turns.push(turn)
  for edit whole in turns { doubt_excerpts(edit whole.quotations, sources) }
  turns
}

// A reply to some of an objection's paragraphs may only be about a typo in one.
fn doubt_excerpts(edit quotations: [Quotation], sources: Sources) {
  var quoted = Map<Size, List<Words>>()
  for quotation in quotations {
    for index in Set.of(quotation.passages.filter_map(passage => passage.quoted_objection())) {
      quoted.get_or_insert(index, []).push(quotation.paragraph.words())
    }
  }

  quoted.retain((index, words) => sources.leaves_out_paragraph(index, words))
  for edit quotation in quotations {
    for edit passage in quotation.passages {
      if passage.quoted_objection() is some(index) { passage.is_doubtful = quoted.has(index) }
    }
  }
}

// Traces a message's quoted paragraphs, in order.
type Tracer {
  threads: read Threads,
  sources: read Sources,
  quoter: Quoter,
  sign_off: SignOff = SignOff(),
  traced: Map<Size, Size> = Map(),  // the node that was last quoted at each depth
}

// Returns the point that a paragraph quotes, without any sign-off.
fn Tracer.quotation(edit self, paragraph: Paragraph, repeats: [Size]) -> Quotation? {
  found = if paragraph.is_point() { @locate(paragraph, repeats) } else { [] }

  // What's quoted twice over isn't the parent's, even if that also says "+1".
  if found.filter_map(passage => passage.source).first() is some(source)
      and (paragraph.depth == 1 or source != @quoter.parent) {
    @traced[paragraph.depth] = source
  }

  // Only the name of whoever is quoted signs off. Anybody else may write "Thanks, Bob".
  author = @traced.get(paragraph.depth) else @threads.ancestor(@quoter.node, paragraph.depth)
  name = if author is some(node) { @threads.mail_at(node).sender.name } else { "" }
  signed_at = @sign_off.find(paragraph, name)
  if signed_at == 0 or not paragraph.is_point() { return none }

  end = signed_at else return Quotation { paragraph, repeats, passages: found }
  point = paragraph.part(0, end)
  if point.is_courtesy(Words.of(name)) { return none }
  Quotation { paragraph: point, repeats, passages: @locate(point, repeats) }
}

fn Tracer.locate(self, quoted: Paragraph, repeats: [Size]) -> List<Passage> {
  if repeats.is_empty() {
    @sources.locate(@threads, @quoter, quoted)
  } else {
    @sources.locate_repeat(@threads, @quoter, repeats, quoted.depth)
  }
}

pub spec fn quoted_in(turns: [Turn]) -> [Passage] {
  turns.flat_map(turn => turn.quotations.flat_map(quotation => quotation.passages))
}

spec fn quotes(turn: Turn, source: Size) -> Bool {
  any passage in quoted_in([turn]) { passage.source == source }
}

pub spec fn is_quoted_twice(turns: [Turn], source: Size) -> Bool {
  turns.count(turn => quotes(turn, source)) >= 2
}

// Returns the messages that are quoted in more than one turn, and so are answered point by point.
pub fn quoted_in_parts(turns: [Turn]) -> Set<Size> {
  claim every source: Size { result.has(source) == is_quoted_twice(turns, source) }

  var seen = Set<Size>(), repeated = Set<Size>()
  for at, turn in turns {
    invariant every source: Size {
      seen.has(source) == (turns[..at].count(done => quotes(done, source)) >= 1)
    }

    invariant every source: Size { repeated.has(source) == is_quoted_twice(turns[..at], source) }

    sources = Set.of(turn.passages().filter_map(passage => passage.source))
    prove every source: Size { sources.has(source) == quotes(turn, source) }
    spec seen_before = seen
    spec repeated_before = repeated
    for source in sources {
      invariant every node: Size {
        is_done = sources.has(node) and not _rest.has(node)
        seen.has(node) == (seen_before.has(node) or is_done)
          and repeated.has(node)
            == (repeated_before.has(node) or (is_done and seen_before.has(node)))
      }

      if not seen.add(source) { repeated.add(source) }
    }
  }

  repeated
}
