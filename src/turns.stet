// Reads a message as turns, each of which is a quotation and the sender's words below it.
import ./body { Paragraph }
import ./passages { Passage }
import ./sources { Quoter, Sources }
import ./threads { Threads }
import ./words { Words }

// A quoted point, and where it came from.
pub data Quotation { paragraph: Paragraph, passages: List<Passage> }

pub data Turn { quotations: List<Quotation> = [], own: List<Paragraph> = [] }

pub fn Turn.passages(self) -> List<Passage> {
  @quotations.flat_map(quotation => quotation.passages)
}

pub fn Turn.has_points(self) -> Bool { @own.any(paragraph => paragraph.is_point()) }
pub fn Turn.is_inline(self) -> Bool { not @quotations.is_empty() and @has_points() }

pub fn of_message(
  paragraphs: [Paragraph],
  node: Size,
  threads: Threads,
  sources: Sources,
) -> List<Turn> {
  attributions = paragraphs.filter(
    paragraph => paragraph.role is :attribution or paragraph.lines[0].starts_with("From:")
  )
  quoter = Quoter {
    node,
    parent: threads.present_parent(node),
    attributions: Words.of(attributions.map(paragraph => paragraph.text()).join(" ")),
  }

  var turns = List<Turn>(), turn = Turn {}
  for paragraph in paragraphs {
    if paragraph.depth == 0 {
      turn.own.push(paragraph)
    } else if paragraph.is_point() {
      found = sources.locate(threads, quoter, paragraph)
      if found.is_empty() { continue }  // It was an aside where it was written.
      if not turn.own.is_empty() { turns.push(replace(edit turn, Turn {})) }
      turn.quotations.push(Quotation { paragraph, passages: found })
    }
  }

  turns.push(turn)
  turns
}

// Returns the messages that are quoted in more than one turn, and so are answered point by point.
pub fn quoted_in_parts(turns: [Turn]) -> Set<Size> {
  var seen = Set<Size>(), repeated = Set<Size>()
  for turn in turns {
    for source in Set.of(turn.passages().filter_map(passage => passage.source)) {
      if not seen.add(source) { repeated.add(source) }
    }
  }

  repeated
}
