// Reads the folder of drafts, whose drafts.csv lists them.
import csv
import io
import time
import ./draft_text
import ./drafts { Draft }

// `file` has the draft's text, and is inside the folder.
data Row { draft: Text, published: time.Date, file: Text? }

Row is csv.Csv

pub data BadList { message: Text }

// Returns the drafts in order of publication. Those of one day stay in the list's order.
pub fn load(folder: Path) -> List<Draft> {
  list = io.read_text("{folder}/drafts.csv")
  options = csv.RecordOptions { allow_missing: ["file"], trim_cells: true }
  rows = csv.decode<Row>(list, ',', options) catch e { fail BadList { message: "{e}" } }

  var names = Set<Text>(), found = List<Draft>()
  for row in rows {
    if row.draft.is_empty() { fail BadList { message: "a draft has no name" } }
    if not names.add(row.draft) { fail BadList { message: "{row.draft} is listed twice" } }
    text = if row.file is some(name) { read_text(folder, name) } else { none }
    found.push(Draft { name: row.draft, published: row.published, text })
  }

  found.sort_by(draft => draft.published)
  found
}

fn read_text(folder: Path, name: Str) -> draft_text.DraftText {
  path = folder.inside(name.trim_prefix("./"))
    else fail BadList { message: "{name} isn't inside the folder" }
  draft_text.parse(io.read_text(path))
}
