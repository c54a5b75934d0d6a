// Guards against two stray quotes, which make one cell of the rows between them. That's valid CSV,
// so the only sign of it is a cell with a line break.
import csv

// `line` is where the row with the suspect cell begins.
pub data HiddenRow { line: Int }

pub HiddenRow is Shown {
  fn text(self) -> Text {
    "line {@line}: a cell has a line break, and enough commas to be hiding a row. "
      + "Look for a stray quote, or else take the line break out"
  }
}

const line_breaks = ascii_set("\r\n")

// Fails for the first cell that could hold a whole row. Quotes can also spread a row over cells
// that each look like a note, so it first calls `warn` with the line of every row that has a line
// break, headings included, as far as the text is CSV.
pub fn check(text: Str, fewest_columns: Int, warn: fn(Int)) {
  var reader = csv.reader(text, ',')
  if not reader.next() { return }
  (headings, first_line) = (reader.row, reader.line)
  var hidden: HiddenRow? = none, has_rows = false
  loop {
    if reader.row.any(cell => has_line_break(cell)) {
      warn(reader.line)
      if hidden is none and reader.row.any(cell => could_hide_row(cell, headings.size)) {
        hidden = HiddenRow { line: reader.line }
      }
    }

    // If the rest isn't CSV, a stray quote that has already been found is the likely cause.
    has_next = reader.next() catch e {
      if hidden is none { fail e }
      false
    }

    if not has_next { break }
    has_rows = true
  }

  if hidden is some(row) { fail row }
  if not has_rows and could_hide_every_row(headings, fewest_columns) {
    fail HiddenRow { line: first_line }
  }
}

fn has_line_break(cell: Str) -> Bool { cell.find_in(line_breaks) is not none }

fn could_hide_row(cell: Str, columns: Int) -> Bool {
  has_line_break(cell) and cell.count(",") >= columns - 1
}

// A quote in the headings that's closed in an earlier column makes the rest of that row headings
// too, so the file seems to have more columns. Any later row would be refused as too short.
fn could_hide_every_row(headings: [Text], fewest_columns: Int) -> Bool {
  typed = headings.join(",")
  typed.split_in(line_breaks).filter(line => line.count(",") >= fewest_columns - 1).size > 1
}
