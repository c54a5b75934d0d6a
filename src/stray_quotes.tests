import ./expenses { Expenses }
import ./expenses_file { refusal }
import ./samples { expenses_in, header }

type RowCount = Int where 1 <= it <= 4
type ExtraColumns = Int where 0 <= it <= 2

// The cells of a sound file, headings first, with any unused columns before or after ours.
fn grid(row_count: RowCount, before: ExtraColumns, after: ExtraColumns) -> List<List<Text>> {
  List.filled_by(row_count + 1, at => {
    ours = match at {
      0 => "{header.trim()},description"
      2 => "id2,2026-02-01,,-1,,,id1,"
      else => "id{at},2026-02-01,travel,9,,,,Bus"
    }

    "{"memo,".repeat(before)}{ours}{",memo".repeat(after)}".split(',').map(cell => Text(cell))
  })
}

test "wherever two quotes stray, every row is read or the file is refused" (
  row_count: RowCount,
  before: ExtraColumns,
  after: ExtraColumns,
  is_crlf: Bool,
) {
  sound = grid(row_count, before, after)
  (columns, ending) = (sound[0].size, if is_crlf { "\r\n" } else { "\n" })
  for opening in 0..sound.size * columns {
    for closing in opening..sound.size * columns {
      var cells = copy sound
      cells[opening / columns][opening % columns].insert(0, "\"")
      cells[closing / columns][closing % columns].add("\"")
      found = expenses_in(cells.map(row => row.join(",")).join(ending)) catch _ { continue }
      expect found.costs.size + found.refunds.size == row_count
    }
  }
}

type Commas = Int where 0 <= it <= 12

test "a cell is refused just if it has a line break, and the commas of a row" (
  extra: ExtraColumns,
  row: u8,
  column: u8,
  commas: Commas,
  break_at: u8,
) {
  var cells = grid(3, extra, 0)
  columns = cells[0].size
  var cell = ",".repeat(commas)
  line_break = each("", "\n", "\r\n", "\r")
  cell.insert(Int(break_at) % (commas + 1), line_break)

  // It's a description or in an unused column, and may be a heading.
  (at, free) = (Int(row) % cells.size, Int(column) % (extra + 1))
  cells[at][if free == extra { columns - 1 } else { free }] = "\"{cell}\""
  text = "\n{cells.map(each => each.join(",")).join("\n")}"
  if line_break != "" and commas >= columns - 1 {
    expect refusal(text).starts_with("line {at + 2}: ") and refusal(text).contains("stray quote")
  } else {
    expect expenses_in(text).costs.size == 2
  }
}

test "a heading's stray quote can't hide the only row by adding columns" {
  text = "{header.trim()},description,\"memo\nr,2026-04-03,,-900,,,a,Chain 12\",\n"
  expect expenses_in(text) fails HiddenRow { line: 1 }
}

test "a file with no rows may have a heading of two lines" {
  note = "\"Vendor,\nif any\""
  expect expenses_in(each("{note},{header}", "{header.trim()},{note}\n")) == Expenses {}
}

test "quotes are reported as stray even if they're in different columns, or there are three" {
  last = each(
    "b,2026-02-01,travel,1,,,,,\"",
    "b,2026-02-01,travel,1,,,,\",\nc,2026-02-01,travel,1,,,,\",",
  )
  text = "{header.trim()},description,memo\na,2026-02-01,travel,1,,,,\",\n{last}\n"
  expect expenses_in(text) fails HiddenRow { line: 2 }
}

test "rows after the one that's refused are warned of too, as far as the file is CSV" {
  hiding = "a,2026-02-01,travel,1,,,\",,,,,,\n\"\n"
  text = "{header}{hiding}{hiding}{each("", "b\"\n{hiding}")}"
  var lines = List<Int>()
  expect check(text, fewest_columns: 7, warn: line => lines.push(line)) fails HiddenRow { line: 2 }
  expect lines == [2, 4]
}
