import ./expenses_file { BadRow, refusal }
import ./samples { expenses_in, header, rows }

test "columns that aren't used may share a heading" {
  row = "a,2026-02-01,travel,10,,,"
  expect expenses_in("Name,Name,{header}Acme,Kim,{row}") == rows(row)
}

const other_headings: List<Text> = ["Name", " name", "", " ", "0", "1:Name", "\"Two\nlines\""]

test "no other columns change what's read, or the line of a mistake" (others: [(u8, u8); 4]) {
  row = "a,2026-02-01,travel,10,,,"
  var headings = header.trim().split(',').map(cell => Text(cell))
  var cells = row.split(',').map(cell => Text(cell))
  for (which, place) in others {
    at = Int(place) % (cells.size + 1)
    headings.insert(at, other_headings[Int(which) % other_headings.size])
    cells.insert(at, "7")
  }

  text = "{each("", "\u{feff}", "\n")}{headings.join(",")}\n{cells.join(",")}\n"
  expect expenses_in(text) == rows(row)
  expect expenses_in(text + cells.join(",")) fails BadRow {
    line: text.count("\n") + 1,
    mistake: :repeated_id,
  }
}

test "a line break around a used heading changes neither what's read nor the line of a mistake" {
  var headings = header.trim().split(',').map(cell => Text(cell))
  at = each(0..headings.size)
  headings[at] = each("\"{headings[at]}\n\"", "\"\r\n{headings[at]}\"")
  text = "{headings.join(",")}\na,2026-02-01,travel,"
  expect expenses_in("{text}10,,,") == rows("a,2026-02-01,travel,10,,,")
  expect refusal("{text}{each("12.000", "ten")},,,").contains("line 3")
}

test "a column that's used can't be there twice" {
  twice = each("amount", " Amount", "description,DESCRIPTION")
  expect expenses_in("{twice},{header}") fails csv.ParseError { kind: :duplicate_column, .. }
}
