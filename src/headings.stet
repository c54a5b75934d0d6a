// Finds our columns in a spreadsheet's export, whose other headings may be anything.
import csv

// Calls `read` with a reader that knows `columns` by those names, whatever their case or padding.
//
// A reader refuses any heading that's repeated. So every heading is given a number before the
// reader is opened, and then ours lose theirs. That way, it refuses only a repeat of one of ours.
pub fn with_reader<T: Owned, E>(
  text: Str,
  columns: [Text],
  read: fn(edit csv.Reader) -> T fails E,
) -> T {
  numbered = with_numbers(text)
  var reader = csv.named_reader(numbered, ',')
  reader.rename_columns(heading => without_number_if_ours(heading, columns))
  read(edit reader)
}

// Each heading keeps its text, with any line breaks, so that no row's line changes.
fn with_numbers(text: Str) -> Text {
  var header = csv.reader(text, ','), changes = List<csv.Change>()
  if not header.next() { return text }
  for at, heading in header.row { changes.push(:set(header.row_number, at, "{at}:{heading}")) }

  csv.with_changes(text, csv.Writer.for_programs(','), changes)
}

fn without_number_if_ours(numbered: Str, columns: [Text]) -> Text {
  heading = numbered.cut(':').1 else panic("each heading has been numbered")
  name = heading.trim().lower_ascii()
  if columns.has(name) { name } else { numbered }
}
