// What the yaw logs and the forecast have in common.
import csv

// Returns a reader for the rows. Unless the text is blank, its header has to name each of Row's
// columns even if no row follows, or else any one line of garbage would pass for a header.
pub fn reader<Row: csv.Csv>(text: Str) -> csv.Reader {
  rows = csv.named_reader(text, ',')
  if rows.names.is_empty() { return rows }
  for column in csv.column_names<Row>() {
    if not rows.names.any(name => name.trim() == column) {
      fail csv.RecordError { column, line: rows.line, message: "is missing from the header" }
    }
  }

  rows
}
