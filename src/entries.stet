// Splits the text of a sheet into the rows of each puzzle.

// `number` counts every line of the file from 1.
pub data Row { number: Int, text: Text }

// Blank lines separate the entries. A comment is left out, and separates nothing.
pub fn split(source: Str) -> List<List<Row>> {
  var rows = List<Row>()
  for index, line in source.replace("\t", " ").lines() {
    // A plain trim would also drop some control characters, which have to be reported.
    text = line.trim_chars(" ")
    if not text.starts_with("#") { rows.push(Row { number: index + 1, text }) }
  }

  rows
    .split_where(row => row.text.is_empty())
    .filter(entry => not entry.is_empty())
    .map(entry => copy entry)
}
