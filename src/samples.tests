// Proofs and sheets for the tests.
import ./notation
import ./scope { Line }

// A test may write a proof on one line, with "; " between its rows.
fn with_line_breaks(rows: Str) -> Text { rows.replace("; ", "\n") }

pub fn lines_of(rows: Str) -> List<Line> { notation.parse(with_line_breaks(rows)) }

// The proof begins at line 3.
pub fn sheet_of(rows: Str) -> Text { "A title\nA tip.\n{with_line_breaks(rows)}" }

pub const built_in_file: [u8] = embed "book.txt"
const readme_file: [u8] = embed "../README.md"

// Returns the indented example in README.md that follows the paragraph with these words.
pub fn readme_example(after: Str) -> Text {
  (_, some(rest)) = readme_file.utf8_lossy().cut_text(after) else panic("README.md lacks {after}")
  var example = ""
  for row in rest.lines()[2..] {
    if not row.is_empty() and not row.starts_with("    ") { break }
    example.add("{row.trim_prefix("    ")}\n")
  }

  "{example.trim_end()}\n"
}

pub const week1: Text = [
  "# Week 1",
  "Exercise 1.1",
  "Take it apart first.",
  `given P /\ ~Q`,
  "P",
  "~Q",
  `~Q/\P`,
  "",
  "",
  "Modus tollens",
  "Assume it, and reach false.",
  "given RAIN -> WET",
  "given ¬WET",
  "# the box",
  "| assume RAIN",
  "| WET",
  "| false",
  "~RAIN\n",
].join("\n")

pub fn with_line(sheet: Str, number: Size, text: Str) -> Text {
  var lines = sheet.lines()
  lines[number - 1] = text
  lines.join("\n")
}

pub fn without_lines(sheet: Str, first: Size, last: Size) -> Text {
  lines = sheet.lines()
  (lines[..first - 1] + lines[last..]).join("\n")
}

// Returns a sheet that has the same puzzle under each of these titles.
pub fn sheet_titled(titles: [Str]) -> Text {
  titles.map(title => "{title}\nA tip.\ngiven P ∧ Q\nP\nQ\nQ ∧ P").join("\n\n")
}

// The title has 30 characters.
pub fn long_title(number: Int) -> Text { "A title that is just right {number.zero_pad(3)}" }

// Each proof has two lines besides the repeats.
pub fn long_sheet(puzzles: Size, repeats: Size = 28) -> Text {
  rows = "given P\n" + "P \\/ Q\n".repeat(repeats) + `(P \/ Q) /\ P`
  List.filled_by(puzzles, at => "{long_title(at + 1)}\nA tip.\n{rows}\n").join("\n")
}
