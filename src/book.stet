// The book is the sheet that's built into the program.
import ./puzzle { Puzzle }
import ./sheet

const source: [u8] = embed "book.txt"

// The built-in puzzles, from the easiest to the hardest. A mistake in book.txt stops the build,
// since this is worked out then.
pub const puzzles: List<Puzzle> = parse_source()

fn parse_source() -> List<Puzzle> {
  text = source.utf8() else panic("book.txt isn't UTF-8")
  sheet.parse(text) catch e { panic("{e.report("book.txt")}") }
}
