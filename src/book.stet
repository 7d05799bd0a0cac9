// The puzzles, from the easiest to the hardest.
import ./formula { Formula }
import ./notation
import ./scope { Line }

// `original` is one solution. Only its statements are dealt, and no answer is compared with it.
pub data Puzzle { title: Text, tip: Text, original: List<Line>, goal: Formula }

const source: [u8] = embed "book.txt"

// A mistake in book.txt stops the build, since this is worked out then.
pub const puzzles: List<Puzzle> = parse_book()

// A blank line separates the puzzles. Each has a title, a tip and a proof that ends with its goal.
fn parse_book() -> List<Puzzle> {
  text = source.utf8() else panic("book.txt isn't UTF-8")
  text.trim().split_text("\n\n").map(entry => parse_puzzle(entry))
}

fn parse_puzzle(entry: Str) -> Puzzle {
  (title, some(rest)) = entry.cut('\n') else panic("{entry} has no tip")
  (tip, some(rows)) = rest.cut('\n') else panic("{title} has no proof")
  original = notation.parse(rows) catch _ { panic("the proof of {title} can't be read") }
  last = original.last() else panic("{title} has no goal")
  Puzzle { title, tip, original, goal: last.formula }
}
