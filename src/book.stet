// The puzzles, from the easiest to the hardest.
import ./checker
import ./deal
import ./entries
import ./formula { Formula }
import ./notation
import ./scope { Line }

// `original` is one solution. Only its statements are dealt, and no answer is compared with it.
pub type Puzzle {
  pub readonly title: Text,
  // What the names of its saved proofs begin with. No two puzzles in a book have the same.
  pub readonly stem: Text,
  pub readonly tip: Text,
  pub readonly original: List<Line>,
  pub readonly goal: Formula,
}

table Flaw         | message: Str {
  unfit_title      | "can't be a file's name, so shorten it or take out its slash"
  repeated_title   | "would be saved under the same name as an earlier puzzle"
  no_proof         | "has no proof below its tip"
  unreadable       | "has a proof that can't be read"
  no_goal          | "has no goal"
  late_premise     | "has a premise below a line that isn't one"
  incomplete       | "isn't a complete proof"
  won_in_any_order | "is won in every order, so it can't be dealt"
}

data Mistake { title: Text, flaw: Flaw }

// This is the only way to make a puzzle. The goal is the proof's last line.
fn Puzzle.new(title: Str, tip: Str, original: [Line]) -> Puzzle {
  claim if succeeds { checker.is_valid(result.original, result.goal) }

  stem = stem_of(title) else fail Flaw.unfit_title
  goal = original.last()?.formula else fail Flaw.no_goal
  if not original.map(line => line.role is not :premise).is_sorted() { fail Flaw.late_premise }
  if not checker.is_complete(original, goal) { fail Flaw.incomplete }
  if deal.unsolved_order(original, goal) is none { fail Flaw.won_in_any_order }
  Puzzle { title, stem, tip, original, goal }
}

// A file's name has at most 255 bytes, and this leaves room for what a save adds to the stem.
const max_stem_bytes = 200

// Turns "Peirce's law" into "peirces-law", or returns none if no file could be named that.
fn stem_of(title: Str) -> Text? {
  stem = title.lower_ascii().replace("'", "").replace(" ", "-")
  if stem.size > max_stem_bytes or stem.has('/') or stem.has('\x00') { none } else { stem }
}

const source: [u8] = embed "book.txt"

// A mistake in book.txt stops the build, since this is worked out then.
pub const puzzles: List<Puzzle> = parse_source()

fn parse_source() -> List<Puzzle> {
  text = source.utf8() else panic("book.txt isn't UTF-8")
  parse_book(text) catch mistake { panic("{mistake.title} {mistake.flaw.message}") }
}

// Each puzzle has a title, a tip and a proof that ends with its goal.
fn parse_book(text: Str) -> List<Puzzle> {
  var book = List<Puzzle>()
  for entry in entries.split(text) {
    written = entry.map(row => row.text).join("\n")
    (title, rest) = written.cut('\n')
    puzzle = parse_puzzle(title, rest else "") catch flaw { fail Mistake { title, flaw } }
    if book.any(earlier => earlier.stem == puzzle.stem) {
      fail Mistake { title, flaw: :repeated_title }
    }

    book.push(puzzle)
  }

  book
}

fn parse_puzzle(title: Str, rest: Str) -> Puzzle {
  (tip, some(rows)) = rest.cut('\n') else fail Flaw.no_proof
  original = notation.parse(rows) catch _ { fail Flaw.unreadable }
  Puzzle.new(title, tip, original)
}
