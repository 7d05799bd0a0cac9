// The puzzles, from the easiest to the hardest.
import ./checker
import ./deal
import ./formula { Formula }
import ./notation
import ./scope { Line }

// `original` is one solution. Only its statements are dealt, and no answer is compared with it.
pub type Puzzle {
  pub readonly title: Text,
  pub readonly tip: Text,
  pub readonly original: List<Line>,
  pub readonly goal: Formula,
}

table Flaw         | message: Str {
  no_goal          | "has no goal"
  late_premise     | "has a premise below a line that isn't one"
  incomplete       | "isn't a complete proof"
  won_in_any_order | "is won in every order, so it can't be dealt"
}

// This is the only way to make a puzzle. The goal is the proof's last line.
fn Puzzle.new(title: Str, tip: Str, original: [Line]) -> Puzzle {
  claim if succeeds { checker.is_valid(result.original, result.goal) }

  goal = original.last()?.formula else fail Flaw.no_goal
  if not original.map(line => line.role is not :premise).is_sorted() { fail Flaw.late_premise }
  if not checker.is_complete(original, goal) { fail Flaw.incomplete }
  if deal.unsolved_order(original, goal) is none { fail Flaw.won_in_any_order }
  Puzzle { title, tip, original, goal }
}

const source: [u8] = embed "book.txt"

// A mistake in book.txt stops the build, since this is worked out then.
pub const puzzles: List<Puzzle> = parse_book()

// A blank line separates the puzzles. Each has a title, a tip and a proof that ends with its goal.
fn parse_book() -> List<Puzzle> {
  text = source.utf8() else panic("book.txt isn't UTF-8")
  text.trim().split_text("\n\n").map(entry => parse_puzzle(entry))
}

fn parse_puzzle(entry: Str) -> Puzzle {
  (title, some(rest)) = entry.cut('\n') else panic("{entry} has no tip")
  (tip, some(rows)) = rest.cut('\n') else panic("{title} has no proof")
  original = notation.parse(rows) catch _ { panic("the proof of {title} can't be read") }
  Puzzle.new(title, tip, original) catch flaw { panic("{title} {flaw.message}") }
}
