// The puzzles, and how they're read from the built-in book or from a tutor's sheet.
import ./entries
import ./mistake { Mistake }
import ./puzzle { Puzzle, parse_puzzle, stem_of }
import ./sizes { max_puzzles }

pub type Refusal =
  | no_puzzles
  | too_many_puzzles
  | mistakes(List<Mistake>)  // There's one for each faulty puzzle, in order.

// Returns a line for each thing that's wrong.
pub fn Refusal.report(self, file: Str) -> Text {
  match self {
    :no_puzzles => "{file}: it has no puzzles"
    :too_many_puzzles => "{file}: it has more than {max_puzzles} puzzles"
    :mistakes(mistakes) => mistakes.map(found => "{file}:{found.line}: {found.flaw}").join("\n")
  }
}

const source: [u8] = embed "book.txt"

// The built-in puzzles, from the easiest to the hardest. A mistake in book.txt stops the build,
// since this is worked out then.
pub const puzzles: List<Puzzle> = parse_source()

fn parse_source() -> List<Puzzle> {
  text = source.utf8() else panic("book.txt isn't UTF-8")
  parse(text) catch refusal { panic("{refusal.report("book.txt")}") }
}

spec fn has_distinct_stems(book: [Puzzle]) -> Bool {
  every later in 0..book.size {
    every sooner in 0..later { book[sooner].stem != book[later].stem }
  }
}

pub fn parse(text: Str) -> List<Puzzle> {
  claim terminates
  claim if succeeds {
    1 <= result.size <= 99 and result.size == entries.split(text).size
  }

  claim if succeeds { has_distinct_stems(result) }

  written = entries.split(text)
  if written.is_empty() { fail Refusal.no_puzzles }
  if written.size > max_puzzles { fail Refusal.too_many_puzzles }

  var book = List<Puzzle>(), mistakes = List<Mistake>()
  for at, rows in written {
    invariant if mistakes.is_empty() {
      book.size == at and every done in 0..at { stem_of(written[done][0].text) == book[done].stem }
    }

    invariant if mistakes.is_empty() { has_distinct_stems(book) }

    puzzle = parse_puzzle(rows, written[..at]) catch found {
      mistakes.push(found)
      continue
    }

    book.push(puzzle)
  }

  if not mistakes.is_empty() { fail Refusal.mistakes(mistakes) }
  book
}
