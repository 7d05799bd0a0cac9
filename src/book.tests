import system { FakeDisk }
import ./archive { Archive }
import ./checker
import ./solver { arranged }

with Fs, Disk, FileInfo, FileControl = FakeDisk.new()

fn each_puzzle() -> Puzzle { puzzles[each(0..puzzles.size)] }

test "every original is a complete proof" {
  puzzle = each_puzzle()
  expect checker.is_complete(puzzle.original, puzzle.goal)
}

test "every original begins with its premises" {
  expect each_puzzle().original.map(line => line.role is not :premise).is_sorted()
}

test "every original uses each of its lines" {
  lines = each_puzzle().original
  var used = Set.of([lines.size - 1])
  for at, line in lines {
    if line.role is :step and checker.find_reason(lines, at) is some(reason) {
      used.extend(reason.citation.lines())
      for box in reason.citation.boxes() { used.extend([box.first, box.last]) }
    }
  }

  expect used.size == lines.size
}

fn puzzle_of(rows: Str) -> Puzzle {
  Puzzle.new("A title", "A tip.", notation.parse(rows.replace("; ", "\n")))
}

test "a puzzle that's won in every order is refused" {
  rows = each("given P ∧ Q; P", "given P", "given P ∧ Q; P; Q", "given P; | assume P; P ∨ Q")
  expect puzzle_of(rows) fails :won_in_any_order
}

test "a puzzle whose own proof is wrong is refused" {
  expect puzzle_of("") fails :no_goal
  expect puzzle_of(each("given P; Q", "| assume P; | P ∨ Q", "| assume P; P")) fails :incomplete
  expect puzzle_of("given P ∧ Q; P; given P → R; R") fails :late_premise
}

// Returns a book that has the same puzzle under each of these titles.
fn book_titled(titles: [Str]) -> Text {
  titles.map(title => "{title}\nA tip.\ngiven P ∧ Q\nP\nQ\nQ ∧ P").join("\n\n")
}

test "a mistake in a book names its puzzle" {
  (rest, flaw) = each(
    ("", Flaw.no_proof),
    ("\nA tip.", Flaw.no_proof),
    ("\nA tip.\ngiven P ∧", Flaw.unreadable),
    ("\nA tip.\nP", Flaw.incomplete),
  )
  expect parse_book("{book_titled(["First"])}\n\nSecond{rest}") fails Mistake {
    title: "Second",
    flaw: found,
  } and found == flaw
}

test "a title that makes no file name is refused" {
  title = each("And/or", "Long".repeat(64))
  expect parse_book(book_titled([title])) fails Mistake { flaw: :unfit_title, .. }
}

test "a title that makes another puzzle's file name is refused" {
  title = each("Peirce's law", "peirces-law")
  expect parse_book(book_titled(["Peirce's law", "Other", title])) fails Mistake {
    flaw: :repeated_title,
    ..,
  }
}

// Titles that are made of so few pieces are often alike.
fn title_from(choices: [u8]) -> Text {
  pieces = ["a", "A", " ", "-", "'", "1", ".txt", "/", "\\", "\x00", "é", "long".repeat(25)]
  "A{choices.map(choice => pieces[choice % pieces.size]).join("")}"
}

test "in any book that's accepted, a win is saved, and later ticks that puzzle alone" (
  first: List<u8>,
  second: List<u8>,
) {
  book = parse_book(book_titled([title_from(first), title_from(second)])) catch _ { return }
  var archive = Archive.open("done")
  archive.add(arranged(book[0], book[0].original).board)
  expect archive.problem is none

  later = Archive.open("done")
  expect later.has_solved(book[0]) and not later.has_solved(book[1])
}
