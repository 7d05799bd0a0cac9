// These tests draw the whole view, so that a size is the terminal's, margins included.
import system { FakeDisk }
import extra/term_ui as ui
import ./app { App }
import ./archive { Archive }
import ./notation
import ./solver { arranged, dealt, puzzle_named }
import ./view

with Fs, Disk, FileInfo, FileControl = FakeDisk.new()

fn screen_of(game: Game, size: (Int, Int)) -> Text {
  var app = App.new(0, Archive.open("done")), session = ui.Session.new(size)
  app.resume(game)
  session.render((edit provider) => with ui.View = edit provider { view.show(edit app) }).text()
}

// Returns what follows the number on each line of the proof that's drawn, by that number.
fn drawn_lines(game: Game, size: (Int, Int)) -> Map<Int, Text> {
  var drawn = Map<Int, Text>()
  for row in screen_of(game, size).lines() {
    numbered = row.strip_prefix("   ")
      else row.strip_prefix(" ▸ ")
      else row.strip_prefix(" ↕ ")
      else continue
    (digits, some(rest)) = numbered.trim().cut(' ') else continue
    if digits.to_int() is some(number) { drawn[number] = rest }
  }

  drawn
}

fn three_deep() -> Game {
  puzzle = puzzle_named("Three deep")
  arranged(puzzle, puzzle.original)
}

test "a narrow terminal shows the marks, and that a statement is cut" {
  drawn = drawn_lines(three_deep(), (each(20, 40), 24))
  for number in 4..=9 { expect drawn[number].ends_with("✓") }
  expect drawn[9].ends_with("…  ✓")
}

test "20 columns show which lines need work" {
  lines = notation.parse("given P → Q\ngiven Q → R\n| assume P\n| Q\nR\nP → R")
  drawn = drawn_lines(arranged(puzzle_named("A first box"), lines), (20, 24))
  expect drawn[4].contains("✓") and drawn[5].contains("✗") and drawn[6].contains("✗")
}

test "nothing gives way while the marks fit" {
  (columns, last_line) = each(
    (46, " (P → (Q → R)) → ((P → Q) → (P → R))   ✓"),
    (50, " (P → (Q → R)) → ((P → Q) → (P → R))   ✓ → i"),
    (60, " (P → (Q → R)) → ((P → Q) → (P → R))   ✓ → intro 1–8"),
    (80, " (P → (Q → R)) → ((P → Q) → (P → R))          ✓ → intro 1–8"),
  )
  drawn = drawn_lines(three_deep(), (columns, 24))
  expect drawn[9] == last_line and drawn[6].contains("─┘ │ │  ✓")
}

test "nothing gives way to marks if no line on the screen has one" {
  var game = three_deep()
  for _ in 0..8 { game.play(:move(:up)) }
  expect drawn_lines(game, (20, 12)).values() == ["┌─ P → (Q → R)", "│ ┌─ P → Q ───"]
}
