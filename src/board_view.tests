import random
import system { FakeDisk }
import ./book
import ./notation
import ./player { Columns, Player, Rows, down, right, status_bounds, texts_in }
import ./sheet
import ./solver { any_arrangement, arranged, dealt, leaky, puzzle_named }

with Fs, Disk, FileInfo, FileControl = FakeDisk.new()

// Returns what follows the number on each line of the proof that's drawn, by that number.
fn drawn_lines(screen: Str) -> Map<Int, Text> {
  var drawn = Map<Int, Text>()
  for row in screen.lines() {
    numbered = row.strip_prefix("   ")
      else row.strip_prefix(" ▸ ")
      else row.strip_prefix(" ↕ ")
      else continue
    (digits, some(rest)) = numbered.trim().cut(' ') else continue
    if digits.to_int() is some(number) { drawn[number] = rest }
  }

  drawn
}

fn three_deep() -> Game {
  puzzle = puzzle_named("Three deep")
  arranged(puzzle, puzzle.original)
}

// Line 6 comes before a line that it needs, and line 7 rests on it. The cursor is on line 8.
fn gappy() -> Game {
  rows = "given P ∧ Q\ngiven P → R\ngiven (R ∧ Q) → S\nP\nR\nR ∧ Q\nS\nQ"
  arranged(puzzle_named("Dominoes"), notation.parse(rows))
}

// --- Marks, reasons and styles ---

test "each line shows its boxes and its reason" {
  expect Player.playing(leaky(), (52, 24)).press("").lines().map(row => row.trim_end())[5..11] == [
    "   1  P → Q              premise",
    "   2  Q → R              premise",
    "   3 ┌─ P ──────────┐    assumption",
    "   4 └─ Q ──────────┘  ✓ → elim 1, 3",
    "   5  P → R            ✗ no rule",
    " ▸ 6  R                ✗ no rule",
  ]
}

// Counts from 1, and leaves out the ? in the list of keys.
fn columns_of_marks(screen: Str) -> List<Int> {
  (rule, _) = status_bounds(screen)
  screen.lines()[..rule]
    .filter_map(row => row.char_list().find_where(c => c is '✓' | '?' | '✗'))
    .map(at => at + 1)
}

test "the marks stay in their column while a box is made" {
  (columns, marks) = each((60, 32), (80, 52), (120, 52))
  var player = Player.playing(dealt(puzzle_named("A first box")), (columns, 24))
  expect columns_of_marks(player.press("o")) == [marks; 4]
  expect columns_of_marks(player.press("a{down}{right}{down}")) == [marks; 3]
}

test "a line that rests on an unproved line is neither ticked nor counted as proved" {
  screen = Player.playing(gappy(), (52, 24)).frame_after("")
  rows = screen.text().lines().map(row => row.trim_end())
  expect rows[0].ends_with("2 lines to prove")
  expect rows[8..13] == [
    "   4  P                ✓ ∧ elim 1",
    "   5  R                ✓ → elim 2, 4",
    "   6  R ∧ Q            ✗ no rule",
    "   7  S                ? → elim 3, 6",
    " ▸ 8  Q                ✓ ∧ elim 1",
  ]
  expect texts_in(screen, style => style.color is :green).size == 3
  expect texts_in(screen, style => style.color is :yellow) == ["? → elim 3, 6"]
  expect texts_in(screen, style => style.color is :red) == ["✗ no rule"]
}

test "the lines that the cursor's line relies on are underlined, and both ends of a box" {
  expect texts_in(Player.playing(gappy()).frame_after("k"), style => style.underline)
    == ["(R ∧ Q) → S", "R ∧ Q"]

  puzzle = puzzle_named("A first box")
  screen = Player.playing(arranged(puzzle, puzzle.original)).frame_after("jjjjj")
  expect texts_in(screen, style => style.underline) == ["P", "R"]
}

test "the goal stands out, in the header and on its line" {
  expect texts_in(Player.playing(gappy()).frame_after(""), style => style == styles.goal)
    == ["S", "S"]
}

test "lines that the cursor can't see are dimmed" {
  runs = Player.playing(leaky()).frame_after("").runs().flat_map(row => row)
  dimmed = runs.filter(run => run.style.dim).map(run => run.text)
  expect dimmed.has(" P ") and dimmed.has(" Q ") and not dimmed.any(text => text.contains("Q → R"))
}

test "all of a box is marked while it's carried" {
  expect Player.playing(leaky()).press("kkk ").count("↕") == 2
}

// --- Narrow terminals ---

test "a narrow terminal shows the marks, and that a statement is cut" {
  drawn = drawn_lines(Player.playing(three_deep(), (each(20, 40), 24)).press(""))
  for number in 4..=9 { expect drawn[number].ends_with("✓") }
  expect drawn[9].ends_with("…  ✓")
}

test "statements and boxes give way at the right, and the marks stay in a column" {
  expect drawn_lines(Player.playing(three_deep(), (26, 24)).press("")).values() == [
    "┌─ P → (Q → R) ──",
    "│ ┌─ P → Q ──────",
    "│ │ ┌─ P ────────",
    "│ │ │  Q           ✓",
    "│ │ │  Q → R       ✓",
    "│ │ └─ R ────────  ✓",
    "│ └─ P → R ──────  ✓",
    "└─ (P → Q) → (P …  ✓",
    " (P → (Q → R)) →…  ✓",
  ]
}

test "20 columns show which lines need work" {
  lines = notation.parse("given P → Q\ngiven Q → R\n| assume P\n| Q\nR\nP → R")
  game = arranged(puzzle_named("A first box"), lines)
  drawn = drawn_lines(Player.playing(game, (20, 24)).press(""))
  expect drawn[4].contains("✓") and drawn[5].contains("✗") and drawn[6].contains("✗")
}

test "nothing gives way while the marks fit" {
  (columns, last_line) = each(
    (46, " (P → (Q → R)) → ((P → Q) → (P → R))   ✓"),
    (50, " (P → (Q → R)) → ((P → Q) → (P → R))   ✓ → …"),
    (60, " (P → (Q → R)) → ((P → Q) → (P → R))   ✓ → intro 1–8"),
    (80, " (P → (Q → R)) → ((P → Q) → (P → R))          ✓ → intro 1–8"),
  )
  drawn = drawn_lines(Player.playing(three_deep(), (columns, 24)).press(""))
  expect drawn[9] == last_line and drawn[6].contains("─┘ │ │  ✓")
}

test "nothing gives way to marks if no line on the screen has one" {
  var game = three_deep()
  for _ in 0..8 { game.play(:move(:up)) }
  expect drawn_lines(Player.playing(game, (20, 12)).press("")).values()
    == ["┌─ P → (Q → R)", "│ ┌─ P → Q ───"]
}

test "a reason that's cut says so, and one with no room is left out" {
  (columns, ending) = each(
    (39, "✓ ∨ elim 1, 2–3, 4–5"),
    (38, "✓ ∨ elim 1, 2–3, 4…"),
    (37, "✓ ∨ elim 1, 2–3, …"),
    (34, "✓ ∨ elim 1, 2–…"),
    (22, "✓ …"),
    (21, "✓"),
    (20, "✓"),
  )
  puzzle = puzzle_named("Either way")
  game = arranged(puzzle, puzzle.original)
  drawn = drawn_lines(Player.playing(game, (columns, 24)).press(""))
  expect drawn[6] == " Q ∨ P       {ending}"
}

test "so do \"premise\", \"assumption\" and \"no rule\"" {
  (columns, endings) = each(
    (20, ["pr…", "as…", "✓ → …", "✗ no…"]),
    (26, ["premise", "assumpti…", "✓ → elim 1…", "✗ no rule"]),
  )
  var player = Player.playing(dealt(puzzle_named("A first box")), (columns, 24))
  drawn = drawn_lines(player.press("oa{down}{right}{down}"))
  for at, number in [1, 3, 4, 5] { expect drawn[number].ends_with(" {endings[at]}") }
}

// --- Reading the lines back, at any size ---

table mark_of(standing: Standing) -> Str {
  :premise or :assumption => ""
  :proved(_)              => "✓"
  :waiting(_, _)          => "?"
  :no_rule                => "✗"
}

fn without_edges(drawn: Str) -> Text {
  var text: Text = drawn
  for edge in "┌┐└┘│─[]".chars { text = text.replace("{edge}", " ") }
  text.trim()
}

// Reads a drawn line as a player would: the statement is what comes first among the boxes' edges.
fn statement_in(drawn: Str) -> Text { without_edges(drawn).cut_text("  ").0 }

// The reason is what follows the statement, less the mark.
fn reason_in(drawn: Str) -> Text {
  var text: Text = without_edges(drawn).cut_text("  ").1 else ""
  for mark in ["✓", "?", "✗"] { text = text.replace(mark, "") }
  text.trim()
}

fn whole_reason(standing: Standing) -> Text {
  match standing {
    :premise => "premise"
    :assumption => "assumption"
    :proved(reason) | :waiting(reason, _) => reason.text()
    :no_rule => "no rule"
  }
}

// `spare` is the number of columns between the line's end and the margin.
fn expect_honest_reason(drawn: Str, standing: Standing, spare: Int) {
  (shown, whole) = (reason_in(drawn), whole_reason(standing))
  if shown.strip_suffix("…") is some(start) {
    expect whole.starts_with(start) and shown.char_count() < whole.char_count() and spare == 0
  } else if shown.is_empty() {
    if not mark_of(standing).is_empty() { expect spare <= 1 }
  } else {
    expect shown == whole
  }
}

fn expect_honest_lines(game: Game, size: (Int, Int)) {
  standings = standing.of_lines(game.board.lines)
  screen = Player.playing(game, size).press("")
  drawn = drawn_lines(screen)
  expect drawn.has(game.cursor + 1)
  for number, line in drawn {
    marks = ["✓", "?", "✗"].filter(mark => line.contains(mark)).join("")
    expect marks == mark_of(standings[number - 1])

    whole = game.board.lines[number - 1].formula.text()
    shown = statement_in(line)
    if shown.strip_suffix("…") is some(start) {
      expect whole.starts_with(start) and start != whole
    } else {
      expect shown == whole
    }

    width = " ▸ {game.board.lines.size} {line} ".char_count()
    expect_honest_reason(line, standings[number - 1], spare: size.0 - width)
  }

  // The reasons begin in one column, so there's room for all of them or for none.
  expect Set.of(drawn.map((_, line) => reason_in(line).is_empty())).size == 1

  // The goal in the heading may run over several rows.
  if screen.words().list().join("").cut_text("Goal:") is (_, some(rest)) {
    goal = game.board.puzzle.goal.text().replace(" ", "")
    expect rest.starts_with(goal) or (rest.contains("…") and goal.starts_with(rest.cut_text("…").0))
  }
}

test "a drawn line shows its mark, and its whole statement and reason or that they're cut" (
  choice: u8,
  seed: u16,
  columns: Columns,
  rows: Rows,
) {
  puzzle = book.puzzles[choice % book.puzzles.size]
  var rng = random.new(seed)
  var game = arranged(puzzle, any_arrangement(puzzle, edit rng))
  for _ in 0..rng.below(puzzle.original.size) { game.play(:move(:up)) }
  if rng.chance(0.5) { game.play(:pick_up_or_drop) }
  expect_honest_lines(game, (columns, rows))
}

// A drawn arrangement is seldom this deep.
test "so does a line whose boxes alone are wider than the terminal" {
  puzzle = puzzle_named(each("Three deep", "De Morgan's last law"))
  var lines = copy puzzle.original, depth = 0
  for edit line in lines {
    if line.role is :premise { continue }
    (line.role, line.level) = (:assumption, depth)
    depth += 1
  }

  if each(true, false) { lines[lines.size - 1].role = :step }
  game = arranged(puzzle, lines)
  expect game.board.lines == lines
  for columns in 20..=82 { expect_honest_lines(game, (columns, 30)) }
}

test "so does a line of a sheet whose statements are long, at any width" {
  (first, second) = ("A".repeat(23), "B".repeat(24))
  goal = "{second} ∨ {first}"
  cases = "| assume {first}\n| {goal}\n| assume {second}\n| {goal}"
  puzzle = sheet.parse("Long\nA tip.\ngiven {first} ∨ {second}\n{cases}\n{goal}")[0]
  game = each(dealt(puzzle), arranged(puzzle, puzzle.original))
  for columns in 20..=90 { expect_honest_lines(game, (columns, 30)) }
}
