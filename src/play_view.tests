import random
import system { FakeDisk }
import ./book
import ./layout
import ./moves
import ./notation
import ./player {
  Columns, Player, Rows, down, left, right, said_below, status_bounds, texts_in, up,
}
import ./solver { any_arrangement, arranged, dealt, leaky, puzzle_named }

with Fs, Disk, FileInfo, FileControl = FakeDisk.new()

// --- The keys ---

test "every puzzle is won by its keys, and fits on an ordinary terminal" {
  game = dealt(book.puzzles[each(0..book.puzzles.size)])
  screen = Player.playing(game).win()
  expect screen.contains("Proved!")
  expect screen.count("✓") + screen.count("  assumption") + screen.count("  premise")
    == game.board.lines.size
}

test "h, j, k and l do what the arrows do" {
  (h, j, k, l) = each(("h", "j", "k", "l"), (left, down, up, right))
  var player = Player.new()
  _ = player.press("jj\ra{j}{j}{k}{l}")
  expect player.app.game().board.lines.map(line => line.depth()) == [0, 0, 1, 1, 0, 0]
  _ = player.press(h)
  expect player.app.game().board.lines.map(line => line.depth()) == [0, 0, 1, 0, 0, 0]
}

test "u takes back a move, with its cursor, and puts the line down" {
  var player = Player.new()
  before = player.press("jj\rj")
  expect player.press(" j") != before
  expect player.press("u") == before
}

test "Enter doesn't leave a puzzle that isn't won" {
  var player = Player.new()
  before = player.press("\r")
  expect player.press("\r") == before
}

// --- The heading and the list of keys ---

test "at any width, there's a space between the title and the progress" {
  var player = Player.new()
  player.open("De Morgan's last law")
  _ = player.win()
  var headings = Map<Int, Text>()
  for columns in reverse 1..=80 {
    player.session.resize((columns, 24))
    heading: Text = player.press("").cut('\n').0.trim()
    if heading.cut_text("ever") is (title, some(_)) {
      expect title.is_empty() or title.ends_with(" ")
    }

    headings[columns] = heading
  }

  expect headings[41] == "De Morgan's last law every line follows"
  expect headings[40] == "De Morgan's last l… every line follows"
  expect headings[20] == "… every line foll…"
}

test "the list of keys changes while a line is held, and after a win" {
  var player = Player.new()
  player.open("A first box")
  expect player.press("o").lines().last_items(2) == [
    " ↑↓ choose   space pick up    a assume   → into box   ← out of box",
    " u undo   r deal again   o deal in order   ? rules   esc menu   q quit",
  ]
  expect player.press(" ").lines().last_items(2) == [
    " ↑↓ carry    space put down   a assume   → into box   ← out of box",
    " u undo   r deal again   o deal in order   ? rules   esc menu   q quit",
  ]
  expect player.press(" a{down}{right}{down}{right}").lines().last_items(2) == [
    " enter next puzzle   ↑↓ read the lines",
    " r deal again   o deal in order   ? rules   esc menu   q quit",
  ]
}

// --- What's said below the proof ---

test "a refused move says why" {
  expect Player.playing(leaky()).press("l").contains("No box ends just above this line.")
}

test "a fresh deal has nothing to undo, and a premise can't be picked up" {
  var player = Player.new()
  player.open("A first box")
  expect said_below(player.press("u")) == "There's nothing to undo."
  expect said_below(player.press("o{up}")) == "A premise is given. Every line can rely on it."
  expect said_below(player.press(" ")) == "The premises are given, so they stay where they are."
}

test "a line that's carried is told where it can't go" {
  var player = Player.new()
  player.open("A first box")
  expect said_below(player.press("o {up}")) == "It can't go any higher."
  expect said_below(player.press(left))
    == "There's no box for it to leave. To undo an assumption, press a."
  screen = player.press(down.repeat(4))
  expect said_below(screen) == "It can't go any lower." and screen.contains("↕ 6  P  ")
}

test "the cursor's line is explained" {
  expect Player.playing(leaky()).press("").contains("but line 3 is the assumption P")
}

test "assuming everything doesn't win, and the screen says why" {
  screen = Player.playing(dealt(puzzle_named("Swap the halves"))).press("ajaja")
  expect screen.contains("the goal has to stand outside every box")
    and not screen.contains("Proved")
}

test "a line that has left an outer box is told so in red, and wins once it's back" {
  game = arranged(
    puzzle_named("A box in a box"),
    notation.parse("""
      given (P ∧ Q) → R
      | assume P
      | | assume Q
      | | P ∧ Q
      | | R
      Q → R
      P → (Q → R)
      """),
  )

  runs = Player.playing(game).frame_after("k").runs().flat_map(row => row)
  expect runs.filter(run => run.style == styles.bad).map(run => run.text.trim()) == [
    "✗ no rule",
    "✗ no rule",
    "→ intro 3–5 would give this, but box 3–5 is under the assumption P, whose box",
    "ended at line 5. If it's meant as an assumption, press a.",
  ]
  expect Player.playing(game).press("k{right}").contains("Proved!")
}

test "whichever step leaves its box, the whole of a misuse fits on an ordinary terminal" {
  var misuses = 0
  for puzzle in book.puzzles {
    for at, step in puzzle.original {
      if step.role is not :step or step.level == 0 { continue }
      lines = moves.apply(puzzle.original, at, :out_of_box).lines
      explanation = explain.line(lines, at, standing.of_lines(lines)[at])
      if not explanation.is_misuse { continue }

      screen = Player.playing(arranged(puzzle, lines)).frame_after("k".repeat(lines.size - 1 - at))
      expect texts_in(screen, style => style.color is :red).join(" ").ends_with(explanation.text)
      misuses += 1
    }
  }

  expect misuses >= 68  // The book may grow.
}

test "a line that only needs assuming is told of the key for that" {
  var player = Player.new()
  player.open("Contraposition")
  expect said_below(player.press("o"))
    == "No single rule gives this from what it can see. "
      + "One way to get it is from a box that assumes Q and ends with ⊥. "
      + "If it's meant as an assumption, press a."
  expect said_below(player.press("j"))
    == "No single rule gives this from what it can see. "
      + "It may come out of a longer statement, or be an assumption."

  waiting = player.press("j")
  expect waiting.lines().any(row => row.contains("▸ 4  Q") and row.contains("?"))
  expect not said_below(waiting).contains("press a")
}

test "so is one that a closed box above it would give" {
  var player = Player.new()
  player.open("Neither one")
  expect said_below(player.press("oajljljj"))
    == "⊥ elim 4 would give this, but line 4 is under the assumption P, whose box ended at line 4. "
      + "If it's meant as an assumption, press a."
}

// --- Sharing out the rows ---

test "a short terminal scrolls to the cursor" {
  game = dealt(puzzle_named("De Morgan's last law"))
  expect Player.playing(game, (80, 14)).press("j".repeat(20)).contains("▸ 13")
  expect Player.playing(game, (80, 14)).press("k".repeat(20)).contains("▸  1")
}

test "a terminal as short as an editor's panel still shows the cursor's line" {
  expect Player.playing(leaky(), each((80, 11), (40, 12))).press("").contains("▸ 6  R")
}

test "any play can be drawn at any size" (choice: u8, commands: List<Command>, size: (u8, u8)) {
  var game = dealt(book.puzzles[choice % book.puzzles.size])
  for command in commands {
    game.play(command)
    standings = standing.of_lines(game.board.lines)
    expect not explain.line(game.board.lines, game.cursor, standings[game.cursor]).text.is_empty()
  }

  expect Player.playing(game, (size.0, size.1)).frame_after("").rows == size.1
}

test "however small the terminal, the cursor's line is on it" (
  choice: u8,
  commands: List<Command>,
  columns: Columns,
  rows: Rows,
) {
  var game = dealt(book.puzzles[choice % book.puzzles.size])
  for command in commands { game.play(command) }
  marker = if game.is_holding { "↕" } else { "▸" }
  number = layout.number(game.board.lines, game.cursor)
  expect Player.playing(game, (columns, rows)).press("").contains("{marker} {number} ")
}

test "on a narrow terminal, an explanation takes the empty rows, and the proof stays put" {
  var player = Player.new()
  player.session.resize((20, 40))
  player.open("A first box")
  expect said_below(player.press("oajlj"))
    == "→ elim 2, 4 would give this, but line 4 is under the assumption P, "
      + "whose box ended at line 4. If it's meant as an assumption, press a."

  for key in "kkkkjjjjj".chars {
    screen = player.press("{key}")
    expect screen.lines()[7..13].map(row => row.char_list()[3]) == "123456".char_list()
    expect screen.trim_end().ends_with("q quit")
  }
}

// With fewer rows, the proof fills the screen.
type RowsWithStatus = Int where 3 <= it <= 50

test "whatever is said below the proof is whole or has every empty row, and takes no other" (
  choice: u8,
  seed: u16,
  is_won: Bool,
  command: Command,
  columns: Columns,
  height: RowsWithStatus,
) {
  puzzle = book.puzzles[choice % book.puzzles.size]
  var rng = random.new(seed)
  var game =
    arranged(puzzle, if is_won { puzzle.original } else { any_arrangement(puzzle, edit rng) })
  for _ in 0..rng.below(puzzle.original.size) { game.play(:move(:up)) }
  game.play(command)  // This may be refused.

  // Spaces are left out, since a word that's longer than a row is broken.
  whole = said_below(Player.playing(game, (250, 30)).press("")).replace(" ", "")
  for size in [(20, height), (22, height), (columns, height)] {
    var player = Player.playing(game, size)
    screen = player.press("")

    // Nothing is said below the proof while the question about quitting is up.
    player.app.is_asking_to_quit = true
    silent_screen = player.frame_after("", with_question: false).text()

    (rows, silent) = (screen.lines(), silent_screen.lines())
    (rule, keys) = status_bounds(screen)
    (usual_rule, _) = status_bounds(silent_screen)
    expect said_below(screen).replace(" ", "") == whole
      or (rows[keys - 1].ends_with("…") and not rows[rule - 1].is_blank())

    expect keys - rule >= min(4, height / 3)
    expect rows[..rule] == silent[..rule] and rows[keys..] == silent[keys..]
    expect silent[rule..usual_rule].all(row => row.is_blank())
    expect rule == usual_rule or not rows[keys - 1].is_blank()
  }
}
