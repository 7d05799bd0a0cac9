import ./book
import ./notation
import ./solver { any_arrangement, arranged, dealt, puzzle_named }

test "every puzzle is dealt unsolved, and can be won" {
  puzzle = book.puzzles[each(0..book.puzzles.size)]
  seed = each(0..8)
  expect not dealt(puzzle, seed).board.is_won()
  expect arranged(puzzle, puzzle.original, seed).board.is_won()
}

test "an arrangement that differs from the original wins" {
  other = notation.parse("""
    given P ∧ Q
    given Q → S
    | assume R
    | Q
    | S
    | R ∧ S
    R → (R ∧ S)
    """)
  game = arranged(puzzle_named("Looking out"), other)
  expect game.board.lines == other and game.board.is_won()
}

test "any arrangement can be reached, unless the puzzle is won on the way" (choice: u8, seed: u16) {
  puzzle = book.puzzles[choice % book.puzzles.size]
  var rng = random.new(seed)
  target = any_arrangement(puzzle, edit rng)
  game = arranged(puzzle, target, seed: rng.below(1000))
  expect game.board.lines == target or game.board.is_won()
}

test "a proof that's won can't be disturbed" (commands: List<Command>) {
  puzzle = puzzle_named("A first box")
  var game = arranged(puzzle, puzzle.original)
  for command in commands { game.play(command) }
  expect game.board.lines == puzzle.original and not game.is_holding
}

test "the premises stay on top, and undo leads back to the deal" (
  choice: u8,
  seed: u8,
  commands: List<Command>,
) {
  var game = dealt(book.puzzles[choice % book.puzzles.size], seed)
  start = game.board
  premises = start.lines.filter(line => line.role is :premise)
  for command in commands {
    game.play(command)
    expect game.board.lines[..premises.size] == premises
    expect game.cursor < game.board.lines.size
  }

  if game.board.is_won() { return }
  for _ in commands { game.play(:undo) }
  expect game.board == start
}

test "a new deal can be undone" {
  var game = dealt(puzzle_named("Neighbors")), rng = random.new(1)
  game.play(:move(:toggle_assumption))
  before = game.board
  game.redeal(each(Order.all), edit rng)
  expect game.board.lines.all(line => line.depth() == 0)
  game.play(:undo)
  expect game.board == before
}

test "a deal in order doesn't depend on the play before it, and one undo brings that back" (
  choice: u8,
  commands: List<Command>,
) {
  puzzle = book.puzzles[choice % book.puzzles.size]
  var game = dealt(puzzle), rng = random.new(1)
  for command in commands { game.play(command) }
  before = copy game
  game.redeal(:written, edit rng)
  expect Game { ..game, past: [] } == Game.new(puzzle, :written, edit rng)
  game.play(:undo)
  expect game == Game { ..before, is_holding: false, refusal: none }
}

test "every puzzle that has a box is dealt as it's written, and is won without carrying a line" {
  puzzle = book.puzzles[each(0..book.puzzles.size)]
  var rng = random.new(0), game = Game.new(puzzle, :written, edit rng)
  commands = solver.commands_to_reach(game, puzzle.original)
  expect commands.has(:pick_up_or_drop) == puzzle.original.all(line => line.depth() == 0)
  for command in commands { game.play(command) }
  expect game.board.is_won()
}

test "a refusal is shown until the next command" {
  var game = dealt(puzzle_named("Neighbors"))
  game.play(:move(:up))
  game.play(:pick_up_or_drop)
  expect game.refusal == moves.Refusal.premise.message and not game.is_holding
  game.play(:move(:down))
  expect game.refusal is none
}
