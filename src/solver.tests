// Plays as someone would who knows the answer.
import random
import ./book
import ./game { Command, Game }
import ./notation
import ./puzzle { Puzzle }
import ./scope { Line, Role }

// Returns the commands that turn a fresh deal into `target`, or that win on the way there.
pub fn commands_to_reach(dealt: Game, target: [Line]) -> List<Command> {
  var game = dealt, commands = List<Command>()

  // First put the statements in order, from the top.
  for at, wanted in target {
    offset = game.board.lines[at..].find_where(line => line.formula == wanted.formula)
      else panic("{wanted.formula} wasn't dealt")
    if offset == 0 { continue }
    go_to(edit game, edit commands, at + offset)
    press(edit game, edit commands, :pick_up_or_drop)
    for _ in 0..offset { press(edit game, edit commands, :move(:up)) }
    press(edit game, edit commands, :pick_up_or_drop)
    if game.board.is_won() { return commands }
  }

  for at, wanted in target {
    go_to(edit game, edit commands, at)
    for _ in 0..wanted.level { press(edit game, edit commands, :move(:into_box)) }
    if wanted.role is :assumption { press(edit game, edit commands, :move(:toggle_assumption)) }
  }

  commands
}

fn go_to(edit game: Game, edit commands: List<Command>, at: Int) {
  direction: Command = if at < game.cursor { :move(:up) } else { :move(:down) }
  for _ in 0..(at - game.cursor).abs() { press(edit game, edit commands, direction) }
}

fn press(edit game: Game, edit commands: List<Command>, command: Command) {
  if game.board.is_won() { return }
  game.play(command)
  commands.push(command)
}

pub fn puzzle_named(title: Str) -> Puzzle {
  book.puzzles.first_where(puzzle => puzzle.title == title) else panic("{title} is missing")
}

pub fn dealt(puzzle: Puzzle, seed: Int = 0) -> Game {
  var rng = random.new(seed)
  Game.new(puzzle, :shuffled, edit rng)
}

// Returns a game that has been played until its lines are `target`.
pub fn arranged(puzzle: Puzzle, target: [Line], seed: Int = 0) -> Game {
  var game = dealt(puzzle, seed)
  for command in commands_to_reach(game, target) { game.play(command) }
  game
}

// The cursor is on the last line, which uses an assumption whose box has ended.
pub fn leaky() -> Game {
  arranged(
    puzzle_named("A first box"),
    notation.parse("""
      given P → Q
      given Q → R
      | assume P
      | Q
      P → R
      R
      """),
  )
}

// Puts the statements below the premises in any order, and in any boxes.
pub fn any_arrangement(puzzle: Puzzle, edit rng: random.Rng) -> List<Line> {
  var lines = puzzle.original.filter(line => line.role is :premise)
  var rest = puzzle.original.filter(line => line.role is not :premise)
  rng.shuffle(edit rest)
  for line in rest {
    level = rng.between(0, lines.last()?.depth() else 0)
    role: Role = if rng.chance(0.5) { :assumption } else { :step }
    lines.push(Line { formula: line.formula, role, level })
  }

  lines
}

table key_for(command: Command) -> Str {
  :move(:up)                => "\x1b[A"
  :move(:down)              => "\x1b[B"
  :move(:into_box)          => "\x1b[C"
  :move(:out_of_box)        => "\x1b[D"
  :move(:toggle_assumption) => "a"
  :pick_up_or_drop          => " "
  :undo                     => "u"
}

// Returns what a terminal sends while a fresh deal is solved.
pub fn winning_keys(game: Game) -> Text {
  commands_to_reach(game, game.board.puzzle.original).map(command => key_for(command)).join("")
}
