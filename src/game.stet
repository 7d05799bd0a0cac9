// One puzzle as it's being played: the board, the cursor and what can be undone.
import random
import ./board { Board }
import ./deal { Order }
import ./moves { Move }
import ./puzzle { Puzzle }
import ./scope

pub type Command = move(Move) | pick_up_or_drop | undo

// The whole state is copied for each key, so past boards are shared.
type Turn { board: Frozen<Board>, cursor: Size }

pub type Game {
  pub readonly board: Board,
  pub readonly cursor: Size,
  pub readonly is_holding: Bool = false,
  // Why the latest command did nothing.
  pub readonly refusal: Text? = none,
  past: List<Turn> = [],
}
  // A board keeps its own puzzle's statements, so it matters that the puzzle is never swapped.
  claim every method { @board.puzzle == old @board.puzzle }
  claim every turn in @past { turn.board.puzzle == @board.puzzle }

pub fn Game.new(puzzle: Puzzle, order: Order, edit rng: random.Rng) -> Game {
  board = Board.deal(puzzle, order, edit rng)
  Game { board, cursor: scope.first_step(board.lines) }
}

// Work that a new deal has replaced still counts, since an undo would bring it back.
pub fn Game.is_unfinished(self) -> Bool { not @past.is_empty() and not @board.is_won() }

// Deals the same puzzle again. That can be undone, like a move.
pub fn Game.redeal(edit self, order: Order, edit rng: random.Rng) {
  @past.push(@turn())
  self = Game { ..Game.new(@board.puzzle, order, edit rng), past: @past }
}

// This is here for its claim: whatever the game, one undo takes back a new deal.
pub fn undo_takes_back_a_deal(game: Game, order: Order, edit rng: random.Rng) -> Bool {
  claim result

  var later = copy game
  later.redeal(order, edit rng)
  later.play(:undo)
  later.board.lines == game.board.lines and later.cursor == game.cursor
}

// Once the puzzle is won, only the cursor moves.
pub fn Game.play(edit self, command: Command) {
  claim if (old @board).is_won() { @board == old @board }

  @refusal = none
  match command {
    :move(:up) if not @is_holding => if @cursor > 0 { @cursor -= 1 }
    :move(:down) if not @is_holding => if @cursor + 1 < @board.lines.size { @cursor += 1 }
    _ if @board.is_won() => {}
    :move(move) => @move(move)
    :pick_up_or_drop => @pick_up_or_drop()
    :undo => @undo()
  }
}

fn Game.turn(self) -> Turn { Turn { board: Frozen.of(@board), cursor: @cursor } }

fn Game.move(edit self, move: Move) {
  before = @turn()
  @cursor = @board.move(@cursor, move) catch refusal {
    @refusal = refusal.message
    return
  }

  @past.push(before)
  if @board.is_won() { @is_holding = false }
}

fn Game.pick_up_or_drop(edit self) {
  if @board.lines[@cursor].role is :premise {
    @refusal = moves.Refusal.premise.message
  } else {
    @is_holding = not @is_holding
  }
}

fn Game.undo(edit self) {
  turn = @past.pop() else {
    @refusal = "There's nothing to undo."
    return
  }

  (@board, @cursor, @is_holding) = (turn.board, turn.cursor, false)
}
