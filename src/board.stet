// A puzzle's statements, as the player has arranged them.
import random
import ./checker
import ./deal { Deck, Order }
import ./moves { Move, cards }
import ./puzzle { Puzzle }
import ./scope { Line, is_well_nested }

pub type Board { pub readonly puzzle: Puzzle, pub readonly lines: List<Line> }
  // Nothing adds, loses or changes a statement or a premise.
  claim is_permutation(cards(@lines), cards(@puzzle.original))
  claim is_well_nested(@lines)

// Deals the statements below the premises, with no boxes.
pub fn Board.deal(puzzle: Puzzle, order: Order, edit rng: random.Rng) -> Board {
  claim terminates
  claim result.puzzle == puzzle and not checker.is_valid(result.lines, puzzle.goal)
  claim every line in result.lines { line.depth() == 0 }

  deck = Deck.new(puzzle.original)
  lines = match order {
    :shuffled => deck.random_order(puzzle.goal, edit rng)
    :written => deck.closest_order(puzzle.goal)
  }

  Board { puzzle: copy puzzle, lines }
}

pub fn Board.is_won(self) -> Bool {
  claim result == checker.is_valid(@lines, @puzzle.goal)

  checker.is_complete(@lines, @puzzle.goal)
}

// Moves the line at `at`, and returns where it ends up.
pub fn Board.move(edit self, at: Size, move: Move) -> Size {
  require at < @lines.size
  claim @puzzle == old @puzzle
  claim if succeeds { result < @lines.size } else { @lines == old @lines }

  moved = moves.apply(@lines, at, move)
  @lines = moved.lines
  moved.at
}
