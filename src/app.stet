// The whole program's state. This module knows nothing about the terminal.
import random
import ./book
import ./game { Game }

pub data App { game: Game, rng: random.Rng }

pub fn App.new(seed: Int) -> App {
  var rng = random.new(seed)
  game = Game.new(book.puzzles[0], edit rng)
  App { game, rng }
}
