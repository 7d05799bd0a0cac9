// The whole program's state. This module knows nothing about the terminal.
import random
import ./archive { Archive }
import ./deal { Order }
import ./game { Command, Game }
import ./puzzle { Puzzle }

pub type Screen = menu | puzzle | rules(back_to: Screen)

pub type App {
  // The whole state is copied for each key, so the puzzles are shared.
  pub readonly puzzles: Frozen<List<Puzzle>>,
  // The puzzle that's chosen in the menu, or being played.
  pub readonly selected: Size = 0,
  pub readonly screen: Screen = :menu,
  // The question isn't a screen, but lies over whichever one is up.
  pub is_asking_to_quit: Bool = false,
  pub archive: Archive,
  // A puzzle stays as it was left, so that going to the menu loses nothing.
  pub readonly games: Map<Size, Game> = Map(),
  rng: random.Rng,
}

pub fn App.new(seed: Int, take puzzles: List<Puzzle>, take archive: Archive) -> App {
  require not puzzles.is_empty()

  App { puzzles: Frozen.of(puzzles), archive, rng: random.new(seed) }
}

pub fn App.select(edit self, index: Size) {
  require index < @puzzles.size

  @selected = index
}

pub fn App.open_selected(edit self) {
  @resume(@games.get(@selected) else Game.new(@puzzles[@selected], :shuffled, edit @rng))
}

// Plays on from this game, as the selected puzzle's.
pub fn App.resume(edit self, take game: Game) {
  claim if game.board.is_won() { Archive.add(_, game.board) called }

  // The file that it was saved in may have been removed or changed since it was won.
  if game.board.is_won() { @archive.add(game.board) }
  @games[@selected] = game
  @screen = :puzzle
}

// After the last puzzle, this goes back to the menu.
pub fn App.open_next(edit self) {
  if @selected + 1 == @puzzles.size { return @open_menu() }
  @selected += 1
  @open_selected()
}

pub fn App.open_menu(edit self) { @screen = :menu }

pub fn App.open_rules(edit self) { @screen = :rules(@screen) }

pub fn App.close_rules(edit self) {
  :rules(back_to) = @screen else panic("the rules aren't open")
  @screen = back_to
}

pub fn App.game(self) -> read Game { @games.get(@selected) else panic("no puzzle is open") }

pub fn App.play(edit self, command: Command) {
  // The command that wins hands that very board to the archive.
  claim if (old @games).get(@selected) is some(was) and @games.get(@selected) is some(now) {
    if now.board.is_won() and not was.board.is_won() { Archive.add(_, now.board) called }
  }

  edit game = @games.get(@selected) else panic("no puzzle is open")
  was_won = game.board.is_won()
  game.play(command)
  if game.board.is_won() and not was_won { @archive.add(game.board) }
}

pub fn App.redeal(edit self, order: Order) {
  edit game = @games.get(@selected) else panic("no puzzle is open")
  game.redeal(order, edit @rng)
}

pub fn App.unfinished_count(self) -> Size { @games.count((_, game) => game.is_unfinished()) }
