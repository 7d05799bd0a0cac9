// Presses keys and reads the screen, for all the tests of the screens. A size is always the whole
// terminal's, margins included.
import extra/term_ui as ui
import extra/tui { Frame, Style }
import ./app { App }
import ./archive { Archive }
import ./book
import ./game { Game }
import ./puzzle { Puzzle }
import ./solver
import ./view

pub const escape = "\x1b"
pub const up = "\x1b[A"
pub const down = "\x1b[B"
pub const right = "\x1b[C"
pub const left = "\x1b[D"

// These run from the narrowest terminal that shows every mark, to 100 columns between the margins.
pub type Columns = Int where 20 <= it <= 102
pub type Rows = Int where 1 <= it <= 30

// A Session runs the view with no terminal.
pub data Player { app: App, session: ui.Session }

// Starts in the menu.
pub fn Player.new(puzzles: [Puzzle] = book.puzzles, folder: Path = "done") -> Player {
  Player { app: App.new(0, puzzles, Archive.open(folder)), session: ui.Session.new((80, 24)) }
}

// Starts with this game open.
pub fn Player.playing(game: Game, size: (Int, Int) = (80, 24)) -> Player {
  var player = Player.new()
  player.app.resume(game)
  player.session.resize(size)
  player
}

// Returns the screen after these keys, with its styles. Leaving out the question about quitting
// shows the rows that it covers.
pub fn Player.frame_after(edit self, keys: Str, with_question: Bool = true) -> Frame {
  @session.send_keys(keys)
  @session.render((edit provider) => with ui.View = edit provider {
    if with_question { view.show(edit @app) } else { view.show_screen(edit @app) }
  })
}

// Returns the text on the screen after these keys.
pub fn Player.press(edit self, keys: Str) -> Text { @frame_after(keys).text() }

// Opens this built-in puzzle from the menu.
pub fn Player.open(edit self, title: Str) {
  index = book.puzzles.find(solver.puzzle_named(title)) else panic("it's in the book")
  _ = @press("{"k".repeat(@app.selected)}{"j".repeat(index)}\r")
}

pub fn Player.win(edit self) -> Text { @press(solver.winning_keys(@app.game())) }

// Puts the words in one row, with a space between each two.
pub fn unwrapped(text: Str) -> Text { text.words().list().join(" ") }

pub fn texts_in(screen: Frame, has_style: fn(Style) -> Bool) -> List<Text> {
  screen.runs()
    .flat_map(row => row)
    .filter(run => has_style(run.style))
    .map(run => "{run.text.trim()}")
}

// Returns the rows of the rule below the proof, and of the first keys.
pub fn status_bounds(screen: Str) -> (Size, Size) {
  rows = screen.lines()
  rule = rows.find_last_where(row => row.starts_with(" ─")) else panic("there's no rule")
  keys = rows.find_last_where(row => row.starts_with(" ↑↓ c") or row.starts_with(" enter next"))
  (rule, keys else rows.size)
}

// Returns what's said between the proof and the list of keys, however it's wrapped.
pub fn said_below(screen: Str) -> Text {
  (rule, keys) = status_bounds(screen)
  unwrapped(screen.lines()[rule + 1..keys].join(" "))
}

// True if the whole question about quitting can be read, however it's wrapped.
pub fn asks_about(screen: Str, puzzles: Str) -> Bool {
  question = "Quit and lose {puzzles}? Press y to quit, or any other key to go back."
  unwrapped(screen).contains(question)
}
