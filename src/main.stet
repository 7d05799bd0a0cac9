// nesting [--folder FOLDER] [--puzzles FILE [--check]]
//
// A logic puzzle that fills the terminal.
import cli
import file_details
import io
import screen_io { ScreenIo }
import system
import terminal
import extra/term_ui as ui
import ./app { App }
import ./archive { Archive }
import ./book
import ./puzzle { Puzzle }
import ./quit_view
import ./sheet
import ./view

// No file is ever replaced or removed.
claim never uses files except [
  io.list_names,
  file_details.metadata,
  io.read_text,
  file_details.open_regular_file,
  io.File.read_all,
  io.make_folders,
  io.save_new,
  io.sync_parent,
]

// Only these two quit, and their claims say when.
claim never uses ui.quit except [quit_view.quit_or_ask, quit_view.answer]

// Order the statements of a proof, and nest them under assumptions, until every one follows.
data Options {
  folder: cli.File?,   // save completed proofs here, and not in ./completed-proofs
  puzzles: cli.File?,  // play the puzzles in this file, and not the built-in ones
  check: Bool,         // only look for mistakes in that file
} where not check or puzzles is not none, "--check needs --puzzles FILE"

Options is cli.Cli { folder as "--folder FOLDER", puzzles as "--puzzles FILE" }

// How long the program has to finish after a signal such as SIGTERM.
const time_to_stop = 5s

// The game is played with keys, and leaving the mouse alone lets people select text. Without Alt,
// Esc and a quick second key both count.
const ui_options = ui.Options { uses_mouse: false, uses_alt: false }

// Takes over the terminal, runs the view until it ends, and then puts the terminal back.
fn run_on_screen(edit app: App) -> ui.Ending {
  (ending, received) = terminal.full_screen(time_to_stop, screen => with ScreenIo = screen.io() {
    ui.run(edit app, ui_options, (edit draft, edit provider) => with ui.View = edit provider {
      view.show(edit draft)
    })
  })

  // If a signal stopped the program, it exits by that signal once main has returned.
  if received is some(signal) { Signals.exit_with_signal(signal) }
  ending
}

fn play(edit app: App) -> u8 {
  ending = run_on_screen(edit app) catch e {
    return io.report(1, "nesting: can't use the terminal: {e}")
  }

  match ending {
    :quit => 0
    :interrupted => 130  // as a shell reports Ctrl-C
  }
}

fn play_and_save(puzzles: [Puzzle], folder: Path) -> u8 {
  archive = Archive.open(folder) catch e {
    return io.report(1, "nesting: can't read the completed proofs: {e}")
  }

  var app = App.new(Random.below(Int.max_value()), puzzles, archive)
  exit_code = play(edit app)

  app.archive.save_pending()
  problem = app.archive.problem else return exit_code
  for finished in app.archive.unsaved { Console.print(finished.text) }
  io.report(1, "nesting: the proofs above weren't saved: {system.unquoted_line(problem)}")
}

fn check_or_play(options: Options) -> u8 {
  // One verdict on a sheet decides both whether it passes the check and whether it's played.
  claim if succeeds and options.puzzles is not none {
    (sheet.load returned _) == if options.check { result == 0 } else { play_and_save called }
  }

  claim if options.check {
    run_on_screen never called and io.make_folders never called and io.save_new never called
  }

  folder: Path = options.folder?.path() else "completed-proofs"
  file = options.puzzles else return play_and_save(book.puzzles, folder)
  loaded = sheet.load(file.path(), file.text(), folder) catch e {
    io.print_error(e.report)
    return 1
  }

  if options.check {
    Console.print("{loaded.puzzles.size.with_noun("puzzle", "puzzles")}, no mistakes")
    return 0
  }

  play_and_save(loaded.puzzles, loaded.folder)
}

fn main() -> u8 {
  options = cli.read<Options>("nesting") catch e { return cli.report(e) }
  check_or_play(options)
}
