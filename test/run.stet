// Types into the built program, PROGRAM, on a terminal of its own, and checks what it draws.
//
// It wins one puzzle, tries the longest and quits, which asks first. Then it checks and plays the
// largest sheet. Whole screens are tested with a ui.Session.
import exec
import file_details
import io
import net
import tasks
import extra/tui

// Plays the program's output on `screen`, which is a terminal emulator, until that shows `text`.
fn wait_for(terminal: net.Conn, edit screen: tui.Pane, text: Str) {
  while not screen.frame(0).text().contains(text) {
    output = tasks.limit_waits(10s, () => terminal.next()) catch _ { none }
    _ = screen.push(output else panic("it didn't show {text}, but {screen.frame(0).text()}"))
  }
}

// Only the built program is held to the limits in package.stet, so this tries both folders.
fn main() {
  program = Env.get("PROGRAM") else panic("PROGRAM isn't set")
  play(exec.any_program(program, ["--folder", "class/mine"]), "class/mine")
  if io.exists("completed-proofs") { panic("it made completed-proofs in spite of --folder") }
  play(exec.any_program(program, []), "completed-proofs")

  io.save("largest.txt", largest_sheet())
  said =
    exec.output(exec.any_program(program, ["--puzzles", "largest.txt", "--check"]), timeout: 10s)
  if said != "99 puzzles, no mistakes\n" { panic("--check said {said}") }
  if io.exists("completed-proofs/largest") { panic("--check made a folder") }
  play_largest(exec.any_program(program, ["--puzzles", "largest.txt"]), "completed-proofs")
  play_largest(exec.any_program(program, ["--puzzles", "largest.txt", "--folder", "new"]), "new")

  // Nothing ever writes to this pipe, so reading it would hang.
  file_details.make_pipe("pipe", 0o600)
  piped = exec.run(exec.any_program(program, ["--puzzles", "pipe", "--check"]), timeout: 10s)
  if piped.status is not :exited(1) { panic("it didn't refuse a pipe") }

  // The runtime would complain if this link were followed out of the folder of proofs.
  file_details.make_symlink("../largest.txt", "completed-proofs/dominoes-1.txt")
  errors = exec.run(exec.any_program(program, []), timeout: 10s).error.utf8_lossy()
  if not errors.starts_with("nesting: can't use the terminal") { panic("it said {errors}") }
}

// It has 1,000,000 bytes, and 99 puzzles with the longest titles and proofs.
fn largest_sheet() -> Text {
  rows = "given P\n" + "P \\/ Q\n".repeat(28) + `(P \/ Q) /\ P`
  var sheet = ""
  for number in 1..=99 { sheet.add("{number.zero_pad(30)}\nA tip.\n{rows}\n\n") }
  sheet + "\n".repeat(1_000_000 - sheet.size)
}

// Starts the program, lets `session` type until it has quit, and waits for it to end.
fn on_terminal<E>(command: exec.Command, session: fn(net.Conn, edit tui.Pane) fails E) {
  options = exec.Start {
    input: :terminal,
    output: :terminal,
    rows: 24,
    columns: 80,
    input_permit: exec.any_input(),
  }

  :started(child) = exec.start(command, options) else panic("it didn't start")
  terminal = Exec.stream(child, :input) else panic("it has no terminal")
  var screen = tui.Pane.new(80, 24, 0)
  wait_for(terminal, edit screen, "Proof Step Nesting")
  session(terminal, edit screen)

  // Read to the end, since it can't end while the terminal's buffer is full.
  while tasks.limit_waits(10s, () => terminal.next()) is not none {}
  if not exec.wait_for_end(child) is :exited(0) { panic("it didn't end cleanly") }
}

fn play_largest(command: exec.Command, folder: Path) {
  title = 99.zero_pad(30)
  on_terminal(command, (terminal, edit screen) => {
    terminal.add("j".repeat(98).bytes)
    wait_for(terminal, edit screen, "99 {title}")

    // The goal is dealt first, since every other order wins.
    terminal.add("\r j".bytes)
    wait_for(terminal, edit screen, "Proved!")

    // That's also the last order that o tries.
    terminal.add("o".bytes)
    wait_for(terminal, edit screen, "1 line to prove")
    terminal.add("u".bytes)
    wait_for(terminal, edit screen, "Proved!")
    terminal.add("q".bytes)
  })

  if not io.exists("{folder}/largest/{title}-1.txt") { panic("it didn't save the sheet's proof") }
}

fn play(command: exec.Command, folder: Path) {
  on_terminal(command, (terminal, edit screen) => win_and_quit(terminal, edit screen, folder))
  saved = io.read_text("{folder}/swap-the-halves-1.txt")
  if not saved.contains("4   Q ∧ P   ∧ intro") { panic("it saved {saved}") }
}

fn win_and_quit(terminal: net.Conn, edit screen: tui.Pane, folder: Path) {
  terminal.add("\r".bytes)
  wait_for(terminal, edit screen, "Goal: Q ∧ P")

  // Carrying each line in turn to the bottom wins, however they were dealt.
  terminal.add(" jj kk jj kk jj ".bytes)
  wait_for(terminal, edit screen, "Proved! Saved as {folder.display()}/swap-the-halves-1.txt")

  // The 21st puzzle is the longest. Nesting each line under the one before makes the deepest proof.
  terminal.add("\x1b{"j".repeat(20)}\r".bytes)
  for depth in 0..12 { terminal.add("{"l".repeat(depth)}aj".bytes) }
  wait_for(terminal, edit screen, "{"└─".repeat(11)}[─")
  terminal.add("q".bytes)
  wait_for(terminal, edit screen, "Quit and lose 1 unfinished puzzle?")
  terminal.add("y".bytes)
}
