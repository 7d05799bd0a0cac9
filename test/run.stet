// Types into the built program, PROGRAM, on a terminal of its own, and checks what it draws.
//
// It wins one puzzle, tries the longest and quits, which asks first. Whole screens are tested with
// a ui.Session.
import exec
import io
import net
import tasks
import extra/tui

// Plays the program's output on `screen`, which is a terminal emulator, until that shows `text`.
fn wait_for(terminal: net.Conn, edit screen: tui.Pane, text: Str) {
  while not screen.frame(0).text().contains(text) {
    output = tasks.limit_waits(10s, () => terminal.next()) catch _ { none }
    _ = screen.push(output else panic("it didn't show {text}, but {screen.frame(0).text()}"))
  }
}

// Only the built program is held to the limits in package.stet, so this tries both folders.
fn main() {
  program = Env.get("PROGRAM") else panic("PROGRAM isn't set")
  play(exec.any_program(program, ["--folder", "class/mine"]), "class/mine")
  if io.exists("completed-proofs") { panic("it made completed-proofs in spite of --folder") }
  play(exec.any_program(program, []), "completed-proofs")
}

fn play(command: exec.Command, folder: Path) {
  options = exec.Start {
    input: :terminal,
    output: :terminal,
    rows: 24,
    columns: 80,
    input_permit: exec.any_input(),
  }

  :started(child) = exec.start(command, options) else panic("it didn't start")
  terminal = Exec.stream(child, :input) else panic("it has no terminal")
  var screen = tui.Pane.new(80, 24, 0)
  wait_for(terminal, edit screen, "Proof Step Nesting")
  terminal.add("\r".bytes)
  wait_for(terminal, edit screen, "Goal: Q ∧ P")

  // Carrying each line in turn to the bottom wins, however they were dealt.
  terminal.add(" jj kk jj kk jj ".bytes)
  wait_for(terminal, edit screen, "Proved! Saved as {folder.display()}/swap-the-halves-1.txt")

  // The 21st puzzle is the longest. Nesting each line under the one before makes the deepest proof.
  terminal.add("\x1b{"j".repeat(20)}\r".bytes)
  for depth in 0..12 { terminal.add("{"l".repeat(depth)}aj".bytes) }
  wait_for(terminal, edit screen, "{"└─".repeat(11)}[─")
  terminal.add("q".bytes)
  wait_for(terminal, edit screen, "Quit and lose 1 unfinished puzzle?")
  terminal.add("y".bytes)

  // Read to the end, since it can't end while the terminal's buffer is full.
  while tasks.limit_waits(10s, () => terminal.next()) is not none {}
  if not exec.wait_for_end(child) is :exited(0) { panic("it didn't end cleanly") }

  saved = io.read_text("{folder}/swap-the-halves-1.txt")
  if not saved.contains("4   Q ∧ P   ∧ intro") { panic("it saved {saved}") }
}
