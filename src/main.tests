// These tests run the real main on a fake terminal. Time is simulated, so waiting takes no time.
import sockets { FakeSignals }
import system { FakeDisk, FakeEnv, FakeLog, FakeStdin, FakeStdout }
import tasks
import unix { FakeStderr, FakeTerminal }
import ./book
import ./samples { built_in_file, readme_example, sheet_titled, week1, with_line }

with Env = FakeEnv.new(),
  Fs, Disk, FileInfo, FileControl = FakeDisk.new(),
  Log = FakeLog.new(),
  Signals = FakeSignals.new(),
  Stderr = FakeStderr.new(),
  Stdin = FakeStdin { input: [], stays_open: true },
  Stdout, Console = FakeStdout.new(),
  Terminal = FakeTerminal.new()

test "q quits, and the terminal is put back" {
  // If the q were lost, the program would rightly keep running.
  run_as_written()
  Stdin.after(2s, "q")
  expect main() == 0 and Terminal.mode is :normal
  expect Stdout.out.contains("Proof Step Nesting")
}

test "Ctrl-C isn't a success" {
  run_as_written()
  Stdin.after(1s, "\x03")
  expect main() == 130
}

test "the terminal is put back after SIGTERM" {
  run_as_written()  // If the signal were lost, the program would rightly keep running.
  Signals.after(1s, :term)
  _ = main()
  expect Terminal.mode is :normal and Signals.exit_signal == :term
}

test "q and then y drops an unfinished puzzle, and writes no file" {
  run_as_written()
  Stdin.after(1s, "{"j".repeat(20)}\ra q")
  Stdin.after(2s, "y")
  expect main() == 0 and Terminal.mode is :normal and Stdout.out.contains("1 unfinished puzzle?")
  expect Fs.files.is_empty() and not io.exists("completed-proofs")
}

test "Ctrl-C and signals never ask, and end the program while it's asking" {
  run_as_written()
  is_asking = each(false, true)
  Stdin.after(1s, if is_asking { "\rarq" } else { "\rar" })
  if each(true, false) {
    Stdin.after(2s, "\x03")
    expect main() == 130
  } else {
    Signals.after(2s, :term)
    _ = main()
    expect Signals.exit_signal == :term
  }

  expect Terminal.mode is :normal and Stdout.out.contains("Quit and lose") == is_asking
}

test "it says so if there's no terminal" {
  Terminal.attached = false
  expect main() == 1 and Log.lines.any(line => line.contains("can't use the terminal"))
}

test "another run gets another deal" {
  run_as_written()
  var screens = Set<Text>()
  for _ in 0..2 {
    Stdout.out.clear()
    Stdin.after(1s, "{"j".repeat(20)}\r")  // This puzzle has millions of deals.
    Stdin.after(2s, "q")
    expect main() == 0
    screens.add(Stdout.out.utf8_lossy())
  }

  expect screens.size == 2
}

// Wins the first puzzle however it was dealt, by carrying each line in turn to the bottom.
const first_puzzle_keys = "\r jj kk jj kk jj "

test "a proof is saved as soon as it's complete, and the next run counts it" {
  run_as_written()
  Stdin.after(1s, first_puzzle_keys)
  Stdin.after(2s, "\x03")
  expect main() == 130
  expect io.read_text("completed-proofs/swap-the-halves-1.txt").contains("Q ∧ P   ∧ intro")

  Stdout.out.clear()
  Stdin.after(1s, "q")
  expect main() == 0 and Stdout.out.contains("1 of {book.puzzles.size} proved")
}

test "--folder says where proofs are saved, and where they're counted" {
  run_as_written()
  Env.arguments = ["--folder", "class/my proofs"]
  Stdin.after(1s, "{first_puzzle_keys}q")
  expect main() == 0 and not io.exists("completed-proofs")
  expect io.list_names("class/my proofs") == ["swap-the-halves-1.txt"]

  Stdout.out.clear()
  Stdin.after(1s, "q")
  expect main() == 0 and Stdout.out.contains("1 of {book.puzzles.size} proved")

  Env.arguments = []
  Stdout.out.clear()
  Stdin.after(1s, "q")
  expect main() == 0 and Stdout.out.contains("0 of {book.puzzles.size} proved")
}

test "a command line that's wrong is refused, and not ignored" {
  run_as_written()
  Env.arguments = each(["--folder"], ["--folder", ""], ["--fodler", "mine"], ["mine"])
  expect main() == 2 and not Stdout.out.contains("Proof Step Nesting")
}

test "a proof that can't be saved is printed at the end" {
  run_as_written()
  Fs.free_bytes = 0
  Stdin.after(1s, "{first_puzzle_keys}q")
  expect main() == 1 and Stdout.out.contains("Goal: Q ∧ P\n\n1   P ∧ Q   premise\n")
  expect Log.lines.any(line => line.contains("weren't saved"))
}

test "a proof that can't be saved is printed after q and y too" {
  run_as_written()
  Fs.free_bytes = 0
  Stdin.after(1s, "{first_puzzle_keys}\x1b{"j".repeat(14)}\raq")
  Stdin.after(2s, "y")
  expect main() == 1 and Stdout.out.contains("1 unfinished puzzle?")
  expect Stdout.out.contains("Goal: Q ∧ P\n\n1   P ∧ Q   premise\n")
}

test "every unsaved proof is printed, and just once" {
  run_as_written()
  Fs.free_bytes = 0

  // So many deals lead to both of the first puzzle's proofs.
  Stdin.after(1s, "{"{first_puzzle_keys}r\x1b".repeat(40)}qy")
  expect main() == 1
  printed = Stdout.out.utf8_lossy()
  expect printed.count("∧ intro 3, 2\n") == 1 and printed.count("∧ intro 2, 3\n") == 1
}

test "a proof that can't be saved is printed after Ctrl-C or a signal too" {
  run_as_written()
  Fs.free_bytes = 0
  Stdin.after(1s, first_puzzle_keys)
  if each(true, false) { Stdin.after(2s, "\x03") } else { Signals.after(2s, each(:term, :hup)) }
  expect main() == 1 and Stdout.out.contains("Goal: Q ∧ P\n\n1   P ∧ Q   premise\n")
}

test "a proof whose file is gone is printed at the end, if coming back can't save it again" {
  run_as_written()
  Stdin.after(1s, "jj\roajljl\x1b")
  Stdin.after(3s, "\rq")
  (exit_code, _) = tasks.all(
    () => main(),
    () => {
      _ = tasks.sleep(2s)
      io.remove_tree("completed-proofs")
      io.save("completed-proofs", "not a folder")
    },
  )

  expect exit_code == 1 and Stdout.out.contains("A first box\nGoal: P → R\n")
}

test "a proof that wasn't saved gets a last try at the end" {
  run_as_written()
  Fs.failing_syncs = 1
  Stdin.after(1s, first_puzzle_keys)
  Stdin.after(2s, "q")
  expect main() == 0 and Stdout.out.contains("Not saved")
  expect io.list_names("completed-proofs") == ["swap-the-halves-1.txt"]
}

test "a folder that can't be read is reported before the game starts" {
  run_as_written()
  io.save("completed-proofs", "not a folder")
  expect main() == 1 and Log.lines.any(line => line.contains("can't read the completed proofs"))
}

// Returns all that's drawn in a run that gets these keys and then q.
fn drawn_by(arguments: Str, keys: Str = "") -> Text {
  Env.arguments = arguments.words().map(word => "{word}")
  Stdout.out.clear()
  Stdin.after(1s, "{keys}q")
  expect main() == 0
  Stdout.out.utf8_lossy()
}

test "a sheet's ticks come from its own subfolder" {
  run_as_written()
  io.make_folders("copies")
  for name in ["week1.txt", "week2.txt", "copies/week1.txt"] { Fs.files[name] = copy week1.bytes }
  expect drawn_by("--puzzles week1.txt", first_puzzle_keys).contains("0 of 2 proved")
  expect io.list_names("completed-proofs/week1") == ["exercise-1.1-1.txt"]

  expect drawn_by("--puzzles ./week1.txt").contains("1 of 2 proved")
  expect drawn_by("--puzzles copies/week1.txt").contains("1 of 2 proved")
  expect drawn_by("--puzzles week2.txt").contains("0 of 2 proved")
  expect drawn_by("").contains("0 of {book.puzzles.size} proved")

  expect drawn_by("--puzzles week1.txt --folder mine", first_puzzle_keys).contains("0 of 2 proved")
  expect io.list_names("mine/week1") == ["exercise-1.1-1.txt"]
}

test "a sheet's puzzle is dealt in order, and its proof is saved like any other" {
  run_as_written()
  io.save("week1.txt", week1)
  _ = drawn_by("--puzzles week1.txt", "j\roajljl")
  expect io.read_text("completed-proofs/week1/modus-tollens-1.txt").contains("¬ intro 3–5")
}

test "a win ticks nothing elsewhere, however alike the titles and the files' names are" {
  run_as_written()
  names = ["a.txt", "a.txt.txt", "completed-proofs.txt", "swap-the-halves-2.txt.txt"]
  for name in names {
    Fs.files[name] = sheet_titled(["Swap the halves"]).into_bytes()
  }

  runs = names.map(name => "--puzzles {name}") + [""]
  winner = each(0..runs.size)
  _ = drawn_by(runs[winner], first_puzzle_keys)
  for at, arguments in runs { expect drawn_by(arguments).contains("✓") == (at == winner) }
}

test "a sheet with mistakes doesn't start, and each faulty puzzle gets a line" {
  run_as_written()
  io.save("week1.txt", with_line(with_line(week1, 7, `~Q /\ P \/ R`), 17, "false"))
  Env.arguments = each(["--puzzles", "week1.txt"], ["--puzzles", "week1.txt", "--check"])
  expect main() == 1 and Stdout.out.is_empty() and Log.lines.is_empty()
  expect Stderr.bytes.utf8_lossy()
    == "week1.txt:7: this line can't be read: "
      + "it needs parentheses to show which parts belong together\n"
      + "week1.txt:17: ¬ elim 13, 16 would give this, "
      + "but line 16 is under the assumption RAIN, whose box ended at line 16.\n"
}

test "--check counts the puzzles, needs no terminal and makes no folder" {
  Terminal.attached = false
  (text, count) = each(
    (week1, "2 puzzles"),
    ("\u{feff}" + week1.replace("\n\n\n", "\n  \n  \n").replace("\n", "\r\n"), "2 puzzles"),
    (built_in_file.utf8_lossy(), "{book.puzzles.size} puzzles"),
    (sheet_titled(["Alone"]), "1 puzzle"),
  )
  io.save("week1.txt", text)
  Env.arguments = ["--puzzles", "week1.txt", "--check"]
  expect main() == 0 and Stdout.out.utf8_lossy() == "{count}, no mistakes\n"
  expect Stderr.bytes.is_empty() and Log.lines.is_empty() and io.list_names(".") == ["week1.txt"]
}

test "--check without --puzzles is a usage error" {
  Env.arguments = each(["--check"], ["--check", "--folder", "mine"])
  expect main() == 2 and Stdout.out.is_empty()
  expect Log.lines.any(line => line.contains("--check needs --puzzles FILE"))
}

test "a mistake in the whole file is one line that begins with its name" {
  io.save("comments.txt", "# Week 1\n")
  io.save("latin.txt", concat([week1, [0xff]]))
  io.save("...txt", week1)
  name = each("./missing.txt", "comments.txt", "latin.txt", "...txt")
  Env.arguments = each(["--puzzles", name], ["--check", "--puzzles", name])
  expect main() == 1 and Stdout.out.is_empty() and Log.lines.is_empty()
  expect Stderr.bytes.lines() is [line] and line.starts_with("{name}: ")
}

const readme_sheet: Text = readme_example(after: "This is a whole sheet")

test "the faulty sheet in README.md gets the message that's shown there, which names no key" {
  io.save("week1.txt", with_line(readme_sheet, 15, "false"))
  Env.arguments = ["--puzzles", "week1.txt", "--check"]
  expect main() == 1
  expect Stderr.bytes.utf8_lossy()
    == "week1.txt:15: ¬ elim 12, 14 would give this, "
      + "but line 14 is under the assumption RAIN, whose box ended at line 14.\n"
  expect Stderr.bytes.utf8_lossy() == readme_example(after: "Without the bar before `false`")
}

test "a sheet passes --check, but doesn't start, if a file has its subfolder's name" {
  run_as_written()
  io.save("week1.txt", readme_sheet)
  io.make_folders("completed-proofs")
  io.save("completed-proofs/week1", "not a folder")
  Env.arguments = ["--puzzles", "week1.txt", "--check"]
  expect main() == 0 and Stdout.out.utf8_lossy() == "2 puzzles, no mistakes\n"

  Stdout.out.clear()
  Env.arguments = ["--puzzles", "week1.txt"]
  expect main() == 1 and Stdout.out.is_empty()
  expect Log.lines
    == [`nesting: can't read the completed proofs: "completed-proofs/week1": it isn't a folder`]
}
