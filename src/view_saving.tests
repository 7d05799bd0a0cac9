// What the screens say about saving a proof, and about a save that failed.
import io
import system { FakeDisk }
import ./player { Columns, Player, down, escape }
import ./transcript

with Fs, Disk, FileInfo, FileControl = FakeDisk.new()

// The first puzzle has two proofs, which differ in the half that they take out first.
table Half | statement: Str {
  left     | "P"
  right    | "Q"
}

// Deals the first puzzle until only its goal is out of place, and carries that to the bottom.
fn Player.win_by(edit self, first: Half) -> Text {
  while @app.game().board.lines[1..3].map(line => line.formula.text())
      != ["Q ∧ P", first.statement] {
    _ = @press("r")
  }

  @press(" jj")
}

fn Player.expect_truth_about_saving(edit self) {
  board = @app.game().board
  proof_text = transcript.write(board.puzzle.title, board.puzzle.goal, board.lines)
  screen = @press("")
  if screen.cut_text("Saved as ") is (_, some(rest)) {
    expect Fs.files.get(rest.cut('\n').0.trim()) == proof_text.bytes
  } else {
    expect screen.contains("Not saved")
  }
}

// Leaves "Looking out" open, below the report that "A first box" wasn't saved.
fn after_a_failed_save(folder: Path = "completed-proofs") -> Player {
  var player = Player.new(folder: folder)
  player.open("A first box")
  io.save(folder, "not a folder")
  _ = player.press("oajljl\ro")
  player
}

test "a failed save is shown on every screen until it works" {
  var player = Player.new()
  Fs.free_bytes = 0
  _ = player.press("\r")
  screen = player.win()
  expect screen.contains("Not saved") and not screen.contains("Saved as")
  expect player.press(escape).contains("Not saved")
  rules = player.press("?")
  expect rules.contains("The rules") and rules.contains("Not saved")
  _ = player.press("?")
  Fs.free_bytes = 10_000
  expect not player.press("s").contains("Not saved")
  expect player.press("\r").contains("Proved! Saved as done/swap-the-halves-1.txt")
}

test "after a second try, the file that's named holds the proof on the screen" {
  var player = Player.new()
  Fs.free_bytes = 0
  _ = player.press("\r")
  for first in [Half.left, Half.right, Half.left] { _ = player.win_by(first) }

  Fs.free_bytes = 10_000
  expect player.press("s").contains("Saved as done/swap-the-halves-1.txt")
  expect io.read_text("done/swap-the-halves-1.txt").contains("2   P ")
}

test "a proof that's still unsaved isn't given the file of an earlier one" {
  var player = Player.new()
  Fs.free_bytes = 0
  _ = player.press("\r")
  for first in Half.all { _ = player.win_by(first) }

  Fs.free_bytes = 200  // There's room for one of them.
  screen = player.press("s")
  expect io.list_names("done").size == 1
  expect screen.contains("Not saved") and not screen.contains("Saved as")
}

type Event = win(Half) | free_bytes(u8) | try_again

test "whatever is won and retried, the screen says truly where that proof is" (
  events: List<Event>,
) {
  var player = Player.new()
  Fs.free_bytes = 0
  _ = player.press("\r")
  _ = player.win_by(:left)
  for event in events {
    match event {
      :win(first) => _ = player.win_by(first)
      :free_bytes(count) => Fs.free_bytes = count  // That's room for one proof at most.
      :try_again => _ = player.press("s")
    }

    player.expect_truth_about_saving()
  }
}

test "coming back to a won puzzle saves it again, unless a file still holds its proof" {
  (first, second) = ("swap-the-halves-1.txt", "swap-the-halves-2.txt")
  var player = Player.new()
  won = player.press("\roj j")
  saved = io.read_text("done/{first}")
  expect won.contains("Saved as done/{first}") and saved.contains("∧ intro 3, 2")
  _ = player.press(escape)
  expect player.press("\r") == won and io.list_names("done") == [first]

  _ = player.press(escape)
  io.remove("done/{first}")
  expect player.press("\r") == won and io.list_names("done") == [first]
  expect io.read_text("done/{first}") == saved

  _ = player.press(escape)
  io.save("done/{first}", "something else")
  expect player.press("\r").contains("Saved as done/{second}")
  expect io.read_text("done/{second}") == saved
  expect io.read_text("done/{first}") == "something else"
}

test "a saved proof that's annotated or renamed is left alone, and gets a fresh copy" {
  (first, second) = ("swap-the-halves-1.txt", "swap-the-halves-2.txt")
  var player = Player.new()
  _ = player.press("\ro{down} {down}{escape}")
  saved = io.read_text("done/{first}")
  io.save("done/{first}", "{saved}My notes\n")
  expect player.press("\r").contains("Saved as done/{second}")
  expect io.read_text("done/{second}") == saved

  _ = player.press(escape)
  io.rename("done/{second}", "done/mine.txt")
  expect player.press("\r").contains("Saved as done/{second}")
  expect io.read_text("done/{second}") == saved and io.read_text("done/mine.txt") == saved
  expect io.read_text("done/{first}") == "{saved}My notes\n"
}

test "Enter from the puzzle before saves a won puzzle again, and a failure names no file" {
  var player = Player.new()
  player.open("A first box")
  won = player.press("oajljl")
  saved = io.read_text("done/a-first-box-1.txt")
  _ = player.press(escape)
  io.remove("done/a-first-box-1.txt")
  player.open("Dominoes")
  _ = player.win()
  expect player.press("\r") == won and won.contains("Proved! Saved as done/a-first-box-1.txt")
  expect Fs.files.get("done/a-first-box-1.txt") == saved.bytes

  _ = player.press(escape)
  io.remove_tree("done")
  io.save("done", "not a folder")
  screen = player.press("\r")
  expect screen.contains("Not saved") and not screen.contains("Saved as")
}

type Tampering = remove(u8) | overwrite(u8) | swap(u8, u8) | fill_disk | free_disk

fn tamper(tampering: Tampering) {
  files = Fs.files.keys()
  match tampering {
    :fill_disk => Fs.free_bytes = 0
    :free_disk => Fs.free_bytes = 1_000_000
    _ if files.is_empty() => {}
    :remove(choice) => io.remove(system.any_path(files[choice % files.size]))
    :overwrite(choice) => Fs.files[files[choice % files.size]] = copy "something else".bytes
    :swap(one, other) => {
      (first, second) = (files[one % files.size], files[other % files.size])
      (Fs.files[first], Fs.files[second]) = (Fs.files[second], Fs.files[first])
    }
  }
}

// The ways from the menu to the second puzzle's finished proof, once it and the first are won.
table Return     | keys: Str {
  from_the_menu  | "\r"
  from_the_first | "k\r\r"
  by_winning     | "\ro j"
  by_undoing     | "\rru"
}

test "whatever happens to the files, a won puzzle that's reopened says truly where its proof is" (
  visits: List<(Tampering, Return)>,
) {
  var player = Player.new()
  _ = player.press("\roj j\ro j")
  for (tampering, way_back) in visits {
    _ = player.press(escape)
    tamper(tampering)
    files_before = copy Fs.files
    expect player.press(way_back.keys).contains("Proved!") and player.app.selected == 1
    player.expect_truth_about_saving()

    // No file is replaced, and no proof is written that one of its puzzle's files still held.
    expect files_before.all((name, bytes) => Fs.files.get(name) == bytes)
    for name, bytes in Fs.files {
      if files_before.has(name) { continue }
      stem = name.cut_last('-').0
      expect not files_before.any((other, held) => other.starts_with(stem) and held == bytes)
    }
  }
}

test "on a short terminal, the report of a failed save leaves a row for the cursor's line" {
  var player = after_a_failed_save()
  player.session.resize(each((20, 5), (30, 4), (40, 2)))
  rows = player.press("").lines().map(row => "{row}")
  expect rows[0].contains("Not saved") and rows[rows.size - 1].contains("▸ 3  Q")
  expect rows[rows.size - 2].ends_with("…")
  expect player.press("a").contains("▸ 3 [─ Q")
}

test "the report is whole on an ordinary terminal, and is all that shows in one row" {
  var player = after_a_failed_save()
  report = ` Not saved: "completed-proofs": it isn't a folder. Press s to try again.`
  expect player.press("").starts_with("{report}\n Looking out")
  player.session.resize((80, 1))
  expect player.press("").lines() == [report]
}

type NameLength = Int where 1 <= it <= 200

test "however long the report, it shows with the cursor's line, and is cut no more than that needs" (
  name_length: NameLength,
  columns: Columns,
  is_won: Bool,
) {
  name = "x".repeat(name_length)
  var player = after_a_failed_save(folder: "./{name}")
  if is_won { _ = player.win() }
  problem = player.app.archive.problem else panic("the save didn't fail")
  whole = "Not saved: {problem}. Press s to try again.".replace(" ", "")
  for height in 2..=16 {
    player.session.resize((columns, height))
    screen = player.press("")
    expect screen.starts_with(" Not saved") and screen.contains("▸ {player.app.game().cursor + 1} ")

    above_last_row = screen.lines()[..height - 1].join("").replace(" ", "")
    expect above_last_row.starts_with(whole)
      or (above_last_row.strip_suffix("…") is some(start) and whole.starts_with(start))
  }
}
