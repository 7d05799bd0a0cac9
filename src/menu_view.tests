import io
import system { FakeDisk }
import ./book
import ./player { Player, down, escape }
import ./samples { long_title, sheet_titled }
import ./sheet

with Fs, Disk, FileInfo, FileControl = FakeDisk.new()

test "the menu lists what each puzzle proves" {
  var player = Player.new()
  expect player.press("").contains("3 A first box           P → Q, Q → R ⊢ P → R")
  expect player.press("j{down}\r").contains("Goal: P → R")
}

test "the menu ticks just the puzzles that have a saved proof" {
  io.make_folders("done")
  io.save("done/dominoes-2.txt", "a proof")
  var player = Player.new()
  screen = player.press("")
  expect screen.count("✓") == 1 and screen.contains("✓  2 Dominoes")
}

test "j and k stop at the ends of the menu, and Space opens a puzzle" {
  var player = Player.new()
  _ = player.press("jjkkk ")
  expect player.app.game().board.puzzle == book.puzzles[0]

  _ = player.press(escape)
  _ = player.press("{"j".repeat(book.puzzles.size + 1)} ")
  expect player.app.game().board.puzzle == book.puzzles[book.puzzles.size - 1]
}

test "a narrow menu shows that a puzzle's statements are cut" {
  var player = Player.new()
  player.session.resize((100, 40))
  whole_rows = player.press("").lines().filter(row => row.contains("⊢"))
  expect whole_rows.size == book.puzzles.size
  for columns in 20..100 {
    player.session.resize((columns, 40))
    rows = player.press("").lines()
    first = rows.find_where(row => row.contains("1 Swap")) else panic("the menu is missing")
    for at, whole in whole_rows {
      expect rows[first + at] == whole or rows[first + at].ends_with("…")
    }
  }
}

test "a narrow menu shows that a sheet's rows are cut, however long its titles are" {
  var player = Player.new(sheet.parse(sheet_titled([each("A", long_title(1))])))
  whole: Text = player.press("").lines().first_where(row => row.contains("⊢")) else panic("no row")
  for columns in 20..80 {
    player.session.resize((columns, 24))
    rows = player.press("").lines().filter(row => row.contains("1 A"))
    expect rows is [row] and (row == whole or row.ends_with("…"))
  }
}

test "at any width, there's a space between the menu's heading and its count" {
  var player = Player.new(), headings = Map<Int, Text>()
  for columns in 1..=80 {
    player.session.resize((columns, 24))
    heading: Text = player.press("").cut('\n').0.trim()
    if heading.cut('0') is (name, some(_)) { expect name.is_empty() or name.ends_with(" ") }
    if columns >= 20 { expect heading.ends_with(" 0 of {book.puzzles.size} proved") }
    headings[columns] = heading.cut('0').0
  }

  expect headings[35] == "Proof Step Nesting "
  expect headings[34] == "Proof Step Nesti… "
  expect headings[20] == "Pr… "
}
