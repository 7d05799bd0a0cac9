import io
import system { FakeDisk }
import ./book
import ./player { Player, escape, said_below }
import ./samples { book_titled, long_title }

with Fs, Disk, FileInfo, FileControl = FakeDisk.new()

test "the menu lists what each puzzle proves" {
  var player = Player.new()
  expect player.press("").contains("3 A first box           P → Q, Q → R ⊢ P → R")
  expect player.press("j\x1b[B\r").contains("Goal: P → R")
}

test "a narrow menu shows that a puzzle's statements are cut" {
  var player = Player.new()
  player.session.resize((100, 40))
  whole_rows = player.press("").lines().filter(row => row.contains("⊢"))
  expect whole_rows.size == book.puzzles.size
  for columns in 20..100 {
    player.session.resize((columns, 40))
    rows = player.press("").lines()
    first = rows.find_where(row => row.contains("1 Swap")) else panic("the menu is missing")
    for at, whole in whole_rows {
      expect rows[first + at] == whole or rows[first + at].ends_with("…")
    }
  }
}

test "at any width, there's a space between the menu's heading and its count" {
  var player = Player.new(), headings = Map<Int, Text>()
  for columns in 1..=80 {
    player.session.resize((columns, 24))
    heading: Text = player.press("").cut('\n').0.trim()
    if heading.cut('0') is (name, some(_)) { expect name.is_empty() or name.ends_with(" ") }
    if columns >= 20 { expect heading.ends_with(" 0 of {book.puzzles.size} proved") }
    headings[columns] = heading.cut('0').0
  }

  expect headings[35] == "Proof Step Nesting "
  expect headings[34] == "Proof Step Nesti… "
  expect headings[20] == "Pr… "
}

test "j and k stop at the ends of the menu, and Space opens a puzzle" {
  var player = Player.new()
  _ = player.press("jjkkk ")
  expect player.app.game().board.puzzle == book.puzzles[0]

  _ = player.press(escape)
  _ = player.press("{"j".repeat(book.puzzles.size + 1)} ")
  expect player.app.game().board.puzzle == book.puzzles[book.puzzles.size - 1]
}

test "the menu ticks just the puzzles that have a saved proof" {
  io.make_folders("done")
  io.save("done/dominoes-2.txt", "a proof")
  var player = Player.new()
  screen = player.press("")
  expect screen.count("✓") == 1 and screen.contains("✓  2 Dominoes")
}

test "h, j, k and l do what the arrows do" {
  (up, down, right, left) = each(("k", "j", "l", "h"), ("\x1b[A", "\x1b[B", "\x1b[C", "\x1b[D"))
  var player = Player.new()
  _ = player.press("jj\ra{down}{down}{up}{right}")
  expect player.app.game().board.lines.map(line => line.depth()) == [0, 0, 1, 1, 0, 0]
  _ = player.press(left)
  expect player.app.game().board.lines.map(line => line.depth()) == [0, 0, 1, 0, 0, 0]
}

test "u takes back a move, with its cursor, and puts the line down" {
  var player = Player.new()
  before = player.press("jj\rj")
  expect player.press(" j") != before
  expect player.press("u") == before
}

test "Enter doesn't leave a puzzle that isn't won" {
  var player = Player.new()
  before = player.press("\r")
  expect player.press("\r") == before
}

test "Enter leads through the whole book, and back to the menu" {
  var player = Player.new()
  for puzzle in book.puzzles {
    expect player.press("\r").contains(puzzle.title)
    expect player.win().contains("Proved!")
  }

  expect player.press("\r").contains("{book.puzzles.size} of {book.puzzles.size} proved")
  expect io.list_names("done").size == book.puzzles.size
}

test "a puzzle is as it was left after the menu or the rules" {
  var player = Player.new()
  before = player.press("jj\rajl")
  expect player.press(escape).contains("0 of")
  expect player.press("\r") == before
  rules = player.press("?")
  expect rules.contains("∧ intro") and rules.contains("repeat")
  expect player.press("a") == rules and player.press(escape) == before
}

test "the page of rules gives each one's name and form" {
  var player = Player.new()
  rows = player.press("?").lines().filter(row => row.contains("From ")).map(row => row.trim())
  expect rows.join("\n") == """
    ∧ intro        From A and B, get A ∧ B.
    ∧ elim         From A ∧ B, get A, or get B.
    ∨ intro        From A, get A ∨ B, or get B ∨ A.
    ∨ elim         From A ∨ B and boxes [A … C] and [B … C], get C.
    → intro        From a box [A … B], get A → B.
    → elim         From A → B and A, get B.
    ¬ intro        From a box [A … ⊥], get ¬A.
    ¬ elim         From ¬A and A, get ⊥.
    ⊥ elim         From ⊥, get anything.
    ¬¬ elim        From ¬¬A, get A.
    contradiction  From a box [¬A … ⊥], get A.
    repeat         From A, get A.
    """
}

test "the page of rules says what each mark means" {
  var player = Player.new()
  expect player.press("?")
    .contains("✓ proved    ? follows, but from a line that isn't proved    ✗ doesn't follow")
}

test "at any width, there's a space between the title and the progress" {
  var player = Player.new()
  player.open("De Morgan's last law")
  _ = player.win()
  var headings = Map<Int, Text>()
  for columns in reverse 1..=80 {
    player.session.resize((columns, 24))
    heading: Text = player.press("").cut('\n').0.trim()
    if heading.cut_text("ever") is (title, some(_)) {
      expect title.is_empty() or title.ends_with(" ")
    }

    headings[columns] = heading
  }

  expect headings[41] == "De Morgan's last law every line follows"
  expect headings[40] == "De Morgan's last l… every line follows"
  expect headings[20] == "… every line foll…"
}

test "no keys break a screen" (choices: List<u8>) {
  var player = Player.new()
  _ = player.press("")
  for choice in choices {
    events = player.session.active_events()
    player.session.send_event(events[choice % events.size])
    expect player.press("").contains("quit")
  }
}

test "a narrow menu shows that a sheet's rows are cut, however long its titles are" {
  var player = Player.new(book.parse(book_titled([each("A", long_title(1))])))
  whole: Text = player.press("").lines().first_where(row => row.contains("⊢")) else panic("no row")
  for columns in 20..80 {
    player.session.resize((columns, 24))
    rows = player.press("").lines().filter(row => row.contains("1 A"))
    expect rows is [row] and (row == whole or row.ends_with("…"))
  }
}

test "a line that only needs assuming is told of the key for that" {
  var player = Player.new()
  player.open("Contraposition")
  expect said_below(player.press("o"))
    == "No single rule gives this from what it can see. "
      + "One way to get it is from a box that assumes Q and ends with ⊥. "
      + "If it's meant as an assumption, press a."
  expect said_below(player.press("j"))
    == "No single rule gives this from what it can see. "
      + "It may come out of a longer statement, or be an assumption."

  waiting = player.press("j")
  expect waiting.lines().any(row => row.contains("▸ 4  Q") and row.contains("?"))
  expect not said_below(waiting).contains("press a")
}

test "so is one that a closed box above it would give" {
  var player = Player.new()
  player.open("Neither one")
  expect said_below(player.press("oajljljj"))
    == "⊥ elim 4 would give this, but line 4 is under the assumption P, whose box ended at line 4. "
      + "If it's meant as an assumption, press a."
}

test "on a narrow terminal, an explanation takes the empty rows, and the proof stays put" {
  var player = Player.new()
  player.session.resize((20, 40))
  player.open("A first box")
  expect said_below(player.press("oajlj"))
    == "→ elim 2, 4 would give this, but line 4 is under the assumption P, "
      + "whose box ended at line 4. If it's meant as an assumption, press a."

  for key in "kkkkjjjjj".chars {
    screen = player.press("{key}")
    expect screen.lines()[7..13].map(row => row.char_list()[3]) == "123456".char_list()
    expect screen.trim_end().ends_with("q quit")
  }
}
