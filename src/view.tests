import io
import system { FakeDisk }
import ./book
import ./player { Player, escape, said_below }

with Fs, Disk, FileInfo, FileControl = FakeDisk.new()

test "h, j, k and l do what the arrows do" {
  (up, down, right, left) = each(("k", "j", "l", "h"), ("\x1b[A", "\x1b[B", "\x1b[C", "\x1b[D"))
  var player = Player.new()
  _ = player.press("jj\ra{down}{down}{up}{right}")
  expect player.app.game().board.lines.map(line => line.depth()) == [0, 0, 1, 1, 0, 0]
  _ = player.press(left)
  expect player.app.game().board.lines.map(line => line.depth()) == [0, 0, 1, 0, 0, 0]
}

test "u takes back a move, with its cursor, and puts the line down" {
  var player = Player.new()
  before = player.press("jj\rj")
  expect player.press(" j") != before
  expect player.press("u") == before
}

test "Enter doesn't leave a puzzle that isn't won" {
  var player = Player.new()
  before = player.press("\r")
  expect player.press("\r") == before
}

test "Enter leads through the whole book, and back to the menu" {
  var player = Player.new()
  for puzzle in book.puzzles {
    expect player.press("\r").contains(puzzle.title)
    expect player.win().contains("Proved!")
  }

  expect player.press("\r").contains("{book.puzzles.size} of {book.puzzles.size} proved")
  expect io.list_names("done").size == book.puzzles.size
}

test "a puzzle is as it was left after the menu or the rules" {
  var player = Player.new()
  before = player.press("jj\rajl")
  expect player.press(escape).contains("0 of")
  expect player.press("\r") == before
  rules = player.press("?")
  expect rules.contains("∧ intro") and rules.contains("repeat")
  expect player.press("a") == rules and player.press(escape) == before
}

test "at any width, there's a space between the title and the progress" {
  var player = Player.new()
  player.open("De Morgan's last law")
  _ = player.win()
  var headings = Map<Int, Text>()
  for columns in reverse 1..=80 {
    player.session.resize((columns, 24))
    heading: Text = player.press("").cut('\n').0.trim()
    if heading.cut_text("ever") is (title, some(_)) {
      expect title.is_empty() or title.ends_with(" ")
    }

    headings[columns] = heading
  }

  expect headings[41] == "De Morgan's last law every line follows"
  expect headings[40] == "De Morgan's last l… every line follows"
  expect headings[20] == "… every line foll…"
}

test "no keys break a screen" (choices: List<u8>) {
  var player = Player.new()
  _ = player.press("")
  for choice in choices {
    events = player.session.active_events()
    player.session.send_event(events[choice % events.size])
    expect player.press("").contains("quit")
  }
}

test "a line that only needs assuming is told of the key for that" {
  var player = Player.new()
  player.open("Contraposition")
  expect said_below(player.press("o"))
    == "No single rule gives this from what it can see. "
      + "One way to get it is from a box that assumes Q and ends with ⊥. "
      + "If it's meant as an assumption, press a."
  expect said_below(player.press("j"))
    == "No single rule gives this from what it can see. "
      + "It may come out of a longer statement, or be an assumption."

  waiting = player.press("j")
  expect waiting.lines().any(row => row.contains("▸ 4  Q") and row.contains("?"))
  expect not said_below(waiting).contains("press a")
}

test "so is one that a closed box above it would give" {
  var player = Player.new()
  player.open("Neither one")
  expect said_below(player.press("oajljljj"))
    == "⊥ elim 4 would give this, but line 4 is under the assumption P, whose box ended at line 4. "
      + "If it's meant as an assumption, press a."
}

test "on a narrow terminal, an explanation takes the empty rows, and the proof stays put" {
  var player = Player.new()
  player.session.resize((20, 40))
  player.open("A first box")
  expect said_below(player.press("oajlj"))
    == "→ elim 2, 4 would give this, but line 4 is under the assumption P, "
      + "whose box ended at line 4. If it's meant as an assumption, press a."

  for key in "kkkkjjjjj".chars {
    screen = player.press("{key}")
    expect screen.lines()[7..13].map(row => row.char_list()[3]) == "123456".char_list()
    expect screen.trim_end().ends_with("q quit")
  }
}
