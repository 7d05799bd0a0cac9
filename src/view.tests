// Going from one screen to another. Each screen's own tests are beside its view, and the subjects
// that cross screens are in view_dealing.tests, view_saving.tests and view_sheets.tests.
import io
import system { FakeDisk }
import ./book
import ./player { Player, down, escape, right }
import ./samples { readme_example }

with Fs, Disk, FileInfo, FileControl = FakeDisk.new()

test "the first puzzle in README.md runs as it's shown there" {
  var player = Player.new(folder: "completed-proofs")
  for (words, keys) in [
    ("Press ↓ twice and then Enter", "{down}{down}\ro"),
    ("press a to assume it", "a{down}{right}{down}"),
    ("Press → to put R", "{right}"),
  ] {
    expect player.press(keys).lines() == readme_example(after: words).lines()
  }

  _ = player.press("q")
  expect player.session.has_quit()
  expect io.read_text("completed-proofs/a-first-box-1.txt")
    == readme_example(after: "Your proof is in completed-proofs/a-first-box-1.txt")
}

test "Enter leads through the whole book, and back to the menu" {
  var player = Player.new()
  for puzzle in book.puzzles {
    expect player.press("\r").contains(puzzle.title)
    expect player.win().contains("Proved!")
  }

  expect player.press("\r").contains("{book.puzzles.size} of {book.puzzles.size} proved")
  expect io.list_names("done").size == book.puzzles.size
}

test "a puzzle is as it was left after the menu or the rules" {
  var player = Player.new()
  before = player.press("jj\rajl")
  expect player.press(escape).contains("0 of")
  expect player.press("\r") == before
  rules = player.press("?")
  expect rules.contains("∧ intro") and rules.contains("repeat")
  expect player.press("a") == rules and player.press(escape) == before
}

test "? goes to the rules and back, from the menu or a won puzzle, even after a failed save" {
  var player = Player.new(folder: "completed-proofs")
  player.open("A first box")
  io.save("completed-proofs", "not a folder")
  won = player.win()
  menu = player.press(escape)
  expect menu.starts_with(" Not saved") and menu.contains("✓  3 A first box")
  expect menu.lines()[1].ends_with(" 1 of {book.puzzles.size} proved")
  expect player.press("?").contains("The rules") and player.press("?") == menu
  expect player.press("\r") == won and won.contains("Proved!")
  expect player.press("?").contains("The rules") and player.press("?") == won
}

test "no keys break a screen" (choices: List<u8>) {
  var player = Player.new()
  _ = player.press("")
  for choice in choices {
    events = player.session.active_events()
    player.session.send_event(events[choice % events.size])
    expect player.press("").contains("quit")
  }
}
