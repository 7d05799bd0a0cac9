// Dealing again, with r and o.
import io
import system { FakeDisk }
import ./book
import ./player { Player, asks_about, down, escape, right, unwrapped }
import ./samples { week1 }
import ./sheet

with Fs, Disk, FileInfo, FileControl = FakeDisk.new()

fn Player.statements(self) -> Text {
  @app.game().board.lines.map(line => line.formula.text()).join("; ")
}

fn Player.depths(self) -> List<Int> { @app.game().board.lines.map(line => line.depth()) }

test "r deals the same puzzle again, and u takes that back" {
  var player = Player.new()
  before = player.press("jj\ra")
  _ = player.press("r")
  expect player.app.game().board.puzzle == book.puzzles[2]
  expect player.app.game().board.lines.all(line => line.depth() == 0)
  expect player.press("u") == before
}

test "o deals the statements in order, so that boxes alone win" {
  var player = Player.new()
  player.open("A first box")
  dealt = player.press("o")
  rows = dealt.lines().map(row => unwrapped(row))
  expect rows[0].ends_with("4 lines to prove")
  expect rows[4..10] == [
    "1 P → Q premise",
    "2 Q → R premise",
    "▸ 3 P ✗ no rule",
    "4 Q ? → elim 1, 3",
    "5 R ? → elim 2, 4",
    "6 P → R ✗ no rule",
  ]

  won = player.press("a{down}{right}{down}{right}")
  expect won.contains("Proved! Saved as done/a-first-box-1.txt")
  expect io.read_text("done/a-first-box-1.txt").contains("→ intro 3–5")
  for screen in [dealt, won] {
    expect screen.contains("r deal again   o deal in order") and screen.contains("q quit")
  }
}

test "o puts down a line that's held, and one u brings its box back" {
  var player = Player.new()
  player.open("A first box")
  dealt = player.press("o")
  boxed = player.press("ajl")
  expect player.press(" o") == dealt
  expect player.press("j").contains("▸ 4  Q")
  expect player.statements() == "P → Q; Q → R; P; Q; R; P → R"
  expect player.press("u") == boxed and boxed.contains("▸ 4 └─ Q")
  expect player.depths() == [0, 0, 1, 1, 0, 0]
}

test "o makes a won puzzle unfinished until that's undone, and takes no tick away" {
  var player = Player.new()
  ticked = "1 of {book.puzzles.size} proved"
  player.open("A first box")
  won = player.press("oajljl")
  expect not player.press("o").contains("Proved!") and player.depths().max() == 0
  expect asks_about(player.press("q"), "1 unfinished puzzle")
  expect player.press("n{escape}").contains(ticked)
  expect player.press("\ru") == won and won.contains("Proved!")
  expect player.press(escape).contains(ticked) and io.list_names("done") == ["a-first-box-1.txt"]
  _ = player.press("q")
  expect player.session.has_quit()
}

test "o always gives the same order, while opening a puzzle and r shuffle" {
  in_order = "(P → Q) → P; ¬P; P; ⊥; Q; P → Q; P; ⊥; P; ((P → Q) → P) → P"
  var player = Player.new(), orders = Set.of([Text(in_order)])
  player.open("Peirce's law")
  for _ in 0..4 {
    orders.add(player.statements())
    _ = player.press("o")
    expect player.statements() == in_order
    expect player.depths().max() == 0 and player.app.game().cursor == 0
    _ = player.press("r")
  }

  expect orders.size == 5
}

test "o doesn't win a puzzle that needs no box, and leaves one line to carry" {
  (title, statements, keys) = each(
    ("Swap the halves", "P ∧ Q; P; Q ∧ P; Q", "j j"),
    ("Dominoes", "P ∧ Q; P → R; (R ∧ Q) → S; R; P; Q; R ∧ Q; S", " j"),
  )
  var player = Player.new()
  player.open(title)
  before = player.press("a")
  expect not player.press("o").contains("Proved!") and player.statements() == statements
  expect player.press("u") == before and not io.exists("done")
  expect player.press("o{keys}").contains("Proved! Saved as")
}

test "o deals nothing at the question, on the page of rules or in the menu" {
  var player = Player.new()
  expect player.press("") == player.press("o") and player.app.games.is_empty()
  player.open("A first box")
  boxed = player.press("oa")
  expect boxed.contains("[─ P") and player.press("qo") == boxed
  expect player.press("?") == player.press("o") and player.press(escape) == boxed
  expect player.press(escape) == player.press("o") and player.press("\r") == boxed
}

test "after o in a sheet, a box that ends too soon is explained" {
  var player = Player.new(sheet.parse(week1))
  screen = player.press("j\roajlj")
  explanation = "¬ elim 2, 4 would give this, "
    + "but line 4 is under the assumption RAIN, whose box ended at line 4."
  expect player.statements() == "RAIN → WET; ¬WET; RAIN; WET; ⊥; ¬RAIN"
  expect unwrapped(screen).contains(explanation)
  expect player.press("l").contains("Proved!")
}
