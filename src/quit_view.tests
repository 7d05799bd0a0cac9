import io
import system { FakeDisk }
import ./game { Game }
import ./player { Player, asks_about, down, escape, up }
import ./solver

with Fs, Disk, FileInfo, FileControl = FakeDisk.new()

test "q quits from every screen" {
  var player = Player.new()
  _ = player.press(each("q", "\rq", "?q"))
  expect player.session.has_quit()
}

test "q quits at once if there's nothing to undo, or the puzzle is won" {
  var player = Player.new()
  player.open("Three deep")
  _ = player.press(each("j ", "au", "l", solver.winning_keys(player.app.game())))
  _ = player.press("q")
  expect player.session.has_quit()
}

test "q asks before it drops a puzzle, and only y quits" {
  var player = Player.new()
  player.open("De Morgan's last law")
  before = player.press("a ")
  expect before.contains("[─") and before.contains("↕")
  expect asks_about(player.press("q"), "1 unfinished puzzle")
  expect player.press("a") == before
  expect player.press("qq") == before
  expect player.press("y") == before and not player.session.has_quit()
  _ = player.press("qy")
  expect player.session.has_quit()
}

test "any other key only takes the question away, on every screen" {
  var player = Player.new()
  player.session.resize((80, 10))  // The menu and the rules are then scrolled.
  player.open("Three deep")
  _ = player.press("a")
  before = player.press(each("", escape, "?{down}{down}"))
  (ctrl_y, ctrl_z, page_down, pasted_y) = ("\x19", "\x1a", "\x1b[6~", "\x1b[200~y\x1b[201~")
  keys = "aurohjklqsYn? \r\t".char_list().map(key => "{key}")
  for key in keys + [escape, up, down, ctrl_y, ctrl_z, page_down, pasted_y] {
    expect asks_about(player.press("q"), "1 unfinished puzzle")
    expect player.press(key) == before and not player.session.has_quit()
  }
}

test "q counts every unfinished puzzle, in the menu and on the page of rules" {
  var player = Player.new()
  for title in ["Three deep", "Peirce's law"] {
    player.open(title)
    _ = player.press("a{escape}")
  }

  menu = player.press("")
  expect asks_about(player.press("q"), "2 unfinished puzzles")
  expect player.press("\r") == menu
  rules = player.press("?")
  expect asks_about(player.press("q"), "2 unfinished puzzles")
  expect player.press(escape) == rules and rules.contains("The rules")
}

test "q asks after a new deal, and the whole question fits a small terminal" {
  var player = Player.new()
  player.open("Three deep")
  expect asks_about(player.press("arq"), "1 unfinished puzzle")
  player.session.resize(each((40, 12), (80, 10), (20, 5)))
  expect asks_about(player.press(""), "1 unfinished puzzle")
}

test "a ticked puzzle is unfinished once it's dealt again, until that's undone" {
  var player = Player.new()
  player.open("Three deep")
  _ = player.win()
  expect asks_about(player.press("rq"), "1 unfinished puzzle")
  _ = player.press("nuq")
  expect player.session.has_quit()
}

test "carrying a line past its twin is something to undo, though the board looks the same" {
  var player = Player.new()
  _ = player.press("\r j{escape}")
  _ = player.press("jjj {escape}")
  _ = player.press("jjj j ")
  before = copy player.app.game()
  _ = player.press("j")
  expect player.app.game().board == before.board and player.app.game().cursor == before.cursor + 1
  expect asks_about(player.press("q"), "2 unfinished puzzles")
}

test "the question leaves the marks in view, and no part of an explanation" {
  var player = Player.new()
  player.session.resize((20, 16))
  player.open("Three deep")
  before = player.press("a")
  asking = player.press("q")
  expect asking.lines()[..9] == before.lines()[..9] and asking.contains("✗")
  expect before.contains("assumed") and asking.lines()[9..11].all(row => row.is_blank())
}

test "a failed save still shows beside the question, and s tries it again" {
  var player = Player.new()
  player.session.resize(each((80, 24), (40, 12), (80, 10)))
  Fs.free_bytes = 0
  player.open("Swap the halves")
  _ = player.win()
  _ = player.press(escape)
  player.open("Three deep")
  asking = player.press("aq")
  expect asks_about(asking, "1 unfinished puzzle") and asking.contains("Not saved")

  Fs.free_bytes = 10_000
  expect player.press("n").contains("Not saved")
  after = player.press("qs")
  expect not after.contains("Not saved") and not after.contains("Quit and lose")
  expect io.list_names("done") == ["swap-the-halves-1.txt"] and not player.session.has_quit()
}

table Stroke | keys: Str {
  quit       | "q"
  yes        | "y"
  assume     | "a"
  undo       | "u"
  redeal     | "r"
  in_order   | "o"
  down       | "j"
  space      | " "
  enter      | "\r"
  menu       | "\x1b"
  rules      | "?"
}

// The model learns of a move by watching the lines, and not from the game's history.
fn has_moved(before: Game, after: Game) -> Bool {
  after.board != before.board or (before.is_holding and after.cursor != before.cursor)
}

test "whatever is pressed, work is lost only by q and then y" (strokes: List<Stroke>) {
  var player = Player.new(), moves_to_undo = Map<Size, Int>(), won = Map<Size, Bool>()
  var before = player.press("\r"), is_asking = false
  for stroke in strokes {
    (selected, was) = (player.app.selected, player.app)
    screen = player.press(stroke.keys)
    if is_asking {
      expect player.session.has_quit() == (stroke is :yes)
      if stroke is :yes { return }
      expect screen == before
      is_asking = false
    } else if stroke is :quit {
      count = moves_to_undo.count((puzzle, moves) => moves > 0 and not won[puzzle])
      expect player.session.has_quit() == (count == 0)
      if count == 0 { return }
      expect asks_about(screen, "{count} unfinished puzzle{if count > 1 { "s" } else { "" }}")
      is_asking = true
    } else {
      expect not player.session.has_quit()
      before = screen
      if was.screen is not :puzzle or player.app.selected != selected { continue }
      edit moves = moves_to_undo.get_or_insert(selected, 0)
      if stroke is :undo {
        if moves > 0 and not was.game().board.is_won() { moves -= 1 }
      } else if stroke is :redeal | :in_order or has_moved(was.game(), player.app.game()) {
        moves += 1
      }

      won[selected] = player.app.game().board.is_won()
    }
  }
}
