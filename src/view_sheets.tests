// Playing a tutor's sheet.
import io
import system { FakeDisk }
import ./player { Player, asks_about }
import ./samples { long_sheet, long_title, week1, with_line }
import ./sheet

with Fs, Disk, FileInfo, FileControl = FakeDisk.new()

test "a sheet is played in place of the built-in puzzles" {
  var player = Player.new(sheet.parse(week1))
  menu = player.press("")
  expect menu.contains("0 of 2 proved") and menu.contains("1 Exercise 1.1   P ∧ ¬Q ⊢ ¬Q ∧ P")
  expect menu.contains("2 Modus tollens  RAIN → WET, ¬WET ⊢ ¬RAIN")
  expect player.press("jj\r").contains("Assume it, and reach false.")
  expect player.win().contains("Saved as done/modus-tollens-1.txt")
  saved = io.read_text("done/modus-tollens-1.txt")
  for part in ["RAIN → WET", "⊥", "→ elim 1, 3", "¬ elim 2, 4", "¬ intro 3–5"] {
    expect saved.contains(part)
  }

  expect player.press("\r").contains("1 of 2 proved")
  expect asks_about(player.press("k\raq"), "1 unfinished puzzle")
}

test "a tip shows as it's written" {
  tip = `Is ~P /\ P -> false?  Yes: # | ∨`
  var player = Player.new(sheet.parse(with_line(week1, 3, tip)))
  expect player.press("\r").contains(tip)
}

test "the last of 99 long puzzles is listed whole, and is won with the cursor's line in view" {
  var player = Player.new(sheet.parse(long_sheet(99)))
  expect player.press("j".repeat(98)).contains("99 {long_title(99)}  P ⊢ (P ∨ Q) ∧ P")
  expect player.press("\r ").contains("↕  2  (P ∨ Q) ∧ P")  // No other order can be dealt.
  _ = player.press(" ")
  for number in 3..=30 {
    expect player.press("j").contains("▸ {"{number}".pad_start(2)}  P ∨ Q")
  }

  won = player.press("{"k".repeat(28)} j")
  expect won.contains("Proved!") and won.contains("▸  3  (P ∨ Q) ∧ P")
  expect player.press("\r").contains("1 of 99 proved")
}
