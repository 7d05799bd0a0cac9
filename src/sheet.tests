import random
import system { FakeDisk }
import ./archive { Archive }
import ./checker
import ./deal { Deck }
import ./entries { Row }
import ./mistake { Flaw }
import ./notation
import ./samples {
  built_in_file, long_sheet, long_title, sheet_of, sheet_titled, week1, with_line, without_lines,
}
import ./scope
import ./solver { arranged, dealt }

with Fs, Disk, FileInfo, FileControl = FakeDisk.new()

// --- Reading a sheet's text ---

fn mistakes_in(text: Str) -> List<(Int, Flaw)> {
  _ = parse(text) catch :mistakes(found) { return found.map(one => (one.line, one.flaw)) }
  []
}

test "a sheet gives its puzzles in order, with their tips as written" {
  [first, second] = parse(week1) else panic("it has two puzzles")
  expect first.title == "Exercise 1.1" and first.stem == "exercise-1.1"
  expect first.original == notation.parse("given P ∧ ¬Q\nP\n¬Q\n¬Q ∧ P")
  expect second.tip == "Assume it, and reach false." and second.goal.text() == "¬RAIN"
}

test "a puzzle that's won in every order is refused" {
  rows = each("given P ∧ Q; P", "given P", "given P ∧ Q; P; Q", "given P; | assume P; P ∨ Q")
  expect mistakes_in(sheet_of(rows)) == [(1, :won_in_any_order)]
}

test "a puzzle whose own proof is wrong is refused" {
  expect mistakes_in(sheet_of("")) == [(1, :no_proof)]
  expect mistakes_in(sheet_of(each("given P; Q", "| assume P; P"))) is [(4, :no_rule(_))]
  expect mistakes_in(sheet_of("| assume P; | P ∨ Q")) == [(4, :boxed_goal)]
  expect mistakes_in(sheet_of("given P ∧ Q; P; given P → R; R")) == [(5, :late_premise)]
}

test "a last line in a box is refused, even if its statement also stands outside" {
  expect mistakes_in(sheet_of("given P; | assume Q; | P")) == [(5, :boxed_goal)]
}

test "a mistake in a sheet names its line" {
  text = "{sheet_titled(["First"])}\n\nSecond"
  expect mistakes_in(text + each("", "\nA tip.")) == [(8, :no_proof)]
  expect mistakes_in("{text}\nA tip.\ngiven P ∧") is [(10, :unreadable(_))]
  expect mistakes_in("{text}\nA tip.\nP") is [(10, :no_rule(_))]
}

test "one slip in a sheet is one mistake, at its line" {
  expect mistakes_in(with_line(week1, 2, "And/or")) == [(2, :unfit_title)]
  expect mistakes_in(with_line(week1, 2, "modus-tollens")) == [(10, :repeated_title(2))]
  expect mistakes_in(without_lines(week1, 3, 3)) == [(3, :no_tip)]
  expect mistakes_in(without_lines(week1, 11, 13)) == [(12, :no_tip)]
  expect mistakes_in(without_lines(week1, 4, 7)) == [(2, :no_proof)]
  expect mistakes_in(with_line(week1, 5, "Q")) is [(5, :no_rule(_))]
  expect mistakes_in(with_line(week1, 6, "given ~Q")) == [(6, :late_premise)]
  expect mistakes_in(without_lines(week1, 7, 7)) == [(2, :won_in_any_order)]
  expect mistakes_in(with_line(week1, 16, "| | WET"))
    == [(16, :unreadable("it has more bars than there are open boxes"))]
  expect mistakes_in(without_lines(week1, 18, 18)) == [(17, :boxed_goal)]
}

test "a line that can't be read comes before one with no rule, and that before a boxed goal" {
  expect mistakes_in(with_line(with_line(week1, 5, "Q"), 7, `~Q /\`)) is [(7, :unreadable(_))]
  expect mistakes_in(sheet_of("| assume P; | Q; | R")) is [(4, :no_rule(_))]
  expect mistakes_in(sheet_of("P; given Q; R ∧")) == [(4, :late_premise)]
  expect mistakes_in("A title\ngiven P") == [(2, :no_tip)]
}

test "an explanation counts the lines of the file" {
  explanation = "¬ elim 13, 16 would give this, "
    + "but line 16 is under the assumption RAIN, whose box ended at line 16."
  expect mistakes_in(with_line(week1, 17, "false")) == [(17, :no_rule(explanation))]
}

test "a title has up to 30 plain characters, and begins with a letter or digit" {
  expect mistakes_in(sheet_titled([long_title(1), "1", "Zz. 0-9's"])).is_empty()
  title =
    each("And/or", "Long".repeat(64), "{long_title(1)}x", "Café", "A_b", "It’s", ".a", "-a", "'a")
  expect mistakes_in(sheet_titled([title])) == [(1, :unfit_title)]
}

test "a control character is a mistake on any line but a comment" {
  control = each("\x1b", "\x00", "\x0c", "\r", "\x7f", "\u{9b}")
  for number in [2, 3, 5] {
    expect mistakes_in(with_line(week1, number, "{control}P")) == [(number, :control_character)]
  }

  expect mistakes_in(with_line(week1, 14, "#{control}{"x".repeat(300)}")).is_empty()
}

test "a line has at most 200 characters, not counting the spaces around it" {
  expect mistakes_in(with_line(week1, 3, "  {"→".repeat(200)}  ")).is_empty()
  expect mistakes_in(with_line(week1, 3, "x".repeat(201))) == [(3, :long_line)]
  expect mistakes_in(with_line(week1, 5, "{"(".repeat(99)}P {")".repeat(99)}")).is_empty()
  expect mistakes_in(with_line(week1, 5, each("(", "~").repeat(500_000))) == [(5, :long_line)]
}

test "a statement has at most 50 characters as it's shown, however it was typed" {
  name = "A".repeat(46)
  expect mistakes_in(with_line(week1, 14, "given (({name}  ->  false))")).is_empty()
  expect mistakes_in(with_line(week1, 14, "given ¬{name}→⊥")) == [(14, :long_statement)]
}

test "a proof has at most 30 lines" {
  expect parse(long_sheet(1))[0].original.size == 30
  expect mistakes_in(long_sheet(1, repeats: each(29, 40))) == [(33, :long_proof)]
}

test "a sheet has 1 to 99 puzzles, whether or not they have mistakes" {
  expect parse(each("", "# Week 1\n\n# Nothing yet\n")) fails :no_puzzles
  expect parse(long_sheet(99)).size == 99 and mistakes_in("?\n\n".repeat(99)).size == 99
  expect parse(each(long_sheet(100), "?\n\n".repeat(100))) fails :too_many_puzzles
}

test "a title that makes another puzzle's file name is refused" {
  title = each("Peirce's law", "peirces-law")
  expect mistakes_in(sheet_titled(["Peirce's law", "Other", title])) == [(15, :repeated_title(1))]
}

test "a faulty puzzle's title is taken too" {
  expect mistakes_in("First\n\n{sheet_titled(["First"])}")
    == [(1, :no_proof), (3, :repeated_title(1))]
}

// Titles that are made of so few pieces are often alike.
fn title_from(choices: [u8]) -> Text {
  pieces = ["a", "A", " ", "-", "'", "1", ".txt", "/", "\\", "\x00", "é", "long".repeat(25)]
  "A{choices.map(choice => pieces[choice % pieces.size]).join("")}"
}

test "in any sheet that's accepted, a win is saved, and later ticks that puzzle alone" (
  first: List<u8>,
  second: List<u8>,
) {
  puzzles = parse(sheet_titled([title_from(first), title_from(second)])) catch _ { return }
  var archive = Archive.open("done")
  archive.add(arranged(puzzles[0], puzzles[0].original).board)
  expect archive.problem is none

  later = Archive.open("done")
  expect later.has_solved(puzzles[0]) and not later.has_solved(puzzles[1])
}

// The test above seldom draws two titles that are both allowed.
test "a win ticks no puzzle whose title is nearly the same" {
  puzzles =
    parse(sheet_titled(["A", "A 1", "A-", "A--1", "A 1 1", "A.", "A-1.txt", "A1", "1", "1 1"]))
  winner = puzzles[each(0..puzzles.size)]
  var archive = Archive.open("done")
  archive.add(arranged(winner, winner.original).board)

  later = Archive.open("done")
  expect puzzles.filter(puzzle => later.has_solved(puzzle)) == [winner]
}

// Repeats, drops or moves a line, or types something into one.
fn with_slip(text: Str, edit rng: random.Rng) -> Text {
  pieces = ["|", "| ", "given ", "assume ", "~", "(", ")", ` \/ P`, "false", "#", " ", "\n", "\x1b"]
  var lines: List<Text> = text.split('\n').map(line => "{line}")
  (at, other) = (rng.below(lines.size), rng.below(lines.size))
  piece = pieces[rng.below(pieces.size)]
  match rng.below(5) {
    0 => lines.insert(other, lines[at])
    1 => _ = lines.remove(at)
    2 => lines.swap(at, other)
    3 => lines[at] = piece + lines[at]
    else => lines[at] += piece
  }

  lines.join("\n")
}

// Spells a row one way, without parsing it. formula.tests covers the parentheses.
fn bare(row: Str) -> Text {
  var text: Text = row
  for (typed, shown) in [(`/\`, "∧"), (`\/`, "∨"), ("~", "¬"), ("->", "→"), ("false", "⊥")] {
    text = text.replace(typed, shown)
  }

  text.replace(" ", "").replace("(", "").replace(")", "")
}

table keyword(role: scope.Role) -> Str {
  :premise    => "given"
  :assumption => "assume"
  :step       => ""
}

fn expect_as_written_and_winnable(puzzle: Puzzle, rows: [Row], seed: Int) {
  expect puzzle.title == rows[0].text and puzzle.tip == rows[1].text
  read = puzzle.original.map(line => "{"|".repeat(line.depth())}{keyword(line.role)}{line.formula}")
  expect read.map(row => bare(row)) == rows[2..].map(row => bare(row.text))
  expect not dealt(puzzle, seed).board.is_won()
  expect not checker.is_complete(Deck.new(puzzle.original).closest_order(puzzle.goal), puzzle.goal)
  expect arranged(puzzle, puzzle.original, seed).board.is_won()
}

test "after any slips, a sheet has its mistakes located, or is as written and can be won" {
  var rng = random.new(0), accepted = 0
  for whole in built_in_file.utf8_lossy().split_text("\n\n").map(text => "{text}") + [week1] {
    for seed in 0..120 {
      var text = whole
      for _ in 0..=seed % 3 { text = with_slip(text, edit rng) }

      written = entries.split(text)
      faulty = mistakes_in(text).map(((line, _)) => {
        written.find_where(rows => rows.any(row => row.number == line)) else panic("no such row")
      })

      expect faulty.is_sorted() and Set.of(faulty).size == faulty.size
      if not faulty.is_empty() { continue }

      puzzles = parse(text)
      expect puzzles.size == written.size
      for at, puzzle in puzzles { expect_as_written_and_winnable(puzzle, written[at], seed) }
      accepted += 1
    }
  }

  expect accepted >= 100
}

// --- Loading a tutor's file ---

fn loaded(name: Str, contents: [u8]) -> Sheet {
  io.make_folders("sheets")
  io.save("sheets/{name}", contents)
  load("sheets/{name}", "sheets/{name}", "done")
}

fn report_on(name: Str, contents: [u8]) -> Text {
  _ = loaded(name, contents) catch LoadError(e) { return e.report }
  ""
}

test "the subfolder is named as the file is, less a final .txt" {
  (name, folder) = each(
    ("week1.txt", "done/week1"),
    ("week1", "done/week1"),
    ("Week 1.TXT", "done/Week 1.TXT"),
    ("week1.txt.txt", "done/week1.txt"),
    ("a.txt.old", "done/a.txt.old"),
    ("....txt", "done/..."),
    ("übung.txt", "done/übung"),
  )
  expect loaded(name, week1).folder.display() == folder
}

test "a name that gives no subfolder is the only mistake that's reported" {
  name = each(".txt", "..txt", "...txt")
  expect report_on(name, each(week1, with_line(week1, 5, "Q")))
    == "sheets/{name}: its name gives no subfolder for its proofs"
}

test "a mistake in the whole file gets one line" {
  expect load("a.txt", "a.txt", "done") fails LoadError { report }
    and report == "a.txt: it can't be read: no such file or folder"
  expect report_on("a.txt", "# Week 1\n") == "sheets/a.txt: it has no puzzles"
  expect report_on("a.txt", concat([week1, "#", [0xff]])) == "sheets/a.txt: it isn't UTF-8 text"
  expect report_on("a.txt", long_sheet(100)) == "sheets/a.txt: it has more than 99 puzzles"
}

test "a file has at most 1,000,000 bytes" {
  largest = week1 + "#".repeat(1_000_000 - week1.size)
  expect loaded("a.txt", largest).puzzles.size == 2
  expect report_on("a.txt", "{largest}#") == "sheets/a.txt: it has more than 1,000,000 bytes"
}

test "no control character is repeated, from the file or from its name" {
  expect report_on("a\nb", with_line(week1, 3, "Take \x1b[31mit"))
    == "sheets/a\u{fffd}b:3: this line holds a control character"
}
