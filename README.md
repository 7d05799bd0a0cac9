# Proof Step Nesting

A logic puzzle for the terminal. You're dealt the statements of a short proof about and, or, not and if. Order them and nest them in assumption boxes until every line follows by one rule from what it can see, and the goal stands outside every box. Any valid arrangement wins.

      1  P → Q              premise
      2  Q → R              premise
      3 ┌─ P ──────────┐    assumption
      4 └─ Q ──────────┘  ✓ → elim 1, 3
    ▸ 5  R                ✗ no rule
      6  P → R            ✗ no rule

    → elim 2, 4 would give this, but line 4 is under the assumption P, whose box
    ended at line 4. If it's meant as an assumption, press a.

There are 21 puzzles, from swapping the halves of an "and" to De Morgan's laws. A tutor can set others in an exercise sheet, as shown below. The built-in ones are in src/book.txt, under the same rules, and a mistake there stops the build and names its line. If you add one, run `stet test` too, which checks that it fits the screen and that its title has only unaccented letters, spaces, hyphens and apostrophes.

## Running it
It needs a terminal that shows UTF-8, and is at its best with 80 columns and 24 rows or more. Down to 20 columns every line keeps its mark, and a statement or a reason that's cut ends with "…". A reason with no room at all is left out. What's said below the proof is cut only once it has taken every row that the proof leaves empty.

    stet build
    tmp/main                      # saves proofs in ./completed-proofs
    tmp/main --folder my-proofs
    tmp/main --puzzles week1.txt  # plays an exercise sheet

| Key | What it does |
|-|-|
| ↑ ↓, or k j | Choose a line, or carry the one that you hold. An assumption carries its whole box |
| Space | Pick the line up, or put it down |
| a | Make the line an assumption, which opens a box, or remove its box |
| → ←, or l h | Put the line into the box above, or take it out |
| u, r | Undo, or deal again |
| o | Deal again in the order that the proof is written in, so that you can practise the boxes. If that order would win with no boxes, one line is dealt a little too high |
| Enter | Start a puzzle, or go on to the next after a win |
| ?, Esc, q | Show the rules, go to the menu, or quit. If a puzzle is unfinished, q asks first: y quits, and any other key goes back |

A line is marked ✓ if it's proved, ? if it follows from a line that isn't proved yet, and ✗ if no rule gives it. Earlier lines that the cursor's line can't see are dimmed, and those that it relies on are underlined. If it fails only because it relies on a line or a completed box inside a box that has ended, you're told which, and where that box ended.

A completed proof is saved at once, with its rules and line references, in a text file such as contraposition-1.txt. It's saved again whenever you come back to the won puzzle, from the menu or by Enter from the one before, unless a file still holds it. The file is only looked at then: if it's removed or changed while the puzzle is open, "Saved as" goes on naming it, and quitting doesn't check it either.

A tick in the menu goes by the file's name alone, or by a win in this run. So you may annotate a saved proof, and a tick doesn't say that the proof is on the disk.

## Setting an exercise sheet
A sheet is a text file. Each puzzle has a title, a tip, and a proof whose last line is the goal. This is a whole sheet, week1.txt:

    # Week 1
    Exercise 1.1
    Take it apart first.
    given P /\ ~Q
    P
    ~Q
    ~Q /\ P

    Modus tollens
    Assume it, and reach false.
    given RAIN -> WET
    given ~WET
    | assume RAIN
    | WET
    | false
    ~RAIN

Check it before you hand it out. That needs no terminal, and writes no file.

    $ tmp/main --puzzles week1.txt --check
    2 puzzles, no mistakes

- Premises come first, and begin with `given`. Any other line begins with a bar for each box that it's in, and `assume` opens the innermost one. Leave the rules out, since the game finds them.
- Names are in capitals. You may write `/\`, `\/`, `~`, `->` and `false` for ∧, ∨, ¬, → and ⊥, and the game shows the symbols. `P /\ Q -> R` is refused, so write `(P /\ Q) -> R`.
- Blank lines separate puzzles. A line that begins with # is skipped. A byte-order mark, Windows line ends and spaces around a line are ignored, and a tab counts as a space.
- A title has up to 30 unaccented letters, digits, spaces, hyphens, apostrophes and full stops, and begins with a letter or digit. Titles name the saved proofs, so two have to differ by more than capitals, apostrophes, or a hyphen for a space.
- A sheet is UTF-8, of at most 1,000,000 bytes, with 1 to 99 puzzles. A line has at most 200 characters, a statement 50 as it's shown, and a proof 30 lines.
- Every line has to follow by a rule, the last has to be outside every box, and some order of the lines has to lose.

With any mistake the game doesn't start, and the exit code is 1. Each faulty puzzle gets one line on standard error, in which every number is a line of the file. Without the bar before `false`, the sheet above gets:

    week1.txt:15: ¬ elim 12, 14 would give this, but line 14 is under the assumption RAIN, whose box ended at line 14.

A sheet's proofs go in a subfolder that's named as the file is, less any final ".txt", as in completed-proofs/week1/modus-tollens-1.txt. Its ticks come from there alone, and from wins in this run. Files with the same name share a subfolder, and so do week1 and week1.txt.

## What's proved
The proofs stop short of the keys and the screen: what each key does, and what's drawn, are only tested. No proof rules out a panic, and only dealing and checking a sheet's text are proved to end.

- **What a line may use.** A line's reason cites only what the line can see: earlier lines in its own or enclosing boxes, or completed boxes as a whole. If a rule gives the line from those, a reason is found. The choice among several that fit is only tested.
- **The rules.** The twelve rules accept all that their textbook forms in src/textbook.stet do, and nothing else, and the rule that's picked is one that fits. Their printed names and descriptions are only tested.
- **Winning.** An arrangement wins exactly when every line follows by a textbook rule from what it can see, and the goal stands outside every assumption.
- **The marks.** A line gets ✓ exactly when a rule gives it from what it can see, using only premises, assumptions and lines that have ✓. A box counts as its last line. A line gets ? if a rule gives it only with the help of an unproved line, and the line that it's said to wait for is one of those. It gets ✗ if no rule gives it.
- **Nothing false is accepted.** In any arrangement that wins, the goal is true whenever the premises are. In any arrangement at all, a line with ✓ is true whenever the premises and the assumptions over it are. Both are judged by truth tables, so they would catch a faulty rule.
- **A misused assumption.** If no rule gives a line, but one would from earlier lines or completed boxes that it can't see, that's reported as a misuse. The report is true: the rule fits its references, the line or box that's blamed is out of sight, and the box directly around that ended where the report says. If several reasons would fit, one that cites a hidden box comes first. Any further choice among them, and the report's wording, are only tested.
- **Dealing.** A deal has no boxes, and one undo after it brings back exactly the lines, the boxes and the cursor. No deal is already won, because each is checked as it's made. Dealing in order keeps the written order, unless that would win. It's only tested that another order is then found, and that none is closer.
- **Sheets.** A sheet that's accepted has 1 to 99 puzzles, and no two of them save under the same name. Each puzzle is checked, as it's read, to have an arrangement that wins and an order to deal that doesn't. `--check` exits with 0 exactly when the sheet would be accepted for play, and never takes over the terminal, makes a folder or writes a file. It's only tested that a good sheet is accepted, that its statements are the ones that were written, that the other limits hold, which mistake is reported and where, and that a win ticks no other puzzle.
- **Moving.** No deal, move or undo adds, loses or changes a statement or a premise, or swaps one puzzle for another. Every box begins with an assumption, and no move or undo disturbs a proof that's won. It's only tested that each move does what the table above says, that the premises stay on top, and that the moves reach every arrangement, so that every puzzle can be won.
- **Saving.** Only a proof that wins is written out, and the move that wins always tries to save it. So does resuming a won game, though it's only tested that the menu and Enter resume the one that you left. The proof then goes into a new file, is found in an old one, or is kept with a problem to report. One that's kept is tried again with each later save, until it's saved. No file is ever replaced. It's only tested that the text, the file's name and its folder are right, that "Saved as" names that file, that no proof is saved twice, that the file survives a power cut, and that a proof that's still unsaved is printed at the end.
- **Quitting.** Asking to quit, as q does, ends the program at once if no puzzle is unfinished, and otherwise raises the question. Then y quits, and any other key but Ctrl-C goes back. Neither asking nor answering changes a puzzle. Ctrl-C and signals are outside this proof: they end the program without asking, even while the question is up, and unfinished puzzles are lost. It's only tested which puzzles count as unfinished, and that the answering key doesn't also reach the screen below.

## What else is only tested
The menu, the command line and the exit codes, reading a sheet's file, and reading and writing formulas.

## What's checked at run time
Indexes and sizes, and a few facts that only a bug could break, such as that a puzzle is open when a move is made.
