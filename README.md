# Proof Step Nesting

This is a logic puzzle for the terminal. It's for students who are new to proofs, and who make a common mistake: they use an assumption after its box has ended. A box is the part of a proof in which an assumption holds.

You're dealt the statements of a short proof about and (∧), or (∨), not (¬) and if (→). You put them in order and nest them in boxes, while the program looks for a single rule that gives each line. A line can see the earlier lines in its own box and in the boxes around it, and those outside every box. It can see a completed box only as a whole. You win when every line follows from what it can see, and the goal stands outside every box. Any valid arrangement wins.

There are 21 puzzles, from swapping the halves of an "and" to De Morgan's laws. A tutor can set others in an exercise sheet.

## Your first puzzle
You need a terminal that shows UTF-8. The screens below are from one with 80 columns and 24 rows, and the game is at its best with at least that many. Build the program and start it from the project's folder.

    stet build
    tmp/main

The program calls itself `nesting`, so a message that begins with `nesting:` comes from it.

It starts with a menu of puzzles. Press ↓ twice and then Enter to open "A first box". Its statements are shuffled, so press o to deal them in order.

     A first box                                                   4 lines to prove
     Goal: P → R
     Press a to assume P, and → to put each line after it into its box.
     ──────────────────────────────────────────────────────────────────────────────
       1  P → Q                                          premise
       2  Q → R                                          premise
     ▸ 3  P                                            ✗ no rule
       4  Q                                            ? → elim 1, 3
       5  R                                            ? → elim 2, 4
       6  P → R                                        ✗ no rule








     ──────────────────────────────────────────────────────────────────────────────
     No single rule gives this from what it can see. It may come out of a longer
     statement, or be an assumption.

     ↑↓ choose   space pick up    a assume   → into box   ← out of box
     u undo   r deal again   o deal in order   ? rules   esc menu   q quit

The premises are given, and ▸ is your cursor. A line is marked ✗ if no rule gives it, ? if it follows from a line that isn't proved yet, and ✓ if it's proved.

Nothing gives P, so press a to assume it, which opens a box. Press ↓ and → to put Q into that box. Then press ↓ to look at R.

     A first box                                                   2 lines to prove
     Goal: P → R
     Press a to assume P, and → to put each line after it into its box.
     ──────────────────────────────────────────────────────────────────────────────
       1  P → Q                                          premise
       2  Q → R                                          premise
       3 ┌─ P ──────────────────────────────────────┐    assumption
       4 └─ Q ──────────────────────────────────────┘  ✓ → elim 1, 3
     ▸ 5  R                                            ✗ no rule
       6  P → R                                        ✗ no rule








     ──────────────────────────────────────────────────────────────────────────────
     → elim 2, 4 would give this, but line 4 is under the assumption P, whose box
     ended at line 4. If it's meant as an assumption, press a.

     ↑↓ choose   space pick up    a assume   → into box   ← out of box
     u undo   r deal again   o deal in order   ? rules   esc menu   q quit

This is the mistake that the game is about. R needs Q, but Q holds only while P is assumed, and that box has ended. Whenever a line fails only for that reason, you're told which line or inner box is out of its sight, and where the box around that ended. The screen also dims the earlier lines that the cursor's line can't see, and underlines those that it relies on.

Press → to put R into the box too.

     A first box                                                 every line follows
     Goal: P → R
     Press a to assume P, and → to put each line after it into its box.
     ──────────────────────────────────────────────────────────────────────────────
       1  P → Q                                          premise
       2  Q → R                                          premise
       3 ┌─ P ──────────────────────────────────────┐    assumption
       4 │  Q                                       │  ✓ → elim 1, 3
     ▸ 5 └─ R ──────────────────────────────────────┘  ✓ → elim 2, 4
       6  P → R                                        ✓ → intro 3–5








     ──────────────────────────────────────────────────────────────────────────────
     Proved! Saved as completed-proofs/a-first-box-1.txt
     This follows by → elim 2, 4. From A → B and A, get B.

     enter next puzzle   ↑↓ read the lines
     r deal again   o deal in order   ? rules   esc menu   q quit

The box as a whole now shows that P leads to R. That gives the goal, so you've won. Press q to quit. Your proof is in completed-proofs/a-first-box-1.txt, with its rules and line references filled in.

    A first box
    Goal: P → R

    1   P → Q   premise
    2   Q → R   premise
    3  ┌─ P ─┐  assumption
    4  │  Q  │  → elim 1, 3
    5  └─ R ─┘  → elim 2, 4
    6   P → R   → intro 3–5

## Playing
| Key | What it does |
|-|-|
| ↑ ↓, or k j | These choose a line, or carry the one that you hold. An assumption carries its whole box. |
| Space | This picks the line up, or puts it down. |
| a | This makes the line an assumption, which opens a box. On an assumption, it removes the box. |
| → ←, or l h | These put the line into the box above, or take it out. |
| u | This undoes a move or a deal. |
| r | This shuffles the statements and deals them again. |
| o | This deals again in the order that the proof is written in, so that you can practise the boxes. If that order would win with no boxes, one line is dealt a little too high. |
| Enter | This starts a puzzle, or goes on to the next one after a win. |
| ? | This shows the rules. |
| Esc | This goes back to the menu. |
| q | This quits. If a puzzle is unfinished, it asks first. Then y quits, and any other key goes back. |

Ctrl-C and signals end the program without asking, even while that question is up, and unfinished puzzles are lost.

A smaller terminal works too. Down to 20 columns every line keeps its mark, and a statement or a reason that's cut ends with "…". A reason with no room at all is left out. What's said below the proof is cut only once it has taken every row that the proof leaves empty.

## Your saved proofs
A proof is saved as soon as it's complete. It goes in the folder completed-proofs, unless you name another, as in `tmp/main --folder my-proofs`.

The menu ticks a puzzle if you've won it in this run, or if a file is named like one of its proofs. It doesn't read the file, so a tick doesn't say that the proof is on the disk.

You may annotate a saved proof, and it keeps its tick. If you annotate or rename one, and then reopen its puzzle in the same run, a fresh copy is saved and your own file is left alone. That's because a proof is saved again whenever you come back to the won puzzle, from the menu or by Enter from the one before, unless one of that puzzle's files still holds exactly that text. The file is only looked at then. If it's removed or changed while the puzzle is open, "Saved as" goes on naming it, and quitting doesn't check it either.

## Setting an exercise sheet
A sheet is a text file. Each puzzle has a title, a tip, and a proof whose last line is the goal. This is a whole sheet, week1.txt:

    # Week 1
    Exercise 1.1
    Take it apart first.
    given P /\ ~Q
    P
    ~Q
    ~Q /\ P

    Modus tollens
    Assume it, and reach false.
    given RAIN -> WET
    given ~WET
    | assume RAIN
    | WET
    | false
    ~RAIN

Check it before you hand it out. That needs no terminal, and writes no file.

    $ tmp/main --puzzles week1.txt --check
    2 puzzles, no mistakes

Your students play it with `tmp/main --puzzles week1.txt`. A sheet has to keep to these rules.

- Premises come first, and begin with `given`. Any other line begins with a bar for each box that it's in, and `assume` opens the innermost one. Leave the rules out, since the game finds them.
- Names are in capitals. You may write `/\`, `\/`, `~`, `->` and `false` for ∧, ∨, ¬, → and ⊥, and the game shows the symbols. `P /\ Q -> R` is refused, so write `(P /\ Q) -> R`.
- Blank lines separate puzzles. A line that begins with # is skipped. A byte-order mark, Windows line ends and spaces around a line are ignored, and a tab counts as a space.
- A title has up to 30 unaccented letters, digits, spaces, hyphens, apostrophes and full stops, and begins with a letter or digit. Titles name the saved proofs, so two have to differ by more than capitals, apostrophes, or a hyphen for a space.
- A sheet is UTF-8, of at most 1,000,000 bytes, with 1 to 99 puzzles. A line has at most 200 characters, a statement 50 as it's shown, and a proof 30 lines.
- Every line has to follow by a rule, the last has to be outside every box, and some order of the lines has to lose.

With any mistake the game doesn't start, and the exit code is 1. Each faulty puzzle gets one line on standard error, in which every number is a line of the file. Without the bar before `false`, the sheet above gets:

    week1.txt:15: ¬ elim 12, 14 would give this, but line 14 is under the assumption RAIN, whose box ended at line 14.

A sheet's proofs go in a subfolder that's named as the file is, less any final ".txt", as in completed-proofs/week1/modus-tollens-1.txt. Its ticks come from there alone, and from wins in this run. Files with the same name share a subfolder, and so do week1 and week1.txt.

The built-in puzzles are a sheet too, which the code calls the book. It's in src/book.txt, and a mistake there stops the build and names its line. If you add a puzzle, run `stet test` too, which checks that it fits the screen and that its title has only unaccented letters, spaces, hyphens and apostrophes.

## What's proved
`stet prove` shows that the statements in this section hold for every input. The proofs stop short of the keys and the screen. None of them rules out a panic, and only dealing and checking a sheet's text are proved to end.

### Judging a proof
- A line's reason cites only what the line can see. If a rule gives the line from what it can see, a reason is found.
- The twelve rules accept all that their textbook forms in src/textbook.stet do, and nothing else. The rule that's picked is one that fits.
- An arrangement wins exactly when every line follows by a textbook rule from what it can see, and the goal stands outside every assumption.
- In any arrangement that wins, the goal is true whenever the premises are. This is judged by truth tables, so it would catch a faulty rule.

### The marks
- A line gets ✓ exactly when a rule gives it from what it can see, using only premises, assumptions and lines that have ✓. A box counts as its last line.
- A line gets ? if a rule gives it only with the help of an unproved line. The line that it's said to wait for is one of those.
- A line gets ✗ if no rule gives it.
- In any arrangement, a line with ✓ is true whenever the premises and the assumptions over it are. This too is judged by truth tables.

### A misused assumption
- If no rule gives a line, but one would from earlier lines or completed boxes that it can't see, that's reported as a misuse.
- The report is true. The rule fits its references, the line or box that's blamed is out of sight, and the box directly around that ended where the report says.
- If several reasons would fit, one that cites a hidden box comes first.

### Dealing and moving
- A deal has no boxes. No deal is already won, because each is checked as it's made.
- Dealing in order keeps the written order, unless that would win.
- One undo after a deal brings back exactly the lines, the boxes and the cursor.
- No deal, move or undo adds, loses or changes a statement or a premise, or swaps one puzzle for another.
- Every box begins with an assumption.
- No move or undo disturbs a proof that's won.

### Saving
- Only a proof that wins is written out. The move that wins always tries to save it, and so does resuming a won game.
- The proof then goes into a new file, is found in an old one, or is kept with a problem to report. One that's kept is tried again with each later save, until it's saved.
- No file is ever replaced.

### Quitting
- Asking to quit, as q does, ends the program at once if no puzzle is unfinished, and otherwise raises the question.
- At the question, y quits, and any other key but Ctrl-C goes back. What Ctrl-C and signals do is outside this proof.
- Neither asking nor answering changes a puzzle.

### Sheets
- A sheet that's accepted has 1 to 99 puzzles, and no two of them save under the same name.
- Each puzzle is checked, as it's read, to have an arrangement that wins and an order to deal that doesn't.
- `--check` exits with 0 exactly when the sheet would be accepted for play. It never takes over the terminal, makes a folder or writes a file.

## What's only tested
`stet test --scripts` tries the statements in this section on examples and on generated inputs, so a case that it didn't try could still be wrong.

### The keys and the screen
- Each key and each move does what the table above says.
- The menu and the other screens are drawn as they should be, with the right name and description for each rule.
- Formulas are read and written correctly.
- The right reason is chosen among several that fit. For a misuse, that covers any choice beyond putting a hidden box first, and the report's wording.

### Dealing and moving
- If the written order would win, another order is found, and none is closer.
- The premises stay on top.
- The moves reach every arrangement, so every puzzle can be won.

### Saving and quitting
- A saved proof has the right text, name and folder, and "Saved as" names that file.
- No proof is saved twice, and its file survives a power cut.
- A proof that's still unsaved is printed at the end.
- The menu and Enter resume the game that you left.
- The right puzzles count as unfinished, and the key that answers the question doesn't also reach the screen below.

### Sheets and the command line
- A sheet's file is read correctly, a good sheet is accepted, and its statements are the ones that were written.
- A sheet's other limits hold, and the right mistake is reported at the right line.
- A win ticks no other puzzle.
- The command line is understood, and the exit codes are right.

## What's checked as it runs
The program checks its indexes and sizes, and a few facts that only a bug could break, such as that a puzzle is open when a move is made. It panics if one of those checks fails.
