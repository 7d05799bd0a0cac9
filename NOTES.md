# Notes

## Rules that must always hold
1. A line relies only on earlier lines in its own or enclosing boxes, or on a completed box as a whole. An assumption is never used after its box has ended.
2. I never win with a goal that doesn't follow from the premises, or that stands only inside an assumption.
3. Any valid arrangement wins, whether or not it matches the original.
4. No move or deal adds, loses or changes a statement or a premise.
5. Every puzzle can be won with the keys, and none is dealt already won, even by o. A deal always ends.
6. A proof that I complete is saved with its rules and line references, or I'm told that it wasn't. When I win a puzzle or come back to a won one, the file that's named holds the proof on the screen, or I'm told that it wasn't saved. No file is ever replaced.
7. If a line fails only because it relies on a line or a completed box inside a box that has ended, I'm told so.
8. What I'm told then is true: the rule fits those references, the one that's named is out of sight, and that assumption's box ended at that line.
9. A line is ticked only if it rests on no unproved line, and the rule that's named beside it is one that gives it.
10. From 20 columns up, every line on the screen that has a mark shows it, and no part of a statement passes for the whole. No part of a reason does either.
11. q never drops an unfinished puzzle unless I then press y, and going back leaves every puzzle as it was.
12. Every puzzle in an accepted sheet has just the statements that were written.
13. `--check` accepts exactly the sheets that play, and writes no file. No sheet crashes or hangs the program.
14. A win never ticks another puzzle: in its sheet, in a sheet of another name, or built in.
15. Undoing a deal made with o brings back exactly the lines and boxes that I had.
16. No explanation is cut while the proof leaves a row empty.

## Other rules
- There are twelve rules, for classical logic: intro and elim for each of ∧, ∨, → and ¬, with ⊥ for a contradiction, ⊥ elim, ¬¬ elim, proof by contradiction and repeat. Shortcuts such as modus tollens don't count as a single rule.
- A box as a whole proves that its assumption leads to its last line, which mustn't be in an inner box. It's cited for no other line.
- A statement needn't be used. If the goal is proved without one, it may stand anywhere that it follows, or be assumed in a box that nothing uses.
- The premises stay at the top. The goal needn't be the last line, and any line with the goal's statement counts as the goal.
- o deals the statements as the proof is written, unless that order would win with no boxes, as in "Swap the halves". Then one line is dealt higher, by the fewest places that leave the puzzle unwon. If several lines would do, it's the first of them.
- A line that's carried into the middle of a box joins it. A line that leaves a box with ← takes the rest of that box's lines with it.
- If several reasons fit a line, one that rests on proved lines is preferred, then one that cites lines to one that cites boxes, and then the fewest and nearest.
- If several reasons would fit a line but for what's out of sight, one that cites a hidden box is shown before any that doesn't. After that, lines come before boxes, and then the fewest references. Each reference in turn is one that's in sight if possible, and then the nearest.
- The first of that reason's references that's out of sight is named, with the assumption of the innermost box that a line is in, or of the box directly around a box. A box whose last line is in an inner box is never offered.
- In play, the explanation of every ✗ line, misuse or not, ends "If it's meant as an assumption, press a.", unless it ends "or be an assumption." A message about a sheet's mistake never has that sentence.
- A puzzle is won the moment that it's complete, even while a line is being carried. After that its lines stay put until it's dealt again.
- A puzzle is unfinished if it isn't won as it stands and has something to undo, whether or not it's ticked. It's kept while the program runs, but not between runs.
- With no unfinished puzzle, q quits at once. Otherwise it asks, on any screen, and says how many there are. y then quits, and any other key only takes the question away, except that s also tries an unsaved proof again. Ctrl-C and signals never ask, and still end the program while the question is up.
- A capital Y, Ctrl-Z and a paste each count as another key. The question covers the bottom rows of the screen, even the cursor's line on a very short terminal, and a puzzle's explanation is hidden until it's answered.
- A different proof of a solved puzzle is saved under the first free number. A proof that one of the puzzle's files already holds isn't saved again.
- A puzzle that's won is ticked in the menu for the rest of that run, even if its proof couldn't be saved.
- A proof that can't be saved is reported on every screen, and s tries again. It doesn't hold up other proofs. If it's still unsaved at the end, it's printed, and the exit code is 1, unless a signal ended the program.
- From 20 columns and two rows up, a puzzle's screen shows both "Not saved" and the cursor's line. The report is cut only as far as that needs, and then ends with "…". With one row, only the report shows.
- If the folder of proofs exists but can't be listed, the program says so and doesn't start.
- What's said below the proof, whether an explanation, a refusal or "Proved! Saved as", has three rows, or fewer on a screen of under 12. It also takes as many of the rows that the proof leaves empty as it needs. No line of the proof is hidden or moved for those.
- On a short terminal, the heading, the explanation and the list of keys are cut, so that the cursor's line stays in view.
- On a narrow terminal, the statements and boxes are cut at the right, just enough for the marks that are on the screen. A statement that's cut ends with "…", which is all that shows of one whose boxes fill the row.
- A reason gets the room that the statements and marks leave. If only part of it shows, that part ends with "…", which is all that shows in one column. With no room it's left out. The same goes for "premise", "assumption" and "no rule".
- At any width, there's a space between a puzzle's title and its progress, and between the menu's heading and its count. At 80 columns the menu shows whole titles.
- A sheet is the file that `--puzzles` names. It has to be an ordinary file, or a link to one. A pipe or a device counts as unreadable, since it could keep the program waiting.
- A comment may be indented, may be of any length, and may hold any character. Other lines are measured without the spaces around them, in Unicode code points.
- Control characters are those of Unicode's category Cc, such as Esc, a form feed or a carriage return that ends no line. A title's apostrophe is the straight one.
- Bars count only at the start of a line. `given`, `assume` and `false` are in lower case, so `FALSE` is a letter like `RAIN`.
- A proof that's too long is reported at its 31st line. A title clashes with any earlier title that's allowed, even if that puzzle has a mistake further down.
- Sheets whose names the disk doesn't tell apart have the same name, as `week1` and `week1.txt` do, so they share their ticks.
- The names that give no subfolder are `.txt`, `..txt` and `...txt`.
- A folder never ticks a puzzle, even if it's named like a saved proof, as the subfolder for `dominoes-1.txt.txt` is.
- `--check` doesn't look at the folder of proofs. So a sheet that it accepts still doesn't start if its subfolder can't be listed, as when a file has that name.
