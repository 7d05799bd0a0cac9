# Notes

## Rules that must always hold
1. A line relies only on earlier lines in its own or enclosing boxes, or on a completed box as a whole. An assumption is never used after its box has ended.
2. I never win with a goal that doesn't follow from the premises, or that stands only inside an assumption.
3. Any valid arrangement wins, whether or not it matches the original.
4. No move or deal adds, loses or changes a statement or a premise.
5. Every puzzle can be won with the keys, and none is dealt already won, even by o. A deal always ends.
6. A proof that I complete is saved with its rules and line references, or I'm told that it wasn't. When I win a puzzle or come back to a won one, the file that's named holds the proof on the screen, or I'm told that it wasn't saved. No file is ever replaced.
7. If a line fails only because it relies on a line or a completed box inside a box that has ended, I'm told so.
8. What I'm told then is true: the rule fits those references, the one that's named is out of sight, and that assumption's box ended at that line.
9. A line is ticked only if it rests on no unproved line, and the rule that's named beside it is one that gives it.
10. From 20 columns up, every line on the screen that has a mark shows it, and no part of a statement passes for the whole. No part of a reason does either.
11. q never drops an unfinished puzzle unless I then press y, and going back leaves every puzzle as it was.
12. Every puzzle in an accepted sheet has just the statements that were written.
13. `--check` accepts exactly the sheets that play, and writes no file. No sheet crashes or hangs the program.
14. A win never ticks another puzzle: in its sheet, in a sheet of another name, or built in.
15. Undoing a deal made with o brings back exactly the lines and boxes that I had.
16. No explanation is cut while the proof leaves a row empty.

## Other rules
These are the ones that neither SPEC.md nor README.md gives.

### Proofs and reasons
- The twelve rules are those of classical logic: intro and elim for each of ∧, ∨, → and ¬, with ⊥ for a contradiction, ⊥ elim, ¬¬ elim, proof by contradiction and repeat. Shortcuts such as modus tollens don't count as a single rule.
- A box as a whole proves that its assumption leads to its last line, and to no other. If that line is in an inner box, the box is never cited, even to explain a misuse.
- The goal needn't be the last line, and any line with its statement counts. A statement that the goal doesn't need may stand anywhere that it follows, or be assumed in a box that nothing uses.
- Among reasons that fit a line, one that rests on proved lines comes first. After that, or after a misuse's preference for a hidden box, lines come before boxes, and then the fewest references. Each reference in turn is one that's in sight if possible, and then the nearest.
- A misuse names the first reference that's out of sight, with the assumption of the box directly around it.
- In play, the explanation of a ✗ line ends "If it's meant as an assumption, press a." The exception is a single letter that's no misuse, whose advice ends "or be an assumption." A message about a sheet never says to press a.

### Dealing and moving
- When o deals a line too high, it's by the fewest places that leave the puzzle unwon. If several lines would do, it's the first of them.
- A line that's carried into the middle of a box joins it. A line that leaves a box with ← takes the rest of that box's lines with it.
- A puzzle is won the moment that it's complete, even while a line is being carried.

### Quitting
- A puzzle is unfinished if it isn't won as it stands and has something to undo, whether or not it's ticked. It's kept while the program runs, but not between runs.
- q's question comes up on any screen, and says how many puzzles are unfinished. A key that goes back, as a capital Y, Ctrl-Z and a paste all do, does nothing else, except that s also tries an unsaved proof again. The question covers the bottom rows, even the cursor's line, and hides a puzzle's explanation until it's answered.

### Saving and ticks
- A different proof of a solved puzzle is saved under the first free number.
- A proof that can't be saved is reported on every screen, and s tries again. It doesn't hold up other proofs. If it's still unsaved at the end, the exit code is 1, unless a signal ended the program.
- If the folder of proofs, or a sheet's subfolder, exists but can't be listed, the program says so and doesn't start. `--check` looks at neither, so it still accepts the sheet.
- A folder never ticks a puzzle, even if it's named like a saved proof, as the subfolder for `dominoes-1.txt.txt` is. Sheets whose names the disk doesn't tell apart share their ticks.

### Small terminals
- A short terminal keeps the cursor's line in view. It cuts the heading, the explanation and the list of keys. From 20 columns and two rows up, it also cuts the report of a failed save, only as far as that needs, so that the report begins "Not saved" and ends with "…". With one row only the report shows, and the report may crowd out the menu or the rules page.
- What's said below the proof, whether an explanation, a refusal or "Proved! Saved as", has three rows of its own, or fewer on a screen of under 12. So a terminal of five rows has next to no explanation. No line of the proof is hidden or moved for the empty rows that it also takes.
- A narrow terminal cuts the statements and boxes at the right, just enough for the marks that are on the screen. A reason gets the room that's left, as do "premise", "assumption" and "no rule". A reason with one column is just "…", and so is a statement whose boxes fill the row.
- At any width, there's a space between a puzzle's title and its progress, and between the menu's heading and its count. At 80 columns the menu shows whole titles.

### Sheets
- A sheet has to be an ordinary file, or a link to one. A pipe or a device counts as unreadable, since it could keep the program waiting. The names `.txt`, `..txt` and `...txt` are refused, since they give no subfolder.
- A comment may be indented, may be of any length, and may hold any character. Other lines are measured in Unicode code points, without the spaces around them. Apart from tabs, they may hold no character of Unicode's category Cc, such as Esc, a form feed or a carriage return that ends no line.
- Bars count only at the start of a line. `given`, `assume` and `false` are in lower case, so `FALSE` is a letter like `RAIN`. A proof that's too long is reported at its 31st line.
- A title's apostrophe is the straight one. A title clashes with any earlier title that's allowed, even if that puzzle has a mistake further down.
