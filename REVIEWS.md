# Reviews

## 2027-01-08, at 589a8e0
One small bug, on narrow terminals. I saw no wrong mark, win or deal, no lost proof and no panic.

### What I tried
All of it was with the built program, and the play was on a pseudo-terminal.
- Random keys on the 21 built-in puzzles and 120 generated ones, of up to 30 lines. About 7,800 screens agreed with a separate checker on every mark, reason, misuse, win and saved file, on the order that o deals, and on undoing o and r.
- About 50 odd sheets: byte-order marks, line ends, invisible characters, missing titles and tips, a sheet joined to itself, deep parentheses, and 1,000,000 bytes. Each was answered within 0.1 s.
- Odd names and links for the sheet and the folder. A pipe, a folder, a link or an empty file under a proof's name. A write that fails partway, a folder moved during play, six runs winning at once, and four signals and a hang-up with a proof unsaved.
- Resizing during play, from 1 by 1 to 300 by 90. A paste, Esc with a quick second key, and 20,000 deals in a row.

### Bugs
1. **On a narrow terminal, the explanation of a misuse is cut, however many rows are free.**
   - Input: at 20 columns by 40 rows, open "A first box" and press o, a, ↓, →, ↓.
   - Right answer: "→ elim 2, 4 would give this, but line 4 is under the assumption P, whose box ended at line 4." Rule 7 in NOTES.md says that I'm told of a misuse, and README.md that I'm told where the box ended. NOTES.md lets the explanation be cut only on a short terminal.
   - What it did: it showed "→ elim 2, 4 would give this, but line 4 is under …", with 15 blank rows above that. Nothing says that a box has ended, and no key shows the rest. At 30 columns it stops at "whose box …". It's whole from 34 columns.

### For the owner to decide
Each of these is as README.md or NOTES.md says, but could hurt a user.
1. **A right box can be blamed for the next line.** In "Neither one", press o and close the first box correctly (a, ↓, →, ↓, →), then go down to Q on line 6. Q only needs to be made an assumption. But the student is told "⊥ elim 4 would give this, but line 4 is under the assumption P, whose box ended at line 4", which suggests making the right box longer. Anything follows from ⊥, so every ✗ below a closed box with ⊥ in it is called a misuse, and gets no advice. Should ⊥ elim count here?
2. **A reason that's cut can pass for a whole one, even at 80 columns.** On a sheet with 50-character statements, "∨ elim 11, 12–13, 14–15" was drawn as "✓ ∨ elim 11, 12". The explanation and the saved file were right. Should it end with "…"?
3. **A tick can be for a puzzle that was never solved.** Win "Modus tollens" in week1.txt, and then change that puzzle to a different proof under the same title. The new one is ticked. An empty dominoes-1.txt ticks "Dominoes" too. This matters if a tutor reuses a sheet's name, or goes by the ticks.
4. **Ctrl-C drops unfinished puzzles without asking,** on any screen. The question says "any other key to go back", but Ctrl-C quits there too.
5. **A sheet that passes `--check` may not start.** With a sheet named week1, `--puzzles week1 --folder .` stops at "it isn't a folder". If completed-proofs/week1 is a link to a folder elsewhere, it stops at "access is denied", after advice about package.stet that a student can't use.

## 2027-01-08, second review, at ce1f2b2
Two small bugs, each in a rare situation. I saw no wrong move or undo, and no panic. The code hasn't changed since the review above, so its findings stand.

### What I tried
I looked where that review didn't, with the built program in tmux.
- What the keys do: 5,250 random keys over the 21 built-in puzzles, about half with NO_COLOR. Every carry, a, →, ← and undo agreed with a separate model of which lines are in which boxes, and so did the dimming, the underlining and the markers.
- Ctrl-Z with `fg`, `bg`, a resize, and `kill` with a proof unsaved. Redirected input and output, the program piped into itself, TERM=dumb and the C locale.
- A dozen ways to give the folder, a dangling link for it, names in it that aren't UTF-8, and 100,000 files under one puzzle's name. Starting, winning and saving among those took 1.3 s in all.
- Removing a saved proof during play and coming back to it. The report of a failed save, at 20 to 80 columns and 1 to 16 rows.
- The menu and the rules page on small terminals, tips that are long or hold Japanese, Hebrew or emoji, and boxes 25 deep.

### Bugs
1. **"Saved as" can name a file that's gone, or that holds a different proof.**
   - Input: with no saved proofs, open "Swap the halves" and press o, ↓, Space, ↓, which wins with P above Q. Press Esc, and remove completed-proofs/swap-the-halves-1.txt. In a second run, win the same puzzle with Q above P. Back in the first run, press Enter.
   - Right answer: the proof is saved again, or that file isn't named. Rule 6 in NOTES.md says that the file that I'm told of holds the proof on the screen.
   - What it did: it showed the proof that ends "∧ intro 3, 2" over "Proved! Saved as completed-proofs/swap-the-halves-1.txt". That file held the other proof, which ends "∧ intro 2, 3". s did nothing, and q exited with 0, with the first proof in no file and not printed. With no second run, it names the missing file in the same way. Pressing r and then u does save it again.
2. **On a very short terminal, the report of a failed save hides the whole game.**
   - Input: start with no folder of proofs, and then make an ordinary file named completed-proofs. Win "A first box" (o, a, ↓, →, ↓, →), press Enter, and make the terminal 20 columns by 5 rows.
   - Right answer: the cursor's line is in view, as NOTES.md says of a short terminal. With no failed save it is, even with one row.
   - What it did: "Not saved: …" filled all five rows. The keys still worked unseen, so a opened a box with no change on the screen. The cursor's line is also lost at 30 by 4 and 40 by 2.

### For the owner to decide
1. **The advice leads away from a line that should be assumed, unless it's a single letter.** Open "Contraposition" and press o. The cursor is on ¬Q, and the right key is a. The student is told "One way to get it is from a box that assumes Q and ends with ⊥", and both Q and ⊥ are there to try it with. But ¬Q doesn't follow from the premise. Only a letter is told that it may "be an assumption". Should every statement be?
2. **The rules page is hard to use on a small terminal.** At 20 columns each rule's description is two characters wide, as in "Fr", "om", "a", "bo", "x". The page scrolls, but not with j and k, and its list of keys names no key that scrolls it.
