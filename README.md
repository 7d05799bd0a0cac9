# Proof Step Nesting

A logic puzzle for the terminal. You're dealt the statements of a short proof about and, or, not and if. Order them and nest them in assumption boxes until every line follows by one rule from what it can see, and the goal stands outside every box. Any valid arrangement wins.

      1  P → Q              premise
      2  Q → R              premise
      3 ┌─ P ──────────┐    assumption
      4 └─ Q ──────────┘  ✓ → elim 1, 3
    ▸ 5  R                ✗ no rule
      6  P → R            ✗ no rule

    → elim 2, 4 would give this, but line 4 is under the assumption P, whose box
    ended at line 4.

There are 21 puzzles, from swapping the halves of an "and" to De Morgan's laws. They're written out in src/book.txt, where you can add more.

## Running it
It needs a terminal that shows UTF-8, and is at its best with 80 columns and 24 rows or more.

    stet build
    tmp/main                     # saves proofs in ./completed-proofs
    tmp/main --folder my-proofs

| Key | What it does |
|-|-|
| ↑ ↓, or k j | Choose a line, or carry the one that you hold. An assumption carries its whole box |
| Space | Pick the line up, or put it down |
| a | Make the line an assumption, which opens a box, or remove its box |
| → ←, or l h | Put the line into the box above, or take it out |
| u, r | Undo, or deal again |
| Enter | Start a puzzle, or go on to the next after a win |
| ?, Esc, q | Show the rules, go to the menu, or quit |

A line is marked ✓ if it's proved, ? if it follows from a line that isn't proved yet, and ✗ if no rule gives it. Earlier lines that the cursor's line can't see are dimmed, and those that it relies on are underlined. If it fails only because it relies on a line or a completed box inside a box that has ended, you're told which, and where that box ended.

A completed proof is saved at once, with its rules and line references, in a text file such as contraposition-1.txt. The menu ticks each puzzle that has such a file.

## What's proved
- A reason that's found for a line cites only earlier lines in its own or enclosing boxes, or completed boxes as a whole. If a rule gives the line from those, a reason is found.
- If no rule gives a line, but one would from earlier lines or completed boxes that it can't see, that mistake is found, and a reason that cites a hidden box comes first. The rule fits its references, the one that's picked out is out of sight, and the box directly around that one ended where it's said to. Putting this into words on the screen is only tested.
- An arrangement wins exactly when every line follows in that way and the goal stands outside every assumption. No puzzle is dealt already won.
- In any arrangement that wins, the goal is true whenever the premises are. That's judged by truth tables, so it doesn't take the rules or the boxes on trust.
- No deal, move or undo adds, loses or changes a statement or a premise, and every box begins with an assumption.
- Only an arrangement that wins is written out to be saved. The program's only way to write a file is one that refuses a name that's taken.

## What's only tested
That each rule accepts all that its textbook form does and no shortcut, that every puzzle can be won with the keys, and that the premises stay on top. So are the screens, the explanations' wording, the choice among other reasons and references that fit, the text of a saved proof, and that it reaches the disk or is reported. Indexes and sizes are checked at run time.
