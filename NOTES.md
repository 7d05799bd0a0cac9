# Notes

## Open questions
- **Which rules?** The spec names none. These are the textbook's, for classical logic: intro and elim for each of ∧, ∨, → and ¬, with ⊥ for a contradiction, ⊥ elim, ¬¬ elim, proof by contradiction and repeat. Shortcuts such as modus tollens don't count as a single rule.
- **What does a box prove "as a whole"?** Here, that its assumption leads to its last line, which mustn't be in an inner box. Some books accept any line of the box.
- **Must every statement be needed?** No. If the goal is proved without one, it may stand anywhere that it follows, or be assumed in a box that nothing uses.

## Rules that must always hold
1. A line relies only on earlier lines in its own or enclosing boxes, or on a completed box as a whole. An assumption is never used after its box has ended.
2. I never win with a goal that doesn't follow from the premises, or that stands only inside an assumption.
3. Any valid arrangement wins, whether or not it matches the original.
4. No move adds, loses or changes a statement or a premise.
5. Every puzzle can be won with the keys, and none is dealt already won.
6. A proof that I complete is saved with its rules and line references, or I'm told that it wasn't. Saving never replaces an earlier proof.

## Other rules
- The premises stay at the top. The goal needn't be the last line.
