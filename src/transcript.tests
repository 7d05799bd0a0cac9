import ./book

test "a proof is written with its boxes, rules and line references" {
  puzzle =
    book.puzzles.first_where(each => each.title == "Contraposition") else panic("it's missing")
  expect write(puzzle.title, puzzle.goal, puzzle.original) == """
    Contraposition
    Goal: ¬Q → ¬P

    1   P → Q       premise
    2  ┌─ ¬Q ────┐  assumption
    3  │ ┌─ P ─┐ │  assumption
    4  │ │  Q  │ │  → elim 1, 3
    5  │ └─ ⊥ ─┘ │  ¬ elim 2, 4
    6  └─ ¬P ────┘  ¬ intro 3–5
    7   ¬Q → ¬P     → intro 2–6

    """
}
