import ./book
import ./rules { Rule }
import ./samples { lines_of }

test "a proof is written with its boxes, rules and line references" {
  puzzle =
    book.puzzles.first_where(each => each.title == "Contraposition") else panic("it's missing")
  expect write(puzzle.title, puzzle.goal, puzzle.original) == """
    Contraposition
    Goal: ¬Q → ¬P

    1   P → Q       premise
    2  ┌─ ¬Q ────┐  assumption
    3  │ ┌─ P ─┐ │  assumption
    4  │ │  Q  │ │  → elim 1, 3
    5  │ └─ ⊥ ─┘ │  ¬ elim 2, 4
    6  └─ ¬P ────┘  ¬ intro 3–5
    7   ¬Q → ¬P     → intro 2–6

    """
}

test "the goal is named at the top, though it isn't the last line" {
  lines = lines_of("given P; P ∨ Q; P ∧ P")
  expect write("A title", lines[1].formula, lines).starts_with("A title\nGoal: P ∨ Q\n")
}

// A proof whose last line needs the rule, and what has to be written beside that line.
table sample(rule: Rule) -> (Str, Str) {
  :and_intro          => ("given P; given Q; Q ∧ P", "∧ intro 2, 1")
  :and_elim           => ("given P ∧ Q; Q", "∧ elim 1")
  :or_intro           => ("given P; Q ∨ P", "∨ intro 1")
  :or_elim            => ("given P ∨ ¬¬P; | assume P; | assume ¬¬P; | P; P", "∨ elim 1, 2–2, 3–4")
  :if_intro           => ("| assume P ∧ Q; | P; (P ∧ Q) → P", "→ intro 1–2")
  :if_elim            => ("given P; given P → Q; Q", "→ elim 2, 1")
  :not_intro          => ("given P → ⊥; | assume P; | ⊥; ¬P", "¬ intro 2–3")
  :not_elim           => ("given P; given ¬P; ⊥", "¬ elim 2, 1")
  :contradiction_elim => ("given ⊥; ¬P", "⊥ elim 1")
  :double_not_elim    => ("given ¬¬P; P", "¬¬ elim 1")
  :by_contradiction   => ("given ¬P → ⊥; | assume ¬P; | ⊥; P", "contradiction 2–3")
  :repeat             => ("given P; P", "repeat 1")
}

test "each rule is saved under its own name" {
  (rows, reason) = sample(each(Rule.all))
  lines = lines_of(rows)
  expect write("A title", lines[lines.size - 1].formula, lines).ends_with("  {reason}\n")
}
