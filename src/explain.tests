import ./notation

fn explained(rows: Str, number: Int) -> Explanation {
  lines = notation.parse(rows.replace("; ", "\n"))
  line(lines, number - 1, standing.of_lines(lines)[number - 1])
}

test "a line that follows is shown its rule" {
  expect explained("given P ∧ Q; Q", 2).text
    == "This follows by ∧ elim 1. From A ∧ B, get A, or get B."
}

test "a line that rests on a gap names it" {
  expect explained("⊥; P", 2).text
    == "This follows by ⊥ elim 1, but line 1 isn't proved yet. From ⊥, get anything."
}

test "using an assumption after its box is named as the mistake" {
  expect explained("given P → Q; | assume P; Q", 3) == Explanation {
    text: "→ elim 1, 2 would give this, but line 2 is the assumption P, whose box ended at line 2.",
    is_misuse: true,
  }
}

test "a hidden line is traced to its own box" {
  expect explained("| assume P; | | assume Q; | R ∧ S; | T; | assume U; | R", 6).text
    == "∧ elim 3 would give this, but line 3 is under the assumption P, whose box ended at line 4."
}

test "a line that nothing gives is offered a way to get it" {
  expect explained("given R; P → Q", 2) == Explanation {
    text: "No single rule gives this from what it can see. "
      + "One way to get it is from a box that assumes P and ends with Q.",
  }
}

test "an assumption says how far it reaches" {
  expect explained("| assume P; | Q; R", 1).text
    == "P is assumed only to the end of its box, at line 2. "
      + "As a whole, the box says that it leads to Q."
  expect explained("| assume P; | | assume Q; R", 1).text.contains("concludes nothing")
}
