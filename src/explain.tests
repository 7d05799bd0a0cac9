import random
import ./book
import ./checker
import ./moves
import ./samples { lines_of }
import ./solver { any_arrangement }

const press_a = " If it's meant as an assumption, press a."

fn explained(rows: Str, number: Int) -> Explanation {
  lines = lines_of(rows)
  line(lines, number - 1, standing.of_lines(lines)[number - 1])
}

test "a line that follows is shown its rule" {
  expect explained("given P ∧ Q; Q", 2).text
    == "This follows by ∧ elim 1. From A ∧ B, get A, or get B."
}

test "a line that rests on a gap names it" {
  expect explained("⊥; P", 2).text
    == "This follows by ⊥ elim 1, but line 1 isn't proved yet. From ⊥, get anything."
}

test "using an assumption after its box is named as a misuse" {
  expect explained("given P → Q; | assume P; Q", 3) == Explanation {
    text: "→ elim 1, 2 would give this, but line 2 is the assumption P, whose box ended at line 2."
      + press_a,
    is_misuse: true,
  }
}

test "a hidden line is traced to its own box" {
  expect explained("| assume P; | | assume Q; | R ∧ S; | T; | assume U; | R", 6).text
    == "∧ elim 3 would give this, but line 3 is under the assumption P, whose box ended at line 4."
      + press_a
}

fn misuse_saying(text: Str) -> Explanation { Explanation { text: text + press_a, is_misuse: true } }

test "using a box after the box around it has ended is named as a misuse" {
  expect explained("given (P ∧ Q) → R; | assume P; | | assume Q; | | P ∧ Q; | | R; Q → R", 6)
    == misuse_saying(
      "→ intro 3–5 would give this, "
        + "but box 3–5 is under the assumption P, whose box ended at line 5."
    )
}

test "a hidden box is named before a hidden line that would also do" {
  expect explained("given P → Q; | assume ¬Q; | | assume P; | | Q; | | ⊥; ¬P", 6) == misuse_saying(
    "¬ intro 3–5 would give this, "
      + "but box 3–5 is under the assumption ¬Q, whose box ended at line 5."
  )
}

test "the first of two hidden cases is named" {
  rows = "given ¬P ∨ ¬Q; | assume P ∧ Q; | | assume ¬P; | | P; | | ⊥; "
    + "| | assume ¬Q; | | Q; | | ⊥; ⊥"
  expect explained(rows, 9) == misuse_saying(
    "∨ elim 1, 3–5, 6–8 would give this, "
      + "but box 3–5 is under the assumption P ∧ Q, whose box ended at line 8."
  )
}

test "a hidden \"or\" is named before its hidden cases" {
  rows = "given (P ∨ Q) ∨ R; | assume P ∨ Q; | | assume P; | | P ∨ (Q ∨ R); "
    + "| | assume Q; | | Q ∨ R; | | P ∨ (Q ∨ R); P ∨ (Q ∨ R)"
  expect explained(rows, 8) == misuse_saying(
    "∨ elim 2, 3–4, 5–7 would give this, "
      + "but line 2 is the assumption P ∨ Q, whose box ended at line 7."
  )
}

const three_deep = "| assume P → (Q → R); | | assume P → Q; | | | assume P; | | | Q; "
  + "| | | Q → R; | | | R; P → R; (P → Q) → (P → R)"

test "a hidden box is traced to the box directly around it" {
  expect explained(three_deep, 7) == misuse_saying(
    "→ intro 3–6 would give this, "
      + "but box 3–6 is under the assumption P → Q, whose box ended at line 6."
  )
}

test "a box that ends inside another box is never offered" {
  expect explained(three_deep, 8) == Explanation {
    text: "No single rule gives this from what it can see. "
      + "One way to get it is from a box that assumes P → Q and ends with P → R."
      + press_a,
  }

  expect not explained("| assume P; | | assume Q; | | | assume R; | | | S; Q → S", 5).is_misuse
}

test "a hidden line is named if no hidden box would do" {
  expect explained("given P ∨ Q; given ¬P; | assume P; | ⊥; Q", 5) == misuse_saying(
    "⊥ elim 4 would give this, "
      + "but line 4 is under the assumption P, whose box ended at line 4."
  )
}

test "one hidden case is enough to come first, and it's named though it isn't cited first" {
  rows = "given P ∨ Q; | assume P; | R; | assume S; | | assume Q; | | R; | T; R"
  expect explained(rows, 8).text
    == "∨ elim 1, 2–3, 5–6 would give this, "
      + "but box 5–6 is under the assumption S, whose box ended at line 7."
      + press_a
}

test "hidden cases come before cases that are both in sight" {
  rows = "| assume P ∨ Q; | | assume Q; | | R; | assume P; | R; | assume Q; | R; R"
  expect explained(rows, 8).text.starts_with("∨ elim 1, 4–5, 2–3 would give this, but line 1 is")
}

test "of the reasons that cite a hidden box, the fewest and nearest references win" {
  twice = "| assume S; | | assume P; | | ⊥; | assume T; | | assume P; | | ⊥; ¬P"
  expect explained(twice, 7).text.starts_with("¬ intro 5–6 would give this")

  with_cases = "given P ∨ P; | assume S; | | assume ¬R; | | ⊥; | | assume P; | | R; R"
  expect explained(with_cases, 7).text.starts_with("contradiction 3–4 would give this")
}

test "a reference that's in sight is preferred to a nearer hidden one" {
  rows = "given P ∨ Q; | assume P; | R; | assume P ∨ Q; | | assume P; | | R; | | assume Q; | | R; R"
  expect explained(rows, 9).text.starts_with("∨ elim 1, 2–3, 7–8 would give this, but box 7–8 is")
}

test "a hidden box is found from inside a later box, which isn't offered itself" {
  expect explained("| assume S; | | assume P; | | Q; | assume T; | | assume U; | | P → Q", 6).text
    == "→ intro 2–3 would give this, "
      + "but box 2–3 is under the assumption S, whose box ended at line 3."
      + press_a
  expect not explained("| assume S; | | assume P; | | P → Q; | | Q", 3).is_misuse
}

test "each line of the book that needs a box is told so when it leaves the box around both" {
  var titles = List<Text>()
  for puzzle in book.puzzles {
    for at, step in puzzle.original {
      if step.role is not :step or step.level == 0 { continue }
      reason = checker.find_reason(puzzle.original, at) else panic("the original is complete")
      if reason.citation.boxes().is_empty() { continue }

      lines = moves.apply(puzzle.original, at, :out_of_box).lines
      explanation = line(lines, at, standing.of_lines(lines)[at])
      expect explanation.is_misuse and explanation.text.starts_with("{reason} would give this")
      titles.push(puzzle.title)
    }
  }

  expect titles.size >= 13 and Set.of(titles).size >= 10  // The book may grow.
}

test "a line that nothing gives is offered a way to get it" {
  expect explained("given R; P → Q", 2) == Explanation {
    text: "No single rule gives this from what it can see. "
      + "One way to get it is from a box that assumes P and ends with Q."
      + press_a,
  }
}

test "the way that's offered suits the statement" {
  (statement, way) = each(
    ("P", "It may come out of a longer statement, or be an assumption."),
    ("⊥", "One way to get it is from a statement and its denial.{press_a}"),
    ("¬P", "One way to get it is from a box that assumes P and ends with ⊥.{press_a}"),
    ("P ∧ Q", "One way to get it is from both P and Q.{press_a}"),
    ("P ∨ Q", "One way to get it is from either P or Q.{press_a}"),
  )
  expect explained(statement, 1).text == "No single rule gives this from what it can see. {way}"
}

test "an assumption says how far it reaches" {
  expect explained("given R; | assume P; | Q; R", 2).text.contains("its box, at line 3.")
  expect explained("| assume P; | Q; R", 1).text
    == "P is assumed only to the end of its box, at line 2. "
      + "As a whole, the box says that it leads to Q."
  expect explained("| assume P; | | assume Q; R", 1).text.contains("concludes nothing")
}

test "every number in an explanation follows the numbering that's given" {
  rows = "given P ∨ Q; | assume P; | R; | assume S; | | assume Q; | | R; | T; R"
  expect no_rule_in_sheet(lines_of(rows), 7, at => 10 * (at + 1))
    == "∨ elim 10, 20–30, 50–60 would give this, "
      + "but box 50–60 is under the assumption S, whose box ended at line 70."
}

test "in any arrangement, just the ✗ lines are told that they may be assumed, once and last" (
  choice: u8,
  seed: u16,
) {
  var rng = random.new(seed)
  lines = any_arrangement(book.puzzles[choice % book.puzzles.size], edit rng)
  for at, line_standing in standing.of_lines(lines) {
    said = line(lines, at, line_standing).text
    offers = [press_a, "or be an assumption."].filter(offer => said.contains(offer))
    if line_standing is :no_rule {
      expect offers is [offer] and said.ends_with(offer)
    } else {
      expect offers.is_empty()
    }
  }
}
