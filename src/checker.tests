import ./formula
import ./notation

// Returns the reason for the proof's last line.
fn last_reason(text: Str) -> Text? {
  lines = notation.parse(text)
  find_reason(lines, lines.size - 1).map(reason => reason.text())
}

fn proves(text: Str, goal: Str) -> Bool { is_complete(notation.parse(text), formula.parse(goal)) }

test "a reason names its rule, lines and boxes" {
  expect last_reason("given P\ngiven P → Q\nQ") == "→ elim 2, 1"
  expect last_reason("given Q\n| assume P\n| Q\nP → Q") == "→ intro 2–3"
  expect last_reason("given P ∨ Q\n| assume Q\n| R\n| assume P\n| R\nR") == "∨ elim 1, 4–5, 2–3"
}

test "of the reasons that fit, lines come before boxes, and then the fewest and nearest" {
  expect last_reason("given R\ngiven R → (P → P)\n| assume P\nP → P") == "→ elim 2, 1"
  expect last_reason("given P ∧ Q\ngiven R\ngiven R → P\nP") == "∧ elim 1"
  expect last_reason("given P ∨ P\n| assume Q\n| assume P\n| Q → Q\nQ → Q") == "→ intro 2–2"
  expect last_reason("given P\ngiven P ∧ Q\nP") == "∧ elim 2"
  expect last_reason("| assume P\n| assume P\nP → P") == "→ intro 2–2"
}

test "an assumption can't be used after its box has ended" {
  expect last_reason("given P → Q\n| assume P\n| Q") == "→ elim 1, 2"
  expect last_reason("given P → Q\n| assume P\nQ") is none
  expect last_reason("given P → Q\n| assume P\n| assume R\n| Q") is none
}

test "a box can't be cited from inside itself" { expect last_reason("| assume P\n| P → P") is none }

test "lines can't justify each other in a circle" { expect not proves("P\nP", "P") }

test "the goal has to stand outside every assumption" {
  expect not proves("| assume P", "P")
  expect not proves("given P\n| assume Q\n| P ∨ Q", "P ∨ Q")
  expect proves("given P\nP ∨ Q\n| assume Q", "P ∨ Q")
}

test "every line has to follow, even after the goal" {
  expect not proves("given P\nP ∨ Q\nQ", "P ∨ Q")
}

test "nothing is proved by no lines" { expect not proves("", "P → P") }
