import ./formula { parse }

fn line(known: Str, wanted: Str) -> Rule? { from_line(parse(known), parse(wanted)) }

fn pair(first: Str, second: Str, wanted: Str) -> Rule? {
  from_pair(parse(first), parse(second), parse(wanted))
}

fn box(assumed: Str, concluded: Str) -> Subproof {
  Subproof { assumed: parse(assumed), concluded: parse(concluded) }
}

test "the rules that use one line" {
  expect line("P → Q", "P → Q") == :repeat
  expect line("P ∧ ¬Q", each("P", "¬Q")) == :and_elim
  expect line("P", each("P ∨ Q", "Q ∨ P")) == :or_intro
  expect line("¬¬P", "P") == :double_not_elim
  expect line("⊥", "P ∧ Q") == :contradiction_elim
}

test "the rules that use two lines" {
  expect pair("P", "Q", "P ∧ Q") == :and_intro
  expect pair("P", "P", "P ∧ P") == :and_intro
  expect pair("P → Q", "P", "Q") == :if_elim
  expect pair("¬P", "P", "⊥") == :not_elim
}

test "the rules that use boxes" {
  expect from_box(box("P", "Q"), parse("P → Q")) == :if_intro
  expect from_box(box("P", "⊥"), parse("¬P")) == :not_intro
  expect from_box(box("¬P", "⊥"), parse("P")) == :by_contradiction
  expect from_cases(parse("P ∨ Q"), box("P", "R"), box("Q", "R"), parse("R")) == :or_elim
}

test "the usual fallacies have no rule" {
  expect line("P ∨ Q", "P") is none
  expect pair("P → Q", "Q", "P") is none
  expect pair("P → Q", "¬P", "¬Q") is none
  expect from_box(box("P", "Q"), parse(each("Q", "Q → P", "¬P"))) is none
  expect from_cases(parse("P ∨ Q"), box("P", "R"), box("P", "R"), parse("R")) is none
}

test "a valid step that takes two rules has none" {
  expect line("(P ∧ Q) ∧ R", "P") is none
  expect line("P ∧ Q", "Q ∧ P") is none
  expect pair("P → Q", "¬Q", "¬P") is none
}
