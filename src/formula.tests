import random
import scan

expect parse("¬P → ⊥") == :implies(:negation(:letter("P")), :contradiction)
expect parse("¬(P ∧ Q)") == :negation(:both(:letter("P"), :letter("Q")))

test "a formula is written as it was read" {
  text = each("P", "¬¬P", "P ∨ ¬P", "(P → Q) → (¬Q → ¬P)", "¬(P ∨ (Q ∧ ⊥))")
  expect parse(text).text() == text
}

test "text that is incomplete or ambiguous is refused" {
  expect parse(each("", "P ∧", "(P", "P Q", "P ∧ Q ∨ R", "p")) fails scan.ParseError { .. }
}

expect parse(`~(P/\Q) -> (false \/ ¬RAIN)`).text() == "¬(P ∧ Q) → (⊥ ∨ ¬RAIN)"
expect parse("FALSE") == :letter("FALSE")

test "a near miss at a keyboard spelling is refused" {
  text = each("P - > Q", "P <-> Q", "P --> Q", `P / \ Q`, `P /\/ Q`, "falsey", "falseP", "False")
  expect parse(text) fails scan.ParseError { .. }
}

test "parentheses are asked for, and never guessed at" {
  (first, second) = (each(`/\`, "∨", "->"), each("∧", `\/`, "->"))
  text = each("P {first} Q {second} R", "~(P {first} ~Q {second} R)")
  expect parse(text) fails scan.ParseError { message, .. } and message.contains("needs parentheses")
}

fn any_formula(edit rng: random.Rng, depth: Size) -> Formula {
  match rng.below(if depth == 0 { 3 } else { 7 }) {
    0 => :letter("P")
    1 => :letter("FALSE")
    2 => :contradiction
    3 => :negation(any_formula(edit rng, depth - 1))
    4 => :both(any_formula(edit rng, depth - 1), any_formula(edit rng, depth - 1))
    5 => :either(any_formula(edit rng, depth - 1), any_formula(edit rng, depth - 1))
    else => :implies(any_formula(edit rng, depth - 1), any_formula(edit rng, depth - 1))
  }
}

fn respelled(symbol: Char) -> Text {
  match symbol {
    '∧' => `/\`
    '∨' => `\/`
    '¬' => "~"
    '→' => "->"
    '⊥' => "false"
    ' ' => ""
    else => "{symbol}"
  }
}

test "any mix of spellings reads as the same formula" (seed: u16) {
  var rng = random.new(seed), typed = ""
  formula = any_formula(edit rng, 4)
  for symbol in formula.text().chars {
    typed.add(if rng.chance(0.5) { respelled(symbol) } else { "{symbol}" })
  }

  expect parse(typed) == formula
}
