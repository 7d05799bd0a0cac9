import scan

expect parse("¬P → ⊥") == :implies(:negation(:letter("P")), :contradiction)
expect parse("¬(P ∧ Q)") == :negation(:both(:letter("P"), :letter("Q")))

test "a formula is written as it was read" {
  text = each("P", "¬¬P", "P ∨ ¬P", "(P → Q) → (¬Q → ¬P)", "¬(P ∨ (Q ∧ ⊥))")
  expect parse(text).text() == text
}

test "text that is incomplete or ambiguous is refused" {
  expect parse(each("", "P ∧", "(P", "P Q", "P ∧ Q ∨ R", "p")) fails scan.ParseError { .. }
}
