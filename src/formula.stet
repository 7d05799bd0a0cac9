// Statements about and, or, not and if, and how they're written.
import scan

pub type Formula =
  | letter(Text)
  | contradiction
  | negation(Formula)
  | both(Formula, Formula)
  | either(Formula, Formula)
  | implies(Formula, Formula)

// Every compound operand gets parentheses, so that a beginner needn't know any precedence.
pub Formula is Shown {
  fn text(self) -> Text {
    match self {
      :letter(name) => name
      :contradiction => "⊥"
      :negation(inner) => "¬{operand_text(inner)}"
      :both(left, right) => "{operand_text(left)} ∧ {operand_text(right)}"
      :either(left, right) => "{operand_text(left)} ∨ {operand_text(right)}"
      :implies(left, right) => "{operand_text(left)} → {operand_text(right)}"
    }
  }
}

fn operand_text(operand: Formula) -> Text {
  match operand {
    :letter(_) | :contradiction | :negation(_) => operand.text()
    :both(_, _) | :either(_, _) | :implies(_, _) => "({operand.text()})"
  }
}

const capitals = ascii_set_where(c => c is 'A'..='Z')

// Reads a formula as `text` writes it.
pub fn parse(text: Str) -> Formula {
  var input = scan.new(text)
  formula = parse_compound(edit input)
  input.expect_end()
  formula
}

fn parse_compound(edit input: scan.Scanner) -> Formula {
  left = parse_operand(edit input)
  if input.eat_token("∧") { return :both(left, parse_operand(edit input)) }
  if input.eat_token("∨") { return :either(left, parse_operand(edit input)) }
  if input.eat_token("→") { return :implies(left, parse_operand(edit input)) }
  left
}

fn parse_operand(edit input: scan.Scanner) -> Formula {
  if input.eat_token("⊥") { return :contradiction }
  if input.eat_token("¬") { return :negation(parse_operand(edit input)) }
  if input.eat_token("(") {
    inner = parse_compound(edit input)
    input.expect_token(")")
    return inner
  }

  name = input.eat_word(capitals)
  if name.is_empty() { fail input.error("expected a statement") }
  :letter(name)
}
