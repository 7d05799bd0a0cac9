// Statements about and, or, not and if, and how they're written.
import scan

pub type Formula =
  | letter(Text)
  | contradiction
  | negation(Formula)
  | both(Formula, Formula)
  | either(Formula, Formula)
  | implies(Formula, Formula)

// Every compound operand gets parentheses, so that a beginner needn't know any precedence.
pub Formula is Shown {
  fn text(self) -> Text {
    match self {
      :letter(name) => name
      :contradiction => "⊥"
      :negation(inner) => "¬{operand_text(inner)}"
      :both(left, right) => "{operand_text(left)} ∧ {operand_text(right)}"
      :either(left, right) => "{operand_text(left)} ∨ {operand_text(right)}"
      :implies(left, right) => "{operand_text(left)} → {operand_text(right)}"
    }
  }
}

fn operand_text(operand: Formula) -> Text {
  match operand {
    :letter(_) | :contradiction | :negation(_) => operand.text()
    :both(_, _) | :either(_, _) | :implies(_, _) => "({operand.text()})"
  }
}

const capitals = ascii_set_where(c => c is 'A'..='Z')

// Reads a formula as `text` writes it, though any symbol may be spelled as on a keyboard. A
// failure's message is for the person who wrote the text.
pub fn parse(text: Str) -> Formula {
  var input = scan.new(text)
  formula = parse_compound(edit input)
  if input.eat_token(")") {
    fail input.error("a parenthesis is closed that was never opened")
  }

  if input.skip_to_token() is not none {
    fail input.error(`expected /\, \/, -> or the end of the line`)
  }

  formula
}

type Connective = both | either | implies

fn eat_connective(edit input: scan.Scanner) -> Connective? {
  if input.eat_token("∧") or input.eat_token(`/\`) { return :both }
  if input.eat_token("∨") or input.eat_token(`\/`) { return :either }
  if input.eat_token("→") or input.eat_token("->") { return :implies }
  none
}

fn parse_compound(edit input: scan.Scanner) -> Formula {
  decreases (input.remaining(), 1)
  claim input.remaining() <= (old input).remaining()

  left = parse_operand(edit input)
  connective = eat_connective(edit input) else return left
  right = parse_operand(edit input)
  if eat_connective(edit input) is not none {
    fail input.error("it needs parentheses to show which parts belong together")
  }

  match connective {
    :both => :both(left, right)
    :either => :either(left, right)
    :implies => :implies(left, right)
  }
}

fn parse_operand(edit input: scan.Scanner) -> Formula {
  decreases (input.remaining(), 0)
  claim input.remaining() <= (old input).remaining()

  if input.eat_token("⊥") or input.eat_token("false") { return :contradiction }
  if input.eat_token("¬") or input.eat_token("~") { return :negation(parse_operand(edit input)) }
  if input.eat_token("(") {
    inner = parse_compound(edit input)
    if not input.eat_token(")") {
      fail input.error(`expected /\, \/, -> or a closing parenthesis`)
    }

    return inner
  }

  name = input.eat_word(capitals)
  if name.is_empty() {
    fail input.error("expected a name in capitals, false, ~ or an opening parenthesis")
  }

  :letter(name)
}
