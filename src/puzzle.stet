// A puzzle, and how it's read from its rows in a sheet.
import scan
import ./checker
import ./deal { Deck }
import ./entries { Row }
import ./explain
import ./formula { Formula }
import ./mistake { Flaw, Mistake }
import ./notation
import ./scope { Line, is_well_nested }
import ./sizes { max_line_chars, max_proof_lines, max_statement_chars, max_title_chars }

// `original` is one solution. A deal has its statements, shuffled or in its order, but never its
// boxes. No answer is compared with it.
pub type Puzzle {
  pub readonly title: Text,
  // What the names of its saved proofs begin with. No two puzzles in a sheet have the same.
  pub readonly stem: Text,
  pub readonly tip: Text,
  pub readonly original: List<Line>,
  pub readonly goal: Formula,
}
  // Its statements can be arranged to win, and can be dealt so that they don't.
  claim is_well_nested(@original) and checker.is_valid(@original, @goal)
  claim Deck.new(@original).unsolved_order(@goal) is not none

fn mistake_at(row: Row, flaw: Flaw) -> Mistake { Mistake { line: row.number, flaw } }

// This is the only way to make a puzzle. It has a title, a tip and a proof that ends with its goal.
// The order of the checks decides which of several mistakes is reported.
pub fn parse_puzzle(rows: [Row], earlier: [List<Row>]) -> Puzzle {
  require not rows.is_empty()
  claim if succeeds { stem_of(rows[0].text) == result.stem }
  claim if succeeds {
    every other in earlier { stem_of(other[0].text) != result.stem }
  }

  title = rows[0]
  if title.text.has_controls() { fail mistake_at(title, :control_character) }
  stem = new_stem(title, earlier)

  tip = rows.get(1) else fail mistake_at(title, :no_proof)
  check_characters(tip)
  if tip.text.starts_with("given ") or tip.text.starts_with("|") { fail mistake_at(tip, :no_tip) }

  original = parse_proof(rows[2..])
  last = original.last() else fail mistake_at(title, :no_proof)
  check_steps(original, rows[2..])
  if last.depth() > 0 { fail mistake_at(rows[rows.size - 1], :boxed_goal) }

  goal = last.formula
  if Deck.new(original).unsolved_order(goal) is none { fail mistake_at(title, :won_in_any_order) }
  Puzzle { title: title.text, stem, tip: tip.text, original, goal }
}

// A faulty puzzle keeps its title, so that mending it doesn't bring up a new mistake further down.
fn new_stem(title: Row, earlier: [List<Row>]) -> Text {
  stem = stem_of(title.text) else fail mistake_at(title, :unfit_title)
  for rows in earlier {
    if stem_of(rows[0].text) == stem { fail mistake_at(title, :repeated_title(rows[0].number)) }
  }

  stem
}

const title_chars =
  ascii_set_where(c => c is 'a'..='z' | 'A'..='Z' | '0'..='9' | ' ' | '-' | '\'' | '.')

// Turns "Peirce's law" into "peirces-law", or returns none if it isn't allowed as a title.
pub fn stem_of(title: Str) -> Text? {
  first = try title.get(0)
  if not (first.is_letter() or first.is_digit()) { return none }
  if title.size > max_title_chars or not title.bytes.all(c => title_chars.has(c)) { return none }
  title.lower_ascii().replace("'", "").replace(" ", "-")
}

fn check_characters(row: Row) {
  if row.text.char_count() > max_line_chars { fail mistake_at(row, :long_line) }
  if row.text.has_controls() { fail mistake_at(row, :control_character) }
}

fn parse_proof(rows: [Row]) -> List<Line> {
  claim if succeeds { is_well_nested(result) }

  var lines = List<Line>()
  for at, row in rows {
    if at == max_proof_lines { fail mistake_at(row, :long_proof) }
    check_characters(row)  // This also limits how deep the parser recurses.
    line = notation.parse_next(lines, row.text) catch e {
      fail mistake_at(row, match e {
        scan.ParseError(error) => :unreadable(error.message)
        notation.Misplaced(misplaced) => :unreadable(misplaced.message)
      })
    }

    if line.formula.text().char_count() > max_statement_chars {
      fail mistake_at(row, :long_statement)
    }

    if line.role is :premise and lines.any(above => above.role is not :premise) {
      fail mistake_at(row, :late_premise)
    }

    lines.push(line)
  }

  lines
}

// Each of the lines was read from the row at the same position.
fn check_steps(lines: [Line], rows: [Row]) {
  proved require is_well_nested(lines)
  claim if succeeds {
    every at in 0..lines.size {
      if lines[at].role is :step { checker.follows(lines, at) }
    }
  }

  for at, line in lines {
    if line.role is :step and checker.find_reason(lines, at) is none {
      explanation = explain.no_rule_in_sheet(lines, at, position => rows[position].number)
      fail mistake_at(rows[at], :no_rule(explanation))
    }
  }
}
