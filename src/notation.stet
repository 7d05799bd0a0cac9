// Reads proofs that are written by hand, for the puzzles and the tests.
//
//     given P → Q
//     | assume P
//     | Q
//
// Each bar is a box that the line is in, and `assume` opens the innermost one.
import scan
import ./formula
import ./scope { Line, is_well_nested }

pub table Misplaced | message: Str {
  too_many_bars     | "it has more bars than there are open boxes"
  bare_assumption   | "an assumption needs a bar for the box that it opens"
  boxed_premise     | "a premise can't be in a box"
}

pub fn parse(text: Str) -> List<Line> {
  var lines = List<Line>()
  for row in text.lines() { lines.push(parse_next(lines, row)) }
  lines
}

// Reads the row that comes after the lines `above`.
pub fn parse_next(above: [Line], row: Str) -> Line {
  claim if succeeds and is_well_nested(above) { is_well_nested(above + [result]) }

  line = parse_row(row)
  if line.level > (above.last()?.depth() else 0) { fail Misplaced.too_many_bars }
  line
}

fn parse_row(row: Str) -> Line {
  statement = row.trim_start_chars(ascii_set("| "))
  bars = row.first_bytes(row.size - statement.size).count("|")
  if statement.strip_prefix("given ") is some(given) {
    if bars > 0 { fail Misplaced.boxed_premise }
    return Line { formula: formula.parse(given), role: :premise, level: 0 }
  }

  if statement.strip_prefix("assume ") is some(assumed) {
    level = Size.of(bars - 1) else fail Misplaced.bare_assumption
    return Line { formula: formula.parse(assumed), role: :assumption, level }
  }

  Line { formula: formula.parse(statement), role: :step, level: bars }
}

expect parse("given P\n| assume Q\n| P").map(line => (line.role, line.level))
  == [(:premise, 0), (:assumption, 0), (:step, 1)]

expect parse(each("assume P", "assume P |")) fails :bare_assumption
expect parse(each("given P\n| P", "| | assume P", "| assume P\nQ\n| R")) fails :too_many_bars
expect parse("| assume P\n| given Q") fails :boxed_premise
expect parse(each("| assume P\nQ |", "P | Q")) fails scan.ParseError { .. }
