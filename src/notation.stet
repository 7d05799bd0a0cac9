// Reads proofs that are written by hand, for the puzzles and the tests.
//
//     given P → Q
//     | assume P
//     | Q
//
// Each bar is a box that the line is in, and `assume` opens the innermost one.
import ./formula
import ./scope { Line }

pub data Misplaced { row: Text }

pub fn parse(text: Str) -> List<Line> {
  var lines = List<Line>(), open_boxes = 0
  for row in text.lines() {
    line = parse_row(row)
    if line.level > open_boxes { fail Misplaced { row } }
    open_boxes = line.depth()
    lines.push(line)
  }

  lines
}

fn parse_row(row: Str) -> Line {
  if row.strip_prefix("given ") is some(given) {
    return Line { formula: formula.parse(given), role: :premise, level: 0 }
  }

  bars = row.count("|")
  statement = row.trim_chars(ascii_set("| "))
  if statement.strip_prefix("assume ") is some(assumed) {
    level = Size.of(bars - 1) else fail Misplaced { row }
    return Line { formula: formula.parse(assumed), role: :assumption, level }
  }

  Line { formula: formula.parse(statement), role: :step, level: bars }
}

expect parse("given P\n| assume Q\n| P").map(line => (line.role, line.level))
  == [(:premise, 0), (:assumption, 0), (:step, 1)]

expect parse("assume P") fails Misplaced { row: "assume P" }
expect parse("given P\n| P") fails Misplaced { row: "| P" }
