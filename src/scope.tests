import ./notation

const nested = """
  given P
  | assume A
  | | assume B
  | | C
  | D
  | assume E
  | F
  G
  """

test "a line sees its own and enclosing boxes, and nothing later" {
  expect sight_from(notation.parse(nested), 3) == Sight { lines: [2, 1, 0] }
}

test "a box that has ended is seen only as a whole" {
  expect sight_from(notation.parse(nested), 4)
    == Sight { lines: [1, 0], boxes: [Span { first: 2, last: 3 }] }
}

test "a box doesn't see into its neighbor at the same depth" {
  expect sight_from(notation.parse(nested), 6)
    == Sight { lines: [5, 0], boxes: [Span { first: 1, last: 4 }] }
}

test "an inner box is hidden once the box around it has ended" {
  expect sight_from(notation.parse(nested), 7)
    == Sight { lines: [0], boxes: [Span { first: 5, last: 6 }, Span { first: 1, last: 4 }] }
}

test "a box that ends inside another box concludes nothing" {
  expect sight_from(notation.parse("| assume A\n| | assume B\nC"), 2) == Sight {}
}

test "an assumption alone is a box" {
  expect sight_from(notation.parse("| assume A\nB"), 1).boxes == [Span { first: 0, last: 0 }]
}

// A model from the spec's words, which keeps a stack of open boxes and never compares levels.
data OpenBox { first: Size, own_lines: List<Size> = [], completed: List<Span> = [] }

// Returns what a step could see if it came next.
fn model_sight(open: [OpenBox]) -> (Set<Size>, Set<Span>) {
  (Set.of(open.flat_map(box => box.own_lines)), Set.of(open.flat_map(box => box.completed)))
}

test "sight agrees with a stack of open boxes" (rows: List<(Bool, Bool, Bool)>) {
  var lines = List<Line>(), open: List<OpenBox> = [OpenBox { first: 0 }]
  for at, (ends_one, ends_another, assumes) in rows {
    for ends in [ends_one, ends_another] {
      if not ends or open.size == 1 { continue }
      box = open.remove(open.size - 1)
      if box.own_lines.last() == at - 1 {
        open[open.size - 1].completed.push(Span { first: box.first, last: at - 1 })
      }
    }

    role: Role = if assumes { :assumption } else { :step }
    lines.push(Line { formula: :contradiction, role, level: open.size - 1 })
    sight = sight_from(lines, at)
    expect (Set.of(sight.lines), Set.of(sight.boxes)) == model_sight(open)

    if assumes { open.push(OpenBox { first: at }) }
    open[open.size - 1].own_lines.push(at)
  }
}
