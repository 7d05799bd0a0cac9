import ./checker

fn each_puzzle() -> Puzzle { puzzles[each(0..puzzles.size)] }

test "every original begins with its premises" {
  expect each_puzzle().original.map(line => line.role is not :premise).is_sorted()
}

test "every original uses each of its lines" {
  lines = each_puzzle().original
  var used = Set.of([lines.size - 1])
  for at, line in lines {
    if line.role is :step and checker.find_reason(lines, at) is some(reason) {
      used.extend(reason.citation.lines())
      for box in reason.citation.boxes() { used.extend([box.first, box.last]) }
    }
  }

  expect used.size == lines.size
}
