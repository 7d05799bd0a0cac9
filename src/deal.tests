import ./notation

fn read(rows: Str) -> List<Line> { notation.parse(rows.replace("; ", "\n")) }

fn unsolved(rows: Str) -> List<Line>? {
  lines = read(rows)
  unsolved_order(lines, lines[lines.size - 1].formula)
}

test "a step that needs another is put first, wherever it stood" {
  expect unsolved("given P ∧ Q; P; P ∨ R; Q") == read("given P ∧ Q; P ∨ R; P; Q")
  expect unsolved("given P ∧ Q; Q; P; P ∨ R") == read("given P ∧ Q; P ∨ R; P; Q")
}

test "an assumption that doesn't follow is enough" {
  expect unsolved("given P; | assume Q; P") == read("given P; Q; P")
}
