import ./notation

fn read(rows: Str) -> List<Line> { notation.parse(rows.replace("; ", "\n")) }

fn unsolved(rows: Str) -> List<Line>? {
  lines = read(rows)
  unsolved_order(lines, lines[lines.size - 1].formula)
}

test "a step that needs another is put first, wherever it stood" {
  expect unsolved("given P ∧ Q; P; P ∨ R; Q") == read("given P ∧ Q; P ∨ R; P; Q")
  expect unsolved("given P ∧ Q; Q; P; P ∨ R") == read("given P ∧ Q; P ∨ R; P; Q")
}

test "an assumption that doesn't follow is enough" {
  expect unsolved("given P; | assume Q; P") == read("given P; Q; P")
}

test "a deal that runs out of shuffles still isn't won" {
  original = read("given P ∧ Q; P; P ∨ R")  // Half of its shuffles win.
  var rng = random.new(each(0..8))
  expect random_order(original, original[2].formula, edit rng, shuffles: each(0, 1, 100))
    == read("given P ∧ Q; P ∨ R; P")
}

test "every order that doesn't win gets dealt" {
  original = read("given P ∧ Q; P; Q; Q ∧ P")
  var rng = random.new(0), orders = Set<Text>()
  for _ in 0..40 {
    lines = random_order(original, original[3].formula, edit rng)
    orders.add(lines[1..].map(line => line.formula.text()).join("; "))
  }

  expect orders.keys().sorted() == ["P; Q ∧ P; Q", "Q ∧ P; P; Q", "Q ∧ P; Q; P", "Q; Q ∧ P; P"]
}
