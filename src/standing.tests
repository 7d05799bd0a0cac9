import ./book
import ./samples { lines_of }

fn standings(rows: Str) -> List<Standing> { of_lines(lines_of(rows)) }

test "a line waits for the lines that it needs" {
  expect standings("⊥; P; P ∨ Q") is [:no_rule, :waiting(_, 0), :waiting(_, 1)]
}

test "a line waits for the end of a box that it needs" {
  expect standings("| assume P; | Q; P → Q") is [:assumption, :no_rule, :waiting(_, 1)]
}

test "a reason that's settled is preferred to a nearer one" {
  expect standings("given P ∧ Q; ⊥; P")[2]
    == :proved(Reason { rule: :and_elim, citation: :line(0) })
}

test "a complete proof shows the reasons that are saved" {
  lines = book.puzzles[each(0..book.puzzles.size)].original
  for at, standing in of_lines(lines) {
    expect standing.is_settled()
    if lines[at].role is :step { expect standing.reason() == checker.find_reason(lines, at) }
  }
}
