import ./samples { lines_of }

fn after(rows: Str, at: Size, move: Move) -> List<Line> { apply(lines_of(rows), at, move).lines }

test "a line changes places with its neighbor" {
  expect apply(lines_of("A; B; C"), 1, :up) == Moved { lines: lines_of("B; A; C"), at: 0 }
  expect apply(lines_of("A; B; C"), 1, :down) == Moved { lines: lines_of("A; C; B"), at: 2 }
}

test "a line passes through a box without breaking it" {
  expect after("| assume A; | B; C", 2, :up) == lines_of("| assume A; | C; | B")
  expect after("| assume A; | C; | B", 1, :up) == lines_of("C; | assume A; | B")
  expect after("C; | assume A; | B", 0, :down) == lines_of("| assume A; | C; | B")
  expect after("| assume A; | C; B", 1, :down) == lines_of("| assume A; B; C")
}

test "an assumption carries its box" {
  expect after("| assume A; | B; C", 0, :down) == lines_of("C; | assume A; | B")
  expect after("| assume A; | B; | assume C; | D", 2, :up)
    == lines_of("| assume A; | | assume C; | | D; | B")
}

test "a line or a box joins the box above" {
  expect after("| assume A; B; C", 1, :into_box) == lines_of("| assume A; | B; C")
  expect after("| assume A; | assume B; | C", 1, :into_box)
    == lines_of("| assume A; | | assume B; | | C")
}

test "leaving a box ends it there" {
  expect after("| assume A; | B; | C; | | assume D; | assume E; | F", 2, :out_of_box)
    == lines_of("| assume A; | B; C; | assume D; | assume E; | F")
}

test "a box is opened and removed" {
  expect after("| assume A; | B; | C", 1, :toggle_assumption)
    == lines_of("| assume A; | | assume B; | C")
  expect after("| assume A; | B; | | assume C; | assume D", 0, :toggle_assumption)
    == lines_of("A; B; | assume C; | assume D")
}

test "a move that makes no sense is refused" {
  expect after("given A; B", 0, each(Move.all)) fails :premise
  expect after("given A; B", 1, :up) fails :at_top
  expect after("A; B", 0, :up) fails :at_top
  expect after("| assume A; | B", 0, :down) fails :at_bottom
  expect after("| assume A; | B", 1, :into_box) fails :no_box_above
  expect after("| assume A; | B", 0, :out_of_box) fails :not_in_box
}
