import ./notation

const nested = """
  given P
  | assume A
  | | assume B
  | | C
  | D
  | assume E
  | F
  G
  """

test "a line sees its own and enclosing boxes, and nothing later" {
  expect sight_from(notation.parse(nested), 3) == Sight { lines: [2, 1, 0] }
}

test "a box that has ended is seen only as a whole" {
  expect sight_from(notation.parse(nested), 4)
    == Sight { lines: [1, 0], boxes: [Span { first: 2, last: 3 }] }
}

test "a box doesn't see into its neighbor at the same depth" {
  expect sight_from(notation.parse(nested), 6)
    == Sight { lines: [5, 0], boxes: [Span { first: 1, last: 4 }] }
}

test "an inner box is hidden once the box around it has ended" {
  expect sight_from(notation.parse(nested), 7)
    == Sight { lines: [0], boxes: [Span { first: 5, last: 6 }, Span { first: 1, last: 4 }] }
}

test "a box that ends inside another box concludes nothing" {
  expect sight_from(notation.parse("| assume A\n| | assume B\nC"), 2) == Sight {}
}

test "an assumption alone is a box" {
  expect sight_from(notation.parse("| assume A\nB"), 1).boxes == [Span { first: 0, last: 0 }]
}
