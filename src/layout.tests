import ./notation

fn drawn(proof_text: Str, min_width: Size = 0) -> List<Text> {
  rows(notation.parse(proof_text), min_width).map(row => row.left + row.statement + row.right)
}

test "boxes that are neighbors are drawn apart" {
  expect drawn("| assume P\n| Q\n| assume R\nS") == ["┌─ P ─┐", "└─ Q ─┘", "[─ R ─]", " S     "]
}

test "the end of the proof closes every box" {
  expect drawn("| assume P\n| | assume Q\n| | R", 12)
    == ["┌─ P ──────┐", "│ ┌─ Q ──┐ │", "└─└─ R ──┘─┘"]
}
