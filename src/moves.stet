// The ways to rearrange a proof. A move on an assumption takes its whole box along.
import ./formula { Formula }
import ./scope { Line, block_end, is_well_nested }

pub type Move = up | down | into_box | out_of_box | toggle_assumption

pub table Refusal | message: Str {
  premise         | "The premises are given, so they stay where they are."
  at_top          | "It can't go any higher."
  at_bottom       | "It can't go any lower."
  no_box_above    | "No box ends just above this line. To open one here, press a."
  not_in_box      | "There's no box for it to leave. To undo an assumption, press a."
}

// `at` is where the line that was moved has ended up.
pub data Moved { lines: List<Line>, at: Size }

// What the player was dealt, in whatever order: each statement, and whether it's a premise.
pub spec fn cards(lines: [Line]) -> [(Formula, Bool)] {
  lines.map(line => (line.formula, line.role is :premise))
}

pub fn apply(lines: [Line], at: Size, move: Move) -> Moved {
  require at < lines.size
  proved require is_well_nested(lines)
  claim if succeeds { is_permutation(cards(result.lines), cards(lines)) }
  claim if succeeds {
    is_well_nested(result.lines) and result.at < result.lines.size
  }

  if lines[at].role is :premise { fail Refusal.premise }
  match move {
    :up => {
      if at == 0 or lines[at - 1].role is :premise { fail Refusal.at_top }
      Moved { lines: carry(lines, at, at - 1), at: at - 1 }
    }
    :down => {
      if block_end(lines, at) == lines.size { fail Refusal.at_bottom }
      Moved { lines: carry(lines, at, at + 1), at: at + 1 }
    }
    :into_box => {
      if lines[at].level >= open_boxes(lines, at) { fail Refusal.no_box_above }
      Moved { lines: shifted(lines, at, block_end(lines, at), 1), at }
    }
    :out_of_box => {
      if lines[at].level == 0 { fail Refusal.not_in_box }
      Moved { lines: end_box_before(lines, at), at }
    }
    :toggle_assumption => Moved { lines: toggle_assumption(lines, at), at }
  }
}

// Counts the boxes that a line at this position could be in.
fn open_boxes(lines: [Line], at: Size) -> Int {
  if at == 0 { 0 } else { lines[at - 1].depth() }
}

// Moves the lines in `from..to` inward by a number of levels, or outward if it's negative.
fn shifted(lines: [Line], from: Size, to: Size, levels: Int) -> List<Line> {
  require from <= to <= lines.size
  claim result.size == lines.size and cards(result) == cards(lines)
  claim every at in 0..lines.size {
    result[at].role == lines[at].role
      and result[at].level == lines[at].level + if from <= at < to { levels } else { 0 }
  }

  var changed = copy lines
  for at in from..to { changed[at].level += levels }
  changed
}

// Lifts out the line or box at `from`, and puts it back at `to`. It keeps its level if it can do so
// without changing which boxes the other lines are in.
fn carry(lines: [Line], from: Size, to: Size) -> List<Line> {
  require from < lines.size
  proved require is_well_nested(lines)
  claim result.size == lines.size and is_permutation(cards(result), cards(lines))
  claim is_well_nested(result)

  end = block_end(lines, from)
  block = lines[from..end]
  rest = lines[..from] + lines[end..]
  level = block[0].level.clamp(rest.get(to)?.level else 0, open_boxes(rest, to))
  landed = shifted(block, 0, block.size, level - block[0].level)
  proof cards_of_parts(lines[..from], block, lines[end..])
  proof cards_of_parts(rest[..to], landed, rest[to..])

  // Before the move, the cards are those of the block and the rest.
  prove is_permutation(cards(lines), cards(rest) + cards(block))

  // And so they are after it.
  prove is_permutation(cards(rest[..to] + landed + rest[to..]), cards(rest) + cards(block))
  rest[..to] + landed + rest[to..]
}

// Where a block stands among the other lines makes no difference to the cards.
proof fn cards_of_parts(before: [Line], block: [Line], after: [Line]) {
  claim is_permutation(cards(before + block + after), cards(before + after) + cards(block))
}

// A box has no gaps, so the lines that follow `at` in its box leave with it.
fn end_box_before(lines: [Line], at: Size) -> List<Line> {
  require at < lines.size
  proved require is_well_nested(lines)
  claim result.size == lines.size and cards(result) == cards(lines) and is_well_nested(result)

  var end = at
  while end < lines.size and lines[end].level >= lines[at].level { end += 1 }
  shifted(lines, at, end, -1)
}

// Opens a box around a step, or removes an assumption's box and leaves its lines in place.
fn toggle_assumption(lines: [Line], at: Size) -> List<Line> {
  require at < lines.size
  proved require is_well_nested(lines), lines[at].role is not :premise
  claim result.size == lines.size and cards(result) == cards(lines) and is_well_nested(result)

  var changed = shifted(lines, at + 1, block_end(lines, at), -1)
  changed[at].role = if lines[at].role is :step { :assumption } else { :step }
  changed
}
