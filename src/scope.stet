// The lines of a proof, the boxes that they form, and what each line can see.
import ./formula { Formula }

// A premise is given, an assumption opens a box, and a step has to follow by a rule.
pub type Role = premise | assumption | step

// `level` counts the boxes around the line, leaving out one that the line itself opens. So a box
// runs from its assumption up to the next line whose level is no greater than the assumption's.
pub data Line { formula: Formula, role: Role, level: Size }

// The positions of a box's assumption and of its last line.
pub data Span { first: Size, last: Size }

// Counts the boxes that the line is in.
pub fn Line.depth(self) -> Int {
  if @role is :assumption { @level + 1 } else { @level }
}

// Returns the position just below the premises, which always come first.
pub fn first_step(lines: [Line]) -> Size { lines.count(line => line.role is :premise) }

// True if every box begins with an assumption.
pub spec fn is_well_nested(lines: [Line]) -> Bool {
  every at in 0..lines.size {
    lines[at].level <= if at == 0 { 0 } else { lines[at - 1].depth() }
  }
}

// True if line `earlier` comes before line `at`, and none of its boxes has ended on the way.
pub spec fn is_visible(lines: [Line], at: Int, earlier: Int) -> Bool {
  0 <= earlier < at < lines.size
    and every between in earlier + 1..at + 1 { lines[between].level >= lines[earlier].depth() }
}

// True if the span runs from an assumption to the end of its box.
pub spec fn is_box(lines: [Line], box: Span) -> Bool {
  box.first <= box.last < lines.size
    and lines[box.first].role is :assumption
    and (every inside in box.first + 1..box.last + 1 {
      lines[inside].level > lines[box.first].level
    })
    and (box.last + 1 == lines.size or lines[box.last + 1].level <= lines[box.first].level)
}

// True if the box has ended before line `at`. Its last line is its conclusion, so that mustn't be
// under a further assumption.
pub spec fn is_box_completed(lines: [Line], at: Int, box: Span) -> Bool {
  is_box(lines, box)
    and box.last < at < lines.size
    and lines[box.last].depth() == lines[box.first].depth()
}

// True if the box is completed before line `at`, and none of the boxes around it has ended.
pub spec fn is_box_visible(lines: [Line], at: Int, box: Span) -> Bool {
  is_box_completed(lines, at, box)
    and every between in box.last + 1..at + 1 { lines[between].level >= lines[box.first].level }
}

// Returns the position after the line at `first`, or after its whole box if it opens one.
pub fn block_end(lines: [Line], first: Size) -> Size {
  require first < lines.size
  claim first < result <= lines.size
  claim every inside in first + 1..result { lines[inside].level > lines[first].level }
  claim if lines[first].role is :assumption {
    result == lines.size or lines[result].level <= lines[first].level
  } else {
    result == first + 1
  }

  var end: Size = first + 1
  if lines[first].role is not :assumption { return end }
  while end < lines.size and lines[end].level > lines[first].level { end += 1 }
  end
}

// The lines and completed boxes that one line may rely on, nearest first.
pub data Sight { lines: List<Size> = [], boxes: List<Span> = [] }

pub fn sight_from(lines: [Line], at: Size) -> Sight {
  require at < lines.size
  claim every earlier: Size { result.lines.has(earlier) == is_visible(lines, at, earlier) }
  claim every box: Span { result.boxes.has(box) == is_box_visible(lines, at, box) }

  var sight = Sight {}
  for earlier in reverse 0..at {
    invariant every box: Span {
      sight.boxes.has(box) == (box.first >= earlier and is_box_visible(lines, at, box))
    }

    if stays_within(lines, earlier, at, lines[earlier].depth()) { sight.lines.push(earlier) }
    if usable_box(lines, at, earlier) is some(box) { sight.boxes.push(box) }
  }

  sight
}

// True if every line after `from`, up to and including `to`, is inside at least `level` boxes.
fn stays_within(lines: [Line], from: Size, to: Size, level: Int) -> Bool {
  require from <= to < lines.size
  claim result == every between in from + 1..to + 1 { lines[between].level >= level }

  for between in from + 1..to + 1 {
    if lines[between].level < level { return false }
  }

  true
}

// Returns the box that opens at `first`, if there is one and line `at` may rely on it.
fn usable_box(lines: [Line], at: Size, first: Size) -> Span? {
  require first < at < lines.size
  claim if result is some(box) { box.first == first and is_box_visible(lines, at, box) }
  claim every box: Span {
    if box.first == first and is_box_visible(lines, at, box) { result == box }
  }

  box = try completed_box(lines, at, first)
  if stays_within(lines, box.last, at, lines[first].level) { box } else { none }
}

// Returns the box that opens at `first`, if there is one and it's completed before line `at`.
pub fn completed_box(lines: [Line], at: Size, first: Size) -> Span? {
  require first < at < lines.size
  claim if result is some(box) { box.first == first and is_box_completed(lines, at, box) }
  claim every box: Span {
    if box.first == first and is_box_completed(lines, at, box) { result == box }
  }

  opening = lines[first]
  if opening.role is not :assumption { return none }
  last = block_end(lines, first) - 1
  if last < at and lines[last].depth() == opening.depth() { Span { first, last } } else { none }
}
