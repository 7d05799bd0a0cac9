// Finds the mistake that this game is about: relying on a box's insides after its end.
import ./checker { Reason, Reference }
import ./scope { Line, Span, block_end }

// `reason` would give the line, but it cites `hidden`, which is in the box `ended`.
pub data Misuse { reason: Reason, hidden: Reference, ended: Span }

// Searches again as if no box had ended, to find the reason that the player may have had in mind.
pub fn find(lines: [Line], at: Size) -> Misuse? {
  require at < lines.size

  sight = scope.sight_from(lines, at)
  var careless = copy sight
  for earlier in reverse 0..at { careless.lines.push_unique(earlier) }

  reason = try checker.search(lines, careless, lines[at].formula)
  hidden = try reason.citation.references().first_where(cited => not cited.is_in(sight))
  Misuse { reason, hidden, ended: box_around(lines, hidden) }
}

// Returns the innermost box that a line is in, or the box directly around a box.
fn box_around(lines: [Line], inner: Reference) -> Span {
  (from, depth) = match inner {
    :line(at) => (at, lines[at].depth())
    :box(box) => (box.first, Int(lines[box.first].level))
  }

  first = lines[..from + 1].find_last_where(line => line.level < depth)
    else panic("only what's in a box can be out of sight")
  Span { first, last: block_end(lines, first) - 1 }
}
