// Finds the misuse that this game is about: relying on a box's insides after its end.
import ./checker { Citation, Reason, Reference, follows, rule_for }
import ./scope {
  Line, Sight, Span, is_box, is_box_completed, is_box_visible, is_visible, is_well_nested,
}

// `reason` would give the line, but it cites `hidden`, which is in the box `ended`.
pub data Misuse { reason: Reason, hidden: Reference, ended: Span }

// True if all that's cited is an earlier line or a completed box, whether or not it's in sight.
spec fn is_earlier(lines: [Line], at: Int, citation: Citation) -> Bool {
  match citation {
    :line(only) => only < at
    :pair(first, second) => first < at and second < at
    :box(box) => is_box_completed(lines, at, box)
    :cases(choice, first, second) =>
      choice < at and is_box_completed(lines, at, first) and is_box_completed(lines, at, second)
  }
}

spec fn would_give(lines: [Line], at: Int, citation: Citation) -> Bool {
  is_earlier(lines, at, citation) and rule_for(lines, citation, lines[at].formula) is not none
}

spec fn is_hidden(lines: [Line], at: Int, cited: Reference) -> Bool {
  match cited {
    :line(line) => not is_visible(lines, at, line)
    :box(box) => not is_box_visible(lines, at, box)
  }
}

spec fn cites_hidden_box(lines: [Line], at: Int, citation: Citation) -> Bool {
  match citation {
    :line(_) | :pair(_, _) => false
    :box(box) => not is_box_visible(lines, at, box)
    :cases(_, first, second) =>
      not is_box_visible(lines, at, first) or not is_box_visible(lines, at, second)
  }
}

// True if `inner` is in the box `outer`, with no other box between them.
spec fn is_directly_in(lines: [Line], inner: Reference, outer: Span) -> Bool {
  is_box(lines, outer) and match inner {
    :line(at) => outer.first <= at <= outer.last and lines[at].depth() == lines[outer.first].depth()
    :box(box) => outer.first < box.first <= box.last <= outer.last
      and lines[box.first].level == lines[outer.first].depth()
  }
}

// Searches again as if no box had ended, to find the reason that the player may have had in mind.
pub fn find(lines: [Line], at: Size) -> Misuse? {
  require at < lines.size
  proved require is_well_nested(lines)

  // A line that fails only because of what it can't see is always told so.
  claim every citation: Citation {
    if would_give(lines, at, citation) and not follows(lines, at) { result is not none }
  }

  // What it's told is true.
  claim if result is some(Misuse { reason, hidden, ended }) {
    is_earlier(lines, at, reason.citation)
      and rule_for(lines, reason.citation, lines[at].formula) == reason.rule
      and reason.citation.references().has(hidden)
      and is_hidden(lines, at, hidden)
      and is_directly_in(lines, hidden, ended)
      and ended.last < at
  }

  // If a hidden box would give the line, the reason that's named cites one.
  claim every citation: Citation {
    if would_give(lines, at, citation) and cites_hidden_box(lines, at, citation) {
      result is some(misuse) and cites_hidden_box(lines, at, misuse.reason.citation)
    }
  }

  sight = scope.sight_from(lines, at)
  careless = careless_sight(lines, at)
  wanted = lines[at].formula

  // A hidden box comes first. Its last line often fits too, but naming that would blame the box
  // itself, which ends where it should.
  from_hidden_box = checker.first_fit(careless, citation => {
    if citation.boxes().all(box => sight.boxes.has(box)) { return none }
    rule_for(lines, citation, wanted)
  })

  reason = try (from_hidden_box else checker.search(lines, careless, wanted))
  hidden = try reason.citation.references().first_where(cited => not cited.is_in(sight))
  Misuse { reason, hidden, ended: box_around(lines, hidden) }
}

// Returns every earlier line and completed box: those in sight, and then the nearest hidden ones.
fn careless_sight(lines: [Line], at: Size) -> Sight {
  require at < lines.size
  claim every earlier: Size { result.lines.has(earlier) == (earlier < at) }
  claim every box: Span { result.boxes.has(box) == is_box_completed(lines, at, box) }

  var sight = scope.sight_from(lines, at)
  for earlier in reverse 0..at {
    sight.lines.push_unique(earlier)
    if scope.completed_box(lines, at, earlier) is some(box) { sight.boxes.push_unique(box) }
  }

  sight
}

// Returns the innermost box that a line is in, or the box directly around a box.
fn box_around(lines: [Line], inner: Reference) -> Span {
  (from, depth) = match inner {
    :line(at) => (at, lines[at].depth())
    :box(box) => (box.first, Int(lines[box.first].level))
  }

  first = lines[..from + 1].find_last_where(line => line.level < depth)
    else panic("only what's in a box can be out of sight")
  Span { first, last: scope.block_end(lines, first) - 1 }
}
