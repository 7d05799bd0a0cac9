// The proof that nobody can win with a goal that doesn't follow, or see such a line ticked. It
// judges by truth tables, so it would be refused if a rule were unsound, or if a line could see
// into a box that has ended.
import ./checker { follows, is_in_scope, is_valid, rule_for, Citation }
import ./formula { Formula }
import ./scope { Line, Span, is_box_visible, is_visible }
import ./standing { Standing, deserves, is_settled_at }

// The formula's truth value, when just the letters in `truths` are true.
pub spec fn holds(formula: Formula, truths: [Text]) -> Bool {
  match formula {
    :letter(name) => truths.has(name)
    :contradiction => false
    :negation(inner) => not holds(inner, truths)
    :both(left, right) => holds(left, truths) and holds(right, truths)
    :either(left, right) => holds(left, truths) or holds(right, truths)
    :implies(left, right) => not holds(left, truths) or holds(right, truths)
  }
}

pub spec fn premises_hold(lines: [Line], truths: [Text]) -> Bool {
  every line in lines {
    if line.role is :premise { holds(line.formula, truths) }
  }
}

pub proof fn a_proved_goal_is_true(lines: [Line], goal: Formula, truths: [Text]) {
  require premises_hold(lines, truths)
  claim if checker.is_complete(lines, goal) { holds(goal, truths) }

  if is_valid(lines, goal) { lines_are_true(lines, lines.size, truths) }
}

// This holds however wrong the rest of the proof is.
pub proof fn a_ticked_line_is_true(lines: [Line], at: Size, truths: [Text]) {
  require at < lines.size, premises_hold(lines, truths), assumptions_hold(lines, at, truths)
  claim if standing.of_lines(lines) returns standings {
    if standings[at] is :proved(_) { holds(lines[at].formula, truths) }
  }

  if standing.of_lines(lines) returns standings {
    settled_lines_are_true(lines, standings, at + 1, truths)
  }
}

// True if every assumption whose box contains line `at` is true.
spec fn assumptions_hold(lines: [Line], at: Int, truths: [Text]) -> Bool {
  every opening in 0..lines.size {
    if lines[opening].role is :assumption and (opening == at or is_visible(lines, at, opening)) {
      holds(lines[opening].formula, truths)
    }
  }
}

// True if line `at` is true whenever the assumptions over it are.
spec fn is_true(lines: [Line], at: Int, truths: [Text]) -> Bool {
  0 <= at < lines.size
    and if assumptions_hold(lines, at, truths) { holds(lines[at].formula, truths) }
}

spec fn cites_truths(lines: [Line], citation: Citation, truths: [Text]) -> Bool {
  match citation {
    :line(only) => is_true(lines, only, truths)
    :pair(first, second) => is_true(lines, first, truths) and is_true(lines, second, truths)
    :box(box) => is_true(lines, box.last, truths)
    :cases(choice, first, second) => is_true(lines, choice, truths)
      and is_true(lines, first.last, truths)
      and is_true(lines, second.last, truths)
  }
}

spec fn is_true_up_to(lines: [Line], count: Int, truths: [Text]) -> Bool {
  every at in 0..lines.size {
    if at < count { is_true(lines, at, truths) }
  }
}

proof fn lines_are_true(lines: [Line], count: Int, truths: [Text]) {
  require 0 <= count <= lines.size, premises_hold(lines, truths)
  require every at in 0..lines.size {
    if lines[at].role is :step { follows(lines, at) }
  }

  claim is_true_up_to(lines, count, truths)

  if count > 0 {
    at = count - 1
    lines_are_true(lines, at, truths)
    if lines[at].role is :step and assumptions_hold(lines, at, truths) {
      prove every citation: Citation {
        if is_in_scope(lines, at, citation)
            and rule_for(lines, citation, lines[at].formula) is not none {
          holds(lines[at].formula, truths)
        }
      } by {
        step_is_true(lines, at, citation, truths)
      }
    }
  }
}

proof fn settled_lines_are_true(lines: [Line], standings: [Standing], count: Int, truths: [Text]) {
  require 0 <= count <= lines.size, standings.size == lines.size, premises_hold(lines, truths)
  require every at in 0..lines.size { deserves(lines, at, standings[..at], standings[at]) }
  claim every at in 0..count {
    if is_settled_at(standings, at) { is_true(lines, at, truths) }
  }

  if count > 0 {
    at = count - 1
    settled_lines_are_true(lines, standings, at, truths)
    if standings[at] is :proved(reason) and assumptions_hold(lines, at, truths) {
      step_is_true(lines, at, reason.citation, truths)
    }
  }
}

proof fn step_is_true(lines: [Line], at: Int, citation: Citation, truths: [Text]) {
  require cites_truths(lines, citation, truths), assumptions_hold(lines, at, truths)
  require is_in_scope(lines, at, citation)
  claim if rule_for(lines, citation, lines[at].formula) is not none {
    holds(lines[at].formula, truths)
  }

  // All that's cited is true, and each rule leads from truths to a truth.
  match citation {
    :line(only) => cited_line_is_true(lines, at, only, truths)
    :pair(first, second) => {
      cited_line_is_true(lines, at, first, truths)
      cited_line_is_true(lines, at, second, truths)
    }
    :box(box) => cited_box_is_true(lines, at, box, truths)
    :cases(choice, first, second) => {
      cited_line_is_true(lines, at, choice, truths)
      cited_box_is_true(lines, at, first, truths)
      cited_box_is_true(lines, at, second, truths)
    }
  }
}

// A visible line is under no assumption that line `at` isn't under too.
proof fn cited_line_is_true(lines: [Line], at: Int, cited: Int, truths: [Text]) {
  require is_true(lines, cited, truths), assumptions_hold(lines, at, truths)
  require is_visible(lines, at, cited)
  claim holds(lines[cited].formula, truths)
}

// A visible box's last line is under just one further assumption, which is the box's own.
proof fn cited_box_is_true(lines: [Line], at: Int, box: Span, truths: [Text]) {
  require is_true(lines, box.last, truths), assumptions_hold(lines, at, truths)
  require is_box_visible(lines, at, box)
  claim if holds(lines[box.first].formula, truths) { holds(lines[box.last].formula, truths) }
}
