// Looks for the single rule that justifies each line, and decides whether a proof is complete.
import ./formula { Formula }
import ./rules { Rule, Subproof }
import ./scope { Line, Sight, Span, is_box_visible, is_visible }

// What a step relies on.
pub type Citation = line(Size) | pair(Size, Size) | box(Span) | cases(Size, Span, Span)

pub data Reason { rule: Rule, citation: Citation }

pub fn Citation.lines(self) -> List<Size> {
  match self {
    :line(at) | :cases(at, _, _) => [at]
    :pair(first, second) => [first, second]
    :box(_) => []
  }
}

pub fn Citation.boxes(self) -> List<Span> {
  match self {
    :line(_) | :pair(_, _) => []
    :box(box) => [box]
    :cases(_, first, second) => [first, second]
  }
}

// One of the things that a step relies on.
pub type Reference = line(Size) | box(Span)

pub fn Citation.references(self) -> List<Reference> {
  match self {
    :line(only) => [:line(only)]
    :pair(first, second) => [:line(first), :line(second)]
    :box(box) => [:box(box)]
    :cases(choice, first, second) => [:line(choice), :box(first), :box(second)]
  }
}

pub fn Reference.is_in(self, sight: Sight) -> Bool {
  match self {
    :line(at) => sight.lines.has(at)
    :box(box) => sight.boxes.has(box)
  }
}

// `number_of` gives the number that the reader knows a line by, from its position.
pub fn Reference.numbered(self, number_of: fn(Size) -> Int) -> Text {
  match self {
    :line(at) => "{number_of(at)}"
    :box(box) => "{number_of(box.first)}–{number_of(box.last)}"
  }
}

pub fn Reason.numbered(self, number_of: fn(Size) -> Int) -> Text {
  "{@rule.label} {@citation.references().map(cited => cited.numbered(number_of)).join(", ")}"
}

// People number lines from 1.
pub Reason is Shown {
  fn text(self) -> Text { @numbered(at => at + 1) }
}

// True if line `at` may rely on all that's cited.
pub spec fn is_in_scope(lines: [Line], at: Int, citation: Citation) -> Bool {
  match citation {
    :line(only) => is_visible(lines, at, only)
    :pair(first, second) => is_visible(lines, at, first) and is_visible(lines, at, second)
    :box(box) => is_box_visible(lines, at, box)
    :cases(choice, first, second) => is_visible(lines, at, choice)
      and is_box_visible(lines, at, first)
      and is_box_visible(lines, at, second)
  }
}

pub spec fn follows(lines: [Line], at: Int) -> Bool {
  any citation: Citation {
    is_in_scope(lines, at, citation) and rule_for(lines, citation, lines[at].formula) is not none
  }
}

// Returns the rule that gives `wanted` from what's cited, if there is one.
pub fn rule_for(lines: [Line], citation: Citation, wanted: Formula) -> Rule? {
  match citation {
    :line(only) => rules.from_line(lines[only].formula, wanted)
    :pair(first, second) => rules.from_pair(lines[first].formula, lines[second].formula, wanted)
    :box(box) => rules.from_box(subproof(lines, box), wanted)
    :cases(choice, first, second) => {
      rules.from_cases(
        lines[choice].formula,
        subproof(lines, first),
        subproof(lines, second),
        wanted,
      )
    }
  }
}

fn subproof(lines: [Line], box: Span) -> Subproof {
  Subproof { assumed: lines[box.first].formula, concluded: lines[box.last].formula }
}

spec fn is_in_sight(sight: Sight, citation: Citation) -> Bool {
  match citation {
    :line(only) => sight.lines.has(only)
    :pair(first, second) => sight.lines.has(first) and sight.lines.has(second)
    :box(box) => sight.boxes.has(box)
    :cases(choice, first, second) =>
      sight.lines.has(choice) and sight.boxes.has(first) and sight.boxes.has(second)
  }
}

// Returns a reason for `wanted` that cites only what's in `sight`.
pub fn search(lines: [Line], sight: Sight, wanted: Formula) -> Reason? {
  claim if result is some(reason) {
    is_in_sight(sight, reason.citation) and rule_for(lines, reason.citation, wanted) == reason.rule
  }

  claim if result is none {
    every citation: Citation {
      if is_in_sight(sight, citation) { rule_for(lines, citation, wanted) is none }
    }
  }

  first_fit(sight, citation => rule_for(lines, citation, wanted))
}

// Tries all that can be cited from `sight`, lines before boxes and then the fewest first, until
// `rule_from` gives a rule.
pub fn first_fit(sight: Sight, rule_from: fn(Citation) -> Rule?) -> Reason? {
  claim if result is some(reason) {
    is_in_sight(sight, reason.citation) and rule_from(reason.citation) == reason.rule
  }

  claim if result is none {
    every citation: Citation {
      if is_in_sight(sight, citation) { rule_from(citation) is none }
    }
  }

  for line in sight.lines {
    if attempt(:line(line), rule_from) is some(reason) { return reason }
  }

  for done, first in sight.lines {
    invariant every a in sight.lines[..done] {
      every b in sight.lines { rule_from(:pair(a, b)) is none }
    }

    for second in sight.lines {
      if attempt(:pair(first, second), rule_from) is some(reason) { return reason }
    }
  }

  for box in sight.boxes {
    if attempt(:box(box), rule_from) is some(reason) { return reason }
  }

  for done, choice in sight.lines {
    invariant every line in sight.lines[..done] {
      every a in sight.boxes {
        every b in sight.boxes { rule_from(:cases(line, a, b)) is none }
      }
    }

    for tried, first in sight.boxes {
      invariant every a in sight.boxes[..tried] {
        every b in sight.boxes { rule_from(:cases(choice, a, b)) is none }
      }

      for second in sight.boxes {
        if attempt(:cases(choice, first, second), rule_from) is some(reason) { return reason }
      }
    }
  }

  none
}

fn attempt(citation: Citation, rule_from: fn(Citation) -> Rule?) -> Reason? {
  Reason { rule: try rule_from(citation), citation }
}

pub fn find_reason(lines: [Line], at: Size) -> Reason? {
  require at < lines.size
  claim (result is not none) == follows(lines, at)
  claim if result is some(reason) {
    is_in_scope(lines, at, reason.citation)
      and rule_for(lines, reason.citation, lines[at].formula) == reason.rule
  }

  search(lines, scope.sight_from(lines, at), lines[at].formula)
}

fn is_justified(lines: [Line], at: Size) -> Bool {
  require at < lines.size

  lines[at].role is not :step or find_reason(lines, at) is not none
}

fn has_goal_outside(lines: [Line], goal: Formula) -> Bool {
  lines.any(line => line.formula == goal and line.depth() == 0)
}

// The spec's condition for a win.
pub spec fn is_valid(lines: [Line], goal: Formula) -> Bool {
  (every at in 0..lines.size {
    if lines[at].role is :step { follows(lines, at) }
  })
    and any line in lines {
      line.formula == goal and line.level == 0 and line.role is not :assumption
    }
}

pub fn is_complete(lines: [Line], goal: Formula) -> Bool {
  claim result == is_valid(lines, goal)

  for at in 0..lines.size {
    if not is_justified(lines, at) { return false }
  }

  has_goal_outside(lines, goal)
}
