// Says in words why a line follows, or why it doesn't.
import ./formula { Formula }
import ./misuse { Misuse }
import ./scope { Line, block_end, is_well_nested }
import ./standing { Standing }

// `is_misuse` marks a line that relies on a box's insides after its end.
pub data Explanation { text: Text, is_misuse: Bool = false }

pub fn line(lines: [Line], at: Size, standing: Standing) -> Explanation {
  proved require is_well_nested(lines)

  // A misuse that's found is never passed over, and nothing else is called one.
  claim result.is_misuse == (standing is :no_rule and misuse.find(lines, at) is not none)

  match standing {
    :premise => Explanation { text: "A premise is given. Every line can rely on it." }
    :assumption => Explanation { text: assumption(lines, at) }
    :proved(reason) => Explanation { text: "This follows by {reason}. {reason.rule.pattern}" }
    :waiting(reason, gap) => Explanation {
      text: "This follows by {reason}, but line {gap + 1} isn't proved yet. {reason.rule.pattern}",
    }
    :no_rule => no_rule_in_play(lines, at)
  }
}

fn assumption(lines: [Line], at: Size) -> Text {
  last = block_end(lines, at) - 1
  extent = "{lines[at].formula} is assumed only to the end of its box, at line {last + 1}."
  if lines[last].depth() > lines[at].depth() {
    return "{extent} That line is in an inner box, so this box concludes nothing yet."
  }

  "{extent} As a whole, the box says that it leads to {lines[last].formula}."
}

// The game can't know which lines are meant as assumptions, so any line with no rule may be one.
fn no_rule_in_play(lines: [Line], at: Size) -> Explanation {
  proved require is_well_nested(lines)

  found = misuse.find(lines, at)
  why = why_no_rule(lines, at, found, position => position + 1)

  // The advice for a letter already says that it may be an assumption.
  if found is none and lines[at].formula is :letter(_) { return Explanation { text: why } }
  Explanation {
    text: why + " If it's meant as an assumption, press a.",
    is_misuse: found is not none,
  }
}

// A sheet's author is told of no key, and knows each line by the number that `number_of` gives it.
pub fn no_rule_in_sheet(lines: [Line], at: Size, number_of: fn(Size) -> Int) -> Text {
  proved require is_well_nested(lines)

  why_no_rule(lines, at, misuse.find(lines, at), number_of)
}

fn why_no_rule(lines: [Line], at: Size, found: Misuse?, number_of: fn(Size) -> Int) -> Text {
  if found is some(misuse) { return describe(lines, misuse, number_of) }
  "No single rule gives this from what it can see. {advice(lines[at].formula)}"
}

fn describe(lines: [Line], misuse: Misuse, number_of: fn(Size) -> Int) -> Text {
  Misuse { reason, hidden, ended } = misuse
  cited = hidden.numbered(number_of)
  place = match hidden {
    :line(at) if at == ended.first => "line {cited} is"
    :line(_) => "line {cited} is under"
    :box(_) => "box {cited} is under"
  }

  "{reason.numbered(number_of)} would give this, but {place} the assumption "
    + "{lines[ended.first].formula}, whose box ended at line {number_of(ended.last)}."
}

// Names the rule that builds a statement of this shape. It may come from an elim rule instead.
fn advice(wanted: Formula) -> Text {
  match wanted {
    :letter(_) => "It may come out of a longer statement, or be an assumption."
    :contradiction => "One way to get it is from a statement and its denial."
    :negation(inner) => "One way to get it is from a box that assumes {inner} and ends with ⊥."
    :both(left, right) => "One way to get it is from both {left} and {right}."
    :either(left, right) => "One way to get it is from either {left} or {right}."
    :implies(left, right) =>
      "One way to get it is from a box that assumes {left} and ends with {right}."
  }
}
