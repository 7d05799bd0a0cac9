// The twelve rules as a textbook states them, and the proof that the game accepts no more and no
// less. This is what rules.stet is checked against, so it mustn't call that module's functions.
import ./checker { Citation, is_in_scope, rule_for }
import ./formula { Formula }
import ./rules { Rule }
import ./scope { Line, Span }

// True if this rule gives `wanted` from what's cited.
spec fn gives(lines: [Line], rule: Rule, citation: Citation, wanted: Formula) -> Bool {
  match rule {
    :and_intro =>
      citation is :pair(i, j) and wanted is :both(a, b) and says(lines, i, a) and says(lines, j, b)
    :and_elim =>
      citation is :line(i) and lines[i].formula is :both(a, b) and (wanted == a or wanted == b)
    :or_intro =>
      citation is :line(i) and wanted is :either(a, b) and (says(lines, i, a) or says(lines, i, b))
    :or_elim => citation is :cases(i, left, right)
      and lines[i].formula is :either(a, b)
      and leads(lines, left, a, wanted)
      and leads(lines, right, b, wanted)
    :if_intro => citation is :box(box) and wanted is :implies(a, b) and leads(lines, box, a, b)
    :if_elim => citation is :pair(i, j)
      and lines[i].formula is :implies(a, b)
      and says(lines, j, a)
      and wanted == b
    :not_intro =>
      citation is :box(box) and wanted is :negation(a) and leads(lines, box, a, :contradiction)
    :not_elim => citation is :pair(i, j)
      and lines[i].formula is :negation(a)
      and says(lines, j, a)
      and wanted is :contradiction
    :contradiction_elim => citation is :line(i) and says(lines, i, :contradiction)
    :double_not_elim =>
      citation is :line(i) and lines[i].formula is :negation(:negation(a)) and wanted == a
    :by_contradiction => citation is :box(box)
      and lines[box.first].formula is :negation(a)
      and says(lines, box.last, :contradiction)
      and wanted == a
    :repeat => citation is :line(i) and says(lines, i, wanted)
  }
}

spec fn says(lines: [Line], at: Int, formula: Formula) -> Bool { lines[at].formula == formula }

spec fn leads(lines: [Line], box: Span, assumed: Formula, concluded: Formula) -> Bool {
  says(lines, box.first, assumed) and says(lines, box.last, concluded)
}

spec fn is_in_range(lines: [Line], citation: Citation) -> Bool {
  match citation {
    :line(only) => only < lines.size
    :pair(first, second) => first < lines.size and second < lines.size
    :box(box) => has_span(lines, box)
    :cases(choice, first, second) =>
      choice < lines.size and has_span(lines, first) and has_span(lines, second)
  }
}

spec fn has_span(lines: [Line], box: Span) -> Bool {
  box.first < lines.size and box.last < lines.size
}

pub proof fn no_textbook_step_is_refused(
  lines: [Line],
  rule: Rule,
  citation: Citation,
  wanted: Formula,
) {
  require is_in_range(lines, citation)
  claim if rule_for(lines, citation, wanted) is none { not gives(lines, rule, citation, wanted) }
}

// So there's no shortcut, and no step goes by the name of another rule.
pub proof fn the_rule_that_is_named_fits(lines: [Line], citation: Citation, wanted: Formula) {
  require is_in_range(lines, citation)
  claim if rule_for(lines, citation, wanted) is some(rule) { gives(lines, rule, citation, wanted) }
}

spec fn is_textbook_step(lines: [Line], at: Int) -> Bool {
  any citation: Citation {
    is_in_scope(lines, at, citation)
      and any rule: Rule { gives(lines, rule, citation, lines[at].formula) }
  }
}

pub proof fn exactly_the_textbook_proofs_win(lines: [Line], goal: Formula) {
  claim checker.is_complete(lines, goal)
    == ((every at in 0..lines.size {
      if lines[at].role is :step { is_textbook_step(lines, at) }
    })
      and any line in lines {
        line.formula == goal and line.level == 0 and line.role is not :assumption
      })
}
