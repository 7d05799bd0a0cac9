// The inference rules. Each function names the rule that gives `wanted` from one kind of evidence,
// if there is one. Whether a line can see that evidence is decided elsewhere.
import ./formula { Formula }

pub table Rule       | label: Str      | pattern: Str {
  and_intro          | "∧ intro"       | "From A and B, get A ∧ B."
  and_elim           | "∧ elim"        | "From A ∧ B, get A, or get B."
  or_intro           | "∨ intro"       | "From A, get A ∨ B, or get B ∨ A."
  or_elim            | "∨ elim"        | "From A ∨ B and boxes [A … C] and [B … C], get C."
  if_intro           | "→ intro"       | "From a box [A … B], get A → B."
  if_elim            | "→ elim"        | "From A → B and A, get B."
  not_intro          | "¬ intro"       | "From a box [A … ⊥], get ¬A."
  not_elim           | "¬ elim"        | "From ¬A and A, get ⊥."
  contradiction_elim | "⊥ elim"        | "From ⊥, get anything."
  double_not_elim    | "¬¬ elim"       | "From ¬¬A, get A."
  by_contradiction   | "contradiction" | "From a box [¬A … ⊥], get A."
  repeat             | "repeat"        | "From A, get A."
}

// All that a completed box tells the lines after it.
pub data Subproof { assumed: Formula, concluded: Formula }

pub fn from_line(known: Formula, wanted: Formula) -> Rule? {
  if known == wanted { return :repeat }
  if known is :both(left, right) and (left == wanted or right == wanted) { return :and_elim }
  if wanted is :either(left, right) and (left == known or right == known) { return :or_intro }
  if known is :negation(:negation(inner)) and inner == wanted { return :double_not_elim }
  if known is :contradiction { return :contradiction_elim }
  none
}

pub fn from_pair(first: Formula, second: Formula, wanted: Formula) -> Rule? {
  if wanted is :both(left, right) and left == first and right == second { return :and_intro }
  if first is :implies(left, right) and left == second and right == wanted { return :if_elim }
  if first is :negation(inner) and inner == second and wanted is :contradiction { return :not_elim }
  none
}

pub fn from_box(box: Subproof, wanted: Formula) -> Rule? {
  if wanted is :implies(left, right) and left == box.assumed and right == box.concluded {
    return :if_intro
  }

  if box.concluded is not :contradiction { return none }
  if wanted is :negation(inner) and inner == box.assumed { return :not_intro }
  if box.assumed is :negation(inner) and inner == wanted { return :by_contradiction }
  none
}

pub fn from_cases(choice: Formula, first: Subproof, second: Subproof, wanted: Formula) -> Rule? {
  :either(left, right) = choice else return none
  if first.assumed != left or second.assumed != right { return none }
  if first.concluded == wanted and second.concluded == wanted { :or_elim } else { none }
}
