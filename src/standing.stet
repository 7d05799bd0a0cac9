// How far each line of an unfinished proof can be trusted. Anything follows from ⊥, so without this
// one unproved ⊥ would make most of a fresh deal look right.
import ./checker { Reason }
import ./scope { Line, Sight }

pub type Standing =
  | premise
  | assumption
  | proved(Reason)
  | waiting(Reason, Size)  // It follows, but from this line, which isn't proved yet.
  | no_rule

pub fn Standing.is_settled(self) -> Bool { self is :premise | :assumption | :proved(_) }

pub fn Standing.reason(self) -> Reason? {
  match self {
    :proved(reason) | :waiting(reason, _) => reason
    :premise | :assumption | :no_rule => none
  }
}

pub fn of_lines(lines: [Line]) -> List<Standing> {
  var standings = List<Standing>()
  for at, line in lines {
    standings.push(match line.role {
      :premise => :premise
      :assumption => :assumption
      :step => of_step(lines, at, standings)
    })
  }

  standings
}

fn of_step(lines: [Line], at: Size, earlier: [Standing]) -> Standing {
  require at < lines.size
  claim (result is :no_rule) == not checker.follows(lines, at)
  claim if result.reason() is some(shown) { checker.is_in_scope(lines, at, shown.citation) }

  sight = scope.sight_from(lines, at)
  settled = Sight {
    lines: sight.lines.filter(line => earlier[line].is_settled()),
    boxes: sight.boxes.filter(box => earlier[box.last].is_settled()),
  }

  if checker.search(lines, settled, lines[at].formula) is some(reason) { return :proved(reason) }

  reason = checker.find_reason(lines, at) else return :no_rule
  needed = reason.citation.lines() + reason.citation.boxes().map(box => box.last)
  gap = needed.find_where(line => not earlier[line].is_settled())
    else panic("the search of settled lines would have found this reason")
  :waiting(reason, Size(needed[gap]))
}
