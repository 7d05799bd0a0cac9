// How far each line of an unfinished proof can be trusted. Anything follows from ⊥, so without this
// one unproved ⊥ would make most of a fresh deal look right.
import ./checker { Citation, Reason, follows, is_in_scope, rule_for }
import ./scope { Line, Sight }

pub type Standing =
  | premise
  | assumption
  | proved(Reason)
  | waiting(Reason, Size)  // It follows, but from this line, which isn't proved yet.
  | no_rule

pub fn Standing.is_settled(self) -> Bool { self is :premise | :assumption | :proved(_) }

pub fn Standing.reason(self) -> Reason? {
  match self {
    :proved(reason) | :waiting(reason, _) => reason
    :premise | :assumption | :no_rule => none
  }
}

pub spec fn is_settled_at(standings: [Standing], at: Int) -> Bool {
  0 <= at < standings.size and standings[at] is :premise | :assumption | :proved(_)
}

// True if all that's cited is settled. A box is as good as its last line.
spec fn rests_on_settled(standings: [Standing], citation: Citation) -> Bool {
  match citation {
    :line(only) => is_settled_at(standings, only)
    :pair(first, second) => is_settled_at(standings, first) and is_settled_at(standings, second)
    :box(box) => is_settled_at(standings, box.last)
    :cases(choice, first, second) => is_settled_at(standings, choice)
      and is_settled_at(standings, first.last)
      and is_settled_at(standings, second.last)
  }
}

spec fn needs(citation: Citation, line: Int) -> Bool {
  match citation {
    :line(only) => line == only
    :pair(first, second) => line == first or line == second
    :box(box) => line == box.last
    :cases(choice, first, second) => line == choice or line == first.last or line == second.last
  }
}

spec fn justifies(lines: [Line], at: Int, reason: Reason) -> Bool {
  is_in_scope(lines, at, reason.citation)
    and rule_for(lines, reason.citation, lines[at].formula) == reason.rule
}

// True if line `at` deserves this standing, given those of the lines above it.
pub spec fn deserves(lines: [Line], at: Int, earlier: [Standing], standing: Standing) -> Bool {
  match standing {
    :premise => lines[at].role is :premise
    :assumption => lines[at].role is :assumption
    :proved(reason) => lines[at].role is :step
      and justifies(lines, at, reason)
      and rests_on_settled(earlier, reason.citation)
    :waiting(reason, gap) => lines[at].role is :step
      and justifies(lines, at, reason)
      and needs(reason.citation, gap)
      and not is_settled_at(earlier, gap)
      and every other: Citation {
        if is_in_scope(lines, at, other) and rests_on_settled(earlier, other) {
          rule_for(lines, other, lines[at].formula) is none
        }
      }
    :no_rule => lines[at].role is :step and not follows(lines, at)
  }
}

pub fn of_lines(lines: [Line]) -> List<Standing> {
  claim result.size == lines.size
  claim every at in 0..lines.size { deserves(lines, at, result[..at], result[at]) }

  var standings = List<Standing>()
  for at, line in lines {
    standings.push(match line.role {
      :premise => :premise
      :assumption => :assumption
      :step => of_step(lines, at, standings)
    })
  }

  standings
}

fn of_step(lines: [Line], at: Size, earlier: [Standing]) -> Standing {
  require at < lines.size, earlier.size == at
  proved require lines[at].role is :step
  claim deserves(lines, at, earlier, result)

  sight = scope.sight_from(lines, at)
  settled = Sight {
    lines: sight.lines.filter(line => earlier[line].is_settled()),
    boxes: sight.boxes.filter(box => earlier[box.last].is_settled()),
  }

  if checker.search(lines, settled, lines[at].formula) is some(reason) { return :proved(reason) }

  reason = checker.find_reason(lines, at) else return :no_rule
  needed = reason.citation.lines() + reason.citation.boxes().map(box => box.last)
  gap = needed.find_where(line => not earlier[line].is_settled())
    else panic("the search of settled lines would have found this reason")
  :waiting(reason, Size(needed[gap]))
}
