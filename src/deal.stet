// Lays out a proof's statements for the player: below the premises, with no boxes, and not yet won.
import random
import ./checker { is_complete, is_valid }
import ./formula { Formula }
import ./moves { cards }
import ./scope { Line }

pub type Order = shuffled | written

// A proof's statements in their written order, with the boxes taken away. A deal rearranges those
// from `first_step` on.
pub type Deck { lines: List<Line>, first_step: Size }
  claim every line in @lines { line.depth() == 0 }

pub fn Deck.new(original: [Line]) -> Deck {
  claim cards(result.lines) == cards(original)

  lines = original.map(line => Line {
    formula: line.formula,
    role: if line.role is :premise { :premise } else { :step },
    level: 0,
  })

  Deck { lines, first_step: scope.first_step(original) }
}

// Shuffles until an order doesn't win. Luck alone can't promise that, so after `shuffles` tries it
// settles for a fixed order.
pub fn Deck.random_order(
  self,
  goal: Formula,
  edit rng: random.Rng,
  shuffles: Size = 100,
) -> List<Line> {
  claim is_deal_of(result, @lines) and not is_valid(result, goal)

  for _ in 0..shuffles {
    lines = shuffled_from(@lines, @first_step, edit rng)
    if not is_complete(lines, goal) { return lines }
  }

  @unsolved_order(goal) else panic("no accepted puzzle is won in every order")
}

// Keeps as close to the written order as it can. A proof that needs no box would win in that order,
// so one of its lines is then raised, by as few places as will do. Moving several is never closer,
// since it only takes one line that comes before what it needs. That's why it doesn't swap two
// lines: raising one leaves all the others in their order.
pub fn Deck.closest_order(self, goal: Formula) -> List<Line> {
  claim is_deal_of(result, @lines) and not is_valid(result, goal)
  claim is_valid(@lines, goal) or result == @lines

  if not is_complete(@lines, goal) { return @lines }
  for places in 1..@lines.size {
    for at in @first_step + places..@lines.size {
      lines = raised(@lines, at, at - places)
      if not is_complete(lines, goal) { return lines }
    }
  }

  panic("no accepted puzzle is won in every order")
}

// Returns an order that doesn't win, if there is one. A step that comes first sees only the
// premises, so if each of them follows even there, every order wins. Any such order will do,
// however far from the written one, so a swap is enough to put each step first.
pub fn Deck.unsolved_order(self, goal: Formula) -> List<Line>? {
  claim if result is some(lines) { is_deal_of(lines, @lines) and not is_valid(lines, goal) }

  for at in @first_step..@lines.size {
    var lines = copy @lines
    lines.swap(@first_step, at)
    if not is_complete(lines, goal) { return lines }
  }

  none
}

pub spec fn is_deal_of(lines: [Line], original: [Line]) -> Bool {
  is_permutation(cards(lines), cards(original)) and every line in lines { line.depth() == 0 }
}

fn raised(lines: [Line], from: Size, to: Size) -> List<Line> {
  require to <= from < lines.size
  claim is_permutation(result, lines) and is_permutation(cards(result), cards(lines))

  lines[..to] + [lines[from]] + lines[to..from] + lines[from + 1..]
}

fn shuffled_from(lines: [Line], first: Size, edit rng: random.Rng) -> List<Line> {
  require first <= lines.size
  claim is_permutation(result, lines) and is_permutation(cards(result), cards(lines))

  var rest = copy lines[first..]
  rng.shuffle(edit rest)
  lines[..first] + rest
}
