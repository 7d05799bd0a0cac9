// Lays out a proof's statements for the player: below the premises, with no boxes, and not yet won.
import random
import ./checker { is_complete, is_valid }
import ./formula { Formula }
import ./moves { cards }
import ./scope { Line }

pub type Order = shuffled | written

// Shuffles until an order doesn't win. Luck alone can't promise that, so after `shuffles` tries it
// settles for a fixed order.
pub fn random_order(
  original: [Line],
  goal: Formula,
  edit rng: random.Rng,
  shuffles: Size = 100,
) -> List<Line> {
  claim is_deal_of(result, original) and not is_valid(result, goal)

  flat = flattened(original)
  for _ in 0..shuffles {
    lines = shuffled_from(flat, flat.count(line => line.role is :premise), edit rng)
    if not is_complete(lines, goal) { return lines }
  }

  unsolved_order(original, goal) else panic("no accepted puzzle is won in every order")
}

// Keeps as close to the written order as it can. A proof that needs no box would win in that order,
// so one of its lines is then raised, by as few places as will do. Moving several is never closer,
// since it only takes one line that comes before what it needs.
pub fn closest_order(original: [Line], goal: Formula) -> List<Line> {
  claim is_deal_of(result, original) and not is_valid(result, goal)
  claim is_valid(flattened(original), goal) or cards(result) == cards(original)

  flat = flattened(original)
  if not is_complete(flat, goal) { return flat }

  first_step = flat.count(line => line.role is :premise)
  for places in 1..flat.size {
    for at in first_step + places..flat.size {
      lines = raised(flat, at, at - places)
      if not is_complete(lines, goal) { return lines }
    }
  }

  panic("no accepted puzzle is won in every order")
}

// Returns an order that doesn't win, if there is one. A step that comes first sees only the
// premises, so if each of them follows even there, every order wins.
pub fn unsolved_order(original: [Line], goal: Formula) -> List<Line>? {
  claim if result is some(lines) { is_deal_of(lines, original) and not is_valid(lines, goal) }

  flat = flattened(original)
  first_step = flat.count(line => line.role is :premise)
  for at in first_step..flat.size {
    var lines = copy flat
    lines.swap(first_step, at)
    if not is_complete(lines, goal) { return lines }
  }

  none
}

pub spec fn is_deal_of(lines: [Line], original: [Line]) -> Bool {
  is_permutation(cards(lines), cards(original)) and every line in lines { line.depth() == 0 }
}

fn flattened(lines: [Line]) -> List<Line> {
  claim cards(result) == cards(lines)

  lines.map(line => Line {
    formula: line.formula,
    role: if line.role is :premise { :premise } else { :step },
    level: 0,
  })
}

fn raised(lines: [Line], from: Size, to: Size) -> List<Line> {
  require to <= from < lines.size
  claim is_permutation(result, lines) and is_permutation(cards(result), cards(lines))

  lines[..to] + [lines[from]] + lines[to..from] + lines[from + 1..]
}

fn shuffled_from(lines: [Line], first: Size, edit rng: random.Rng) -> List<Line> {
  require first <= lines.size
  claim is_permutation(result, lines) and is_permutation(cards(result), cards(lines))

  var rest = copy lines[first..]
  rng.shuffle(edit rest)
  lines[..first] + rest
}
