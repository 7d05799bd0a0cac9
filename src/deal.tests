import ./samples { lines_of }

fn unsolved(rows: Str) -> List<Line>? {
  lines = lines_of(rows)
  Deck.new(lines).unsolved_order(lines[lines.size - 1].formula)
}

test "a step that needs another is put first, wherever it stood" {
  expect unsolved("given P ∧ Q; P; P ∨ R; Q") == lines_of("given P ∧ Q; P ∨ R; P; Q")
  expect unsolved("given P ∧ Q; Q; P; P ∨ R") == lines_of("given P ∧ Q; P ∨ R; P; Q")
}

test "an assumption that doesn't follow is enough" {
  expect unsolved("given P; | assume Q; P") == lines_of("given P; Q; P")
}

test "a deal that runs out of shuffles still isn't won" {
  original = lines_of("given P ∧ Q; P; P ∨ R")  // Half of its shuffles win.
  var rng = random.new(each(0..8))
  expect Deck.new(original).random_order(original[2].formula, edit rng, shuffles: each(0, 1, 100))
    == lines_of("given P ∧ Q; P ∨ R; P")
}

test "every order that doesn't win gets dealt" {
  original = lines_of("given P ∧ Q; P; Q; Q ∧ P")
  var rng = random.new(0), orders = Set<Text>()
  for _ in 0..40 {
    lines = Deck.new(original).random_order(original[3].formula, edit rng)
    orders.add(lines[1..].map(line => line.formula.text()).join("; "))
  }

  expect orders.keys().sorted() == ["P; Q ∧ P; Q", "Q ∧ P; P; Q", "Q ∧ P; Q; P", "Q; Q ∧ P; P"]
}

fn closest(rows: Str) -> List<Line> {
  lines = lines_of(rows)
  Deck.new(lines).closest_order(lines[lines.size - 1].formula)
}

test "a proof that needs a box is dealt as it's written" {
  expect closest("given P; | assume Q; | P; Q → P") == lines_of("given P; Q; P; Q → P")
}

test "a proof that needs no box has the first line raised that then doesn't follow" {
  expect closest("given P ∧ Q; P; Q; Q ∧ P") == lines_of("given P ∧ Q; P; Q ∧ P; Q")
  expect closest("given P ∧ Q; P; P ∨ R; Q; Q ∨ R") == lines_of("given P ∧ Q; P ∨ R; P; Q; Q ∨ R")
}

test "a proof whose box does no work isn't dealt won" {
  expect closest("given P ∧ Q; | assume Q; P; P ∨ R") == lines_of("given P ∧ Q; Q; P ∨ R; P")
}

test "a line is raised further if swapping any two neighbors still wins" {
  expect closest("given P ∧ Q; P; Q; P ∨ R") == lines_of("given P ∧ Q; P ∨ R; P; Q")
  expect closest("given P ∧ Q; Q; P; P; P ∨ R") == lines_of("given P ∧ Q; Q; P ∨ R; P; P")
}

// Returns every order of the numbers below `count`.
fn all_orders(count: Size) -> List<List<Int>> {
  if count == 0 { return [[]] }
  all_orders(count - 1)
    .flat_map(order => List.filled_by(count, at => order[..at] + [count - 1] + order[at..]))
}

fn pairs_out_of_order(order: [Int]) -> Int {
  var pairs = 0
  for at, number in order { pairs += order[..at].count(above => above > number) }
  pairs
}

// Returns a premise and five steps that follow with no box, often with repeats and spare lines.
fn any_flat_proof(edit rng: random.Rng) -> List<Line> {
  steps = lines_of("P; Q; P ∨ Q; P ∨ R; Q ∧ P; P ∧ Q; (P ∨ Q) ∧ P")
  var lines = lines_of("given P ∧ Q")
  while lines.size < 6 {
    step = steps[rng.below(steps.size)]
    if is_complete(lines + [step], step.formula) { lines.push(step) }
  }

  lines
}

test "of all the orders that don't win, none has fewer pairs out of order than the closest" {
  var rng = random.new(0), distances = Set<Int>()
  for _ in 0..300 {
    original = any_flat_proof(edit rng)
    goal = original[5].formula
    unwon = all_orders(5)
      .map(order => (pairs_out_of_order(order), original[..1] + order.map(at => original[at + 1])))
      .filter(((_, lines)) => not is_complete(lines, goal))

    // A sheet is refused if every order wins.
    expect unwon.is_empty() == (Deck.new(original).unsolved_order(goal) is none)
    fewest = unwon.map(((pairs, _)) => pairs).min() else continue
    expect unwon.has((fewest, Deck.new(original).closest_order(goal)))
    distances.add(fewest)
  }

  expect distances == Set.of([1, 2, 3, 4])
}
