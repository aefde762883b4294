import ./samples { chance_of, leeway }
import ./tally { Outcome, Position }

// Shares out certainty by these weights. What they leave goes to `rest`.
fn tally_of(weights: [(Outcome, u16)], rest: Outcome) -> Tally {
  total = weights.sum(weight => Int(weight.1)) + 1
  start = Position { attacker: 0, defender: 0 }
  var tally = Tally(0, 0), left = certain
  for (outcome, weight) in weights {
    part = mass.ratio(weight, total)
    tally.add(outcome, start, part)
    left -= part
  }

  tally.add(rest, start, left)
  tally
}

test "a round number stays round" {
  chances = Chances.of(tally_of([(:attacker_victory, 63)], rest: :stalemate))
  expect chances.attacker_victory == 98.4375 and chances.stalemate == 1.5625
}

test "each chance is close, and an impossible one is zero" (
  weights: [(Outcome, u16)],
  rest: Outcome,
) {
  tally = tally_of(weights, rest)
  chances = Chances.of(tally)
  for outcome in Outcome.all {
    exact = 100.0 * F64(tally.get(outcome)) / F64(certain)
    expect (F64(chance_of(chances, outcome).units) / 1e6 - exact).abs() < 0.0000025
    if tally.get(outcome) == 0 { expect chance_of(chances, outcome) == 0 }
  }
}

test "equal masses show equal chances" (victory: u16, stalemate: u16) {
  weights = [
    (Outcome.attacker_victory, victory),
    (Outcome.defender_victory, victory),
    (Outcome.stalemate, stalemate),
  ]
  chances = Chances.of(tally_of(weights, rest: :both_destroyed))
  expect chances.attacker_victory == chances.defender_victory
}

test "shortened chances stay close, and change sides with the armies" (
  weights: [(Outcome, u16)],
  rest: Outcome,
  places: Places,
) {
  chances = Chances.of(tally_of(weights, rest))
  short = chances.shortened(places)
  unit = 10.pow(6 - places)
  for outcome in Outcome.all {
    (full, shown) = (chance_of(chances, outcome).units, chance_of(short, outcome).units)
    expect shown % unit == 0 and (shown - full).abs() <= leeway(chances, outcome, unit)
    if full == 0 { expect shown == 0 }
  }

  expect chances.swapped().shortened(places) == short.swapped()
}

test "a tie between the sides goes to the same army, whichever side it's on" {
  chances = Chances.of(tally_of([(:attacker_victory, 7)], rest: :defender_victory))
  short = chances.shortened(0)
  expect chances.attacker_victory == 87.5
  expect short.attacker_victory == 88 and short.defender_victory == 12
  expect chances.swapped().shortened(0) == short.swapped()
}

test "what's unresolved wins a tie" {
  other = each(Outcome.all.filter(outcome => outcome != :unresolved))
  expect Chances.of(tally_of([(other, 7)], rest: :unresolved)).shortened(0).unresolved == 13
}
