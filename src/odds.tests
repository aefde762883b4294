import ./battle { Army, Flee, Force, Ground, Kind, Rules, max_force_health }
import ./large_model
import ./model
import ./samples { army, chance_of, large_battle, orc, plenty_of_work, small_battle, troll, versus }
import ./tally { Outcome }

test "the stronger army has the better odds, whichever side it's on" {
  attacking = Odds.of(versus(troll, orc), plenty_of_work)
  defending = Odds.of(versus(orc, troll), plenty_of_work)
  expect attacking.chances.attacker_victory > 99 and attacking.defender_losses.most_likely == 1
  expect defending.chances.defender_victory > 99 and defending.attacker_losses.most_likely == 1
}

test "armies that differ only in name have equal odds" {
  orcs = Kind { ..orc, count: each(1..12), armor: each(0, 1, 4) }
  odds = Odds.of(versus(orcs, Kind { ..orcs, name: "elf" }), each(500, plenty_of_work))
  expect odds == odds.swapped()
}

test "whoever strikes first wins an even duel two times in three" {
  attacking = Odds.of(versus(orc, orc, Rules { first_strike: :attacker }), plenty_of_work)
  expect attacking.chances.attacker_victory == 66.666667
  expect attacking.chances.defender_victory == 33.333333
  defending = Odds.of(versus(orc, orc, Rules { first_strike: :defender }), plenty_of_work)
  expect defending == attacking.swapped()
}

const tolerance = 0.000003  // In percentage points.

fn points(odds: Odds, outcome: Outcome) -> F64 { F64(chance_of(odds.chances, outcome).units) / 1e6 }

fn expect_close(losses: Losses, dead: model.Dead) {
  expect (F64(losses.average.units) - 100.0 * dead.by_kind.sum()).abs() < 0.501
  expect losses.by_kind.size == dead.by_kind.size
  for kind, average in losses.by_kind {
    expect (F64(average.units) - 100.0 * dead.by_kind[kind]).abs() < 0.501
  }

  // Chances within a billionth of each other are a tie, which the smaller number wins.
  expect losses.most_likely
    == dead.by_count.find_where(chance => dead.by_count.all(other => other <= chance + 1e-9))
}

fn expect_verdict(battle: Battle, verdict: model.Verdict) {
  odds = Odds.of(battle, plenty_of_work)
  for outcome in Outcome.all {
    expected = 100.0 * (verdict.chances.get(outcome) else 0.0)
    expect (points(odds, outcome) - expected).abs() < tolerance
  }

  expect_close(odds.attacker_losses, verdict.attacker_dead)
  expect_close(odds.defender_losses, verdict.defender_dead)
}

test "the odds are those of a plain model" (seed: u32) {
  set_time_limit(120s)
  battle = small_battle(seed)

  // A die that can wound does so at least once in 16 rolls, so by round 700 nothing more happens.
  expect_verdict(battle, model.play(battle, battle.rules.max_rounds else 700))
}

test "a force that meets itself has the odds of a plain model, on any ground" (
  seed: u32,
  is_same_ground: Bool,
) {
  set_time_limit(120s)
  var battle = small_battle(seed)
  battle.defender.force = battle.attacker.force
  if is_same_ground { battle.defender.ground = battle.attacker.ground }
  expect_verdict(battle, model.play(battle, battle.rules.max_rounds else 700))
}

// The model's time grows with the positions that a battle can reach, so a full force either has a
// small enemy or fights only its approach and one round.
table Shape      | health: (Int, Int) | max_rounds: Int? {
  to_the_end     | (20, 20)           | none
  a_few_rounds   | (16, 16)           | 4
  many_on_few    | (100, 4)           | none
  few_on_many    | (4, 100)           | none
  opening_volley | (100, 100)         | 1
}

test "the odds of large battles, with any die, are those of a plain model" (
  seed: u32,
  shape: Shape,
) {
  set_time_limit(120s)
  battle = large_battle(seed, shape.health, shape.max_rounds)
  expect_verdict(battle, large_model.play(battle))
}

test "two full forces that fight to the end have the odds of a plain model" {
  set_time_limit(120s)
  pikes = Kind { name: "pike", count: 70, hit_on: 35, armor: 30 }
  knights = Kind {
    name: "knight",
    count: 10,
    hit_on: 20,
    dice: 2,
    health: 3,
    armor: 60,
    pierce: 15,
  }

  var battle = Battle {
    attacker: army([pikes, knights], Ground { hit: -5, morale: 10 }),
    defender: army([Kind { ..orc, count: 100, hit_on: 45, armor: 25 }], Ground { armor: 7 }),
    rules: Rules { die: 100 },
  }

  battle.attacker.force.flee = Flee { at_losses: 60, morale: 70 }
  expect_verdict(battle, large_model.play(battle))
}

test "what's unresolved covers all that the other chances are short of the model's" (
  seed: u32,
  work: u16,
) {
  set_time_limit(120s)
  battle = large_battle(seed, (12, 12), max_rounds: none)
  hurried = Odds.of(battle, 1 + Int(work))
  verdict = large_model.play(battle)
  for outcome in Outcome.all.filter(outcome => outcome != :unresolved) {
    shortfall = 100.0 * (verdict.chances.get(outcome) else 0.0) - points(hurried, outcome)
    expect -tolerance < shortfall < points(hurried, :unresolved) + 2.0 * tolerance
  }
}

test "a battle that's cut short has the losses of the rounds that were played" (seed: u32) {
  set_time_limit(120s)
  battle = large_battle(seed, (30, 30), max_rounds: none)
  hurried = Odds.of(battle, work_limit: 1)
  verdict = large_model.play_only(battle, [model.approach(battle).first() else 0])
  expect_close(hurried.attacker_losses, verdict.attacker_dead)
  expect_close(hurried.defender_losses, verdict.defender_dead)
}

test "running out of work never overstates an outcome" (seed: u32, work: u8) {
  battle = small_battle(seed)
  hurried = Odds.of(battle, 1 + 4 * Int(work))
  full = Odds.of(battle, plenty_of_work)
  for outcome in Outcome.all.filter(outcome => outcome != :unresolved) {
    shortfall = points(full, outcome) - points(hurried, outcome)
    expect -2.0 * tolerance < shortfall < points(hurried, :unresolved) + 3.0 * tolerance
  }
}

data Wishes { front: Kind, rear: Kind, flee: Flee, ground: Ground }

// As much of the army as a force has room for.
fn Wishes.army(self) -> Army {
  front = Kind { ..@front, count: min(@front.count, max_force_health / @front.health) }
  room = max_force_health - front.count * front.health
  rear = Kind { ..@rear, count: min(@rear.count, room / @rear.health) }
  Army { force: Force { units: [front, rear], flee: @flee }, ground: @ground }
}

test "any numbers that are allowed give odds, which only the work limit leaves unresolved" (
  attacker: Wishes,
  defender: Wishes,
  rules: Rules,
  work: u16,
) {
  set_time_limit(120s)
  battle = Battle { attacker: attacker.army(), defender: defender.army(), rules }
  odds = Odds.of(battle, work)
  expect odds.chances.unresolved == 0 or odds.work >= work
  expect odds.attacker_losses.average.units <= 100 * battle.attacker.force.size()
  expect odds.defender_losses.average.units <= 100 * battle.defender.force.size()
  expect Odds.of(battle.swapped(), work) == odds.swapped()
}

// The claims trust the rounds' own count of work, so they'd allow giving up on a long battle.
test "the slowest duel is fought to its end, within a fifth of the default work limit" {
  set_time_limit(120s)

  // Each wounds once in 10,000 rounds, so both fall together once in 19,999 duels.
  turtle = Kind { ..orc, hit_on: 100, armor: 99 }
  chances = Odds.of(versus(turtle, turtle, Rules { die: 100 }), 20_000_000).chances
  expect chances.attacker_victory == 49.9975 and chances.defender_victory == 49.9975
  expect chances.both_destroyed == 0.005 and chances.unresolved == 0
}

test "a battle that's fully worked out has the same odds, for the same work, at a higher limit" (
  seed: u32,
  spare: u8,
) {
  set_time_limit(120s)
  battle = large_battle(seed, (12, 12), max_rounds: none)
  patient = Odds.of(battle, plenty_of_work)
  if patient.work >= plenty_of_work { return }  // It may have been cut short.
  expect Odds.of(battle, patient.work + Int(spare)) == patient
}
