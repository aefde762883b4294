// Armies for the tests to fight with, and helpers that they share.
import random
import ./battle { Army, Battle, Critical, Flee, Force, Ground, Kind, Rounds, Rules, Side }
import ./chances { Chances, Percent }
import ./tally { Outcome }

pub const plenty_of_work = 100_000_000

pub const orc = Kind { name: "orc", count: 1, hit_on: 4 }  // It hits half the time.
pub const troll = Kind { name: "troll", count: 1, hit_on: 4, health: 5 }

pub fn army(units: [Kind], ground: Ground = Ground {}) -> Army {
  Army { force: Force { units: copy units }, ground }
}

pub fn versus(attacker: Kind, defender: Kind, rules: Rules = Rules {}) -> Battle {
  Battle { attacker: army([attacker]), defender: army([defender]), rules }
}

// Generated values of Battle itself are too large for the model, and their dice seldom match.
pub fn small_battle(seed: u32) -> Battle {
  var rng = random.new(seed)
  die = 2 + rng.below(3)
  rules = Rules {
    die,
    max_rounds: if rng.below(2) == 0 { none } else { 1 + rng.below(5) },
    first_strike: Side.all.get(rng.below(4)),
  }

  battle = Battle {
    attacker: small_army(edit rng, die),
    defender: small_army(edit rng, die),
    rules,
  }

  armed(battle, edit rng)
}

// Leaves a third of battles with plain weapons. In the rest, each kind may get any of the others.
fn armed(take battle: Battle, edit rng: random.Rng) -> Battle {
  if rng.below(3) == 0 { return battle }
  die = battle.rules.die
  for edit kind in battle.attacker.force.units { arm(edit kind, edit rng, die) }
  for edit kind in battle.defender.force.units { arm(edit kind, edit rng, die) }
  battle
}

fn arm(edit kind: Kind, edit rng: random.Rng, die: Int) {
  if rng.chance(0.5) { kind.damage = some_damage(edit rng) }
  if rng.chance(0.5) { kind.reroll = rng.between(0, min(die + 1, 100)) }
  if rng.chance(0.3) { kind.range = rng.between(1, 3) }
  if rng.chance(0.5) {
    kind.critical = Critical {
      on: rng.between(1, min(die + 1, 100)),
      damage: if rng.chance(0.3) { none } else { some_damage(edit rng) },
    }
  }
}

fn some_damage(edit rng: random.Rng) -> Int {
  rng.between(1, if rng.chance(0.2) { 100 } else { 4 })
}

fn small_army(edit rng: random.Rng, die: Int) -> Army {
  var units = List<Kind>()
  for index in 0..=rng.below(3) {
    units.push(Kind {
      name: "kind {index}",
      count: rng.below(3),
      hit_on: 1 + rng.below(die + 1),
      dice: rng.below(3),
      health: 1 + rng.below(2),
      armor: rng.below(die + 1),
      pierce: rng.below(2),
    })
  }

  flee = Flee { at_losses: min(25 * rng.below(7), 100), morale: rng.below(die + 1) }
  ground = Ground { hit: rng.below(3) - 1, armor: rng.below(3) - 1, morale: rng.below(3) - 1 }
  Army { force: Force { units, flee }, ground }
}

// A battle with any die, and up to 12 kinds a side. Its numbers are drawn to suit the die, so that
// most rolls matter. The attacker has at most `health.0` in all, and the defender `health.1`.
pub fn large_battle(seed: u32, health: (Int, Int), max_rounds: Rounds?) -> Battle {
  var rng = random.new(seed)
  die = rng.choice([6, 10, 20, 100, rng.between(2, 100)]) else never
  battle = Battle {
    attacker: large_army(edit rng, die, health.0),
    defender: large_army(edit rng, die, health.1),
    rules: Rules { die, max_rounds, first_strike: Side.all.get(rng.below(4)) },
  }

  armed(battle, edit rng)
}

fn large_army(edit rng: random.Rng, die: Int, most_health: Int) -> Army {
  var units = List<Kind>(), room = most_health
  for kinds_left in reverse 1..=min(rng.between(1, 12), most_health) {
    share = if kinds_left == 1 { room } else { rng.between(0, 2 * room / (kinds_left + 1)) }
    health = if rng.chance(0.6) { 1 } else { rng.between(1, max(share, 1)) }
    units.push(Kind {
      name: "kind {units.size}",
      count: share / health,
      hit_on: rng.between(1, die),
      dice: rng.between(0, if rng.chance(0.2) { 10 } else { 3 }),
      health,
      armor: rng.between(0, die),
      pierce: rng.between(0, die / 2),
    })

    room -= share / health * health
  }

  flee = Flee { at_losses: min(rng.below(150), 100), morale: rng.between(0, die) }
  reach = 1 + die / 4
  ground = Ground {
    hit: rng.between(-reach, reach),
    armor: rng.between(-reach, reach),
    morale: rng.between(-reach, reach),
  }

  Army { force: Force { units, flee }, ground }
}

pub fn chance_of(chances: Chances, outcome: Outcome) -> Percent {
  match outcome {
    :attacker_victory => chances.attacker_victory
    :defender_victory => chances.defender_victory
    :attacker_retreat => chances.attacker_retreat
    :defender_retreat => chances.defender_retreat
    :both_retreat => chances.both_retreat
    :both_destroyed => chances.both_destroyed
    :stalemate => chances.stalemate
    :unresolved => chances.unresolved
  }
}

// How many millionths a chance may move, if a 1 in its last place is worth `unit`. Equal sides take
// an even number of units, so a lone other outcome can't have 1, or all but 1.
pub fn leeway(full: Chances, outcome: Outcome, unit: Int) -> Int {
  chance = chance_of(full, outcome).units
  others = full.both_retreat + full.both_destroyed + full.stalemate + full.unresolved
  is_lone = full == full.swapped() and chance == others.units
  is_at_an_end =
    (outcome == :unresolved and chance < unit) or 100_000_000 - unit < chance < 99_999_950
  if is_lone and is_at_an_end { 2 * unit - 1 } else { unit }
}
