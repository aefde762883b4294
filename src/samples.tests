// Armies for the tests to fight with, and helpers that they share.
import random
import ./battle { Army, Battle, Flee, Force, Ground, Kind, Rules, Side }
import ./chances { Chances, Percent }
import ./tally { Outcome }

pub const plenty_of_work = 100_000_000

pub const orc = Kind { name: "orc", count: 1, hit_on: 4 }  // It hits half the time.
pub const troll = Kind { name: "troll", count: 1, hit_on: 4, health: 5 }

pub fn army(units: [Kind], ground: Ground = Ground {}) -> Army {
  Army { force: Force { units: copy units }, ground }
}

pub fn versus(attacker: Kind, defender: Kind, rules: Rules = Rules {}) -> Battle {
  Battle { attacker: army([attacker]), defender: army([defender]), rules }
}

// Generated values of Battle itself are too large for the model, and their dice seldom match.
pub fn small_battle(seed: u32) -> Battle {
  var rng = random.new(seed)
  die = 2 + rng.below(3)
  rules = Rules {
    die,
    max_rounds: if rng.below(2) == 0 { none } else { 1 + rng.below(5) },
    first_strike: Side.all.get(rng.below(4)),
  }

  Battle { attacker: small_army(edit rng, die), defender: small_army(edit rng, die), rules }
}

fn small_army(edit rng: random.Rng, die: Int) -> Army {
  var units = List<Kind>()
  for index in 0..=rng.below(3) {
    units.push(Kind {
      name: "kind {index}",
      count: rng.below(3),
      hit_on: 1 + rng.below(die + 1),
      dice: rng.below(3),
      health: 1 + rng.below(2),
      armor: rng.below(die + 1),
      pierce: rng.below(2),
    })
  }

  flee = Flee { at_losses: min(25 * rng.below(7), 100), morale: rng.below(die + 1) }
  ground = Ground { hit: rng.below(3) - 1, armor: rng.below(3) - 1, morale: rng.below(3) - 1 }
  Army { force: Force { units, flee }, ground }
}

pub fn chance_of(chances: Chances, outcome: Outcome) -> Percent {
  match outcome {
    :attacker_victory => chances.attacker_victory
    :defender_victory => chances.defender_victory
    :attacker_retreat => chances.attacker_retreat
    :defender_retreat => chances.defender_retreat
    :both_retreat => chances.both_retreat
    :both_destroyed => chances.both_destroyed
    :stalemate => chances.stalemate
    :unresolved => chances.unresolved
  }
}
