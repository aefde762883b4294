// A slow, plain version of the rules, to check the real one against. It tracks each unit's health,
// tries every face of every die, and uses floats. It calls none of the real code.
import ./battle { Army, Battle, Kind, Side }
import ./tally { Outcome }

// The living units of one side, from front to back.
pub data Unit { kind: Int, health: Int }
pub type Line = List<Unit>

pub data Dead {
  by_kind: List<F64>,   // The average for each kind.
  by_count: List<F64>,  // The chance of each number in all.
}

fn Dead.new(army: Army) -> Dead {
  Dead {
    by_kind: army.force.units.map(kind => F64(kind.count)),
    by_count: List.filled(muster(army).size + 1, 0.0),
  }
}

fn Dead.record(edit self, living: Line, chance: F64) {
  for unit in living { @by_kind[unit.kind] -= chance }
  @by_count[@by_count.size - 1 - living.size] += chance
}

pub data Verdict { chances: Map<Outcome, F64> = Map(), attacker_dead: Dead, defender_dead: Dead }

pub fn Verdict.new(battle: Battle) -> Verdict {
  Verdict { attacker_dead: Dead(battle.attacker), defender_dead: Dead(battle.defender) }
}

pub fn muster(army: Army) -> Line {
  var line = List<Unit>()
  for index, kind in army.force.units {
    for _ in 0..kind.count { line.push(Unit { kind: index, health: kind.health }) }
  }

  line
}

// The chance that one of this kind's dice ends up showing each number.
pub fn final_rolls(die: Int, army: Army, kind: Kind) -> Map<Int, F64> {
  var rolls = Map<Int, F64>()
  for first in 1..=die {
    if first + army.ground.hit < kind.hit_on and first <= kind.reroll {
      for second in 1..=die { rolls.get_or_insert(second, 0.0) += 1.0 / F64(die * die) }
    } else {
      rolls.get_or_insert(first, 0.0) += 1.0 / F64(die)
    }
  }

  rolls
}

// What may be left of `targets` after all of the shooters' dice.
fn shoot(
  die: Int,
  distance: Int,
  army: Army,
  shooters: Line,
  enemy: Army,
  targets: Line,
) -> Map<Line, F64> {
  var lines = Map<Line, F64>()
  lines[targets] = 1.0
  for shooter in reverse shooters {
    kind = army.force.units[shooter.kind]
    if kind.range < distance { continue }
    hit_rolls = final_rolls(die, army, kind)
    for _ in 0..kind.dice {
      var after = Map<Line, F64>()
      for line, chance in lines {
        for hit_roll, roll_chance in hit_rolls {
          for armor_roll in 1..=die {
            var left = copy line
            if left.size > 0 and hit_roll + army.ground.hit >= kind.hit_on {
              armor = enemy.force.units[left[0].kind].armor + enemy.ground.armor - kind.pierce
              if kind.critical is some(critical) and hit_roll >= critical.on {
                left[0].health -= critical.damage else kind.damage
              } else if armor_roll > armor {
                left[0].health -= kind.damage
              }

              if left[0].health <= 0 { _ = left.remove(0) }
            }

            after.get_or_insert(left, 0.0) += chance * roll_chance / F64(die)
          }
        }
      }

      lines = after
    }
  }

  lines
}

// What may be left of the attackers and the defenders after one round's dice.
fn clash(
  battle: Battle,
  distance: Int,
  attackers: Line,
  defenders: Line,
) -> List<(Line, Line, F64)> {
  Battle { attacker, defender, rules } = battle
  var results = List<(Line, Line, F64)>()
  if rules.first_strike == Side.defender {
    for a, p in shoot(rules.die, distance, defender, defenders, attacker, attackers) {
      for d, q in shoot(rules.die, distance, attacker, a, defender, defenders) {
        results.push((a, d, p * q))
      }
    }
  } else {
    for d, p in shoot(rules.die, distance, attacker, attackers, defender, defenders) {
      shooters = if rules.first_strike is none { defenders } else { d }
      for a, q in shoot(rules.die, distance, defender, shooters, attacker, attackers) {
        results.push((a, d, p * q))
      }
    }
  }

  results
}

pub fn flees(army: Army, line: Line, roll: Int) -> Bool {
  size = muster(army).size
  percent_lost = 100 * (size - line.size) / size
  percent_lost >= army.force.flee.at_losses and roll > army.force.flee.morale + army.ground.morale
}

fn ending(battle: Battle, a: Line, d: Line, attacker_roll: Int, defender_roll: Int) -> Outcome? {
  if a.is_empty() and d.is_empty() { return :both_destroyed }
  if d.is_empty() { return :attacker_victory }
  if a.is_empty() { return :defender_victory }
  match (flees(battle.attacker, a, attacker_roll), flees(battle.defender, d, defender_roll)) {
    (true, true) => :both_retreat
    (true, false) => :attacker_retreat
    (false, true) => :defender_retreat
    (false, false) => none
  }
}

pub fn Verdict.record(edit self, outcome: Outcome, a: Line, d: Line, chance: F64) {
  @chances.get_or_insert(outcome, 0.0) += chance
  @attacker_dead.record(a, chance)
  @defender_dead.record(d, chance)
}

// The distance of each round before round 1.
pub fn approach(battle: Battle) -> List<Int> {
  var distances = List<Int>()
  for distance in [3, 2, 1] {
    if [battle.attacker, battle.defender].any(
      army => muster(army).any(unit => army.force.units[unit.kind].range >= distance)
    ) {
      distances.push(distance)
    }
  }

  distances
}

// Whatever is still on after the approach, and then `rounds`, is a stalemate.
pub fn play(battle: Battle, rounds: Int) -> Verdict {
  die = battle.rules.die
  var verdict = Verdict(battle)
  var clashes = Map<(Int, Line, Line), List<(Line, Line, F64)>>(), going = Map<(Line, Line), F64>()
  going[(muster(battle.attacker), muster(battle.defender))] = 1.0
  for distance in approach(battle) + List.filled(rounds, 0) {
    var after_dice = Map<(Line, Line), F64>()
    for (attackers, defenders), chance in going {
      start = (distance, attackers, defenders)
      for (a, d, p) in clashes.get_or_insert_by(
        start,
        () => clash(battle, distance, attackers, defenders),
      ) {
        after_dice.get_or_insert((a, d), 0.0) += chance * p
      }
    }

    going = Map()
    for (a, d), chance in after_dice {
      for rolls in 0..die * die {
        part = chance / F64(die * die)
        if ending(battle, a, d, rolls / die + 1, rolls % die + 1) is some(outcome) {
          verdict.record(outcome, a, d, part)
        } else {
          going.get_or_insert((a, d), 0.0) += part
        }
      }
    }
  }

  for (a, d), chance in going { verdict.record(:stalemate, a, d, chance) }
  verdict
}
