// A second plain version of the rules, for battles that are too large for model.tests. It counts a
// die's faces once and not at every roll, and works out an open-ended battle's odds exactly, with
// no rounds and no work limit. It calls none of the real code.
import ./battle { Army, Battle, Side }
import ./model { Line, Verdict, approach, final_rolls, flees, muster }

// The chance of a hit that's critical, and of one that's neither critical nor blocked.
data Harm { critical: F64, ordinary: F64 }

// One army. Its `stage` is how far along `lines` it has got.
data Camp {
  army: Army,
  lines: List<Line>,        // All that it can be reduced to, one wound after another.
  fleeing: List<F64>,       // The chance that it flees, at each stage.
  harms: List<List<Harm>>,  // What a die does, by its own kind and its target's.
}

fn Camp.new(die: Int, army: Army, enemy: Army) -> Camp {
  var line = muster(army), lines = List.filled(1, line)
  while not line.is_empty() {
    line[0].health -= 1
    if line[0].health == 0 { _ = line.remove(0) }
    lines.push(line)
  }

  faces = List.filled_by(die, index => index + 1)
  fleeing = lines.map(left => {
    F64(faces.count(roll => not left.is_empty() and flees(army, left, roll))) / F64(die)
  })

  harms = army.force.units.map(kind => {
    var hits = 0.0, critical = 0.0
    for roll, chance in final_rolls(die, army, kind) {
      if roll + army.ground.hit < kind.hit_on { continue }
      if kind.critical is some(rule) and roll >= rule.on {
        critical += chance
      } else {
        hits += chance
      }
    }

    enemy.force.units.map(target => {
      unblocked = faces.count(roll => roll > target.armor + enemy.ground.armor - kind.pierce)
      Harm { critical, ordinary: hits * F64(unblocked) / F64(die) }
    })
  })

  Camp { army, lines, fleeing, harms }
}

// The stage after a hit on its front unit, which can lose no more health than it has.
fn Camp.after_hit(self, stage: Int, damage: Int) -> Int {
  stage + min(damage, @lines[stage][0].health)
}

// The stages that the enemy may be left at, after all of this camp's dice. The first is always the
// one that it began at.
fn Camp.shoot(self, distance: Int, stage: Int, enemy: Camp, enemy_stage: Int) -> List<(Int, F64)> {
  var reached = List.filled(enemy.lines.size, 0.0)
  reached[enemy_stage] = 1.0
  for shooter in reverse @lines[stage] {
    kind = @army.force.units[shooter.kind]
    if kind.range < distance { continue }
    for _ in 0..kind.dice {
      var after = List.filled(reached.size, 0.0)
      for at in enemy_stage..reached.size {
        chance = reached[at]
        if chance == 0.0 { continue }
        if enemy.lines[at].first() is some(target) {
          Harm { critical, ordinary } = @harms[shooter.kind][target.kind]
          after[at] += chance * (1.0 - critical - ordinary)
          after[enemy.after_hit(at, kind.damage)] += chance * ordinary
          after[enemy.after_hit(at, kind.critical?.damage else kind.damage)] += chance * critical
        } else {
          after[at] += chance
        }
      }

      reached = after
    }
  }

  List
    .filled_by(reached.size, at => (at, reached[at]))
    .filter(((at, chance)) => at == enemy_stage or chance > 0.0)
}

// The chance of each pair of stages, by the attacker's and then the defender's.
type Grid = List<List<F64>>

data War {
  attacker: Camp,
  defender: Camp,
  first_strike: Side?,
  verdict: Verdict,
  volleys: Map<(Side, Int, Int, Int), List<(Int, F64)>> = Map(),
}

fn War.empty_grid(self) -> Grid {
  List.filled(@attacker.lines.size, List.filled(@defender.lines.size, 0.0))
}

// What this side's dice may leave of the other, from these stages.
fn War.shoot(edit self, side: Side, distance: Int, a: Int, d: Int) -> List<(Int, F64)> {
  @volleys.get_or_insert_by((side, distance, a, d), () => match side {
    :attacker => @attacker.shoot(distance, a, @defender, d)
    :defender => @defender.shoot(distance, d, @attacker, a)
  })
}

// The stages that one round's dice may lead to.
fn War.clash(edit self, distance: Int, a: Int, d: Int) -> List<(Int, Int, F64)> {
  match @first_strike {
    none => {
      replies = @shoot(:defender, distance, a, d)
      @shoot(:attacker, distance, a, d)
        .flat_map(((d2, p)) => { replies.map(((a2, q)) => (a2, d2, p * q)) })
    }
    some(:attacker) => @shoot(:attacker, distance, a, d).flat_map(((d2, p)) => {
      @shoot(:defender, distance, a, d2).map(((a2, q)) => (a2, d2, p * q))
    })
    some(:defender) => @shoot(:defender, distance, a, d).flat_map(((a2, p)) => {
      @shoot(:attacker, distance, a2, d).map(((d2, q)) => (a2, d2, p * q))
    })
  }
}

// The chance that a round which leaves these stages isn't the end.
fn War.goes_on(self, a: Int, d: Int) -> F64 {
  if @attacker.lines[a].is_empty() or @defender.lines[d].is_empty() { return 0.0 }
  (1.0 - @attacker.fleeing[a]) * (1.0 - @defender.fleeing[d])
}

// Records the rest of `chance`, in which it is the end.
fn War.record_endings(edit self, a: Int, d: Int, chance: F64) {
  (attackers, defenders) = (copy @attacker.lines[a], copy @defender.lines[d])
  (p, q) = (@attacker.fleeing[a], @defender.fleeing[d])
  if attackers.is_empty() and defenders.is_empty() {
    @verdict.record(:both_destroyed, attackers, defenders, chance)
  } else if defenders.is_empty() {
    @verdict.record(:attacker_victory, attackers, defenders, chance)
  } else if attackers.is_empty() {
    @verdict.record(:defender_victory, attackers, defenders, chance)
  } else {
    @verdict.record(:both_retreat, attackers, defenders, chance * p * q)
    @verdict.record(:attacker_retreat, attackers, defenders, chance * p * (1.0 - q))
    @verdict.record(:defender_retreat, attackers, defenders, chance * (1.0 - p) * q)
  }
}

fn War.record_stalemate(edit self, a: Int, d: Int, chance: F64) {
  @verdict.record(:stalemate, @attacker.lines[a], @defender.lines[d], chance)
}

// Plays a round from all that's `going`, and returns what's still going after it.
fn War.play_round(edit self, distance: Int, going: Grid) -> Grid {
  var next = @empty_grid()
  for a, row in going {
    for d, chance in row {
      if chance == 0.0 { continue }
      for (a2, d2, p) in @clash(distance, a, d) { next[a2][d2] += chance * p }
    }
  }

  for a, edit row in next {
    for d, edit chance in row {
      @record_endings(a, d, chance)
      chance *= @goes_on(a, d)
    }
  }

  next
}

// Wounds never heal, so each pair of stages is finished with before any that it leads to. The
// rounds in which nothing happens are a geometric series. `starting` is what begins round 1.
fn War.play_out(edit self, starting: Grid) {
  var arriving = @empty_grid()
  for a in 0..@attacker.lines.size {
    for d in 0..@defender.lines.size {
      going = starting[a][d] + arriving[a][d] * @goes_on(a, d)
      if going > 0.0 {
        results = @clash(0, a, d)
        (_, _, unhurt) = results[0]
        if results.size == 1 and @goes_on(a, d) == 1.0 {
          @record_stalemate(a, d, going)
        } else {
          rounds_here = going / (1.0 - unhurt * @goes_on(a, d))
          for (a2, d2, p) in results { arriving[a2][d2] += rounds_here * p }
        }
      }

      @record_endings(a, d, arriving[a][d])
    }
  }
}

fn War.new(battle: Battle) -> War {
  Battle { attacker, defender, rules } = battle
  War {
    attacker: Camp(rules.die, attacker, defender),
    defender: Camp(rules.die, defender, attacker),
    first_strike: rules.first_strike,
    verdict: Verdict(battle),
  }
}

// Plays a round at each of these distances, from the start, and returns what's still going.
fn War.play_rounds(edit self, distances: [Int]) -> Grid {
  var going = @empty_grid()
  going[0][0] = 1.0
  for distance in distances { going = @play_round(distance, going) }
  going
}

// Whatever is still on after a round at each of these distances is a stalemate.
pub fn play_only(battle: Battle, distances: [Int]) -> Verdict {
  var war = War(battle)
  for a, row in war.play_rounds(distances) {
    for d, chance in row { war.record_stalemate(a, d, chance) }
  }

  war.verdict
}

pub fn play(battle: Battle) -> Verdict {
  if battle.rules.max_rounds is some(rounds) {
    return play_only(battle, approach(battle) + List.filled(rounds, 0))
  }

  var war = War(battle)
  starting = war.play_rounds(approach(battle))
  war.play_out(starting)
  war.verdict
}
