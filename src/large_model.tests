// A second plain version of the rules, for battles that are too large for model.tests. It counts a
// die's faces once and not at every roll, and works out an open-ended battle's odds exactly, with
// no rounds and no work limit. It calls none of the real code.
import ./battle { Army, Battle, Side }
import ./model { Line, Verdict, final_rolls, flees, muster }

// One army. Its `stage` is how far along `lines` it has got.
data Camp {
  army: Army,
  lines: List<Line>,          // All that it can be reduced to, one wound after another.
  fleeing: List<F64>,         // The chance that it flees, at each stage.
  wounding: List<List<F64>>,  // The chance that a die wounds, by its own kind and its target's.
}

fn Camp.new(die: Int, army: Army, enemy: Army) -> Camp {
  var line = muster(army), lines = List.filled(1, line)
  while not line.is_empty() {
    line[0].health -= 1
    if line[0].health == 0 { _ = line.remove(0) }
    lines.push(line)
  }

  faces = List.filled_by(die, index => index + 1)
  fleeing = lines.map(left => {
    F64(faces.count(roll => not left.is_empty() and flees(army, left, roll))) / F64(die)
  })

  wounding = army.force.units.map(kind => {
    var hits = 0.0
    for roll, chance in final_rolls(die, army, kind) {
      if roll + army.ground.hit >= kind.hit_on { hits += chance }
    }

    enemy.force.units.map(target => {
      unblocked = faces.count(roll => roll > target.armor + enemy.ground.armor - kind.pierce)
      hits * F64(unblocked) / F64(die)
    })
  })

  Camp { army, lines, fleeing, wounding }
}

// The stage after a hit on its front unit, which can lose no more health than it has.
fn Camp.after_hit(self, stage: Int, damage: Int) -> Int {
  stage + min(damage, @lines[stage][0].health)
}

// The stages that the enemy may be left at, after all of this camp's dice. The first is always the
// one that it began at.
fn Camp.shoot(self, stage: Int, enemy: Camp, enemy_stage: Int) -> List<(Int, F64)> {
  var reached = List.filled(enemy.lines.size, 0.0)
  reached[enemy_stage] = 1.0
  for shooter in reverse @lines[stage] {
    kind = @army.force.units[shooter.kind]
    for _ in 0..kind.dice {
      var after = List.filled(reached.size, 0.0)
      for at in enemy_stage..reached.size {
        chance = reached[at]
        if chance == 0.0 { continue }
        if enemy.lines[at].first() is some(target) {
          wounds = @wounding[shooter.kind][target.kind]
          after[at] += chance * (1.0 - wounds)
          after[enemy.after_hit(at, kind.damage)] += chance * wounds
        } else {
          after[at] += chance
        }
      }

      reached = after
    }
  }

  List
    .filled_by(reached.size, at => (at, reached[at]))
    .filter(((at, chance)) => at == enemy_stage or chance > 0.0)
}

// The chance of each pair of stages, by the attacker's and then the defender's.
type Grid = List<List<F64>>

data War { attacker: Camp, defender: Camp, first_strike: Side?, verdict: Verdict }

fn War.empty_grid(self) -> Grid {
  List.filled(@attacker.lines.size, List.filled(@defender.lines.size, 0.0))
}

// The stages that one round's dice may lead to.
fn War.clash(self, a: Int, d: Int) -> List<(Int, Int, F64)> {
  match @first_strike {
    none => {
      replies = @defender.shoot(d, @attacker, a)
      @attacker.shoot(a, @defender, d)
        .flat_map(((d2, p)) => { replies.map(((a2, q)) => (a2, d2, p * q)) })
    }
    some(:attacker) => @attacker.shoot(a, @defender, d).flat_map(((d2, p)) => {
      @defender.shoot(d2, @attacker, a).map(((a2, q)) => (a2, d2, p * q))
    })
    some(:defender) => @defender.shoot(d, @attacker, a).flat_map(((a2, p)) => {
      @attacker.shoot(a2, @defender, d).map(((d2, q)) => (a2, d2, p * q))
    })
  }
}

// The chance that a round which leaves these stages isn't the end.
fn War.goes_on(self, a: Int, d: Int) -> F64 {
  if @attacker.lines[a].is_empty() or @defender.lines[d].is_empty() { return 0.0 }
  (1.0 - @attacker.fleeing[a]) * (1.0 - @defender.fleeing[d])
}

// Records the rest of `chance`, in which it is the end.
fn War.record_endings(edit self, a: Int, d: Int, chance: F64) {
  (attackers, defenders) = (copy @attacker.lines[a], copy @defender.lines[d])
  (p, q) = (@attacker.fleeing[a], @defender.fleeing[d])
  if attackers.is_empty() and defenders.is_empty() {
    @verdict.record(:both_destroyed, attackers, defenders, chance)
  } else if defenders.is_empty() {
    @verdict.record(:attacker_victory, attackers, defenders, chance)
  } else if attackers.is_empty() {
    @verdict.record(:defender_victory, attackers, defenders, chance)
  } else {
    @verdict.record(:both_retreat, attackers, defenders, chance * p * q)
    @verdict.record(:attacker_retreat, attackers, defenders, chance * p * (1.0 - q))
    @verdict.record(:defender_retreat, attackers, defenders, chance * (1.0 - p) * q)
  }
}

fn War.record_stalemate(edit self, a: Int, d: Int, chance: F64) {
  @verdict.record(:stalemate, @attacker.lines[a], @defender.lines[d], chance)
}

// Plays a round from all that's `going`, and returns what's still going after it.
fn War.play_round(edit self, going: Grid) -> Grid {
  var next = @empty_grid()
  for a, row in going {
    for d, chance in row {
      if chance == 0.0 { continue }
      for (a2, d2, p) in @clash(a, d) { next[a2][d2] += chance * p }
    }
  }

  for a, edit row in next {
    for d, edit chance in row {
      @record_endings(a, d, chance)
      chance *= @goes_on(a, d)
    }
  }

  next
}

// Wounds never heal, so each pair of stages is finished with before any that it leads to. The
// rounds in which nothing happens are a geometric series.
fn War.play_out(edit self) {
  var arriving = @empty_grid()
  for a in 0..@attacker.lines.size {
    for d in 0..@defender.lines.size {
      going = if (a, d) == (0, 0) { 1.0 } else { arriving[a][d] * @goes_on(a, d) }
      if going > 0.0 {
        results = @clash(a, d)
        (_, _, unhurt) = results[0]
        if results.size == 1 and @goes_on(a, d) == 1.0 {
          @record_stalemate(a, d, going)
        } else {
          rounds_here = going / (1.0 - unhurt * @goes_on(a, d))
          for (a2, d2, p) in results { arriving[a2][d2] += rounds_here * p }
        }
      }

      @record_endings(a, d, arriving[a][d])
    }
  }
}

pub fn play(battle: Battle) -> Verdict {
  Battle { attacker, defender, rules } = battle
  var war = War {
    attacker: Camp(rules.die, attacker, defender),
    defender: Camp(rules.die, defender, attacker),
    first_strike: rules.first_strike,
    verdict: Verdict(battle),
  }

  if rules.max_rounds is some(rounds) {
    var going = war.empty_grid()
    going[0][0] = 1.0
    for _ in 0..rounds { going = war.play_round(going) }
    for a, row in going {
      for d, chance in row { war.record_stalemate(a, d, chance) }
    }
  } else {
    war.play_out()
  }

  war.verdict
}
