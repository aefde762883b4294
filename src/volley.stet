// The wounds that one army's dice may deal to the other in a round.
import ./battle { Army, Bonus, Count, Damage, Dice, Distance, Faces, Kind, faces_up_to }
import ./mass { Mass, certain, ratio, share }

// `exactly[n]` is the chance of dealing n wounds. It stops at the most that can be dealt.
pub type Volley { pub readonly exactly: List<Mass> = [certain] }
  claim @exactly.sum() == certain

pub fn Volley.is_harmless(self) -> Bool { @exactly.size == 1 }

// What one die may do to the unit that's in front.
data Blow {
  wounding: Mass,
  critical: Mass,  // The part of `wounding` that's critical.
  damage: Damage,
  critical_damage: Damage,
}

// Adds a die, which strikes `blows[n]` once n wounds have been dealt. That can vary because a unit
// that dies exposes the next one's armor, and a wounded one has less health to lose. The list ends
// with the target's health.
fn Volley.add_die(edit self, blows: [Blow]) {
  proved require @exactly.size <= blows.size + 1

  claim never panics
  claim @exactly.size <= blows.size + 1

  for dealt in reverse 0..min(@exactly.size, blows.size) {
    blow = blows[dealt]
    wounding = share(@exactly[dealt], blow.wounding)
    critical = share(@exactly[dealt], blow.critical)
    @wound(dealt, blow.damage, wounding - critical)
    @wound(dealt, blow.critical_damage, critical)
  }
}

// The same, at twice the speed, for a die whose every blow deals one wound.
fn Volley.add_plain_die(edit self, blows: [Blow]) {
  proved require @exactly.size <= blows.size + 1

  claim never panics
  claim @exactly.size <= blows.size + 1

  if @exactly.size <= blows.size { @exactly.push(0) }
  for dealt in reverse 0..@exactly.size - 1 {
    moved = share(@exactly[dealt], blows[dealt].wounding)
    @exactly[dealt] -= moved
    @exactly[dealt + 1] += moved
  }

  if @exactly.last() == 0 { _ = @exactly.pop() }
}

// Moves some of the chance of dealing `dealt` wounds to that of dealing `damage` more.
fn Volley.wound(edit self, dealt: Int, damage: Damage, mass: Mass) {
  if mass == 0 { return }
  @exactly.grow_to(dealt + damage + 1, 0)
  @exactly[dealt] -= mass
  @exactly[dealt + damage] += mass
}

// What one of this kind's dice may do to the target, for each wound that it may have taken.
fn blows_of(die: Faces, kind: Kind, hit_bonus: Bonus, target: Army) -> List<Blow> {
  claim result.size == target.force.health()

  missing_faces = faces_up_to(die, kind.hit_on - hit_bonus - 1)
  critical_faces = die - max(missing_faces, faces_up_to(die, (kind.critical?.on else die + 1) - 1))
  ordinary_faces = die - missing_faces - critical_faces
  critical_damage = kind.critical?.damage else kind.damage

  // Out of `die * die` ways, a face that hits comes up in `die` as the first roll, and in one more
  // for each miss that's rerolled.
  ways_per_face = die + min(missing_faces, kind.reroll)
  critical = ratio(critical_faces * ways_per_face, die * die)
  target.force.units.flat_map(front => {
    blocking_faces = faces_up_to(die, front.armor + target.ground.armor - kind.pierce)
    wounding_pairs = critical_faces * die + ordinary_faces * (die - blocking_faces)
    wounding = ratio(wounding_pairs * ways_per_face, die * die * die)
    List.filled_by(front.count * front.health, wounds => {
      health_left = front.health - wounds % front.health
      Blow {
        wounding,
        critical,
        damage: min(kind.damage, health_left),
        critical_damage: min(critical_damage, health_left),
      }
    })
  })
}

// Adds a volley for each of these units, which is the one before it and then that unit's dice.
fn add_units(edit by_survivors: List<Volley>, count: Count, dice: Dice, blows: [Blow]) {
  proved require by_survivors.size >= 1
  proved require every volley in by_survivors { volley.exactly.size <= blows.size + 1 }

  claim never panics
  claim by_survivors.size == (old by_survivors).size + count
  claim every volley in by_survivors { volley.exactly.size <= blows.size + 1 }

  is_plain = blows.all(blow => blow.damage == 1 and blow.critical_damage == 1)
  var volley = copy by_survivors[by_survivors.size - 1]
  for _ in 0..count {
    for _ in 0..dice {
      if is_plain { volley.add_plain_die(blows) } else { volley.add_die(blows) }
    }

    by_survivors.push(volley)
  }
}

// Every volley that one army can fire at another, from one distance.
pub type Volleys { by_target_wounds: List<List<Volley>> }
  claim deals_no_excess(@by_target_wounds)
  claim every by_survivors in @by_target_wounds { by_survivors.size == @shooters() + 1 }

// No volley deals more wounds than its target has left to take.
spec fn deals_no_excess(by_target_wounds: [List<Volley>]) -> Bool {
  every wounds in 0..by_target_wounds.size {
    every volley in by_target_wounds[wounds] {
      wounds + volley.exactly.size <= by_target_wounds.size
    }
  }
}

pub spec fn Volleys.target_health(self) -> Int { @by_target_wounds.size - 1 }

pub spec fn Volleys.shooters(self) -> Int { (@by_target_wounds.first()?.size else 0) - 1 }

// The rear unit rolls first. It's also the last to die, so each volley is that of an army with one
// unit fewer, and then that unit's dice.
pub fn Volleys.new(die: Faces, shooter: Army, target: Army, distance: Distance = 0) -> Volleys {
  claim never panics
  claim result.target_health() == target.force.health()
  claim result.shooters() == shooter.force.size()

  var by_target_wounds = List.filled(target.force.health() + 1, List.filled(1, Volley {}))
  for rank, kind in reverse shooter.force.units {
    invariant by_target_wounds.size == target.force.health() + 1
    invariant deals_no_excess(by_target_wounds)
    invariant every by_survivors in by_target_wounds {
      by_survivors.size == 1 + shooter.force.units[rank..].sum(behind => behind.count)
    }

    blows = blows_of(die, kind, shooter.ground.hit, target)
    for target_wounds, edit by_survivors in by_target_wounds {
      add_units(edit by_survivors, kind.count, kind.dice_at(distance), blows[target_wounds..])
    }
  }

  Volleys { by_target_wounds }
}

pub fn Volleys.get(self, survivors: Int, target_wounds: Int) -> read Volley {
  proved require 0 <= survivors <= @shooters(), 0 <= target_wounds <= @target_health()

  claim never panics
  claim result.exactly.size <= @target_health() - target_wounds + 1

  @by_target_wounds[target_wounds][survivors]
}
