// The wounds that one army's dice may deal to the other in a round.
import ./battle {
  Army, Bonus, Count, Damage, Dice, Distance, Faces, Force, Health, Kind, faces_up_to,
}
import ./mass { Mass, certain, ratio, share }

part proofs/volley

// `exactly[n]` is the chance of dealing n wounds. It stops at the most that can be dealt.
pub type Volley { pub readonly exactly: List<Mass> = [certain] }
  claim @exactly.sum() == certain

pub fn Volley.is_harmless(self) -> Bool { @exactly.size == 1 }

// What one die may do to the unit that's in front.
type Blow {
  wounding: Mass,
  critical: Mass,  // The part of `wounding` that's critical.
  damage: Damage,
  critical_damage: Damage,
}
  claim @critical <= @wounding

spec fn Blow.most_damage(self) -> Int { max(@damage, @critical_damage) }

// No blow deals more wounds than the target has left to take.
spec fn stay_within_target(blows: [Blow]) -> Bool {
  every dealt in 0..blows.size { dealt + blows[dealt].most_damage() <= blows.size }
}

// Adds a die, which strikes `blows[n]` once n wounds have been dealt. That can vary because a unit
// that dies exposes the next one's armor, and a wounded one has less health to lose. The list ends
// with the target's health.
fn Volley.add_die(edit self, blows: [Blow], are_plain: Bool) {
  proved require @exactly.size <= blows.size + 1, stay_within_target(blows)

  // A die is plain if its every blow deals one wound. Both ways then give the same volley, but the
  // plain one is twice as fast, and some searches spend most of their time here.
  if are_plain { @add_plain_die(blows) } else { @add_any_die(blows) }
}

fn Volley.add_any_die(edit self, blows: [Blow]) {
  proved require @exactly.size <= blows.size + 1, stay_within_target(blows)

  claim never panics
  claim @exactly.size <= blows.size + 1
  claim is_within_a_blow(@exactly.size, (old self).exactly.size, blows)

  for dealt in reverse 0..min(@exactly.size, blows.size) {
    blow = blows[dealt]
    wounding = share(@exactly[dealt], blow.wounding)
    critical = share(@exactly[dealt], blow.critical)
    @wound(dealt, blow.damage, wounding - critical)
    @wound(dealt, blow.critical_damage, critical)
  }
}

fn Volley.add_plain_die(edit self, blows: [Blow]) {
  proved require @exactly.size <= blows.size + 1

  claim never panics
  claim @exactly.size <= blows.size + 1
  claim is_within_a_blow(@exactly.size, (old self).exactly.size, blows)

  if @exactly.size <= blows.size { @exactly.push(0) }
  for dealt in reverse 0..@exactly.size - 1 {
    moved = share(@exactly[dealt], blows[dealt].wounding)
    @exactly[dealt] -= moved
    @exactly[dealt + 1] += moved
  }

  if @exactly.last() == 0 { _ = @exactly.pop() }
}

// Moves some of the chance of dealing `dealt` wounds to that of dealing `damage` more.
fn Volley.wound(edit self, dealt: Int, damage: Damage, mass: Mass) {
  proved require 0 <= dealt < @exactly.size, mass <= @exactly[dealt]

  claim never panics
  claim (old self).exactly.size <= @exactly.size <= max((old self).exactly.size, dealt + damage + 1)
  claim @exactly[dealt] == (old self).exactly[dealt] - mass

  if mass == 0 { return }
  @exactly.grow_to(dealt + damage + 1, 0)
  @exactly[dealt] -= mass
  @exactly[dealt + damage] += mass
}

// The ways that a die may hit, out of the `die * die` that a roll and its reroll can fall.
data Hits { ordinary: Ways, critical: Ways }
type Ways = Int where 0 <= it <= 100 * 100

fn Hits.new(die: Faces, kind: Kind, hit_bonus: Bonus) -> Hits {
  claim never panics
  claim result.ordinary + result.critical <= die * die

  missing_faces = faces_up_to(die, kind.hit_on - hit_bonus - 1)
  low_faces = if kind.critical is some(critical) { faces_up_to(die, critical.on - 1) } else { die }
  ordinary_faces = max(low_faces - missing_faces, 0)
  critical_faces = die - missing_faces - ordinary_faces

  // A face that hits comes up in `die` ways as the first roll, and in one more for each miss that's
  // rerolled.
  ways_per_face = die + min(missing_faces, kind.reroll)
  Hits { ordinary: ordinary_faces * ways_per_face, critical: critical_faces * ways_per_face }
}

// A blow at a unit with this armor, before any of its damage is wasted.
fn Blow.new(die: Faces, kind: Kind, hit_bonus: Bonus, armor: Int) -> Blow {
  proved require -100 <= armor <= 200

  claim never panics

  hits = Hits(die, kind, hit_bonus)
  unblocked_faces = die - faces_up_to(die, armor - kind.pierce)
  Blow {
    wounding: ratio(hits.critical * die + hits.ordinary * unblocked_faces, die * die * die),
    critical: ratio(hits.critical * die, die * die * die),
    damage: kind.damage,
    critical_damage: kind.critical?.damage else kind.damage,
  }
}

// Whatever the unit doesn't have left is wasted.
fn Blow.limited_to(self, health_left: Health) -> Blow {
  claim result.most_damage() <= health_left

  Blow {
    ..self,
    damage: min(@damage, health_left),
    critical_damage: min(@critical_damage, health_left),
  }
}

// What one of this kind's dice may do to the target, for each wound that it may have taken.
fn blows_of(die: Faces, kind: Kind, hit_bonus: Bonus, target: Army) -> List<Blow> {
  claim never panics
  claim result.size == target.force.health() and stay_within_target(result)
  claim kill_at_most_one(result, target.force, 0)

  var blows = List<Blow>()
  for rank, front in target.force.units {
    invariant blows.size == target.force.health_ahead_of(rank) and stay_within_target(blows)

    proof front_unit_shields_the_rest(target.force, rank)
    blow = Blow(die, kind, hit_bonus, front.armor + target.ground.armor)
    blows.append(List.filled_by(front.count * front.health, wounds => {
      blow.limited_to(front.health - wounds % front.health)
    }))
  }

  blows
}

// Adds a volley for each of these units, which is the one before it and then that unit's dice.
fn add_units(edit by_survivors: List<Volley>, count: Count, dice: Dice, blows: [Blow]) {
  proved require by_survivors.size >= 1, stay_within_target(blows)
  proved require every volley in by_survivors { volley.exactly.size <= blows.size + 1 }

  claim never panics
  claim by_survivors.size == (old by_survivors).size + count
  claim every volley in by_survivors { volley.exactly.size <= blows.size + 1 }

  // Each die that's added goes at most one blow further.
  spec before = (old by_survivors).size
  spec first_size = (old by_survivors)[before - 1].exactly.size
  claim every at in 0..before { by_survivors[at] == (old by_survivors)[at] }
  claim every at in before..by_survivors.size {
    is_within_blows(by_survivors[at].exactly.size, first_size, (at - before + 1) * dice, blows)
  }

  // Every unit strikes the same blows, so they're looked through just once.
  are_plain = blows.all(blow => blow.damage == 1 and blow.critical_damage == 1)
  var volley = copy by_survivors[by_survivors.size - 1]
  for units in 0..count {
    invariant by_survivors.size == before + units
    invariant is_within_blows(volley.exactly.size, first_size, units * dice, blows)

    for rolled in 0..dice {
      invariant is_within_blows(volley.exactly.size, first_size, units * dice + rolled, blows)

      volley.add_die(blows, are_plain)
    }

    by_survivors.push(volley)
  }
}

// Every volley that one army can fire at another, from one distance.
pub type Volleys { by_target_wounds: List<List<Volley>> }
  claim deals_no_excess(@by_target_wounds)
  claim every by_survivors in @by_target_wounds { by_survivors.size == @shooters() + 1 }

// No volley deals more wounds than its target has left to take.
spec fn deals_no_excess(by_target_wounds: [List<Volley>]) -> Bool {
  every wounds in 0..by_target_wounds.size {
    every volley in by_target_wounds[wounds] {
      wounds + volley.exactly.size <= by_target_wounds.size
    }
  }
}

pub spec fn Volleys.target_health(self) -> Int { @by_target_wounds.size - 1 }

pub spec fn Volleys.shooters(self) -> Int { (@by_target_wounds.first()?.size else 0) - 1 }

// The rear unit rolls first. It's also the last to die, so each volley is that of an army with one
// unit fewer, and then that unit's dice.
pub fn Volleys.new(die: Faces, shooter: Army, target: Army, distance: Distance = 0) -> Volleys {
  claim never panics
  claim result.target_health() == target.force.health()
  claim result.shooters() == shooter.force.size()

  // No volley can kill more units than it has dice.
  claim every wounds, by_survivors in result.by_target_wounds {
    kill_no_more_than_their_dice(by_survivors, shooter.force.units, distance, target.force, wounds)
  }

  var by_target_wounds = List.filled(target.force.health() + 1, List.filled(1, Volley {}))
  for rank, kind in reverse shooter.force.units {
    invariant by_target_wounds.size == target.force.health() + 1
    invariant deals_no_excess(by_target_wounds)
    invariant every by_survivors in by_target_wounds {
      by_survivors.size == 1 + shooter.force.units[rank..].sum(behind => behind.count)
    }

    invariant every wounds, by_survivors in by_target_wounds {
      kill_no_more_than_their_dice(
        by_survivors,
        shooter.force.units[rank..],
        distance,
        target.force,
        wounds,
      )
    }

    blows = blows_of(die, kind, shooter.ground.hit, target)
    for target_wounds, edit by_survivors in by_target_wounds {
      spec behind = by_survivors
      add_units(edit by_survivors, kind.count, kind.dice_at(distance), blows[target_wounds..])
      proof one_more_kind(
        behind,
        by_survivors,
        blows[target_wounds..],
        shooter.force.units[rank..],
        distance,
        target.force,
        target_wounds,
      )
    }
  }

  Volleys { by_target_wounds }
}

pub fn Volleys.get(self, survivors: Int, target_wounds: Int) -> read Volley {
  proved require 0 <= survivors <= @shooters(), 0 <= target_wounds <= @target_health()

  claim never panics
  claim result.exactly.size <= @target_health() - target_wounds + 1

  @by_target_wounds[target_wounds][survivors]
}
