// The wounds that one army's dice may deal to the other in a round.
import ./battle { Army, Bonus, Faces, Kind, faces_up_to }
import ./mass { Mass, certain, ratio, share }

// `exactly[n]` is the chance of dealing n wounds. It stops at the most that can be dealt.
pub type Volley { pub readonly exactly: List<Mass> = [certain] }
  claim @exactly.sum() == certain

pub fn Volley.is_harmless(self) -> Bool { @exactly.size == 1 }

// Adds a die, which wounds with the chance `wounding[n]` once n wounds have been dealt. That can
// vary because a unit that dies exposes the next one's armor. The list ends with the target's
// health.
fn Volley.add_die(edit self, wounding: [Mass]) {
  proved require @exactly.size <= wounding.size + 1

  claim never panics
  claim @exactly.size <= wounding.size + 1

  if @exactly.size <= wounding.size { @exactly.push(0) }
  for dealt in reverse 0..@exactly.size - 1 {
    moved = share(@exactly[dealt], wounding[dealt])
    @exactly[dealt] -= moved
    @exactly[dealt + 1] += moved
  }

  if @exactly.last() == 0 { _ = @exactly.pop() }
}

// The chance that one of this kind's dice wounds the target, for each wound that it may have taken.
fn wounding_chances(die: Faces, kind: Kind, hit_bonus: Bonus, target: Army) -> List<Mass> {
  claim result.size == target.force.health()

  hitting_faces = die - faces_up_to(die, kind.hit_on - hit_bonus - 1)
  target.force.units.flat_map(front => {
    blocking_faces = faces_up_to(die, front.armor + target.ground.armor - kind.pierce)
    chance = ratio(hitting_faces * (die - blocking_faces), die * die)
    List<Mass>.filled(front.count * front.health, chance)
  })
}

// Adds a volley for each of this kind's units, which is the one before it and then that unit's
// dice.
fn add_units(edit by_survivors: List<Volley>, kind: Kind, wounding: [Mass]) {
  proved require by_survivors.size >= 1
  proved require every volley in by_survivors { volley.exactly.size <= wounding.size + 1 }

  claim never panics
  claim by_survivors.size == (old by_survivors).size + kind.count
  claim every volley in by_survivors { volley.exactly.size <= wounding.size + 1 }

  var volley = copy by_survivors[by_survivors.size - 1]
  for _ in 0..kind.count {
    for _ in 0..kind.dice { volley.add_die(wounding) }
    by_survivors.push(volley)
  }
}

// Every volley that one army can fire at another.
pub type Volleys { by_target_wounds: List<List<Volley>> }
  claim deals_no_excess(@by_target_wounds)
  claim every by_survivors in @by_target_wounds { by_survivors.size == @shooters() + 1 }

// No volley deals more wounds than its target has left to take.
spec fn deals_no_excess(by_target_wounds: [List<Volley>]) -> Bool {
  every wounds in 0..by_target_wounds.size {
    every volley in by_target_wounds[wounds] {
      wounds + volley.exactly.size <= by_target_wounds.size
    }
  }
}

pub spec fn Volleys.target_health(self) -> Int { @by_target_wounds.size - 1 }

pub spec fn Volleys.shooters(self) -> Int { (@by_target_wounds.first()?.size else 0) - 1 }

// The rear unit rolls first. It's also the last to die, so each volley is that of an army with one
// unit fewer, and then that unit's dice.
pub fn Volleys.new(die: Faces, shooter: Army, target: Army) -> Volleys {
  claim never panics
  claim result.target_health() == target.force.health()
  claim result.shooters() == shooter.force.size()

  var by_target_wounds = List.filled(target.force.health() + 1, List.filled(1, Volley {}))
  for rank, kind in reverse shooter.force.units {
    invariant by_target_wounds.size == target.force.health() + 1
    invariant deals_no_excess(by_target_wounds)
    invariant every by_survivors in by_target_wounds {
      by_survivors.size == 1 + shooter.force.units[rank..].sum(behind => behind.count)
    }

    wounding = wounding_chances(die, kind, shooter.ground.hit, target)
    for target_wounds, edit by_survivors in by_target_wounds {
      add_units(edit by_survivors, kind, wounding[target_wounds..])
    }
  }

  Volleys { by_target_wounds }
}

pub fn Volleys.get(self, survivors: Int, target_wounds: Int) -> read Volley {
  proved require 0 <= survivors <= @shooters(), 0 <= target_wounds <= @target_health()

  claim never panics
  claim result.exactly.size <= @target_health() - target_wounds + 1

  @by_target_wounds[target_wounds][survivors]
}
