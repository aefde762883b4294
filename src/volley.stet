// The wounds that one army's dice may deal to the other in a round.
import ./battle { Army, Faces, Kind, faces_up_to }
import ./mass { Mass, certain, ratio, share }

// `exactly[n]` is the chance of dealing n wounds. It stops at the most that can be dealt.
pub type Volley { pub readonly exactly: List<Mass> = [certain] }
  claim @exactly.sum() == certain

pub fn Volley.is_harmless(self) -> Bool { @exactly.size == 1 }

// Adds a die, which wounds with the chance `wounding[n]` once n wounds have been dealt. That can
// vary because a unit that dies exposes the next one's armor. The list ends with the target's
// health.
fn Volley.add_die(edit self, wounding: [Mass]) {
  claim @exactly.size <= max((old self).exactly.size, wounding.size + 1)

  if @exactly.size <= wounding.size { @exactly.push(0) }
  for dealt in reverse 0..@exactly.size - 1 {
    moved = share(@exactly[dealt], wounding[dealt])
    @exactly[dealt] -= moved
    @exactly[dealt + 1] += moved
  }

  if @exactly.last() == 0 { _ = @exactly.pop() }
}

// The chance that one of this kind's dice wounds the target, for each wound that it may have taken.
fn wounding_chances(die: Faces, kind: Kind, hit_bonus: Int, target: Army) -> List<Mass> {
  claim result.size == target.force.health()

  hitting_faces = die - faces_up_to(die, kind.hit_on - hit_bonus - 1)
  target.force.units.flat_map(front => {
    blocking_faces = faces_up_to(die, front.armor + target.ground.armor - kind.pierce)
    chance = ratio(hitting_faces * (die - blocking_faces), die * die)
    List<Mass>.filled(front.count * front.health, chance)
  })
}

// Every volley that one army can fire at another.
pub type Volleys { by_target_wounds: List<List<Volley>> }
  claim deals_no_excess(@by_target_wounds)

// No volley deals more wounds than its target has left to take.
spec fn deals_no_excess(by_target_wounds: [List<Volley>]) -> Bool {
  every wounds in 0..by_target_wounds.size {
    every volley in by_target_wounds[wounds] {
      wounds + volley.exactly.size <= by_target_wounds.size
    }
  }
}

pub spec fn Volleys.target_health(self) -> Int { @by_target_wounds.size - 1 }

// The rear unit rolls first. It's also the last to die, so each volley is that of an army with one
// unit fewer, and then that unit's dice.
pub fn Volleys.new(die: Faces, shooter: Army, target: Army) -> Volleys {
  claim result.target_health() == target.force.health()

  var by_target_wounds = List.filled(target.force.health() + 1, List.filled(1, Volley {}))
  for kind in reverse shooter.force.units {
    invariant by_target_wounds.size == target.force.health() + 1
    invariant deals_no_excess(by_target_wounds)

    wounding = wounding_chances(die, kind, shooter.ground.hit, target)
    for target_wounds, edit by_survivors in by_target_wounds {
      var volley = copy by_survivors[by_survivors.size - 1]
      for _ in 0..kind.count {
        for _ in 0..kind.dice { volley.add_die(wounding[target_wounds..]) }
        by_survivors.push(volley)
      }
    }
  }

  Volleys { by_target_wounds }
}

pub fn Volleys.get(self, survivors: Int, target_wounds: Int) -> read Volley {
  claim result.exactly.size <= @target_health() - target_wounds + 1

  @by_target_wounds[target_wounds][survivors]
}
