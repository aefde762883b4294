// Puts any two armies in order, so that odds.stet can fight a battle and its mirror image the same
// way round. The order means nothing, but changing it would move the last digits of some answers.
import ./battle { Army, Kind, Name }

// All that an army says, in a form that can be sorted. The fields are compared in turn.
data ArmyKey { units: List<KindKey>, flee: (Int, Int), ground: (Int, Int, Int) }

// A Kind can't be sorted itself, since an optional can't. Here 0 stands for none.
data KindKey {
  name: Name,
  count: Int,
  hit_on: Int,
  dice: Int,
  health: Int,
  armor: Int,
  pierce: Int,
  damage: Int,
  reroll: Int,
  critical_on: Int,
  critical_damage: Int,
  range: Int,
}

ArmyKey is Ordered
KindKey is Ordered

fn army_key(army: Army) -> ArmyKey {
  Army { force, ground } = army
  ArmyKey {
    units: force.units.map(kind => kind_key(kind)),
    flee: (force.flee.at_losses, force.flee.morale),
    ground: (ground.hit, ground.armor, ground.morale),
  }
}

fn kind_key(kind: Kind) -> KindKey {
  Kind { name, count, hit_on, dice, health, armor, pierce, damage, reroll, critical, range } = kind
  KindKey {
    name,
    count,
    hit_on,
    dice,
    health,
    armor,
    pierce,
    damage,
    reroll,
    critical_on: critical?.on else 0,
    critical_damage: critical?.damage else 0,
    range,
  }
}

pub fn is_before(a: Army, b: Army) -> Bool { army_key(a) < army_key(b) }

// This fails if a key leaves out anything that an army says.
pub proof fn one_army_comes_first(a: Army, b: Army) {
  require a != b

  claim is_before(a, b) != is_before(b, a)
}
