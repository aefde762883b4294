// The terms that the search's claims are written in. They say what a request means without the
// functions that the search uses, so that a slip in one of those can't hide. None of this runs.
part of reinforce

pub spec fn units_asked_of(battle: Battle, request: Request) -> [Kind] {
  match request.side {
    :attacker => battle.attacker.force.units
    :defender => battle.defender.force.units
  }
}

// Whether `larger` is the battle with this many more of the unit that's named, on the side that's
// named, and with nothing else changed.
pub spec fn is_reinforced(battle: Battle, larger: Battle, request: Request, added: Int) -> Bool {
  larger.rules == battle.rules and match request.side {
    :attacker => larger.defender == battle.defender
      and has_more(battle.attacker, larger.attacker, request.unit, added)
    :defender => larger.attacker == battle.attacker
      and has_more(battle.defender, larger.defender, request.unit, added)
  }
}

spec fn has_more(before: Army, after: Army, unit: Name, added: Int) -> Bool {
  after.ground == before.ground
    and after.force.flee == before.force.flee
    and after.force.units.size == before.force.units.size
    and every at, kind in before.force.units {
      is_same_but_for(kind, after.force.units[at], if kind.name == unit { added } else { 0 })
    }
}

spec fn is_same_but_for(before: Kind, after: Kind, added: Int) -> Bool {
  after.count == before.count + added and Kind { ..after, count: before.count } == before
}

// In millionths of a point.
pub spec fn own_chance(chances: Chances, side: Side) -> Int {
  match side {
    :attacker => chances.attacker_victory.units + chances.defender_retreat.units
    :defender => chances.defender_victory.units + chances.attacker_retreat.units
  }
}

// The target is missed even if all that's unresolved goes the side's way.
pub spec fn surely_misses(chances: Chances, request: Request) -> Bool {
  own_chance(chances, request.side) + chances.unresolved.units <= 100 * request.target.units - 50
}

pub spec fn could_reach(chances: Chances, request: Request) -> Bool {
  own_chance(chances, request.side) + chances.unresolved.units >= 100 * request.target.units - 50
}

// One more of the unit would be over `max_added`, or over the 100 health that a force may have.
pub spec fn is_the_most(battle: Battle, request: Request, added: Int) -> Bool {
  units = units_asked_of(battle, request)
  health = units.sum(kind => kind.count * kind.health)
  added == request.max_added or any kind in units {
    kind.name == request.unit and health + (added + 1) * kind.health > 100
  }
}

// Whether the force can take this many more of the kind at this place in its list.
spec fn has_room(force: Force, kind: Int, added: Int) -> Bool {
  force.units.get(kind) is some(listed)
    and 0 <= added
    and force.units.sum(each => each.count * each.health) + added * listed.health
      <= max_force_health
}

pub spec fn are_swapped_requests(a: Request, b: Request) -> Bool {
  Request { ..a, side: b.side } == b and a.side != b.side
}

pub spec fn are_mirrored_findings(a: Finding, b: Finding) -> Bool {
  a.status == b.status
    and a.added == b.added
    and a.chance == b.chance
    and are_mirrored(a.odds, b.odds)
}
