// Finds how many more units of one kind a side needs, to reach a target chance of holding the
// field.
import json { Json }
import ./battle { Army, Battle, Count, Name, Side, max_force_health }
import ./chances { Points }
import ./odds { Odds }

// It has fewer places than the chances that are added up for it, so that their rounding can't make
// 1/3 + 1/6 miss a target of 50.
pub type Target = Decimal(4)
pub type TargetPercent = Target where 0 <= it <= 100

pub data Request is Json {
  side: Side,
  unit: Name,  // A kind that the side lists, perhaps with a count of 0.
  target: TargetPercent,
  max_added: Count = max_force_health,
}

pub type Status = reached | out_of_reach | unresolved

// `added` is the last number that was tried, and the chance and the odds are for that.
pub data Finding { status: Status, added: Int, chance: Target, odds: Odds }

pub data UnclearUnit {}

// Each try gets the whole work limit, so that its odds are the same as if they'd been asked for
// alone. No more tries begin once they've used this many times that limit.
const work_limits_in_a_search = 10

fn army_on(battle: Battle, side: Side) -> read Army {
  if side is :attacker { battle.attacker } else { battle.defender }
}

fn reinforced(battle: Battle, side: Side, kind: Int, added: Int) -> Battle {
  var larger = copy battle
  edit army = if side is :attacker { larger.attacker } else { larger.defender }
  army.force.units[kind].count += added
  larger
}

// The chance that the side destroys the enemy or drives it off, and is still there itself.
fn holding_chance(odds: Odds, side: Side) -> Points {
  match side {
    :attacker => odds.chances.attacker_victory + odds.chances.defender_retreat
    :defender => odds.chances.defender_victory + odds.chances.attacker_retreat
  }
}

fn rounded(chance: Points) -> Target {
  Target.from_decimal(chance, :half_even) else panic("a percentage is small")
}

// Whether the target would be missed even if all that's unresolved went the side's way.
fn falls_short(odds: Odds, request: Request) -> Bool {
  rounded(holding_chance(odds, request.side) + odds.chances.unresolved) < request.target
}

// Fails unless the side has exactly one kind of unit with the name that's asked for.
pub fn search(battle: Battle, request: Request, work_limit: Size) -> Finding {
  force = army_on(battle, request.side).force
  kind = force.units.find_where(listed => listed.name == request.unit) else fail UnclearUnit {}
  if force.units.count(listed => listed.name == request.unit) > 1 { fail UnclearUnit {} }
  room = (max_force_health - force.health()) / force.units[kind].health
  try_in_turn(battle, request, kind, min(request.max_added, room), work_limit)
}

// More units can make things worse, as when their deaths make the rest flee. So no number can be
// skipped.
fn try_in_turn(
  battle: Battle,
  request: Request,
  kind: Int,
  most: Count,
  work_limit: Size,
) -> Finding {
  claim result.odds == Odds.of(reinforced(battle, request.side, kind, result.added), work_limit)
  claim (result.status == :reached)
    == (rounded(holding_chance(result.odds, request.side)) >= request.target)
  claim if result.status == :out_of_reach {
    result.added == most and falls_short(result.odds, request)
  }

  claim result.added <= most
  claim every fewer in 0..result.added {
    if Odds.of(reinforced(battle, request.side, kind, fewer), work_limit) returns odds {
      falls_short(odds, request)
    }
  }

  var added = 0, work = 0
  loop {
    odds = Odds.of(reinforced(battle, request.side, kind, added), work_limit)
    chance = rounded(holding_chance(odds, request.side))
    work += odds.work
    if chance >= request.target { return Finding { status: :reached, added, chance, odds } }
    if not falls_short(odds, request) {
      return Finding { status: :unresolved, added, chance, odds }
    }

    if added == most {
      return Finding { status: :out_of_reach, added, chance, odds }
    }

    if work >= work_limits_in_a_search * work_limit {
      return Finding { status: :unresolved, added, chance, odds }
    }

    added += 1
  }
}
