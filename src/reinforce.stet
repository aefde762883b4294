// Finds how many more units of one kind a side needs, to reach a target chance of holding the
// field.
import json { Json }
import ./battle { Army, Battle, Count, Force, Kind, Name, Side, max_force_health }
import ./chances { Chances, Points }
import ./effort { max_work_past_limit }
import ./odds { Odds, are_mirrored, are_swapped_battles }
import ./places { SearchChance, Target }

part specs/reinforce, proofs/reinforce

pub data Request is Json {
  side: Side,
  unit: Name,  // A kind that the side lists, perhaps with a count of 0.
  target: Target,
  max_added: Count = max_force_health,
}

pub type Status = reached | out_of_reach | unresolved

// `added` is the last number that was tried, and the chance and the odds are for that. `work` is
// for all of the tries.
pub data Finding { status: Status, added: Int, chance: SearchChance, odds: Odds, work: Int }

pub data UnclearUnit {}

// Each try gets the whole work limit, so that its odds are the same as if they'd been asked for
// alone. No more tries begin once they've used this many times that limit.
const work_limits_in_a_search = 10

// Fails unless the side has exactly one kind of unit with the name that's asked for.
pub fn search(battle: Battle, request: Request, work_limit: Size) -> Finding {
  claim never panics
  claim terminates
  claim fails == (units_asked_of(battle, request).count(kind => kind.name == request.unit) != 1)
  claim if succeeds { 0 <= result.added <= request.max_added }

  // The odds are for the reinforcements that were asked for.
  claim if succeeds {
    any larger: Battle {
      is_reinforced(battle, larger, request, result.added)
        and result.odds == Odds.of(larger, work_limit)
    }
  }

  // The chance is that side's own, to four places, and it decides whether the target is reached.
  claim if succeeds {
    (100 * result.chance.units - own_chance(result.odds.chances, request.side)).abs() <= 50
      and (result.status == :reached) == (result.chance >= request.target)
  }

  // No fewer would do.
  claim if succeeds {
    every fewer in 0..result.added {
      any larger: Battle {
        is_reinforced(battle, larger, request, fewer)
          and surely_misses(Odds.of(larger, work_limit).chances, request)
      }
    }
  }

  claim if succeeds and result.status == :out_of_reach {
    is_the_most(battle, request, result.added) and surely_misses(result.odds.chances, request)
  }

  // It gives up only if the last try is in doubt, or the work has run out.
  claim if succeeds and result.status == :unresolved {
    could_reach(result.odds.chances, request) or result.work >= 10 * work_limit
  }

  claim if succeeds { result.work < 11 * max(work_limit, 1) + max_work_past_limit }

  force = army_on(battle, request.side).force
  kind = force.units.find_where(listed => listed.name == request.unit) else fail UnclearUnit {}
  if force.units.count(listed => listed.name == request.unit) > 1 { fail UnclearUnit {} }
  room = (max_force_health - force.health()) / force.units[kind].health
  try_in_turn(battle, request, kind, min(request.max_added, room), work_limit)
}

// More units can make things worse, as when their deaths make the rest flee. So no number can be
// skipped.
fn try_in_turn(
  battle: Battle,
  request: Request,
  kind: Int,
  most: Count,
  work_limit: Size,
) -> Finding {
  proved require has_room(army_on(battle, request.side).force, kind, most)

  // These claims all serve the proof about swapping, in proofs/reinforce.stet, by saying that the
  // tries alone settle the finding. Those of `search` can be proved without them.

  // Each try before the last fell short, and left work to spare.
  claim 0 <= result.added <= most
  claim every tried in 0..=result.added {
    Odds.of(reinforced(battle, request.side, kind, tried), work_limit) returns _
  }

  claim every fewer in 0..result.added {
    falls_short(Odds.of(reinforced(battle, request.side, kind, fewer), work_limit), request)
  }

  claim every tries in 1..=result.added {
    work_of(tries, battle, request.side, kind, work_limit) < 10 * work_limit
  }

  // The finding is the last try's.
  claim result.odds == Odds.of(reinforced(battle, request.side, kind, result.added), work_limit)
  claim result.chance == rounded(holding_chance(result.odds, request.side))
  claim result.work == work_of(result.added + 1, battle, request.side, kind, work_limit)

  // The status is the reason why that try was the last.
  claim (result.status == :reached) == (result.chance >= request.target)
  claim if result.status == :out_of_reach {
    result.added == most and falls_short(result.odds, request)
  }

  claim if result.status == :unresolved and falls_short(result.odds, request) {
    result.added < most and result.work >= 10 * work_limit
  }

  var added = 0, work = 0
  loop {
    invariant 0 <= added <= most and 0 <= work <= work_limits_in_a_search * work_limit
    invariant work == work_of(added, battle, request.side, kind, work_limit)
    decreases most - added

    odds = Odds.of(reinforced(battle, request.side, kind, added), work_limit)
    chance = rounded(holding_chance(odds, request.side))
    work += odds.work
    if chance >= request.target {
      return Finding { status: :reached, added, chance, odds, work }
    }

    if not falls_short(odds, request) {
      return Finding { status: :unresolved, added, chance, odds, work }
    }

    if added == most {
      return Finding { status: :out_of_reach, added, chance, odds, work }
    }

    if work >= work_limits_in_a_search * work_limit {
      return Finding { status: :unresolved, added, chance, odds, work }
    }

    added += 1
  }
}

fn army_on(battle: Battle, side: Side) -> read Army {
  if side is :attacker { battle.attacker } else { battle.defender }
}

fn reinforced(battle: Battle, side: Side, kind: Int, added: Int) -> Battle {
  proved require has_room(army_on(battle, side).force, kind, added)

  claim never panics

  var larger = copy battle
  edit army = if side is :attacker { larger.attacker } else { larger.defender }
  army.force.units[kind].count += added
  larger
}

// The chance that the side destroys the enemy or drives it off, and is still there itself.
fn holding_chance(odds: Odds, side: Side) -> Points {
  match side {
    :attacker => odds.chances.attacker_victory + odds.chances.defender_retreat
    :defender => odds.chances.defender_victory + odds.chances.attacker_retreat
  }
}

fn rounded(chance: Points) -> SearchChance {
  proved require 0 <= chance <= 100

  claim never panics
  claim (100 * result.units - chance.units).abs() <= 50

  SearchChance.from_decimal(chance, :half_even) else panic("a percentage is small")
}

// Whether the target would be missed even if all that's unresolved went the side's way.
fn falls_short(odds: Odds, request: Request) -> Bool {
  rounded(holding_chance(odds, request.side) + odds.chances.unresolved) < request.target
}
