// Why a search and its mirror image stop at the same try: each pair of tries has mirrored odds, and
// takes the same work.
part of reinforce

pub proof fn swapping_the_sides_swaps_the_search(
  a: Battle,
  a_request: Request,
  b: Battle,
  b_request: Request,
  work_limit: Size,
) {
  require are_swapped_battles(a, b), are_swapped_requests(a_request, b_request)

  claim if search(a, a_request, work_limit) returns a_found {
    if search(b, b_request, work_limit) returns b_found { are_mirrored_findings(a_found, b_found) }
  }

  force = army_on(a, a_request.side).force
  kind = force.units.find_where(listed => listed.name == a_request.unit) else return
  room = (max_force_health - force.health()) / force.units[kind].health
  same_tries_end_alike(a, a_request, b, b_request, kind, min(a_request.max_added, room), work_limit)
}

proof fn same_tries_end_alike(
  a: Battle,
  a_request: Request,
  b: Battle,
  b_request: Request,
  kind: Int,
  most: Count,
  work_limit: Size,
) {
  require are_swapped_battles(a, b), are_swapped_requests(a_request, b_request)
  require has_room(army_on(a, a_request.side).force, kind, most)

  claim if try_in_turn(a, a_request, kind, most, work_limit) returns a_found {
    if try_in_turn(b, b_request, kind, most, work_limit) returns b_found {
      are_mirrored_findings(a_found, b_found)
    }
  }

  if try_in_turn(a, a_request, kind, most, work_limit) returns a_found {
    if try_in_turn(b, b_request, kind, most, work_limit) returns b_found {
      first_to_end = min(a_found.added, b_found.added)
      tries_are_mirrored(first_to_end, a, a_request.side, b, b_request.side, kind, work_limit)
      prove a_found.added == b_found.added
    }
  }
}

proof fn tries_are_mirrored(
  last: Int,
  a: Battle,
  a_side: Side,
  b: Battle,
  b_side: Side,
  kind: Int,
  work_limit: Size,
) {
  require are_swapped_battles(a, b), a_side != b_side
  require has_room(army_on(a, a_side).force, kind, last)
  require every added in 0..=last {
    Odds.of(reinforced(a, a_side, kind, added), work_limit) returns _
      and Odds.of(reinforced(b, b_side, kind, added), work_limit) returns _
  }

  decreases last

  claim are_mirrored(
    Odds.of(reinforced(a, a_side, kind, last), work_limit),
    Odds.of(reinforced(b, b_side, kind, last), work_limit),
  )
  claim work_of(last + 1, a, a_side, kind, work_limit)
    == work_of(last + 1, b, b_side, kind, work_limit)

  if last > 0 {
    tries_are_mirrored(last - 1, a, a_side, b, b_side, kind, work_limit)
  }

  odds.swapping_the_armies_swaps_their_odds(
    reinforced(a, a_side, kind, last),
    reinforced(b, b_side, kind, last),
    work_limit,
  )
}

// The work of the first so many tries.
spec fn work_of(tries: Int, battle: Battle, side: Side, kind: Int, work_limit: Size) -> Int {
  if tries <= 0 or not has_room(army_on(battle, side).force, kind, tries - 1) { return 0 }
  work_of(tries - 1, battle, side, kind, work_limit)
    + (work_of_try(tries - 1, battle, side, kind, work_limit) else 0)
}

// Only proofs use this. To them it's none if the call runs out of memory.
fn work_of_try(added: Int, battle: Battle, side: Side, kind: Int, work_limit: Size) -> Int? {
  proved require has_room(army_on(battle, side).force, kind, added)

  Odds.of(reinforced(battle, side, kind, added), work_limit).work
}
