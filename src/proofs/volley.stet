// Why no volley can kill more units than it has dice: a blow stops at the unit in front, and each
// die takes a volley at most one blow further.
part of volley

// The units that die if the volley deals all that it can, to a target that has these wounds.
spec fn Volley.most_killed(self, target: Force, wounds: Int) -> Int {
  target.dead(wounds + @exactly.size - 1) - target.dead(wounds)
}

// The dice that the last so many of these units roll, from this distance.
spec fn dice_of(survivors: Int, units: [Kind], distance: Int) -> Int {
  front = units.first() else return 0
  behind = units[1..].sum(kind => kind.count)
  dice = if front.range >= distance { front.dice } else { 0 }
  dice_of(min(survivors, behind), units[1..], distance) + max(survivors - behind, 0) * dice
}

spec fn kill_no_more_than_their_dice(
  by_survivors: [Volley],
  shooters: [Kind],
  distance: Int,
  target: Force,
  wounds: Int,
) -> Bool {
  every survivors, volley in by_survivors {
    volley.most_killed(target, wounds) <= dice_of(survivors, shooters, distance)
  }
}

// The blows begin at a target that has these wounds.
spec fn kill_at_most_one(blows: [Blow], target: Force, wounds: Int) -> Bool {
  every dealt, blow in blows {
    target.dead(wounds + dealt + blow.most_damage()) <= target.dead(wounds + dealt) + 1
  }
}

// Whether a volley of this size goes no further than one blow from a volley of the earlier size.
spec fn is_within_a_blow(size: Int, earlier_size: Int, blows: [Blow]) -> Bool {
  size <= earlier_size or any dealt in 0..min(earlier_size, blows.size) {
    size <= dealt + blows[dealt].most_damage() + 1
  }
}

// The same, for this many blows in a row.
spec fn is_within_blows(size: Int, earlier_size: Int, dice: Int, blows: [Blow]) -> Bool {
  if dice <= 0 { return size <= earlier_size }
  any between: Int {
    is_within_blows(between, earlier_size, dice - 1, blows)
      and is_within_a_blow(size, between, blows)
  }
}

proof fn more_wounds_kill_no_fewer(force: Force, fewer: Int, more: Int) {
  require fewer <= more

  claim force.dead(fewer) <= force.dead(more)
}

proof fn one_die_kills_at_most_one(
  size: Int,
  earlier_size: Int,
  blows: [Blow],
  target: Force,
  wounds: Int,
) {
  require kill_at_most_one(blows, target, wounds), is_within_a_blow(size, earlier_size, blows)

  claim target.dead(wounds + size - 1) <= target.dead(wounds + earlier_size - 1) + 1

  if size <= earlier_size {
    more_wounds_kill_no_fewer(target, wounds + size - 1, wounds + earlier_size - 1)
  }

  prove every dealt in 0..min(earlier_size, blows.size) {
    size > dealt + blows[dealt].most_damage() + 1
      or target.dead(wounds + size - 1) <= target.dead(wounds + earlier_size - 1) + 1
  } by {
    furthest = wounds + dealt + blows[dealt].most_damage()
    if wounds + size - 1 <= furthest {
      more_wounds_kill_no_fewer(target, wounds + size - 1, furthest)
    }

    more_wounds_kill_no_fewer(target, wounds + dealt, wounds + earlier_size - 1)
  }
}

proof fn dice_kill_at_most_one_each(
  size: Int,
  earlier_size: Int,
  dice: Int,
  blows: [Blow],
  target: Force,
  wounds: Int,
) {
  require dice >= 0, kill_at_most_one(blows, target, wounds)
  require is_within_blows(size, earlier_size, dice, blows)

  decreases dice

  claim target.dead(wounds + size - 1) <= target.dead(wounds + earlier_size - 1) + dice

  if dice == 0 { return }

  prove every between: Int {
    if is_within_blows(between, earlier_size, dice - 1, blows)
        and is_within_a_blow(size, between, blows) {
      target.dead(wounds + size - 1) <= target.dead(wounds + earlier_size - 1) + dice
    }
  } by {
    if is_within_blows(between, earlier_size, dice - 1, blows)
        and is_within_a_blow(size, between, blows) {
      dice_kill_at_most_one_each(between, earlier_size, dice - 1, blows, target, wounds)
      one_die_kills_at_most_one(size, between, blows, target, wounds)
    }
  }
}

// Wounds that stop at the end of one unit's health kill no other unit.
proof fn front_unit_shields_the_rest(force: Force, rank: Int) {
  require 0 <= rank < force.units.size

  spec front = force.units[rank]
  spec ahead = force.health_ahead_of(rank)
  claim every wounds in 0..front.count * front.health {
    every damage in 1..=front.health - wounds % front.health {
      force.dead(ahead + wounds + damage) <= force.dead(ahead + wounds) + 1
    }
  } by {
    one_blow_kills_at_most_one(force, rank, wounds, damage)
  }
}

proof fn one_blow_kills_at_most_one(force: Force, rank: Int, wounds: Int, damage: Int) {
  require 0 <= rank < force.units.size
  require 0 <= wounds < force.units[rank].count * force.units[rank].health
  require 1 <= damage <= force.units[rank].health - wounds % force.units[rank].health

  spec start = force.health_ahead_of(rank) + wounds
  claim force.dead(start + damage) <= force.dead(start) + 1

  prove wounds + damage <= force.units[rank].count * force.units[rank].health
  prove force.dead_of_kind(rank, start + damage) <= force.dead_of_kind(rank, start) + 1

  // No other kind loses a unit, so the totals differ by that one at most.
  prove every kind in 0..force.units.size {
    kind == rank or force.dead_of_kind(kind, start + damage) == force.dead_of_kind(kind, start)
  }

  sum_differs_at(
    range_list(0, force.units.size),
    rank,
    kind => force.dead_of_kind(kind, start + damage),
    kind => force.dead_of_kind(kind, start),
  )
}

// `behind` are the volleys of all but the first of these kinds, and `all` adds that kind's units.
proof fn one_more_kind(
  behind: [Volley],
  all: [Volley],
  blows: [Blow],
  shooters: [Kind],
  distance: Distance,
  target: Force,
  wounds: Int,
) {
  require shooters.size >= 1,
    behind.size == 1 + shooters[1..].sum(kind => kind.count),
    all.size >= behind.size
  require kill_no_more_than_their_dice(behind, shooters[1..], distance, target, wounds)
  require every at in 0..behind.size { all[at] == behind[at] }
  require kill_at_most_one(blows, target, wounds)

  spec first = behind[behind.size - 1]
  spec dice = shooters[0].dice_at(distance)

  require every at in behind.size..all.size {
    is_within_blows(all[at].exactly.size, first.exactly.size, (at - behind.size + 1) * dice, blows)
  }

  claim kill_no_more_than_their_dice(all, shooters, distance, target, wounds)

  prove every at in behind.size..all.size {
    all[at].most_killed(target, wounds)
      <= first.most_killed(target, wounds) + (at - behind.size + 1) * dice
  } by {
    rolled = (at - behind.size + 1) * dice
    dice_kill_at_most_one_each(
      all[at].exactly.size,
      first.exactly.size,
      rolled,
      blows,
      target,
      wounds,
    )
  }
}
