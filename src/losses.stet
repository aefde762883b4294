// How many units a side can expect to lose.
import json { Json }
import ./battle { Count, Force, max_force_health }
import ./mass { Mass, certain }

pub type Average = Decimal(2)

pub data Losses is Json {
  average: Average,
  most_likely: Int,        // The smallest, if several numbers are equally likely.
  by_kind: List<Average>,  // In the order that the force lists them.
}

// A sum of counts, each times its mass.
type Weighted = Int where 0 <= it <= max_force_health * certain

// The rounds' own rounding moves less than this, and shouldn't decide a tie.
const noise = certain / 1_000_000_000

// The chance that exactly this many units die.
spec fn chance_of_losing(count: Int, force: Force, by_wounds: [Mass]) -> Int {
  range_list(0, by_wounds.size)
    .sum(wounds => if force.dead(wounds) == count { by_wounds[wounds] } else { 0 })
}

// The exact averages, times `certain`.
spec fn mean_dead(force: Force, by_wounds: [Mass]) -> Int {
  range_list(0, by_wounds.size).sum(wounds => force.dead(wounds) * by_wounds[wounds])
}

spec fn mean_dead_of_kind(kind: Int, force: Force, by_wounds: [Mass]) -> Int {
  range_list(0, by_wounds.size).sum(wounds => force.dead_of_kind(kind, wounds) * by_wounds[wounds])
}

// To the nearest hundredth, give or take a billionth.
spec fn is_rounding_of(shown: Average, mean: Int) -> Bool {
  (shown.units * certain - 100 * mean).abs() <= certain / 2 + certain / 10_000_000
}

// `by_wounds[n]` is the chance that the force ends the battle with n wounds.
pub fn Losses.of(force: Force, by_wounds: [Mass]) -> Losses {
  // The losses account for all of the probability.
  proved require by_wounds.sum() == certain

  claim never panics
  claim is_rounding_of(result.average, mean_dead(force, by_wounds))
  claim result.by_kind.size == force.units.size
  claim every kind in 0..force.units.size {
    is_rounding_of(result.by_kind[kind], mean_dead_of_kind(kind, force, by_wounds))
  }

  // No number of losses is likelier than the one that's reported, by more than a billionth.
  claim 0 <= result.most_likely <= force.size()
  claim every count in 0..=force.size() {
    chance_of_losing(count, force, by_wounds)
      <= chance_of_losing(result.most_likely, force, by_wounds) + certain / 1_000_000_000
  }

  // A tie goes to the smaller number.
  claim every count in 0..result.most_likely {
    chance_of_losing(count, force, by_wounds)
      < chance_of_losing(result.most_likely, force, by_wounds)
  }

  var by_count = List<Mass>.filled(force.size() + 1, 0)
  var by_kind = List<Weighted>.filled(force.units.size, 0)
  for wounds, mass in by_wounds {
    invariant by_count.size == force.size() + 1 and by_kind.size == force.units.size
    invariant every count in 0..by_count.size {
      by_count[count] == chance_of_losing(count, force, by_wounds[..wounds])
    }

    invariant every kind in 0..by_kind.size {
      by_kind[kind] == mean_dead_of_kind(kind, force, by_wounds[..wounds])
    }

    invariant by_count.sum() == by_wounds[..wounds].sum()
    invariant by_kind.sum() <= max_force_health * by_wounds[..wounds].sum()
    invariant by_kind.sum() == mean_dead(force, by_wounds[..wounds])

    dead = force.dead_by_kind(wounds)
    by_count[dead.sum()] += mass
    prove dead.sum() * mass <= max_force_health * mass
    add_weighted(edit by_kind, dead, mass)
  }

  highest = by_count.max() else panic("a force can lose no units")
  Losses {
    average: average(by_kind.sum()),
    most_likely: by_count.find_where(mass => mass >= highest - noise)
      else panic("one count has the highest chance"),
    by_kind: by_kind.map(weighted => average(weighted)),
  }
}

fn add_weighted(edit totals: List<Weighted>, counts: [Count], mass: Mass) {
  proved require totals.size == counts.size
  proved require totals.sum() + counts.sum() * mass <= max_force_health * certain

  claim never panics
  claim totals.size == counts.size
  claim every at in 0..counts.size { totals[at] == (old totals)[at] + counts[at] * mass }
  claim totals.sum() == (old totals).sum() + counts.sum() * mass

  for at, count in counts { totals[at] += count * mass }
}

// A half goes up.
fn average(weighted: Weighted) -> Average {
  claim never panics
  claim is_rounding_of(result, weighted)

  Average.from_ratio(weighted + noise, certain, :half_up) else panic("a force is small")
}
