// How many units a side can expect to lose.
import json { Json }
import ./battle { Force }
import ./mass { Mass, certain }

pub type Average = Decimal(2)

pub data Losses is Json {
  average: Average,
  most_likely: Int,        // The smallest, if several numbers are equally likely.
  by_kind: List<Average>,  // In the order that the force lists them.
}

// The rounds' own rounding moves less than this, and shouldn't decide a tie.
const noise = certain / 1_000_000_000

// `by_wounds[n]` is the chance that the force ends the battle with n wounds.
pub fn Losses.of(force: Force, by_wounds: [Mass]) -> Losses {
  var by_count = List<Mass>.filled(force.size() + 1, 0)
  var by_kind = List.filled(force.units.size, 0)
  for wounds, mass in by_wounds {
    dead = force.dead_by_kind(wounds)
    by_count[dead.sum()] += mass
    for kind, count in dead { by_kind[kind] += count * mass }
  }

  highest = by_count.max() else panic("a force can lose no units")
  Losses {
    average: average(by_kind.sum()),
    most_likely: by_count.find_where(mass => mass >= highest - noise)
      else panic("one count has the highest chance"),
    by_kind: by_kind.map(weighted => average(weighted)),
  }
}

// Rounds a sum of counts, each times its mass. A half goes up.
fn average(weighted: Int) -> Average {
  Average.from_ratio(weighted + noise, certain, :half_up) else panic("a force is small")
}
