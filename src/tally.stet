// Where a battle's probability ends up.
import ./battle { max_force_health }
import ./mass { Mass, certain }

pub type Outcome =
  | attacker_victory
  | defender_victory
  | attacker_retreat
  | defender_retreat
  | both_retreat
  | both_destroyed
  | stalemate
  | unresolved

// How many wounds each side has taken.
pub data Position { attacker: Int, defender: Int }

pub type Tally {
  pub readonly by_outcome: List<Mass>,
  pub readonly by_attacker_wounds: List<Mass>,
  pub readonly by_defender_wounds: List<Mass>,
}
  claim @by_outcome.size == Outcome.all.size

  // Whatever has an outcome counts once toward each side's losses.
  claim @by_attacker_wounds.sum() == @by_outcome.sum()
  claim @by_defender_wounds.sum() == @by_outcome.sum()

pub fn Tally.new(attacker_health: Int, defender_health: Int) -> Tally {
  proved require 0 <= attacker_health <= max_force_health, 0 <= defender_health <= max_force_health

  claim result.extent() == (attacker_health, defender_health)
  claim result.total() == 0 and result.get(:unresolved) == 0

  Tally {
    by_outcome: List<Mass>.filled(Outcome.all.size, 0),
    by_attacker_wounds: List<Mass>.filled(attacker_health + 1, 0),
    by_defender_wounds: List<Mass>.filled(defender_health + 1, 0),
  }
}

pub spec fn Tally.total(self) -> Int { @by_outcome.sum() }

// The most wounds that the attacker and the defender can take.
pub spec fn Tally.extent(self) -> (Int, Int) {
  (@by_attacker_wounds.size - 1, @by_defender_wounds.size - 1)
}

pub fn Tally.get(self, outcome: Outcome) -> Mass { @by_outcome[Int(outcome)] }

pub fn Tally.add(edit self, outcome: Outcome, at: Position, mass: Mass) {
  proved require 0 <= at.attacker <= @extent().0, 0 <= at.defender <= @extent().1
  proved require @total() + mass <= certain

  claim never panics
  claim @extent() == (old self).extent()
  claim @total() == (old self).total() + mass
  claim every other: Outcome {
    @get(other) == (old self).get(other) + if other == outcome { mass } else { 0 }
  }

  @by_outcome[Int(outcome)] += mass
  @by_attacker_wounds[at.attacker] += mass
  @by_defender_wounds[at.defender] += mass
}
