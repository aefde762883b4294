// Where a battle's probability ends up.
import ./mass { Mass }

pub type Outcome =
  | attacker_victory
  | defender_victory
  | attacker_retreat
  | defender_retreat
  | both_retreat
  | both_destroyed
  | stalemate
  | unresolved

pub type Tally { pub readonly by_outcome: List<Mass> }

pub fn Tally.new() -> Tally {
  claim result.total() == 0

  Tally { by_outcome: List<Mass>.filled(Outcome.all.size, 0) }
}

pub spec fn Tally.total(self) -> Int { @by_outcome.sum() }

pub fn Tally.get(self, outcome: Outcome) -> Mass { @by_outcome[Int(outcome)] }

pub fn Tally.add(edit self, outcome: Outcome, mass: Mass) {
  claim @total() == (old self).total() + mass

  @by_outcome[Int(outcome)] += mass
}
