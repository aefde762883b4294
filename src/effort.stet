// Bounds the work of a round, and of closing in by one distance. Either may begin just short of the
// work limit, and neither is interrupted, so the larger is how far a battle can run past it.
import ./battle { max_force_health }

// The largest round, between two forces of 100 health. It takes 10,201 steps for its 101 × 101
// positions, and 5,151 × 5,252 for the exchanges from them. Closing in takes at most 10,302,000,
// to work out both sides' volleys again. README.md gives this number.
pub const max_work_past_limit = 27_063_253

claim max_work_past_limit == round_work(max_force_health, max_force_health)

// Working out a force's volleys takes a step for each die, from each number of wounds that the
// target may have, to each number that it may then reach.
pub fn volleys_work(dice: Int, target_health: Int) -> Int {
  proved require 0 <= dice <= 10 * max_force_health, 0 <= target_health <= max_force_health

  // Closing in may do this for both sides.
  claim 0 <= result and 2 * result <= max_work_past_limit

  dice * ((target_health + 1) * (target_health + 2) / 2)
}

// From one position, where the two sides have this much health left. Each number of wounds that
// the attacker may deal is a step, and so is each answer to it.
pub spec fn exchange_work(attacker: Int, defender: Int) -> Int { (defender + 1) * (attacker + 2) }

// 1 + 2 + … + n
spec fn triangle(n: Int) -> Int {
  claim 2 * result == max(n, 0) * (max(n, 0) + 1)

  if n <= 0 { 0 } else { n + triangle(n - 1) }
}

// A step for each position, and an exchange from every one of them.
pub spec fn round_work(attacker: Int, defender: Int) -> Int {
  (attacker + 1) * (defender + 1) + triangle(defender + 1) * (triangle(attacker + 2) - 1)
}

// The exchanges from the whole rows above this cell of the grid, and from the start of its own.
pub spec fn work_before(cell: Int, attacker: Int, defender: Int) -> Int {
  if attacker < 0 { return 0 }
  rows_left = defender + 1 - cell / (attacker + 1)
  (triangle(defender + 1) - triangle(rows_left)) * (triangle(attacker + 2) - 1)
    + rows_left * (triangle(attacker + 2) - triangle(attacker + 2 - cell % (attacker + 1)))
}

pub proof fn next_cell(cell: Int, attacker: Int, defender: Int) {
  require attacker >= 0, defender >= 0, 0 <= cell < (attacker + 1) * (defender + 1)

  claim work_before(cell + 1, attacker, defender)
    == work_before(cell, attacker, defender)
      + exchange_work(attacker - cell % (attacker + 1), defender - cell / (attacker + 1))
}

pub proof fn all_cells(attacker: Int, defender: Int) {
  require 0 <= attacker <= max_force_health, 0 <= defender <= max_force_health

  spec cells = (attacker + 1) * (defender + 1)
  claim cells + work_before(cells, attacker, defender) == round_work(attacker, defender)
  claim round_work(attacker, defender) <= max_work_past_limit
}
