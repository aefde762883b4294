// Carries a battle's probability through one round after another, until all of it has ended.
//
// Wounds always go to the unit in front, so the two sides' totals of wounds are the whole state of
// a battle. A grid holds the probability of each such position.
import ./battle { Army, Battle, Count, Distance, Faces, max_force_health }
import ./mass { Mass, Splitter, certain, ratio, share }
import ./tally { Outcome, Position, Tally }
import ./volley { Volley, Volleys }
import ./effort {
  all_cells, exchange_work, max_work_past_limit, next_cell, round_work, volleys_work, work_before,
}

// An army, with what can be worked out before its rounds at one distance.
type Fighter {
  health: Int,
  survivors: List<Count>,  // For each number of wounds.
  holding: List<Mass>,     // The chance of not fleeing after a round, for each number of wounds.
  volleys: Volleys,
}
  claim @survivors.size == @health + 1 and @holding.size == @health + 1
  claim every left in @survivors { 0 <= left <= @volleys.shooters() }

fn Fighter.new(die: Faces, army: Army, enemy: Army, distance: Distance) -> Fighter {
  claim never panics
  claim result.health == army.force.health()
  claim result.volleys.target_health() == enemy.force.health()

  health = army.force.health()
  survivors = List.filled_by(health + 1, wounds => army.force.survivors(wounds))
  holding = survivors.map(left => ratio(army.holding_faces(die, left), die))
  Fighter { health, survivors, holding, volleys: Volleys(die, army, enemy, distance) }
}

// Moves one closer, to `distance`. Its volleys only change if more dice are in range there. Returns
// the work it took.
fn Fighter.close_to(edit self, distance: Distance, die: Faces, army: Army, enemy: Army) -> Int {
  proved require distance < 3
  proved require @health == army.force.health(), @volleys.target_health() == enemy.force.health()

  claim never panics
  claim @health == army.force.health() and @volleys.target_health() == enemy.force.health()
  claim 0 <= result and 2 * result <= max_work_past_limit

  dice = army.force.dice_at(distance)
  if dice == army.force.dice_at(distance + 1) { return 0 }
  self = Fighter(die, army, enemy, distance)
  volleys_work(dice, enemy.force.health())
}

fn Fighter.volley(self, own_wounds: Int, enemy_wounds: Int) -> read Volley {
  proved require 0 <= own_wounds <= @health, 0 <= enemy_wounds <= @volleys.target_health()

  @volleys.get(@survivors[own_wounds], enemy_wounds)
}

fn Fighter.is_stuck(self, own_wounds: Int, enemy_wounds: Int) -> Bool {
  proved require 0 <= own_wounds <= @health, 0 <= enemy_wounds <= @volleys.target_health()

  @holding[own_wounds] == certain and @volley(own_wounds, enemy_wounds).is_harmless()
}

// The distance is 0 once the approach is over.
type Field {
  attacker: Fighter,
  defender: Fighter,
  attacker_strikes_first: Bool,
  distance: Distance,
}
  claim 0 <= @attacker.health <= max_force_health and 0 <= @defender.health <= max_force_health
  claim @attacker.volleys.target_health() == @defender.health
  claim @defender.volleys.target_health() == @attacker.health

spec fn Field.is_for(self, battle: Battle) -> Bool {
  @attacker.health == battle.attacker.force.health()
    and @defender.health == battle.defender.force.health()
}

fn Field.new(battle: Battle, distance: Distance) -> Field {
  claim result.is_for(battle)

  Field {
    attacker: Fighter(battle.rules.die, battle.attacker, battle.defender, distance),
    defender: Fighter(battle.rules.die, battle.defender, battle.attacker, distance),
    attacker_strikes_first: battle.rules.first_strike == :attacker,
    distance,
  }
}

// Brings the armies one closer. Returns the work it took, which has to be counted, or a search's
// approaches could keep it busy for longer than all of its rounds.
fn Field.close_in(edit self, battle: Battle) -> Int {
  proved require @distance > 0, @is_for(battle)

  claim never panics
  claim @is_for(battle)
  claim 0 <= result <= max_work_past_limit

  Battle { attacker, defender, rules } = battle
  @distance -= 1
  @attacker.close_to(@distance, rules.die, attacker, defender)
    + @defender.close_to(@distance, rules.die, defender, attacker)
}

// The grid has a row for each number of wounds on the defender.
fn Field.row_size(self) -> Int { @attacker.health + 1 }

spec fn Field.cells(self) -> Int { (@attacker.health + 1) * (@defender.health + 1) }

fn Field.empty_grid(self) -> List<Mass> {
  claim result.size == @cells() and result.sum() == 0

  List<Mass>.filled(@row_size() * (@defender.health + 1), 0)
}

spec fn Field.has(self, at: Position) -> Bool {
  0 <= at.attacker <= @attacker.health and 0 <= at.defender <= @defender.health
}

spec fn Field.fits(self, tally: Tally) -> Bool {
  tally.extent() == (@attacker.health, @defender.health)
}

fn Field.position(self, cell: Int) -> Position {
  claim if 0 <= cell < @cells() { @has(result) }

  Position { attacker: cell % @row_size(), defender: cell / @row_size() }
}

// Shares out `mass` among the cells from `start` on, by the number of wounds that the volley deals.
fn spread(mass: Mass, volley: Volley, edit grid: List<Mass>, start: Int) {
  proved require 0 <= start, start + volley.exactly.size <= grid.size, grid.sum() + mass <= certain

  claim never panics
  claim grid.size == (old grid).size and grid.sum() == (old grid).sum() + mass

  var splitter = Splitter(mass)
  for dealt, chance in volley.exactly {
    invariant splitter.whole == mass and splitter.chances == volley.exactly[..dealt].sum()
    invariant grid.sum() == (old grid).sum() + splitter.given

    grid[start + dealt] += splitter.part(chance)
  }
}

// Rolls both sides' dice from one position, into the next round's grid. Returns the work it took.
fn Field.exchange(self, at: Position, mass: Mass, edit next: List<Mass>) -> Int {
  proved require @has(at), next.size == @cells(), next.sum() + mass <= certain

  claim never panics
  claim next.size == (old next).size and next.sum() == (old next).sum() + mass
  claim 0 <= result <= exchange_work(@attacker.health - at.attacker, @defender.health - at.defender)

  attack = @attacker.volley(at.attacker, at.defender)
  var splitter = Splitter(mass), work = attack.exactly.size
  for dealt, chance in attack.exactly {
    invariant splitter.whole == mass and splitter.chances == attack.exactly[..dealt].sum()
    invariant next.sum() == (old next).sum() + splitter.given
    invariant 0 <= work <= attack.exactly.size + dealt * (@attacker.health - at.attacker + 1)

    part = splitter.part(chance)
    if part == 0 { continue }
    felt = if @attacker_strikes_first { dealt } else { 0 }
    defense = @defender.volley(at.defender + felt, at.attacker)
    spread(part, defense, edit next, (at.defender + dealt) * @row_size() + at.attacker)
    work += defense.exactly.size
  }

  work
}

fn Field.destruction(self, at: Position) -> Outcome? {
  match (at.attacker == @attacker.health, at.defender == @defender.health) {
    (true, true) => :both_destroyed
    (false, true) => :attacker_victory
    (true, false) => :defender_victory
    (false, false) => none
  }
}

// Whether no later round could change anything. During the approach, more units may yet roll.
fn Field.is_deadlocked(self, at: Position) -> Bool {
  proved require @has(at)

  @distance == 0
    and @attacker.is_stuck(at.attacker, at.defender)
    and @defender.is_stuck(at.defender, at.attacker)
}

// Tallies the part of `mass` in which either side flees, and returns the rest.
fn Field.roll_to_flee(self, at: Position, mass: Mass, edit tally: Tally) -> Mass {
  proved require @has(at), @fits(tally), tally.total() + mass <= certain

  claim never panics
  claim @fits(tally)
  claim tally.total() + result == (old tally).total() + mass
  claim tally.get(:unresolved) == (old tally).get(:unresolved)

  // It's the part that stays that is rounded down, or the last specks of it would stay forever.
  attacker_holds = share(mass, @attacker.holding[at.attacker])
  attacker_flees = mass - attacker_holds
  both_hold = share(attacker_holds, @defender.holding[at.defender])
  only_attacker_flees = share(attacker_flees, @defender.holding[at.defender])
  tally.add(:attacker_retreat, at, only_attacker_flees)
  tally.add(:defender_retreat, at, attacker_holds - both_hold)
  tally.add(:both_retreat, at, attacker_flees - only_attacker_flees)
  both_hold
}

// Tallies the part of `mass` that ends at this position after a round, and returns the rest.
fn Field.settle(self, at: Position, mass: Mass, is_last_round: Bool, edit tally: Tally) -> Mass {
  proved require @has(at), @fits(tally), tally.total() + mass <= certain

  claim never panics
  claim @fits(tally)
  claim tally.total() + result == (old tally).total() + mass
  claim tally.get(:unresolved) == (old tally).get(:unresolved)

  if @destruction(at) is some(outcome) {
    tally.add(outcome, at, mass)
    return 0
  }

  staying = @roll_to_flee(at, mass, edit tally)
  if is_last_round or @is_deadlocked(at) {
    tally.add(:stalemate, at, staying)
    return 0
  }

  staying
}

// Plays a round from every position in the grid. Returns the work it took.
fn Field.play_round(self, edit grid: List<Mass>, is_last_round: Bool, edit tally: Tally) -> Int {
  proved require grid.size == @cells(), @fits(tally), tally.total() + grid.sum() <= certain

  claim never panics
  claim terminates
  claim grid.size == @cells() and @fits(tally)
  claim @cells() <= result <= round_work(@attacker.health, @defender.health) <= max_work_past_limit
  claim tally.total() + grid.sum() == (old tally).total() + (old grid).sum()
  claim tally.get(:unresolved) == (old tally).get(:unresolved)

  var next = @empty_grid(), work = grid.size
  for cell, mass in grid {
    invariant next.size == @cells() and next.sum() == grid[..cell].sum()
    invariant @cells() <= work <= @cells() + work_before(cell, @attacker.health, @defender.health)
    invariant work <= @cells() + cell * exchange_work(max_force_health, max_force_health)

    proof next_cell(cell, @attacker.health, @defender.health)
    if mass > 0 { work += @exchange(@position(cell), mass, edit next) }
  }

  for cell in 0..next.size {
    invariant tally.total() + next.sum() == (old tally).total() + grid.sum()

    if next[cell] > 0 {
      next[cell] = @settle(@position(cell), next[cell], is_last_round, edit tally)
    }
  }

  proof all_cells(@attacker.health, @defender.health)
  grid = next
  work
}

// Tallies what's still being fought. None of it counts toward any other outcome.
fn Field.abandon(self, grid: [Mass], edit tally: Tally) {
  proved require grid.size == @cells(), @fits(tally), tally.total() + grid.sum() <= certain

  claim never panics
  claim @fits(tally)
  claim tally.total() == (old tally).total() + grid.sum()
  claim tally.get(:unresolved) == (old tally).get(:unresolved) + grid.sum()

  for cell, mass in grid { tally.add(:unresolved, @position(cell), mass) }
}

// `work` counts steps and not time, so it's the same on every run. It leaves out what's done
// before the first round, which the size of a force already bounds.
pub data Fought { tally: Tally, work: Int }

// Plays whole rounds until the battle has surely ended, or its work has reached `work_limit`. If
// the defender strikes first, swap the battle.
pub fn fight(battle: Battle, work_limit: Size) -> Fought {
  proved require battle.rules.first_strike != :defender

  claim never panics
  claim terminates
  claim 0 <= result.work < max(work_limit, 1) + max_work_past_limit
  claim result.tally.total() == certain
  claim result.tally.get(:unresolved) == 0 or result.work >= work_limit

  var field = Field(battle, battle.opening_distance())
  var tally = Tally(field.attacker.health, field.defender.health)
  var grid = field.empty_grid(), round = 0, work = 0
  grid[0] = certain
  while work < work_limit and grid.any(mass => mass > 0) {
    // All of the probability has either ended or is still on the field.
    invariant tally.total() + grid.sum() == certain
    invariant tally.get(:unresolved) == 0 and field.fits(tally) and 0 <= round <= work
    invariant field.is_for(battle) and grid.size == field.cells()
    decreases work_limit - work

    // The approach comes before round 1, so none of it is the last round.
    if field.distance == 0 { round += 1 }
    work += field.play_round(edit grid, round == battle.rules.max_rounds, edit tally)
    if field.distance > 0 and work < work_limit and grid.any(mass => mass > 0) {
      work += field.close_in(battle)
    }
  }

  field.abandon(grid, edit tally)
  Fought { tally, work }
}
