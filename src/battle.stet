// A battle as the editor describes it: two forces, and the rules that they fight by.
import json { Json }

// The forces have to be small, since the work grows with the product of their health.
pub const max_force_health = 100
const max_kinds = 12

pub type Name = Text where 1 <= it.size <= 64
pub type Count = Int where 0 <= it <= max_force_health
pub type Health = Int where 1 <= it <= max_force_health
pub type Damage = Int where 1 <= it <= 100
pub type Distance = Int where 0 <= it <= 3
pub type Dice = Int where 0 <= it <= 10
pub type Faces = Int where 2 <= it <= 100
pub type Roll = Int where 1 <= it <= 100
pub type Rating = Int where 0 <= it <= 100
pub type LossPercent = Int where 0 <= it <= 100
pub type Rounds = Int where it >= 1
pub type Bonus = Int where -100 <= it <= 100

// A die that hits, and shows `on` or more, can't be blocked. By default it deals the kind's damage.
pub data Critical is Json { on: Roll, damage: Damage? = none }

// One kind of unit, and how many of them a force has.
pub data Kind is Json {
  name: Name,
  count: Count,
  hit_on: Roll,    // The lowest roll that hits.
  dice: Dice = 1,  // How many dice each unit rolls in a round.
  health: Health = 1,
  armor: Rating = 0,   // The highest roll that blocks a hit.
  pierce: Rating = 0,  // How much of the target's armor this unit ignores.
  damage: Damage = 1,  // The health that a hit takes from the unit in front.
  reroll: Rating = 0,  // The highest miss that's rolled once more.
  critical: Critical? = none,
  range: Distance = 0,  // The farthest that it can roll from, while the armies close.
}

pub fn Kind.dice_at(self, distance: Distance) -> Dice {
  if @range >= distance { @dice } else { 0 }
}

// Once a force has lost `at_losses` percent of its units, it rolls a die after every round, and
// flees if that's above its morale. By default it fights to the death.
pub data Flee is Json { at_losses: LossPercent, morale: Rating = 0 }

// The kinds are listed from front to back, and wounds always go to the unit in front.
pub data Force is Json { units: List<Kind>, flee: Flee = Flee { at_losses: 100 } }
  where 1 <= units.size <= max_kinds, "must list 1 to 12 kinds of unit",
    units.sum(kind => kind.count * kind.health) <= max_force_health,
    "can't have more than 100 health in all"

pub fn Force.size(self) -> Int {
  claim 0 <= result <= @health()

  @units.sum(kind => kind.count)
}

pub fn Force.health(self) -> Int {
  claim 0 <= result <= max_force_health

  @units.sum(kind => kind.count * kind.health)
}

// How many dice the whole force rolls in a round at this distance.
pub fn Force.dice_at(self, distance: Distance) -> Int {
  claim 0 <= result <= 10 * @health()

  @units.sum(kind => kind.count * kind.dice_at(distance))
}

fn Force.longest_range(self) -> Distance {
  @units.filter(kind => kind.count > 0).map(kind => kind.range).max() else 0
}

// The wounds that it takes to kill all that stand in front of this kind.
pub spec fn Force.health_ahead_of(self, kind: Int) -> Int {
  @units.first_items(kind).sum(ahead => ahead.count * ahead.health)
}

pub spec fn Force.dead_of_kind(self, kind: Int, wounds: Int) -> Int {
  listed = @units.get(kind) else return 0
  min(max(wounds - @health_ahead_of(kind), 0) / listed.health, listed.count)
}

pub spec fn Force.dead(self, wounds: Int) -> Int {
  range_list(0, @units.size).sum(kind => @dead_of_kind(kind, wounds))
}

// How many of each kind this many wounds kill. A wounded unit fights on at full strength.
pub fn Force.dead_by_kind(self, wounds: Int) -> List<Count> {
  proved require wounds >= 0

  claim result.size == @units.size
  claim every kind in 0..@units.size { result[kind] == @dead_of_kind(kind, wounds) }
  claim result.sum() == @dead(wounds) and result.sum() <= @size()

  var dead = List<Count>(), unassigned = wounds
  for at, kind in @units {
    invariant dead.size == at and unassigned == max(wounds - @health_ahead_of(at), 0)
    invariant every done in 0..at { dead[done] == @dead_of_kind(done, wounds) }
    invariant 0 <= dead.sum() <= @units[..at].sum(done => done.count)

    taken = min(unassigned, kind.count * kind.health)
    dead.push(taken / kind.health)
    unassigned -= taken
  }

  dead
}

pub fn Force.survivors(self, wounds: Int) -> Count {
  proved require wounds >= 0

  claim result <= @size()

  @size() - @dead_by_kind(wounds).sum()
}

// What the terrain adds to one side's hit rolls, armor and morale.
pub data Ground is Json { hit: Bonus = 0, armor: Bonus = 0, morale: Bonus = 0 }

pub data Terrain is Json { attacker: Ground = Ground {}, defender: Ground = Ground {} }

// A force, and the ground that it stands on.
pub data Army { force: Force, ground: Ground = Ground {} }

// How many faces of the die keep the army on the field, after a round that leaves it these
// survivors.
pub fn Army.holding_faces(self, die: Faces, survivors: Count) -> Int {
  // The roll begins with the loss that reaches the percentage, whatever the size of the force.
  claim if survivors <= @force.size() and @force.size() > 0 {
    percent_lost = 100 * (@force.size() - survivors) / @force.size()
    morale = @force.flee.morale + @ground.morale
    result == if percent_lost < @force.flee.at_losses { die } else { min(max(morale, 0), die) }
  }

  size = @force.size()
  if (size - survivors) * 100 < @force.flee.at_losses * size { return die }
  faces_up_to(die, @force.flee.morale + @ground.morale)
}

pub type Side = attacker | defender

pub fn Side.other(self) -> Side {
  if self is :attacker { :defender } else { :attacker }
}

pub data Rules is Json {
  die: Faces = 6,
  max_rounds: Rounds? = none,  // A battle that's still on after this round is a stalemate.
  first_strike: Side? = none,  // Only the survivors of this side's dice roll in the same round.
}

pub data Battle { attacker: Army, defender: Army, rules: Rules = Rules {} }

// How far apart the armies start. There's an approach round at each distance from this down to 1.
pub fn Battle.opening_distance(self) -> Distance {
  max(@attacker.force.longest_range(), @defender.force.longest_range())
}

// The same battle, with the two armies' roles exchanged. Each keeps its ground, and its first
// strike.
pub fn Battle.swapped(self) -> Battle {
  rules = Rules { ..@rules, first_strike: @rules.first_strike.map(side => side.other()) }
  Battle { attacker: @defender, defender: @attacker, rules }
}

// Counts the faces of a die that show `number` or less.
pub fn faces_up_to(die: Faces, number: Int) -> Int { number.clamp(0, die) }
