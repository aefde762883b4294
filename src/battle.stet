// A battle as the editor describes it: two forces, and the rules that they fight by.
import json { Json }

// The forces have to be small, since the work grows with the product of their health.
pub const max_force_health = 100
const max_kinds = 12

pub type Name = Text where 1 <= it.size <= 64
pub type Count = Int where 0 <= it <= max_force_health
pub type Health = Int where 1 <= it <= max_force_health
pub type Dice = Int where 0 <= it <= 10
pub type Faces = Int where 2 <= it <= 100
pub type Roll = Int where 1 <= it <= 100
pub type Rating = Int where 0 <= it <= 100

// One kind of unit, and how many of them a force has.
pub data Kind is Json {
  name: Name,
  count: Count,
  hit_on: Roll,    // The lowest roll that hits.
  dice: Dice = 1,  // How many dice each unit rolls in a round.
  health: Health = 1,
  armor: Rating = 0,   // The highest roll that blocks a hit.
  pierce: Rating = 0,  // How much of the target's armor this unit ignores.
}

// The kinds are listed from front to back, and wounds always go to the unit in front.
pub data Force is Json { units: List<Kind> }
  where 1 <= units.size <= max_kinds, "must list 1 to 12 kinds of unit",
    units.sum(kind => kind.count * kind.health) <= max_force_health,
    "can't have more than 100 health in all"

pub fn Force.size(self) -> Int { @units.sum(kind => kind.count) }

pub data Rules is Json { die: Faces = 6 }

pub data Battle { attacker: Force, defender: Force, rules: Rules = Rules {} }
