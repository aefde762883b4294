// Rounds a tally to the percentages that are reported.
import decimal
import json { Json }
import ./tally { Tally }

pub type Points = Decimal(6)
pub type Percent = Points where 0 <= it <= 100

pub type Chances {
  pub readonly attacker_victory: Percent,
  pub readonly defender_victory: Percent,
  pub readonly attacker_retreat: Percent,
  pub readonly defender_retreat: Percent,
  pub readonly both_retreat: Percent,
  pub readonly both_destroyed: Percent,
  pub readonly stalemate: Percent,
  pub readonly unresolved: Percent,
}
  claim @attacker_victory
      + @defender_victory
      + @attacker_retreat
      + @defender_retreat
      + @both_retreat
      + @both_destroyed
      + @stalemate
      + @unresolved
    == 100
  claim (@attacker_victory + @defender_victory).units % step == 0
  claim (@attacker_retreat + @defender_retreat).units % step == 0

pub Chances is Json

// Evenly matched sides have to show the same number, which they couldn't if they had an odd number
// of millionths to share. So a pair of mirrored outcomes is first rounded as one, in steps of two.
const step = 2
const steps_in_all = 100_000_000 / step

pub fn Chances.of(tally: Tally) -> Chances {
  victories = (tally.get(:attacker_victory), tally.get(:defender_victory))
  retreats = (tally.get(:attacker_retreat), tally.get(:defender_retreat))
  masses = [
    victories.0 + victories.1,
    retreats.0 + retreats.1,
    tally.get(:both_retreat),
    tally.get(:both_destroyed),
    tally.get(:stalemate),
    tally.get(:unresolved),
  ]
  steps = decimal.split_by_weights(steps_in_all, masses) else panic("a tally isn't empty")
  (attacker_victory, defender_victory) = split_pair(steps[0], victories.0, victories.1)
  (attacker_retreat, defender_retreat) = split_pair(steps[1], retreats.0, retreats.1)
  Chances {
    attacker_victory,
    defender_victory,
    attacker_retreat,
    defender_retreat,
    both_retreat: percent(steps[2]),
    both_destroyed: percent(steps[3]),
    stalemate: percent(steps[4]),
    unresolved: percent(steps[5]),
  }
}

fn percent(steps: Int) -> Percent { Points.units(steps * step) }

fn split_pair(steps: Int, first_mass: Int, second_mass: Int) -> (Percent, Percent) {
  claim result.0.units + result.1.units == steps * step

  if steps == 0 { return (0, 0) }
  first = percent(steps).mul_div(first_mass, first_mass + second_mass, :half_even)
    else panic("only a possible outcome is given steps")
  (first, percent(steps) - first)
}

pub fn Chances.swapped(self) -> Chances {
  Chances {
    ..self,
    attacker_victory: @defender_victory,
    defender_victory: @attacker_victory,
    attacker_retreat: @defender_retreat,
    defender_retreat: @attacker_retreat,
  }
}

// Shares each pair of mirrored outcomes equally between the sides.
pub fn Chances.evened(self) -> Chances {
  victory = Points.units((@attacker_victory + @defender_victory).units / 2)
  retreat = Points.units((@attacker_retreat + @defender_retreat).units / 2)
  Chances {
    ..self,
    attacker_victory: victory,
    defender_victory: victory,
    attacker_retreat: retreat,
    defender_retreat: retreat,
  }
}
