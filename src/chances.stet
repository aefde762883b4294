// Rounds a tally to the percentages that are reported.
import decimal
import json { Json }
import ./mass { certain }
import ./places { Figures, Places, are_shortened, full_places, rank, shorten }
import ./tally { Outcome, Tally }

pub type Points = Decimal(6)
pub type Percent = Points where 0 <= it <= 100

pub type Chances {
  pub readonly attacker_victory: Percent,
  pub readonly defender_victory: Percent,
  pub readonly attacker_retreat: Percent,
  pub readonly defender_retreat: Percent,
  pub readonly both_retreat: Percent,
  pub readonly both_destroyed: Percent,
  pub readonly stalemate: Percent,
  pub readonly unresolved: Percent,
}
  claim @attacker_victory
      + @defender_victory
      + @attacker_retreat
      + @defender_retreat
      + @both_retreat
      + @both_destroyed
      + @stalemate
      + @unresolved
    == 100
  claim (@attacker_victory + @defender_victory).units % step == 0
  claim (@attacker_retreat + @defender_retreat).units % step == 0

pub Chances is Json  // Tests read replies with this. The server writes them by written.stet.

pub fn Chances.get(self, outcome: Outcome) -> Percent {
  match outcome {
    :attacker_victory => @attacker_victory
    :defender_victory => @defender_victory
    :attacker_retreat => @attacker_retreat
    :defender_retreat => @defender_retreat
    :both_retreat => @both_retreat
    :both_destroyed => @both_destroyed
    :stalemate => @stalemate
    :unresolved => @unresolved
  }
}

// Evenly matched sides have to show the same number, which they couldn't if they had an odd number
// of millionths to share. So a pair of mirrored outcomes is first rounded as one, in steps of two.
const step = 2
const steps_in_all = 100_000_000 / step

// Less than three millionths of a point from the mass, and exactly 0 if that is.
spec fn shows(chance: Percent, mass: Int) -> Bool {
  (chance.units * certain - 100_000_000 * mass).abs() < 3 * certain and (mass > 0 or chance == 0)
}

pub fn Chances.of(tally: Tally) -> Chances {
  proved require tally.total() == certain

  claim never panics
  claim shows(result.attacker_victory, tally.get(:attacker_victory))
  claim shows(result.defender_victory, tally.get(:defender_victory))
  claim shows(result.attacker_retreat, tally.get(:attacker_retreat))
  claim shows(result.defender_retreat, tally.get(:defender_retreat))
  claim shows(result.both_retreat, tally.get(:both_retreat))
  claim shows(result.both_destroyed, tally.get(:both_destroyed))
  claim shows(result.stalemate, tally.get(:stalemate))
  claim shows(result.unresolved, tally.get(:unresolved))

  victories = (tally.get(:attacker_victory), tally.get(:defender_victory))
  retreats = (tally.get(:attacker_retreat), tally.get(:defender_retreat))
  masses = [
    victories.0 + victories.1,
    retreats.0 + retreats.1,
    tally.get(:both_retreat),
    tally.get(:both_destroyed),
    tally.get(:stalemate),
    tally.get(:unresolved),
  ]
  steps = decimal.split_by_weights(steps_in_all, masses) else panic("a tally isn't empty")
  (attacker_victory, defender_victory) = split_pair(steps[0], victories.0, victories.1)
  (attacker_retreat, defender_retreat) = split_pair(steps[1], retreats.0, retreats.1)
  Chances {
    attacker_victory,
    defender_victory,
    attacker_retreat,
    defender_retreat,
    both_retreat: percent(steps[2]),
    both_destroyed: percent(steps[3]),
    stalemate: percent(steps[4]),
    unresolved: percent(steps[5]),
  }
}

fn percent(steps: Int) -> Percent { Points.units(steps * step) }

fn split_pair(steps: Int, first_mass: Int, second_mass: Int) -> (Percent, Percent) {
  proved require first_mass >= 0, second_mass >= 0, first_mass + second_mass <= certain
  proved require (steps * certain - steps_in_all * (first_mass + second_mass)).abs() < certain

  claim never panics
  claim result.0.units + result.1.units == steps * step
  claim shows(result.0, first_mass) and shows(result.1, second_mass)

  if steps == 0 { return (0, 0) }
  first = percent(steps).mul_div(first_mass, first_mass + second_mass, :half_even)
    else panic("only a possible outcome is given steps")
  proof rounding_twice_stays_close(steps, first.units, first_mass, first_mass + second_mass)
  proof rounding_twice_stays_close(
    steps,
    steps * step - first.units,
    second_mass,
    first_mass + second_mass,
  )
  (first, percent(steps) - first)
}

// A pair is under one step from its mass, and its split adds at most half a millionth.
proof fn rounding_twice_stays_close(steps: Int, units: Int, mass: Int, pair_mass: Int) {
  require 0 <= mass <= pair_mass, pair_mass > 0
  require (steps * certain - steps_in_all * pair_mass).abs() < certain
  require 2 * (units * pair_mass - steps * step * mass).abs() <= pair_mass

  claim (units * certain - 100_000_000 * mass).abs() < 3 * certain

  spec pair_error = steps * certain - steps_in_all * pair_mass
  spec error = units * certain - 100_000_000 * mass
  prove -certain * mass <= pair_error * mass <= certain * mass

  // The error is the split's own, plus this outcome's share of the pair's.
  prove error * pair_mass
    == certain * (units * pair_mass - steps * step * mass) + step * pair_error * mass
  prove -3 * certain * pair_mass < error * pair_mass < 3 * certain * pair_mass
}

pub fn Chances.swapped(self) -> Chances {
  Chances {
    ..self,
    attacker_victory: @defender_victory,
    defender_victory: @attacker_victory,
    attacker_retreat: @defender_retreat,
    defender_retreat: @attacker_retreat,
  }
}

// Shares each pair of mirrored outcomes equally between the sides.
pub fn Chances.evened(self) -> Chances {
  claim 2 * result.attacker_victory.units == @attacker_victory.units + @defender_victory.units
  claim 2 * result.attacker_retreat.units == @attacker_retreat.units + @defender_retreat.units
  claim result.defender_victory == result.attacker_victory
  claim result.defender_retreat == result.attacker_retreat
  claim (result.both_retreat, result.both_destroyed, result.stalemate, result.unresolved)
    == (@both_retreat, @both_destroyed, @stalemate, @unresolved)

  victory = Points.units((@attacker_victory + @defender_victory).units / 2)
  retreat = Points.units((@attacker_retreat + @defender_retreat).units / 2)
  Chances {
    ..self,
    attacker_victory: victory,
    defender_victory: victory,
    attacker_retreat: retreat,
    defender_retreat: retreat,
  }
}

fn Chances.figures(self) -> Figures {
  claim every outcome: Outcome { result[rank(outcome)] == @get(outcome).units }

  var figures = [0; 8]
  for outcome in Outcome.all { figures[rank(outcome)] = @get(outcome).units }
  figures
}

// Rounds each chance to this many places. A tie between the sides is settled by their figures, and
// not by which is the attacker, so that swapping the armies still swaps their odds.
pub fn Chances.shortened(self, places: Places) -> Chances {
  claim never panics
  claim are_shortened(result.figures(), @figures(), places)
  claim (result.unresolved > 0) == (@unresolved > 0)
  claim every at in 0..8 {
    result.figures()[at] < 100_000_000 or @figures()[at] >= 99_999_950
  }

  claim if places == 6 { result == self }
  claim if self == @swapped() { result == result.swapped() }

  if places == full_places { return self }
  if (@attacker_victory, @attacker_retreat) < (@defender_victory, @defender_retreat) {
    @swapped().shortened_as_given(places).swapped()
  } else {
    @shortened_as_given(places)
  }
}

fn Chances.shortened_as_given(self, places: Places) -> Chances {
  proved require places < full_places

  claim never panics
  claim are_shortened(result.figures(), @figures(), places)
  claim (result.unresolved > 0) == (@unresolved > 0)
  claim every at in 0..8 {
    result.figures()[at] < 100_000_000 or @figures()[at] >= 99_999_950
  }

  claim if self == @swapped() { result == result.swapped() }

  short = shorten(@figures(), places)
  Chances {
    attacker_victory: Points.units(short[rank(:attacker_victory)]),
    defender_victory: Points.units(short[rank(:defender_victory)]),
    attacker_retreat: Points.units(short[rank(:attacker_retreat)]),
    defender_retreat: Points.units(short[rank(:defender_retreat)]),
    both_retreat: Points.units(short[rank(:both_retreat)]),
    both_destroyed: Points.units(short[rank(:both_destroyed)]),
    stalemate: Points.units(short[rank(:stalemate)]),
    unresolved: Points.units(short[rank(:unresolved)]),
  }
}
