// Shortens percentages to fewer places, so that they still total 100 and equal sides stay equal.
import arrays
import decimal

pub const full_places = 6
pub type Places = Int where 0 <= it <= full_places

// What a 1 in the last place is worth, in millionths of a point.
pub table last_place(places: Places) -> Int {
  0 => 1_000_000
  1 => 100_000
  2 => 10_000
  3 => 1000
  4 => 100
  5 => 10
  6 => 1
}

// In millionths of a point. The first four are outcomes that belong to neither side. Then come the
// two sides' victories, and their retreats.
pub type Figures = [Int; 8]

// The same, counted in units of the last place.
type Shares = [Int; 8]

// Each figure gets its nearest, if those total 100. Otherwise the ones that are closest to halfway
// go the other way. Of two that are as close, the earlier is rounded up.
pub fn shorten(figures: Figures, places: Places) -> Figures {
  unit = last_place(places)
  split = decimal.split_by_weights(100_000_000 / unit, figures) else panic("the figures total 100")
  var shares: Shares = arrays.filled_by(at => split[at])
  if sides_are_equal(figures) { shares = nearest_with_equal_sides(shares, figures, unit) }
  arrays.map(shares, share => share * unit)
}

fn sides_are_equal(figures: Figures) -> Bool {
  figures[4] == figures[5] and figures[6] == figures[7]
}

// The sides can't share an odd unit. So another possible outcome takes it from them, or gives them
// one more, whichever leaves the figures nearest.
fn nearest_with_equal_sides(shares: Shares, figures: Figures, unit: Int) -> Shares {
  if shares[4..].sum() % 2 == 0 { return evened(shares, 0, 0) }

  var choices = List<Shares>()
  for other in 0..4 {
    if figures[other] > 0 { choices.push(evened(shares, other, 1)) }
  }

  for other in reverse 0..4 {
    if shares[other] > 0 { choices.push(evened(shares, other, -1)) }
  }

  choices.min_by(choice => squared_error(choice, figures, unit))
    else panic("the total is even, so another outcome has a share")
}

// Moves this many units from the sides to another outcome, and gives each side half of the rest.
fn evened(shares: Shares, other: Int, moved: Int) -> Shares {
  victory = if moved < 0 { max(shares[4], shares[5]) } else { min(shares[4], shares[5]) }
  retreat = (shares[4..].sum() - moved) / 2 - victory
  var even = [shares[0], shares[1], shares[2], shares[3], victory, victory, retreat, retreat]
  even[other] += moved
  even
}

fn squared_error(shares: Shares, figures: Figures, unit: Int) -> Int {
  var total = 0
  for at, share in shares { total += (share * unit - figures[at]).pow(2) }
  total
}
