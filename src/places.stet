// Shortens chances to fewer places. A battle's eight still total 100, equal sides stay equal, and
// none misleads. A search's own chance, at the end of the file, stays on its side of the target.
import decimal
import ./tally { Outcome }

pub const full_places = 6
pub type Places = Int where 0 <= it <= full_places

// A search's chance has fewer places than the chances that are added up for it, so that their
// rounding can't make 1/3 + 1/6 miss a target of 50.
pub type SearchChance = Decimal(4)
const full_search_places = 4
pub type Target = SearchChance where 0 <= it <= 100

// What a 1 in the last place is worth, in millionths of a point.
pub table last_place(places: Places) -> Int {
  0 => 1_000_000
  1 => 100_000
  2 => 10_000
  3 => 1000
  4 => 100
  5 => 10
  6 => 1
}

// Each outcome's chance in millionths of a point, at that outcome's `rank`.
pub type Figures = [Int; 8]
type Rank = Int where 0 <= it < 8

// When two outcomes tie for a unit, the earlier gets it, so a change of order would change replies.
// The neutral outcomes, which belong to neither side, have to come before the sides' own.
pub table rank(outcome: Outcome) -> Rank {
  :unresolved       => 0
  :stalemate        => 1
  :both_destroyed   => 2
  :both_retreat     => 3
  :attacker_victory => 4
  :defender_victory => 5
  :attacker_retreat => 6
  :defender_retreat => 7
}

const neutral_count = 4
const unresolved = rank(:unresolved)

claim every outcome: Outcome {
  (rank(outcome) < neutral_count)
    == (outcome is :unresolved | :stalemate | :both_destroyed | :both_retreat)
}

fn victories(figures: Figures) -> (Int, Int) {
  (figures[rank(:attacker_victory)], figures[rank(:defender_victory)])
}

fn retreats(figures: Figures) -> (Int, Int) {
  (figures[rank(:attacker_retreat)], figures[rank(:defender_retreat)])
}

fn sides_are_equal(figures: Figures) -> Bool {
  victories(figures).0 == victories(figures).1 and retreats(figures).0 == retreats(figures).1
}

// The least figure that may be written 100. It's the least that reaches a target of 100.
const near_certainty = 99_999_950

// Figures, counted in units of the last place.
type Shares = [Int; 8]

// The shares total 100, and each is at most `error` millionths from its figure.
spec fn are_near(shares: Shares, figures: Figures, unit: Int, error: Int) -> Bool {
  shares.sum() * unit == 100_000_000 and every at in 0..8 {
    0 <= shares[at] <= 100_000_000
      and 0 <= figures[at] <= 100_000_000
      and (shares[at] * unit - figures[at]).abs() <= error
      and (figures[at] != 0 or shares[at] == 0)
  }
}

// Equal sides take an even number of units, so if only one other outcome is possible, it has to as
// well. Then a little that's unresolved can't be 0 or 1, and what's short of certain can't be 99 or
// 100.
spec fn is_cornered(figures: Figures, at: Int, unit: Int) -> Bool {
  sides_are_equal(figures)
    and 0 <= at < neutral_count
    and figures[at] == figures[..neutral_count].sum()
    and ((at == unresolved and figures[at] < unit) or 100_000_000 - unit < figures[at] < 99_999_950)
}

// Each is at most 1 off in its last place, or less than 2 where nothing else will do.
pub spec fn are_shortened(short: Figures, figures: Figures, places: Places) -> Bool {
  unit = last_place(places)
  every at in 0..8 {
    error = (short[at] - figures[at]).abs()
    short[at] % unit == 0
      and (error <= unit or (error < 2 * unit and is_cornered(figures, at, unit)))
      and (figures[at] != 0 or short[at] == 0)
  }
}

// Each figure gets its nearest, if those total 100. Otherwise the ones that are closest to halfway
// go the other way, as does one that would mislead. The earlier `rank` is favored in a tie.
pub fn shorten(figures: Figures, places: Places) -> Figures {
  proved require figures.all(figure => figure >= 0), figures.sum() == 100_000_000

  claim never panics
  claim result.sum() == 100_000_000
  claim result.all(figure => figure >= 0) and are_shortened(result, figures, places)
  claim if figures[unresolved] > 0 { result[unresolved] > 0 }
  claim every at in 0..8 { result[at] < 100_000_000 or figures[at] >= 99_999_950 }
  claim if sides_are_equal(figures) { sides_are_equal(result) }

  unit = last_place(places)
  split = decimal.split_by_weights(100_000_000 / unit, figures) else panic("the figures total 100")
  var shares = [split[0], split[1], split[2], split[3], split[4], split[5], split[6], split[7]]
  prove are_near(shares, figures, unit, unit - 1) and shares.sum() % 2 == 0
  shares = corrected(shares, figures, unit)
  if sides_are_equal(figures) { shares = nearest_with_equal_sides(shares, figures, unit) }
  in_millionths(shares, unit)
}

fn in_millionths(shares: Shares, unit: Int) -> Figures {
  proved require 1 <= unit <= 1_000_000, every share in shares { 0 <= share <= 100_000_000 }

  claim result.sum() == shares.sum() * unit
  claim every at in 0..8 { result[at] == shares[at] * unit }

  var figures = [0; 8]
  for at, share in shares { figures[at] = share * unit }
  figures
}

// Whether this share for one of the figures would make an unfinished battle look finished, or an
// outcome that's in doubt look certain.
fn misleads(share: Int, figures: Figures, at: Int, unit: Int) -> Bool {
  if share == 0 { return at == unresolved and figures[at] > 0 }
  share * unit == 100_000_000 and figures[at] < near_certainty
}

spec fn are_honest(shares: Shares, figures: Figures, unit: Int) -> Bool {
  every at in 0..8 { not misleads(shares[at], figures, at, unit) }
}

// If a share would mislead, moves the one unit that mends it and leaves the figures nearest.
fn corrected(take shares: Shares, figures: Figures, unit: Int) -> Shares {
  proved require 1 <= unit <= 1_000_000, figures.sum() == 100_000_000
  proved require are_near(shares, figures, unit, unit - 1)

  claim never panics
  claim are_near(result, figures, unit, unit - 1) and are_honest(result, figures, unit)
  claim result.sum() == (old shares).sum()

  // The earlier of two that were rounded alike is favored.
  errors = List.filled_by(8, at => (shares[at] * unit - figures[at], at))
  (_, highest) = errors.max() else never
  (_, lowest) = errors.min() else never
  is_hidden = shares[unresolved] == 0 and misleads(0, figures, unresolved, unit)
  if is_hidden or misleads(shares[highest], figures, highest, unit) {
    prove shares[highest] * unit > figures[highest] and shares[lowest] * unit < figures[lowest]
    shares[highest] -= 1
    shares[if is_hidden { unresolved } else { lowest }] += 1
  }

  shares
}

// The sides can't share an odd unit, so a neutral outcome gains it from them, or gives them one
// more.
data Trade { at: Rank, gain: Int } where at < neutral_count, -1 <= gain <= 1

// Each neutral outcome gains 1 or loses 1. A tie goes to the trade that comes first.
const trades =
  List.filled_by(2 * neutral_count, n => Trade { at: n / 2, gain: if n % 2 == 0 { 1 } else { -1 } })

const no_trade = Trade { at: unresolved, gain: 0 }

fn nearest_with_equal_sides(shares: Shares, figures: Figures, unit: Int) -> Shares {
  proved require 1 <= unit <= 1_000_000, sides_are_equal(figures)
  proved require are_near(shares, figures, unit, unit - 1), shares.sum() % 2 == 0
  proved require are_honest(shares, figures, unit)

  claim never panics
  claim are_near(result, figures, unit, 2 * unit - 1) and sides_are_equal(result)
  claim are_honest(result, figures, unit)
  claim every at in 0..8 {
    (result[at] * unit - figures[at]).abs() <= unit or is_cornered(figures, at, unit)
  }

  if shares[neutral_count..].sum() % 2 == 0 { return with_equal_sides(shares, no_trade) }

  // The nearest fair trade wins, and of two that are as near, the one that shows more unresolved.
  choices = fair_choices(shares, figures, unit)
  choices.min_by(choice => (squared_error(choice, figures, unit), -choice[unresolved]))
    else with_equal_sides(shares, cornered_trade(shares, figures, unit))
}

// The shares are as they should be, except that equal sides have an odd number between them.
spec fn need_a_trade(shares: Shares, figures: Figures, unit: Int) -> Bool {
  1 <= unit <= 1_000_000
    and are_near(shares, figures, unit, unit - 1)
    and are_honest(shares, figures, unit)
    and sides_are_equal(figures)
    and shares.sum() % 2 == 0
    and shares[neutral_count..].sum() % 2 == 1
}

// What the shares would be after each trade that's fair.
fn fair_choices(shares: Shares, figures: Figures, unit: Int) -> List<Shares> {
  proved require need_a_trade(shares, figures, unit)

  claim never panics
  claim result.is_empty() == every trade in trades { not trade.is_fair(shares, figures, unit) }
  claim every choice in result {
    are_near(choice, figures, unit, unit)
      and sides_are_equal(choice)
      and are_honest(choice, figures, unit)
  }

  var choices = List<Shares>()
  for trade in trades {
    if trade.is_fair(shares, figures, unit) { choices.push(with_equal_sides(shares, trade)) }
  }

  choices
}

// Whether the neutral outcome is possible, stays within 1 of its figure, and wouldn't mislead.
fn Trade.is_fair(self, shares: Shares, figures: Figures, unit: Int) -> Bool {
  proved require need_a_trade(shares, figures, unit)

  share = shares[@at] + @gain
  figures[@at] != 0
    and (share * unit - figures[@at]).abs() <= unit
    and not misleads(share, figures, @at, unit)
}

// If no trade is fair, just one neutral outcome is possible, and it's cornered at 1 unit or at all
// but 1. It moves away from 0 or 100, and so ends up more than 1 off.
fn cornered_trade(shares: Shares, figures: Figures, unit: Int) -> Trade {
  proved require need_a_trade(shares, figures, unit)
  proved require every trade in trades { not trade.is_fair(shares, figures, unit) }

  claim never panics
  claim is_cornered(figures, result.at, unit)

  lone = shares[..neutral_count].find_where(share => share > 0)
    else panic("the total is even, so a neutral outcome has a share")
  prove shares[neutral_count..].sum() * unit >= unit
  prove every at in 0..neutral_count { at == lone or figures[at] == 0 }
  Trade { at: lone, gain: if shares[lone] == 1 { 1 } else { -1 } }
}

// Makes the trade, and gives each side half of what the sides then have.
fn with_equal_sides(shares: Shares, trade: Trade) -> Shares {
  proved require every share in shares { 0 <= share <= 100_000_000 }
  proved require (shares[neutral_count..].sum() - trade.gain) % 2 == 0
  proved require (victories(shares).0 - victories(shares).1).abs() <= 1
  proved require (retreats(shares).0 - retreats(shares).1).abs() <= 1

  claim never panics
  claim result.sum() == shares.sum() and sides_are_equal(result)
  claim every at in 0..neutral_count {
    result[at] == shares[at] + if at == trade.at { trade.gain } else { 0 }
  }

  claim victories(result).0 == victories(shares).0 or victories(result).0 == victories(shares).1
  claim retreats(result).0 == retreats(shares).0 or retreats(result).0 == retreats(shares).1

  (attacker, defender) = victories(shares)
  victory = if trade.gain < 0 { max(attacker, defender) } else { min(attacker, defender) }
  retreat = (shares[neutral_count..].sum() - trade.gain) / 2 - victory
  var even = shares
  even[trade.at] += trade.gain
  even[rank(:attacker_victory)] = victory
  even[rank(:defender_victory)] = victory
  even[rank(:attacker_retreat)] = retreat
  even[rank(:defender_retreat)] = retreat
  even
}

fn squared_error(shares: Shares, figures: Figures, unit: Int) -> Int {
  proved require 1 <= unit <= 1_000_000, are_near(shares, figures, unit, unit)

  claim never panics

  var total = 0
  for at, share in shares {
    invariant 0 <= total <= at * 1_000_000_000_000

    error = share * unit - figures[at]
    total += error * error
  }

  total
}

// How many places a search's chance is shown with: those asked for, up to the four that it has, or
// more if the target needs them.
pub fn search_chance_places(target: Target, places: Places) -> Places {
  claim never panics
  claim terminates
  claim min(places, 4) <= result <= 4 and 100 * target.units % last_place(result) == 0
  claim result == min(places, 4) or 100 * target.units % last_place(result - 1) != 0

  for kept in places..full_search_places {
    if 100 * target.units % last_place(kept) == 0 { return kept }
  }

  full_search_places
}

// This is only for showing a chance. The search compares a target with all four places.
pub fn shortened_search_chance(
  chance: SearchChance,
  target: Target,
  places: Places,
) -> SearchChance {
  proved require 0 <= chance <= 100

  claim never panics
  claim 0 <= result <= 100
  claim (result >= target) == (chance >= target) and (result == 100) == (chance == 100)

  // It's the nearest, unless the figure above is the target or 100. Then it's the one below.
  spec unit = last_place(search_chance_places(target, places))
  claim 100 * result.units % unit == 0
  claim 2 * (100 * result.units - 100 * chance.units).abs() <= unit
    or (result < chance
      and (100 * result.units + unit == 100 * target.units
        or 100 * result.units + unit == 100_000_000))

  kept = search_chance_places(target, places)
  nearest = chance.round(kept, :half_even) else panic("a percentage is small")
  if chance < target <= nearest or chance < 100 <= nearest {
    chance.round(kept, :floor) else panic("a percentage is small")
  } else {
    nearest
  }
}
