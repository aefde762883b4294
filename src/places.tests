// These tests give figures in the order of `rank`: unresolved, stalemate, both destroyed, both
// retreat, then the attacker's and the defender's victory, and then their retreats.

// Shortens figures that are given in tenths of a point to whole points.
fn whole_points(tenths: [Int; 8]) -> [Int; 8] {
  var figures = tenths
  for edit figure in figures { figure *= 100_000 }
  var short = shorten(figures, 0)
  for edit figure in short { figure /= 1_000_000 }
  short
}

test "each figure gets its nearest, if those total 100" {
  expect whole_points([0, 0, 11, 0, 931, 58, 0, 0]) == [0, 0, 1, 0, 93, 6, 0, 0]
  expect whole_points([146, 146, 146, 146, 104, 104, 104, 104]) == [15, 15, 15, 15, 10, 10, 10, 10]
}

test "otherwise the figure that's closest to halfway goes the other way" {
  expect whole_points([0, 0, 103, 0, 504, 393, 0, 0]) == [0, 0, 10, 0, 51, 39, 0, 0]
  expect whole_points([0, 0, 107, 0, 506, 387, 0, 0]) == [0, 0, 11, 0, 50, 39, 0, 0]
}

test "a tie goes to the outcome that's earlier in this order" {
  order: [Outcome; 8] = [
    :unresolved,
    :stalemate,
    :both_destroyed,
    :both_retreat,
    :attacker_victory,
    :defender_victory,
    :attacker_retreat,
    :defender_retreat,
  ]
  for at, earlier in order {
    for later in order[at + 1..] {
      var tenths = [0; 8]
      tenths[rank(earlier)] = 125
      tenths[rank(later)] = 875
      expect whole_points(tenths)[rank(earlier)] == 13
    }
  }
}

test "equal sides stay equal" {
  expect whole_points([0, 0, 332, 0, 334, 334, 0, 0]) == [0, 0, 34, 0, 33, 33, 0, 0]
  expect whole_points([0, 0, 328, 0, 336, 336, 0, 0]) == [0, 0, 32, 0, 34, 34, 0, 0]
  expect whole_points([0, 0, 0, 0, 255, 255, 245, 245]) == [0, 0, 0, 0, 26, 26, 24, 24]
}

test "an exact figure gives way to equal sides, and an impossible one doesn't" {
  expect whole_points([0, 0, 250, 0, 375, 375, 0, 0]) == [0, 0, 26, 0, 37, 37, 0, 0]
}

test "a figure that was rounded down isn't lowered again for the sides" {
  figures = [0, 0, 25_040_000, 0, 12_740_000, 12_740_000, 24_740_000, 24_740_000]
  expect shorten(figures, 0)
    == [0, 0, 26_000_000, 0, 13_000_000, 13_000_000, 24_000_000, 24_000_000]
}

test "the first figure is favored in a tie between equal sides too" {
  expect whole_points([125, 125, 0, 0, 125, 125, 250, 250]) == [13, 13, 0, 0, 12, 12, 25, 25]
  expect whole_points([125, 135, 0, 0, 125, 125, 245, 245]) == [13, 13, 0, 0, 13, 13, 24, 24]
}

test "a little that's unresolved gets a unit, from the figure that was rounded up the most" {
  expect whole_points([1, 0, 107, 0, 506, 386, 0, 0]) == [1, 0, 11, 0, 50, 38, 0, 0]
  expect shorten([2, 0, 0, 0, 99_999_998, 0, 0, 0], 0) == [1_000_000, 0, 0, 0, 99_000_000, 0, 0, 0]
}

test "what's unresolved doesn't give its only unit to equal sides" {
  expect whole_points([10, 0, 0, 0, 248, 248, 247, 247]) == [2, 0, 0, 0, 25, 25, 24, 24]
}

test "what can't be 100 gives a unit to the figure that was rounded down the most" {
  expect whole_points([0, 1, 0, 0, 996, 0, 3, 0]) == [0, 0, 0, 0, 99, 0, 1, 0]
  expect whole_points([0, 996, 0, 0, 3, 1, 0, 0]) == [0, 99, 0, 0, 1, 0, 0, 0]
}

test "99.99995 is the least that's written 100" {
  places = each(0..=4)
  unit = last_place(places)
  expect shorten([0, 25, 25, 0, 99_999_950, 0, 0, 0], places)[4] == 100_000_000
  expect shorten([0, 25, 26, 0, 99_999_949, 0, 0, 0], places)[4] == 100_000_000 - unit
}

test "a figure is over 1 off only if equal sides leave no other way" {
  expect whole_points([2, 0, 0, 0, 499, 499, 0, 0]) == [2, 0, 0, 0, 49, 49, 0, 0]
  expect whole_points([1, 1, 0, 0, 499, 499, 0, 0]) == [1, 1, 0, 0, 49, 49, 0, 0]
  expect whole_points([0, 994, 0, 0, 1, 1, 2, 2]) == [0, 98, 0, 0, 0, 0, 1, 1]
  expect whole_points([0, 993, 1, 0, 3, 3, 0, 0]) == [0, 99, 1, 0, 0, 0, 0, 0]
}

// Shares out 100 by these weights, in steps of `grain` millionths.
fn figures_of(weights: [u8; 8], rest: Int, grain: Int, is_even: Bool) -> Figures {
  total = weights.sum(weight => Int(weight)) + 1
  var figures = [0; 8]
  for at, weight in weights { figures[at] = 100_000_000 / grain * weight / total * grain }
  completed(figures, rest, is_even)
}

// What the figures leave goes to `rest`, or to its pair if the sides are to be equal.
fn completed(take figures: Figures, rest: Int, is_even: Bool) -> Figures {
  if is_even {
    for pair in [4, 6] {
      figures[pair] = min(figures[pair], figures[pair + 1])
      figures[pair + 1] = figures[pair]
    }
  }

  left = 100_000_000 - figures.sum()
  if is_even and rest >= 4 {
    figures[rest] += left / 2
    figures[rest ^ 1] += left / 2
    figures[0] += left % 2
  } else {
    figures[rest] += left
  }

  figures
}

fn is_allowed(short: Figures, figures: Figures, unit: Int, leeway: Int) -> Bool {
  if short.sum() != 100_000_000 or (figures[0] > 0 and short[0] == 0) { return false }
  for at, figure in figures {
    if short[at] == 100_000_000 and figure < 99_999_950 { return false }
    if short[at] < 0 or short[at] % unit != 0 { return false }
    if (short[at] - figure).abs() > leeway or (figure == 0 and short[at] != 0) { return false }
  }

  if figures[4] != figures[5] or figures[6] != figures[7] { return true }
  short[4] == short[5] and short[6] == short[7]
}

fn distance(short: Figures, figures: Figures) -> Int {
  var total = 0
  for at, figure in figures { total += (short[at] - figure) * (short[at] - figure) }
  total
}

// Tries every combination of the figures that are at most `leeway` off. It's none if none will do.
fn least_distance(figures: Figures, unit: Int, leeway: Int) -> Int? {
  var candidates: List<Figures> = [figures]
  for at, figure in figures {
    if figure == 0 { continue }
    var longer = List<Figures>()
    for candidate in candidates {
      for share in (figure - leeway).ceil_div(unit)..=(figure + leeway) / unit {
        var next = candidate
        next[at] = share * unit
        longer.push(next)
      }
    }

    candidates = longer
  }

  candidates
    .filter(short => is_allowed(short, figures, unit, leeway))
    .map(short => distance(short, figures))
    .min()
}

fn expect_the_nearest(figures: Figures, places: Places) {
  unit = 10.pow(6 - places)
  leeway = if least_distance(figures, unit, unit) is none { 2 * unit - 1 } else { unit }
  short = shorten(figures, places)
  expect is_allowed(short, figures, unit, leeway)
  expect least_distance(figures, unit, leeway) == distance(short, figures)
}

type Index = Int where 0 <= it < 8

// A coarse grain makes ties and exact figures common.
table Grain | parts: Int {
  halves    | 2
  quarters  | 4
  tenths    | 10
  fine      | 1_000_000
}

test "no figures that keep the rules are nearer" (
  weights: [u8; 8],
  rest: Index,
  grain: Grain,
  is_even: Bool,
  places: Places,
) {
  set_time_limit(120s)
  unit = 10.pow(6 - places)
  expect_the_nearest(figures_of(weights, rest, max(unit / grain.parts, 1), is_even), places)
}

// A sliver is at most 1 in the last place, which weights seldom give.
type Amount = impossible | sliver(u8) | ample(u8)

test "nor are any nearer when some outcomes are barely possible" (
  amounts: [Amount; 8],
  rest: Index,
  grain: Grain,
  is_even: Bool,
  places: Places,
) {
  set_time_limit(120s)
  unit = 10.pow(6 - places)
  step = max(unit / grain.parts, 1)
  var figures = [0; 8]
  for at, amount in amounts {
    millionths = match amount {
      :impossible => 0
      :sliver(size) => max(unit * size / 255, step)
      :ample(size) => 49_000 * Int(size)
    }

    figures[at] = millionths / step * step
  }

  expect_the_nearest(completed(figures, rest, is_even), places)
}
