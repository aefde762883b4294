// Probability as a whole number. Unlike a float, it can be split into parts that add up exactly,
// and it's the same on every machine.

const bits = 56
pub const certain = 1 << bits

pub type Mass = Int where 0 <= it <= certain

// The chance of `ways` out of `total` equally likely ones, rounded down.
pub fn ratio(ways: Int, total: Int) -> Mass {
  require 0 <= ways <= total, total > 0

  certain.mul_div(ways, total, :floor) else never
}

// The part of `mass` in which something with this chance happens, rounded down.
pub fn share(mass: Mass, chance: Mass) -> Mass {
  claim result <= mass
  claim if chance == certain { result == mass }
  claim if chance == 0 { result == 0 }

  Int((i128(mass) * i128(chance)) >> bits)
}

expect ratio(0, 6) == 0 and ratio(6, 6) == certain
expect share(ratio(1, 2), ratio(1, 4)) == ratio(1, 8)

// Hands out a mass in parts, one for each chance. It rounds the running total and not each part, so
// nothing is left over once the chances add up to certainty, and an impossible case gets nothing.
pub type Splitter {
  pub readonly whole: Mass,
  pub readonly chances: Mass = 0,
  pub readonly given: Mass = 0,
}
  claim @given == share(@whole, @chances)
  claim if @chances == certain { @given == @whole }

pub fn Splitter.new(whole: Mass) -> Splitter { Splitter { whole } }

pub fn Splitter.part(edit self, chance: Mass) -> Mass {
  proved require @chances + chance <= certain

  claim never panics
  claim @whole == old @whole and @chances == old @chances + chance
  claim @given == old @given + result

  before = @given
  @chances += chance
  @given = share(@whole, @chances)
  @given - before
}

test "a split loses nothing to rounding" {
  var splitter = Splitter(10)
  third = ratio(1, 3)
  expect [third, 0, third, certain - 2 * third].map(chance => splitter.part(chance)) == [3, 0, 3, 4]
}
