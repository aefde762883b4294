import ./battle { Kind }
import ./mass { ratio }
import ./samples { army, orc }

const warband =
  army([Kind { ..orc, count: 2 }, Kind { ..orc, count: 0 }, Kind { ..orc, health: 2 }]).force

test "losses are counted from the front, and a wounded unit isn't lost" {
  losses = Losses.of(warband, [0, ratio(1, 4), ratio(1, 4), ratio(1, 4), ratio(1, 4)])
  expect losses == Losses { average: 2.00, most_likely: 2, by_kind: [1.75, 0.00, 0.25] }
}

test "a speck of rounding decides neither a tie nor a half" {
  expect Losses.of(warband, [ratio(1, 2) - 3, ratio(1, 2) + 3, 0, 0, 0]).most_likely == 0
  expect Losses.of(warband, [ratio(7, 8) + 3, ratio(1, 8) - 3, 0, 0, 0]).average == 0.13
}

test "the largest force can be lost for certain" {
  horde = army([Kind { ..orc, count: 100 }]).force
  losses = Losses.of(horde, List.filled_by(101, wounds => if wounds == 100 { certain } else { 0 }))
  expect losses == Losses { average: 100.00, most_likely: 100, by_kind: [100.00] }
}
