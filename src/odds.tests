import ./battle { Kind, Rules }
import ./samples { orc, plenty_of_work, troll, versus }

test "the stronger army has the better odds, whichever side it's on" {
  attacking = Odds.of(versus(troll, orc), plenty_of_work)
  defending = Odds.of(versus(orc, troll), plenty_of_work)
  expect attacking.chances.attacker_victory > 99 and attacking.defender_losses.most_likely == 1
  expect defending.chances.defender_victory > 99 and defending.attacker_losses.most_likely == 1
}

test "armies that differ only in name have equal odds" {
  orcs = Kind { ..orc, count: each(1..12), armor: each(0, 1, 4) }
  odds = Odds.of(versus(orcs, Kind { ..orcs, name: "elf" }), each(500, plenty_of_work))
  expect odds == odds.swapped()
}

test "whoever strikes first wins an even duel two times in three" {
  attacking = Odds.of(versus(orc, orc, Rules { first_strike: :attacker }), plenty_of_work)
  expect attacking.chances.attacker_victory == 66.666667
  expect attacking.chances.defender_victory == 33.333333
  defending = Odds.of(versus(orc, orc, Rules { first_strike: :defender }), plenty_of_work)
  expect defending == attacking.swapped()
}
