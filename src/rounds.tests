import ./battle { Army, Flee, Kind, Rules }
import ./model
import ./samples { large_battle, orc, plenty_of_work, troll, versus }

// Checks each outcome's chance against a fraction that was worked out by hand. An outcome that
// isn't listed has to be impossible.
fn expect_shares(
  battle: Battle,
  out_of: Int,
  shares: [(Outcome, Int)],
  work_limit: Size = plenty_of_work,
) {
  tally = fight(battle, work_limit).tally
  for outcome in Outcome.all {
    if shares.first_where(share => share.0 == outcome) is some((_, ways)) {
      expect (tally.get(outcome) - mass.ratio(ways, out_of)).abs() < 1000
    } else {
      expect tally.get(outcome) == 0
    }
  }
}

test "an even duel ends three ways" {
  expect_shares(versus(orc, orc), 3, [
    (:attacker_victory, 1),
    (:defender_victory, 1),
    (:both_destroyed, 1),
  ])
}

test "two against one" {
  // The pair wins outright 6 times in 7, and otherwise is left with an even duel.
  expect_shares(versus(Kind { ..orc, count: 2 }, orc), 21, [
    (:attacker_victory, 19),
    (:defender_victory, 1),
    (:both_destroyed, 1),
  ])
}

test "a battle that outlasts the last round is a stalemate" {
  expect_shares(versus(orc, orc, Rules { max_rounds: 2 }), 16, [
    (:attacker_victory, 5),
    (:defender_victory, 5),
    (:both_destroyed, 5),
    (:stalemate, 1),
  ])
}

test "armies that can't hurt each other are in a stalemate at once" {
  statue = Kind { ..troll, armor: 6 }
  expect_shares(versus(statue, statue), 1, [(:stalemate, 1)], work_limit: 1)
}

test "what's left at the work limit is unresolved" {
  expect_shares(
    versus(orc, orc),
    4,
    [(:attacker_victory, 1), (:defender_victory, 1), (:both_destroyed, 1), (:unresolved, 1)],
    work_limit: 1,
  )
}

test "a force with no units has already lost" {
  nobody = Kind { ..orc, count: 0 }
  expect_shares(versus(nobody, orc), 1, [(:defender_victory, 1)])
  expect_shares(versus(nobody, nobody), 1, [(:both_destroyed, 1)])
}

test "a force flees once its losses reach its threshold, and not before" {
  var battle =
    versus(Kind { ..orc, hit_on: 1 }, Kind { ..orc, count: 4, dice: 0 }, Rules { max_rounds: 2 })
  battle.defender.force.flee = Flee { at_losses: 50 }
  expect_shares(battle, 1, [(:defender_retreat, 1)])
  battle.defender.force.flee = Flee { at_losses: 51 }
  expect_shares(battle, 1, [(:stalemate, 1)])
}

test "each side rolls against its own morale, which the terrain changes" {
  peasant = Kind { ..orc, dice: 0 }
  var battle = versus(peasant, peasant, Rules { max_rounds: 1 })
  battle.attacker.force.flee = Flee { at_losses: 0, morale: 3 }
  battle.defender.force.flee = Flee { at_losses: 0, morale: 3 }
  battle.defender.ground.morale = 2
  expect_shares(battle, 12, [
    (:attacker_retreat, 5),
    (:defender_retreat, 1),
    (:both_retreat, 1),
    (:stalemate, 5),
  ])
}

test "there's no stalemate while a side may still flee" {
  peasant = Kind { ..orc, dice: 0 }
  var battle = versus(peasant, peasant)
  battle.attacker.force.flee = Flee { at_losses: 0, morale: 5 }
  expect_shares(battle, 1, [(:attacker_retreat, 1)])
}

test "nobody flees from an enemy that's been destroyed" {
  var battle = versus(Kind { ..troll, hit_on: 1 }, orc)
  battle.attacker.force.flee = Flee { at_losses: 0 }
  expect_shares(battle, 1, [(:attacker_victory, 1)])
}

test "an approach round counts toward the work limit" {
  expect_shares(
    versus(Kind { ..orc, range: 3 }, orc),
    2,
    [(:attacker_victory, 1), (:unresolved, 1)],
    work_limit: 1,
  )
}

test "the approach goes on after the only archer has died" {
  bow = Kind { ..orc, hit_on: 1, range: 3 }
  var battle = versus(bow, bow, Rules { max_rounds: 1 })
  battle.attacker.force.units.push(Kind { ..orc, dice: 0 })
  battle.defender.force.units.push(Kind { ..orc, dice: 0 })
  battle.defender.force.flee = Flee { at_losses: 0, morale: 3 }
  expect_shares(battle, 16, [(:defender_retreat, 15), (:stalemate, 1)])
}

test "bringing more dice into range is work, unless the battle is over by then" {
  spear = Kind { ..orc, dice: 10, hit_on: 9 }  // It always misses, so it adds nothing to a round.
  (bow, sure_bow) = (Kind { ..orc, range: 1 }, Kind { ..orc, range: 1, hit_on: 1 })
  (archer, more_work) = each((bow, volleys_work(dice: 11, target_health: 1)), (sure_bow, 0))
  var battle = versus(archer, Kind { ..orc, dice: 0 }, Rules { max_rounds: 1 })
  battle.attacker.force.units.push(Kind { ..spear, range: 1 })
  all_in_range = fight(battle, plenty_of_work).work
  battle.attacker.force.units[1].range = 0
  expect fight(battle, plenty_of_work).work == all_in_range + more_work
}

fn expect_no_more_dead_than_dice(by_wounds: [Mass], target: Army, shooter: Army, distance: Int) {
  dice =
    shooter.force.units.filter(kind => kind.range >= distance).sum(kind => kind.count * kind.dice)
  for wounds, chance in by_wounds {
    expect chance == 0 or target.force.dead_by_kind(wounds).sum() <= dice
  }
}

test "a side never loses more units in a round than there were dice rolled at it" (seed: u32) {
  var battle = large_battle(seed, (6, 100), max_rounds: none)
  if battle.rules.first_strike == :defender { battle = battle.swapped() }
  distance = model.approach(battle).first() else 0
  tally = fight(battle, work_limit: 1).tally
  expect_no_more_dead_than_dice(
    tally.by_attacker_wounds, battle.attacker, battle.defender, distance,
  )
  expect_no_more_dead_than_dice(
    tally.by_defender_wounds, battle.defender, battle.attacker, distance,
  )
}
