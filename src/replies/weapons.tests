// Damage, rerolls, critical hits and range, in battles that were mostly worked out by hand.
import ../chances { Points }
import ../samples { chance_of }
import ../tally { Outcome }
import ./asking { Found, Query, Reply, dummy, one_round, unit }

const cannon = unit(`"hit_on":1,"damage":3`)
const keen_blade = `"critical":{"on":6,"damage":2}`
const knight_dummy = unit(`"dice":0,"health":2,"armor":6`)

fn is_near(chance: Points, expected: Points) -> Bool { (chance.units - expected.units).abs() <= 3 }

// An outcome that isn't listed has to be impossible.
fn expect_chances(answered: Reply, expected: [(Outcome, Points)]) {
  for outcome in Outcome.all {
    chance = chance_of(answered.chances, outcome)
    if expected.first_where(listed => listed.0 == outcome) is some((_, points)) {
      expect is_near(chance, points)
    } else {
      expect chance == 0
    }
  }
}

// The chance that an attacker with this weapon wins, where all the rest is a stalemate.
fn victory_over(target: Text, weapon: Str, rules: Str = "", hit_bonus: Int? = none) -> Points {
  terrain = asking.nested("attacker", asking.number("hit", hit_bonus))
  chances = Query { attacker: [unit(weapon)], defender: [target], terrain, rules }.answer().chances
  expect chances.attacker_victory + chances.stalemate == 100
  chances.attacker_victory
}

test "a cannon kills one unit with each shot" {
  dummies = unit(`"count":3,"dice":0`)
  answered = Query { attacker: [cannon], defender: [dummies], rules: one_round }.answer()
  expect_chances(answered, [(:stalemate, 100)])
  expect answered.losses.defender.average == 1
}

test "the order of a force decides how much damage is wasted" {
  musket = unit(`"hit_on":1`)
  targets = Query { defender: [unit(`"dice":0,"health":3`), dummy], rules: one_round }
  thrifty = Query { ..targets, attacker: [musket, cannon] }.answer()
  expect_chances(thrifty, [(:attacker_victory, 100)])
  wasteful = Query { ..targets, attacker: [cannon, musket] }.answer()
  expect_chances(wasteful, [(:stalemate, 100)])
  expect wasteful.losses.defender.by_kind == [1, 0]
}

test "low misses are rolled once more" {
  expect is_near(victory_over(dummy, `"reroll":1`, one_round), 58.333333)
  expect victory_over(dummy, `"reroll":6`, one_round) == 75
  expect is_near(victory_over(dummy, `"reroll":6`, one_round, hit_bonus: -1), 55.555556)
}

test "a critical hit goes by the number that a die shows, on its first roll or its second" {
  expect is_near(victory_over(knight_dummy, keen_blade, one_round, hit_bonus: 1), 16.666667)
  rerolled = keen_blade + `,"reroll":6`
  expect is_near(victory_over(knight_dummy, rerolled, one_round, hit_bonus: 1), 22.222222)
}

test "a battle that only a critical hit could end is a stalemate only if that die would miss" {
  expect victory_over(knight_dummy, keen_blade) == 100
  expect victory_over(knight_dummy, keen_blade, hit_bonus: -3) == 0
}

test "an archer gets a shot in before round 1, which doesn't count toward max_rounds" {
  query = Query { attacker: [unit(`"range":1`)] }
  expect_chances(query.answer(), [
    (:attacker_victory, 66.666667),
    (:defender_victory, 16.666667),
    (:both_destroyed, 16.666667),
  ])
  expect_chances(Query { ..query, rules: one_round }.answer(), [
    (:attacker_victory, 62.5),
    (:defender_victory, 12.5),
    (:both_destroyed, 12.5),
    (:stalemate, 12.5),
  ])
}

test "no stalemate is called during the approach" {
  answered = Query { attacker: [unit(`"range":1`)], defender: [unit(`"armor":6`)] }.answer()
  expect_chances(answered, [(:defender_victory, 100)])
}

test "first strike applies during the approach" {
  query = Query {
    attacker: [unit(`"range":2`)],
    defender: [unit(`"range":1`)],
    rules: `"first_strike":"defender"`,
  }

  expect_chances(query.answer(), [(:attacker_victory, 66.666667), (:defender_victory, 33.333333)])
}

test "a side may flee during the approach, and its losses count" {
  query = Query {
    attacker: [unit(`"hit_on":1,"range":2`)],
    defender: [unit(`"count":4,"dice":0`)],
    defender_flee: `"at_losses":25,"morale":3`,
    rules: one_round,
  }

  answered = query.answer()
  expect_chances(answered, [(:defender_retreat, 87.5), (:stalemate, 12.5)])
  expect answered.losses.defender.average == 1.75
}

test "a kind with no units doesn't lengthen the approach, and one with no dice does" {
  timid = Query { defender: [dummy], defender_flee: `"at_losses":0,"morale":3`, rules: one_round }
  absent = Query { ..timid, attacker: [dummy, unit(`"count":0,"range":3`)] }.answer()
  expect_chances(absent, [(:defender_retreat, 50), (:stalemate, 50)])
  unarmed = Query { ..timid, attacker: [unit(`"dice":0,"range":3`)] }.answer()
  expect_chances(unarmed, [(:defender_retreat, 93.75), (:stalemate, 6.25)])
}

const storm_the_ogres = Query {
  attacker: [
    unit(`"count":6,"armor":2,"reroll":1`, "spearman"),
    unit(`"count":4,"range":2,` + keen_blade, "archer"),
  ],
  attacker_flee: `"at_losses":50,"morale":3`,
  defender: [
    unit(`"count":4,"hit_on":3,"dice":2,"health":4,"armor":2,"damage":2`, "ogre"),
    unit(`"hit_on":5,"health":2,"damage":3,"pierce":2,"range":3`, "ballista"),
  ],
  terrain: `"defender":{"armor":1}`,
}

test "all of the weapons work together" {
  answered = storm_the_ogres.answer()
  expect_chances(answered, [
    (:attacker_victory, 8.903858),
    (:defender_victory, 32.160697),
    (:attacker_retreat, 58.850258),
    (:both_destroyed, 0.085186),
  ])
  expect answered.losses.attacker.by_kind == [5.69, 1.84]
  expect answered.losses.defender.by_kind == [2.11, 0.09]
}

test "reinforcements have their kind's weapon" {
  query = Query { ..storm_the_ogres, reinforce: `"side":"attacker","unit":"archer","target":75` }
  expect query.answer().reinforce == Found { status: :reached, added: 4, chance: 78.6512 }
}
