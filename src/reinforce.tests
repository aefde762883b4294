import ./battle { Flee, Kind, Rules }
import ./model
import ./samples { army, orc, plenty_of_work, small_battle, troll, versus }

fn orcs_for(target: Target) -> Request { Request { side: :attacker, unit: "orc", target } }

fn outcome(battle: Battle, request: Request, work_limit: Size = plenty_of_work) -> (Status, Int) {
  found = search(battle, request, work_limit)
  (found.status, found.added)
}

test "the fewest units that reach the target are found" {
  duel = versus(orc, orc)
  expect outcome(duel, orcs_for(33.3333)) == (:reached, 0)
  expect outcome(duel, orcs_for(33.3334)) == (:reached, 1)
  expect outcome(duel, orcs_for(90.4763)) == (:reached, 2)
  expect outcome(versus(troll, Kind { ..orc, count: 0 }), Request {
    ..orcs_for(0),
    side: :defender,
  }) == (:reached, 0)
}

test "a target that's met exactly is reached, however its parts were rounded" {
  // Victory is 1/3, and the enemy's retreat is 1/6.
  var battle =
    versus(Kind { ..orc, hit_on: 9 }, Kind { ..orc, dice: 0 }, Rules { die: 12, max_rounds: 1 })
  battle.defender.force.flee = Flee { at_losses: 0, morale: 9 }
  expect outcome(battle, orcs_for(50)) == (:reached, 0)
}

test "the search ends at max_added, or when the force is full" {
  statue = Kind { ..orc, armor: 6 }
  expect outcome(versus(orc, statue), Request { ..orcs_for(1), max_added: 3 }) == (:out_of_reach, 3)
  expect outcome(versus(Kind { ..orc, health: 30 }, statue), orcs_for(1)) == (:out_of_reach, 2)
}

test "a target is found even if more units would miss it again" {
  // The knight can't be hurt, but he flees if over two thirds of his side die, as three squires
  // would.
  knight = Kind { name: "knight", count: 1, hit_on: 1, armor: 6 }
  squire = Kind { name: "squire", count: 0, hit_on: 1 }
  ogre = Kind { ..troll, hit_on: 1, dice: 10, health: 30 }
  var battle = Battle { attacker: army([squire, knight]), defender: army([ogre]) }
  battle.rules.max_rounds = 28
  battle.attacker.force.flee = Flee { at_losses: 70 }
  request = Request { side: :attacker, unit: "squire", target: 100, max_added: 9 }
  expect outcome(battle, request) == (:reached, 2)
  battle.attacker.force.units[0].count = 3
  expect outcome(battle, request) == (:out_of_reach, 9)
}

test "each try has its own approach" {
  // One lookout, who has no dice, gives the enemy three more chances to flee.
  lookout = Kind { name: "lookout", count: 0, hit_on: 4, dice: 0, range: 3 }
  peasant = Kind { ..orc, dice: 0 }
  var battle = Battle { attacker: army([peasant, lookout]), defender: army([peasant]) }
  battle.rules.max_rounds = 1
  battle.defender.force.flee = Flee { at_losses: 0, morale: 3 }
  found = search(battle, Request { side: :attacker, unit: "lookout", target: 51 }, plenty_of_work)
  expect (found.status, found.added, found.chance) == (:reached, 1, 93.75)
}

test "a try that the work limit leaves in doubt ends the search as unresolved" {
  expect outcome(versus(orc, orc), orcs_for(30), work_limit: 1) == (:unresolved, 0)
}

test "a search that runs out of work isn't called out of reach" {
  expect outcome(
    versus(orc, Kind { ..orc, armor: 6, hit_on: 1, dice: 10 }),
    orcs_for(100),
    work_limit: 100,
  ).0 == :unresolved
}

test "two kinds with the unit's name are refused" {
  battle = Battle { attacker: army([orc, orc]), defender: army([troll]) }
  expect search(battle, orcs_for(50), plenty_of_work) fails UnclearUnit {}
}

test "the number found is the first that a plain model accepts" (
  seed: u32,
  side: Side,
  last: Bool,
  percent: u8,
) {
  set_time_limit(120s)
  var battle = small_battle(seed)
  battle.rules.max_rounds = 4
  units = copy army_on(battle, side).force.units
  kind = if last { units.size - 1 } else { 0 }
  target = Int(percent) % 101
  request = Request {
    side,
    unit: units[kind].name,
    target: SearchChance.units(target * 10_000),
    max_added: 3,
  }

  found = outcome(battle, request)

  for added in 0..=3 {
    chances = model.play(battle, 4).chances
    held = if side is :attacker {
      (chances.get(:attacker_victory) else 0.0) + (chances.get(:defender_retreat) else 0.0)
    } else {
      (chances.get(:defender_victory) else 0.0) + (chances.get(:attacker_retreat) else 0.0)
    }

    if 100.0 * held >= F64(target) - 0.00005 {
      expect found == (:reached, added)
      return
    }

    if side is :attacker { battle.attacker.force.units[kind].count += 1 }
    if side is :defender { battle.defender.force.units[kind].count += 1 }
  }

  expect found == (:out_of_reach, 3)
}

test "a search that's fully worked out finds the same, for the same work, at a higher limit" (
  seed: u32,
  side: Side,
  target: Target,
) {
  set_time_limit(120s)
  battle = small_battle(seed)
  request = Request { side, unit: "kind 0", target, max_added: 3 }
  patient = search(battle, request, plenty_of_work)
  expect search(battle, request, patient.work) == patient
}
