// The search for reinforcements, and carrying on with one that stopped early.
import ./asking { Found, Query, duel, dummy, more_orcs_for, one_round, unit }

test "reinforcements come with the odds that they'd have if they were in the question" {
  found = Query { ..duel, reinforce: more_orcs_for("90") }.answer()
  expect found.reinforce == Found { status: :reached, added: 1, chance: 90.4762 }
  direct = Query { ..duel, attacker: [unit(`"count":2`)] }.answer()
  expect found.chances == direct.chances and found.losses == direct.losses
}

test "it takes 73 more soldiers to beat 70 three times in four" {
  set_time_limit(120s)
  query = Query {
    attacker: [unit(`"armor":3`)],
    defender: [unit(`"count":70,"armor":3`)],
    reinforce: more_orcs_for("75"),
  }

  expect query.answer().reinforce == Found { status: :reached, added: 73, chance: 75.5636 }
}

test "a target of 100 is reached by a force that can still lose" {
  found = Query { ..duel, reinforce: more_orcs_for("100") }.answer()
  expect found.reinforce == Found { status: :reached, added: 5, chance: 100 }
  expect found.chances.attacker_victory < 100
}

test "a retreat by both sides counts toward neither one's target" {
  query = Query {
    attacker: [dummy],
    attacker_flee: `"at_losses":0,"morale":3`,
    defender: [dummy],
    defender_flee: `"at_losses":0,"morale":5`,
    rules: one_round,
    reinforce: `"side":"defender","unit":"orc","target":50,"max_added":2`,
  }

  expect query.written_search(6) == "out_of_reach 2 41.6667"
  expect query.written_search(1) == "out_of_reach 2 41.7"
  expect query.written_chances(1) == "0.0 0.0 41.7 8.3 8.3 0.0 41.7 0.0"
}

// README.md's example of a search that stops early.
fn storm_the_wall(count: Int, max_added: Int? = none) -> Query {
  stats = `,"hit_on":6,"armor":5`
  Query {
    attacker: [unit("\"count\":{count}{stats}")],
    defender: [unit(`"count":70` + stats)],
    reinforce: more_orcs_for("75", max_added),
  }
}

test "a search that runs out of work says so only in its status" {
  set_time_limit(120s)
  stopped = storm_the_wall(1).answer()
  expect stopped.reinforce is some(Found { status: :unresolved, added: 68, .. })
  expect stopped.chances.unresolved == 0
}

test "that search is carried on by moving what it added into the count" {
  set_time_limit(120s)
  expect storm_the_wall(1 + 68).written_search(6) == "reached 6 76.7939"
  expect storm_the_wall(1 + 68, max_added: 5).written_search(6).starts_with("out_of_reach 5 ")
}

test "carrying on doesn't help if the last try is in doubt, and a higher work limit does" {
  hurried = Query { reinforce: more_orcs_for("80"), work_limit: 10 }
  expect hurried.written_search(6) == "unresolved 1 75.0000"
  carried_on = Query { ..hurried, attacker: [unit(`"count":2`)] }
  expect carried_on.written_search(6) == "unresolved 0 75.0000"
  expect Query { ..carried_on, work_limit: none }.written_search(6) == "reached 0 90.4762"
}

test "under a very low work limit, a first try that falls short can use up the whole search" {
  query = Query { reinforce: more_orcs_for("80"), work_limit: 1 }
  expect query.written_search(6) == "unresolved 0 25.0000"
  expect query.written_chances(0) == "25 25 0 0 0 25 0 25"
}
