// The eight chances, at fewer than six places. A search's chance is in search_places.tests.
import json
import ../places { Places }
import ../samples { chance_of, leeway }
import ../tally { Outcome }
import ./asking { Query, archers_for_ogres, duel, dummy, even_battle, one_round, read_answer, unit }
import ./draws { Draw }

// How they're written

test "six places are the default" {
  expect Query { ..archers_for_ogres, places: 6 }.reply() == archers_for_ogres.reply()
}

test "chances are written with exactly the places that are asked for, and losses with two" {
  query = Query { rules: one_round }
  expect query.written_chances(0) == "25 25 0 0 0 25 25 0"
  expect query.written_chances(2) == "25.00 25.00 0.00 0.00 0.00 25.00 25.00 0.00"
  expect Query { ..query, places: each(0, 2) }.reply().count(`"average":0.50,`) == 2
}

test "README.md's search is shortened" {
  expect Query { ..archers_for_ogres, places: 1 }.reply()
    == `{"id":1,"reinforce":{"status":"reached","added":3,"chance":75.6},`
      + `"chances":{"attacker_victory":75.6,"defender_victory":3.4,"attacker_retreat":20.6,`
      + `"defender_retreat":0.0,"both_retreat":0.0,"both_destroyed":0.4,"stalemate":0.0,`
      + `"unresolved":0.0},"losses":{"attacker":{"average":5.49,"most_likely":6,`
      + `"by_kind":[4.81,0.67]},"defender":{"average":2.69,"most_likely":3,"by_kind":[2.69]}}}`
}

test "README.md's weapons example is shortened" {
  query = Query {
    attacker: [
      unit(`"count":6,"armor":2,"reroll":1`, "spearman"),
      unit(`"count":4,"range":2,"critical":{"on":6,"damage":2}`, "archer"),
    ],
    defender: [unit(`"count":3,"hit_on":3,"dice":2,"health":4,"armor":2,"damage":2`, "ogre")],
  }

  expect query.written_chances(0) == "93 6 0 0 0 1 0 0"
  expect query.written_chances(2) == "93.08 5.83 0.00 0.00 0.00 1.09 0.00 0.00"
}

// They stay close, and total 100

test "a shortened chance is the nearest" {
  query = Query { attacker: [unit(`"reroll":1`)], defender: [dummy], rules: one_round }
  expect query.written_chances(0) == "58 0 0 0 0 0 42 0"
  expect query.written_chances(1) == "58.3 0.0 0.0 0.0 0.0 0.0 41.7 0.0"
  expect query.written_chances(3) == "58.333 0.000 0.000 0.000 0.000 0.000 41.667 0.000"
}

test "an even battle stays even, and totals 100, where the nearest figures wouldn't" {
  expect duel.written_chances(0) == "33 33 0 0 0 34 0 0"
  expect Query {}.written_chances(1) == "33.3 33.3 0.0 0.0 0.0 33.4 0.0 0.0"
}

// Leaves out the digits and points of all that comes before the losses.
fn outline(reply: Str) -> Text {
  (odds, losses) = reply.cut_text(`"losses"`)
  letters = odds.bytes.filter(byte => not byte.is_digit() and byte != '.')
  letters.utf8_lossy() + (losses else panic("an answer has losses"))
}

test "fewer places change only the chances, which stay close and total exactly 100" (
  draw: Draw,
  places: Places,
) {
  set_time_limit(120s)
  (full, short) = (draw.query().reply(), Query { ..draw.query(), places }.reply())
  expect outline(short) == outline(full)

  (before, after) = (json.parse(full), json.parse(short))
  last_place = 10.pow(6 - places)
  chances = read_answer(full).chances
  var total = 0
  for member in after.at("chances").entries() {
    shown = member.value.decimal(0, 100_000_000, places: 6)
    figure = before.at("chances").at(member.name).decimal(0, 100_000_000, places: 6)
    expect (member.value.json().cut('.').1?.size else 0) == places
    outcome = Outcome.from_name(member.name) else panic("a chance is named for its outcome")
    expect (shown - figure).abs() <= leeway(chances, outcome, last_place)
    expect figure > 0 or shown == 0
    total += shown
  }

  expect total == 100_000_000
}

// What's unresolved never becomes 0

test "an unfinished battle doesn't look won" {
  (work_limit, places, expected) = each(
    (50, 6, "99.609376 0.000000 0.000000 0.000000 0.000000 0.000000 0.000000 0.390624"),
    (50, 0, "99 0 0 0 0 0 0 1"),
    (50, 1, "99.6 0.0 0.0 0.0 0.0 0.0 0.0 0.4"),
    (100, 6, "99.996948 0.000000 0.000000 0.000000 0.000000 0.000000 0.000000 0.003052"),
    (100, 1, "99.9 0.0 0.0 0.0 0.0 0.0 0.0 0.1"),
    (100, 2, "99.99 0.00 0.00 0.00 0.00 0.00 0.00 0.01"),
  )
  expect Query { defender: [dummy], work_limit }.written_chances(places) == expected
}

test "an unfinished even battle shows as unfinished, and stays even" {
  query = Query { work_limit: 60 }
  expect query.written_chances(6).ends_with(" 0.024414")
  expect query.written_chances(0) == "33 33 0 0 0 33 0 1"
  expect query.written_chances(1) == "33.3 33.3 0.0 0.0 0.0 33.3 0.0 0.1"
}

test "a reply shows something unresolved just when its full figures do" (draw: Draw) {
  set_time_limit(120s)
  full = draw.query().answer().chances
  for places in 0..6 {
    short = Query { ..draw.query(), places }.answer().chances
    expect (short.unresolved > 0) == (full.unresolved > 0)
  }
}

// Only a near certainty becomes 100

test "a certain victory is still 100" {
  query = Query { attacker: [unit(`"hit_on":1`)], defender: [dummy] }
  expect query.written_chances(0) == "100 0 0 0 0 0 0 0"
  expect query.written_chances(1) == "100.0 0.0 0.0 0.0 0.0 0.0 0.0 0.0"
}

test "a battle that can be lost doesn't look certain" {
  three_orcs = unit(`"count":3`)
  query = Query { attacker: [three_orcs] }
  expect query.written_chances(0) == "99 0 0 0 0 1 0 0"
  expect Query { defender: [three_orcs] }.written_chances(0) == "0 99 0 0 0 1 0 0"
  expect query.written_chances(1) == "99.4 0.3 0.0 0.0 0.0 0.3 0.0 0.0"
}

test "only a chance that would reach a target of 100 is written 100" {
  nine_shots = Query { attacker: [unit(`"count":9`)], defender: [dummy], rules: one_round }
  expect nine_shots.written_chances(0) == "99 0 0 0 0 0 1 0"
  expect Query { attacker: [unit(`"count":6`)] }.written_chances(0) == "100 0 0 0 0 0 0 0"
}

test "a stalemate that either side could break doesn't look certain, and the sides stay equal" {
  turtles = even_battle(`"hit_on":100,"armor":99`)
  query = Query { ..turtles, rules: `"die":100,"max_rounds":1` }
  expect query.written_chances(6)
    == "0.009999 0.009999 0.000000 0.000000 0.000000 0.000000 99.980002 0.000000"
  expect query.written_chances(0) == "1 1 0 0 0 0 98 0"
}

test "an even battle that's nearly all unresolved isn't written 100, and the sides stay equal" {
  set_time_limit(120s)
  (places, expected) = each(
    (6, "0.003641 0.003641 0.000000 0.000000 0.000000 0.000000 0.000000 99.992718"),
    (0, "1 1 0 0 0 0 0 98"),
    (2, "0.01 0.01 0.00 0.00 0.00 0.00 0.00 99.98"),
  )
  hordes = even_battle(`"count":100,"hit_on":6,"dice":10,"armor":5`)
  expect Query { ..hordes, work_limit: 20_000_000 }.written_chances(places) == expected
}

test "a reply shows no chance below 99.99995 as 100" (draw: Draw) {
  set_time_limit(120s)
  full = draw.query().answer().chances
  for places in 0..6 {
    short = Query { ..draw.query(), places }.answer().chances
    for outcome in Outcome.all {
      expect chance_of(short, outcome) < 100 or chance_of(full, outcome) >= 99.99995
    }
  }
}
