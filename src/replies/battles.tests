// The odds and losses of battles with plain weapons, and what the work limit does to them.
import json
import ./asking { Query, Reply, duel, even_battle, one_round, read_answer, unit }
import ./draws { Draw }

test "a question is answered" {
  expect duel.reply()
    == `{"id":7,"chances":{"attacker_victory":33.333333,"defender_victory":33.333333,`
      + `"attacker_retreat":0.000000,"defender_retreat":0.000000,"both_retreat":0.000000,`
      + `"both_destroyed":33.333334,"stalemate":0.000000,"unresolved":0.000000},`
      + `"losses":{"attacker":{"average":0.67,"most_likely":1,"by_kind":[0.67]},`
      + `"defender":{"average":0.67,"most_likely":1,"by_kind":[0.67]}}}`
}

test "any id is repeated exactly, at any places" {
  (id, written) = each((-5, "-5"), (Int.max_value(), "9223372036854775807"))
  expect Query { ..duel, id, places: each(none, 0) }.reply().starts_with(`{"id":` + written + ",")
}

test "the chances that are sent are eight numbers that total exactly 100" (draw: Draw) {
  set_time_limit(120s)
  var millionths = List<Int>()
  document = json.parse(draw.query().reply())
  for member in document.at("chances").entries() {
    millionths.push(member.value.decimal(0, 100_000_000, places: 6))
  }

  expect millionths.size == 8 and millionths.sum() == 100_000_000
}

test "at six places, a reply has just the text that plain Decimals would give it" (draw: Draw) {
  set_time_limit(120s)
  text = draw.query().reply()
  expect json.encode(read_answer(text)) == text
}

test "each side gets its own terrain" {
  terrain = each(`"attacker":{"hit":-3}`, `"defender":{"armor":6}`)
  expect Query { ..duel, terrain }.answer().chances.defender_victory == 100
}

test "each side is told its own losses" {
  losses = Query { ..duel, terrain: `"attacker":{"hit":-3}` }.answer().losses
  expect losses.attacker.average == 1 and losses.defender.average == 0
}

test "the last round makes a stalemate, and the work limit doesn't" {
  stalled = Query { ..duel, rules: one_round }.answer().chances
  expect stalled.stalemate == 25 and stalled.unresolved == 0
  cut_short = Query { ..duel, work_limit: 1 }.answer().chances
  expect cut_short.stalemate == 0 and cut_short.unresolved == 25
}

const hundred_a_side = even_battle(`"count":100,"armor":3`)

test "100 against 100 is fought to its end, at a default work limit of 100,000,000" {
  set_time_limit(120s)
  answered = hundred_a_side.answer()
  chances = answered.chances
  expect chances.attacker_victory == 49.980575 and chances.defender_victory == 49.980575
  expect chances.both_destroyed == 0.03885 and chances.unresolved == 0
  expect Query { ..hundred_a_side, work_limit: 100_000_000 }.answer() == answered
  expect Query { ..hundred_a_side, work_limit: 100_000_001 }.reply()
    .contains(`"error":"bad_question"`)
}

test "a work limit of 20,000,000 leaves most of that battle unresolved" {
  set_time_limit(120s)
  chances = Query { ..hundred_a_side, work_limit: 20_000_000 }.answer().chances
  expect chances.attacker_victory == 1.702786 and chances.defender_victory == 1.702786
  expect chances.unresolved == 96.594428
}

test "a duel between two bosses is fought to its end" {
  set_time_limit(120s)
  Reply { chances, losses, .. } = even_battle(`"health":100,"hit_on":5,"armor":4`).answer()
  expect chances.attacker_victory == 49.833146 and chances.defender_victory == 49.833146
  expect chances.both_destroyed == 0.333708 and chances.unresolved == 0
  expect losses.attacker.average == 0.5 and losses.defender.average == 0.5
}

test "ten tough units against ten are fought to the end" {
  set_time_limit(120s)
  chances = even_battle(`"count":10,"health":10,"hit_on":5,"armor":5`).answer().chances
  expect chances.attacker_victory == 49.98675 and chances.defender_victory == 49.98675
  expect chances.both_destroyed == 0.0265 and chances.unresolved == 0
}

test "a battle that outlasts the most work is unresolved, and shows its losses so far" {
  set_time_limit(120s)
  glaciers = even_battle(`"health":100,"hit_on":100,"armor":99`)
  Reply { chances, losses, .. } = Query { ..glaciers, rules: `"die":100` }.answer()
  expect chances.unresolved == 100
  expect losses.attacker.average == 0 and losses.defender.average == 0
}

// Where the work limit falls depends on every step that's counted, and on which army is taken
// first.
test "a battle is cut short at an exact point, whether or not its plain weapons are spelled out" {
  defaults = each("", `,"damage":1,"reroll":0,"critical":null,"range":0`)
  query = Query {
    attacker: [unit(`"count":9,"hit_on":5,"dice":2` + defaults)],
    defender: [unit(`"count":12,"hit_on":3,"armor":1`)],
    work_limit: 5000,
  }

  expect query.reply()
    == `{"chances":{"attacker_victory":0.524429,"defender_victory":95.642339,`
      + `"attacker_retreat":0.000000,"defender_retreat":0.000000,"both_retreat":0.000000,`
      + `"both_destroyed":0.193702,"stalemate":0.000000,"unresolved":3.639530},`
      + `"losses":{"attacker":{"average":8.94,"most_likely":9,"by_kind":[8.94]},`
      + `"defender":{"average":5.69,"most_likely":5,"by_kind":[5.69]}}}`
}
