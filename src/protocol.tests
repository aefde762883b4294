import ./replies/draws { Draw, query_for }
import ./samples { chance_of, large_battle, leeway, small_battle }
import ./tally { Outcome }

const duel = """
  \{"id":7,"attacker":\{"units":[\{"name":"orc","count":1,"hit_on":4}]},
  "defender":\{"units":[\{"name":"elf","count":1,"hit_on":4}]}}
  """

fn reply(question: Str) -> Text { reply_to(question) else panic("there's no reply") }

test "every member of a question is read as it's written" (draw: Draw) {
  question = json.decode_strict<Question>(draw.query().text())
  expect question.battle() == draw.battle()
  expect question.work_limit == draw.haste.work_limit and question.reinforce == draw.request()
}

test "the chances that are sent are eight numbers that total exactly 100" (draw: Draw) {
  set_time_limit(120s)
  var millionths = List<Int>()
  document = json.parse(reply(draw.query().text()))
  for member in document.at("chances").entries() {
    millionths.push(member.value.decimal(0, 100_000_000, places: 6))
  }

  expect millionths.size == 8 and millionths.sum() == 100_000_000
}

test "the order and spacing of a question's members don't change its reply" (draw: Draw) {
  set_time_limit(120s)
  sorted = json.sort_keys(draw.query().text()) else panic("the question is JSON")
  expect reply(sorted) == reply(draw.query().text())
  expect reply(sorted.replace(",", " ,\r\n\t")) == reply(draw.query().text())
}

// Each side has one kind of unit, which is named orc and has these other members.
fn orcs_question(attacker: Str, defender: Str, more: Str = "") -> Text {
  force = `{"units":[{"name":"orc",STATS}]}`
  (attacking, defending) = (force.replace("STATS", attacker), force.replace("STATS", defender))
  "\{\"attacker\":{attacking},\"defender\":{defending}{more}}"
}

const one_round = `,"rules":{"max_rounds":1}`

fn with_places(question: Str, places: Int) -> Text { "\{\"places\":{places},{question[1..]}" }

// The eight chances in their order, just as they're written.
fn written_chances(question: Str, places: Int) -> Text {
  document = json.parse(reply(with_places(question, places)))
  var numbers = List<Text>()
  for member in document.at("chances").entries() { numbers.push(member.value.json()) }
  numbers.join(" ")
}

const lone_orc = `"count":1,"hit_on":4`
const lone_dummy = lone_orc + `,"dice":0`

test "chances are written with exactly the places that are asked for, and losses with two" {
  question = orcs_question(lone_orc, lone_orc, one_round)
  expect written_chances(question, 0) == "25 25 0 0 0 25 25 0"
  expect written_chances(question, 2) == "25.00 25.00 0.00 0.00 0.00 25.00 25.00 0.00"
  expect reply(with_places(question, each(0, 2))).count(`"average":0.50,`) == 2
}

test "a shortened chance is the nearest" {
  question = orcs_question(lone_orc + `,"reroll":1`, lone_dummy, one_round)
  expect written_chances(question, 0) == "58 0 0 0 0 0 42 0"
  expect written_chances(question, 1) == "58.3 0.0 0.0 0.0 0.0 0.0 41.7 0.0"
  expect written_chances(question, 3) == "58.333 0.000 0.000 0.000 0.000 0.000 41.667 0.000"
}

test "a certain victory is still 100" {
  question = orcs_question(`"count":1,"hit_on":1`, lone_dummy)
  expect written_chances(question, 0) == "100 0 0 0 0 0 0 0"
  expect written_chances(question, 1) == "100.0 0.0 0.0 0.0 0.0 0.0 0.0 0.0"
}

test "README.md's weapons example is shortened" {
  question = `{"attacker":{"units":[{"name":"spearman","count":6,"hit_on":4,"armor":2,"reroll":1},`
    + `{"name":"archer","count":4,"hit_on":4,"range":2,"critical":{"on":6,"damage":2}}]},`
    + `"defender":{"units":[{"name":"ogre","count":3,"hit_on":3,"dice":2,"health":4,"armor":2,`
    + `"damage":2}]}}`
  expect written_chances(question, 0) == "93 6 0 0 0 1 0 0"
  expect written_chances(question, 2) == "93.08 5.83 0.00 0.00 0.00 1.09 0.00 0.00"
}

const archers_for_ogres = `{"id":1,"attacker":{"units":[`
  + `{"name":"spearman","count":6,"hit_on":4,"armor":2},`
  + `{"name":"archer","count":2,"hit_on":4,"pierce":1}],"flee":{"at_losses":50,"morale":3}},`
  + `"defender":{"units":[{"name":"ogre","count":3,"hit_on":3,"dice":2,"health":3,"armor":1}]},`
  + `"terrain":{"defender":{"armor":1}},"rules":{"max_rounds":6},`
  + `"reinforce":{"side":"attacker","unit":"archer","target":75}}`

test "README.md's search is shortened" {
  expect reply(with_places(archers_for_ogres, 1))
    == `{"id":1,"reinforce":{"status":"reached","added":3,"chance":75.6},`
      + `"chances":{"attacker_victory":75.6,"defender_victory":3.4,"attacker_retreat":20.6,`
      + `"defender_retreat":0.0,"both_retreat":0.0,"both_destroyed":0.4,"stalemate":0.0,`
      + `"unresolved":0.0},"losses":{"attacker":{"average":5.49,"most_likely":6,`
      + `"by_kind":[4.81,0.67]},"defender":{"average":2.69,"most_likely":3,"by_kind":[2.69]}}}`
}

test "six places are the default" {
  expect reply(with_places(archers_for_ogres, 6)) == reply(archers_for_ogres)
}

test "an even battle stays even, and totals 100, where the nearest figures wouldn't" {
  expect written_chances(duel, 0) == "33 33 0 0 0 34 0 0"
  expect written_chances(orcs_question(lone_orc, lone_orc), 1)
    == "33.3 33.3 0.0 0.0 0.0 33.4 0.0 0.0"
}

// Leaves out the digits and points of all that comes before the losses.
fn outline(reply: Str) -> Text {
  (odds, losses) = reply.cut_text(`"losses"`)
  letters = odds.bytes.filter(byte => not byte.is_digit() and byte != '.')
  letters.utf8_lossy() + (losses else panic("an answer has losses"))
}

test "fewer places change only the chances, which stay close and total exactly 100" (
  draw: Draw,
  places: Places,
) {
  set_time_limit(120s)
  (full, short) = (reply(draw.query().text()), reply(with_places(draw.query().text(), places)))
  expect outline(short) == outline(full)

  (before, after) = (json.parse(full), json.parse(short))
  unit = 10.pow(6 - places)
  chances = json.decode_strict<Answer>(full).chances
  var total = 0
  for member in after.at("chances").entries() {
    shown = member.value.decimal(0, 100_000_000, places: 6)
    figure = before.at("chances").at(member.name).decimal(0, 100_000_000, places: 6)
    expect (member.value.json().cut('.').1?.size else 0) == places
    outcome = Outcome.from_name(member.name) else panic("a chance is named for its outcome")
    expect (shown - figure).abs() <= leeway(chances, outcome, unit) and (figure > 0 or shown == 0)
    total += shown
  }

  expect total == 100_000_000
}

test "an unfinished battle doesn't look won" {
  (work_limit, places, expected) = each(
    (50, 6, "99.609376 0.000000 0.000000 0.000000 0.000000 0.000000 0.000000 0.390624"),
    (50, 0, "99 0 0 0 0 0 0 1"),
    (50, 1, "99.6 0.0 0.0 0.0 0.0 0.0 0.0 0.4"),
    (100, 6, "99.996948 0.000000 0.000000 0.000000 0.000000 0.000000 0.000000 0.003052"),
    (100, 1, "99.9 0.0 0.0 0.0 0.0 0.0 0.0 0.1"),
    (100, 2, "99.99 0.00 0.00 0.00 0.00 0.00 0.00 0.01"),
  )
  question = orcs_question(lone_orc, lone_dummy, ",\"work_limit\":{work_limit}")
  expect written_chances(question, places) == expected
}

test "an unfinished even battle shows as unfinished, and stays even" {
  question = orcs_question(lone_orc, lone_orc, `,"work_limit":60`)
  expect written_chances(question, 6).ends_with(" 0.024414")
  expect written_chances(question, 0) == "33 33 0 0 0 33 0 1"
  expect written_chances(question, 1) == "33.3 33.3 0.0 0.0 0.0 33.3 0.0 0.1"
}

test "a reply shows something unresolved just when its full figures do" (draw: Draw) {
  set_time_limit(120s)
  full = json.decode_strict<Answer>(reply(draw.query().text())).chances
  for places in 0..6 {
    short = json.decode_strict<Answer>(reply(with_places(draw.query().text(), places))).chances
    expect (short.unresolved > 0) == (full.unresolved > 0)
  }
}

test "a battle that can be lost doesn't look certain" {
  three_orcs = `"count":3,"hit_on":4`
  question = orcs_question(three_orcs, lone_orc)
  expect written_chances(question, 0) == "99 0 0 0 0 1 0 0"
  expect written_chances(orcs_question(lone_orc, three_orcs), 0) == "0 99 0 0 0 1 0 0"
  expect written_chances(question, 1) == "99.4 0.3 0.0 0.0 0.0 0.3 0.0 0.0"
}

const nine_orcs = `"count":9,"hit_on":4`

test "only a chance that would reach a target of 100 is written 100" {
  expect written_chances(orcs_question(nine_orcs, lone_dummy, one_round), 0) == "99 0 0 0 0 0 1 0"
  expect written_chances(orcs_question(`"count":6,"hit_on":4`, lone_orc), 0) == "100 0 0 0 0 0 0 0"
}

test "a stalemate that either side could break doesn't look certain, and the sides stay equal" {
  turtle = `"count":1,"hit_on":100,"armor":99`
  question = orcs_question(turtle, turtle, `,"rules":{"die":100,"max_rounds":1}`)
  expect written_chances(question, 6)
    == "0.009999 0.009999 0.000000 0.000000 0.000000 0.000000 99.980002 0.000000"
  expect written_chances(question, 0) == "1 1 0 0 0 0 98 0"
}

test "a reply shows no chance below 99.99995 as 100" (draw: Draw) {
  set_time_limit(120s)
  full = json.decode_strict<Answer>(reply(draw.query().text())).chances
  for places in 0..6 {
    short = json.decode_strict<Answer>(reply(with_places(draw.query().text(), places))).chances
    for outcome in Outcome.all {
      expect chance_of(short, outcome) < 100 or chance_of(full, outcome) >= 99.99995
    }
  }
}
