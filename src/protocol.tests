const duel = """
  \{"id":7,"attacker":\{"units":[\{"name":"orc","count":1,"hit_on":4}]},
  "defender":\{"units":[\{"name":"elf","count":1,"hit_on":4}]}}
  """

fn reply(question: Str) -> Text { reply_to(question) else panic("there's no reply") }

// Returns the message that the duel is refused with, after a change to its text.
fn complaint(part: Str, replacement: Str) -> Text {
  refusal = json.decode_strict<Refusal>(reply(duel.replace(part, replacement)))
  expect refusal.error == :bad_question and refusal.id == 7
  refusal.message
}

test "a question is answered" {
  expect reply(duel)
    == `{"id":7,"chances":{"attacker_victory":33.333333,"defender_victory":33.333333,`
      + `"attacker_retreat":0.000000,"defender_retreat":0.000000,"both_retreat":0.000000,`
      + `"both_destroyed":33.333334,"stalemate":0.000000,"unresolved":0.000000},`
      + `"losses":{"attacker":{"average":0.67,"most_likely":1,"by_kind":[0.67]},`
      + `"defender":{"average":0.67,"most_likely":1,"by_kind":[0.67]}}}`
}

// Returns the answer to the duel with more members.
fn duel_with(members: Str) -> Answer {
  json.decode_strict<Answer>(reply(duel.replace(`"id":7`, members)))
}

test "each side gets its own terrain" {
  expect duel_with(`"terrain":{"attacker":{"hit":-3}}`).chances.defender_victory == 100
  expect duel_with(`"terrain":{"defender":{"armor":6}}`).chances.defender_victory == 100
}

test "each side is told its own losses" {
  losses = duel_with(`"terrain":{"attacker":{"hit":-3}}`).losses
  expect losses.attacker.average == 1 and losses.defender.average == 0
}

test "the last round makes a stalemate, and the work limit doesn't" {
  stalled = duel_with(`"rules":{"max_rounds":1}`).chances
  expect stalled.stalemate == 25 and stalled.unresolved == 0
  cut_short = duel_with(`"work_limit":1`).chances
  expect cut_short.stalemate == 0 and cut_short.unresolved == 25
}

test "reinforcements come with the odds that they'd have if they were in the question" {
  found = duel_with(`"reinforce":{"side":"attacker","unit":"orc","target":90}`)
  expect found.reinforce == Reinforcement { status: :reached, added: 1, chance: 90.4762 }
  direct = json.decode_strict<Answer>(reply(duel.replace(`"orc","count":1`, `"orc","count":2`)))
  expect found.chances == direct.chances and found.losses == direct.losses
}

test "reinforcements have to be a kind that the side lists" {
  expect complaint(`"id":7`, `"id":7,"reinforce":{"side":"attacker","unit":"elf","target":90}`)
    == `"reinforce.unit": must name exactly one of that side's kinds of unit`
}

test "a bad question is told what's wrong, and where" {
  expect complaint(`"count":1`, `"count":-1`) == `"attacker.units[0].count": must be 0 to 100`
}

test "a force that's too large is refused" {
  expect complaint(`"count":1`, `"count":51,"health":2`)
    == `"attacker": can't have more than 100 health in all`
}

test "a misspelled rule is refused, and not ignored" {
  expect complaint(`"count":1`, `"count":1,"armour":2`)
    == `"attacker.units[0].armour": line 1: armour isn't allowed here. Did you mean armor?`
}

test "a busy server says so, with the question's id" {
  expect busy_reply_to(duel) == `{"id":7,"error":"busy","message":"ask again in a moment"}`
}

test "a byte order mark is skipped" { expect reply(byte_order_mark + duel) == reply(duel) }

test "the shortest questions have room for their answers" {
  force = `{"units":[{"name":"a","hit_on":1,"count":` + "{each(0, 9, 100)}}]}"
  more = each("", `,"reinforce":{"side":"attacker","unit":"a","target":9}`)
  expect reply("\{\"attacker\":{force},\"defender\":{force}{more}}").contains("chances")
}

test "broken JSON is refused" {
  expect reply(duel[..40]).starts_with(`{"error":"bad_question"`)
}

test "other protocols and refusals get no reply" {
  expect reply_to(each("", "hello", "[1, 2]", "\0\0\0\0")) is none
  expect reply_to(reply(duel[..40])) is none
}

test "a damaged question gets JSON or nothing" (at: u8, byte: u8) {
  var datagram = copy duel.bytes
  datagram[Int(at) % datagram.size] = byte
  if reply_to(datagram) is some(text) { _ = json.parse(text) }
}
