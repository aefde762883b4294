// Which questions are refused, and what they're told.
import ../protocol { busy_reply_to }
import ./asking { Query, duel, more_orcs_for, reply, unit }

// The duel, with these members in the attacker's kind.
fn duel_with_kind(members: Str) -> Query { Query { ..duel, attacker: [unit(members)] } }

test "a bad question is told what's wrong, and where" {
  expect duel_with_kind(`"count":-1`).complaint() == `"attacker.units[0].count": must be 0 to 100`
}

test "a misspelled rule is refused, and not ignored" {
  expect duel_with_kind(`"armour":2`).complaint()
    == `"attacker.units[0].armour": line 1: armour isn't allowed here. Did you mean armor?`
}

test "each number is accepted at both ends of its range, and refused beyond them" {
  (at_losses, morale) = (`"at_losses":N`, `"at_losses":0,"morale":N`)
  (query, low, high) = each(
    (duel_with_kind(`"count":N`), 0, 100),
    (duel_with_kind(`"hit_on":N`), 1, 100),
    (duel_with_kind(`"dice":N`), 0, 10),
    (duel_with_kind(`"health":N`), 1, 100),
    (duel_with_kind(`"armor":N`), 0, 100),
    (duel_with_kind(`"pierce":N`), 0, 100),
    (duel_with_kind(`"damage":N`), 1, 100),
    (duel_with_kind(`"reroll":N`), 0, 100),
    (duel_with_kind(`"range":N`), 0, 3),
    (duel_with_kind(`"critical":{"on":N}`), 1, 100),
    (duel_with_kind(`"critical":{"on":6,"damage":N}`), 1, 100),
    (Query { ..duel, attacker_flee: at_losses, defender_flee: at_losses }, 0, 100),
    (Query { ..duel, attacker_flee: morale, defender_flee: morale }, 0, 100),
    (Query { ..duel, terrain: `"attacker":{"hit":N,"armor":N,"morale":N}` }, -100, 100),
    (Query { ..duel, rules: `"die":N` }, 2, 100),
    (Query { ..duel, rules: `"max_rounds":N` }, 1, Int.max_value()),
    (Query { ..duel, more: `"work_limit":N` }, 1, 100_000_000),
    (Query { ..duel, more: `"places":N` }, 0, 6),
    (Query { ..duel, reinforce: more_orcs_for("N") }, 0, 100),
    (Query { ..duel, reinforce: more_orcs_for("9") + `,"max_added":N` }, 0, 100),
  )
  for number in [low, high] {
    expect reply(query.text().replace("N", "{number}")).contains("chances")
  }

  for number in [i128(low) - 1, i128(high) + 1] {
    expect reply(query.text().replace("N", "{number}")).contains("bad_question")
  }
}

test "a whole number can't be written with a point" {
  expect duel_with_kind(`"count":3.0`).complaint()
    == `"attacker.units[0].count": must be a whole number, without a point`
}

test "a name has 1 to 64 bytes" {
  for name in ["a".repeat(64), "é".repeat(32)] {
    expect Query { ..duel, attacker: [unit(name: name)] }.reply().contains("chances")
  }

  for name in ["", "a".repeat(65), "é".repeat(33)] {
    expect Query { ..duel, attacker: [unit(name: name)] }.complaint()
      == `"attacker.units[0].name": must have 1 to 64 bytes`
  }
}

test "a force lists 1 to 12 kinds" {
  kinds = each(0, 1, 12, 13)
  expected = if 1 <= kinds <= 12 { "chances" } else { "1 to 12 kinds" }
  expect Query { ..duel, attacker: List.filled(kinds, unit()) }.reply().contains(expected)
}

test "a force that's too large is refused" {
  expect duel_with_kind(`"count":51,"health":2`).complaint()
    == `"attacker": can't have more than 100 health in all`
}

test "a bad weapon is told what's wrong, and where" {
  (member, problem) = each(
    (`"damage":0`, `damage": must be 1 to 100`),
    (`"damage":101`, `damage": must be 1 to 100`),
    (`"reroll":-1`, `reroll": must be 0 to 100`),
    (`"range":4`, `range": must be 0 to 3`),
    (`"critical":{"damage":2}`, `critical.on": is needed`),
    (`"critical":{"on":0}`, `critical.on": must be 1 to 100`),
    (
      `"critical":{"on":6,"pierce":1}`,
      `critical.pierce": line 1: the name at column 73 isn't allowed here`,
    ),
  )
  expect duel_with_kind(member).complaint() == `"attacker.units[0].` + problem
}

test "only one side can strike first" {
  expect Query { ..duel, rules: `"first_strike":"both"` }.complaint()
    == `"rules.first_strike": must be attacker or defender`
}

test "bad places are told what's wrong, and where" {
  places = each("-1", "7", "1.5", `"two"`, "2.0", "null")
  expect Query { ..duel, more: `"places":` + places }.complaint().starts_with(`"places": `)
}

test "reinforcements have to be a kind that the side lists" {
  (listed, asked_for) = each(("orc", "elf"), ("u", "U"))
  reinforce = "\"side\":\"attacker\",\"unit\":\"{asked_for}\",\"target\":90"
  expect Query { ..duel, attacker: [unit(name: listed)], reinforce }.complaint()
    == `"reinforce.unit": must name exactly one of that side's kinds of unit`
}

test "a target has at most four places" {
  expect Query { ..duel, reinforce: more_orcs_for("75.00001") }.complaint()
    == `"reinforce.target": must have at most 4 digits after the point`
}

test "a member that's given twice is refused, with no id" {
  expect Query { ..duel, places: 1, more: `"places":1` }.reply()
    .starts_with(`{"error":"bad_question","message":`)
}

test "a busy server says so, with the question's id" {
  expect busy_reply_to(duel.text()) == `{"id":7,"error":"busy","message":"ask again in a moment"}`
}

test "a busy server still tells a bad question what's wrong" {
  expect busy_reply_to(Query { ..duel, places: 7 }.text())
    == `{"id":7,"error":"bad_question","message":"\"places\": must be 0 to 6"}`
}
