// How a search's chance is written at each number of places.
import decimal
import json
import ../battle { Side }
import ../places { Places, SearchChance }
import ../reinforce { Request }
import ../samples { small_battle }
import ./asking {
  Found, Query, archers_for_ogres, duel, dummy, more_orcs_for, one_round, read_answer, unit,
}
import ./draws { Draw, query_for }

test "a search's chance has four places at most" {
  (places, chance) = each((0, "76"), (3, "75.603"), (4, "75.6029"), (5, "75.6029"), (6, "75.6029"))
  expect Query { ..archers_for_ogres, places }.reply().contains("\"chance\":{chance}}")
}

test "a search's chance has as many places as its target needs" {
  (target, places, expected) = each(
    ("90", 0, "reached 1 90"),
    ("75.0", 0, "reached 1 90"),
    ("90.4", 0, "reached 1 90.5"),
    ("90.40", 0, "reached 1 90.5"),
    ("90.4001", 0, "reached 1 90.4762"),
    ("90", 2, "reached 1 90.48"),
    ("90.4", 2, "reached 1 90.48"),
    ("90.40", 2, "reached 1 90.48"),
    ("99.9", 0, "reached 3 99.9"),
    ("100", 0, "reached 5 100"),
  )
  expect Query { reinforce: more_orcs_for(target) }.written_search(places) == expected
}

test "a target is compared with four places, however many are shown" {
  // Two orcs beat one 90.4762% of the time.
  just_below = Query { ..duel, reinforce: more_orcs_for("90.4", max_added: 1), places: 0 }
  expect just_below.answer().reinforce == Found { status: :reached, added: 1, chance: 90.5 }
  just_above = Query { ..duel, reinforce: more_orcs_for("90.5", max_added: 1), places: 1 }
  expect just_above.answer().reinforce == Found { status: :out_of_reach, added: 1, chance: 90.4 }
}

// So many orcs get one round to kill a dummy.
fn shots_at_a_dummy(count: Int, reinforce: Str) -> Query {
  Query { attacker: [unit("\"count\":{count}")], defender: [dummy], rules: one_round, reinforce }
}

test "a search's chance that's exactly halfway goes to the even figure" {
  archer = Query { attacker: [unit(`"range":1`)], rules: one_round, reinforce: more_orcs_for("60") }
  expect archer.written_search(6) == "reached 0 62.5000"
  expect archer.written_search(0) == "reached 0 62"
  three_shots = shots_at_a_dummy(3, more_orcs_for("60"))
  expect three_shots.written_search(6) == "reached 0 87.5000"
  expect three_shots.written_search(0) == "reached 0 88"
}

test "a search's chance isn't rounded up to a target that it missed" {
  (target, max_added, places, expected) = each(
    ("94", 4, 0, "out_of_reach 4 93"),
    ("94", 4, 1, "out_of_reach 4 93.8"),
    ("100", 9, 0, "out_of_reach 9 99"),
  )
  expect shots_at_a_dummy(0, more_orcs_for(target, max_added)).written_search(places) == expected
}

test "a search's chance isn't rounded up to 100" {
  expect shots_at_a_dummy(9, more_orcs_for("99")).written_search(0) == "reached 0 99"
}

// README.md's rule for a search's chance.
fn expect_shortened_chance(reply: Str, chance: SearchChance, target: SearchChance, places: Places) {
  needed = "{target}".without_trailing_zeros().cut('.').1?.size else 0
  kept = max(min(places, 4), needed)
  var expected = chance.round(kept, :half_even) else never
  if (expected >= target and chance < target) or (expected == 100 and chance != 100) {
    expected -= SearchChance.units(10.pow(4 - kept))
  }

  written = json.parse(reply).at("reinforce").at("chance").json()
  expect written == decimal.text(expected.units / 10.pow(4 - kept), kept)
}

test "fewer places change only a search's chance, and not what it adds" (
  draw: Draw,
  places: Places,
) {
  set_time_limit(120s)
  wish = draw.wish else return
  found = draw.query().answer().reinforce else panic("it's a search")
  short = Query { ..draw.query(), places }.reply()
  expect read_answer(short).reinforce?.added == found.added
  expect_shortened_chance(short, found.chance, wish.target, places)
}

// A drawn target is seldom close to the chance, so these are the chance itself, rounded either way.
test "a search's written chance meets its target just when that's reached" (seed: u32, side: Side) {
  set_time_limit(120s)
  battle = small_battle(seed)
  request = Request { side, unit: "kind 0", target: 0, max_added: 0 }
  chance = reinforce.search(battle, request, 5000).chance
  for target_places in 0..=4 {
    for is_above in [false, true] {
      target = chance.round(target_places, if is_above { :ceiling } else { :floor }) else never
      query = query_for(battle, 5000, Request { ..request, target })
      for places in 0..=6 {
        text = Query { ..query, places }.reply()
        told = read_answer(text).reinforce else panic("it's a search")
        expect (told.chance >= target) == (told.status == :reached)
        expect (told.chance == 100) == (chance == 100)
        expect_shortened_chance(text, chance, target, places)
      }
    }
  }
}
