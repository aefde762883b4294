// Swapping the sides in the text of a question swaps them in the text of its reply.
import ../places { Places }
import ./asking { Query, duel, more_orcs_for, one_round, read_answer, reply }
import ./draws { Draw }

// Exchanges the two words wherever they appear.
fn mirror(text: Str) -> Text {
  text.replace("attacker", "\0").replace("defender", "attacker").replace("\0", "defender")
}

fn expect_mirrored_replies(query: Query) {
  expect read_answer(reply(mirror(query.text()))) == read_answer(mirror(query.reply()))
}

test "swapping a whole question swaps its reply" (draw: Draw) {
  set_time_limit(120s)
  expect_mirrored_replies(draw.query())
}

test "swapping a whole question swaps its shortened reply" (draw: Draw, places: Places) {
  set_time_limit(120s)
  expect_mirrored_replies(Query { ..draw.query(), places })
}

test "a search and its mirror image end alike, however they end" {
  uphill = Query { ..duel, terrain: `"defender":{"armor":2}` }
  (status, query) = each(
    ("reached", Query { ..uphill, reinforce: more_orcs_for("90") }),
    ("out_of_reach", Query { ..uphill, reinforce: more_orcs_for("100", max_added: 2) }),
    ("unresolved", Query { ..uphill, reinforce: more_orcs_for("60"), work_limit: 1 }),
    (
      "unresolved",
      Query { ..uphill, reinforce: more_orcs_for("100"), rules: one_round, work_limit: 9 },
    ),
  )
  expect query.reply().contains("\"status\":\"{status}\"")
  expect_mirrored_replies(query)
}
