// Why swapping the sides in a question swaps them in its answer: the odds do, and so does a search.
part of answers

spec fn are_swapped_questions(a: Question, b: Question) -> Bool {
  a.attacker == b.defender
    and a.defender == b.attacker
    and a.terrain.attacker == b.terrain.defender
    and a.terrain.defender == b.terrain.attacker
    and odds.are_swapped_rules(a.rules, b.rules)
    and a.work_limit == b.work_limit
    and a.places == b.places
    and match (a.reinforce, b.reinforce) {
      (some(a_request), some(b_request)) => reinforce.are_swapped_requests(a_request, b_request)
      (none, none) => true
      else => false
    }
}

spec fn are_mirrored_answers(a: Answer, b: Answer) -> Bool {
  odds.are_mirrored_chances(a.chances.value, b.chances.value)
    and a.chances.places == b.chances.places
    and a.losses.attacker == b.losses.defender
    and a.losses.defender == b.losses.attacker
    and a.reinforce == b.reinforce
}

pub proof fn swapping_a_question_swaps_its_answer(a: Question, b: Question) {
  require are_swapped_questions(a, b)

  claim if answer(a) returns a_answer {
    answer(b) returns b_answer and are_mirrored_answers(a_answer, b_answer)
  }

  odds.swapping_the_armies_swaps_their_odds(a.battle(), b.battle(), a.work_limit)
  if a.reinforce is some(a_request) and b.reinforce is some(b_request) {
    reinforce.swapping_the_sides_swaps_the_search(
      a.battle(),
      a_request,
      b.battle(),
      b_request,
      a.work_limit,
    )
  }
}
