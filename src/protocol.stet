// Turns one datagram into its reply. Each is a JSON object.
import json { Json }
import ./battle { Army, Battle, Force, Rules, Terrain }
import ./chances { Chances }
import ./losses { Losses }
import ./odds { Odds }
import ./places {
  Places, SearchChance, full_places, last_place, search_chance_places, shortened_search_chance,
}
import ./reinforce
import ./written { WrittenChances, WrittenSearchChance }

// A sender's address can be forged, so a large reply to a small datagram could flood a stranger.
const max_amplification = 4
const max_message_size = 300
const byte_order_mark = "\u{feff}"  // Some Windows libraries begin their text with it.

const max_work = 100_000_000
type WorkLimit = Int where 1 <= it <= max_work

data Question is Json {
  id: Int?,  // The reply repeats this, since replies can arrive in any order.
  attacker: Force,
  defender: Force,
  terrain: Terrain = Terrain {},
  rules: Rules = Rules {},
  work_limit: WorkLimit = max_work,
  places: Places = full_places,
  reinforce: reinforce.Request?,
}

fn Question.battle(self) -> Battle {
  claim result.attacker.force == @attacker and result.attacker.ground == @terrain.attacker
  claim result.defender.force == @defender and result.defender.ground == @terrain.defender
  claim result.rules == @rules

  Battle {
    attacker: Army { force: @attacker, ground: @terrain.attacker },
    defender: Army { force: @defender, ground: @terrain.defender },
    rules: @rules,
  }
}

data BothLosses is Json { attacker: Losses, defender: Losses }
data Reinforcement is Json { status: reinforce.Status, added: Int, chance: WrittenSearchChance }

// Its JSON is the reply, at any number of places.
data Answer is Json {
  id: Int?,
  reinforce: Reinforcement?,
  chances: WrittenChances,
  losses: BothLosses,
}

type ErrorCode = bad_question | busy
data Refusal is Json { id: Int?, error: ErrorCode, message: Text }

// Returns none for a datagram that should get no reply.
pub fn reply_to(datagram: [u8]) -> Text? uses nothing {
  claim never panics
  claim terminates
  claim if result is some(reply) { reply.size <= max_amplification * datagram.size }

  // A question that has an answer is sent that answer, and nothing else.
  claim if json.decode_strict<Question>(datagram) returns question {
    if answer(question) returns answered {
      json.encode(answered).size > max_amplification * datagram.size
        or result == json.encode(answered)
    }
  }

  respond(datagram, question => {
    json.encode(answer(question)) catch reinforce.UnclearUnit {} {
      message = `"reinforce.unit": must name exactly one of that side's kinds of unit`
      refuse(question.id, :bad_question, message)
    }
  })
}

// The same, for when there's no time to work out any odds.
pub fn busy_reply_to(datagram: [u8]) -> Text? uses nothing {
  claim never panics
  claim terminates
  claim if result is some(reply) { reply.size <= max_amplification * datagram.size }

  respond(datagram, question => refuse(question.id, :busy, "ask again in a moment"))
}

fn respond(datagram: [u8], handle: fn(Question) -> Text) -> Text? {
  reply = try respond_at_any_size(datagram, handle)
  if reply.size <= max_amplification * datagram.size { reply } else { none }
}

fn respond_at_any_size(datagram: [u8], handle: fn(Question) -> Text) -> Text? {
  question = json.decode_strict<Question>(datagram) catch e {
    return refuse_unread(datagram, e.public_message())
  }

  handle(question)
}

fn refuse_unread(datagram: [u8], problem: Str) -> Text? {
  text = datagram.strip_prefix(byte_order_mark) else datagram
  if not text.trim_start().starts_with("\{") { return none }  // It's some other protocol.
  document = json.parse(datagram) catch e { return refuse(none, :bad_question, e.public_message()) }

  // Two servers that refused each other's refusals would never stop.
  if document.root().get("error") is not none { return none }

  refuse(document.at("id").as_int(), :bad_question, problem)
}

spec fn reports(answer: Answer, odds: Odds, places: Places) -> Bool {
  answer.chances.value == odds.chances.shortened(places)
    and answer.chances.places == places
    and answer.losses.attacker == odds.attacker_losses
    and answer.losses.defender == odds.defender_losses
}

fn answer(question: Question) -> Answer {
  claim never panics
  claim terminates
  claim if succeeds { result.id == question.id }
  claim if question.reinforce is some(request) {
    if succeeds {
      reinforce.search(question.battle(), request, question.work_limit) returns found
        and reports(result, found.odds, question.places)
        and result.reinforce is some(told)
        and (told.status, told.added) == (found.status, found.added)
        and told.chance.value
          == shortened_search_chance(found.chance, request.target, question.places)
        and told.chance.places == search_chance_places(request.target, question.places)
    } else {
      reinforce.search(question.battle(), request, question.work_limit) fails
    }
  } else {
    succeeds
      and result.reinforce is none
      and reports(result, Odds.of(question.battle(), question.work_limit), question.places)
  }

  // The chance that's shown agrees with the status, and is 100 only if it would reach that target.
  claim if succeeds and question.reinforce is some(request) {
    result.reinforce is some(told)
      and (told.chance.value >= request.target) == (told.status == :reached)
      and reinforce.search(question.battle(), request, question.work_limit) returns found
      and (told.chance.value < 100
        or reinforce.own_chance(found.odds.chances, request.side) >= 99_999_950)
  }

  request = question.reinforce
    else return report(question, none, Odds.of(question.battle(), question.work_limit))
  found = reinforce.search(question.battle(), request, question.work_limit)
  chance = WrittenSearchChance {
    value: shortened_search_chance(found.chance, request.target, question.places),
    places: search_chance_places(request.target, question.places),
  }

  report(question, Reinforcement { status: found.status, added: found.added, chance }, found.odds)
}

fn report(question: Question, reinforcement: Reinforcement?, odds: Odds) -> Answer {
  losses = BothLosses { attacker: odds.attacker_losses, defender: odds.defender_losses }
  chances = WrittenChances {
    value: odds.chances.shortened(question.places),
    places: question.places,
  }

  Answer { id: question.id, reinforce: reinforcement, chances, losses }
}

fn refuse(id: Int?, error: ErrorCode, message: Str) -> Text {
  json.encode(Refusal { id, error, message: message.first_bytes(max_message_size) })
}

spec fn are_swapped_questions(a: Question, b: Question) -> Bool {
  a.attacker == b.defender
    and a.defender == b.attacker
    and a.terrain.attacker == b.terrain.defender
    and a.terrain.defender == b.terrain.attacker
    and odds.are_swapped_rules(a.rules, b.rules)
    and a.work_limit == b.work_limit
    and a.places == b.places
    and match (a.reinforce, b.reinforce) {
      (some(a_request), some(b_request)) => reinforce.are_swapped_requests(a_request, b_request)
      (none, none) => true
      else => false
    }
}

spec fn are_mirrored_answers(a: Answer, b: Answer) -> Bool {
  odds.are_mirrored_chances(a.chances.value, b.chances.value)
    and a.chances.places == b.chances.places
    and a.losses.attacker == b.losses.defender
    and a.losses.defender == b.losses.attacker
    and a.reinforce == b.reinforce
}

pub proof fn swapping_a_question_swaps_its_answer(a: Question, b: Question) {
  require are_swapped_questions(a, b)

  claim if answer(a) returns a_answer {
    answer(b) returns b_answer and are_mirrored_answers(a_answer, b_answer)
  }

  odds.swapping_the_armies_swaps_their_odds(a.battle(), b.battle(), a.work_limit)
  if a.reinforce is some(a_request) and b.reinforce is some(b_request) {
    reinforce.swapping_the_sides_swaps_the_search(
      a.battle(),
      a_request,
      b.battle(),
      b_request,
      a.work_limit,
    )
  }
}
