// Works out the answer to a question that has been read.
import json { Json }
import ./losses { Losses }
import ./odds { Odds }
import ./places { Places, search_chance_places, shortened_search_chance }
import ./questions { Question }
import ./reinforce
import ./written { WrittenChances, WrittenSearchChance }

part proofs/answers

pub data BothLosses is Json { attacker: Losses, defender: Losses }
pub data Reinforcement is Json { status: reinforce.Status, added: Int, chance: WrittenSearchChance }

// Its JSON is the reply, at any number of places.
pub data Answer is Json {
  id: Int?,
  reinforce: Reinforcement?,
  chances: WrittenChances,
  losses: BothLosses,
}

spec fn reports(answer: Answer, odds: Odds, places: Places) -> Bool {
  answer.chances.value == odds.chances.shortened(places)
    and answer.chances.places == places
    and answer.losses.attacker == odds.attacker_losses
    and answer.losses.defender == odds.defender_losses
}

// Fails if it asks for more of a unit that isn't exactly one of that side's kinds.
pub fn answer(question: Question) -> Answer {
  claim never panics
  claim terminates
  claim if succeeds { result.id == question.id }
  claim if question.reinforce is some(request) {
    if succeeds {
      reinforce.search(question.battle(), request, question.work_limit) returns found
        and reports(result, found.odds, question.places)
        and result.reinforce is some(told)
        and (told.status, told.added) == (found.status, found.added)
        and told.chance.value
          == shortened_search_chance(found.chance, request.target, question.places)
        and told.chance.places == search_chance_places(request.target, question.places)
    } else {
      reinforce.search(question.battle(), request, question.work_limit) fails
    }
  } else {
    succeeds
      and result.reinforce is none
      and reports(result, Odds.of(question.battle(), question.work_limit), question.places)
  }

  // The chance that's shown agrees with the status, and is 100 only if it would reach that target.
  claim if succeeds and question.reinforce is some(request) {
    result.reinforce is some(told)
      and (told.chance.value >= request.target) == (told.status == :reached)
      and reinforce.search(question.battle(), request, question.work_limit) returns found
      and (told.chance.value < 100
        or reinforce.own_chance(found.odds.chances, request.side) >= 99_999_950)
  }

  request = question.reinforce
    else return report(question, none, Odds.of(question.battle(), question.work_limit))
  found = reinforce.search(question.battle(), request, question.work_limit)
  chance = WrittenSearchChance {
    value: shortened_search_chance(found.chance, request.target, question.places),
    places: search_chance_places(request.target, question.places),
  }

  report(question, Reinforcement { status: found.status, added: found.added, chance }, found.odds)
}

fn report(question: Question, reinforcement: Reinforcement?, odds: Odds) -> Answer {
  losses = BothLosses { attacker: odds.attacker_losses, defender: odds.defender_losses }
  chances = WrittenChances {
    value: odds.chances.shortened(question.places),
    places: question.places,
  }

  Answer { id: question.id, reinforce: reinforcement, chances, losses }
}
