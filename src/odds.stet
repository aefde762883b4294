// Works out a battle's odds, in a way that can't depend on which army is called the attacker.
import ./battle { Battle }
import ./chances { Chances }
import ./losses { Losses }
import ./rounds
import ./effort { max_round_work }

pub data Odds { chances: Chances, attacker_losses: Losses, defender_losses: Losses, work: Int }

fn Odds.swapped(self) -> Odds {
  Odds {
    chances: @chances.swapped(),
    attacker_losses: @defender_losses,
    defender_losses: @attacker_losses,
    work: @work,
  }
}

// The rounds take the attacker's dice first, which tilts their rounding and their count of work. So
// a battle and its mirror image are both fought the same way round, and one has its odds swapped.
pub fn Odds.of(battle: Battle, work_limit: Size) -> Odds {
  claim never panics
  claim terminates
  claim 0 <= result.work < max(work_limit, 1) + max_round_work
  claim result.chances.unresolved == 0 or result.work >= work_limit

  if battle.attacker == battle.defender and battle.rules.first_strike is none {
    odds = fight_as_given(battle, work_limit)
    Odds { ..odds, chances: odds.chances.evened(), defender_losses: odds.attacker_losses }
  } else if attacker_leads(battle) {
    fight_as_given(battle, work_limit)
  } else {
    fight_as_given(battle.swapped(), work_limit).swapped()
  }
}

fn attacker_leads(battle: Battle) -> Bool {
  side = battle.rules.first_strike else return battle.attacker < battle.defender
  side == :attacker
}

fn fight_as_given(battle: Battle, work_limit: Size) -> Odds {
  proved require battle.rules.first_strike != :defender

  fought = rounds.fight(battle, work_limit)
  Odds {
    chances: Chances.of(fought.tally),
    attacker_losses: Losses.of(battle.attacker.force, fought.tally.by_attacker_wounds),
    defender_losses: Losses.of(battle.defender.force, fought.tally.by_defender_wounds),
    work: fought.work,
  }
}

// This names each number, so that it doesn't rely on the functions that do the swapping.
spec fn are_mirrored(a: Odds, b: Odds) -> Bool {
  a.chances.attacker_victory == b.chances.defender_victory
    and a.chances.defender_victory == b.chances.attacker_victory
    and a.chances.attacker_retreat == b.chances.defender_retreat
    and a.chances.defender_retreat == b.chances.attacker_retreat
    and a.chances.both_retreat == b.chances.both_retreat
    and a.chances.both_destroyed == b.chances.both_destroyed
    and a.chances.stalemate == b.chances.stalemate
    and a.chances.unresolved == b.chances.unresolved
    and a.attacker_losses == b.defender_losses
    and a.defender_losses == b.attacker_losses
}

pub proof fn swapping_the_armies_swaps_their_odds(a: Battle, b: Battle, work_limit: Size) {
  require a.attacker == b.defender, a.defender == b.attacker, a.rules == b.rules
  require a.rules.first_strike is none

  claim if Odds.of(a, work_limit) returns a_odds {
    if Odds.of(b, work_limit) returns b_odds { are_mirrored(a_odds, b_odds) }
  }
}
