// Works out a battle's odds, in a way that can't depend on which army is called the attacker.
import ./army_order { is_before, one_army_comes_first }
import ./battle { Battle, Rules, Side }
import ./chances { Chances }
import ./losses { Losses }
import ./rounds
import ./effort { max_work_past_limit }

pub data Odds { chances: Chances, attacker_losses: Losses, defender_losses: Losses, work: Int }

fn Odds.swapped(self) -> Odds {
  Odds {
    chances: @chances.swapped(),
    attacker_losses: @defender_losses,
    defender_losses: @attacker_losses,
    work: @work,
  }
}

// The rounds take the attacker's dice first, which tilts their rounding and their count of work. So
// a battle and its mirror image are both fought the same way round, and one has its odds swapped.
pub fn Odds.of(battle: Battle, work_limit: Size) -> Odds {
  claim never panics
  claim terminates
  claim 0 <= result.work < max(work_limit, 1) + max_work_past_limit
  claim result.chances.unresolved == 0 or result.work >= work_limit

  // Unless nothing tells the armies apart, each gets just what the rounds gave it.
  claim if battle.attacker != battle.defender or battle.rules.first_strike is not none {
    (battle.rules.first_strike != :defender and result == fight_as_given(battle, work_limit))
      or any mirror: Battle {
        are_swapped_battles(battle, mirror)
          and mirror.rules.first_strike != :defender
          and are_mirrored(result, fight_as_given(mirror, work_limit))
      }
  }

  if battle.attacker == battle.defender and battle.rules.first_strike is none {
    odds = fight_as_given(battle, work_limit)
    Odds { ..odds, chances: odds.chances.evened(), defender_losses: odds.attacker_losses }
  } else if attacker_leads(battle) {
    fight_as_given(battle, work_limit)
  } else {
    fight_as_given(battle.swapped(), work_limit).swapped()
  }
}

fn attacker_leads(battle: Battle) -> Bool {
  side = battle.rules.first_strike else return is_before(battle.attacker, battle.defender)
  side == :attacker
}

fn fight_as_given(battle: Battle, work_limit: Size) -> Odds {
  proved require battle.rules.first_strike != :defender

  fought = rounds.fight(battle, work_limit)
  Odds {
    chances: Chances.of(fought.tally),
    attacker_losses: Losses.of(battle.attacker.force, fought.tally.by_attacker_wounds),
    defender_losses: Losses.of(battle.defender.force, fought.tally.by_defender_wounds),
    work: fought.work,
  }
}

// These name each part, so that they don't rely on the functions that do the swapping.
pub spec fn are_opposite(a: Side?, b: Side?) -> Bool {
  (a, b) is (none, none) | (some(:attacker), some(:defender)) | (some(:defender), some(:attacker))
}

// Only a first strike favors a side, so it changes sides with its army.
pub spec fn are_swapped_rules(a: Rules, b: Rules) -> Bool {
  Rules { ..a, first_strike: b.first_strike } == b and are_opposite(a.first_strike, b.first_strike)
}

pub spec fn are_swapped_battles(a: Battle, b: Battle) -> Bool {
  a.attacker == b.defender and a.defender == b.attacker and are_swapped_rules(a.rules, b.rules)
}

pub spec fn are_mirrored_chances(a: Chances, b: Chances) -> Bool {
  a.attacker_victory == b.defender_victory
    and a.defender_victory == b.attacker_victory
    and a.attacker_retreat == b.defender_retreat
    and a.defender_retreat == b.attacker_retreat
    and a.both_retreat == b.both_retreat
    and a.both_destroyed == b.both_destroyed
    and a.stalemate == b.stalemate
    and a.unresolved == b.unresolved
}

// The work has to be the same too, or a search could give up on one side and not on the other.
pub spec fn are_mirrored(a: Odds, b: Odds) -> Bool {
  are_mirrored_chances(a.chances, b.chances)
    and a.attacker_losses == b.defender_losses
    and a.defender_losses == b.attacker_losses
    and a.work == b.work
}

pub proof fn swapping_the_armies_swaps_their_odds(a: Battle, b: Battle, work_limit: Size) {
  require are_swapped_battles(a, b)

  claim if Odds.of(a, work_limit) returns a_odds {
    if Odds.of(b, work_limit) returns b_odds { are_mirrored(a_odds, b_odds) }
  }

  if a.attacker != a.defender { one_army_comes_first(a.attacker, a.defender) }
}
