// What an editor asks. Reading a question checks each of its members' ranges.
import json { Json }
import ./battle { Army, Battle, Force, Rules, Terrain }
import ./places { Places, full_places }
import ./reinforce

const max_work = 100_000_000
pub type WorkLimit = Int where 1 <= it <= max_work

pub data Question is Json {
  id: Int?,  // The reply repeats this, since replies can arrive in any order.
  attacker: Force,
  defender: Force,
  terrain: Terrain = Terrain {},
  rules: Rules = Rules {},
  work_limit: WorkLimit = max_work,
  places: Places = full_places,
  reinforce: reinforce.Request?,
}

pub fn Question.battle(self) -> Battle {
  claim result.attacker.force == @attacker and result.attacker.ground == @terrain.attacker
  claim result.defender.force == @defender and result.defender.ground == @terrain.defender
  claim result.rules == @rules

  Battle {
    attacker: Army { force: @attacker, ground: @terrain.attacker },
    defender: Army { force: @defender, ground: @terrain.defender },
    rules: @rules,
  }
}
