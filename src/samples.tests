// Armies for the tests to fight with.
import ./battle { Army, Battle, Force, Ground, Kind, Rules }

pub const plenty_of_work = 100_000_000

pub const orc = Kind { name: "orc", count: 1, hit_on: 4 }  // It hits half the time.
pub const troll = Kind { name: "troll", count: 1, hit_on: 4, health: 5 }

pub fn army(units: [Kind], ground: Ground = Ground {}) -> Army {
  Army { force: Force { units: copy units }, ground }
}

pub fn versus(attacker: Kind, defender: Kind, rules: Rules = Rules {}) -> Battle {
  Battle { attacker: army([attacker]), defender: army([defender]), rules }
}
