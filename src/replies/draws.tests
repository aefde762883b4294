// Generated questions, for the tests of what holds for every reply.
import ../battle { Battle, Flee, Ground, Kind, Rules, Side }
import ../places { Target }
import ../reinforce { Request }
import ../samples { large_battle, small_battle }
import ./asking { Query, listed, nested, number, unit }

// What to draw for a whole question.
pub data Draw { seed: u32, matchup: Matchup, haste: Haste, wish: Wish? }

// Twins are two copies of one army.
pub type Matchup = small | large | twins

pub table Haste | work_limit: Int {
  one_round     | 1
  hurried       | 300
  brisk         | 5000
  patient       | 100_000
}

pub data Wish { side: Side, kind: u8, target: Target, max_added: u8 }

pub fn Draw.battle(self) -> Battle {
  small = small_battle(@seed)
  match @matchup {
    :small => small
    :large => large_battle(@seed, (12, 12), max_rounds: none)
    :twins => Battle { ..small, defender: small.attacker }
  }
}

pub fn Draw.request(self) -> Request? {
  wish = try @wish
  battle = @battle()
  army = if wish.side is :attacker { battle.attacker } else { battle.defender }
  Request {
    side: wish.side,
    unit: army.force.units[Int(wish.kind) % army.force.units.size].name,
    target: wish.target,
    max_added: Int(wish.max_added) % 16,
  }
}

pub fn Draw.query(self) -> Query { query_for(@battle(), @haste.work_limit, @request()) }

// This spells out README.md's names, and doesn't rely on the types that read them.
pub fn query_for(battle: Battle, work_limit: Int, request: Request?) -> Query {
  Battle { attacker, defender, rules } = battle
  Query {
    attacker: attacker.force.units.map(kind_text),
    attacker_flee: flee_members(attacker.force.flee),
    defender: defender.force.units.map(kind_text),
    defender_flee: flee_members(defender.force.flee),
    terrain: listed([
      nested("attacker", ground_members(attacker.ground)),
      nested("defender", ground_members(defender.ground)),
    ]),
    rules: rules_members(rules),
    reinforce: request.map(request_members) else "",
    work_limit,
  }
}

fn kind_text(kind: Kind) -> Text {
  critical = listed([number("on", kind.critical?.on), number("damage", kind.critical?.damage)])
  members = listed([
    number("count", kind.count),
    number("hit_on", kind.hit_on),
    number("dice", kind.dice),
    number("health", kind.health),
    number("armor", kind.armor),
    number("pierce", kind.pierce),
    number("damage", kind.damage),
    number("reroll", kind.reroll),
    number("range", kind.range),
    nested("critical", critical),
  ])
  unit(members, kind.name)
}

fn flee_members(flee: Flee) -> Text {
  listed([number("at_losses", flee.at_losses), number("morale", flee.morale)])
}

fn ground_members(ground: Ground) -> Text {
  listed([
    number("hit", ground.hit),
    number("armor", ground.armor),
    number("morale", ground.morale),
  ])
}

fn rules_members(rules: Rules) -> Text {
  first_strike = rules.first_strike.map(side => "\"first_strike\":\"{side.name}\"") else ""
  listed([number("die", rules.die), number("max_rounds", rules.max_rounds), first_strike])
}

fn request_members(request: Request) -> Text {
  listed([
    "\"side\":\"{request.side.name}\"",
    "\"unit\":\"{request.unit}\"",
    "\"target\":{request.target}",
    number("max_added", request.max_added),
  ])
}
