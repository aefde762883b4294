// The tests in this folder send whole questions and read their replies, with a file for each topic.
// Every one builds its question as a Query, and these are the helpers that they share.
import json { Json }
import ../chances { Chances }
import ../losses { Losses }
import ../places { SearchChance }
import ../protocol
import ../reinforce { Status }

// A question's members, under README.md's names. The nested ones are given as JSON without their
// braces, so that a test can send what the server's own types couldn't hold. Whatever is none or
// empty is left out, so `Query {}` is one orc against one orc.
pub data Query {
  id: Int? = none,
  attacker: List<Text> = [unit()],
  attacker_flee: Text = "",
  defender: List<Text> = [unit()],
  defender_flee: Text = "",
  terrain: Text = "",
  rules: Text = "",
  reinforce: Text = "",
  work_limit: Int? = none,
  places: Int? = none,
  more: Text = "",  // Any members that the fields above can't express.
}

// A kind has a count of 1 and hits on 4, unless these members say otherwise.
pub fn unit(members: Str = "", name: Str = "orc") -> Text {
  object([
    "\"name\":\"{name}\"",
    if members.contains(`"count"`) { "" } else { `"count":1` },
    members,
    if members.contains(`"hit_on"`) { "" } else { `"hit_on":4` },
  ])
}

// A Query's `reinforce`, for the attacker's orcs.
pub fn more_orcs_for(target: Str, max_added: Int? = none) -> Text {
  listed([`"side":"attacker","unit":"orc","target":` + target, number("max_added", max_added)])
}

pub const dummy = unit(`"dice":0`)
pub const one_round = `"max_rounds":1`

// Each side has one kind of unit, with these members.
pub fn even_battle(members: Str) -> Query {
  Query { attacker: [unit(members)], defender: [unit(members)] }
}

// The names differ, so the server doesn't treat these armies as identical.
pub const duel = Query { id: 7, defender: [unit(name: "elf")] }

// README.md's first example.
pub const archers_for_ogres = Query {
  id: 1,
  attacker: [unit(`"count":6,"armor":2`, "spearman"), unit(`"count":2,"pierce":1`, "archer")],
  attacker_flee: `"at_losses":50,"morale":3`,
  defender: [unit(`"count":3,"hit_on":3,"dice":2,"health":3,"armor":1`, "ogre")],
  terrain: `"defender":{"armor":1}`,
  rules: `"max_rounds":6`,
  reinforce: `"side":"attacker","unit":"archer","target":75`,
}

pub fn Query.text(self) -> Text {
  object([
    number("id", @id),
    force("attacker", @attacker, @attacker_flee),
    force("defender", @defender, @defender_flee),
    nested("terrain", @terrain),
    nested("rules", @rules),
    nested("reinforce", @reinforce),
    number("work_limit", @work_limit),
    number("places", @places),
    @more,
  ])
}

fn force(side: Str, units: [Text], flee: Str) -> Text {
  nested(side, listed(["\"units\":[{units.join(",")}]", nested("flee", flee)]))
}

pub fn number(name: Str, value: Int?) -> Text { value.map(n => "\"{name}\":{n}") else "" }

pub fn nested(name: Str, members: Str) -> Text {
  if members.is_empty() { "" } else { "\"{name}\":\{{members}}" }
}

pub fn listed(members: [Text]) -> Text { members.filter(member => member != "").join(",") }

fn object(members: [Text]) -> Text { "\{{listed(members)}}" }

// What an editor reads from a reply.
pub data Reply is Json { id: Int?, reinforce: Found?, chances: Chances, losses: BothLosses }
pub data Found is Json { status: Status, added: Int, chance: SearchChance }
pub data BothLosses is Json { attacker: Losses, defender: Losses }
data Refusal is Json { id: Int?, error: Text, message: Text }

pub fn reply(datagram: Str) -> Text { protocol.reply_to(datagram) else panic("there's no reply") }

pub fn read_answer(text: Str) -> Reply { json.decode_strict<Reply>(text) }

pub fn Query.reply(self) -> Text { reply(@text()) }

pub fn Query.answer(self) -> Reply { read_answer(@reply()) }

// The message that it's refused with.
pub fn Query.complaint(self) -> Text {
  refusal = json.decode_strict<Refusal>(@reply())
  expect refusal.error == "bad_question" and refusal.id == @id
  refusal.message
}

// The eight chances in their order, just as they're written at this many places.
pub fn Query.written_chances(self, places: Int) -> Text {
  document = json.parse(Query { ..self, places }.reply())
  document.at("chances").entries().map(member => member.value.json()).join(" ")
}

// A search's status, the number added and its chance, just as they're written.
pub fn Query.written_search(self, places: Int) -> Text {
  document = json.parse(Query { ..self, places }.reply())
  found = document.at("reinforce")
  "{found.at("status").text()} {found.at("added").json()} {found.at("chance").json()}"
}
