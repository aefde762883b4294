// Turns one datagram into its reply. Each is a JSON object.
import json { Json }
import ./battle { Army, Battle, Force, Rules, Terrain }
import ./chances { Chances }
import ./losses { Losses }
import ./odds { Odds }
import ./reinforce

// A sender's address can be forged, so a large reply to a small datagram could flood a stranger.
const max_amplification = 4
const max_message_size = 300
const byte_order_mark = "\u{feff}"  // Some Windows libraries begin their text with it.

const max_work = 20_000_000
type WorkLimit = Int where 1 <= it <= max_work

data Question is Json {
  id: Int?,  // The reply repeats this, since replies can arrive in any order.
  attacker: Force,
  defender: Force,
  terrain: Terrain = Terrain {},
  rules: Rules = Rules {},
  work_limit: WorkLimit = max_work,
  reinforce: reinforce.Request?,
}

fn Question.battle(self) -> Battle {
  Battle {
    attacker: Army { force: @attacker, ground: @terrain.attacker },
    defender: Army { force: @defender, ground: @terrain.defender },
    rules: @rules,
  }
}

data BothLosses is Json { attacker: Losses, defender: Losses }
data Reinforcement is Json { status: reinforce.Status, added: Int, chance: reinforce.Target }
data Answer is Json { id: Int?, reinforce: Reinforcement?, chances: Chances, losses: BothLosses }

type ErrorCode = bad_question | busy
data Refusal is Json { id: Int?, error: ErrorCode, message: Text }

// Returns none for a datagram that should get no reply.
pub fn reply_to(datagram: [u8]) -> Text? uses nothing {
  claim if result is some(reply) { reply.size <= max_amplification * datagram.size }

  respond(datagram, question => json.encode(answer(question)) catch reinforce.UnclearUnit {} {
    message = `"reinforce.unit": must name exactly one of that side's kinds of unit`
    refuse(question.id, :bad_question, message)
  })
}

// The same, for when there's no time to work out any odds.
pub fn busy_reply_to(datagram: [u8]) -> Text? {
  claim if result is some(reply) { reply.size <= max_amplification * datagram.size }

  respond(datagram, question => refuse(question.id, :busy, "ask again in a moment"))
}

fn respond(datagram: [u8], handle: fn(Question) -> Text) -> Text? {
  reply = try respond_at_any_size(datagram, handle)
  if reply.size <= max_amplification * datagram.size { reply } else { none }
}

fn respond_at_any_size(datagram: [u8], handle: fn(Question) -> Text) -> Text? {
  text = datagram.strip_prefix(byte_order_mark) else datagram
  if not text.trim_start().starts_with("\{") { return none }  // It's some other protocol.
  document = json.parse(datagram) catch e { return refuse(none, :bad_question, e.public_message()) }

  // Two servers that refused each other's refusals would never stop.
  if document.at("error").has_value() { return none }

  question = json.decode_strict<Question>(datagram) catch e {
    return refuse(document.at("id").as_int(), :bad_question, e.public_message())
  }

  handle(question)
}

fn answer(question: Question) -> Answer {
  request = question.reinforce
    else return report(question.id, none, Odds.of(question.battle(), question.work_limit))
  found = reinforce.search(question.battle(), request, question.work_limit)
  reinforcement = Reinforcement { status: found.status, added: found.added, chance: found.chance }
  report(question.id, reinforcement, found.odds)
}

fn report(id: Int?, reinforcement: Reinforcement?, odds: Odds) -> Answer {
  losses = BothLosses { attacker: odds.attacker_losses, defender: odds.defender_losses }
  Answer { id, reinforce: reinforcement, chances: odds.chances, losses }
}

fn refuse(id: Int?, error: ErrorCode, message: Str) -> Text {
  json.encode(Refusal { id, error, message: message.first_bytes(max_message_size) })
}
