// Turns one datagram into its reply. Each is a JSON object.
import json { Json }
import ./battle { Army, Battle, Force, Rules, Terrain }
import ./chances { Chances }
import ./losses { Losses }
import ./odds { Odds }

// A sender's address can be forged, so a large reply to a small datagram could flood a stranger.
const max_amplification = 4
const max_message_size = 300

const max_work = 20_000_000
type WorkLimit = Int where 1 <= it <= max_work

data Question is Json {
  id: Int?,  // The reply repeats this, since replies can arrive in any order.
  attacker: Force,
  defender: Force,
  terrain: Terrain = Terrain {},
  rules: Rules = Rules {},
  work_limit: WorkLimit = max_work,
}

fn Question.battle(self) -> Battle {
  Battle {
    attacker: Army { force: @attacker, ground: @terrain.attacker },
    defender: Army { force: @defender, ground: @terrain.defender },
    rules: @rules,
  }
}

data BothLosses is Json { attacker: Losses, defender: Losses }
data Answer is Json { id: Int?, chances: Chances, losses: BothLosses }

type ErrorCode = bad_question
data Refusal is Json { id: Int?, error: ErrorCode, message: Text }

// Returns none for a datagram that should get no reply.
pub fn reply_to(datagram: [u8]) -> Text? uses nothing {
  claim if result is some(reply) { reply.size <= max_amplification * datagram.size }

  reply = try reply_of_any_size(datagram)
  if reply.size <= max_amplification * datagram.size { reply } else { none }
}

fn reply_of_any_size(datagram: [u8]) -> Text? {
  if not datagram.trim_start().starts_with("\{") { return none }  // It's some other protocol.
  document = json.parse(datagram) catch e { return refuse(none, e) }

  // Two servers that refused each other's refusals would never stop.
  if document.at("error").has_value() { return none }

  question = json.decode_strict<Question>(datagram) catch e {
    return refuse(document.at("id").as_int(), e)
  }

  json.encode(answer(question))
}

fn answer(question: Question) -> Answer {
  odds = Odds.of(question.battle(), question.work_limit)
  losses = BothLosses { attacker: odds.attacker_losses, defender: odds.defender_losses }
  Answer { id: question.id, chances: odds.chances, losses }
}

fn refuse(id: Int?, error: json.Error) -> Text {
  message = error.public_message()
  json.encode(Refusal { id, error: :bad_question, message: message.first_bytes(max_message_size) })
}
