// Decides what one datagram gets in reply: an answer, a refusal or nothing.
import json { Json }
import ./answers { answer }
import ./questions { Question }
import ./reinforce

// A sender's address can be forged, so a large reply to a small datagram could flood a stranger.
const max_amplification = 4
const max_message_size = 300
const byte_order_mark = "\u{feff}"  // Some Windows libraries begin their text with it.

type ErrorCode = bad_question | busy
data Refusal is Json { id: Int?, error: ErrorCode, message: Text }

// Returns none for a datagram that should get no reply.
pub fn reply_to(datagram: [u8]) -> Text? uses nothing {
  claim never panics
  claim terminates
  claim if result is some(reply) { reply.size <= max_amplification * datagram.size }

  // A question that has an answer is sent that answer, and nothing else.
  claim if json.decode_strict<Question>(datagram) returns question {
    if answer(question) returns answered {
      json.encode(answered).size > max_amplification * datagram.size
        or result == json.encode(answered)
    }
  }

  respond(datagram, question => {
    json.encode(answer(question)) catch reinforce.UnclearUnit {} {
      message = `"reinforce.unit": must name exactly one of that side's kinds of unit`
      refuse(question.id, :bad_question, message)
    }
  })
}

// The same, for when there's no time to work out any odds.
pub fn busy_reply_to(datagram: [u8]) -> Text? uses nothing {
  claim never panics
  claim terminates
  claim if result is some(reply) { reply.size <= max_amplification * datagram.size }

  respond(datagram, question => refuse(question.id, :busy, "ask again in a moment"))
}

fn respond(datagram: [u8], handle: fn(Question) -> Text) -> Text? {
  reply = try respond_at_any_size(datagram, handle)
  if reply.size <= max_amplification * datagram.size { reply } else { none }
}

fn respond_at_any_size(datagram: [u8], handle: fn(Question) -> Text) -> Text? {
  question = json.decode_strict<Question>(datagram) catch e {
    return refuse_unread(datagram, e.public_message())
  }

  handle(question)
}

fn refuse_unread(datagram: [u8], problem: Str) -> Text? {
  text = datagram.strip_prefix(byte_order_mark) else datagram
  if not text.trim_start().starts_with("\{") { return none }  // It's some other protocol.
  document = json.parse(datagram) catch e { return refuse(none, :bad_question, e.public_message()) }

  // Two servers that refused each other's refusals would never stop.
  if document.root().get("error") is not none { return none }

  refuse(document.at("id").as_int(), :bad_question, problem)
}

fn refuse(id: Int?, error: ErrorCode, message: Str) -> Text {
  json.encode(Refusal { id, error, message: message.first_bytes(max_message_size) })
}
