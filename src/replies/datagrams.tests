// Which datagrams get a reply at all, and how large it may be.
import json
import ../protocol { reply_to }
import ./asking { Query, duel, reply, unit }

const broken_duel = duel.text().first_bytes(40)

test "a byte order mark is skipped" { expect reply("\u{feff}" + duel.text()) == duel.reply() }

test "broken JSON is refused" {
  expect reply(broken_duel).starts_with(`{"error":"bad_question"`)
}

test "a damaged question gets JSON or nothing" (at: u8, byte: u8) {
  var datagram = duel.text().into_bytes()
  datagram[Int(at) % datagram.size] = byte
  if reply_to(datagram) is some(text) { _ = json.parse(text) }
}

test "other protocols and refusals get no reply" {
  expect reply_to(each("", "hello", "[1, 2]", "\0\0\0\0")) is none
  expect reply_to(reply(broken_duel)) is none
}

test "whatever an `error` member holds, there's no reply" {
  expect reply_to(Query { more: `"error":` + each(`"busy"`, "0", "null") }.text()) is none
}

test "a refusal that's over four times the datagram's size isn't sent" {
  refusal = reply("\{}".pad_end(100))
  shortest = refusal.size.ceil_div(4)
  expect reply_to("\{}".pad_end(shortest)) == refusal
  expect reply_to("\{}".pad_end(shortest - 1)) is none
}

test "the shortest questions have room for their answers" {
  units: List<Text> = [unit(`"hit_on":1,"count":` + each("0", "9", "100"), name: "a")]
  reinforce = each("", `"side":"attacker","unit":"a","target":9`)
  expect Query { attacker: units, defender: units, reinforce }.reply().contains("chances")
}
