// These tests run the real main on a simulated network and clock.
import tasks
import server/scenarios { checkpoint, send_sigterm, udp_connect_to, write_bytes }

with scenarios

fn with_server(scenario: fn()) {
  scenarios.run(main, settings: ["--listen", "127.0.0.1:8090"], scenario)
}

// Sends a datagram, and returns the reply, or an empty text if none comes.
fn ask(editor: Str, question: Str) -> Text {
  udp_connect_to(editor, 8090)
  write_bytes(editor, question, 5s).bytes().utf8_lossy()
}

fn skirmish(id: Int, attackers: Int) -> Text {
  attacker = `{"units":[{"name":"orc","hit_on":4,"count":` + "{attackers}}]}"
  defender = `{"units":[{"name":"elf","hit_on":4,"count":1}]}`
  "\{\"id\":{id},\"attacker\":{attacker},\"defender\":{defender}}"
}

test "a question gets its answer, even after datagrams that aren't questions" {
  with_server(() => {
    expect ask("editor", "hello") == ""
    expect ask("editor", skirmish(7, attackers: -1)).contains("bad_question")
    expect ask("editor", skirmish(7, attackers: 1)) == protocol.reply_to(skirmish(7, attackers: 1))
  })
}

test "editors that ask at once each get the answer that they'd get alone" {
  with_server(() => {
    replies = simulate(only: [], () => tasks.map_index(3, i => ask("editor-{i}", skirmish(i, i))))
    for i, reply in replies { expect reply == protocol.reply_to(skirmish(i, i)) }
  })
}

test "the server stops promptly when it's told to" {
  with_server(() => {
    expect ask("editor", skirmish(1, attackers: 1)) != ""
    since = checkpoint()
    send_sigterm()
    expect since.exit_codes() == [0] and checkpoint().at - since.at < 1000
  })
}
