// These tests run the real main on a simulated network and clock.
import tasks
import server/scenarios { checkpoint, send_sigterm, udp_connect_to, write_bytes }

with scenarios

fn with_server(scenario: fn()) {
  scenarios.run(main, settings: ["--listen", "127.0.0.1:8090"], scenario)
}

// Sends a datagram, and returns the reply, or an empty text if none comes.
fn ask(editor: Str, question: Str) -> Text {
  udp_connect_to(editor, 8090)
  write_bytes(editor, question, 5s).bytes().utf8_lossy()
}

fn skirmish(id: Int, attackers: Int) -> Text {
  attacker = `{"units":[{"name":"orc","hit_on":4,"count":` + "{attackers}}]}"
  defender = `{"units":[{"name":"elf","hit_on":4,"count":1}]}`
  "\{\"id\":{id},\"attacker\":{attacker},\"defender\":{defender}}"
}

test "a question gets its answer, even after datagrams that aren't questions" {
  with_server(() => {
    expect ask("editor", "hello") == ""
    expect ask("editor", skirmish(7, attackers: -1)).contains("bad_question")
    expect ask("editor", skirmish(7, attackers: 1)) == protocol.reply_to(skirmish(7, attackers: 1))
  })
}

test "editors that ask at once each get the answer that they'd get alone" {
  with_server(() => {
    replies = simulate(only: [], () => tasks.map_index(3, i => ask("editor-{i}", skirmish(i, i))))
    for i, reply in replies { expect reply == protocol.reply_to(skirmish(i, i)) }
  })
}

test "the server stops promptly when it's told to" {
  with_server(() => {
    expect ask("editor", skirmish(1, attackers: 1)) != ""
    since = checkpoint()
    send_sigterm()
    expect since.exit_codes() == [0] and checkpoint().at - since.at < 1000
  })
}

fn sender(machine: Int, socket: Int) -> addr.Endpoint {
  addr.Endpoint { address: :v4(u32(machine)), port: u16(socket) }
}

// Works for this long, and returns the time since `start`, or none if it ran out of time.
fn finish_time(start: MonotonicTime, work: Duration) -> Duration? {
  if tasks.sleep(work) is :woke { Clock.monotonic() - start } else { none }
}

// Every sender asks at once for work that takes this long. Returns how long each waited for it, or
// none for one that was told that the server is busy.
fn waits(senders: [addr.Endpoint], work: Duration) -> List<Duration?> {
  start = Clock.monotonic()
  tasks.map(senders, max_tasks: tasks.unlimited, from => {
    unless_busy(from, () => finish_time(start, work))
  })
}

test "a full backlog is served, one more is turned away, and then there's room again" {
  (senders, room) = each(
    (List.filled(65, sender(0, 0)), 64),
    (List.filled_by(513, n => sender(0, n)), 512),
    (List.filled_by(2049, n => sender(n % 5, n)), 2048),
  )
  for _ in 0..2 {
    expect waits(senders, work: 1ms).count(wait => wait is not none) == room
  }
}

test "questions that ran out of time leave room for more" {
  crowd = List.filled_by(512, n => sender(0, n / 8))
  start = Clock.monotonic()
  expect waits(crowd, work: 60s).all(wait => wait is none)
  expect Clock.monotonic() - start < 11s
  expect waits(crowd, work: 1ms).all(wait => wait is not none)
}

test "one machine's flood doesn't delay another machine" {
  sockets = each(1, 8, 512, 3000)
  flood = List.filled_by(3000, n => sender(0, n % sockets))
  expect waits(flood + [sender(1, 0)], work: 1s).last() is some(some(wait)) and wait < 1.1s
}

// The third slow question runs out of time, and leaves most of the quick ones short of it.
test "an editor's questions are answered in order, even after one has run out of time" {
  slow = List.filled_by(3, n => (10ms * n, 4s))
  quick = List.filled_by(9, n => (900ms * (n + 1), 1ms))
  start = Clock.monotonic()
  answered_at = tasks.map(slow + quick, max_tasks: tasks.unlimited, ((sent_after, work)) => {
    _ = tasks.sleep(sent_after)
    unless_busy(sender(0, 0), () => finish_time(start, work))
  })

  expect answered_at[2] is none and answered_at.count(at => at is none) == 1
  expect answered_at.filter_map(at => at).is_sorted()
}
