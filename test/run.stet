// Checks the built server, for what a simulation can't show: real sockets, speed and load.
// The program's path is in PROGRAM, and a free port is in PORT.
import cores
import exec
import net
import settings
import tasks
import unix

fn connect(port: net.Port) -> net.Socket {
  :ok(socket) = Udp.connect("127.0.0.1", port) else panic("there's no socket")
  socket
}

fn send(socket: net.Socket, question: Str) {
  if Udp.write(socket, question) is not :sent { panic("the question wasn't sent") }
}

fn receive(socket: net.Socket) -> Text {
  var reply = List<u8>()
  received = tasks.limit_waits(30s, () => Udp.receive(socket, edit reply, 65_535))
  if received is not :ok(_, _) { panic("there was no reply") }
  reply.utf8_lossy()
}

fn ask(socket: net.Socket, question: Str) -> Text {
  send(socket, question)
  receive(socket)
}

// Each side has one kind of unit, which is named orc and has these other members.
fn question(attacker: Str, defender: Str, more: Str = "") -> Text {
  force = `{"units":[{"name":"orc",STATS}]}`
  forces = `"attacker":`
    + force.replace("STATS", attacker)
    + `,"defender":`
    + force.replace("STATS", defender)
  "\{{forces}{more}}"
}

const lone_orc = `"count":1,"hit_on":4`
const horde_stats = `"hit_on":6,"dice":10,"armor":5`
const horde = `"count":100,` + horde_stats
const quick_limit = `,"work_limit":20000000`

// A search that builds a horde from nothing, to face a full one. With no more members, it takes
// about two seconds.
fn horde_search(more: Str = "") -> Text {
  search = `,"reinforce":{"side":"attacker","unit":"orc","target":90}`
  question(`"count":0,` + horde_stats, horde, search + more)
}

fn check_largest_datagram(port: net.Port) {
  duel = question(lone_orc, lone_orc)
  socket = connect(port)
  answer = ask(socket, duel)
  if answer.contains("error") { panic("the duel was refused") }
  if ask(socket, duel.pad_end(65_507)) != answer { panic("padding changed the answer") }
  short = ask(socket, question(lone_orc, lone_orc, `,"places":0`).pad_end(65_507))
  if not short.contains(`"both_destroyed":34,`) { panic("whole points gave {short}") }
}

// Each of these is followed by a question, whose answer has to be the next thing that arrives.
fn check_hostile_datagrams(port: net.Port) {
  duel = question(lone_orc, lone_orc)
  socket = connect(port)
  answer = ask(socket, duel)
  for ignored in ["", "\0".repeat(65_507), "[".repeat(65_507), "\{", `{"error":"busy"}`] {
    send(socket, ignored)
    if ask(socket, duel) != answer { panic("a datagram that's ignored changed the next reply") }
  }

  target = `,"reinforce":{"side":"attacker","unit":"orc","target":`
  for refused in [
    `{"a":`.repeat(13_000),
    `{"attacker":` + "[".repeat(32_000) + "]".repeat(32_000) + "}",
    `{"` + "é".repeat(32_000) + `":1}`,
    "\{" + List.filled_by(7000, n => "\"{n}\":1").join(",") + "}",
    question(lone_orc, lone_orc, `,"id":` + "9".repeat(65_000)),
    question(lone_orc, lone_orc, target + "1e999999999999}"),
  ] {
    refusal = ask(socket, refused)
    if not refusal.contains("bad_question") { panic("expected a refusal, and not {refusal}") }
    if ask(socket, duel) != answer { panic("a datagram that's refused changed the next reply") }
  }
}

// Whatever the machine's speed, these stop at the same point each time.
fn check_hardest_questions(port: net.Port) {
  socket = connect(port)
  glacier = `"count":1,"health":100,"hit_on":100,"armor":99`
  for (hard, expected) in [
    (question(horde, horde), `"unresolved":0.000000`),
    (question(horde, horde, quick_limit), `"unresolved":99.992718`),
    (question(glacier, glacier, `,"rules":{"die":100}`), `"unresolved":100.000000`),
    (horde_search(quick_limit), `"status":"unresolved"`),

    // Nearly all of this is working out volleys for 101 tries, which the work limit doesn't count.
    (horde_search(`,"rules":{"max_rounds":1}`), `"status":"out_of_reach","added":100`),
  ] {
    answer = ask(socket, hard)
    if not answer.contains(expected) { panic("expected {expected} in {answer}") }
    if ask(socket, hard) != answer { panic("the same question got another answer") }
  }
}

// The slowest search that's known, whose time README.md gives.
fn slowest_search(more: Str = "") -> Text {
  shooters = `{"name":"s","count":3,"hit_on":51,"dice":10,"critical":{"on":76,"damage":7}}`
  wall = `{"name":"w","count":1,"hit_on":1,"dice":0,"health":`
  recruits = `{"name":"a","count":0,"hit_on":1,"dice":0}`
  flee = `"flee":{"at_losses":0,"morale":99}`
  attacker = "\{\"units\":[{shooters},{wall}60},{recruits}],{flee}}"
  defender = "\{\"units\":[{shooters},{wall}70}]}"
  search = `"rules":{"die":100},"reinforce":{"side":"attacker","unit":"a","target":100}`
  "\{\"attacker\":{attacker},\"defender\":{defender},{search}{more}}"
}

// A search that's slow because its rounds are so small that each step costs a lot.
fn smallest_rounds_search(more: Str = "") -> Text {
  turtle = `"count":1,"hit_on":100,"armor":99`
  search = `,"rules":{"die":100},"reinforce":{"side":"attacker","unit":"orc","target":100}`
  question(turtle + `,"dice":0`, turtle, search + more)
}

// The slowest search that's known to spend its time on volleys. Every die has a critical, and more
// come into range at each distance. The elves have 2 health, or every blow would be a plain one.
fn heaviest_weapons_search(more: Str = "") -> Text {
  weapon = `"hit_on":84,"dice":10,"armor":50,"damage":2,"reroll":1,"critical":{"on":100,"damage":3}`
  latecomers = List.filled_by(
    3,
    range => "\{\"name\":\"elf\",\"count\":1,\"health\":2,\"range\":{range},{weapon}}",
  )
  search = `,"rules":{"die":100},"reinforce":{"side":"attacker","unit":"orc","target":100}`
  question(`"count":0,"range":3,` + weapon, `"count":94,"range":3,` + weapon, search + more)
    .replace("}]}", "},{latecomers.join(",")}]}")
}

// The default limit is five times the quick one, which takes a build that isn't optimized past the
// server's 10 seconds. `stet test --thorough` runs this on an optimized one.
fn check_slowest_searches(port: net.Port) {
  socket = connect(port)
  asked_at = Clock.monotonic()
  quick = ask(socket, smallest_rounds_search(quick_limit))
  if not quick.contains(`"status":"unresolved","added":13,`) { panic("the search gave {quick}") }
  is_slow_build = (Clock.monotonic() - asked_at) * 5 > 7s
  armed = ask(socket, heaviest_weapons_search(quick_limit))
  if not armed.contains(`"status":"unresolved","added":56,`) { panic("the search gave {armed}") }
  slowest = ask(socket, slowest_search(quick_limit))
  if not slowest.contains(`"status":"unresolved","added":9,`) { panic("the search gave {slowest}") }
  if is_slow_build {
    Log.line("skipped the slowest searches at the default limit, since this build is too slow")
    return
  }

  for (search, expected) in [
    (slowest_search(), `"added":25,"chance":8.0141}`),
    (smallest_rounds_search(), `"added":24,`),
    (heaviest_weapons_search(), `"added":90,`),
  ] {
    full = ask(socket, search)
    if not full.contains(`"status":"unresolved",` + expected) { panic("the search gave {full}") }
  }
}

// One editor sends more than the server will hold for it. Another is answered before those are.
fn check_flood(port: net.Port) {
  flooder = connect(port)
  for _ in 0..100 { send(flooder, question(horde, horde)) }
  if ask(connect(port), question(lone_orc, lone_orc)).contains("error") {
    panic("the other editor was refused")
  }

  var replies = List<Text>(), early = List<u8>()
  while Udp.receive_now(flooder, edit early, 65_535) is :ok(_, _) {
    replies.push(replace(edit early, []).utf8_lossy())
  }

  if replies.count(reply => reply.contains("chances")) > 32 {
    panic("the other editor had to wait")
  }

  while replies.size < 100 { replies.push(receive(flooder)) }
  (answers, refusals) = (
    replies.filter(reply => reply.contains("chances")),
    replies.filter(reply => reply.contains("busy")),
  )
  if answers.size + refusals.size != 100 or answers.is_empty() or refusals.is_empty() {
    panic("expected answers, and busy for the rest")
  }

  if Set.of(answers).size != 1 { panic("the load changed an answer") }
}

// One socket fills its backlog with searches, each of which outlasts the two questions that follow.
fn check_full_backlog(port: net.Port) {
  socket = connect(port)
  for _ in 0..64 { send(socket, horde_search()) }
  good = ask(socket, question(lone_orc, lone_orc, `,"id":7`))
  if not good.starts_with(`{"id":7,"error":"busy"`) { panic("expected busy, and not {good}") }
  bad = ask(socket, question(lone_orc, lone_orc, `,"id":7,"places":7`))
  if not bad.starts_with(`{"id":7,"error":"bad_question"`) {
    panic("expected bad_question, and not {bad}")
  }
}

// Linux gives every address in 127.0.0.0/8 to this machine, so each can play another machine.
fn socket_on(machine: Int) -> net.Socket {
  address = net.any_host("127.1.{machine / 200}.{1 + machine % 200}")
  :ok(socket) = Udp.listen(address, 0) else panic("there's no socket on {address}")
  socket
}

// The ways to share out a flood. `sockets` is for each machine, and `questions` for each socket.
table Flood       | machines: Int | sockets: Int | questions: Int {
  deep_backlogs   | 1             | 20           | 60
  socket_for_each | 1             | 400          | 1
  deep_and_wide   | 1             | 400          | 8
  a_few_machines  | 8             | 8            | 60
  many_machines   | 400           | 1            | 8
}

fn Flood.send(self, port: net.Port) {
  slow = horde_search()
  var sockets = List<net.Socket>(), sent = 0
  for machine in 0..@machines {
    for _ in 0..@sockets { sockets.push(socket_on(machine)) }
  }

  for socket in sockets {
    for _ in 0..@questions {
      if Udp.send(socket, "127.0.0.1", port, slow) is not :sent { panic("the flood wasn't sent") }
      sent += 1

      // The system drops what the server has had no chance to read.
      if sent % 50 == 0 { _ = tasks.sleep(10ms) }
    }
  }

  _ = tasks.sleep(500ms)
}

// However a flood is shared out, an editor on another machine hears back within the server's 10
// seconds. If it all comes from one machine, that editor gets its answer, and soon.
fn check_bystander(port: net.Port, flood: Flood) {
  flood.send(port)
  asked_at = Clock.monotonic()
  reply = ask(connect(port), question(lone_orc, lone_orc))
  waited = Clock.monotonic() - asked_at
  is_served = if flood.machines == 1 {
    reply.contains("chances") and waited < 4s
  } else {
    (reply.contains("chances") or reply.contains("busy")) and waited < 12s
  }

  if not is_served {
    panic("{flood.name}: the other editor waited {waited} for {reply}")
  }
}

// One machine gives every core a very slow search. Another's duel doesn't wait for one to end.
fn check_duel_while_every_core_searches(port: net.Port) {
  var sockets = List<net.Socket>(), reply = List<u8>()
  for _ in 0..cores.count() {
    socket = socket_on(0)
    sent = Udp.send(socket, "127.0.0.1", port, smallest_rounds_search())
    if sent is not :sent { panic("the search wasn't sent") }
    sockets.push(socket)
  }

  _ = tasks.sleep(100ms)
  boss = `"count":1,"health":100,"hit_on":5,"armor":4`
  duel = ask(connect(port), question(boss, boss))
  if not duel.contains(`"unresolved":0.000000`) { panic("the duel gave {duel}") }
  for socket in sockets {
    if Udp.receive_now(socket, edit reply, 65_535) is :ok(_, _) {
      panic("the duel waited for a search to end")
    }
  }
}

fn server_command(arguments: [Text]) -> Command {
  exec.any_program(Env.get("PROGRAM") else panic("PROGRAM isn't set"), arguments)
}

// A server that can't start says why on standard error, and prints nothing else.
fn check_failure_to_start(arguments: [Text], exit_code: Int, reason: Str) {
  ended = exec.run(server_command(arguments), timeout: 30s) catch e { panic("it didn't end: {e}") }
  said = ended.error.utf8_lossy()
  if ended.code() != exit_code or not said.contains(reason) {
    panic("expected {exit_code} and {reason}, and not {ended.code()} and {said}")
  }

  if not ended.unchecked_output.is_empty() { panic("a server that didn't start printed something") }
}

// The server gets the usual limit on open files, and not this machine's, since the runtime sizes
// its pools by that.
fn with_server(port: net.Port, check: fn()) {
  command = server_command(["--listen", "127.0.0.1:{port}"])
  var start = exec.Start { output: :pipe, error: :inherit }
  if Process.system() is :linux {
    start.limits = [exec.ResourceLimit { resource: :files, soft: 1024, hard: 1024 }]
  }

  :started(server) = exec.start(command, start) else panic("the server didn't start")
  if Exec.stream(server, :output)?.next() is none { panic("the server didn't start") }

  check()

  // On Windows, :term is a kill.
  stopped = exec.stop(server, :term, 10s)
  if stopped is not :exited(0) and Process.system() is not :windows {
    panic("the server didn't stop cleanly")
  }
}

fn main() {
  port = settings.port("PORT") else panic("PORT isn't set")
  check_failure_to_start([], exit_code: 2, reason: "--listen")
  with_server(port, () => {
    check_failure_to_start(["--listen", "127.0.0.1:{port}"], exit_code: 1, reason: "in use")
    check_largest_datagram(port)
    check_hostile_datagrams(port)
    check_hardest_questions(port)
    check_slowest_searches(port)
    check_flood(port)
  })

  with_server(port, () => check_full_backlog(port))
  if Process.system() is :linux {
    with_server(port, () => check_duel_while_every_core_searches(port))
    for flood in Flood.all { with_server(port, () => check_bystander(port, flood)) }
  }
}
