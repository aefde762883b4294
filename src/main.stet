// odds --listen HOST:PORT
//
// A UDP server that works out a battle's odds. Each datagram is a whole question, and nothing is
// kept from one to the next.

import addr
import cli
import cores
import io
import net
import serving
import tasks
import server/slots
import ./protocol

const max_datagram_size = 65_535  // UDP can't carry more.

// Beyond any of these, an editor is told that the server is busy. A backlog counts the questions
// that are in progress, and the server's own bounds its memory.
const patience = 10s
const socket_backlog = slots.Limit { name: "socket", max_per_key: 64 }
const machine_backlog = slots.Limit { name: "machine", max_per_key: 512 }
const server_backlog = slots.Limit { name: "server", max_per_key: 2048 }

data Datagram { sender: net.Peer, bytes: List<u8> }

fn next_datagram(socket: net.Socket) -> tasks.Next<Datagram> {
  var bytes = List<u8>()
  match Udp.receive(socket, edit bytes, max_datagram_size) {
    :ok(_, sender) => :ok(Datagram { sender, bytes })
    :refused | :timed_out => :not_yet
    :closed | :canceled | :malformed => :done
  }
}

// Returns none at once, and doesn't call `work`, if one of the backlogs is full.
fn if_room<R>(sender: addr.Endpoint, work: fn() -> R?) -> R? {
  try slots.try_run(socket_backlog, "{sender}", () => {
    try slots.try_run(machine_backlog, "{sender.address}", () => {
      try slots.try_run(server_backlog, "", work)
    })
  })
}

// A socket's questions run one at a time, and a machine's one for each core. So an editor who drags
// a large army about can't keep other machines waiting, even with a new socket for each question.
fn in_turn<R>(sender: addr.Endpoint, work: fn() -> R?) -> R? {
  deadline = Clock.monotonic() + patience
  try slots.run_when_free("{sender}", () => 1, patience, () => {
    // A line lets others pass a task that's near its deadline, which would put a socket's answers
    // out of order. So the task is given its deadline only once it has left that line.
    tasks.limit_waits(deadline - Clock.monotonic(), () => {
      try slots.run_when_free("{sender.address}", () => cores.count(), patience, work)
    })
  })
}

// Returns none if the server is too busy for this sender's work.
fn unless_busy<R>(sender: addr.Endpoint, work: fn() -> R?) -> R? {
  if_room(sender, () => in_turn(sender, work))
}

fn handle_datagram(socket: net.Socket, datagram: Datagram) {
  sender = datagram.sender.endpoint() else panic("a UDP sender has an address")
  computed = unless_busy(sender, () => cores.compute(() => protocol.reply_to(datagram.bytes)))
  reply = computed else protocol.busy_reply_to(datagram.bytes)
  if reply is some(text) {
    _ = Udp.reply(socket, datagram.sender, text)  // If it's lost, the editor asks again.
  }
}

// Gives each datagram a task of its own, until it's canceled or the socket fails. The backlogs
// limit the tasks, since a pool that was full would stop reading, and nobody would be told why.
fn serve(socket: net.Socket) -> Bool {
  tasks.workers<Datagram>(
    max_tasks: tasks.unlimited,
    limits: tasks.request_limits,
    () => next_datagram(socket),
    datagram => handle_datagram(socket, datagram),
  )
  tasks.is_canceled()
}

data Options is cli.Cli {
  listen: net.Address,  // where editors send their questions
}

// The exit code is 2 for a bad option, and 1 for any other failure.
fn main() -> u8 {
  Options { listen: address } = cli.read<Options>("odds") catch e { return cli.report(e) }
  _serving = serving.begin()
  socket = net.listen_udp(address.host, address.port) catch e { return io.report(1, "odds: {e}") }
  port = LocalPort.of_socket(socket) else panic("an open UDP socket has a port")
  Console.line("listening on {address.line_with_port(port)}")
  was_told_to_stop = tasks.cancel_when(() => serve(socket), () => { _ = Signal.wait_for_term() })
  if was_told_to_stop { 0 } else { io.report(1, "odds: the socket failed") }
}
