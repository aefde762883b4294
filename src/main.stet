// odds --listen HOST:PORT
//
// A UDP server that works out a battle's odds. Each datagram is a whole question, and nothing is
// kept from one to the next.

import cli
import cores
import io
import net
import serving
import tasks
import server/slots
import ./protocol

const max_datagram_size = 65_535  // UDP can't carry more.

// Beyond either of these, an editor is told that the server is busy.
const patience = 10s
const backlog = slots.Limit { name: "backlog", max_per_key: 64 }

data Datagram { sender: net.Peer, bytes: List<u8> }

fn next_datagram(socket: net.Socket) -> tasks.Next<Datagram> {
  var bytes = List<u8>()
  match Udp.receive(socket, edit bytes, max_datagram_size) {
    :ok(_, sender) => :ok(Datagram { sender, bytes })
    :refused | :timed_out => :not_yet
    :closed | :canceled | :malformed => :done
  }
}

// Works out the reply on a helper thread. An editor's questions take turns, so that one who drags a
// large army about can't keep the others waiting.
fn reply_in_turn(datagram: Datagram) -> Text? {
  editor = "{datagram.sender.endpoint() else panic("a UDP sender has an address")}"
  computed = tasks.limit_waits(patience, () => {
    try slots.try_run(backlog, editor, () => {
      try slots.run_when_free(editor, () => 1, patience, () => {
        cores.compute(() => protocol.reply_to(datagram.bytes))
      })
    })
  })

  computed else protocol.busy_reply_to(datagram.bytes)
}

fn handle_datagram(socket: net.Socket, datagram: Datagram) {
  reply = reply_in_turn(datagram) else return
  _ = Udp.reply(socket, datagram.sender, reply)  // If it's lost, the editor asks again.
}

// Gives each datagram a task of its own, until it's canceled or the socket fails.
fn serve(socket: net.Socket) -> Bool {
  tasks.workers<Datagram>(
    limits: tasks.request_limits,
    () => next_datagram(socket),
    datagram => handle_datagram(socket, datagram),
  )
  tasks.is_canceled()
}

data Options is cli.Cli {
  listen: net.Address,  // where editors send their questions
}

// The exit code is 2 for a bad option, and 1 for any other failure.
fn main() -> u8 {
  Options { listen: address } = cli.read<Options>("odds") catch e { return cli.report(e) }
  _serving = serving.begin()
  socket = net.listen_udp(address.host, address.port) catch e { return io.report(1, "odds: {e}") }
  port = LocalPort.of_socket(socket) else panic("an open UDP socket has a port")
  Console.line("listening on {address.line_with_port(port)}")
  was_told_to_stop = tasks.cancel_when(() => serve(socket), () => { _ = Signal.wait_for_term() })
  if was_told_to_stop { 0 } else { io.report(1, "odds: the socket failed") }
}
