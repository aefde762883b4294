// Checks the built server, for what a simulation can't show: real sockets, speed and load.
// The program's path is in PROGRAM, and a free port is in PORT.
import exec
import net
import settings
import tasks
import unix

fn connect(port: net.Port) -> net.Socket {
  :ok(socket) = Udp.connect("127.0.0.1", port) else panic("there's no socket")
  socket
}

fn ask(socket: net.Socket, question: Str) -> Text {
  if Udp.write(socket, question) is not :sent { panic("the question wasn't sent") }
  var reply = List<u8>()
  received = tasks.limit_waits(30s, () => Udp.receive(socket, edit reply, 65_535))
  if received is not :ok(_, _) { panic("there was no reply") }
  reply.utf8_lossy()
}

fn check_largest_datagram(port: net.Port) {
  force = `{"units":[{"name":"orc","count":1,"hit_on":4}]}`
  duel = "\{\"attacker\":{force},\"defender\":{force}}"
  socket = connect(port)
  answer = ask(socket, duel)
  if answer.contains("error") { panic("the duel was refused") }
  if ask(socket, duel.pad_end(65_507)) != answer { panic("padding changed the answer") }
}

fn main() {
  program = Env.get("PROGRAM") else panic("PROGRAM isn't set")
  port = settings.port("PORT") else panic("PORT isn't set")
  command = exec.any_program(program, ["--listen", "127.0.0.1:{port}"])
  :started(server) = exec.start(command, exec.Start { output: :pipe, error: :inherit })
    else panic("the server didn't start")
  if Exec.stream(server, :output)?.next() is none { panic("the server didn't start") }

  check_largest_datagram(port)

  // On Windows, :term is a kill.
  stopped = exec.stop(server, :term, 10s)
  if stopped is not :exited(0) and Process.system() is not :windows {
    panic("the server didn't stop cleanly")
  }
}
