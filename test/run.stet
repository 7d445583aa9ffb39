// Runs the built server over real sockets. Tests of behavior and races are in src/main.tests.
//
// This starts in an empty folder, with the program's path in PROGRAM and a free port in PORT.
import exec
import net
import settings

fn main() {
  program = Env.get("PROGRAM") else panic("PROGRAM isn't set")
  port = settings.port("PORT") else panic("PORT isn't set")
  command = exec.any_program(program, ["--listen", "127.0.0.1:{port}"])
  :started(server) = exec.start(command, exec.Start { output: :pipe, error: :inherit })
    else panic("the server didn't start")
  if Exec.stream(server, :output)?.next() is none { panic("the server didn't start") }

  player = net.connect("127.0.0.1", port)
  player.add("ann\nsay hello\n".bytes)
  read_until(player, "<ann> hello")

  if exec.stop(server, :term, 10s) is not :exited(0) { panic("the server didn't stop cleanly") }
}

fn read_until(client: net.Conn, wanted: Str) {
  var heard = List<u8>()
  while not heard.contains(wanted) {
    heard.extend(client.next() else panic("the server hung up before it said {wanted}"))
  }
}
