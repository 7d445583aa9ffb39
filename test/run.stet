// Runs the built server over real sockets. Tests of behavior and races are in src/scenes/.
//
// This starts in an empty folder, with the program's path in PROGRAM and a free port in PORT.
import error
import exec
import net
import settings

const max_players = 256

fn main() {
  with_server(play_on_a_full_site)
  with_server(plan_on_a_full_site)
  with_server(play_through_hang_ups)
  with_server(come_and_go)
}

fn with_server(play: fn(net.Port) fails error.Error) {
  program = Env.get("PROGRAM") else panic("PROGRAM isn't set")
  port = settings.port("PORT") else panic("PORT isn't set")
  command = exec.any_program(program, ["--listen", "127.0.0.1:{port}", "--tick", "100ms"])
  :started(server) = exec.start(command, exec.Start { output: :pipe, error: :inherit })
    else panic("the server didn't start")
  if Exec.stream(server, :output)?.next() is none { panic("the server didn't start") }

  play(port)
  if exec.stop(server, :term, 10s) is not :exited(0) { panic("the server didn't stop cleanly") }
}

fn play_on_a_full_site(port: net.Port) {
  // The site fills up, and everyone but ann watches.
  player = clock_in(port, "ann")
  watchers = List.filled_by(max_players - 1, i => clock_in(port, "watcher{i}"))
  for watcher in watchers { watcher.add("watch\n".bytes) }
  _ = read_until(net.connect("127.0.0.1", port), "The site is full.")

  // Everyone sends the longest line that's allowed, at once, and nobody is dropped for it.
  for watcher in watchers { watcher.add("say {"z".repeat(396)}\n".bytes) }

  // She bridges the first gap.
  player.add("crane a\nto g3, level 3\n".bytes)
  _ = read_until(player, "Mo curls up in the bed at l3.")
  for watcher in watchers { _ = read_until(watcher, "Mo curls up in the bed at l3.") }
}

// Every crane has all the orders that it can hold, and everyone tries the longest line at once.
// Then they all give it.
fn plan_on_a_full_site(port: net.Port) {
  players = List.filled_by(max_players, i => clock_in(port, "player{i}"))
  orders = "wait rider" + ", wait clear".repeat(31)
  for i, letter in ["a", "b", "c"] {
    players[i].add("crane {letter}\n{orders}\n".bytes)
    _ = read_until(players[i], "* player{i}: crane")
  }

  trial = "try b stop, {orders}".pad_end(400)
  for player in players { player.add("{trial}\n".bytes) }
  for player in players {
    _ = read_until(player, "If so, crane B will still be waiting")
  }

  players[1].add("leave\n".bytes)
  _ = read_until(players[1], "* player1 climbs down")
  for player in players { player.add("go\n".bytes) }
  for i, player in players {
    _ = read_until(player, "* player{i}: crane B will still be waiting")
  }
}

// While ann's longest line is being paced, strangers shout and reset their connections, over and
// over. A scene can't reset one.
fn play_through_hang_ups(port: net.Port) {
  player = clock_in(port, "ann")
  player.add("crane a\nto g3, level 3\nsay {"a".repeat(396)}\n".bytes)
  _ = read_until(player, "<ann>")

  // Two gangs take turns, so that each one's news finds the other's connections gone.
  began = Clock.monotonic()
  for turn in 0..16 {
    shout_and_reset(port, List.filled_by(64, i => "x{turn % 2}x{i}"))
  }

  // Hanging up is no way around the pace, so each name shouts once in 400 ms at most.
  max_shouts = 128 * ((Clock.monotonic() - began).ms() / 400 + 1)
  heard = read_until(player, "Mo curls up in the bed at l3.")
  if not 128 <= heard.count("<x") <= max_shouts { panic("the shouts weren't paced") }
}

// They wait to hear their shouts, since a reset during a name's pause would leave those unread.
fn shout_and_reset(port: net.Port, names: [Text]) {
  var strangers = List<(Text, net.Conn)>()
  for name in names {
    stranger = net.connect("127.0.0.1", port)
    if stranger.next() is some(greeting) and not greeting.contains("The site is full.") {
      _ = Net.reset_on_close(stranger)
      stranger.add("{name}\nsay {"z".repeat(396)}\n".bytes)
      strangers.push((name, stranger))
    }
  }

  for (name, stranger) in strangers {
    _ = read_until_any(stranger, ["<{name}>", "That name is taken."])
  }
}

// A stranger gives a name and quits, or closes their sending side, one connection after another.
fn come_and_go(port: net.Port) {
  for says_quit in [true, false] {
    began = Clock.monotonic()
    for _ in 0..100 {
      stranger = net.connect("127.0.0.1", port)
      stranger.add("{"x".repeat(16)}\n".bytes)
      if says_quit { stranger.add("quit\n".bytes) } else { Net.shutdown(stranger) }
      _ = read_until(stranger, "clocks in.")
      while stranger.next() is not none {}
    }

    if Clock.monotonic() - began < 3s { panic("the names weren't paced") }
  }
}

fn clock_in(port: net.Port, name: Str) -> net.Conn {
  client = net.connect("127.0.0.1", port)
  client.add("{name}\n".bytes)
  _ = read_until(client, "* {name} clocks in.")
  client
}

fn read_until(client: net.Conn, wanted: Str) -> Text { read_until_any(client, [wanted]) }

fn read_until_any(client: net.Conn, wanted: [Str]) -> Text {
  var heard = List<u8>()
  while not wanted.any(text => heard.contains(text)) {
    heard.extend(client.next() else panic("the server hung up before it said {wanted}"))
  }

  heard.utf8_lossy()
}
