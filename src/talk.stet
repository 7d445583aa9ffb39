// Handles one connection: it asks for a name, and then passes lines in and messages out.
import net
import shared_state
import tasks
import server/listener
import ./command { Refusal }
import ./crew
import ./game { Shared }

const max_line_size = 400
const time_to_give_name = 1m  // in all, since the listener's own timeout starts again at each byte

pub const options: listener.Options = listener.Options {
  max_connections: 256,  // Everything that one player says goes to all of them.
  shutdown_timeout: 4s,
  files_per_connection: 0,
  memory_per_connection: 640 << 10,
  limits: tasks.Limits { cpu: :per_slice(10s), memory: 4 << 20 },
}

// However the connection ends, even in a panic, its Player is dropped, which frees the name.
unique type Player { name: Text } cleanup leave(name)

fn leave(name: Str) {
  shared_state.change(Shared, (state, tx) => state.leave(edit tx, name))
}

// The time after a line in which nothing more is read. Dropping it waits for the rest, so a client
// can't get around it by ending the connection and making another.
unique type Pause { end: MonotonicTime } cleanup wait_out(end)

// Far faster than anyone types, but it keeps one client from flooding the others' outboxes.
fn pause_after(line_size: Size) -> Pause {
  Pause { end: Clock.monotonic() + 20ms + 1ms * line_size }
}

fn wait_out(end: MonotonicTime) { _ = tasks.sleep(end - Clock.monotonic()) }

pub fn handle_connection(edit connection: listener.Connection) {
  connection.send("DON'T WAKE THE SLEEPWALKER\n")

  // The pause is dropped first, so one who hangs up can't come back under that name any sooner.
  var (player, pause) = tasks.limit_waits(time_to_give_name, () => clock_in(edit connection))
  connection.idle_timeout = forever  // A player may only watch. TCP keepalive drops a dead one.
  while deliver_until(edit connection, player.name, pause.end) {
    connection.mark_idle()
    line = connection.read_line_or(
      max_line_size,
      crew.output_for(player.name),
      () => has_output(player.name),
    ) else continue

    pause = pause_after(line.size)
    run_line(player.name, line)
  }

  // One who's told goodbye hears it, and frees their name and cab, without waiting for the pause.
  _ = take player
  connection.flush()
}

// Reads nothing for a while, but goes on sending, or a player who reads everything could still be
// dropped for falling behind. Returns whether the connection should stay open.
fn deliver_until(edit connection: listener.Connection, name: Str, end: MonotonicTime) -> Bool {
  while deliver(edit connection, name) {
    connection.flush()
    time_left = end - Clock.monotonic()
    if time_left <= 0s or not crew.output_for(name).wait_until(time_left, () => has_output(name)) {
      return true
    }
  }

  false
}

fn has_output(name: Str) -> Bool {
  shared_state.read(Shared, state => state.crew.has_output(name))
}

// Sends what's in the player's outbox, and returns whether the connection should stay open.
fn deliver(edit connection: listener.Connection, name: Str) -> Bool {
  delivery = shared_state.change(Shared, (state, _) => state.crew.take_outbox(name))
  connection.send(delivery.text)
  not delivery.is_last
}

fn clock_in(edit connection: listener.Connection) -> (Player, Pause) {
  prompt = "What's your name?\n"
  connection.send(prompt)
  connection.mark_idle()
  loop {
    line = connection.read_line(max_line_size)
    pause = pause_after(line.size)
    player = join(line) catch refusal {
      connection.send("? {refusal.reason}\n{prompt}")
      connection.flush()
      connection.mark_idle()

      // The time to give a name may run out here, with more lines waiting to be read.
      if tasks.sleep(pause.end - Clock.monotonic()) is not :woke { fail listener.EndReason.idle }
      continue
    }

    return (player, pause)
  }
}

fn join(line: [u8]) -> Player fails Refusal {
  name = command.parse_name(line)
  shared_state.change(Shared, (state, tx) => state.join(edit tx, name))
  Player { name }
}

fn run_line(name: Str, line: [u8]) {
  {
    parsed = command.parse(line)
    shared_state.change(Shared, (state, tx) => state.run(edit tx, name, parsed))
  } catch refusal {
    shared_state.change(Shared, (state, tx) => state.crew.tell(edit tx, name, "? {refusal.reason}"))
  }
}

// The listener calls this whenever a connection ends, unless handle_connection returned normally.
pub fn send_goodbye(socket: net.Conn, reason: listener.EndReason) {
  match reason {
    :full => _ = Net.write(socket, "The site is full. Try again later.\n")
    :draining => _ = Net.write(socket, "The site is closing. Good night.\n")
    :too_long => {
      pause = pause_after(max_line_size)
      _ = Net.write(socket, "That line is too long. Goodbye.\n")
      _ = take pause
    }
    :idle | :stopped(_) | :closed | :aborted => {}
  }
}
