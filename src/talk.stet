// Handles one connection: it asks for a name, and then passes lines in and messages out.
//
// All that's read becomes a Line, which waits out its pause when it's dropped.
import net
import shared_state
import tasks
import server/listener
import ./command { Refusal }
import ./crew
import ./game { Shared }
import ./pace { Line, max_line_size }

const time_to_give_name = 1m  // in all, since the listener's own timeout starts again at each byte
const name_prompt = "What's your name?\n"

pub const options: listener.Options = listener.Options {
  max_connections: 256,  // Everything that one player says goes to all of them.
  shutdown_timeout: 4s,
  files_per_connection: 0,
  memory_per_connection: 640 << 10,
  limits: tasks.Limits { cpu: :per_slice(10s), memory: 4 << 20 },
}

// However the connection ends, even in a panic, its Player is dropped, which frees the name.
unique type Player { name: Text } cleanup leave(name)

fn leave(name: Str) {
  shared_state.change(Shared, (state, tx) => state.leave(edit tx, name))
}

pub fn handle_connection(edit connection: listener.Connection) {
  connection.send("DON'T WAKE THE SLEEPWALKER\n")
  (player, name_line) = tasks.limit_waits(time_to_give_name, () => clock_in(edit connection))

  // If they hang up, `play` waits out their last line before it fails. They keep their name until
  // then, so they can't come back under it any sooner.
  _last_line = play(edit connection, player.name, name_line)

  // One who's told goodbye frees their name and cab now. Only the close waits for their last line.
  _ = take player
  connection.flush()
}

// Returns the player, and the line that gave their name.
fn clock_in(edit connection: listener.Connection) -> (Player, Line) {
  connection.send(name_prompt)
  connection.mark_idle()
  loop {
    if try_next_name(edit connection) is some(accepted) { return accepted }

    // The time to give a name may have run out in that line's pause, with more waiting to be read.
    if tasks.is_canceled() { fail listener.EndReason.idle }
  }
}

// If the name is refused, this asks again, and returns none once the line's pause is over.
fn try_next_name(edit connection: listener.Connection) -> (Player, Line)? {
  line = Line(connection.read_line(max_line_size))
  player = join(line) catch refusal {
    connection.send("? {refusal.reason}\n{name_prompt}")
    connection.flush()
    connection.mark_idle()
    return none
  }

  (player, line)
}

fn join(line: Line) -> Player fails Refusal {
  name = command.parse_name(line.bytes)
  shared_state.change(Shared, (state, tx) => state.join(edit tx, name))
  Player { name }
}

// Runs a player's lines until they're told goodbye, and returns the last. `line` is always their
// latest, starting with their name.
fn play(edit connection: listener.Connection, name: Str, take line: Line) -> Line {
  connection.idle_timeout = forever  // A player may only watch. TCP keepalive drops a dead one.
  while deliver_until(edit connection, name, line.pause_end) {
    connection.mark_idle()
    bytes = connection.read_line_or(max_line_size, crew.output_for(name), () => has_output(name))
      else continue
    line = Line(bytes)
    run_line(name, line)
  }

  line
}

fn run_line(name: Str, line: Line) {
  {
    parsed = command.parse(line.bytes)
    shared_state.change(Shared, (state, tx) => state.run(edit tx, name, parsed))
  } catch refusal {
    shared_state.change(Shared, (state, tx) => state.crew.tell(edit tx, name, "? {refusal.reason}"))
  }
}

// A pause is spent sending, or a player who reads everything could still be dropped for falling
// behind. Returns whether the connection should stay open.
fn deliver_until(edit connection: listener.Connection, name: Str, end: MonotonicTime) -> Bool {
  while deliver(edit connection, name) {
    connection.flush()
    time_left = end - Clock.monotonic()
    if time_left <= 0s or not crew.output_for(name).wait_until(time_left, () => has_output(name)) {
      return true
    }
  }

  false
}

// Sends what's in the player's outbox, and returns whether the connection should stay open.
fn deliver(edit connection: listener.Connection, name: Str) -> Bool {
  delivery = shared_state.change(Shared, (state, _) => state.crew.take_outbox(name))
  connection.send(delivery.text)
  not delivery.is_last
}

fn has_output(name: Str) -> Bool {
  shared_state.read(Shared, state => state.crew.has_output(name))
}

// The listener calls this whenever a connection ends, unless handle_connection returned normally.
pub fn send_goodbye(socket: net.Conn, reason: listener.EndReason) {
  match reason {
    :full => _ = Net.write(socket, "The site is full. Try again later.\n")
    :draining => _ = Net.write(socket, "The site is closing. Good night.\n")
    :too_long => {
      // Its read failed, so it has had no pause yet. The close waits for one, as after a quit.
      _last_line = Line.overlong()
      _ = Net.write(socket, "That line is too long. Goodbye.\n")
    }
    :idle | :stopped(_) | :closed | :aborted => {}
  }
}
