// A scene runs the real main on a simulated network and clock, so a wait takes no time and a race
// can be repeated. This file has what scenes share, and those about starting and stopping. The rest
// are in scenes/, by subject.
import server/scenarios { checkpoint, run_command, send_sigterm, wait, write_bytes }

// A game second is long by default, so that all the lines between two waits are sent within one.
const slow_tick = 10s
const slow_clock: List<Text> = ["--seed", "1", "--tick", "{slow_tick}"]

// These options are for a test of real time, where ticks should come as they do in play.
pub const real_clock: List<Text> = ["--seed", "1"]

// What a reply says of Mo if nobody has helped him, and of the ride that gets Otto to bed.
pub const mo_falls = "  Mo, due at a3 level 3 in 15s: FALLS off e3 in 30s"

pub const ottos_ride = """
  crane C will be at q3 level 3 east-west in 132s.
  {mo_falls}
    Otto, due at w3 level 5 in 111s: boards C in 126s, reaches the bed at l3 in 144s

  """

pub fn with_server(options: [Text] = slow_clock, scenario: fn()) {
  address: List<Text> = ["--listen", "127.0.0.1:8090"]
  scenarios.run(main, settings: address + options, scenario)
}

// Lets game seconds pass on the slow clock. One wait of over ten minutes would jump past some.
pub fn wait_ticks(count: Size) {
  for _ in 0..count { wait(slow_tick) }
}

// Sends text on the named connection, which stays open, and returns what arrives at once.
pub fn send(connection: Str, text: Str) -> Text {
  write_bytes(connection, text, 200ms).bytes().utf8_lossy()
}

pub fn receive(connection: Str) -> Text { send(connection, "") }

// Connects each player under their own name, and skips the greetings.
pub fn clock_in(names: [Text]) {
  for name in names {
    expect send(name, "{name}\n").contains("* {name} clocks in.\n")
  }

  for name in names { _ = receive(name) }
}

// Seats a player in each cab, under its letter, and has them give these orders.
pub fn fill_cabs(lines: [(Str, Str)]) {
  names: List<Text> = ["a", "b", "c"]
  clock_in(names)
  for name in names { _ = send(name, "crane {name}\n") }
  for (name, line) in lines { expect send(name, "{line}\n").contains("* {name}: crane") }
  for name in names { _ = receive(name) }
}

pub fn seconds_to_dawn(viewer: Str) -> Int {
  board = send(viewer, "look\n")
  rest = board.cut_text("Dawn in ").1 else panic("the board doesn't show the time")
  rest.cut('s').0.to_int() else panic("the time isn't a number")
}

test "a game second lasts a real one, or as long as --tick says, and no seed is needed"
    with scenarios {
  (options, seconds): (List<Text>, Int) = each(([], 30), (["--tick", "2s"], 15))
  with_server(options, () => {
    clock_in(["ann"])
    _ = send("ann", "crane a\n")
    wait(30s)
    expect seconds_to_dawn("ann") == 360 - seconds
  })
}

test "a bad option exits with 2, and a port that's in use with 1" with scenarios {
  (arguments, code) =
    each(("--listen 127.0.0.1:8091 --tick 0s", 2), ("--seed 1", 2), ("--listen 127.0.0.1:8090", 1))
  with_server(() => { expect run_command(arguments).exit_code == code })
}

test "a shutdown doesn't wait for an idle player" with scenarios {
  with_server(real_clock, () => {
    clock_in(["ann"])
    since = checkpoint()
    send_sigterm()
    expect since.exit_codes() == [0]
    expect checkpoint().at - since.at < 1000
  })
}

test "a shutdown says good night to everyone, named or not" with scenarios {
  with_server(() => {
    clock_in(["ann"])
    _ = receive("nameless")
    since = checkpoint()
    send_sigterm()
    expect since.exit_codes() == [0]
    for name in ["ann", "nameless"] { expect receive(name) == "The site is closing. Good night.\n" }
  })
}
