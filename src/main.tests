// A scene runs the real main on a simulated network and clock, so a wait takes no time and a race
// can be repeated. This file has what scenes share, and those about starting and stopping. The rest
// are in scenes/, by subject.
import tasks
import server/scenarios { checkpoint, close, run_command, send_sigterm, wait, write_bytes }

// A game second is long by default, so that all the lines between two waits are sent within one.
const slow_tick = 10s
const slow_clock: List<Text> = ["--seed", "1", "--tick", "{slow_tick}"]

// These options are for a test of real time, where ticks should come as they do in play.
pub const real_clock: List<Text> = ["--seed", "1"]

// What a reply says of Mo if nobody has helped him, and of the ride that gets Otto to bed.
pub const mo_falls = "  Mo, due at a3 level 3 in 15s: FALLS off e3 in 30s"

pub const ottos_ride = """
  crane C will be at q3 level 3 east-west in 132s.
  {mo_falls}
    Otto, due at w3 level 5 in 111s: boards C in 126s, reaches the bed at l3 in 144s

  """

pub fn with_server(options: [Text] = slow_clock, scenario: fn()) {
  address: List<Text> = ["--listen", "127.0.0.1:8090"]
  scenarios.run(main, settings: address + options, scenario)
}

// Lets game seconds pass on the slow clock. One wait of over ten minutes would jump past some.
pub fn wait_ticks(count: Size) {
  for _ in 0..count { wait(slow_tick) }
}

// Sends text on the named connection, which stays open, and returns what arrives at once.
pub fn send(connection: Str, text: Str) -> Text {
  write_bytes(connection, text, 200ms).bytes().utf8_lossy()
}

pub fn receive(connection: Str) -> Text { send(connection, "") }

// Connects each player under their own name, and skips the greetings.
pub fn clock_in(names: [Text]) {
  for name in names {
    expect send(name, "{name}\n").contains("* {name} clocks in.\n")
  }

  for name in names { _ = receive(name) }
}

// Seats a player in each cab, under its letter, and has them give these orders.
pub fn fill_cabs(lines: [(Str, Str)]) {
  names: List<Text> = ["a", "b", "c"]
  clock_in(names)
  for name in names { _ = send(name, "crane {name}\n") }
  for (name, line) in lines { expect send(name, "{line}\n").contains("* {name}: crane") }
  for name in names { _ = receive(name) }
}

pub fn seconds_to_dawn(viewer: Str) -> Int {
  board = send(viewer, "look\n")
  rest = board.cut_text("Dawn in ").1 else panic("the board doesn't show the time")
  rest.cut('s').0.to_int() else panic("the time isn't a number")
}

test "a game second lasts a real one, or as long as --tick says, and no seed is needed"
    with scenarios {
  (options, seconds): (List<Text>, Int) = each(([], 30), (["--tick", "2s"], 15))
  with_server(options, () => {
    clock_in(["ann"])
    _ = send("ann", "crane a\n")
    wait(30s)
    expect seconds_to_dawn("ann") == 360 - seconds
  })
}

test "a bad option exits with 2, and a port that's in use with 1" with scenarios {
  (arguments, code) =
    each(("--listen 127.0.0.1:8091 --tick 0s", 2), ("--seed 1", 2), ("--listen 127.0.0.1:8090", 1))
  with_server(() => { expect run_command(arguments).exit_code == code })
}

test "a shutdown doesn't wait for an idle player" with scenarios {
  with_server(real_clock, () => {
    clock_in(["ann"])
    since = checkpoint()
    send_sigterm()
    expect since.exit_codes() == [0]
    expect checkpoint().at - since.at < 1000
  })
}

test "a shutdown says good night to everyone, named or not" with scenarios {
  with_server(() => {
    clock_in(["ann"])
    _ = receive("nameless")
    since = checkpoint()
    send_sigterm()
    expect since.exit_codes() == [0]
    for name in ["ann", "nameless"] { expect receive(name) == "The site is closing. Good night.\n" }
  })
}

test "a reply says when cues will be met, or that one never will" with scenarios {
  with_server(() => {
    clock_in(["ann"])
    _ = send("ann", "crane a\n")
    expect send("ann", "to g3, level 3, wait rider, wait clear, raise\n") == """
      * ann: crane A will be at g3 level 4 east-west in 42s.
        Mo, due at a3 level 3 in 15s: boards A in 30s, reaches the bed at l3 in 48s

      """
    expect send("ann", "stop, wait clear, raise\n")
      == "* ann: crane A will be at f5 level 6 east-west in 3s.\n! {mo_falls.trim()}\n"
    expect send("ann", "stop, wait rider\n") == """
      * ann: crane A will still be waiting at f5 level 5 east-west when the night ends.
      {mo_falls}

      """
  })
}

const circle = "? That would leave cranes waiting in a circle.\n"

test "a line that would close a circle is refused whole" with scenarios {
  with_server(() => {
    fill_cabs([("c", "wait 5"), ("b", "wait crane c"), ("a", "raise, wait crane b")])
    board = send("c", "look\n")
    expect board.contains("in 5s\n  orders: wait 5\nMo,")
    expect send("c", "raise, wait crane a\n") == circle
    expect send("c", "stop, wait crane c\n") == circle
    expect send("c", "try c raise, wait crane a\n") == circle
    expect send("a", "try c stop, wait crane c\n") == circle
    expect send("b", "stop, wait crane a\n") == circle
    expect send("c", "look\n") == board

    _ = send("b", "stop\n")
    expect send("c", "raise, wait crane a\n").contains("* c: crane C will be at r9 level 6")
  })
}

test "of three operators who make a circle at once, one is refused" with scenarios {
  with_server(() => {
    fill_cabs([])
    waits: List<(Text, Text)> = [("a", "b"), ("b", "c"), ("c", "a")]
    replies = simulate(only: [], () => {
      tasks.map(waits, ((name, other)) => send(name, "wait crane {other}\n"))
    })

    expect replies.count(reply => reply.contains(circle)) == 1
  })
}

test "a lift waits for a later sleeper, and takes him to bed" with scenarios {
  with_server(() => {
    clock_in(["ann", "bob"])
    _ = send("ann", "crane c\n")
    expect send("ann", "to q3, wait rider, lower 2\n") == "* ann: {ottos_ride}"
    expect not send("ann", "look\n").contains("Otto")

    wait_ticks(60)
    expect seconds_to_dawn("ann") == 300
    expect send("ann", "look\n")
      .contains("\n  will be at q3 level 3 east-west in 72s\n  orders: wait rider, lower 2\n")

    wait_ticks(69)
    expect seconds_to_dawn("ann") == 231
    expect send("ann", "look\n").contains("\n  orders: lower\n")

    // Neither the wait nor its end has restarted ann's 120 seconds.
    expect send("bob", "crane c\n").ends_with("* bob takes crane C.\n")

    wait_ticks(14)
    expect not receive("ann").contains("Otto curls up")
    wait_ticks(1)
    expect receive("ann") == "* Otto curls up in the bed at l3. Zzz.\n"
  })
}

const spoiled_move = """
  crane B will STOP short of C's girder, at n7 level 5 east-west in 5s.
  ! That changes crane C: it will STOP short of B's girder, at p8 level 5 east-west in 4s.

  """

test "everyone is told when a line spoils another crane's move, or mends it" with scenarios {
  with_server(() => {
    fill_cabs([("c", "to q3")])
    expect send("b", "to n11, level 2\n") == "* b: {spoiled_move}{mo_falls}\n"
    expect receive("a") == "* b: {spoiled_move}" and receive("c") == "* b: {spoiled_move}"

    mended = """
      * b: crane B will be at n11 level 2 east-west in 27s.
      ! That changes crane C: it will be at q3 level 5 east-west in 9s.

      """
    expect send("b", "stop, wait crane c, to n11, level 2\n") == "{mended}{mo_falls}\n"
    expect receive("c") == mended
  })
}

test "two cranes that wait for a third start in their own turns, with no warning" with scenarios {
  with_server(() => {
    fill_cabs([("b", "raise")])
    for name in ["a", "c"] { _ = send(name, "wait crane b, raise\n") }
    expect receive("b") == """
      * a: crane A will be at f5 level 6 east-west in 6s.
      * c: crane C will be at r9 level 6 east-west in 5s.

      """
  })
}

test "a newcomer can try a ride from no cab, unseen, while time stands still" with scenarios {
  with_server(() => {
    clock_in(["ann", "bob"])
    board = send("ann", "look\n")
    expect send("ann", "try c to q3, wait rider, lower 2\n") == "If so, {ottos_ride}"
    wait_ticks(60)
    expect receive("bob") == ""
    expect send("ann", "look\n") == board
  })
}

test "only the player who tries a line sees its warning" with scenarios {
  with_server(() => {
    fill_cabs([("c", "to q3")])
    expect send("b", "try b to n11, level 2\n") == "If so, {spoiled_move}{mo_falls}\n"
    expect receive("c") == ""
  })
}

test "a bad cue or trial is refused, and changes nothing" with scenarios {
  cues: List<Text> = ["wait rider 2", "wait crane", "wait crane d"]
  with_server(() => {
    fill_cabs([("a", "wait 5")])
    board = send("a", "look\n")
    for line in cues + ["try", "try a", "try to g3", "try a quit", "try a to w1"] {
      expect send("a", "{line}\n").lines() is [refusal] and refusal.starts_with("? ")
    }

    expect receive("b") == ""
    expect send("a", "look\n") == board
  })
}

const no_trial = "? Try some orders first, as in: try a to g3, level 3\n"

test "go gives a tried ride from no cab, once, while time stands still" with scenarios {
  with_server(() => {
    clock_in(["ann", "bob"])
    _ = send("ann", "try c to q3, wait rider, lower 2\n")
    expect send("ann", "go\n") == "* ann: {ottos_ride}"
    expect receive("bob") == "* ann: crane C will be at q3 level 3 east-west in 132s.\n"

    wait_ticks(60)
    board = send("ann", "look\n")
    expect board.contains("Dawn in 360s. 0 in bed, 0 in the net. Time stands still")
    expect board.contains("""
      Crane C (free cab): r9 level 5 east-west
        will be at q3 level 3 east-west in 132s
        orders: to q3, wait rider, lower 2

      """)
    expect send("ann", "go\n") == no_trial
  })
}

test "a two-crane lift can be set up before the clock starts" with scenarios {
  with_server(() => {
    clock_in(["ann"])
    _ = send("ann", "try c to q11, level 2\n")
    expect send("ann", "go\n")
      .starts_with("* ann: crane C will be at q11 level 2 east-west in 12s.\n")
    _ = send("ann", "try b wait crane c, to n11, level 2\n")
    expect send("ann", "go\n")
      .starts_with("* ann: crane B will be at n11 level 2 east-west in 30s.\n")

    _ = send("ann", "crane a\n")
    wait_ticks(212)
    expect not receive("ann").contains("Nell curls up")
    wait_ticks(1)
    expect receive("ann").contains("* Nell curls up in the bed at j7. Zzz.\n")
    expect seconds_to_dawn("ann") == 360 - 213
  })
}

test "go gives the player's own latest trial that wasn't refused, stop and all" with scenarios {
  with_server(() => {
    clock_in(["ann", "bob"])
    expect send("ann", "try a lower\ntry a raise\ntry a to w1\n").contains("? Your hook can't")
    _ = send("bob", "try c lower\n")
    expect send("ann", "go\n")
      == "* ann: crane A will be at f5 level 6 east-west in 3s.\n{mo_falls}\n"
    _ = receive("bob")
    expect send("bob", "go\n")
      == "* bob: crane C will be at r9 level 4 east-west in 3s.\n{mo_falls}\n"

    _ = send("ann", "try a stop, lower\ngo\n")
    expect send("ann", "look\n").contains("\n  orders: lower\nCrane B")
  })
}

test "everyone is told when a go spoils a move that was ordered since the trial" with scenarios {
  with_server(() => {
    clock_in(["ann", "bob"])
    _ = send("ann", "try b to n11, level 2\n")
    _ = send("bob", "crane c\nto q3\n")
    _ = receive("ann")
    expect send("ann", "go\n") == "* ann: {spoiled_move}{mo_falls}\n"
    expect receive("bob") == "* ann: {spoiled_move}"
  })
}

test "a go that no longer fits is refused, and works once there's room" with scenarios {
  with_server(() => {
    clock_in(["ann"])
    _ = send("ann", "crane a\ntry a wait{", wait".repeat(31)}\n")
    _ = send("ann", "raise\n")
    expect send("ann", "go\n") == "? A crane holds 32 orders at most.\n"
    expect send("ann", "look\n").contains("\n  orders: raise\nCrane B")

    _ = send("ann", "stop\n")
    expect send("ann", "go\n")
      == "* ann: crane A will be at f5 level 5 east-west in 32s.\n{mo_falls}\n"
  })
}

test "a go with anything else on its line is refused, and changes nothing" with scenarios {
  with_server(() => {
    clock_in(["ann"])
    expect send("ann", "go\n") == no_trial
    _ = send("ann", "try a raise\n")
    board = send("ann", "look\n")
    for line in ["go 2", "go a", "raise, go", "try a go"] {
      expect send("ann", "{line}\n").lines() is [refusal] and refusal.starts_with("? ")
    }

    expect send("ann", "look\n") == board
    expect send("ann", "go\n").starts_with("* ann: crane A will be at f5 level 6")
  })
}

test "a trial leaves with its player, whether they quit or hang up" with scenarios {
  has_quit = each(true, false)
  with_server(() => {
    clock_in(["ann"])
    expect send("ann", "try a raise\n").starts_with("If so, crane A")
    if has_quit { _ = send("ann", "quit\n") } else { close("ann") }
    wait(1s)
    expect send("ann-again", "ann\n").contains("* ann clocks in.\n")
    expect send("ann-again", "go\n") == no_trial
  })
}

test "players who try and go at once each give their own line, once" with scenarios {
  with_server(() => {
    clock_in(["ann", "bob", "cat"])
    lines: List<(Text, Text)> = [("ann", "a raise"), ("bob", "b lower"), ("cat", "c wait 5")]
    replies = simulate(only: [], () => {
      tasks.map(lines, ((name, trial)) => send(name, "try {trial}\ngo\ngo\n"))
    })

    expect replies.all(reply => reply.count(no_trial) == 1)
    expect send("ann", "look\n").lines().filter(line => line.starts_with("  orders: "))
      == ["  orders: raise", "  orders: lower", "  orders: wait 5"]
  })
}

test "of three players whose goes make a circle at once, one is refused" with scenarios {
  with_server(() => {
    names: List<Text> = ["a", "b", "c"]
    clock_in(names)
    for i, name in names {
      _ = send(name, "try {name} wait crane {names[(i + 1) % 3]}\n")
    }

    replies = simulate(only: [], () => tasks.map(names, name => send(name, "go\n")))
    expect replies.count(reply => reply.contains(circle)) == 1
  })
}

test "everyone is warned when a teammate's orders spoil a later sleeper's ride" with scenarios {
  news = """
    crane B will be at n3 level 4 east-west in 28s.
    ! Otto, due at w3 level 5 in 111s: boards C in 126s, FALLS off p3 in 138s

    """
  with_server(() => {
    fill_cabs([("c", "to q3, wait rider, lower 2")])
    expect send("b", "try b wait 20, to n3, level 4\n") == "If so, {news}{mo_falls}\n"
    expect receive("c") == ""
    expect send("b", "go\n") == "* b: {news}{mo_falls}\n"
    expect receive("c") == "* b: {news}"

    // Otto was already going to fall.
    expect not send("b", "raise\n").contains("!")
    expect receive("c") == "* b: crane B will be at n3 level 5 east-west in 31s.\n"
  })
}

test "everyone is warned when a ride is blocked, or called off" with scenarios {
  blocked = """
    * bob: crane B will be at o7 level 5 east-west in 5s.
    ! That changes crane C: it will STOP short of B's girder, at p8 level 5 east-west in 34s.
    """
  (name, other, line, news) = each(
    ("bob", "ann", "go", blocked),
    ("ann", "bob", "stop", "* ann: crane C is still, at r9 level 5 east-west."),
  )
  otto_falls = "! Otto, due at w3 level 5 in 111s: FALLS off s3 in 126s"
  with_server(() => {
    clock_in(["ann", "bob"])
    _ = send("ann", "crane c\nwait 30, to q3, wait rider, lower 2\n")
    _ = send("bob", "try b to o7\n")
    expect send(name, "{line}\n") == "{news}\n{otto_falls}\n{mo_falls}\n"
    expect receive(other) == "{news}\n{otto_falls}\n"
  })
}

test "everyone is warned when a late order makes a sleeper fall within 9 seconds" with scenarios {
  (bridge, late) =
    each(("to g3, level 3", "raise"), ("to g3, level 3, wait rider, raise", "stop, raise"))
  news = """
    * bob: crane A will be at g3 level 4 east-west in 3s.
    ! Mo, at d3 level 3 going east: FALLS off e3 in 9s

    """
  with_server(() => {
    clock_in(["ann", "bob"])
    _ = send("ann", "try a {bridge}\ngo\ncrane b\n")
    wait_ticks(24)
    expect seconds_to_dawn("ann") == 360 - 24
    _ = send("bob", "try a {late}\n")
    expect send("bob", "go\n") == "{news}  Pia, due at d13 level 4 in 39s: FALLS off d9 in 54s\n"
    expect receive("ann") == news
  })
}

test "a fall that was already within 9 seconds gets no second warning" with scenarios {
  with_server(() => {
    clock_in(["ann", "bob"])
    _ = send("ann", "try a to f4, turn left, level 3\ngo\ncrane a\n")
    wait_ticks(23)
    for name in ["ann", "bob"] { _ = receive(name) }
    wait_ticks(1)
    warning = "! Mo, at d3 level 3 going east: boards A in 6s, FALLS off f3 in 9s\n"
    expect receive("ann") == warning and receive("bob") == warning

    news = "* ann: crane A will be at f5 level 3 north-south in 1s.\n"
    expect send("ann", "retract\n") == """
      {news}  Mo, at d3 level 3 going east: FALLS off e3 in 6s
        Pia, due at d13 level 4 in 39s: FALLS off d9 in 54s

      """
    expect receive("bob") == news
  })
}

test "a later sleeper is covered only if they were to board a crane with orders" with scenarios {
  with_server(() => {
    clock_in(["ann"])
    _ = send("ann", "try c to q11, level 2\ngo\n")
    _ = send("ann", "try b wait crane c, to n11, level 2\ngo\n")
    still = "If so, crane B is still, at l5 level 5 east-west."
    expect send("ann", "try b stop\n") == "{still}\n{mo_falls}\n"

    _ = send("ann", "try b wait 99, wait 99\ngo\n")
    expect send("ann", "try b stop\n") == """
      {still}
      ! Nell, due at w11 level 2 in 159s: boards C in 174s, FALLS off p11 in 183s
      {mo_falls}

      """
  })
}
