// Giving a name, talking, and the ways that a connection ends.
import tasks
import server/scenarios { close, wait, write_bytes }
import ../main { clock_in, real_clock, receive, send, with_server }

test "players hear each other come, talk and go" with scenarios {
  with_server(() => {
    clock_in(["ann", "bob"])
    expect send("ann", "SAY Mind the Gap\r\n") == "<ann> Mind the Gap\n"
    expect receive("bob") == "<ann> Mind the Gap\n"

    reply = write_bytes("ann", "quit\n", 1s)
    expect reply.bytes() == "Good night.\n"
    expect reply.is_closed()
    expect receive("bob") == "* ann clocks out.\n"
  })
}

test "a bad name is asked for again, and a name is free once its player has gone" with scenarios {
  with_server(() => {
    clock_in(["ann"])
    expect send("other", "a b\n").ends_with("letters or digits.\nWhat's your name?\n")
    expect send("other", "ANN\n") == "? That name is taken.\nWhat's your name?\n"
    close("ann")
    _ = receive("other")
    expect send("other", "ann\n").contains("* ann clocks in.\n")
  })
}

test "a name has to come within a minute, whatever is sent meanwhile" with scenarios {
  (delay, is_in_time) = each((29s, true), (31s, false))
  meanwhile = each("", "a b\n", "a")
  with_server(() => {
    expect receive("slow") == "DON'T WAKE THE SLEEPWALKER\nWhat's your name?\n"
    wait(30s)
    _ = send("slow", meanwhile)
    wait(delay)
    reply = write_bytes("slow", "nn\n", 200ms)
    expect reply.bytes().contains("nn clocks in.") == is_in_time
    expect reply.is_closed() != is_in_time
  })
}

test "a name that's queued behind a minute of bad ones is too late" with scenarios {
  with_server(() => {
    reply = write_bytes("slow", "a b\n".repeat(2700) + "ann\n", 2m)
    expect reply.is_closed() and not reply.bytes().contains("clocks in")
  })
}

test "of the clients that ask for one name at once, one gets it" with scenarios {
  with_server(() => {
    replies = simulate(only: [], () => tasks.map_index(3, i => send("client-{i}", "ann\n")))
    expect replies.count(reply => reply.contains("* ann clocks in.")) == 1
    expect replies.count(reply => reply.contains("That name is taken.")) == 2
  })
}

test "a question mark asks for help, and a first watch says how to stop" with scenarios {
  with_server(() => {
    clock_in(["ann"])
    help = send("ann", "help\n")
    expect help.contains("Orders queue up.") and send("ann", "?\n") == help
    expect send("ann", "watch\n") == "Watching. Type watch again to stop.\n"
  })
}

test "a refusal says what was wrong, and nothing else" with scenarios {
  (line, reason) = each(
    ("leave", "You aren't in a crane."),
    ("crane d", "The cranes are A, B and C."),
    ("raise, stop", "A stop has to come first."),
    ("to x1", "Squares go from a1 to w13."),
    ("level 8", "Levels go from 1 to 7."),
    ("raise 100", "A count is from 1 to 99. Put commas between orders."),
    ("wait rider 2", "A cue takes no count. Put commas between orders."),
    ("wait crane", "Say which crane, as in: wait crane b"),
    ("try a to w1", "Your hook can't get to w1. It reaches 2 to 5 squares from the mast."),
  )
  with_server(() => {
    clock_in(["ann"])
    expect send("ann", "{line}\n") == "? {reason}\n"
  })
}

test "a control character reaches nobody, and an overlong line ends its connection" with scenarios {
  with_server(() => {
    clock_in(["ann", "bob"])
    expect send("ann", "say \u{1b}[2J\n") == "? That line has a control character in it.\n"
    expect send("ann", "say {"z".repeat(400)}\n") == "That line is too long. Goodbye.\n"
    expect receive("bob") == "* ann clocks out.\n"
  })
}

test "the longest line is 400 bytes" with scenarios {
  with_server(() => {
    clock_in(["ann"])
    expect send("ann", "say {"z".repeat(396)}\n").starts_with("<ann> zzz")
    wait(1s)
    expect send("ann", "say {"z".repeat(397)}\n") == "That line is too long. Goodbye.\n"
  })
}

test "a player who stops reading is dropped, and holds nobody up" with scenarios {
  with_server(real_clock, () => {
    clock_in(["ann", "bob"])
    _ = send("bob", "watch\n")
    _ = send("ann", "crane a\n")
    wait(10m)
    heard = receive("ann")
    expect heard.contains("* bob clocks out.\n") and heard.contains("* Night 2 is over")
  })
}
