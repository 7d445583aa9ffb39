// Who may sit in a crane, and who may drive it.
import tasks
import server/scenarios { close }
import ../main { clock_in, receive, seconds_to_dawn, send, wait_ticks, with_server }

test "of the players who climb one crane at once, one gets it, until they go" with scenarios {
  with_server(() => {
    names: List<Text> = ["ann", "bob", "cat"]
    clock_in(names)
    replies = simulate(only: [], () => tasks.map(names, name => send(name, "crane b\n")))
    expect replies.count(reply => reply.contains("? Someone else is working crane B.")) == 2

    winner = replies.find_where(reply => not reply.contains("?")) else panic("nobody got it")
    close(names[winner])
    next = names[(winner + 1) % 3]
    _ = receive(next)
    expect send(next, "crane b\n") == "* {next} takes crane B.\n"
  })
}

test "an operator is relieved 120 seconds after their last order, and no sooner" with scenarios {
  last_line = each("wait\n", "stop\n", "crane a\n")
  with_server(() => {
    clock_in(["ann", "bob"])
    _ = send("ann", "crane a\n")
    wait_ticks(130)
    _ = send("ann", last_line)
    expect send("bob", "crane a\n").contains("? Someone else is working crane A.")

    // A look, a word, a trial or a refused line isn't an order.
    wait_ticks(30)
    expect send("ann", "look\nsay hi\nto w1\n").contains("? Your hook can't get to w1.")
    expect send("ann", "try a raise\n").contains("If so, crane A")

    wait_ticks(89)
    expect seconds_to_dawn("bob") == 360 - 130 - 119
    expect send("bob", "crane a\n") == "? Someone else is working crane A.\n"
    wait_ticks(1)
    expect seconds_to_dawn("bob") == 360 - 130 - 120
    expect send("bob", "crane a\n") == "* bob takes crane A.\n"
    expect send("ann", "raise\n").ends_with("? Take a crane first, as in: crane a\n")
  })
}

test "only an operator gives orders, and a refused line changes nothing" with scenarios {
  with_server(() => {
    clock_in(["ann", "bob"])
    _ = send("ann", "crane a\nwait 5, raise 1\n")
    _ = receive("bob")
    expect send("bob", "stop\n") == "? Take a crane first, as in: crane a\n"
    expect send("ann", "stop, to w1\n").starts_with("? Your hook can't get to w1.")
    wait_ticks(9)
    expect receive("ann") == "* Crane A is still, at f5 level 6 east-west.\n"
  })
}

test "operators who give orders at once each drive only their own crane" with scenarios {
  with_server(() => {
    clock_in(["ann", "bob", "cat"])
    lines: List<(Text, Text)> = [
      ("ann", "crane c\nraise\nturn left\n"),
      ("bob", "crane a\nraise\nstop, lower\n"),
      ("cat", "crane b\nraise\nstop\n"),
    ]

    _ = simulate(only: [], () => tasks.map(lines, ((name, text)) => send(name, text)))
    wait_ticks(9)
    expect send("ann", "look\n").contains("""
      Crane A (bob): f5 level 4 east-west
      Crane B (cat): l5 level 5 east-west
      Crane C (ann): r9 level 6 north-south
      """)
  })
}

test "go can't drive a crane that someone else is working, until they've dozed off" with scenarios {
  with_server(() => {
    clock_in(["ann", "bob"])
    _ = send("bob", "crane a\nwait rider\n")
    expect send("ann", "try a stop, raise\n").contains("If so, crane A")

    wait_ticks(119)
    expect seconds_to_dawn("ann") == 360 - 119
    board = send("bob", "look\n").cut_text("Dawn in").1
    expect send("ann", "go\n") == "? Someone else is working crane A.\n"
    expect receive("bob") == ""
    expect send("bob", "look\n").cut_text("Dawn in").1 == board

    // Bob keeps his seat, but ann's orders haven't restarted his 120 seconds.
    wait_ticks(1)
    expect send("ann", "go\n").contains("* ann: crane A will be at f5 level 6 east-west in 3s.\n")
    expect send("ann", "look\n").contains("Crane A (bob)")
    expect send("ann", "crane a\n") == "* ann takes crane A.\n"
  })
}

test "go is answered as of now, and restarts the 120 seconds in another cab" with scenarios {
  with_server(() => {
    clock_in(["ann", "bob"])
    expect send("ann", "crane b\ntry a to g3, level 3\n").contains("reaches the bed at l3")
    wait_ticks(24)
    expect seconds_to_dawn("ann") == 360 - 24
    expect send("ann", "go\n") == """
      * ann: crane A will be at g3 level 3 east-west in 9s.
        Mo, at d3 level 3 going east: FALLS off e3 in 9s
        Pia, due at d13 level 4 in 39s: FALLS off d9 in 54s

      """
    board = send("ann", "look\n")
    expect board.contains("Crane A (free cab)") and board.contains("Crane B (ann)")

    wait_ticks(119)
    expect seconds_to_dawn("bob") == 360 - 143
    expect send("bob", "crane b\n") == "? Someone else is working crane B.\n"
    wait_ticks(1)
    expect send("bob", "crane b\n").ends_with("* bob takes crane B.\n")
  })
}

test "a go that races someone into the cab comes first or is refused" with scenarios {
  with_server(() => {
    clock_in(["ann", "bob", "cat"])
    _ = send("ann", "try a raise\n")
    lines: List<(Text, Text)> = [("ann", "go\n"), ("bob", "crane a\n")]
    replies = simulate(only: [], () => tasks.map(lines, ((name, line)) => send(name, line)))

    given = if replies[0].contains("? Someone else is working crane A.\n") {
      ""
    } else {
      "* ann: crane A will be at f5 level 6 east-west in 3s.\n"
    }

    expect receive("cat") == "{given}* bob takes crane A.\n"
  })
}
