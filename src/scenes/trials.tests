// Trying a line, and giving it with go.
import tasks
import server/scenarios { close, wait }
import ../main { clock_in, mo_falls, ottos_ride, receive, send, wait_ticks, with_server }

const no_trial = "? Try some orders first, as in: try a to g3, level 3\n"

test "a newcomer can try a ride from no cab, unseen, while time stands still" with scenarios {
  with_server(() => {
    clock_in(["ann", "bob"])
    board = send("ann", "look\n")
    expect send("ann", "try c to q3, wait rider, lower 2\n") == "If so, {ottos_ride}"
    wait_ticks(60)
    expect receive("bob") == ""
    expect send("ann", "look\n") == board
  })
}

test "go gives a tried ride from no cab, once, while time stands still" with scenarios {
  with_server(() => {
    clock_in(["ann", "bob"])
    _ = send("ann", "try c to q3, wait rider, lower 2\n")
    expect send("ann", "go\n") == "* ann: {ottos_ride}"
    expect receive("bob") == "* ann: crane C will be at q3 level 3 east-west in 132s.\n"

    wait_ticks(60)
    board = send("ann", "look\n")
    expect board.contains("Dawn in 360s. 0 in bed, 0 in the net. Time stands still")
    expect board.contains("""
      Crane C (free cab): r9 level 5 east-west
        will be at q3 level 3 east-west in 132s
        orders: to q3, wait rider, lower 2

      """)
    expect send("ann", "go\n") == no_trial
  })
}

test "go gives the player's own latest trial that wasn't refused, stop and all" with scenarios {
  with_server(() => {
    clock_in(["ann", "bob"])
    expect send("ann", "try a lower\ntry a raise\ntry a to w1\n").contains("? Your hook can't")
    _ = send("bob", "try c lower\n")
    expect send("ann", "go\n")
      == "* ann: crane A will be at f5 level 6 east-west in 3s.\n{mo_falls}\n"
    _ = receive("bob")
    expect send("bob", "go\n")
      == "* bob: crane C will be at r9 level 4 east-west in 3s.\n{mo_falls}\n"

    _ = send("ann", "try a stop, lower\ngo\n")
    expect send("ann", "look\n").contains("\n  orders: lower\nCrane B")
  })
}

test "a go that no longer fits is refused, and works once there's room" with scenarios {
  with_server(() => {
    clock_in(["ann"])
    _ = send("ann", "crane a\ntry a wait{", wait".repeat(31)}\n")
    _ = send("ann", "raise\n")
    expect send("ann", "go\n") == "? A crane holds 32 orders at most.\n"
    expect send("ann", "look\n").contains("\n  orders: raise\nCrane B")

    _ = send("ann", "stop\n")
    expect send("ann", "go\n")
      == "* ann: crane A will be at f5 level 5 east-west in 32s.\n{mo_falls}\n"
  })
}

test "a go with anything else on its line is refused, and changes nothing" with scenarios {
  with_server(() => {
    clock_in(["ann"])
    expect send("ann", "go\n") == no_trial
    _ = send("ann", "try a raise\n")
    board = send("ann", "look\n")
    for line in ["go 2", "go a", "raise, go", "try a go"] {
      expect send("ann", "{line}\n").lines() is [refusal] and refusal.starts_with("? ")
    }

    expect send("ann", "look\n") == board
    expect send("ann", "go\n").starts_with("* ann: crane A will be at f5 level 6")
  })
}

test "a trial leaves with its player, whether they quit or hang up" with scenarios {
  has_quit = each(true, false)
  with_server(() => {
    clock_in(["ann"])
    expect send("ann", "try a raise\n").starts_with("If so, crane A")
    if has_quit { _ = send("ann", "quit\n") } else { close("ann") }
    wait(1s)
    expect send("ann-again", "ann\n").contains("* ann clocks in.\n")
    expect send("ann-again", "go\n") == no_trial
  })
}

test "players who try and go at once each give their own line, once" with scenarios {
  with_server(() => {
    clock_in(["ann", "bob", "cat"])
    lines: List<(Text, Text)> = [("ann", "a raise"), ("bob", "b lower"), ("cat", "c wait 5")]
    replies = simulate(only: [], () => {
      tasks.map(lines, ((name, trial)) => send(name, "try {trial}\ngo\ngo\n"))
    })

    expect replies.all(reply => reply.count(no_trial) == 1)
    expect send("ann", "look\n").lines().filter(line => line.starts_with("  orders: "))
      == ["  orders: raise", "  orders: lower", "  orders: wait 5"]
  })
}
