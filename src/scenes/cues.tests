// Orders that wait for a rider or for another crane, and the circles that are refused.
import tasks
import server/scenarios
import ../main {
  clock_in, fill_cabs, mo_falls, ottos_ride, receive, seconds_to_dawn, send, wait_ticks,
  with_server,
}

const circle = "? That would leave cranes waiting in a circle.\n"

test "a reply says when cues will be met, or that one never will" with scenarios {
  with_server(() => {
    clock_in(["ann"])
    _ = send("ann", "crane a\n")
    expect send("ann", "to g3, level 3, wait rider, wait clear, raise\n") == """
      * ann: crane A will be at g3 level 4 east-west in 42s.
        Mo, due at a3 level 3 in 15s: boards A in 30s, reaches the bed at l3 in 48s

      """
    expect send("ann", "stop, wait clear, raise\n")
      == "* ann: crane A will be at f5 level 6 east-west in 3s.\n! {mo_falls.trim()}\n"
    expect send("ann", "stop, wait rider\n") == """
      * ann: crane A will still be waiting at f5 level 5 east-west when the night ends.
      {mo_falls}

      """
  })
}

test "a lift waits for a later sleeper, and takes him to bed" with scenarios {
  with_server(() => {
    clock_in(["ann", "bob"])
    _ = send("ann", "crane c\n")
    expect send("ann", "to q3, wait rider, lower 2\n") == "* ann: {ottos_ride}"
    expect not send("ann", "look\n").contains("Otto")

    wait_ticks(60)
    expect seconds_to_dawn("ann") == 300
    expect send("ann", "look\n")
      .contains("\n  will be at q3 level 3 east-west in 72s\n  orders: wait rider, lower 2\n")

    wait_ticks(69)
    expect seconds_to_dawn("ann") == 231
    expect send("ann", "look\n").contains("\n  orders: lower\n")

    // Neither the wait nor its end has restarted ann's 120 seconds.
    expect send("bob", "crane c\n").ends_with("* bob takes crane C.\n")

    wait_ticks(14)
    expect not receive("ann").contains("Otto curls up")
    wait_ticks(1)
    expect receive("ann") == "* Otto curls up in the bed at l3. Zzz.\n"
  })
}

test "two cranes that wait for a third start in their own turns, with no warning" with scenarios {
  with_server(() => {
    fill_cabs([("b", "raise")])
    for name in ["a", "c"] { _ = send(name, "wait crane b, raise\n") }
    expect receive("b") == """
      * a: crane A will be at f5 level 6 east-west in 6s.
      * c: crane C will be at r9 level 6 east-west in 5s.

      """
  })
}

test "a two-crane lift can be set up before the clock starts" with scenarios {
  with_server(() => {
    clock_in(["ann"])
    _ = send("ann", "try c to q11, level 2\n")
    expect send("ann", "go\n")
      .starts_with("* ann: crane C will be at q11 level 2 east-west in 12s.\n")
    _ = send("ann", "try b wait crane c, to n11, level 2\n")
    expect send("ann", "go\n")
      .starts_with("* ann: crane B will be at n11 level 2 east-west in 30s.\n")

    _ = send("ann", "crane a\n")
    wait_ticks(212)
    expect not receive("ann").contains("Nell curls up")
    wait_ticks(1)
    expect receive("ann").contains("* Nell curls up in the bed at j7. Zzz.\n")
    expect seconds_to_dawn("ann") == 360 - 213
  })
}

test "a bad cue or trial is refused, and changes nothing" with scenarios {
  cues: List<Text> = ["wait rider 2", "wait crane", "wait crane d"]
  with_server(() => {
    fill_cabs([("a", "wait 5")])
    board = send("a", "look\n")
    for line in cues + ["try", "try a", "try to g3", "try a quit", "try a to w1"] {
      expect send("a", "{line}\n").lines() is [refusal] and refusal.starts_with("? ")
    }

    expect receive("b") == ""
    expect send("a", "look\n") == board
  })
}

test "a line that would close a circle is refused whole" with scenarios {
  with_server(() => {
    fill_cabs([("c", "wait 5"), ("b", "wait crane c"), ("a", "raise, wait crane b")])
    board = send("c", "look\n")
    expect board.contains("in 5s\n  orders: wait 5\nMo,")
    expect send("c", "raise, wait crane a\n") == circle
    expect send("c", "stop, wait crane c\n") == circle
    expect send("c", "try c raise, wait crane a\n") == circle
    expect send("a", "try c stop, wait crane c\n") == circle
    expect send("b", "stop, wait crane a\n") == circle
    expect send("c", "look\n") == board

    _ = send("b", "stop\n")
    expect send("c", "raise, wait crane a\n").contains("* c: crane C will be at r9 level 6")
  })
}

test "of three operators who make a circle at once, one is refused" with scenarios {
  with_server(() => {
    fill_cabs([])
    waits: List<(Text, Text)> = [("a", "b"), ("b", "c"), ("c", "a")]
    replies = simulate(only: [], () => {
      tasks.map(waits, ((name, other)) => send(name, "wait crane {other}\n"))
    })

    expect replies.count(reply => reply.contains(circle)) == 1
  })
}

test "of three players whose goes make a circle at once, one is refused" with scenarios {
  with_server(() => {
    names: List<Text> = ["a", "b", "c"]
    clock_in(names)
    for i, name in names {
      _ = send(name, "try {name} wait crane {names[(i + 1) % 3]}\n")
    }

    replies = simulate(only: [], () => tasks.map(names, name => send(name, "go\n")))
    expect replies.count(reply => reply.contains(circle)) == 1
  })
}
