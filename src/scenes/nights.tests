// The clock, the board, and what everyone hears as a night goes by.
import server/scenarios { close }
import ../main { clock_in, receive, seconds_to_dawn, send, wait_ticks, with_server }

test "time passes only while someone is in a cab" with scenarios {
  with_server(() => {
    clock_in(["ann"])
    wait_ticks(60)
    expect send("ann", "\n").contains("Dawn in 360s. 0 in bed, 0 in the net. Time stands still")

    expect send("ann", "crane a\n") == "* ann takes crane A.\n"
    wait_ticks(31)
    expect receive("ann") == """
      * Mo drifts out of the north-west door at a3, on level 3.
      ! Mo, at c3 level 3 going east: FALLS off e3 in 9s
      * Mo strolls off e3 and bounces in the net.

      """

    expect send("ann", "leave\n") == "* ann climbs down from crane A.\n"
    board = send("ann", "look\n")
    expect board.contains("0 in bed, 1 in the net.")
    wait_ticks(60)
    expect send("ann", "look\n") == board
  })
}

test "a newcomer's board shows where the orders given so far will lead" with scenarios {
  with_server(() => {
    clock_in(["ann"])
    _ = send("ann", "crane a\nto g3, drop\nleave\n")
    expect send("bob", "bob\n").ends_with("""
      Crane A (free cab): f5 level 5 east-west
        will land hard at g3 level 3 east-west in 4s
        orders: to g3, drop
      Crane B (free cab): l5 level 5 east-west
      Crane C (free cab): r9 level 5 east-west
      Mo, due at a3 level 3 in 15s: boards A in 30s, reaches the bed at l3 in 48s
      Type help for the rules, or begin with: crane a
      * bob clocks in.

      """)
  })
}

test "a watcher is sent the board at every footstep, until they stop or go" with scenarios {
  with_server(() => {
    clock_in(["ann", "bob"])
    _ = send("bob", "watch\n")
    _ = send("ann", "crane a\n")
    wait_ticks(9)
    expect receive("bob").count("Dawn in") == 3
    expect receive("ann") == ""

    expect send("bob", "watch\n") == "Not watching.\n"
    _ = send("ann", "watch\n")
    _ = send("bob", "crane b\n")
    close("ann")
    wait_ticks(9)
    expect receive("bob").count("Dawn in") == 0
  })
}

test "a player bridges the first gap, and the sleeper gets to bed" with scenarios {
  with_server(() => {
    clock_in(["ann"])
    _ = send("ann", "crane a\n")
    reply = send("ann", "to g3, level 3\n")
    expect reply.starts_with("* ann: crane A will be at g3 level 3 east-west in 9s.\n")
    expect reply.ends_with(": boards A in 30s, reaches the bed at l3 in 48s\n")

    wait_ticks(50)
    expect receive("ann") == """
      * Crane A is still, at g3 level 3 east-west.
      * Mo drifts out of the north-west door at a3, on level 3.
      * Mo steps onto A's girder.
      * Mo curls up in the bed at l3. Zzz.

      """
  })
}

test "a rider is woken by a second bang, as the trial warned" with scenarios {
  with_server(() => {
    clock_in(["ann"])
    _ = send("ann", "try a to g3, level 3\ngo\n")
    expect send("ann", "try a wait rider, raise, drop, raise, drop, raise\n") == """
      If so, crane A will be at g3 level 4 east-west in 41s, with a BANG in 34s.
      ! Mo, due at a3 level 3 in 15s: boards A in 30s, is WOKEN at h3 in 38s

      """
    _ = send("ann", "go\ncrane b\n")
    wait_ticks(41)
    expect receive("ann").ends_with("""
      * Mo steps onto A's girder.
      * CLANG! Crane A lands its girder at g3 level 3 east-west.
      * Mo mumbles and frowns. Another bang would do it.
      * CLANG! Crane A lands its girder at g3 level 3 east-west.
      * Mo WAKES, looks down, and topples into the net.
      * Crane A is still, at g3 level 4 east-west.

      """)
  })
}

test "a rider who's spun all night is still out at dawn, as the trial warned" with scenarios {
  with_server(() => {
    clock_in(["ann"])
    _ = send("ann", "try a to g3, level 3\ngo\n")
    spin = "wait rider, lower, to h3, wait 2" + ", turn right 99".repeat(4)
    expect send("ann", "try a {spin}\n") == """
      If so, crane A will be busy for the rest of the night.
      ! Mo, due at a3 level 3 in 15s: boards A in 30s, is STILL OUT at dawn in 360s

      """
    _ = send("ann", "go\ncrane b\n")
    wait_ticks(359)
    expect seconds_to_dawn("ann") == 1
    wait_ticks(1)
    expect receive("ann").starts_with("""
      * Mo blinks at the sun and flops into the net.
      * Night 1 is over: 0 in bed, 6 in the net.

      """)
  })
}

test "a night ends with its score, and the next starts afresh" with scenarios {
  with_server(() => {
    clock_in(["ann"])
    _ = send("ann", "crane a\nto g3, level 3, wait 45, raise 1\n")
    wait_ticks(275)  // The last sleeper comes at 255s, and falls at 270s.
    expect receive("ann").contains("""
      * Night 1 is over: 1 in bed, 5 in the net.
      * The day shift has parked the cranes. Night 2 brings a sleeper every 48s.
      """)
    expect send("ann", "look\n").contains("0 in bed, 0 in the net.\nCrane A (ann): f5 level 5")
  })
}
