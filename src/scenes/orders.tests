// How a crane carries out its orders, and what the reply foretells.
import tasks
import server/scenarios
import ../main { clock_in, mo_falls, receive, seconds_to_dawn, send, wait_ticks, with_server }

test "a stop halts a crane where it is" with scenarios {
  with_server(() => {
    clock_in(["ann"])
    _ = send("ann", "crane a\nlower 4\n")
    wait_ticks(4)
    expect send("ann", "stop\n").starts_with("* ann: crane A is still, at f5 level 4 east-west.\n")
    wait_ticks(8)
    expect send("ann", "look\n").contains("Crane A (ann): f5 level 4 east-west\n")
  })
}

test "two cranes that are sent to one square at once never both get there" with scenarios {
  with_server(() => {
    names: List<Text> = ["a", "b"]
    clock_in(names)
    _ = simulate(only: [], () => tasks.map(names, name => send(name, "crane {name}\nto i5\n")))
    wait_ticks(5)
    heard = receive("a")
    expect heard.contains("Crane A stops short of B's girder, at h5 level 5 east-west.")
    expect heard.contains("Crane B stops short of A's girder, at k5 level 5 east-west.")
  })
}

test "a reply names the bolted girder or the bed that will stop a crane" with scenarios {
  (line, ending) = each(
    ("level 3, to m3", "a bolted girder, at m4 level 3 east-west in 9s"),
    ("level 2, to j7", "the bed at j7, at j6 level 2 east-west in 13s"),
  )
  with_server(() => {
    clock_in(["ann"])
    expect send("ann", "try b {line}\n")
      == "If so, crane B will STOP short of {ending}.\n{mo_falls}\n"
  })
}

test "a reply warns of a bang along the way" with scenarios {
  with_server(() => {
    clock_in(["ann"])
    _ = send("ann", "crane a\n")
    expect send("ann", "drop, level 3\n")
      == "* ann: crane A will be at f5 level 3 east-west in 7s, with a BANG in 1s.\n{mo_falls}\n"
  })
}

test "a to gets past a corner at the map's edge, if the load fits" with scenarios {
  (line, ending) = each(
    ("c to v12", "C will be at v12 level 5 east-west in 5s"),
    ("a to b12", "A will be at b12 level 5 east-west in 9s"),
    ("c level 7, to v2", "C will be at v2 level 7 east-west in 15s"),
    ("a to a12", "A will STOP short of its limit, at b11 level 5 east-west in 9s"),
    ("a to b11, extend", "A will STOP short of its limit, at b11 level 5 east-west in 9s"),
    ("b to n11", "B will be at n11 level 5 east-west in 9s"),
    ("a to b12, to b2", "A will STOP short of its limit, at b12 level 5 east-west in 10s"),
  )
  with_server(() => {
    clock_in(["ann"])
    expect send("ann", "try {line}\n") == "If so, crane {ending}.\n{mo_falls}\n"
  })
}

test "a level or a to that a drop has met takes no time" with scenarios {
  with_server(() => {
    clock_in(["ann"])
    landed = send("ann", "try a to g3, drop\n")
    expect landed.starts_with("If so, crane A will land hard at g3 level 3 east-west in 4s.\n")
    expect send("ann", "try a to g3, drop, level 3\n") == landed
    expect send("ann", "try a to g3, drop, to g3, level 3\n") == landed
    expect send("ann", "try a to g3, drop, level 3, raise\n")
      .starts_with("If so, crane A will be at g3 level 4 east-west in 7s, with a BANG in 4s.\n")
  })
}

test "a crane that waits for a drop and a met level is in time for Mo" with scenarios {
  with_server(() => {
    clock_in(["ann"])
    expect send("ann", "try a wait 27, drop, level 1\ngo\n")
      .contains("* ann: crane A will land hard at f5 level 1 east-west in 28s.\n")
    expect send("ann", "try b to g3, level 4, wait crane a, lower\ngo\n")
      .contains("* ann: crane B will be at g3 level 3 east-west in 30s.\n")

    _ = send("ann", "crane c\n")
    wait_ticks(47)
    expect not receive("ann").contains("Mo curls up")
    wait_ticks(1)
    expect receive("ann") == "* Mo curls up in the bed at l3. Zzz.\n"
    expect seconds_to_dawn("ann") == 360 - 48
  })
}

test "a met level takes a second only if the crane is given nothing else" with scenarios {
  (line, ending) = each(
    ("a level 5", "A will be at f5 level 5 east-west in 1s"),
    ("a stop, level 5", "A will be at f5 level 5 east-west in 1s"),
    ("a level 5, raise", "A will be at f5 level 6 east-west in 3s"),
  )
  with_server(() => {
    clock_in(["ann"])
    expect send("ann", "try {line}\n") == "If so, crane {ending}.\n{mo_falls}\n"
  })
}

test "a lone met level holds back an earlier letter that waits for it" with scenarios {
  with_server(() => {
    clock_in(["ann"])
    _ = send("ann", "try b level 5\ngo\n")
    expect send("ann", "try a wait crane b, raise\n")
      == "If so, crane A will be at f5 level 6 east-west in 4s.\n{mo_falls}\n"
    expect send("ann", "try c wait crane b, raise\n")
      == "If so, crane C will be at r9 level 6 east-west in 3s.\n{mo_falls}\n"
  })
}
