// The ! lines, about other cranes first and then about sleepers.
import server/scenarios
import ../main {
  clock_in, fill_cabs, mo_falls, receive, seconds_to_dawn, send, wait_ticks, with_server,
}

const spoiled_move = """
  crane B will STOP short of C's girder, at n7 level 5 east-west in 5s.
  ! That changes crane C: it will STOP short of B's girder, at p8 level 5 east-west in 4s.

  """

test "everyone is told when a line spoils another crane's move, or mends it" with scenarios {
  with_server(() => {
    fill_cabs([("c", "to q3")])
    expect send("b", "to n11, level 2\n") == "* b: {spoiled_move}{mo_falls}\n"
    expect receive("a") == "* b: {spoiled_move}" and receive("c") == "* b: {spoiled_move}"

    mended = """
      * b: crane B will be at n11 level 2 east-west in 27s.
      ! That changes crane C: it will be at q3 level 5 east-west in 9s.

      """
    expect send("b", "stop, wait crane c, to n11, level 2\n") == "{mended}{mo_falls}\n"
    expect receive("c") == mended
  })
}

test "only the player who tries a line sees its warning" with scenarios {
  with_server(() => {
    fill_cabs([("c", "to q3")])
    expect send("b", "try b to n11, level 2\n") == "If so, {spoiled_move}{mo_falls}\n"
    expect receive("c") == ""
  })
}

test "everyone is told when a go spoils a move that was ordered since the trial" with scenarios {
  with_server(() => {
    clock_in(["ann", "bob"])
    _ = send("ann", "try b to n11, level 2\n")
    _ = send("bob", "crane c\nto q3\n")
    _ = receive("ann")
    expect send("ann", "go\n") == "* ann: {spoiled_move}{mo_falls}\n"
    expect receive("bob") == "* ann: {spoiled_move}"
  })
}

test "everyone is warned when a teammate's orders spoil a later sleeper's ride" with scenarios {
  news = """
    crane B will be at n3 level 4 east-west in 28s.
    ! Otto, due at w3 level 5 in 111s: boards C in 126s, FALLS off p3 in 138s

    """
  with_server(() => {
    fill_cabs([("c", "to q3, wait rider, lower 2")])
    expect send("b", "try b wait 20, to n3, level 4\n") == "If so, {news}{mo_falls}\n"
    expect receive("c") == ""
    expect send("b", "go\n") == "* b: {news}{mo_falls}\n"
    expect receive("c") == "* b: {news}"

    // Otto was already going to fall.
    expect not send("b", "raise\n").contains("!")
    expect receive("c") == "* b: crane B will be at n3 level 5 east-west in 31s.\n"
  })
}

test "everyone is warned when a ride is blocked, or called off" with scenarios {
  blocked = """
    * bob: crane B will be at o7 level 5 east-west in 5s.
    ! That changes crane C: it will STOP short of B's girder, at p8 level 5 east-west in 34s.
    """
  (name, other, line, news) = each(
    ("bob", "ann", "go", blocked),
    ("ann", "bob", "stop", "* ann: crane C is still, at r9 level 5 east-west."),
  )
  otto_falls = "! Otto, due at w3 level 5 in 111s: FALLS off s3 in 126s"
  with_server(() => {
    clock_in(["ann", "bob"])
    _ = send("ann", "crane c\nwait 30, to q3, wait rider, lower 2\n")
    _ = send("bob", "try b to o7\n")
    expect send(name, "{line}\n") == "{news}\n{otto_falls}\n{mo_falls}\n"
    expect receive(other) == "{news}\n{otto_falls}\n"
  })
}

test "a later sleeper is covered only if they were to board a crane with orders" with scenarios {
  with_server(() => {
    clock_in(["ann"])
    _ = send("ann", "try c to q11, level 2\ngo\n")
    _ = send("ann", "try b wait crane c, to n11, level 2\ngo\n")
    still = "If so, crane B is still, at l5 level 5 east-west."
    expect send("ann", "try b stop\n") == "{still}\n{mo_falls}\n"

    _ = send("ann", "try b wait 99, wait 99\ngo\n")
    expect send("ann", "try b stop\n") == """
      {still}
      ! Nell, due at w11 level 2 in 159s: boards C in 174s, FALLS off p11 in 183s
      {mo_falls}

      """
  })
}

test "everyone is warned when a late order makes a sleeper fall within 9 seconds" with scenarios {
  (bridge, late) =
    each(("to g3, level 3", "raise"), ("to g3, level 3, wait rider, raise", "stop, raise"))
  news = """
    * bob: crane A will be at g3 level 4 east-west in 3s.
    ! Mo, at d3 level 3 going east: FALLS off e3 in 9s

    """
  with_server(() => {
    clock_in(["ann", "bob"])
    _ = send("ann", "try a {bridge}\ngo\ncrane b\n")
    wait_ticks(24)
    expect seconds_to_dawn("ann") == 360 - 24
    _ = send("bob", "try a {late}\n")
    expect send("bob", "go\n") == "{news}  Pia, due at d13 level 4 in 39s: FALLS off d9 in 54s\n"
    expect receive("ann") == news
  })
}

test "a fall that was already within 9 seconds gets no second warning" with scenarios {
  with_server(() => {
    clock_in(["ann", "bob"])
    _ = send("ann", "try a to f4, turn left, level 3\ngo\ncrane a\n")
    wait_ticks(23)
    for name in ["ann", "bob"] { _ = receive(name) }
    wait_ticks(1)
    warning = "! Mo, at d3 level 3 going east: boards A in 6s, FALLS off f3 in 9s\n"
    expect receive("ann") == warning and receive("bob") == warning

    news = "* ann: crane A will be at f5 level 3 north-south in 1s.\n"
    expect send("ann", "retract\n") == """
      {news}  Mo, at d3 level 3 going east: FALLS off e3 in 6s
        Pia, due at d13 level 4 in 39s: FALLS off d9 in 54s

      """
    expect receive("bob") == news
  })
}
