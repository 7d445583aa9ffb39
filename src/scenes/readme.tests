// README.md's examples, as a person would type them while the clock runs at its real speed.
import server/scenarios { wait }
import ../main { clock_in, real_clock, receive, send, with_server }

const readme: [u8] = embed "../../README.md"

fn is_shown(text: Str) -> Bool {
  readme.contains(text.lines().map(line => "    {line}\n").join(""))
}

// Takes a while over the line, and returns it with its answer as README.md would show them.
fn type_slowly(line: Str) -> Text {
  wait(10s)
  "> {line}\n{send("ann", "{line}\n")}"
}

test "the first sleeper gets to bed as README.md shows" with scenarios {
  with_server(real_clock, () => {
    _ = receive("ann")
    map = send("ann", "ann\n").cut_text("Dawn in").0
    expect map.lines().size == 14 and is_shown(map)
    for line in ["try a to g3, level 3", "go"] { expect is_shown(type_slowly(line)) }

    climbing = type_slowly("crane a")
    wait(48s)
    news = receive("ann")
    expect news.contains("Mo curls up") and is_shown(climbing + news)
  })
}

test "the first ride goes as README.md shows" with scenarios {
  with_server(real_clock, () => {
    clock_in(["ann"])
    for line in ["try c to q3, wait rider, lower 2", "go"] { expect is_shown(type_slowly(line)) }
    for line in ["try a to g3, level 3", "go", "crane a"] { _ = type_slowly(line) }

    wait(144s)
    in_bed = "* Otto curls up in the bed at l3. Zzz.\n"
    expect receive("ann").ends_with(in_bed) and is_shown(in_bed)
  })
}
