// The pause after each line, and what it does and doesn't hold back.
import server/scenarios { checkpoint, close, wait, write_bytes, write_bytes_until }
import ../main { clock_in, real_clock, receive, send, with_server }

type LineSize = Int where 0 <= it <= 400

type Ending = quits | hangs_up | overruns

// The sizes of a visitor's lines: refused names, an accepted one, and others after it.
data Visit { refused: List<LineSize>, name: LineSize, others: List<LineSize> }
  where refused.size <= 3 and others.size <= 5

fn Visit.lines(self) -> List<Text> {
  names: List<Text> = ["a b", "ann"]
  others: List<Text> = ["say hi", "nonsense", "crane b", "raise", "try a drop"]
  List.filled_by(@refused.size, i => names[i % 2].pad_end(@refused[i]))
    + ["bob".pad_end(@name)]
    + List.filled_by(@others.size, i => others[i].pad_end(@others[i]))
}

// The milliseconds that each further copy of a line takes to be answered, to the nearest one.
// Timing one copy too leaves out the time that a scene spends listening for more. That varies by
// several milliseconds, so `count` has to be large.
fn ms_per_line(connection: Str, line: Str, answer: Str, count: Size) -> Int {
  times = [1, count].map(copies => {
    wait(1s)
    since = checkpoint()
    _ = write_bytes_until(connection, "{line}\n".repeat(copies), 1m, reply => {
      reply.bytes().utf8_lossy().count(answer) == copies
    })

    checkpoint().at - since.at
  })

  (times[1] - times[0] + (count - 1) / 2) / (count - 1)
}

test "every line takes 20 ms and 1 ms a byte, whoever sends it" (size: LineSize) with scenarios {
  (before, start, answer) = each(
    ("", "a b", "? A name is"),
    ("", "ann", "? That name is taken."),
    ("bob\n", "say hi", "<bob> hi"),
    ("bob\n", "nonsense", "? I don't understand"),
    ("bob\n", "raise", "? Take a crane first"),
    ("bob\n", "help", "Orders queue up."),
  )

  line = start.pad_end(size)
  with_server(() => {
    clock_in(["ann"])
    _ = send("other", before)
    expect ms_per_line("other", line, answer, 41) == 20 + line.size
  })
}

test "a flood of lines is passed on at about 1 KB a second, and none is lost" with scenarios {
  with_server(() => {
    clock_in(["ann", "bob"])
    _ = send("ann", "say {"z".repeat(376)}\n".repeat(20))
    wait(2s)
    expect receive("bob").count("<ann>") == 6
    wait(6s)
    expect receive("bob").count("<ann>") == 14
  })
}

test "a flood of tries at a taken name is answered at the same pace" with scenarios {
  with_server(() => {
    clock_in(["ann"])
    _ = receive("other")
    expect ms_per_line("other", "ann", "That name is taken.", 200) == 23
  })
}

test "news doesn't let a player's lines through any faster" with scenarios {
  with_server(() => {
    clock_in(["ann", "bob"])
    _ = write_bytes("ann", "say {"z".repeat(376)}\n".repeat(20), 0s)
    heard = write_bytes("bob", "say news\n".repeat(50), 2s).bytes().utf8_lossy()
    expect (heard.count("<bob>"), heard.count("<ann>")) == (50, 4)  // in about 1.5s
  })
}

test "a visit lasts for all its lines' pauses, however it ends" (visit: Visit, last: LineSize)
    with scenarios {
  ending = each(Ending.all)
  lines = visit.lines() + [
    match ending {
      :quits => "quit".pad_end(last)
      :hangs_up => "say bye".pad_end(last)
      :overruns => "z".repeat(401)
    },
  ]

  with_server(real_clock, () => {
    clock_in(["ann"])
    since = checkpoint()
    _ = write_bytes_until("bob", "{lines.join("\n")}\n", 1m, reply => {
      if ending is :hangs_up { reply.bytes().contains("<bob> bye") } else { reply.is_closed() }
    })

    if ending is :hangs_up {
      close("bob")
      _ = write_bytes_until("ann", "", 1m, reply => reply.bytes().contains("* bob clocks out."))
    }

    // The scene adds up to 300 ms, as it connects and listens for more.
    pauses = lines.sum(line => 20 + min(line.size, 400))
    expect pauses <= checkpoint().at - since.at <= pauses + 300
  })
}

test "a refused name's pause is waited out, even if the minute for a name ends in it"
    with scenarios {
  with_server(() => {
    connected = checkpoint()
    _ = receive("slow")
    wait(1ms * (59_900 - (checkpoint().at - connected.at)))

    since = checkpoint()
    reply = write_bytes_until("slow", "{"a b".pad_end(400)}\nann\n", 1m, reply => reply.is_closed())
    expect reply.bytes() == "? A name is 1 to 16 letters or digits.\nWhat's your name?\n"
    expect 420 <= checkpoint().at - since.at <= 520  // The scene listens for up to 100 ms more.
  })
}

test "an accepted name is welcomed at once, and holds back the next line" with scenarios {
  with_server(() => {
    welcome = send("ann", "{"ann".pad_end(400)}\nsay hi\n")
    expect welcome.contains("Dawn in 360s.") and welcome.ends_with("* ann clocks in.\n")

    // Each of these listens for 100 ms more than it's asked to.
    expect write_bytes("ann", "", 190ms).bytes() == ""
    expect receive("ann") == "<ann> hi\n"
  })
}

test "a name is held through its pause, even if news finds that its player has hung up"
    with scenarios {
  with_server(() => {
    clock_in(["ann"])
    _ = send("bob", "{"bob".pad_end(400)}\n")
    close("bob")
    expect send("ann", "say one\nsay two\n") == "* bob clocks in.\n<ann> one\n<ann> two\n"
    wait(400ms)
    expect receive("ann") == "* bob clocks out.\n"
  })
}

test "a quit's pause holds back nothing but the close" with scenarios {
  with_server(() => {
    clock_in(["ann", "bob"])
    reply = write_bytes("bob", "{"quit".pad_end(400)}\n", 200ms)
    expect reply.bytes() == "Good night.\n" and not reply.is_closed()
    expect receive("ann") == "* bob clocks out.\n"
  })
}

// News that waited for a player who is reading would count toward their being too far behind.
test "whatever a player last typed, news reaches them at once" (size: LineSize) with scenarios {
  start = each("say hi", "look", "wait", "nonsense")
  with_server(real_clock, () => {
    clock_in(["ann", "bob"])
    _ = send("ann", "crane a\n{start.pad_end(size)}\n")
    _ = send("bob", "say news\n")
    expect write_bytes("ann", "", 0s).bytes() == "<bob> news\n"
  })
}
