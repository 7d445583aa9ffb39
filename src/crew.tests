test "a player may fall 256 KB behind, and after that is told goodbye and nothing more" {
  var crew = Crew(), tx = Tx.for_test()
  expect crew.add("ann") and crew.add("bob")
  backlog = "z".repeat(256 << 10)
  crew.tell_everyone(edit tx, backlog)
  expect crew.take_outbox("ann") == Delivery { text: "{backlog}\n", is_last: false }

  for message in ["a", "b"] { crew.tell_everyone(edit tx, message) }
  expect crew.take_outbox("ann") == Delivery { text: "a\nb\n", is_last: false }
  expect crew.take_outbox("bob")
    == Delivery { text: "{backlog}\nYou fell too far behind. Goodbye.\n", is_last: true }
}

test "a message that comes just after a player quits doesn't keep them connected" {
  var crew = Crew(), tx = Tx.for_test()
  expect crew.add("ann")
  crew.say_goodbye(edit tx, "ann")
  crew.tell_everyone(edit tx, "hello")
  expect crew.take_outbox("ann") == Delivery { text: "Good night.\n", is_last: true }
}
