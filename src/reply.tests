import ./helpers { parse_orders }

// Gives each crane its line in turn, and returns the warnings that the last one causes.
fn warnings_after(lines: [(Cab, Str)]) -> List<Text> {
  var tonight = Night(night.schedule(1, 48)), news: Text = ""
  for (cab, line) in lines {
    before = tonight
    tonight.add_orders(cab, parse_orders(line))
    news = of(before, tonight, cab).news
  }

  news.lines()[1..].map(line => Text(line))
}

test "warnings go from A to C" {
  expect warnings_after([(:c, "wait crane b"), (:a, "wait crane b"), (:b, "wait 5")]) == [
    "! That changes crane A: it will be at f5 level 5 east-west in 6s.",
    "! That changes crane C: it will be at r9 level 5 east-west in 5s.",
  ]
}

test "there's a warning if just the time of a bang changes" {
  expect warnings_after([(:c, "wait crane b, drop, wait rider"), (:b, "wait 5")]) is [warning]
    and warning.ends_with("at r9 level 1 east-west when the night ends, with a BANG in 5s.")
}

test "there's a warning if just the place of an endless wait changes" {
  expect warnings_after([(:a, "wait 30, drop, wait rider"), (:b, "level 2, to h5")]) is [warning]
    and warning.starts_with("! That changes crane A: it will still be waiting at f5 level 3 ")
}

test "there's no warning for a crane that's idle, or that will end just as it would have" {
  expect warnings_after([(:a, "to g3, level 3"), (:b, "raise")]).is_empty()
}
