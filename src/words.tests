import ./helpers { at, load_at, parse_orders }
import ./space { Square }

test "the busiest night has an initial for each sleeper" {
  expect Set.of(sleeper_names.map(name => name[0])).size == sleeper_names.size
  expect night.schedule(0, 12).size <= sleeper_names.size
}

test "a walk says where a sleeper is, and how it will end" {
  var tonight = Night([night.Arrival { due: 3, door: :north_west }])
  expect walk(tonight, forecast.of(tonight).walks[0])
    == "Mo, due at a3 level 3 in 3s: FALLS off e3 in 18s"

  tonight.add_orders(:a, [:hook_to(at("g3")), :drop])
  for _ in 0..6 { _ = tonight.tick() }
  expect walk(tonight, forecast.of(tonight).walks[0])
    == "Mo, at b3 level 3 going east, restless for 28s: boards A in 12s, reaches the bed at l3 in 30s"
}

fn whereabouts_of(tonight: Night, id: Size) -> Text {
  projected = forecast.of(tonight).walks.first_where(walk => walk.id == id)
    else panic("they aren't in the forecast")
  whereabouts(tonight, projected)
}

test "a sleeper whose doorway will be blocked is due at the one that they'll take" {
  var tonight = Night([night.Arrival { due: 15, door: :north_west }])
  tonight.add_orders(:a, [:repeat(:extend, 2), :repeat(:swing_left, 4), :hoist_to(4)])
  expect whereabouts_of(tonight, 0) == "due at w3 level 5 in 15s"
}

test "a sleeper who's overdue is said to be waiting" {
  var tonight = Night(List.filled(2, night.Arrival { due: 3, door: :north_west }))
  for _ in 0..3 { _ = tonight.tick() }
  expect whereabouts_of(tonight, 1) == "waiting behind the door at w3 level 5"
}

test "a sleeper is called restless until their 30 seconds are up" {
  var tonight = Night([night.Arrival { due: 3, door: :north_west }])
  tonight.add_orders(:a, [:hook_to(at("g3")), :drop])  // It lands at tick 4.
  for _ in 0..33 { _ = tonight.tick() }
  expect whereabouts_of(tonight, 0).ends_with("going east, restless for 1s")
  _ = tonight.tick()
  expect whereabouts_of(tonight, 0).ends_with("going east")
}

test "a stop names what's in the way" {
  (cause, name) = each(
    (Obstacle.cable(1), "B's cable"),
    (Obstacle.girder(2), "C's girder"),
    (Obstacle.girder(3), "a bolted girder"),
    (Obstacle.sleeper(1), "Pia"),
    (Obstacle.fixture(site.Fixture { kind: :column, square: at("d4") }), "the column at d4"),
  )
  expect crane_report(:a, :stopped(cause), load_at("f4", 2, :north))
    == "Crane A stops short of {name}, at f4 level 2 north-south."
}

test "orders are shown in lower case, without a count of 1" {
  expect orders(parse_orders("Swing  LEFT 1,turn right 02,wait 1,level 1,to A1,wait crane B"))
    == "swing left, turn right 2, wait, level 1, to a1, wait crane b"
}

test "any orders that are shown can be typed again" (first: Order, rest: List<Order>) {
  queue = ([first] + rest).map(queued => {
    :hook_to(square) = queued else return queued
    Order.hook_to(Square { x: square.x.floor_mod(23), y: square.y.floor_mod(13) })
  })

  expect parse_orders(orders(queue)) == queue
}

fn intention_after(line: Str) -> Text {
  var tonight = Night(night.schedule(1, 48))
  tonight.add_orders(:a, parse_orders(line))
  intention(forecast.of(tonight).lift(:a))
}

// This night ends after 270 seconds.
test intention_after {
  "raise, wait rider, drop"                => "will still be waiting at f5 level 6 east-west when the night ends"
  "wait 99, wait 99, wait 71, wait clear"  => "will be at f5 level 5 east-west in 270s"
  "wait 99, wait 99, wait 72, wait clear"  => "will still be waiting at f5 level 5 east-west when the night ends"
  "wait 99, wait 99, wait 73, wait clear"  => "will be busy for the rest of the night"
  "drop"                                   => "will land hard at f5 level 1 east-west in 1s"
  "drop, level 3"                          => "will be at f5 level 3 east-west in 7s, with a BANG in 1s"
  "drop, raise, drop"                      => "will land hard at f5 level 1 east-west in 5s, with a BANG in 1s"
  "wait, drop, raise, drop, wait"          => "will be at f5 level 1 east-west in 7s, with a BANG in 2s"
  "drop, drop"                             => "will STOP short of its limit, at f5 level 1 east-west in 2s, with a BANG in 1s"
  "level 1, drop, raise"                   => "will STOP short of its limit, at f5 level 1 east-west in 13s"
  "drop, wait rider"                       => "will still be waiting at f5 level 1 east-west when the night ends, with a BANG in 1s"
  "drop, wait 99, wait 99, wait 99"        => "will be busy for the rest of the night, with a BANG in 1s"
  "wait 99, wait 99, wait 99, drop, raise" => "will be busy for the rest of the night"
}
