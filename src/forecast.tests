import ./helpers { at, load_at }
import ./night { Arrival }

// One sleeper has just come out of the north-west door, and two more are due.
fn early_night() -> Night {
  var tonight = Night([
    Arrival { due: 3, door: :north_west },
    Arrival { due: 60, door: :south_west },
    Arrival { due: 90, door: :north_east },
  ])

  for _ in 0..3 { _ = tonight.tick() }
  tonight
}

test "it follows whoever is out, and the next to come, to the edge" {
  [first, second] = of(early_night()).walks else panic("expected two walks")
  expect first.footsteps.map(step => step.square.name()).join(" ") == "b3 c3 d3 e3"
  expect (first.id, first.fate, first.square, first.ticks) == (0, :fell, at("e3"), 15)
  expect (second.id, second.fate, second.square, second.ticks) == (1, :fell, at("d9"), 72)
}

test "it counts on the orders that the cranes have" {
  var tonight = early_night()
  tonight.add_orders(:a, [:hook_to(at("g3")), :hoist_to(3)])
  forecast = of(tonight)
  expect (forecast.walks[0].fate, forecast.walks[0].ticks) == (:in_bed, 33)
  expect forecast.lifts.keys() == [:a]
  expect forecast.lifts.get(:a)
    == Lift { ticks: 9, report: :finished, load: load_at("g3", 3, :east) }
}

test "a girder that comes on the tick of the footstep is in time, and one tick later isn't" {
  var tonight = early_night()
  (delay, fate) = each((6, Fate.in_bed), (7, Fate.fell))
  tonight.add_orders(:a, [:wait(delay), :hoist_to(3), :hook_to(at("g3"))])
  expect of(tonight).walks[0].fate == fate
}
