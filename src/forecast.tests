import random
import ./helpers { at, load_at, random_orders }
import ./map
import ./night { Arrival, Event, Gap }
import ./words

// One sleeper has just come out of the north-west door, and two more are due.
fn early_night() -> Night {
  var tonight = Night([
    Arrival { due: 3, door: :north_west },
    Arrival { due: 60, door: :south_west },
    Arrival { due: 90, door: :north_east },
  ])

  for _ in 0..3 { _ = tonight.tick() }
  tonight
}

test "it follows whoever is out, and the next to come, to the edge" {
  [first, second] = of(early_night()).walks else panic("expected two walks")
  expect first.footsteps.map(step => step.square.name()).join(" ") == "b3 c3 d3 e3"
  expect (first.id, first.fate, first.square, first.ticks) == (0, :fell, at("e3"), 15)
  expect (second.id, second.fate, second.square, second.ticks) == (1, :fell, at("d9"), 72)
}

test "it counts on the orders that the cranes have" {
  var tonight = early_night()
  tonight.add_orders(:a, [:hook_to(at("g3")), :hoist_to(3)])
  forecast = of(tonight)
  expect (forecast.walks[0].fate, forecast.walks[0].ticks) == (:in_bed, 33)
  expect forecast.lifts.keys() == [:a]
  expect forecast.lifts.get(:a)
    == Lift { ticks: 9, report: :finished, load: load_at("g3", 3, :east) }
}

test "a girder that comes on the tick of the footstep is in time, and one tick later isn't" {
  var tonight = early_night()
  (delay, fate) = each((6, Fate.in_bed), (7, Fate.fell))
  tonight.add_orders(:a, [:wait(delay), :hoist_to(3), :hook_to(at("g3"))])
  expect of(tonight).walks[0].fate == fate
}

test "the forecast comes true, and everyone who came is counted once" (seed: Int, gap: Gap) {
  var rng = random.new(seed), tonight = Night(night.schedule(seed, gap)), events = List<Event>()
  for _ in 0..rng.below(280) {
    if rng.below(5) == 0 {
      cab = Cab.all[rng.below(3)]
      if tonight.cranes[Int(cab)].orders.is_empty() {
        tonight.add_orders(cab, random_orders(cab, edit rng))
      }
    }

    events.append(tonight.tick())
  }

  forecast = of(tonight)
  expect tonight.site.sleepers.all(sleeper => forecast.walks.any(walk => walk.id == sleeper.id))

  var ticks = 0, trails = Map<Int, List<Square>>()
  while not tonight.is_over() {
    happened = tonight.tick()
    ticks += 1
    for walk in forecast.walks {
      expect happened.has(:leaves(walk.id, walk.fate, walk.square)) == (ticks == walk.ticks)
    }

    for cab, lift in forecast.lifts {
      if ticks >= lift.ticks { expect tonight.site.girders[Int(cab)] == lift.load }
    }

    if tonight.now % 3 == 0 {
      for sleeper in tonight.site.sleepers {
        trails.get_or_insert(sleeper.id, []).push(tonight.site.square(sleeper.footing))
      }
    }

    events.append(happened)
  }

  for walk in forecast.walks {
    expect walk.footsteps.map(step => step.square) == (trails.get(walk.id) else [])
  }

  for id in 0..tonight.arrived {
    expect events.count(event => event is :leaves(who, _, _) and who == id) == 1
  }

  expect tonight.tally.in_bed == events.count(event => event is :leaves(_, :in_bed, _))

  // Whatever happened, it can be put into words and drawn.
  for event in events { expect not words.event(tonight, event).is_empty() }
  expect map.draw(tonight, forecast, none).lines().size == 14
}
