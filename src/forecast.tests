import random
import ./helpers { at, load_at, random_orders }
import ./map
import ./model { Cube, Person }
import ./night { Arrival, Event, Gap }
import ./night_model { ModelNight, Pair, square_of, without_cause }
import ./words

// One sleeper has just come out of the north-west door, and two more are due.
fn early_night() -> Night {
  var tonight = Night([
    Arrival { due: 3, door: :north_west },
    Arrival { due: 60, door: :south_west },
    Arrival { due: 90, door: :north_east },
  ])

  for _ in 0..3 { _ = tonight.tick() }
  tonight
}

test "it follows whoever is out, and the next to come, to the edge" {
  [first, second] = of(early_night()).walks else panic("expected two walks")
  expect first.footsteps.map(step => step.square.name()).join(" ") == "b3 c3 d3 e3"
  expect (first.id, first.fate, first.square, first.ticks) == (0, :fell, at("e3"), 15)
  expect (second.id, second.fate, second.square, second.ticks) == (1, :fell, at("d9"), 72)
}

test "it counts on the orders that the cranes have" {
  var tonight = early_night()
  tonight.add_orders(:a, [:hook_to(at("g3")), :hoist_to(3)])
  forecast = of(tonight)
  expect (forecast.walks[0].fate, forecast.walks[0].ticks) == (:in_bed, 33)
  expect forecast.lifts == [
    Lift { end: :runs_out(9, :finished, load_at("g3", 3, :east)) },
    Lift { end: :idle(load_at("l5", 5, :east)) },
    Lift { end: :idle(load_at("r9", 5, :east)) },
  ]
}

test "a girder that comes on the tick of the footstep is in time, and one tick later isn't" {
  var tonight = early_night()
  (delay, fate) = each((6, Fate.in_bed), (7, Fate.fell))
  tonight.add_orders(:a, [:wait(delay), :hoist_to(3), :hook_to(at("g3"))])
  expect of(tonight).walks[0].fate == fate
}

// Otto, the third sleeper, boards in the 126th second. The hook gets there in the 9th.
test "a later sleeper is listed for just the crane that they board, if it has orders then" {
  (delay, is_listed) = each((18, false), (19, true))
  var tonight = Night(night.schedule(1, 48))
  tonight.add_orders(:c, [:hook_to(at("q3")), :wait(99), :wait(delay)])
  forecast = of(tonight)
  expect forecast.walks_for(:c).any(walk => walk.id == 2) == is_listed
  expect forecast.walks.map(walk => walk.id) == [0]
  expect forecast.walks_for(:b) == forecast.walks
}

test "the forecast comes true, and everyone who came is counted once" (seed: Int, gap: Gap) {
  var rng = random.new(seed), tonight = Night(night.schedule(seed, gap)), events = List<Event>()
  for _ in 0..rng.below(280) {
    if rng.below(5) == 0 {
      cab = Cab.all[rng.below(3)]
      if tonight.is_idle(cab) {
        tonight.add_orders(cab, random_orders(cab, edit rng)) catch :circle {}
      }
    }

    events.append(tonight.tick())
  }

  forecast = of(tonight)
  expect tonight.site.sleepers.all(sleeper => forecast.walks.any(walk => walk.id == sleeper.id))

  var ticks = 0, trails = Map<Int, List<Square>>()
  while not tonight.is_over() {
    happened = tonight.tick()
    ticks += 1
    for walk in forecast.walks {
      expect happened.has(:leaves(walk.id, walk.fate, walk.square)) == (ticks == walk.ticks)
    }

    for cab in Cab.all {
      if forecast.lift(cab).end is :runs_out(end, _, load) and ticks >= end {
        expect tonight.load(cab) == load
      }
    }

    if tonight.now % 3 == 0 {
      for sleeper in tonight.site.sleepers {
        trails.get_or_insert(sleeper.id, []).push(tonight.site.square(sleeper.footing))
      }
    }

    events.append(happened)
  }

  for walk in forecast.walks {
    expect walk.footsteps.map(step => step.square) == (trails.get(walk.id) else [])
  }

  for id in 0..tonight.arrived {
    expect events.count(event => event is :leaves(who, _, _) and who == id) == 1
  }

  expect tonight.tally.in_bed == events.count(event => event is :leaves(_, :in_bed, _))

  // Whatever happened, it can be put into words and drawn.
  for event in events { expect not words.event(tonight, event).is_empty() }
  expect map.draw(tonight, forecast, none).lines().size == 14
}

// What the model has at the end of one second.
data Second {
  now: Int,
  events: List<Event>,
  people: List<Person>,
  loads: List<List<Cube>>,
  idle: List<Cab>,
  at_cue: List<Cab>,
}

fn Second.has_bang_from(self, cab: Cab) -> Bool {
  @events.any(event => event is :reports(who, :landed_hard(_)) and who == cab)
}

fn play_out(take future: ModelNight) -> List<Second> {
  var seconds = List<Second>()
  while not future.is_over() {
    events = future.tick()
    seconds.push(Second {
      now: future.now,
      events,
      people: future.cubes.people,
      loads: future.cubes.beams[..3],
      idle: Cab.all.filter(cab => not future.is_busy(cab)),
      at_cue: Cab.all.filter(cab => future.is_at_cue(cab)),
    })
  }

  seconds
}

// Returns none for a sleeper who isn't out during these seconds.
fn walk_in(seconds: [Second], id: Size) -> Walk? {
  var footsteps = List<Footstep>(), boardings = List<Boarding>(), door: Door? = none
  var busy_rides = List<Cab>()
  for i, second in seconds {
    for event in second.events {
      if event is :arrives(who, used) and who == id { door = used }
      if event is :boards(who, cab) and who == id {
        boardings.push(Boarding { cab, ticks: i + 1 })
        if not second.idle.has(cab) { busy_rides.push_unique(cab) }
      }

      if event is :leaves(who, fate, square) and who == id {
        boarding = boardings.first()
        return Walk { id, door, footsteps, boarding, busy_rides, ticks: i + 1, fate, square }
      }
    }

    if second.now % 3 == 0 and second.people.first_where(one => one.id == id) is some(person) {
      heading = Heading.all.first_where(way => (way.dx, way.dy) == (person.dx, person.dy))
        else panic("they face nowhere")
      footsteps.push(Footstep { square: square_of(person.feet), heading })
    }
  }

  none
}

fn check_lift(lift: Lift, cab: Cab, has_orders: Bool, seconds: [Second]) {
  last = seconds[seconds.size - 1]
  if not has_orders {
    expect lift.end is :idle(load) and model.cubes_of(load) == last.loads[Int(cab)]
  } else if seconds.find_where(one => one.idle.has(cab)) is some(i) {
    :runs_out(ticks, report, load) = lift.end else panic("its last order isn't in the forecast")
    expect (ticks, model.cubes_of(load)) == (i + 1, seconds[i].loads[Int(cab)])
    expect seconds[i].events.has(:reports(cab, without_cause(report)))
  } else if last.at_cue.has(cab) {
    expect lift.end is :left_waiting(load) and model.cubes_of(load) == last.loads[Int(cab)]
  } else {
    expect lift.end == :busy
  }

  bang = seconds.find_where(one => not one.idle.has(cab) and one.has_bang_from(cab))
  expect lift.bang == bang.map(index => index + 1)
}

fn check_forecast(pair: Pair) {
  forecast = of(pair.real)
  seconds = play_out(pair.expected)
  ids = List.filled_by(pair.real.arrived + 1, id => id)
  expect forecast.walks.sorted_by(walk => walk.id) == ids.filter_map(id => walk_in(seconds, id))
  expect forecast.walks.map(walk => walk.ticks).is_sorted()

  later = List.filled_by(pair.real.arrivals.size, id => id).filter(id => not ids.has(id))
  expect forecast.later_walks.sorted_by(walk => walk.id)
    == later.filter_map(id => walk_in(seconds, id))

  for cab in Cab.all {
    check_lift(forecast.lift(cab), cab, pair.expected.is_busy(cab), seconds)

    listed = List.filled_by(pair.real.arrivals.size, id => id).filter(id => {
      ids.has(id) or seconds.any(one => not one.idle.has(cab) and one.events.has(:boards(id, cab)))
    })

    walks = forecast.walks_for(cab)
    expect walks.sorted_by(walk => walk.id) == listed.filter_map(id => walk_in(seconds, id))
    expect walks.map(walk => walk.ticks).is_sorted()
  }
}

test "at any time of night, the forecast is what the model goes on to do" (seed: Int) {
  var pair = Pair(seed)
  while not pair.real.is_over() {
    if pair.real.now % 61 == seed.floor_mod(61) { check_forecast(pair) }
    _ = pair.tick()
  }
}
