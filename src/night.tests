import ./helpers { at, load_at }

// One sleeper comes out of `door` at tick 15. Returns all that happens to them.
fn walk_from(door: Door, plans: [(Cab, List<Order>)]) -> List<Event> {
  var night = Night([Arrival { due: 15, door }]), events = List<Event>()
  for (cab, orders) in plans { night.add_orders(cab, orders) }
  while not night.is_over() { events.append(night.tick()) }
  events.filter(event => event is not :reports(_, _))
}

fn night_with(loads: [Girder], take arrivals: List<Arrival>) -> Night {
  plan = layout.new_site()
  site = Site(loads + plan.girders[loads.size..], plan.fixtures)
  Night { site, cranes: layout.new_cranes(), arrivals }
}

fn fate_from(door: Door, plans: [(Cab, List<Order>)]) -> Fate {
  :leaves(_, fate, _) = walk_from(door, plans).last() else panic("they never left")
  fate
}

test "without help, a sleeper from any door falls" { expect fate_from(each(Door.all), []) == :fell }

test "a bridge gets a sleeper from the north-west to bed" {
  expect walk_from(:north_west, [(:a, [:hook_to(at("g3")), :hoist_to(3)])])
    == [:arrives(0, :north_west), :boards(0, :a), :leaves(0, :in_bed, at("l3"))]
}

test "a lift gets a sleeper from the north-east to bed" {
  expect fate_from(:north_east, [(:b, [:hook_to(at("q3")), :wait(25), :hoist_to(3)])]) == :in_bed
}

test "two girders end to end, or one ferry, get a sleeper from the south-east to bed" {
  near: List<Order> = [:hook_to(at("q11")), :hoist_to(2)]
  expect fate_from(:south_east, [(:c, near), (:b, [:hook_to(at("n11")), :hoist_to(2)])]) == :in_bed
  expect fate_from(:south_east, [(:c, near + [:wait(20), :hook_to(at("n11"))])]) == :in_bed
}

test "a turntable gets a sleeper from the south-west to bed" {
  orders: List<Order> = [
    :hook_to(at("d7")),
    :repeat(:turn_left, 1),
    :hoist_to(4),
    :wait(23),
    :repeat(:turn_left, 1),
  ]
  expect fate_from(:south_west, [(:a, orders)]) == :in_bed
}

test "a lift that waits for its rider starts in the second after they board" {
  var night = Night([Arrival { due: 15, door: :north_east }])
  night.add_orders(:c, [:hook_to(at("q3")), :wait_for(:rider), :repeat(:lower, 2)])
  while not night.tick().has(:boards(0, :c)) { expect night.site.girders[2].level == 5 }
  for level in [5, 5, 4, 4, 4, 3] {
    _ = night.tick()
    expect night.site.girders[2].level == level
  }
}

test "a crane waits until the other has no orders, however they end" {
  (orders, is_called_off) = each(
    ([Order.wait(2), :wait(1)], false),
    ([Order.wait(2), :drop], false),
    ([Order.wait(2), :repeat(:retract, 9)], false),
    ([Order.wait(2), :wait_for(:rider)], true),
  )
  var night = Night(schedule(1, 48))
  night.add_orders(:b, orders)
  for cab in [Cab.a, :c] {
    night.add_orders(cab, [:wait_for(:crane(:b)), :repeat(:turn_left, 1)])
  }

  for _ in 0..2 { expect night.tick() == [] }
  if is_called_off { night.stop(:b) }

  // C's turn comes after B's, and A's before it.
  (third, fourth) = (night.tick(), night.tick())
  expect third.has(:reports(:c, :finished))
  expect (if is_called_off { third } else { fourth }).has(:reports(:a, :finished))
}

test "of all the ways that cranes can wait for each other, just the circles are refused" {
  var accepted = 0
  for waits in 0..1 << 9 {
    var night = Night([])
    {
      for cab in Cab.all {
        others = Cab.all.filter(other => (waits >> (3 * Int(cab) + Int(other))) % 2 == 1)
        night.add_orders(cab, others.map(other => Order.wait_for(:crane(other))))
      }
    } catch :circle {
      continue
    }

    accepted += 1
    for _ in 0..3 { _ = night.tick() }
    expect night.cranes.all(crane => crane.orders.is_empty())
  }

  expect accepted == 25  // the number of acyclic graphs on three nodes
}

test "one hard landing stirs a sleeper, and a second wakes them" {
  once: List<Order> = [:hook_to(at("g3")), :wait(15), :drop]
  expect walk_from(:north_west, [(:a, once)]).has(:stirs(0))
  expect fate_from(:north_west, [(:a, once)]) == :in_bed
  expect fate_from(:north_west, [(:a, once + [:repeat(:raise, 1), :drop])]) == :woken
}

test "a bang reaches everyone in range, and a second one wakes them all" {
  doors = [Door.north_west, :north_east, :south_west, :south_east]
  var night = Night(doors.map(door => Arrival { due: 0, door }))
  for _ in doors { _ = night.tick() }

  // Each load falls four levels, and is heard for 10 squares.
  night.add_orders(:a, [:drop])
  expect night.tick()[1..] == [Event.stirs(2), :stirs(0)]
  night.add_orders(:b, [:drop])
  expect night.tick()[1..]
    == [Event.leaves(2, :woken, at("d13")), :stirs(1), :leaves(0, :woken, at("b3"))]
  expect night.site.sleepers.map(sleeper => (sleeper.id, sleeper.restless_until))
    == [(1, 36), (3, 0)]
}

test "nobody misses a step when the sleeper before them falls or gets to bed" {
  (fate, last_tick) = each((Fate.fell, 18), (Fate.in_bed, 36))
  var night = Night([
    Arrival { due: 3, door: :north_west },
    Arrival { due: last_tick - 6, door: :north_east },
    Arrival { due: last_tick - 3, door: :south_west },
  ])

  if fate is :in_bed { night.add_orders(:a, [:hook_to(at("g3")), :hoist_to(3)]) }
  for _ in 1..last_tick { _ = night.tick() }
  expect night.tick() is [:leaves(0, ending, _)] and ending == fate
  expect night.site.sleepers.map(sleeper => night.site.square(sleeper.footing))
    == [at("u3"), at("d12")]
}

test "the net takes whoever is still out at dawn" {
  var night = Night([Arrival { due: dawn - 3, door: :north_west }]), last = List<Event>()
  while not night.is_over() { last = night.tick() }
  expect last == [:leaves(0, :out_at_dawn, at("b3"))]
  expect night.tally == Tally { in_bed: 0, in_net: 1 }
}

test "a sleeper takes the next clear doorway, clockwise" {
  var night = Night(List.filled(3, Arrival { due: 1, door: :south_west }))
  expect night.tick() == [:arrives(0, :south_west)]
  expect night.tick() == [:arrives(1, :north_west)]
  expect night.tick() == [:arrives(2, :south_west)]
}

// A sleeper fills the level above a doorway, so these loads block all but the south-west one.
test "a sleeper waits if every doorway is blocked" {
  loads = [load_at("b3", 4, :east), load_at("v3", 6, :east), load_at("v11", 3, :east)]
  var night = night_with(loads, List.filled(2, Arrival { due: 1, door: :north_west }))
  expect night.tick() == [:arrives(0, :south_west)]
  expect night.tick() == []
  expect night.tick() == [:arrives(1, :south_west)]
}

// Crane A reaches the western doorways, C the eastern ones, and B none.
test "whichever doorways the cranes block, everyone comes on time" (seed: Int, gap: Gap) {
  west = each(load_at("b3", 4, :east), load_at("d12", 5, :north))
  east = each(load_at("v3", 6, :east), load_at("v11", 3, :east))
  var night = night_with([west, load_at("l5", 5, :east), east], schedule(seed, gap))
  while not night.is_over() {
    _ = night.tick()
    expect night.arrived == night.arrivals.count(arrival => arrival.due <= night.now)
  }

  expect night.tally.in_net == night.arrivals.size
}

test "a load that's left in one doorway doesn't keep the night's sleepers in" {
  var night = Night(schedule(1, 48))
  night.add_orders(:a, [:repeat(:extend, 2), :repeat(:swing_left, 4), :hoist_to(4)])
  while not night.is_over() { _ = night.tick() }
  expect night.site.girders[0] == load_at("b3", 4, :east)
  expect night.tally == Tally { in_bed: 0, in_net: 6 }
}

test "sleepers come all night, and never twice running by one door" (seed: Int, gap: Gap) {
  arrivals = schedule(seed, gap)
  expect arrivals.size == 1 + 285 / gap
  for i in 1..arrivals.size {
    expect arrivals[i].due == arrivals[i - 1].due + gap and arrivals[i].door != arrivals[i - 1].door
  }
}

expect next_gap(48, Tally { in_bed: 4, in_net: 2 }) == 39
expect next_gap(39, Tally { in_bed: 4, in_net: 4 }) == 48
expect next_gap(48, Tally { in_bed: 0, in_net: 6 }) == 48
expect next_gap(12, Tally { in_bed: 24, in_net: 0 }) == 12
