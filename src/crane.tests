import ./helpers { at, girder_at, load_at, squares_in_reach }
import ./space { Heading }

// The mast is at f7, and the load starts at f4 on level 5. Returns the crane's first report, the
// ticks until then, and where the load is.
fn carry_out(orders: [Order], others: [Girder] = []) -> (Report, Int, Girder) {
  var girders: List<Girder> = [load_at("f4", 5, :east)]
  girders.extend(others)
  var site = Site(girders, []), crane = Crane(at("f7"), 0)
  crane.add_orders(orders)
  for ticks in 1..1000 {
    report = crane.work(edit site, [false, true, true]) else continue
    expect crane.orders.is_empty()
    return (report, ticks, site.girders[0])
  }

  panic("the crane never reported")
}

test "a square or a turn takes a tick, and a level takes three" {
  expect carry_out([:repeat(:swing_right, 4)]) == (:finished, 4, load_at("i5", 5, :east))
  expect carry_out([:repeat(:swing_left, 1), :repeat(:extend, 2)])
    == (:finished, 3, load_at("e2", 5, :east))
  expect carry_out([:wait(5), :repeat(:turn_left, 1)]) == (:finished, 6, load_at("f4", 5, :north))
  expect carry_out([:repeat(:lower, 2), :repeat(:raise, 1)])
    == (:finished, 9, load_at("f4", 4, :east))
}

test "a crane finds its own way to a square and a level" {
  expect carry_out([:hook_to(at("g3")), :hoist_to(3)]) == (:finished, 8, load_at("g3", 3, :east))
  expect carry_out([:hook_to(at("f4")), :hoist_to(5)]) == (:finished, 1, load_at("f4", 5, :east))
}

test "a to leaves a corner diagonally, unless that's off the map" {
  (to_b11, to_b12) = (Order.hook_to(at("b11")), Order.hook_to(at("b12")))
  expect carry_out([to_b11]).1 == 10
  expect carry_out([to_b11, to_b12]) == (:finished, 11, load_at("b12", 5, :east))
  expect carry_out([to_b11, to_b12], [girder_at("d12", 5, :east)])
    == (:stopped(:girder(1)), 11, load_at("b11", 5, :east))

  // This load fits at a12, so it goes by way of that.
  expect carry_out([to_b11, :repeat(:turn_left, 1), to_b12])
    == (:finished, 13, load_at("b12", 5, :north))
}

test "on an empty site, a to arrives wherever the load fits, unless a swing is off the map" {
  (mast, facing) = (at(each(Cab.all).mast), each(Heading.east, Heading.north))
  places = squares_in_reach(mast)
    .map(middle => Girder { middle, level: 5, facing, is_load: true })
    .filter(load => load.zone().is_on_site())
  for start in places {
    for goal in places {
      var site = Site([start], []), crane = Crane(mast, 0), report: Report? = none
      crane.add_orders([:hook_to(goal.middle)])
      while report is none { report = crane.work(edit site, [false, true, true]) }
      if report == :finished {
        expect site.girders[0] == goal
        continue
      }

      // It's on the goal's ring, and the edge is in the way of a swing.
      hook = site.girders[0].middle
      expect report == :stopped(:limit) and mast.distance_to(hook) == mast.distance_to(goal.middle)
      expect [jib.swung_left(mast, hook), jib.swung_right(mast, hook)].any(
        next => not places.any(place => place.middle == next)
      )
    }
  }
}

test "a crane that's stopped forgets its other orders" {
  expect carry_out([:repeat(:swing_right, 3), :repeat(:raise, 1)], [girder_at("j4", 5, :east)])
    == (:stopped(:girder(1)), 2, load_at("g4", 5, :east))
}

test "a crane stops at the ends of its jib and its cable" {
  expect carry_out([:repeat(:extend, 9)]) == (:stopped(:limit), 3, load_at("f2", 5, :east))
  expect carry_out([:repeat(:retract, 9)]) == (:stopped(:limit), 2, load_at("f5", 5, :east))
  expect carry_out([:repeat(:raise, 9)]) == (:stopped(:limit), 9, load_at("f4", 7, :east))
}

test "a bad order is refused along with the ones beside it" {
  var crane = Crane(at("f7"), 0)
  expect crane.add_orders([:wait(1), :hook_to(at("l7"))]) fails :out_of_reach(_)
  expect crane.add_orders([:hook_to(at("f7"))]) fails :out_of_reach(_)
  expect crane.orders.is_empty()
  crane.add_orders(List.filled(32, Order.wait(1)))
  expect crane.add_orders([:wait(1)]) fails :too_many
}

test "a drop takes one tick, and lands where it docks or on what's beneath" {
  (others, level, range) = each(
    ([girder_at("i4", 3, :east)], 3, 6),
    ([girder_at("f4", 3, :north)], 4, 4),
    ([girder_at("j4", 3, :east)], 1, 10),
  )
  expect carry_out([:drop], others)
    == (:landed_hard(Noise { square: at("f4"), range }), 1, load_at("f4", level, :east))
}

test "a load that can't fall makes no noise" {
  expect carry_out([:drop], [girder_at("f4", 4, :north)]).0 == :stopped(:girder(1))
}

test "a cue that's met takes no time, but is looked at only as a turn starts" {
  (clear, raise) = (Order.wait_for(:clear), Order.repeat(:raise, 1))
  expect carry_out([clear, raise]).1 == 3
  expect carry_out([:hoist_to(5), clear, :hook_to(at("f4")), clear, raise]).1 == 3
  expect carry_out([raise, clear, raise]).1 == 6
  expect carry_out([raise, clear]).1 == 4
}

test "a cue counts toward the 32 orders, and is forgotten with the rest" {
  expect carry_out([:repeat(:extend, 9), :wait_for(:rider)]).0 == :stopped(:limit)

  var crane = Crane(at("f7"), 0)
  crane.add_orders(List.filled(32, Order.wait_for(:rider)))
  expect crane.add_orders([:wait_for(:clear)]) fails :too_many
}
