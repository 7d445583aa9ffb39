import ./helpers { at, girder_at, load_at }

fn Site.place(edit self, girder: Size, offset: Offset, heading: Heading) {
  expect @admit(Sleeper { id: @sleepers.size, footing: Footing { girder, offset }, heading })
}

// A sleeper stands at f5 on level 3, on the east end of a girder, and takes a step.
fn step_toward(
  heading: Heading,
  take others: List<Girder>,
  take fixtures: List<Fixture> = [],
) -> Step {
  others.insert(0, girder_at("e5", 3, :east))
  var site = Site(others, fixtures)
  site.place(0, 1, heading)
  site.walk(0)
}

test "a sleeper walks straight along a girder and off its end" {
  var site = Site([girder_at("e5", 3, :west)], [])
  site.place(0, 1, :east)
  for square in ["e5", "f5"] {
    expect site.walk(0) is :walks(_)
    expect site.square(site.sleepers[0].footing) == at(square)
  }

  expect site.walk(0) == :falls
  expect site.sleepers.is_empty()
}

test "ends meet in a line or at a corner" {
  expect step_toward(:east, [girder_at("h5", 3, :east)])
    == :walks(Footing { girder: 1, offset: -1 })
  expect step_toward(:east, [girder_at("g6", 3, :north)])
    == :walks(Footing { girder: 1, offset: 1 })
  expect step_toward(:south, [girder_at("f7", 3, :north)])
    == :walks(Footing { girder: 1, offset: 1 })
}

test "ends don't meet in a T, side by side, across a gap or at different heights" {
  expect step_toward(:east, [girder_at("g5", 3, :north)]) == :bumps
  expect step_toward(:south, [girder_at("g6", 3, :east)]) == :bumps
  expect step_toward(:east, [girder_at("i5", 3, :east)]) == :falls
  expect step_toward(:east, [girder_at("h5", 4, :east)]) == :bumps
  expect step_toward(:east, [girder_at("h5", each(1, 2, 5), :east)]) == :falls
}

test "a bed takes a sleeper only from its own level" {
  (level, step) = each((3, Step.goes_to_bed), (4, Step.bumps), (2, Step.falls))
  expect step_toward(:east, [], [Fixture { kind: :bed(level), square: at("g5") }]) == step
}

test "a sleeper turns right at a column, and stays where they are" {
  var site = Site([girder_at("e5", 3, :east)], [Fixture { kind: :column, square: at("g5") }])
  site.place(0, 1, :east)
  expect site.walk(0) == :bumps
  expect site.sleepers[0].heading == :south
  expect site.square(site.sleepers[0].footing) == at("f5")
}

test "sleepers bump into each other, and can't share a doorway" {
  var site = Site([girder_at("e5", 3, :east)], [])
  site.place(0, 0, :east)
  site.place(0, 1, :west)
  expect site.walk(0) == :bumps
  expect site.walk(1) == :bumps
  expect not site.admit(Sleeper {
    id: 2,
    footing: Footing { girder: 0, offset: 0 },
    heading: :east,
  })
}

test "a rider slides, rises and turns with their girder" {
  var site = Site([load_at("e5", 3, :east)], [])
  site.place(0, 1, :east)
  for motion in [Motion.slide_to(at("e6")), Motion.up, Motion.turn_left] {
    expect site.move_load(0, motion) is none
  }

  rider = site.sleepers[0]
  expect (site.square(rider.footing), site.level(rider.footing)) == (at("e5"), 4)
  expect rider.heading == :north
}

test "a load stops short of steel, and of the site's limits" {
  var site = Site([load_at("b5", 1, :east), girder_at("e5", 1, :east)], [])
  before = site
  expect site.move_load(0, :slide_to(at("c5"))) == :girder(1)
  expect site.move_load(0, :slide_to(at("a5"))) == :limit
  expect site.move_load(0, :down) == :limit
  expect site == before
}

test "no end of a load goes over any edge of the map" {
  (hook, facing) =
    each(("e1", Heading.east), ("e13", Heading.east), ("a5", Heading.north), ("w5", Heading.north))
  var site = Site([load_at(hook, 3, facing)], [])
  expect site.move_load(0, :up) is none
  expect site.move_load(0, :turn_left) == :limit
}

test "a turn needs room for its corners" {
  column = Fixture { kind: :column, square: at("f6") }
  var site = Site([load_at("e5", 3, :east)], [column])
  expect site.move_load(0, :turn_right) == :fixture(column)
}

test "a load neither lands on a sleeper nor knocks one off" {
  var site = Site([load_at("e5", 5, :east), load_at("e6", 4, :east), girder_at("e5", 3, :east)], [])
  site.place(2, 1, :east)
  expect site.move_load(0, :down) == :sleeper(0)
  expect site.move_load(1, :slide_to(at("e5"))) == :sleeper(0)
}

test "a load fits under steel that its rider or its cable doesn't" {
  var site = Site([load_at("e5", 2, :east), girder_at("g6", 3, :east)], [])
  expect site.move_load(0, :slide_to(at("e6"))) is none
  expect site.move_load(0, :slide_to(at("f6"))) == :girder(1)
  expect site.move_load(0, :slide_to(at("e5"))) is none
  site.place(0, 1, :east)
  expect site.move_load(0, :slide_to(at("e6"))) == :girder(1)
}

test "a load doesn't cut a lower one's cable" {
  var site = Site([load_at("e5", 6, :east), load_at("g5", 1, :east)], [])
  expect site.move_load(0, :slide_to(at("f5"))) == :cable(1)
}

test "a second noise wakes a sleeper, unless they've had time to settle" {
  var site = Site([girder_at("e5", 3, :east)], [])
  site.place(0, 0, :east)
  expect site.disturb(0, Noise { square: at("j5"), range: 4 }, 0) is none

  near = Noise { square: at("i1"), range: 4 }
  expect site.disturb(0, near, 0) == :stirs
  expect site.disturb(0, near, 30) == :stirs
  expect site.disturb(0, near, 59) == :wakes
  expect site.sleepers.is_empty()
}

test "a plan is refused if steel or a cable is inside something" {
  column = Fixture { kind: :column, square: at("f5") }
  bed = Fixture { kind: :bed(6), square: at("e5") }
  expect not is_sound([girder_at("e5", 3, :east), girder_at("f6", 3, :north)], [])
  expect not is_sound([load_at("e5", 3, :east), girder_at("e6", 7, :north)], [])
  expect not is_sound([girder_at("e6", 7, :north), load_at("e5", 3, :east)], [])
  expect not is_sound([girder_at("e5", 3, :east)], [column])
  expect not is_sound([load_at("e5", 3, :east)], [bed])
}
