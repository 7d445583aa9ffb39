// The plan of the building. Each door sets a different problem, and there are too few cranes to
// leave a girder at every gap.
import ./crane { Crane }
import ./girder { Girder }
import ./site { Fixture, FixtureKind, Footing, Site }
import ./space { Heading, Level, Square }

// A crane's position in this table is also its load's index in the site.
pub table Cab | letter: Str | mast: Str | hook: Str {
  a           | "A"         | "f7"      | "f5"
  b           | "B"         | "l7"      | "l5"
  c           | "C"         | "r7"      | "r9"
}

// A door opens onto the back end of a girder, which leads away from it. They're listed clockwise,
// and each needs something else:
// - north_west: a bridge.
// - north_east: a lift, since the far side is two levels down.
// - south_east: two girders end to end, or one that ferries its rider.
// - south_west: a turntable, since the bed is off to one side.
pub table Door | title: Str   | square: Str | level: Level | heading: Heading {
  north_west   | "north-west" | "a3"        | 3            | :east
  north_east   | "north-east" | "w3"        | 5            | :west
  south_east   | "south-east" | "w11"       | 2            | :west
  south_west   | "south-west" | "d13"       | 4            | :north
}

const door_arm = 2

// The doors' girders come right after the loads.
pub fn Door.footing(self) -> Footing {
  Footing { girder: Cab.all.size + Int(self), offset: -door_arm }
}

pub fn new_cranes() -> List<Crane> { Cab.all.map(cab => Crane(at(cab.mast), Int(cab))) }

pub fn new_site() -> Site {
  loads =
    Cab.all.map(cab => Girder { middle: at(cab.hook), level: 5, facing: :east, is_load: true })
  walkways = Door.all.map(door => Girder {
    middle: at(door.square).moved(door.heading, door_arm),
    level: door.level,
    facing: door.heading,
    arm: door_arm,
  })

  frame: List<Girder> = [
    bolted("j3", 3, :east),
    bolted("n3", 3, :east),
    bolted("k11", 2, :east),
    bolted("j9", 2, :north),
    bolted("o7", 3, :north),
  ]

  masts = Cab.all.map(cab => fixture(:mast, cab.mast))
  furniture: List<Fixture> = [
    fixture(:bed(3), "l3"),
    fixture(:bed(2), "j7"),
    fixture(:bed(4), "b7"),
    fixture(:column, "i11"),
    fixture(:column, "d4"),
    fixture(:column, "v7"),
  ]

  Site(loads + walkways + frame, masts + furniture)
}

fn bolted(middle: Str, level: Level, facing: Heading) -> Girder {
  Girder { middle: at(middle), level, facing }
}

fn fixture(kind: FixtureKind, square: Str) -> Fixture { Fixture { kind, square: at(square) } }

fn at(name: Str) -> Square {
  Square.from_name(name) else panic("the plan names a bad square")
}
