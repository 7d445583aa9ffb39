// Compares the site with a plain model, written from the rules. The model knows nothing of zones or
// footings. It lists the cubes that each thing fills, and keeps each sleeper's own coordinates.
import random
import ./girder { Girder, Motion }
import ./site { Fixture, Footing, Site, Sleeper }
import ./space { Heading, Square }

pub data Cube { x: Int, y: Int, z: Int }

pub fn Cube.plus(self, x: Int, y: Int, z: Int) -> Cube { Cube { x: @x + x, y: @y + y, z: @z + z } }

pub fn Cube.up_to_sky(self) -> List<Cube> { List.filled_by(8 - @z, i => @plus(0, 0, i + 1)) }

// `feet` is the cube of steel that they stand on.
pub data Person { id: Int, feet: Cube, dx: Int, dy: Int }

pub data Model {
  beams: List<List<Cube>> = [],  // Each has its cubes in order.
  loads: Int,  // The first this many beams have three cubes, and hang by the middle one.
  columns: List<Cube> = [],
  beds: List<Cube> = [],
  people: List<Person> = [],
}

pub fn Model.is_solid(self, cube: Cube) -> Bool {
  @beams.any(beam => beam.has(cube))
    or @columns.has(cube)
    or @beds.has(cube)
    or @people.any(person => person.feet.plus(0, 0, 1) == cube)
}

fn Model.is_empty(self, cube: Cube) -> Bool {
  not @is_solid(cube) and not @beams[..@loads].any(beam => beam[1].up_to_sky().has(cube))
}

fn is_end(beam: [Cube], cube: Cube) -> Bool { beam.first() == cube or beam.last() == cube }

// Two cubes that touch are a way across if both are ends, and either beam points at the other.
pub fn ends_meet(mine: [Cube], here: Cube, other: [Cube], there: Cube) -> Bool {
  (dx, dy) = (there.x - here.x, there.y - here.y)
  is_end(mine, here)
    and is_end(other, there)
    and (mine.has(here.plus(-dx, -dy, 0)) or other.has(there.plus(dx, dy, 0)))
}

pub fn Model.walk(edit self, index: Int) -> Text {
  Person { id, feet, dx, dy } = @people[index]
  ahead = feet.plus(dx, dy, 0)
  mine = @beams.first_where(beam => beam.has(feet)) else panic("they stand on air")
  next = @beams.first_where(beam => beam.has(ahead))
  is_blocked_by_steel =
    next is some(beam) and beam != mine and not ends_meet(mine, feet, beam, ahead)

  if is_blocked_by_steel or @is_solid(ahead.plus(0, 0, 1)) {
    @people[index] = Person { id, feet, dx: -dy, dy: dx }
    return "bumps"
  }

  if next is not none {
    @people[index].feet = ahead
    return "walks"
  }

  _ = @people.remove(index)
  if @beds.has(ahead) { "goes to bed" } else { "falls" }
}

// A shift, or else a quarter turn about the hook: 1 is to the right, and -1 to the left.
pub data Nudge { x: Int = 0, y: Int = 0, z: Int = 0, turn: Int = 0 }

fn Nudge.apply(self, cube: Cube, hook: Cube) -> Cube {
  if @turn == 0 { return cube.plus(@x, @y, @z) }
  Cube { x: hook.x - @turn * (cube.y - hook.y), y: hook.y + @turn * (cube.x - hook.x), z: cube.z }
}

// What a cube passes through as it's shifted. On a diagonal, that includes the cubes on each side.
fn Nudge.path(self, cube: Cube) -> List<Cube> {
  [cube.plus(@x, 0, 0), cube.plus(0, @y, 0), cube.plus(@x, @y, @z)]
}

// Returns whether it moved.
pub fn Model.nudge(edit self, index: Int, nudge: Nudge) -> Bool {
  beam = copy @beams[index]
  hook = beam[1]
  moved = beam.map(cube => nudge.apply(cube, hook))
  if not moved.all(cube => 0 <= cube.x < 23 and 0 <= cube.y < 13 and 1 <= cube.z <= 7) {
    return false
  }

  var needed = (beam + hook.up_to_sky()).flat_map(cube => nudge.path(cube))
  if nudge.turn != 0 {
    needed.extend(List.filled_by(9, i => hook.plus(i % 3 - 1, i / 3 - 1, 0)))
  }

  for rider in @people.filter(person => beam.has(person.feet)) {
    needed.extend(nudge.path(rider.feet.plus(0, 0, 1)))
    if nudge.turn != 0 {
      after = nudge.apply(rider.feet, hook)
      needed.push(after.plus(0, 0, 1))
      needed.push(after.plus(rider.feet.x - hook.x, rider.feet.y - hook.y, 1))
    }
  }

  var others = copy self
  _ = others.beams.remove(index)
  others.loads -= 1
  others.people.retain(person => not beam.has(person.feet))
  if not needed.all(cube => others.is_empty(cube)) { return false }

  @beams[index] = moved
  for edit person in @people {
    if not beam.has(person.feet) { continue }
    person.feet = nudge.apply(person.feet, hook)
    if nudge.turn != 0 {
      (person.dx, person.dy) = (-nudge.turn * person.dy, nudge.turn * person.dx)
    }
  }

  true
}

// Five loads, a long bolted girder, a column and a bed, close together in a corner of the site.
fn crowded_site() -> (Site, Model) {
  var girders = List.filled_by(5, i => Girder {
    middle: Square { x: 1 + 3 * (i % 2), y: 1 + i / 2 },
    level: 2,
    facing: :east,
    is_load: true,
  })

  girders.push(Girder { middle: Square { x: 3, y: 5 }, level: 2, facing: :east, arm: 2 })
  fixtures: List<Fixture> = [
    Fixture { kind: :column, square: Square { x: 6, y: 1 } },
    Fixture { kind: :bed(2), square: Square { x: 3, y: 3 } },
  ]

  model = Model {
    beams: girders.map(girder => cubes_of(girder)),
    loads: 5,
    columns: Cube { x: 6, y: 1, z: 0 }.up_to_sky(),
    beds: [Cube { x: 3, y: 3, z: 2 }],
  }

  (Site(girders, fixtures), model)
}

pub fn cubes_of(girder: Girder) -> List<Cube> {
  List.filled_by(2 * girder.arm + 1, i => {
    square = girder.square(i - girder.arm)
    Cube { x: square.x, y: square.y, z: girder.level }
  })
}

pub fn person_of(real: Site, sleeper: Sleeper) -> Person {
  square = real.square(sleeper.footing)
  feet = Cube { x: square.x, y: square.y, z: real.level(sleeper.footing) }
  Person { id: sleeper.id, feet, dx: sleeper.heading.dx, dy: sleeper.heading.dy }
}

fn admit_in_both(edit real: Site, edit model: Model, edit rng: random.Rng) {
  footing = Footing { girder: rng.below(6), offset: rng.below(3) - 1 }
  sleeper = Sleeper { id: 0, footing, heading: Heading.all[rng.below(4)] }
  person = person_of(real, sleeper)
  has_room = not model.is_solid(person.feet.plus(0, 0, 1))
  if has_room { model.people.push(person) }
  expect real.admit(sleeper) == has_room
}

fn walk_in_both(edit real: Site, edit model: Model, index: Int) {
  expect model.walk(index) == match real.walk(index) {
    :walks(_) => "walks"
    :bumps => "bumps"
    :goes_to_bed => "goes to bed"
    :falls => "falls"
  }
}

fn move_in_both(edit real: Site, edit model: Model, edit rng: random.Rng) {
  index = rng.below(5)
  hook = real.girders[index].middle
  heading = Heading.all[rng.below(4)]
  corner = hook.moved(heading).moved(heading.right())
  choices: List<(Motion, Nudge)> = [
    (:slide_to(corner), Nudge { x: corner.x - hook.x, y: corner.y - hook.y }),
    (:slide_to(hook.moved(heading)), Nudge { x: heading.dx, y: heading.dy }),
    (:up, Nudge { z: 1 }),
    (:down, Nudge { z: -1 }),
    (:turn_right, Nudge { turn: 1 }),
    (:turn_left, Nudge { turn: -1 }),
  ]

  (motion, nudge) = choices[rng.below(choices.size)]
  expect (real.move_load(index, motion) is none) == model.nudge(index, nudge)
}

test "the site agrees with a model made of cubes" (seed: Int) {
  var (real, model) = crowded_site()
  var rng = random.new(seed)
  for _ in 0..200 {
    match rng.below(3) {
      0 => admit_in_both(edit real, edit model, edit rng)
      1 if not model.people.is_empty() =>
        walk_in_both(edit real, edit model, rng.below(model.people.size))
      else => move_in_both(edit real, edit model, edit rng)
    }

    expect real.girders.map(girder => cubes_of(girder)) == model.beams
    expect real.sleepers.map(sleeper => person_of(real, sleeper)) == model.people
  }
}
