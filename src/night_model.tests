// Compares whole nights with a plain model, written from NOTES.md on top of the model of cubes. It
// shares only the types of orders and events with the real night, and has its own plan of the
// building, its own numbers and its own cranes.
import random
import ./crane { Cue, Move, Order, Report }
import ./helpers { at, random_orders }
import ./layout { Cab, Door }
import ./model { Cube, Model, Nudge, Person }
import ./night { Arrival, Event, Fate, Night }
import ./site { Noise }
import ./space { Square }

fn cube(name: Str, z: Int) -> Cube { Cube { x: at(name).x, y: at(name).y, z } }

pub fn square_of(place: Cube) -> Square { Square { x: place.x, y: place.y } }

fn beam(from: Str, to: Str, z: Int) -> List<Cube> {
  (dx, dy) = (at(to).x - at(from).x, at(to).y - at(from).y)
  List.filled_by((dx + dy).abs() + 1, i => cube(from, z).plus(i * dx.sign(), i * dy.sign(), 0))
}

const masts: List<Text> = ["f7", "l7", "r7"]

fn building() -> Model {
  loads: List<List<Cube>> = [beam("e5", "g5", 5), beam("k5", "m5", 5), beam("q9", "s9", 5)]
  bolted: List<List<Cube>> = [
    beam("a3", "e3", 3),
    beam("w3", "s3", 5),
    beam("w11", "s11", 2),
    beam("d13", "d9", 4),
    beam("i3", "k3", 3),
    beam("m3", "o3", 3),
    beam("j11", "l11", 2),
    beam("j10", "j8", 2),
    beam("o8", "o6", 3),
  ]

  Model {
    beams: loads + bolted,
    loads: loads.size,
    columns: (masts + ["i11", "d4", "v7"]).flat_map(name => cube(name, 0).up_to_sky()),
    beds: [cube("l3", 3), cube("j7", 2), cube("b7", 4)],
  }
}

fn in_doorway(id: Int, door: Door) -> Person {
  match door {
    :north_west => Person { id, feet: cube("a3", 3), dx: 1, dy: 0 }
    :north_east => Person { id, feet: cube("w3", 5), dx: -1, dy: 0 }
    :south_east => Person { id, feet: cube("w11", 2), dx: -1, dy: 0 }
    :south_west => Person { id, feet: cube("d13", 4), dx: 0, dy: -1 }
  }
}

// Where a hook is, in squares east and south of its mast.
data Reach { x: Int, y: Int }

fn Reach.of(cab: Cab, square: Square) -> Reach {
  Reach { x: square.x - at(masts[Int(cab)]).x, y: square.y - at(masts[Int(cab)]).y }
}

fn Reach.length(self) -> Int { max(@x.abs(), @y.abs()) }

// Every place as far from the mast as this one, clockwise from it.
fn Reach.ring(self) -> List<Reach> {
  var side = List.filled_by(2 * @length(), i => Reach { x: i - @length(), y: -@length() })
  var ring = List<Reach>()
  for _ in 0..4 {
    ring.extend(side)
    side = side.map(place => Reach { x: -place.y, y: place.x })
  }

  start = ring.find(self) else panic("it isn't on its own ring")
  ring[start..] + ring[..start]
}

fn Reach.inward(self) -> Reach {
  limit = @length() - 1
  Reach { x: @x.clamp(-limit, limit), y: @y.clamp(-limit, limit) }
}

fn Reach.outward(self) -> Reach { Reach { x: @x + @x / @length(), y: @y + @y / @length() } }

// It retracts first, swings the shorter way, and extends from the place nearest the goal.
fn Reach.toward(self, goal: Reach) -> Reach {
  if goal.length() < @length() { return @inward() }
  ring = @ring()
  nearest = ring.find_min_by(place => (place.x - goal.x).abs() + (place.y - goal.y).abs())
    else panic("the ring is empty")
  if nearest == 0 { return @outward() }
  if nearest <= ring.size / 2 { ring[1] } else { ring[ring.size - 1] }
}

// An order is broken into tasks as it's given. All but the last three kinds take one second.
type Task = idle | move(Move) | drop | go_to(Square) | go_to_level(Int) | cue(Cue)

fn tasks_for(order: Order) -> List<Task> {
  match order {
    :repeat(move, count) if move is :raise | :lower =>
      List.filled_by(3 * count, i => if i % 3 == 2 { Task.move(move) } else { Task.idle })
    :repeat(move, count) => List.filled(count, Task.move(move))
    :wait(count) => List.filled(count, Task.idle)
    :wait_for(cue) => [:cue(cue)]
    :hook_to(square) => [:go_to(square)]
    :hoist_to(level) => [:go_to_level(level)]
    :drop => [:drop]
  }
}

pub type ModelNight {
  pub readonly cubes: Model,
  pub readonly now: Int = 0,
  tasks: List<List<Task>> = [[], [], []],
  arrivals: List<Arrival>,
  arrived: Int = 0,
  last_bang: Map<Int, Int> = Map(),  // when each sleeper last heard one
  fates: List<Fate> = [],
  news: List<Event> = [],  // of the second that's under way
}

pub fn ModelNight.new(take arrivals: List<Arrival>) -> ModelNight {
  ModelNight { cubes: building(), arrivals }
}

pub fn ModelNight.is_over(self) -> Bool { @now == 360 or @fates.size == @arrivals.size }

pub fn ModelNight.is_busy(self, cab: Cab) -> Bool { not @tasks[Int(cab)].is_empty() }

pub fn ModelNight.is_at_cue(self, cab: Cab) -> Bool { @tasks[Int(cab)] is [:cue(_), ..] }

pub fn ModelNight.tick(edit self) -> List<Event> {
  @now += 1
  for cab in [Cab.a, :b, :c] {
    if @is_busy(cab) { @work(cab) }
  }

  if @now % 3 == 0 {
    for person in copy @cubes.people { @step(person) }
  }

  if @arrivals.get(@arrived) is some(next) and next.due <= @now { @open(next.door) }
  if @now == 360 {
    for person in replace(edit @cubes.people, []) { @count(person.id, :out_at_dawn, person.feet) }
  }

  replace(edit @news, [])
}

table clockwise_from(door: Door) -> [Door; 4] {
  :north_west => [:north_west, :north_east, :south_east, :south_west]
  :north_east => [:north_east, :south_east, :south_west, :north_west]
  :south_east => [:south_east, :south_west, :north_west, :north_east]
  :south_west => [:south_west, :north_west, :north_east, :south_east]
}

fn ModelNight.open(edit self, wanted: Door) {
  doors = clockwise_from(wanted)
  door =
    doors.first_where(one => not @cubes.is_solid(in_doorway(0, one).feet.plus(0, 0, 1))) else return
  person = in_doorway(@arrived, door)
  @cubes.people.push(person)
  @news.push(:arrives(person.id, door))
  @arrived += 1
}

fn ModelNight.count(edit self, id: Int, fate: Fate, place: Cube) {
  @fates.push(fate)
  @news.push(:leaves(id, fate, square_of(place)))
}

fn ModelNight.step(edit self, person: Person) {
  ahead = person.feet.plus(person.dx, person.dy, 0)
  outcome = @cubes.walk(@cubes.people.find(person) else panic("someone else has moved them"))
  if outcome == "falls" { @count(person.id, :fell, person.feet) }
  if outcome == "goes to bed" { @count(person.id, :in_bed, ahead) }
  for cab in Cab.all {
    load = @cubes.beams[Int(cab)]
    if outcome == "walks" and load.has(ahead) and not load.has(person.feet) {
      @news.push(:boards(person.id, cab))
    }
  }
}

fn ModelNight.hook(self, cab: Cab) -> Cube { @cubes.beams[Int(cab)][1] }

// The model doesn't work out what stopped a crane, so it always gives this cause.
const stopped = Report.stopped(:limit)

pub fn without_cause(report: Report) -> Report {
  if report is :stopped(_) { stopped } else { report }
}

fn ModelNight.work(edit self, cab: Cab) {
  @skip(cab, @met_goals(cab) + @met_cues(cab))
  is_drop = @tasks[Int(cab)].first() == :drop
  if @is_busy(cab) and @take_nudge(cab) is some(nudge) and not @cubes.nudge(Int(cab), nudge) {
    @tasks[Int(cab)].clear()
    @news.push(:reports(cab, stopped))
  } else if is_drop {
    @land(cab)
    @skip(cab, @met_goals(cab))
  } else {
    @skip(cab, @met_goals(cab))
    if not @is_busy(cab) { @news.push(:reports(cab, :finished)) }
  }
}

fn ModelNight.has_rider(self, cab: Cab) -> Bool {
  @cubes.people.any(person => @cubes.beams[Int(cab)].has(person.feet))
}

fn ModelNight.met_goals(self, cab: Cab) -> List<Task> {
  [:go_to(square_of(@hook(cab))), :go_to_level(@hook(cab).z)]
}

fn ModelNight.met_cues(self, cab: Cab) -> List<Task> {
  done = Cab.all.filter(other => not @is_busy(other))
  done.map(other => Task.cue(:crane(other))) + [:cue(if @has_rider(cab) { :rider } else { :clear })]
}

// Sets aside each crane that waits for none of the rest. Any that are left could never end.
fn has_circle(tasks: [List<Task>]) -> Bool {
  var left: List<Cab> = [:a, :b, :c]
  for _ in tasks {
    left = left.filter(cab => left.any(other => tasks[Int(cab)].has(:cue(:crane(other)))))
  }

  not left.is_empty()
}

fn ModelNight.skip(edit self, cab: Cab, met: [Task]) {
  while @is_busy(cab) and met.has(@tasks[Int(cab)][0]) { _ = @tasks[Int(cab)].remove(0) }
}

// Uses up one second of a crane's tasks, and returns how its load is to move. A goal or a cue stays
// on the list until it's met.
fn ModelNight.take_nudge(edit self, cab: Cab) -> Nudge? {
  hook = @hook(cab)
  from = Reach.of(cab, square_of(hook))
  edit tasks = @tasks[Int(cab)]
  if tasks[0] is :go_to_level(z) {
    tasks = tasks_for(:repeat(if z > hook.z { :raise } else { :lower }, 1)) + tasks
  }

  task = if tasks[0] is :go_to(_) | :cue(_) { tasks[0] } else { tasks.remove(0) }
  to = match task {
    :idle | :go_to_level(_) | :cue(_) => return none
    :move(:raise) => return Nudge { z: 1 }
    :move(:lower) | :drop => return Nudge { z: -1 }
    :move(:turn_right) => return Nudge { turn: 1 }
    :move(:turn_left) => return Nudge { turn: -1 }
    :move(:swing_right) => from.ring()[1]
    :move(:swing_left) => from.ring().reversed()[0]
    :move(:extend) => from.outward()
    :move(:retract) => from.inward()
    :go_to(goal) => @way_to(cab, Reach.of(cab, goal))
  }

  // Past the end of the jib is no more possible than under the ground.
  if 2 <= to.length() <= 5 { Nudge { x: to.x - from.x, y: to.y - from.y } } else { Nudge { z: -9 } }
}

// Where extending from a corner would take the load off the map, it takes a goal that's next to it.
fn ModelNight.way_to(self, cab: Cab, goal: Reach) -> Reach {
  from = Reach.of(cab, square_of(@hook(cab)))
  to = from.toward(goal)
  is_from_corner = from.x.abs() == from.y.abs() and to.length() > from.length()
  is_next = (goal.x - from.x).abs() + (goal.y - from.y).abs() == 1
  moved = @cubes.beams[Int(cab)].map(part => part.plus(to.x - from.x, to.y - from.y, 0))
  fits = moved.all(part => 0 <= part.x < 23 and 0 <= part.y < 13)
  if is_from_corner and is_next and not fits { goal } else { to }
}

// Finishes a drop, once the load has fallen its first level.
fn ModelNight.land(edit self, cab: Cab) {
  var range = 4
  while not @is_docked(cab) and @cubes.nudge(Int(cab), Nudge { z: -1 }) { range += 2 }

  hook = @hook(cab)
  @news.push(:reports(cab, :landed_hard(Noise { square: square_of(hook), range })))
  for person in @cubes.people.reversed() {
    if (person.feet.x - hook.x).abs() > range or (person.feet.y - hook.y).abs() > range { continue }
    if @last_bang.get(person.id) is some(heard) and @now - heard < 30 {
      @cubes.people.retain(other => other != person)
      @count(person.id, :woken, person.feet)
    } else {
      @last_bang[person.id] = @now
      @news.push(:stirs(person.id))
    }
  }
}

fn ModelNight.is_docked(self, cab: Cab) -> Bool {
  load = @cubes.beams[Int(cab)]
  [load[0], load[2]].any(end => [(1, 0), (-1, 0), (0, 1), (0, -1)].any(((dx, dy)) => {
    next = end.plus(dx, dy, 0)
    @cubes.beds.has(next) or @cubes.beams.any(other => model.ends_meet(load, end, other, next))
  }))
}

// A real night and its model, which get the same orders.
pub data Pair { real: Night, expected: ModelNight, rng: random.Rng }

// Sleepers may come far closer together than they do in the game, so that they crowd each other.
pub fn Pair.new(seed: Int) -> Pair {
  var rng = random.new(seed), arrivals = List<Arrival>(), due = 0
  longest_gap = [8, 24, 96][rng.below(3)]
  last_due = [300, 360][rng.below(2)]
  while due < last_due {
    due += rng.below(longest_gap)
    arrivals.push(Arrival { due, door: Door.all[rng.below(4)] })
  }

  Pair { real: Night(arrivals), expected: ModelNight(arrivals), rng }
}

// About how many seconds pass before a crane's next orders. A docked load is left for someone to
// board, and is then likely to be moved.
fn ModelNight.patience(self, cab: Cab) -> Int {
  if @is_busy(cab) { return 60 }
  if @is_docked(cab) and not @has_rider(cab) { 60 } else { 6 }
}

fn Pair.give_orders(edit self) {
  for cab in Cab.all {
    // A wait that may never end is soon given up, or the cranes would seldom move.
    is_stuck = @expected.is_at_cue(cab) and not @expected.is_docked(cab)
    if @rng.below(if is_stuck { 6 } else { 60 }) == 0 {
      @real.stop(cab)
      @expected.tasks[Int(cab)].clear()
    }

    if @rng.below(@expected.patience(cab)) != 0 { continue }
    orders = random_orders(cab, edit @rng)
    var tasks = @expected.tasks
    tasks[Int(cab)].extend(orders.flat_map(order => tasks_for(order)))
    if has_circle(tasks) {
      expect @real.add_orders(cab, orders) fails :circle
      continue
    }

    @real.add_orders(cab, orders) catch :too_many { continue }
    @expected.tasks = tasks
  }
}

// Plays a second in both, expects them to agree, and returns what happened.
pub fn Pair.tick(edit self) -> List<Event> {
  @give_orders()
  events = @real.tick()
  expect @expected.tick() == events.map(event => {
    if event is :reports(cab, report) { Event.reports(cab, without_cause(report)) } else { event }
  })

  expect @real.site.girders.map(girder => model.cubes_of(girder)) == @expected.cubes.beams
  expect @real.site.sleepers.map(one => model.person_of(@real.site, one)) == @expected.cubes.people
  expect Cab.all.all(cab => @real.cranes[Int(cab)].orders.is_empty() != @expected.is_busy(cab))
  expect @real.tally.in_bed == @expected.fates.count(fate => fate == :in_bed)
  expect @real.tally.in_net == @expected.fates.count(fate => fate != :in_bed)
  expect @real.is_over() == @expected.is_over()
  events
}

test "a whole night agrees with the model" (seed: Int) {
  var pair = Pair(seed)
  while not pair.real.is_over() { _ = pair.tick() }
}

// Names each hard case, and says whether it came up in the second between these two nights.
fn hard_cases(before: Night, after: Night, events: [Event]) -> List<(Text, Bool)> {
  moved = [0, 1, 2].filter(i => before.site.girders[i] != after.site.girders[i])
  released = moved.filter_map(i => before.cranes[i].orders.first())
  held = [0, 1, 2]
    .filter(i => before.cranes[i] == after.cranes[i])
    .filter_map(i => before.cranes[i].orders.first())

  [
    ("a rider sets a crane going", released.has(:wait_for(:rider))),
    ("a rider holds a crane back", held.has(:wait_for(:clear))),
    ("one crane sets another going", released.any(order => order is :wait_for(:crane(_)))),
    ("two cranes wait for others", held.count(order => order is :wait_for(:crane(_))) == 2),
    ("three cranes move", moved.size == 3),
    ("a rider is carried", before.site.sleepers.any(one => moved.has(one.footing.girder))),
    (
      "two riders are carried",
      before.site.sleepers.count(one => moved.has(one.footing.girder)) > 1,
    ),
    ("two sleepers fall", events.count(event => event is :leaves(_, :fell, _)) > 1),
    ("two sleepers stir", events.count(event => event is :stirs(_)) > 1),
    ("two sleepers wake", events.count(event => event is :leaves(_, :woken, _)) > 1),
    ("two are out at dawn", events.count(event => event is :leaves(_, :out_at_dawn, _)) > 1),
    ("two loads land", events.count(event => event is :reports(_, :landed_hard(_))) > 1),
    ("someone gets to bed", events.any(event => event is :leaves(_, :in_bed, _))),
    ("a sleeper stops a crane", events.any(event => event is :reports(_, :stopped(:sleeper(_))))),
    ("a cable stops a crane", events.any(event => event is :reports(_, :stopped(:cable(_))))),
    ("a sleeper is late", after.arrivals.get(after.arrived) is some(next) and next.due < after.now),
    (
      "a doorway is blocked",
      events.any(event => event is :arrives(id, door) and door != after.arrivals[id].door),
    ),
  ]
}

// If the random orders stopped getting anyone aboard, the test above would pass and show little.
test "the random nights reach the hard cases" {
  var times_seen = Map<Text, Int>()
  for seed in 0..40 {
    var pair = Pair(seed)
    while not pair.real.is_over() {
      before = pair.real
      events = pair.tick()
      for (name, came_up) in hard_cases(before, pair.real, events) {
        times_seen.get_or_insert(name, 0) += if came_up { 1 } else { 0 }
      }
    }
  }

  missing = times_seen.keys().filter(name => times_seen.get(name) == 0)
  expect missing == []
  expect not times_seen.is_empty()
}
