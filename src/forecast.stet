// Projects everyone's footsteps, by playing out a copy of the night with the orders given so far.
import ./crane { Report }
import ./girder { Girder }
import ./layout { Cab, Door }
import ./night { Event, Fate, Night }
import ./space { Heading, Square }

const warning_ticks = 9  // how long before a fall everyone is warned

// Where a sleeper stands after a step, and which way they then face.
pub data Footstep { square: Square, heading: Heading }

pub data Boarding { cab: Cab, ticks: Int }

pub data Walk {
  id: Size,
  door: Door?,  // the one that they'll come out of, unless they're out already
  footsteps: List<Footstep>,
  boarding: Boarding?,    // when they next step onto a load
  busy_rides: List<Cab>,  // the cranes that will still have orders as they board
  ticks: Int,             // until the walk ends
  fate: Fate,
  square: Square,  // the bed, or where they last stood
}

// How a crane's orders will end, and where that leaves its load.
pub type LiftEnd =
  | idle(load: Girder)  // It has no orders.
  | runs_out(ticks: Int, report: Report, load: Girder)
  | left_waiting(load: Girder)  // The night will end while it's at a cue.
  | busy                        // The night will end while it's at any other order.

// A crane's future, as a walk is a sleeper's.
pub data Lift {
  end: LiftEnd,
  bang: Int? = none,  // the ticks until it first lands a drop with orders behind it
}

pub data Forecast {
  walks: List<Walk> = [],  // for everyone who's out and the next to come, soonest to end first
  later_walks: List<Walk> = [],  // for those who come after that
  lifts: List<Lift>,  // from A to C
}

pub fn Forecast.lift(self, cab: Cab) -> Lift { @lifts[Int(cab)] }

// The walks that a crane's operator is shown, soonest to end first.
pub fn Forecast.walks_for(self, cab: Cab) -> List<Walk> {
  (@walks + @later_walks.filter(walk => walk.busy_rides.has(cab))).sorted_by(walk => walk.ticks)
}

// The falls that have come within the warning time at just this tick.
pub fn Forecast.falls_to_warn_of(self) -> List<Walk> {
  @walks.filter(walk => walk.fate is :fell and walk.ticks == warning_ticks)
}

// The walks that new orders have spoiled, soonest to end first. A later sleeper counts only if they
// were to board a crane that had orders, or moving a bridge would spoil a string of them.
pub fn Forecast.spoiled_since(self, expected: Forecast) -> List<Walk> {
  // No covered sleeper loses their bed unnoticed, whatever becomes of them instead.
  claim every was in expected.walks + expected.later_walks, now in @walks + @later_walks {
    is_covered = expected.walks.has(was) or not was.busy_rides.is_empty()
    if is_covered and now.id == was.id and was.fate is :in_bed {
      now.fate is :in_bed or result.has(now)
    }
  }

  // Nor is there ever an alarm about someone who'll get to bed.
  claim every walk in result { walk.fate is not :in_bed }

  covered = expected.walks + expected.later_walks.filter(walk => not walk.busy_rides.is_empty())
  (@walks + @later_walks)
    .filter(walk => covered.any(was => was.id == walk.id and walk.is_worse_than(was)))
    .sorted_by(walk => walk.ticks)
}

fn Walk.is_worse_than(self, was: Walk) -> Bool {
  (was.fate is :in_bed and @fate is not :in_bed) or (@falls_soon() and not was.falls_soon())
}

fn Walk.falls_soon(self) -> Bool { @fate is :fell and @ticks <= warning_ticks }

pub fn of(present: Night) -> Forecast {
  var future = present, projection = Projection(present)
  while not future.is_over() {
    for event in future.tick() { projection.note_event(event, future) }
    if future.is_time_to_step() { projection.note_footsteps(future) }
  }

  projection.finish(future)
}

// A walk that hasn't ended yet.
data Trail {
  door: Door? = none,
  footsteps: List<Footstep> = [],
  boarding: Boarding? = none,
  busy_rides: List<Cab> = [],
}

fn Trail.end(take self, id: Size, ticks: Int, fate: Fate, square: Square) -> Walk {
  Trail { door, footsteps, boarding, busy_rides } = take self
  Walk { id, door, footsteps, boarding, busy_rides, ticks, fate, square }
}

// A forecast in the making. Its methods are given the copy of the night, just after a tick.
type Projection {
  start: Size,          // the present tick
  next_to_come: Size,   // that sleeper's id
  trails: List<Trail>,  // by sleeper's id
  forecast: Forecast,
}

fn Projection.new(present: Night) -> Projection {
  // A crane with orders counts as busy until it's seen to end some other way.
  lifts = Cab.all.map(cab => Lift {
    end: if present.is_idle(cab) { :idle(present.load(cab)) } else { :busy },
  })

  Projection {
    start: present.now,
    // Ids count from 0 in the order that sleepers come, so the number so far is the next one's id.
    next_to_come: present.arrived,
    trails: List.filled(present.arrivals.size, Trail {}),
    forecast: Forecast { lifts },
  }
}

fn Projection.note_event(edit self, event: Event, future: Night) {
  ticks = future.now - @start
  match event {
    :arrives(id, door) => @trails[id].door = door
    :boards(id, cab) => {
      edit trail = @trails[id]
      if trail.boarding is none { trail.boarding = Boarding { cab, ticks } }
      if not future.is_idle(cab) { trail.busy_rides.push_unique(cab) }
    }
    :stirs(_) => {}
    :leaves(id, fate, square) => {
      edit walks = if id <= @next_to_come { @forecast.walks } else { @forecast.later_walks }
      walks.push(replace(edit @trails[id], Trail {}).end(id, ticks, fate, square))
    }
    :reports(cab, report) => {
      edit lift = @forecast.lifts[Int(cab)]
      if future.is_idle(cab) {
        lift.end = :runs_out(ticks, report, future.load(cab))
      } else if report is :landed_hard(_) and lift.bang is none {
        lift.bang = ticks
      }
    }
  }
}

fn Projection.note_footsteps(edit self, future: Night) {
  for sleeper in future.site.sleepers {
    square = future.site.square(sleeper.footing)
    @trails[sleeper.id].footsteps.push(Footstep { square, heading: sleeper.heading })
  }
}

fn Projection.finish(take self, future: Night) -> Forecast {
  for cab in Cab.all {
    if future.crane(cab).orders is [:wait_for(_), ..] {
      @forecast.lifts[Int(cab)].end = :left_waiting(future.load(cab))
    }
  }

  @forecast
}
