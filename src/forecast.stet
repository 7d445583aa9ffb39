// Projects everyone's footsteps, by playing out a copy of the night with the orders given so far.
import ./crane { Report }
import ./girder { Girder }
import ./layout { Cab, Door }
import ./night { Fate, Night }
import ./space { Heading, Square }

pub const warning_ticks = 9  // how long before a fall everyone is warned

// Where a sleeper stands after a step, and which way they then face.
pub data Footstep { square: Square, heading: Heading }

pub data Boarding { cab: Cab, ticks: Int }

pub data Walk {
  id: Size,
  door: Door?,  // the one that they'll come out of, unless they're out already
  footsteps: List<Footstep>,
  boarding: Boarding?,    // when they next step onto a load
  busy_rides: List<Cab>,  // the cranes that will still have orders as they board
  ticks: Int,             // until the walk ends
  fate: Fate,
  square: Square,  // the bed, or where they last stood
}

// How a crane's orders will end, and where that leaves its load.
pub data Lift { ticks: Int, report: Report, load: Girder }

pub data Forecast {
  walks: List<Walk> = [],  // for everyone who's out and the next to come, soonest to end first
  later_walks: List<Walk> = [],  // for those who come after that
  lifts: Map<Cab, Lift> = Map(),  // for the cranes that will run out of orders tonight
  left_waiting: Map<Cab, Girder> = Map(),  // the loads of those that will end the night at a cue
  bangs: Map<Cab, Int> = Map(),  // the ticks until a crane first lands a drop with orders behind it
}

// The walks that a crane's operator is shown, soonest to end first.
pub fn Forecast.walks_for(self, cab: Cab) -> List<Walk> {
  (@walks + @later_walks.filter(walk => walk.busy_rides.has(cab))).sorted_by(walk => walk.ticks)
}

// The walks that new orders have spoiled, soonest to end first. A later sleeper counts only if they
// were to board a crane that had orders, or moving a bridge would spoil a string of them.
pub fn Forecast.spoiled_since(self, expected: Forecast) -> List<Walk> {
  // No covered sleeper loses their bed unnoticed, whatever becomes of them instead.
  claim every was in expected.walks + expected.later_walks, now in @walks + @later_walks {
    is_covered = expected.walks.has(was) or not was.busy_rides.is_empty()
    if is_covered and now.id == was.id and was.fate is :in_bed {
      now.fate is :in_bed or result.has(now)
    }
  }

  // Nor is there ever an alarm about someone who'll get to bed.
  claim every walk in result { walk.fate is not :in_bed }

  covered = expected.walks + expected.later_walks.filter(walk => not walk.busy_rides.is_empty())
  (@walks + @later_walks)
    .filter(walk => covered.any(was => was.id == walk.id and walk.is_worse_than(was)))
    .sorted_by(walk => walk.ticks)
}

fn Walk.is_worse_than(self, was: Walk) -> Bool {
  (was.fate is :in_bed and @fate is not :in_bed) or (@falls_soon() and not was.falls_soon())
}

fn Walk.falls_soon(self) -> Bool { @fate is :fell and @ticks <= warning_ticks }

pub fn of(present: Night) -> Forecast {
  var future = present, forecast = Forecast {}
  var footsteps = List.filled(present.arrivals.size, List<Footstep>())
  var doors = Map<Size, Door>(), boardings = Map<Size, Boarding>()
  var busy_rides = List.filled(present.arrivals.size, List<Cab>())
  while not future.is_over() {
    events = future.tick()
    ticks = future.now - present.now
    for event in events {
      match event {
        :arrives(id, door) => doors[id] = door
        :boards(id, cab) => {
          if not boardings.has(id) { boardings[id] = Boarding { cab, ticks } }
          if not future.is_idle(cab) { busy_rides[id].push_unique(cab) }
        }
        :leaves(id, fate, square) => {
          walk = Walk {
            id,
            door: doors.get(id),
            footsteps: footsteps[id],
            boarding: boardings.get(id),
            busy_rides: busy_rides[id],
            ticks,
            fate,
            square,
          }

          if id <= present.arrived {
            forecast.walks.push(walk)
          } else {
            forecast.later_walks.push(walk)
          }
        }
        :reports(cab, report) if future.is_idle(cab) => forecast.lifts[cab] = Lift {
          ticks,
          report,
          load: future.load(cab),
        }
        :reports(cab, :landed_hard(_)) if not forecast.bangs.has(cab) => forecast.bangs[cab] = ticks
        else => {}
      }
    }

    if future.now % night.ticks_per_step != 0 { continue }
    for sleeper in future.site.sleepers {
      square = future.site.square(sleeper.footing)
      footsteps[sleeper.id].push(Footstep { square, heading: sleeper.heading })
    }
  }

  for cab in Cab.all {
    if future.crane(cab).orders is [:wait_for(_), ..] {
      forecast.left_waiting[cab] = future.load(cab)
    }
  }

  forecast
}
