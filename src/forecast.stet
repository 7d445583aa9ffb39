// Projects everyone's footsteps, by playing out a copy of the night with the orders given so far.
import ./crane { Report }
import ./girder { Girder }
import ./layout { Cab, Door }
import ./night { Fate, Night }
import ./space { Heading, Square }

// Where a sleeper stands after a step, and which way they then face.
pub data Footstep { square: Square, heading: Heading }

pub data Boarding { cab: Cab, ticks: Int }

pub data Walk {
  id: Size,
  door: Door?,  // the one that they'll come out of, unless they're out already
  footsteps: List<Footstep>,
  boarding: Boarding?,  // when they next step onto a load
  ticks: Int,           // until the walk ends
  fate: Fate,
  square: Square,  // the bed, or where they last stood
}

// How a crane's orders will end, and where that leaves its load.
pub data Lift { ticks: Int, report: Report, load: Girder }

pub data Forecast {
  walks: List<Walk> = [],  // for everyone who's out and the next to come, soonest to end first
  lifts: Map<Cab, Lift> = Map(),  // for the cranes that will run out of orders tonight
  left_waiting: Map<Cab, Girder> = Map(),  // the loads of those that will end the night at a cue
  bangs: Map<Cab, Int> = Map(),  // the ticks until a crane first lands a drop with orders behind it
  // The walks of later sleepers who will board a crane's girder while it still has orders.
  later_riders: Map<Cab, List<Walk>> = Map(),
}

// The walks that a crane's operator is shown, soonest to end first.
pub fn Forecast.walks_for(self, cab: Cab) -> List<Walk> {
  (@walks + (@later_riders.get(cab) else [])).sorted_by(walk => walk.ticks)
}

pub fn of(present: Night) -> Forecast {
  var future = present, forecast = Forecast {}
  var footsteps = List.filled(present.arrivals.size, List<Footstep>())
  var doors = Map<Size, Door>(), boardings = Map<Size, Boarding>()
  var busy_rides = List.filled(present.arrivals.size, List<Cab>())
  while not future.is_over() {
    events = future.tick()
    ticks = future.now - present.now
    for event in events {
      match event {
        :arrives(id, door) => doors[id] = door
        :boards(id, cab) => {
          if not boardings.has(id) { boardings[id] = Boarding { cab, ticks } }
          if not future.cranes[Int(cab)].orders.is_empty() { busy_rides[id].push_unique(cab) }
        }
        :leaves(id, fate, square) if id <= present.arrived or not busy_rides[id].is_empty() => {
          walk = Walk {
            id,
            door: doors.get(id),
            footsteps: footsteps[id],
            boarding: boardings.get(id),
            ticks,
            fate,
            square,
          }

          if id <= present.arrived {
            forecast.walks.push(walk)
          } else {
            for cab in busy_rides[id] { forecast.later_riders.get_or_insert(cab, []).push(walk) }
          }
        }
        :reports(cab, report)
          if future.cranes[Int(cab)].orders.is_empty() => forecast.lifts[cab] = Lift {
            ticks,
            report,
            load: future.site.girders[Int(cab)],
          }
        :reports(cab, :landed_hard(_)) if not forecast.bangs.has(cab) => forecast.bangs[cab] = ticks
        else => {}
      }
    }

    if future.now % night.ticks_per_step != 0 { continue }
    for sleeper in future.site.sleepers {
      square = future.site.square(sleeper.footing)
      footsteps[sleeper.id].push(Footstep { square, heading: sleeper.heading })
    }
  }

  for cab in Cab.all {
    if future.cranes[Int(cab)].orders is [:wait_for(_), ..] {
      forecast.left_waiting[cab] = future.site.girders[Int(cab)]
    }
  }

  forecast
}
