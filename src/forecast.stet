// Projects everyone's footsteps, by playing out a copy of the night with the orders given so far.
import ./crane { Report }
import ./girder { Girder }
import ./layout { Cab }
import ./night { Fate, Night }
import ./space { Heading, Square }

// Where a sleeper stands after a step, and which way they then face.
pub data Footstep { square: Square, heading: Heading }

// `ticks` is the time until the walk ends. It ends at the bed, or where they last stood.
pub data Walk { id: Size, footsteps: List<Footstep>, ticks: Int, fate: Fate, square: Square }

// How a crane's orders will end, and where that leaves its load.
pub data Lift { ticks: Int, report: Report, load: Girder }

pub data Forecast {
  walks: List<Walk>,      // for everyone who's out and the next to come, soonest to end first
  lifts: Map<Cab, Lift>,  // for the cranes that will run out of orders tonight
}

pub fn of(present: Night) -> Forecast {
  var future = present, forecast = Forecast { walks: [], lifts: Map() }
  var footsteps = List.filled(present.arrivals.size, List<Footstep>())
  while not future.is_over() {
    events = future.tick()
    ticks = future.now - present.now
    for event in events {
      match event {
        :leaves(id, fate, square) if id <= present.arrived =>
          forecast.walks.push(Walk { id, footsteps: footsteps[id], ticks, fate, square })
        :reports(cab, report)
          if future.cranes[Int(cab)].orders.is_empty() => forecast.lifts[cab] = Lift {
            ticks,
            report,
            load: future.site.girders[Int(cab)],
          }
        else => {}
      }
    }

    if future.now % night.ticks_per_step != 0 { continue }
    for sleeper in future.site.sleepers {
      square = future.site.square(sleeper.footing)
      footsteps[sleeper.id].push(Footstep { square, heading: sleeper.heading })
    }
  }

  forecast
}
