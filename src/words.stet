// Puts events and forecasts into words. A tick is called a second.
import ./crane { BadOrder, Count, Order, Report }
import ./forecast { Lift, LiftEnd, Walk }
import ./girder { Girder }
import ./jib
import ./layout { Cab }
import ./night { Event, Night, Tally }
import ./site { Obstacle }

// One name for each initial, which is more than the busiest night needs.
const sleeper_names: List<Text> = [
  "Mo", "Pia", "Otto", "Nell", "Gus", "Ida", "Kit", "Lou", "Hal", "Fay", "Rex", "Sal", "Tam",
  "Una", "Vic", "Wes", "Dot", "Eli", "Jo", "Yan", "Zed", "Quin", "Xia", "Ada", "Bea", "Cy",
]

pub fn sleeper_name(id: Size) -> Str { sleeper_names[id] }

// `tonight` is the night just after the tick in which the event happened.
pub fn event(tonight: Night, happened: Event) -> Text {
  match happened {
    :arrives(id, door) => "{sleeper_name(id)} drifts out of the {door.title} door at {door.square}, on level {door.level}."
    :boards(id, cab) => "{sleeper_name(id)} steps onto {cab.letter}'s girder."
    :stirs(id) => "{sleeper_name(id)} mumbles and frowns. Another bang would do it."
    :leaves(id, :in_bed, square) =>
      "{sleeper_name(id)} curls up in the bed at {square.name()}. Zzz."
    :leaves(id, :fell, square) =>
      "{sleeper_name(id)} strolls off {square.name()} and bounces in the net."
    :leaves(id, :woken, _) => "{sleeper_name(id)} WAKES, looks down, and topples into the net."
    :leaves(id, :out_at_dawn, _) => "{sleeper_name(id)} blinks at the sun and flops into the net."
    :reports(cab, report) => crane_report(cab, report, tonight.load(cab))
  }
}

fn crane_report(cab: Cab, report: Report, load: Girder) -> Text {
  match report {
    :finished => "Crane {cab.letter} is still, at {position(load)}."
    :stopped(cause) => "Crane {cab.letter} stops short of {obstacle(cause)}, at {position(load)}."
    :landed_hard(_) => "CLANG! Crane {cab.letter} lands its girder at {position(load)}."
  }
}

fn obstacle(cause: Obstacle) -> Text {
  match cause {
    :limit => "its limit"
    :fixture(fixture) => {
      kind = match fixture.kind {
        :column => "column"
        :mast => "mast"
        :bed(_) => "bed"
      }

      "the {kind} at {fixture.square.name()}"
    }
    :girder(index) | :cable(index) => {
      cab = Cab.all.get(index) else return "a bolted girder"
      "{cab.letter}'s {if cause is :cable(_) { "cable" } else { "girder" }}"
    }
    :sleeper(id) => sleeper_name(id)
  }
}

pub fn position(load: Girder) -> Text {
  axis = if load.facing.is_east_west() { "east-west" } else { "north-south" }
  "{load.middle.name()} level {load.level} {axis}"
}

// Orders as they could be typed.
pub fn orders(queue: [Order]) -> Text { queue.map(queued => order(queued)).join(", ") }

fn order(queued: Order) -> Text {
  match queued {
    :repeat(move, count) => with_count(move.name.replace("_", " "), count)
    :wait(count) => with_count("wait", count)
    :wait_for(:rider) => "wait rider"
    :wait_for(:clear) => "wait clear"
    :wait_for(:crane(cab)) => "wait crane {cab.name}"
    :hook_to(square) => "to {square.name()}"
    :hoist_to(level) => "level {level}"
    :drop => "drop"
  }
}

fn with_count(verb: Str, count: Count) -> Text {
  if count == 1 { verb } else { "{verb} {count}" }
}

pub fn bad_order(bad: BadOrder) -> Text {
  match bad {
    :too_many => "A crane holds {crane.max_orders} orders at most."
    :out_of_reach(square) => "Your hook can't get to {square.name()}. It reaches {jib.min_reach} to {jib.max_reach} squares from the mast."
    :circle => "That would leave cranes waiting in a circle."
  }
}

// What a crane is going to do, to follow its name.
pub fn intention(lift: Lift) -> Text {
  bang = lift.bang.map(ticks => ", with a BANG in {ticks}s") else ""
  end_of_orders(lift.end) + bang
}

fn end_of_orders(end: LiftEnd) -> Text {
  match end {
    :idle(load) => "is still, at {position(load)}"
    :runs_out(ticks, report, load) => "{foretold(report)} at {position(load)} in {ticks}s"
    :left_waiting(load) => "will still be waiting at {position(load)} when the night ends"
    :busy => "will be busy for the rest of the night"
  }
}

fn foretold(report: Report) -> Text {
  match report {
    :finished => "will be"
    :stopped(cause) => "will STOP short of {obstacle(cause)},"
    :landed_hard(_) => "will land hard"
  }
}

// Such as "Mo, at c3 level 3 going east: FALLS off e3 in 9s".
pub fn walk(tonight: Night, projected: Walk) -> Text {
  boarding = projected.boarding.map(next => "boards {next.cab.letter} in {next.ticks}s, ") else ""
  "{sleeper_name(projected.id)}, {whereabouts(tonight, projected)}: {boarding}{ending(projected)}"
}

fn whereabouts(tonight: Night, projected: Walk) -> Text {
  if projected.door is some(door) {
    place = "{door.square} level {door.level}"
    ticks = tonight.arrivals[projected.id].due - tonight.now
    return if ticks > 0 {
      "due at {place} in {ticks}s"
    } else {
      "waiting behind the door at {place}"
    }
  }

  sleeper = tonight.site.sleepers.first_where(sleeper => sleeper.id == projected.id)
    else panic("a walk without a door is for someone who's out")
  square = tonight.site.square(sleeper.footing)
  level = tonight.site.level(sleeper.footing)
  unrest = sleeper.restless_until - tonight.now
  mood = if unrest > 0 { ", restless for {unrest}s" } else { "" }
  "at {square.name()} level {level} going {sleeper.heading.name}{mood}"
}

fn ending(projected: Walk) -> Text {
  outcome = match projected.fate {
    :in_bed => "reaches the bed at {projected.square.name()}"
    :fell => "FALLS off {projected.square.name()}"
    :woken => "is WOKEN at {projected.square.name()}"
    :out_at_dawn => "is STILL OUT at dawn"
  }

  "{outcome} in {projected.ticks}s"
}

pub fn tally(counted: Tally) -> Text { "{counted.in_bed} in bed, {counted.in_net} in the net" }
