// The state that all connections share, and what each command and each tick does to it. A change
// runs on a draft, so if it's refused or panics, the state stays as it was.
import shared_state { SharedState, Table, Tx, Visitor }
import ./board
import ./cabs { Cabs, Operator }
import ./command { Command, Plan, Refusal }
import ./crane { Order }
import ./crew { Crew }
import ./forecast { Forecast }
import ./layout { Cab }
import ./map
import ./night { Event, Gap, Night }
import ./reply
import ./words

part game_spec

pub shared port Shared = SharedState<Game>

data Trial { cab: Cab, plan: Plan }

pub type Game {
  pub crew: Crew = Crew(),
  cabs: Cabs = Cabs(),
  trials: Table<Text, Trial> = Table(),  // what each player's `go` would give
  night: Night,
  night_number: Size = 1,
  gap: Gap,
  seed: u32,
  ticks: Size = 0,  // since the server started, not counting pauses
}
  // Only a tick moves the clock that operators doze by.
  claim every method except [tick] { @ticks == old @ticks }
  // Only a player's own command, or their going, changes who sits where.
  claim every pub method except [run, leave] { identical(@cabs, old @cabs) }
  // Only a player's own command, or their going, changes what their `go` would give.
  claim every pub method except [run, leave] { identical(@trials, old @trials) }
  // Only a command or a tick changes the night.
  claim every pub method except [run, tick] { @night == old @night }

fn Game.visit_tables(edit self, edit visitor: Visitor) {
  @crew.visit_tables(edit visitor)
  @trials.visit(edit visitor)
}

pub fn new(seed: u32) -> SharedState<Game> {
  gap = night.longest_gap
  shared_state.new(Game { night: Night(night.schedule(seed, gap)), gap, seed }, Game.visit_tables)
}

pub fn Game.join(edit self, edit tx: Tx, name: Str) fails Refusal {
  if not @crew.add(name) { fail Refusal { reason: "That name is taken." } }
  @look(edit tx, name)
  @crew.tell(edit tx, name, "Type help for the rules, or begin with: crane a")
  @crew.tell_everyone(edit tx, "* {name} clocks in.")
}

pub fn Game.leave(edit self, edit tx: Tx, name: Str) {
  // They give up their own cab, and nobody else's.
  claim every cab: Cab {
    sitting = (old @cabs).operators.get(cab)
    @cabs.operators.get(cab) == if sitting?.name == name { none } else { sitting }
  }

  // The same goes for their trial.
  claim @trials.get(name) is none
  claim every other: Text {
    other == name or @trials.get(other) == (old @trials).get(other)
  }

  @cabs.leave(name)
  @trials.remove(name)
  @crew.remove(name)
  @crew.tell_everyone(edit tx, "* {name} clocks out.")
}

// The spec functions that these claims use are in game_spec.stet.
pub fn Game.run(edit self, edit tx: Tx, name: Str, request: Command) fails Refusal {
  spec was = old self
  spec tried = was.trials.get(name)

  // Cabs. Whatever others type, an operator who's at work keeps their cab and their crane's orders.
  claim every cab: Cab {
    if was.is_worked_by_another(name, cab) {
      @cabs.operators.get(cab) == was.cabs.operators.get(cab)
        and @night.cranes[Int(cab)] == was.night.cranes[Int(cab)]
    }
  }

  // Any other cab goes to whoever asks, and no seat changes but as the command says.
  claim if request is :enter(cab) and not was.is_worked_by_another(name, cab) { succeeds }
  claim every cab: Cab {
    if succeeds {
      @cabs.operators.get(cab) == was.operator_after(name, request, cab)
    }
  }

  // Orders. A command changes nothing in the night but the orders of the crane that it's for, and
  // valid ones are never refused.
  claim @night.is_same_but_for_cranes(was.night)
  claim every cab: Cab {
    match was.plan_given(name, request, cab) {
      none => @night.cranes[Int(cab)] == was.night.cranes[Int(cab)]
      some(plan) if succeeds => @night.cranes[Int(cab)].orders == was.orders_after(cab, plan)
      some(plan) => was.is_bad_plan(cab, plan)
    }
  }

  // Trials. A player's latest accepted one is kept until a `go` uses it, and nobody else's changes.
  claim match request {
    :trial(cab, plan) if succeeds => @trials.get(name) == Trial { cab, plan }
    :go if succeeds => @trials.get(name) is none
    else => @trials.get(name) == tried
  }

  claim every other: Text { other == name or @trials.get(other) == was.trials.get(other) }

  // A trial changes nothing else in the game, and nobody else hears of it.
  claim if request is :trial(_, _) {
    identical(self, Game { ..was, crew: @crew, trials: @trials })
  }

  claim before Crew.tell(_, _, hearer, _) { request is not :trial(_, _) or hearer == name }

  // Go. It needs a trial, on a crane that nobody else is working. If it's refused, nothing changes.
  claim if request is :go {
    if succeeds {
      tried is some(trial) and not was.is_worked_by_another(name, trial.cab)
    } else {
      identical(self, was)
    }
  }

  match request {
    :help => @crew.tell(edit tx, name, "{command.help}\n\n{map.legend}")
    :look => @look(edit tx, name)
    :watch => @toggle_watching(edit tx, name)
    :enter(cab) => @enter_cab(edit tx, name, cab)
    :climb_down => @climb_down(edit tx, name)
    :drive(plan) => @drive(edit tx, name, plan)
    :trial(cab, plan) => @try_out(edit tx, name, cab, plan)
    :go => @go(edit tx, name)
    :say(message) => @crew.tell_everyone(edit tx, "<{name}> {message}")
    :quit => @crew.say_goodbye(edit tx, name)
  }
}

fn Game.look(edit self, edit tx: Tx, name: Str) {
  @crew.tell(edit tx, name, board.draw(@night, forecast.of(@night), @cabs, name))
}

fn Game.toggle_watching(edit self, edit tx: Tx, name: Str) {
  is_watching = @crew.toggle_watching(name)
  @crew.tell(
    edit tx,
    name,
    if is_watching { "Watching. Type watch again to stop." } else { "Not watching." },
  )
}

fn Game.enter_cab(edit self, edit tx: Tx, name: Str, cab: Cab) fails Refusal {
  if not @cabs.enter(name, cab, @ticks) { fail in_use(cab) }
  @crew.tell_everyone(edit tx, "* {name} takes crane {cab.letter}.")
}

fn in_use(cab: Cab) -> Refusal {
  Refusal { reason: "Someone else is working crane {cab.letter}." }
}

fn Game.climb_down(edit self, edit tx: Tx, name: Str) fails Refusal {
  cab = @cabs.cab_of(name) else fail Refusal { reason: "You aren't in a crane." }
  @cabs.leave(name)
  @crew.tell_everyone(edit tx, "* {name} climbs down from crane {cab.letter}.")
}

fn Game.drive(edit self, edit tx: Tx, name: Str, plan: Plan) fails Refusal {
  cab = @cabs.cab_of(name) else fail Refusal { reason: "Take a crane first, as in: crane a" }
  @give_orders(edit tx, name, cab, plan)
}

fn Game.go(edit self, edit tx: Tx, name: Str) fails Refusal {
  Trial { cab, plan } = @trials.get(name)
    else fail Refusal { reason: "Try some orders first, as in: try a to g3, level 3" }
  if not @cabs.is_open_to(name, cab, @ticks) { fail in_use(cab) }
  @give_orders(edit tx, name, cab, plan)
  @trials.remove(name)
}

fn Game.give_orders(edit self, edit tx: Tx, name: Str, cab: Cab, plan: Plan) fails Refusal {
  @night = @answer_plan(edit tx, name, cab, plan, :given)
  @cabs.note_activity(name, @ticks)
}

fn Game.try_out(edit self, edit tx: Tx, name: Str, cab: Cab, plan: Plan) fails Refusal {
  _ = @answer_plan(edit tx, name, cab, plan, :tried)
  @trials.put(name, Trial { cab, plan })
}

type PlanUse = given | tried

// Says what a plan would do, and returns the night that it would make. The news goes to everyone,
// unless the plan is only tried. Just the player sees the other walks.
fn Game.answer_plan(edit self, edit tx: Tx, name: Str, cab: Cab, plan: Plan, use: PlanUse) -> Night
    fails Refusal {
  planned = with_plan(@night, cab, plan)
  answer = reply.of(@night, planned, cab)
  match use {
    :given => @crew.tell_everyone(edit tx, "* {name}: {answer.news}")
    :tried => @crew.tell(edit tx, name, "If so, {answer.news}")
  }

  for walk in answer.walks { @crew.tell(edit tx, name, walk) }
  planned
}

fn with_plan(take tonight: Night, cab: Cab, plan: Plan) -> Night fails Refusal {
  if plan.stops_first { tonight.stop(cab) }
  tonight.add_orders(cab, plan.orders) catch bad { fail Refusal { reason: words.bad_order(bad) } }
  tonight
}

// Time stands still while the cabs are empty, so that a newcomer can read and plan in peace.
pub fn Game.tick(edit self, edit tx: Tx) {
  claim @ticks == old @ticks + if @cabs.operators.is_empty() { 0 } else { 1 }

  // The night goes on by that one tick and no more, until the next night takes its place.
  claim if @cabs.operators.is_empty() {
    @night == old @night
  } else if ticked(old @night).is_over() {
    @night.now == 0
  } else {
    @night == ticked(old @night)
  }

  if @cabs.operators.is_empty() { return }

  @ticks += 1
  events = @night.tick()
  @tell_news(edit tx, events)
  if @night.is_over() { @begin_next_night(edit tx) }

  outlook = forecast.of(@night)
  if @night.is_time_to_step() { @show_watchers(edit tx, outlook) }
  @warn_of_falls(edit tx, outlook)
}

// A claim can't call Night.tick itself, since that edits the night.
fn ticked(take tonight: Night) -> Night {
  _ = tonight.tick()
  tonight
}

fn Game.tell_news(edit self, edit tx: Tx, events: [Event]) {
  for event in events {
    @crew.tell_everyone(edit tx, "* {words.event(@night, event)}")
  }
}

fn Game.begin_next_night(edit self, edit tx: Tx) {
  @crew.tell_everyone(edit tx, "* Night {@night_number} is over: {words.tally(@night.tally)}.")
  @gap = night.next_gap(@gap, @night.tally)
  @night = Night(night.schedule(@seed + @night_number, @gap))
  @night_number += 1
  @crew.tell_everyone(
    edit tx,
    "* The day shift has parked the cranes. Night {@night_number} brings a sleeper every {@gap}s.",
  )
}

fn Game.show_watchers(edit self, edit tx: Tx, outlook: Forecast) {
  for name in @crew.watcher_names() {
    @crew.tell(edit tx, name, board.draw(@night, outlook, @cabs, name))
  }
}

fn Game.warn_of_falls(edit self, edit tx: Tx, outlook: Forecast) {
  for walk in outlook.falls_to_warn_of() {
    @crew.tell_everyone(edit tx, "! {words.walk(@night, walk)}")
  }
}
