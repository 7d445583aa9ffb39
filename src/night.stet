// One night on the site. Nothing here is left to chance once the night has begun, so ticking a copy
// shows the future.
import random
import ./crane { BadOrder, Crane, Order, Report }
import ./girder { Girder }
import ./layout { Cab, Door }
import ./site { Noise, Site, Sleeper }
import ./space { Square }

pub const dawn = 360  // in ticks
const ticks_per_step = 3
const first_arrival = 15
const last_arrival = dawn - 60

// The ticks from one sleeper's arrival to the next.
pub type Gap = Int where shortest_gap <= it <= longest_gap

const shortest_gap = 12
pub const longest_gap = 48
const gap_change = 9

pub data Arrival { due: Int, door: Door }

// How a sleeper's walk ends. The net catches all but those who get to bed.
pub type Fate = in_bed | fell | woken | out_at_dawn

pub data Tally { in_bed: Size = 0, in_net: Size = 0 }

pub type Event =
  | arrives(id: Size, door: Door)
  | boards(id: Size, cab: Cab)
  | stirs(id: Size)
  | leaves(id: Size, fate: Fate, square: Square)
  | reports(cab: Cab, report: Report)

pub type Night {
  pub readonly site: Site,
  pub readonly cranes: List<Crane>,
  pub readonly arrivals: List<Arrival>,  // A sleeper's id is their index here.
  pub readonly arrived: Size = 0,
  pub readonly tally: Tally = Tally {},
  pub readonly now: Size = 0,
}
  // Everyone who has come is still walking, or is counted in one place.
  claim @arrived == @site.sleepers.size + @tally.in_bed + @tally.in_net
  // Those who are out are in the order that they came, so nobody is out twice.
  claim every i, sleeper in @site.sleepers {
    sleeper.id < @arrived and every j in 0..i { @site.sleepers[j].id < sleeper.id }
  }
  // Each cab has a crane, which carries that cab's load.
  claim @cranes.size == Cab.all.size and every i, crane in @cranes { crane.load == i }
  // Cranes never wait for each other in a circle.
  claim not has_circle(@cranes[0].orders, @cranes[1].orders, @cranes[2].orders)

// Whether cranes A, B and C would wait in a circle of one, two or three if these were their orders.
spec fn has_circle(a: [Order], b: [Order], c: [Order]) -> Bool {
  awaits(a, :a)
    or awaits(b, :b)
    or awaits(c, :c)
    or (awaits(a, :b) and awaits(b, :a))
    or (awaits(a, :c) and awaits(c, :a))
    or (awaits(b, :c) and awaits(c, :b))
    or (awaits(a, :b) and awaits(b, :c) and awaits(c, :a))
    or (awaits(a, :c) and awaits(c, :b) and awaits(b, :a))
}

spec fn awaits(orders: [Order], cab: Cab) -> Bool { orders.has(:wait_for(:crane(cab))) }

pub spec fn Night.has_circle_if(self, cab: Cab, orders: [Order]) -> Bool {
  (a, b, c) = (@cranes[0].orders, @cranes[1].orders, @cranes[2].orders)
  match cab {
    :a => has_circle(orders, b, c)
    :b => has_circle(a, orders, c)
    :c => has_circle(a, b, orders)
  }
}

// No group of cranes can hold each other up for good, since one of them waits for none of the
// group.
pub proof fn cranes_never_deadlock(tonight: Night, group: Set<Cab>) {
  claim if any cab: Cab { group.has(cab) } {
    any cab: Cab {
      group.has(cab)
        and every other: Cab { not (group.has(other) and tonight.waits_for(cab, other)) }
    }
  }
}

// The first sleeper takes the easiest door, and no two in a row try the same one.
pub fn schedule(seed: Int, gap: Gap) -> List<Arrival> {
  var rng = random.new(seed), arrivals = List<Arrival>(), door = Door.north_west
  for due in first_arrival..=last_arrival by gap {
    arrivals.push(Arrival { due, door })
    door = rng.choice(Door.all.filter(other => other != door)) else panic("there's only one door")
  }

  arrivals
}

// The pace follows the crew, so that a newcomer isn't stuck with the one that experts left behind.
pub fn next_gap(gap: Gap, tally: Tally) -> Gap {
  if tally.in_bed > tally.in_net { return max(gap - gap_change, shortest_gap) }
  min(gap + gap_change, longest_gap)
}

pub fn Night.new(take arrivals: List<Arrival>) -> Night {
  Night { site: layout.new_site(), cranes: layout.new_cranes(), arrivals }
}

pub fn Night.crane(self, cab: Cab) -> read Crane { @cranes[Int(cab)] }

pub fn Night.load(self, cab: Cab) -> Girder { @site.girders[@crane(cab).load] }

pub fn Night.is_idle(self, cab: Cab) -> Bool { @crane(cab).orders.is_empty() }

pub fn Night.is_time_to_step(self) -> Bool { @now % ticks_per_step == 0 }

pub fn Night.is_over(self) -> Bool {
  @now >= dawn or (@arrived == @arrivals.size and @site.sleepers.is_empty())
}

pub spec fn Night.is_same_but_for_cranes(self, other: Night) -> Bool {
  (@site, @arrivals, @arrived, @tally, @now)
    == (other.site, other.arrivals, other.arrived, other.tally, other.now)
}

pub fn Night.add_orders(edit self, cab: Cab, orders: [Order]) {
  // A line is called a circle just when it would make one.
  claim (fails BadOrder.circle)
    == (old self).has_circle_if(cab, (old @cranes)[Int(cab)].orders + orders)

  if @would_close_circle(cab, orders) { fail BadOrder.circle }
  @cranes[Int(cab)].add_orders(orders)
}

fn Night.would_close_circle(self, cab: Cab, orders: [Order]) -> Bool {
  Cab.all.any(other => orders.has(:wait_for(:crane(other))) and @leads_to(other, cab))
}

// With three cranes, a chain of waits passes through one other at most.
fn Night.leads_to(self, from: Cab, to: Cab) -> Bool {
  from == to
    or @waits_for(from, to)
    or Cab.all.any(other => @waits_for(from, other) and @waits_for(other, to))
}

fn Night.waits_for(self, cab: Cab, other: Cab) -> Bool {
  @crane(cab).orders.has(:wait_for(:crane(other)))
}

pub fn Night.stop(edit self, cab: Cab) { @cranes[Int(cab)].stop() }

// The cranes move first, so a girder that arrives on the tick of a footstep is just in time.
pub fn Night.tick(edit self) -> List<Event> {
  claim @now == old @now + 1

  // Each crane works once, from A to C.
  claim Night.work.calls.size == Cab.all.size
  claim before Night.work(_, cab, _) { Int(cab) == Night.work.calls.size }

  // Then, on every third tick, everyone takes one step.
  claim Night.walk_everyone.calls.size == if @now % 3 == 0 { 1 } else { 0 }
  claim before Night.walk_everyone { Night.work.calls.size == Cab.all.size }

  // Sleepers keep coming. Until dawn, one who's due stays in only if every doorway is blocked.
  claim if @arrived == old @arrived and @now < 360 { @has_nobody_to_admit() }

  // The score goes up by just the fates that are announced.
  claim is_scored(old @tally, [], @tally, result)

  // The site is cleared at dawn, and at no other time.
  claim if @now == 360 { @site.sleepers.is_empty() }
  claim before Site.remove_sleepers { old @now + 1 == 360 }

  // There's no other way for a load to move, or for a sleeper to step or hear.
  claim never uses Site.move_load except [Night.work]
  claim never uses Site.walk except [Night.walk_everyone]
  claim never uses Site.disturb except [Night.disturb_everyone]

  var events = List<Event>()
  @now += 1
  for cab in Cab.all { @work(cab, edit events) }
  if @is_time_to_step() { @walk_everyone(edit events) }
  @admit_next(edit events)
  prove is_scored(old @tally, [], @tally, events)  // Without this, the proof needs a long search.
  if @now == dawn { @clear_site(edit events) }
  events
}

fn Night.work(edit self, cab: Cab, edit events: List<Event>) {
  claim Crane.work.calls.size == 1
  claim before Crane.work(worker, _) { worker.load == Int(cab) }
  claim is_scored(old @tally, old events, @tally, events)

  // Its cues are judged by the night as it is when its turn starts.
  claim before Crane.work(_, seen, idle) {
    seen == old @site and every other: Cab {
      idle.get(Int(other)) == (old @cranes)[Int(other)].orders.is_empty()
    }
  }

  // Each hard landing is heard, once, and nothing else is.
  claim after Crane.work returned some(:landed_hard(noise)) {
    Night.disturb_everyone(noise: noise) called
  }

  claim before Night.disturb_everyone(_, noise, _) {
    Crane.work returned some(:landed_hard(noise)) and Night.disturb_everyone never called
  }

  idle = [@is_idle(:a), @is_idle(:b), @is_idle(:c)]
  report = @cranes[Int(cab)].work(edit @site, idle) else return
  events.push(:reports(cab, report))
  if report is :landed_hard(noise) { @disturb_everyone(noise, edit events) }
}

fn Night.disturb_everyone(edit self, noise: Noise, edit events: List<Event>) {
  spec before = old @site

  claim is_scored(old @tally, old events, @tally, events)
  claim @tally.in_bed == (old @tally).in_bed

  // The noise reaches everyone in its range, once, and nobody else.
  claim @site.sleepers
    == before.sleepers.flat_map(sleeper => after_noise(before, sleeper, noise, @now))

  for index in reverse 0..@site.sleepers.size {
    invariant is_scored(old @tally, old events, @tally, events)
    invariant @site.sleepers
      == before.sleepers[..index]
        + before.sleepers[index..].flat_map(sleeper => after_noise(before, sleeper, noise, @now))

    Sleeper { id, footing, .. } = @site.sleepers[index]
    square = @site.square(footing)
    match @site.disturb(index, noise, @now) {
      none => {}
      some(:stirs) => events.push(:stirs(id))
      some(:wakes) => events.push(@tally.count(id, :woken, square))
    }
  }
}

// The sleeper as a noise leaves them, or nobody if it wakes them.
spec fn after_noise(before: Site, sleeper: Sleeper, noise: Noise, now: Size) -> [Sleeper] {
  if before.square(sleeper.footing).distance_to(noise.square) > noise.range { return [sleeper] }
  if now < sleeper.restless_until { [] } else { [Sleeper { ..sleeper, restless_until: now + 30 }] }
}

// Those who came first step first, so that someone right behind them doesn't bump into them.
fn Night.walk_everyone(edit self, edit events: List<Event>) {
  spec before = old @site

  claim is_scored(old @tally, old events, @tally, events)

  // There's one step for each sleeper. Whoever is still out has taken theirs.
  claim Site.walk.calls.size == before.sleepers.size
  claim every sleeper in @site.sleepers {
    any was in before.sleepers { has_stepped(before, was, sleeper) }
  }

  // Whoever isn't has been given the fate that lay ahead of them.
  claim every was in before.sleepers {
    any sleeper in @site.sleepers { sleeper.id == was.id } or events.has(last_step(before, was))
  }

  var index = 0
  while index < @site.sleepers.size {
    spec done = before.sleepers.size - (@site.sleepers.size - index)

    invariant is_scored(old @tally, old events, @tally, events)
    invariant @site.girders == before.girders and @site.fixtures == before.fixtures
    invariant 0 <= index <= @site.sleepers.size <= before.sleepers.size
    invariant Site.walk.calls.size == done
    invariant @site.sleepers[index..] == before.sleepers[done..]
    invariant every i in 0..index {
      any was in before.sleepers { has_stepped(before, was, @site.sleepers[i]) }
    }

    invariant every j in 0..done {
      any i in 0..index { @site.sleepers[i].id == before.sleepers[j].id }
        or events.has(last_step(before, before.sleepers[j]))
    }

    Sleeper { id, footing, heading, .. } = @site.sleepers[index]
    ahead = @site.square(footing).moved(heading)
    match @site.walk(index) {
      :walks(next) => {
        if next.girder != footing.girder and Cab.all.get(next.girder) is some(cab) {
          events.push(:boards(id, cab))
        }

        index += 1
      }
      :bumps => index += 1
      :goes_to_bed => events.push(@tally.count(id, :in_bed, ahead))
      :falls => events.push(@tally.count(id, :fell, @site.square(footing)))
    }
  }
}

// Whether they've either turned right on the spot, or gone one square straight ahead.
spec fn has_stepped(before: Site, was: Sleeper, sleeper: Sleeper) -> Bool {
  sleeper == Sleeper { ..was, heading: was.heading.right() }
    or (sleeper == Sleeper { ..was, footing: sleeper.footing }
      and before.square(sleeper.footing) == before.square(was.footing).moved(was.heading))
}

// What becomes of a sleeper whose next step takes them off the site.
spec fn last_step(before: Site, sleeper: Sleeper) -> Event {
  here = before.square(sleeper.footing)
  ahead = here.moved(sleeper.heading)
  if before.has_bed_at(ahead, before.level(sleeper.footing)) {
    :leaves(sleeper.id, :in_bed, ahead)
  } else {
    :leaves(sleeper.id, :fell, here)
  }
}

// A sleeper whose doorway is blocked takes the next clear one, clockwise.
fn Night.admit_next(edit self, edit events: List<Event>) {
  claim if @arrived == old @arrived { @has_nobody_to_admit() }
  claim is_scored(old @tally, old events, @tally, events)

  Arrival { due, door: first_choice } = @arrivals.get(@arrived) else return
  if @now < due { return }
  for turns in 0..Door.all.size {
    door = Door.all[(Int(first_choice) + turns) % Door.all.size]
    if @site.admit(Sleeper { id: @arrived, footing: door.footing(), heading: door.heading }) {
      events.push(:arrives(@arrived, door))
      @arrived += 1
      return
    }
  }
}

spec fn Night.has_nobody_to_admit(self) -> Bool {
  not (@arrivals.get(@arrived) is some(next) and next.due <= @now)
    or every door: Door { @site.is_blocked(door.footing()) }
}

fn Night.clear_site(edit self, edit events: List<Event>) {
  claim @tally.in_net == (old @tally).in_net + (old @site).sleepers.size

  for sleeper in @site.sleepers {
    events.push(@tally.count(sleeper.id, :out_at_dawn, @site.square(sleeper.footing)))
  }

  @site.remove_sleepers()
}

// Whether the score has grown by as many of each fate as the list of events has.
spec fn is_scored(was: Tally, earlier: [Event], tally: Tally, events: [Event]) -> Bool {
  tally.in_bed - was.in_bed == sent_to_bed(events) - sent_to_bed(earlier)
    and tally.in_net - was.in_net == sent_to_net(events) - sent_to_net(earlier)
}

spec fn sent_to_bed(events: [Event]) -> Int {
  events.count(event => event is :leaves(_, :in_bed, _))
}

spec fn sent_to_net(events: [Event]) -> Int {
  events.count(event => event is :leaves(_, :fell | :woken | :out_at_dawn, _))
}

fn Tally.count(edit self, id: Size, fate: Fate, square: Square) -> Event {
  if fate is :in_bed { @in_bed += 1 } else { @in_net += 1 }
  :leaves(id, fate, square)
}
