// A crane works through its orders by itself, a tick at a time.
import ./girder { Girder, Motion }
import ./jib
import ./layout { Cab }
import ./site { Noise, Obstacle, Site, Sleeper }
import ./space { Level, Square }

pub const max_orders = 32
pub const max_count = 99
const ticks_per_level = 3

pub type Count = Int where 1 <= it <= max_count

pub type Move = swing_left | swing_right | extend | retract | raise | lower | turn_left | turn_right

// What a crane can wait for: a sleeper on its girder, nobody on it, or another crane with no
// orders.
pub type Cue = rider | clear | crane(Cab)

pub type Order =
  | repeat(Move, Count)
  | wait(Count)
  | wait_for(Cue)
  | hook_to(Square)
  | hoist_to(Level)
  | drop

pub type Crane {
  pub readonly mast: Square,
  pub readonly load: Size,  // its girder's index in the site
  pub readonly orders: List<Order> = [],
  winding: Size = 0,  // the ticks spent so far on the next level up or down
}

pub fn Crane.new(mast: Square, load: Size) -> Crane { Crane { mast, load } }

pub type BadOrder = too_many | out_of_reach(Square) | circle

// Adds to the orders that the crane already has.
pub fn Crane.add_orders(edit self, orders: [Order]) fails BadOrder {
  claim succeeds == ((old @orders).size + orders.size <= 32 and (old self).reaches(orders))
  claim @orders == if succeeds { old @orders + orders } else { old @orders }

  if @orders.size + orders.size > max_orders { fail BadOrder.too_many }
  for order in orders {
    if order is :hook_to(square) and not jib.can_reach(@mast, square) {
      fail BadOrder.out_of_reach(square)
    }
  }

  @orders.extend(orders)
}

pub spec fn Crane.reaches(self, orders: [Order]) -> Bool {
  every order in orders {
    if order is :hook_to(square) { 2 <= @mast.distance_to(square) <= 5 }
  }
}

pub fn Crane.stop(edit self) {
  @orders.clear()
  @winding = 0
}

// What a crane has to report after a tick. When it's stopped, it forgets the rest of its orders.
pub type Report = finished | stopped(Obstacle) | landed_hard(Noise)

// `idle` says, for each cab, whether its crane has no orders.
pub fn Crane.work(edit self, edit site: Site, idle: [Bool]) -> Report? {
  spec queued = old @orders
  spec next = queued.find_where(order => not is_satisfied(order, old @load, old site, idle))

  // A crane never gains or loses a sleeper, and moves no girder but its own.
  claim site.sleepers.size == (old site).sleepers.size
    and site.girders.size == (old site).girders.size
  claim every i in 0..site.girders.size { i == @load or site.girders[i] == (old site).girders[i] }

  // Everyone keeps their spot on their girder, and only this load's riders may be turned.
  claim every i, was in (old site).sleepers {
    heading = if was.footing.girder == @load { site.sleepers[i].heading } else { was.heading }
    site.sleepers[i] == Sleeper { ..was, heading }
  }

  // The hook goes one square at most, so it can't jump, and only to a square in its reach.
  claim every i, was in (old site).girders {
    hook = site.girders[i].middle
    hook == was.middle or (was.middle.distance_to(hook) == 1 and 2 <= @mast.distance_to(hook) <= 5)
  }

  // Without orders, or when it's stopped, it moves nothing and has no orders left.
  claim if old @orders.is_empty() or result is some(:stopped(_)) {
    site == old site and @orders.is_empty()
  }

  // A load never comes down faster than a level at a time without a bang. That carries 2 squares
  // from the hook, and 2 more for each level.
  claim if result is some(:landed_hard(noise)) {
    fallen = (old site).girders[@load].level - site.girders[@load].level
    fallen >= 1 and noise.square == site.girders[@load].middle and noise.range == 2 + 2 * fallen
  } else {
    every i, was in (old site).girders { site.girders[i].level >= was.level - 1 }
  }

  // Whatever it has just done, it never keeps a `to` or a `level` that's met for its next turn.
  claim if @orders.first() is some(order) and order is :hook_to(_) | :hoist_to(_) {
    not is_satisfied(order, @load, site, idle)
  }

  // It never gains a cue.
  claim every cue: Cue {
    if @orders.has(:wait_for(cue)) { queued.has(:wait_for(cue)) }
  }

  // A cue is passed only if it and all before it are met as the turn starts. Otherwise it's kept,
  // with all that's behind it, unless the crane is stopped.
  claim every i, order in queued {
    if order is :wait_for(_) and next is some(at) and at <= i and result is not some(:stopped(_)) {
      kept = queued.size - i
      kept <= @orders.size and @orders[@orders.size - kept..] == queued[i..]
    }
  }

  // At a cue that isn't met, the crane does nothing. Those that are met take no time, so any other
  // order that comes next is worked on in this turn.
  claim match next {
    none => site == old site and @orders.is_empty()
    some(at) if queued[at] is :wait_for(_) =>
      site == old site and @orders == queued[at..] and @winding == old @winding
    some(_) => Crane.advance.calls.size == 1
  }

  claim before Crane.advance(worker, _) { next is some(at) and worker.orders == queued[at..] }

  if @orders.is_empty() { return none }

  @skip_met_orders(site, idle, :start_of_turn)
  order = @orders.first() else return :finished
  if order is :wait_for(_) { return none }

  report = @advance(edit site)
  @skip_met_orders(site, idle, :end_of_turn)
  if report is none and @orders.is_empty() { :finished } else { report }
}

// Whether there's nothing left to do for this order.
spec fn is_satisfied(order: Order, load: Int, site: Site, idle: [Bool]) -> Bool {
  match order {
    :wait_for(:rider) => any sleeper in site.sleepers { sleeper.footing.girder == load }
    :wait_for(:clear) => every sleeper in site.sleepers { sleeper.footing.girder != load }
    :wait_for(:crane(cab)) => idle.get(Int(cab)) == true
    :hook_to(square) => site.girders.get(load)?.middle == square
    :hoist_to(level) => site.girders.get(load)?.level == level
    :repeat(_, _) | :wait(_) | :drop => false
  }
}

type Stage = start_of_turn | end_of_turn

// At the end of a turn, a cue is left even if it's met. The sleepers and the other cranes move
// before the next order could start, so by then it may not be. A `to` or a `level` stays met.
fn Crane.skip_met_orders(edit self, site: Site, idle: [Bool], stage: Stage) {
  spec next = (old @orders).find_where(order => {
    not is_satisfied(order, old @load, site, idle)
      or (stage is :end_of_turn and order is :wait_for(_))
  })

  claim if next is some(at) { @orders == (old @orders)[at..] } else { @orders.is_empty() }

  while @orders.first() is some(order) and @is_met(order, site, idle) {
    if stage is :end_of_turn and order is :wait_for(_) { return }
    _ = @orders.remove(0)
  }
}

fn Crane.is_met(self, order: Order, site: Site, idle: [Bool]) -> Bool {
  claim result == is_satisfied(order, @load, site, idle)

  match order {
    :wait_for(:rider) => site.has_rider(@load)
    :wait_for(:clear) => not site.has_rider(@load)
    :wait_for(:crane(cab)) => idle[Int(cab)]
    :hook_to(square) => site.girders[@load].middle == square
    :hoist_to(level) => site.girders[@load].level == level
    :repeat(_, _) | :wait(_) | :drop => false
  }
}

// Spends one tick on the first order, and reports if the load is stopped or lands hard.
fn Crane.advance(edit self, edit site: Site) -> Report? {
  // The tick is never wasted.
  claim (old @orders)[0] is :wait_for(_) or self != old self or site != old site

  is_drop = @orders[0] is :drop
  if @next_motion(@orders[0], site.girders[@load]) is some(motion) {
    if motion is :up | :down and not is_drop and @winding < ticks_per_level - 1 {
      @winding += 1
      return none
    }

    if @move(edit site, motion) is some(obstacle) {
      @stop()
      return :stopped(obstacle)
    }
  }

  @count_off()
  if is_drop { :landed_hard(@finish_drop(edit site)) } else { none }
}

// Lets a load that has dropped one level fall on, until it docks or something is right beneath it.
// That takes no more time, but the further it falls, the further the noise carries.
fn Crane.finish_drop(self, edit site: Site) -> Noise {
  var levels = 1
  while not site.is_docked(@load) and site.move_load(@load, :down) is none { levels += 1 }
  Noise { square: site.girders[@load].middle, range: 2 + 2 * levels }
}

fn Crane.move(self, edit site: Site, motion: Motion) -> Obstacle? {
  if motion is :slide_to(square) and not jib.can_reach(@mast, square) { return :limit }
  site.move_load(@load, motion)
}

fn Crane.next_motion(self, order: Order, load: Girder) -> Motion? {
  hook = load.middle
  match order {
    :repeat(:swing_left, _) => :slide_to(jib.swung_left(@mast, hook))
    :repeat(:swing_right, _) => :slide_to(jib.swung_right(@mast, hook))
    :repeat(:extend, _) => :slide_to(jib.extended(@mast, hook))
    :repeat(:retract, _) => :slide_to(jib.retracted(@mast, hook))
    :repeat(:raise, _) => :up
    :repeat(:lower, _) => :down
    :repeat(:turn_left, _) => :turn_left
    :repeat(:turn_right, _) => :turn_right
    :hook_to(square) => :slide_to(jib.toward(@mast, hook, square, next => load.fits_at(next)))
    :hoist_to(level) => if level > load.level { :up } else { :down }
    :drop => :down  // This is its first level, where it may be stopped like any other move.
    :wait(_) | :wait_for(_) => none
  }
}

// Records that one step of the first order has been done. A `to` or a `level` stays until it's met.
fn Crane.count_off(edit self) {
  @winding = 0
  match @orders[0] {
    :repeat(_, 1) | :wait(1) | :drop => _ = @orders.remove(0)
    :repeat(move, count) => @orders[0] = :repeat(move, count - 1)
    :wait(count) => @orders[0] = :wait(count - 1)
    :wait_for(_) | :hook_to(_) | :hoist_to(_) => {}
  }
}
