// What stands where, and how sleepers walk and how loads move. Only this module can move anything,
// so its claims hold for the whole game.
import ./girder { Girder, Motion, Offset }
import ./space { Heading, Level, Square, Zone }

pub const restless_ticks = 30

pub type FixtureKind = column | mast | bed(Level)

pub data Fixture { kind: FixtureKind, square: Square } where square.is_on_site()

pub fn Fixture.zone(self) -> Zone {
  match @kind {
    :column | :mast => Zone.upright(@square, 1, space.sky)
    :bed(level) => Zone.at(@square, level)
  }
}

// Where someone stands. It's a spot on a girder and not a square, so they go wherever that goes.
pub data Footing { girder: Size, offset: Offset }

pub data Sleeper {
  id: Size,
  footing: Footing,
  heading: Heading,
  restless_until: Int = 0,  // Before this tick, a noise wakes them.
}

pub type Site {
  pub readonly girders: List<Girder>,
  pub readonly fixtures: List<Fixture>,
  pub readonly sleepers: List<Sleeper> = [],  // in the order that they arrived
}
  // Nobody stands on thin air.
  claim every sleeper in @sleepers { is_footing(@girders, sleeper.footing) }
  // Nobody is inside a girder or a fixture, or on the same spot as someone else.
  claim every sleeper in @sleepers {
    is_footing(@girders, sleeper.footing)
      and is_open(
        @girders,
        @fixtures,
        body(@girders[sleeper.footing.girder], sleeper.footing.offset),
      )
  }
  claim every i in 0..@sleepers.size, j in 0..i { @sleepers[i].footing != @sleepers[j].footing }
  // No girder or cable is inside another girder, or inside a fixture.
  claim is_sound(@girders, @fixtures)

fn is_footing(girders: [Girder], footing: Footing) -> Bool {
  footing.girder < girders.size
    and -girders[footing.girder].arm <= footing.offset <= girders[footing.girder].arm
}

// A sleeper fills the level above the girder that they stand on.
fn body(girder: Girder, offset: Offset) -> Zone { Zone.at(girder.square(offset), girder.level + 1) }

fn is_open(girders: [Girder], fixtures: [Fixture], zone: Zone) -> Bool {
  girders.all(girder => not girder.zone().touches(zone))
    and fixtures.all(fixture => not fixture.zone().touches(zone))
}

fn is_sound(girders: [Girder], fixtures: [Fixture]) -> Bool {
  every i in 0..girders.size {
    every j in 0..girders.size { i == j or is_clear_of(girders[i], girders[j].zone()) }
      and fixtures.all(fixture => is_clear_of(girders[i], fixture.zone()))
  }
}

fn is_clear_of(girder: Girder, zone: Zone) -> Bool {
  not girder.zone().touches(zone) and not girder.has_cable_in(zone)
}

// What the site's claims come to, square by square. This uses none of the zones or the tests above,
// so a slip in one of those can't loosen the claims unnoticed.
pub proof fn nothing_overlaps(site: Site, square: Square, level: Int) {
  spec girders = site.girders
  spec sleepers = site.sleepers
  spec has_fixture = any fixture in site.fixtures {
    fixture.square == square
      and (fixture.kind is not :bed(_) or fixture.kind is :bed(z) and z == level)
  }

  // Where there's a girder or a cable, there's no other girder and no fixture.
  claim every i, one in girders {
    if has_steel(one, square, level)
        or (one.is_load and one.middle == square and one.level < level <= 8) {
      not has_fixture
        and every j, other in girders { i == j or not has_steel(other, square, level) }
    }
  }

  // A sleeper has their girder beneath them, and the space above it to themselves.
  claim every i, sleeper in sleepers {
    if site.is_in(sleeper, square, level) {
      has_steel(girders[sleeper.footing.girder], square, level - 1)
        and not has_fixture
        and every girder in girders { not has_steel(girder, square, level) }
        and every j, other in sleepers { i == j or not site.is_in(other, square, level) }
    }
  }
}

spec fn has_steel(girder: Girder, square: Square, level: Int) -> Bool {
  (east, south) = (square.x - girder.middle.x, square.y - girder.middle.y)
  (along, across) = if girder.facing is :east | :west { (east, south) } else { (south, east) }
  level == girder.level and across == 0 and -girder.arm <= along <= girder.arm
}

spec fn Site.is_in(self, sleeper: Sleeper, square: Square, level: Int) -> Bool {
  @square(sleeper.footing) == square and @level(sleeper.footing) + 1 == level
}

pub fn Site.new(take girders: List<Girder>, take fixtures: List<Fixture>) -> Site {
  require is_sound(girders, fixtures)

  Site { girders, fixtures }
}

pub fn Site.square(self, footing: Footing) -> Square {
  @girders[footing.girder].square(footing.offset)
}

pub fn Site.level(self, footing: Footing) -> Level { @girders[footing.girder].level }

fn Site.body_at(self, footing: Footing) -> Zone { body(@girders[footing.girder], footing.offset) }

fn Site.has_room(self, zone: Zone) -> Bool {
  is_open(@girders, @fixtures, zone)
    and @sleepers.all(sleeper => not @body_at(sleeper.footing).touches(zone))
}

// Whether a girder, a fixture or a sleeper is where someone on this spot would stand.
pub spec fn Site.is_blocked(self, footing: Footing) -> Bool {
  (square, level) = (@square(footing), @level(footing) + 1)
  @has_girder_at(square, level)
    or any fixture in @fixtures { fixture.zone().holds(square.x, square.y, level) }
    or any sleeper in @sleepers { @is_in(sleeper, square, level) }
}

// Returns false if someone or something is in the doorway.
pub fn Site.admit(edit self, sleeper: Sleeper) -> Bool {
  require is_footing(@girders, sleeper.footing)
  claim result == not (old self).is_blocked(sleeper.footing)
  claim @sleepers == if result { old @sleepers + [sleeper] } else { old @sleepers }

  if not @has_room(@body_at(sleeper.footing)) { return false }
  @sleepers.push(sleeper)
  true
}

pub fn Site.remove_sleepers(edit self) { @sleepers.clear() }

pub type Step = walks(Footing) | bumps | goes_to_bed | falls

fn Site.next_step(self, sleeper: Sleeper) -> Step {
  underfoot = @girders[sleeper.footing.girder]
  here = @square(sleeper.footing)
  ahead = here.moved(sleeper.heading)
  if not @has_room(Zone.at(ahead, underfoot.level + 1)) { return :bumps }

  for index, other in @girders {
    if other.level != underfoot.level { continue }
    offset = other.offset_of(ahead) else continue
    if index == sleeper.footing.girder or underfoot.meets(other, here, sleeper.heading) {
      return :walks(Footing { girder: index, offset })
    }

    return :bumps
  }

  if @has_bed_at(ahead, underfoot.level) { :goes_to_bed } else { :falls }
}

pub fn Site.has_bed_at(self, square: Square, level: Level) -> Bool {
  claim result == (square.is_on_site() and @fixtures.has(Fixture { kind: :bed(level), square }))

  @fixtures.any(fixture => fixture.square == square and fixture.kind == :bed(level))
}

// Has one sleeper take a step. If it's into a bed or the air, they leave the site.
pub fn Site.walk(edit self, index: Size) -> Step {
  spec before = old self
  spec walker = before.sleepers[index]
  spec ahead = before.square(walker.footing).moved(walker.heading)
  spec level = before.level(walker.footing)

  claim @girders == before.girders and @fixtures == before.fixtures

  // Only a bump turns them, and nobody else is affected.
  claim match result {
    :walks(footing) => before.is_changed_to(@sleepers, index, Sleeper { ..walker, footing })
    :bumps =>
      before.is_changed_to(@sleepers, index, Sleeper { ..walker, heading: walker.heading.right() })
    :goes_to_bed | :falls => @sleepers == before.sleepers[..index] + before.sleepers[index + 1..]
  }

  // They go one square straight ahead, and never up or down.
  claim if result is :walks(footing) { @square(footing) == ahead and @level(footing) == level }

  // They cross only from an end to an end.
  claim if result is :walks(footing) and footing.girder != walker.footing.girder {
    before.is_at_end(walker.footing) and before.is_at_end(footing)
  }

  // They go on exactly when there's room, and their own girder or one that meets it is ahead.
  claim (result is :walks(_))
    == (before.has_room(Zone.at(ahead, level + 1)) and before.has_way_ahead(walker))

  // They bump only if something is there, and fall only if no girder or bed is.
  claim if result is :bumps {
    before.has_girder_at(ahead, level) or not before.has_room(Zone.at(ahead, level + 1))
  }

  claim if result is :falls {
    not before.has_girder_at(ahead, level) and not before.has_bed_at(ahead, level)
  }

  claim if result is :goes_to_bed { @fixtures.has(Fixture { kind: :bed(level), square: ahead }) }

  step = @next_step(@sleepers[index])
  match step {
    :walks(footing) => @sleepers[index].footing = footing
    :bumps => @sleepers[index].heading = @sleepers[index].heading.right()
    :goes_to_bed | :falls => _ = @sleepers.remove(index)
  }

  step
}

spec fn Site.is_changed_to(self, sleepers: [Sleeper], index: Int, changed: Sleeper) -> Bool {
  sleepers.size == @sleepers.size and every i in 0..sleepers.size {
    sleepers[i] == if i == index { changed } else { @sleepers[i] }
  }
}

spec fn Site.is_at_end(self, footing: Footing) -> Bool {
  footing.offset.abs() == @girders[footing.girder].arm
}

// Two ends meet in a line or at a corner, so the step runs along at least one of the girders.
spec fn Site.has_way_ahead(self, sleeper: Sleeper) -> Bool {
  (here, level) = (@square(sleeper.footing), @level(sleeper.footing))
  (behind, ahead) = (here.moved(sleeper.heading, -1), here.moved(sleeper.heading))
  underfoot = @girders[sleeper.footing.girder]
  has_steel(underfoot, ahead, level) or any other in @girders {
    @is_at_end(sleeper.footing)
      and has_steel(other, ahead, level)
      and other.middle.distance_to(ahead) == other.arm
      and (has_steel(underfoot, behind, level)
        or has_steel(other, ahead.moved(sleeper.heading), level))
  }
}

spec fn Site.has_girder_at(self, square: Square, level: Int) -> Bool {
  any girder in @girders { girder.zone().holds(square.x, square.y, level) }
}

// What stopped a load. A girder or a cable is given by its girder's index, and a sleeper by id.
pub type Obstacle = limit | fixture(Fixture) | girder(Size) | cable(Size) | sleeper(Size)

// Finds what's in a zone, apart from the load itself and its riders.
fn Site.obstacle_in(self, zone: Zone, load: Size) -> Obstacle? {
  claim (result is none) == @is_free_for(load, zone)

  for sleeper in @sleepers {
    if sleeper.footing.girder != load and @body_at(sleeper.footing).touches(zone) {
      return :sleeper(sleeper.id)
    }
  }

  for index, other in @girders {
    if index == load { continue }
    if other.zone().touches(zone) { return :girder(index) }
    if other.has_cable_in(zone) { return :cable(index) }
  }

  :fixture(try @fixtures.first_where(fixture => fixture.zone().touches(zone)))
}

spec fn Site.is_free_for(self, load: Int, zone: Zone) -> Bool {
  every sleeper in @sleepers {
    sleeper.footing.girder == load or not @body_at(sleeper.footing).touches(zone)
  }
    and every i in 0..@girders.size { i == load or is_clear_of(@girders[i], zone) }
    and every fixture in @fixtures { not fixture.zone().touches(zone) }
}

// Looks through all the space that the load, its cable and its riders would sweep on their way.
fn Site.obstacle_to(self, load: Size, moved: Girder) -> Obstacle? {
  claim (result is none) == @is_way_free(load, moved)

  start = @girders[load]
  if @obstacle_in(start.zone().joined(moved.zone()), load) is some(obstacle) { return obstacle }
  if @obstacle_in(start.cable().joined(moved.cable()), load) is some(obstacle) { return obstacle }
  for rider in @sleepers {
    if rider.footing.girder != load { continue }
    swept = body(start, rider.footing.offset).joined(body(moved, rider.footing.offset))
    if @obstacle_in(swept, load) is some(obstacle) { return obstacle }
  }

  none
}

spec fn Site.is_way_free(self, load: Int, moved: Girder) -> Bool {
  start = @girders[load]
  @is_free_for(load, start.zone().joined(moved.zone()))
    and @is_free_for(load, start.cable().joined(moved.cable()))
    and every rider in @sleepers {
      offset = rider.footing.offset
      rider.footing.girder != load
        or @is_free_for(load, body(start, offset).joined(body(moved, offset)))
    }
}

// Moves a load along with its riders, or else returns what's in the way and moves nothing.
pub fn Site.move_load(edit self, load: Size, motion: Motion) -> Obstacle? {
  require @girders[load].is_load
  spec before = old self

  // It moves just when the whole way is free.
  claim (result is none)
    == (before.girders[load].after(motion) is some(moved) and before.is_way_free(load, moved))
  claim if result is none {
    before.girders[load].after(motion) == @girders[load]
  } else {
    self == before
  }

  // No other girder moves.
  claim @girders.size == before.girders.size and @fixtures == before.fixtures
  claim every i in 0..@girders.size { i == load or @girders[i] == before.girders[i] }

  // Everyone keeps their spot on their girder, and only this one's riders turn with it.
  claim @sleepers.size == before.sleepers.size
  claim every i, was in before.sleepers {
    is_carried = result is none and was.footing.girder == load
    @sleepers[i]
      == if is_carried { Sleeper { ..was, heading: motion.turned(was.heading) } } else { was }
  }

  // The girder turns just as they do.
  claim if result is none {
    @girders[load].facing == motion.turned(before.girders[load].facing)
  }

  moved = @girders[load].after(motion) else return :limit
  if @obstacle_to(load, moved) is some(obstacle) { return obstacle }

  @girders[load] = moved
  @sleepers = @sleepers.map(sleeper => {
    if sleeper.footing.girder != load { return sleeper }
    Sleeper { ..sleeper, heading: motion.turned(sleeper.heading) }
  })

  none
}

pub fn Site.has_rider(self, index: Size) -> Bool {
  @sleepers.any(sleeper => sleeper.footing.girder == index)
}

// Whether an end of the girder meets another girder or a bed, so that a sleeper could get across.
pub fn Site.is_docked(self, index: Size) -> Bool {
  girder = @girders[index]
  [-girder.arm, girder.arm].any(offset => {
    end = girder.square(offset)
    Heading.all.any(heading => {
      @has_bed_at(end.moved(heading), girder.level)
        or @girders.any(other => other != girder and girder.meets(other, end, heading))
    })
  })
}

pub data Noise { square: Square, range: Int }

pub type Disturbance = stirs | wakes

// Has one sleeper hear a noise, if they're in its range. If it wakes them, they leave the site.
pub fn Site.disturb(edit self, index: Size, noise: Noise, now: Int) -> Disturbance? {
  spec before = old self
  spec hearer = before.sleepers[index]

  claim @girders == before.girders
  claim (result is not none)
    == (before.square(hearer.footing).distance_to(noise.square) <= noise.range)

  // A sound sleeper never wakes, and one who sleeps on is neither moved nor turned.
  claim match result {
    none => @sleepers == before.sleepers
    some(:stirs) => before.is_changed_to(@sleepers, index, Sleeper {
      ..hearer,
      restless_until: now + restless_ticks,
    })
    some(:wakes) => now < hearer.restless_until
      and @sleepers == before.sleepers[..index] + before.sleepers[index + 1..]
  }

  if @square(@sleepers[index].footing).distance_to(noise.square) > noise.range { return none }
  if now < @sleepers[index].restless_until {
    _ = @sleepers.remove(index)
    return :wakes
  }

  @sleepers[index].restless_until = now + restless_ticks
  :stirs
}
