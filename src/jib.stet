// Where a crane's hook can go. The squares at one distance from the mast form a ring. Swinging goes
// around a ring, and extending goes out to the next, so each move is a single square.
import ./space { Square }

pub const min_reach = 2
pub const max_reach = 5

pub fn can_reach(mast: Square, hook: Square) -> Bool {
  min_reach <= mast.distance_to(hook) <= max_reach
}

// Clockwise on the map.
pub fn swung_right(mast: Square, hook: Square) -> Square {
  require hook != mast
  claim mast.distance_to(result) == mast.distance_to(hook) and hook.distance_to(result) == 1

  ring = mast.distance_to(hook)
  (east, south) = (hook.x - mast.x, hook.y - mast.y)
  if south == -ring and east < ring { return hook.moved(:east) }
  if east == ring and south < ring { return hook.moved(:south) }
  if south == ring and east > -ring { return hook.moved(:west) }
  hook.moved(:north)
}

pub fn swung_left(mast: Square, hook: Square) -> Square {
  require hook != mast
  claim swung_right(mast, result) == hook

  // A swing to the left is a swing to the right in a mirror.
  mirrored(mast, swung_right(mast, mirrored(mast, hook)))
}

fn mirrored(mast: Square, hook: Square) -> Square { Square { ..hook, x: 2 * mast.x - hook.x } }

pub fn extended(mast: Square, hook: Square) -> Square {
  require hook != mast
  claim mast.distance_to(result) == mast.distance_to(hook) + 1 and hook.distance_to(result) == 1

  trolleyed(mast, hook, 1)
}

pub fn retracted(mast: Square, hook: Square) -> Square {
  require hook != mast
  claim mast.distance_to(result) == mast.distance_to(hook) - 1 and hook.distance_to(result) == 1

  trolleyed(mast, hook, -1)
}

// Moves square to the side of the ring that the hook is on, or diagonally from a corner.
fn trolleyed(mast: Square, hook: Square, outward: Int) -> Square {
  ring = mast.distance_to(hook)
  (east, south) = (hook.x - mast.x, hook.y - mast.y)
  Square {
    x: hook.x + if east.abs() == ring { east.sign() * outward } else { 0 },
    y: hook.y + if south.abs() == ring { south.sign() * outward } else { 0 },
  }
}

// The next square on the way to `target`. It swings on the smaller of the two rings, and the
// shorter way around. It doesn't steer around anything. `fits` says whether the load would be on
// the map with its hook at a square.
pub fn toward(mast: Square, hook: Square, target: Square, fits: fn(Square) -> Bool) -> Square {
  claim hook.distance_to(result) == 1

  ring = mast.distance_to(hook)
  if mast.distance_to(target) < ring { return retracted(mast, hook) }

  var turnoff = target
  while mast.distance_to(turnoff) > ring { turnoff = retracted(mast, turnoff) }
  if hook == turnoff {
    // From a ring's corner, extending is diagonal and can pass a target that's the next square. If
    // that would take the load off the map, it goes straight there.
    outward = extended(mast, hook)
    return if hook.distance_to(target) == 1 and not fits(outward) { target } else { outward }
  }

  var halfway_around = hook
  for _ in 0..4 * ring {
    halfway_around = swung_right(mast, halfway_around)
    if halfway_around == turnoff { return swung_right(mast, hook) }
  }

  swung_left(mast, hook)
}
