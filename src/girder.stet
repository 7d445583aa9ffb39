// A girder is a straight row of squares on one level.
import ./space { Heading, Level, Square, Zone }

const max_arm = 3

// A spot on a girder, in steps from its middle toward the way that it faces.
pub type Offset = Int where -max_arm <= it <= max_arm
pub type Arm = Int where 1 <= it <= max_arm

pub data Girder {
  middle: Square,
  level: Level,
  facing: Heading,
  arm: Arm = 1,           // how many squares it reaches on each side of its middle
  is_load: Bool = false,  // A load hangs by its middle from a crane. Other girders are bolted in.
} where middle.is_on_site()

pub fn Girder.square(self, offset: Offset) -> Square { @middle.moved(@facing, offset) }

pub fn Girder.zone(self) -> Zone {
  // The zone has all of the girder in it.
  claim every offset in -@arm..=@arm { result.holds(@square(offset).x, @square(offset).y, @level) }

  Zone.at(@square(-@arm), @level).joined(Zone.at(@square(@arm), @level))
}

pub fn Girder.offset_of(self, square: Square) -> Offset? {
  claim if result is some(offset) { -@arm <= offset <= @arm and @square(offset) == square }
  claim (result is not none) == @zone().holds(square.x, square.y, @level)

  if not @zone().touches(Zone.at(square, @level)) { return none }
  (square.x - @middle.x) * @facing.dx + (square.y - @middle.y) * @facing.dy
}

fn Girder.is_end(self, square: Square) -> Bool {
  square == @square(@arm) or square == @square(-@arm)
}

fn Girder.runs(self, heading: Heading) -> Bool { @facing.is_east_west() == heading.is_east_west() }

// Whether a step from `square` leads off an end of this girder and onto an end of the other. The
// two may be in a line or at a corner, but not side by side.
pub fn Girder.meets(self, other: Girder, square: Square, heading: Heading) -> Bool {
  @level == other.level
    and @is_end(square)
    and other.is_end(square.moved(heading))
    and (@runs(heading) or other.runs(heading))
}

// A load's cable runs straight up from its middle.
pub fn Girder.cable(self) -> Zone { Zone.upright(@middle, @level + 1, space.sky) }

pub fn Girder.has_cable_in(self, zone: Zone) -> Bool { @is_load and @cable().touches(zone) }

pub type Motion = slide_to(Square) | up | down | turn_left | turn_right

// The way that something on a girder points after the motion.
pub fn Motion.turned(self, heading: Heading) -> Heading {
  match self {
    :turn_left => heading.left()
    :turn_right => heading.right()
    :slide_to(_) | :up | :down => heading
  }
}

pub fn Girder.fits_at(self, middle: Square) -> Bool { @after(:slide_to(middle)) is not none }

// Returns none if the girder would leave the site.
pub fn Girder.after(self, motion: Motion) -> Girder? {
  middle = if motion is :slide_to(square) { square } else { @middle }
  level = match motion {
    :up => @level + 1
    :down => @level - 1
    :slide_to(_) | :turn_left | :turn_right => @level
  }

  if not middle.is_on_site() { return none }
  moved = Girder { ..self, middle, level: try Level.of(level), facing: motion.turned(@facing) }
  if moved.zone().is_on_site() { moved } else { none }
}
