// The site is a grid of squares, stacked in levels. x grows to the east, and y to the south.

pub const width = 23
pub const depth = 13
pub const top_level = 7
pub const sky = top_level + 1  // This is as high as a sleeper on the top level reaches.

pub type Level = Int where 1 <= it <= top_level

pub table Heading | dx: Int | dy: Int {
  north           | 0       | -1
  east            | 1       | 0
  south           | 0       | 1
  west            | -1      | 0
}

pub table Heading.right(self) -> Heading {
  :north => :east
  :east  => :south
  :south => :west
  :west  => :north
}

pub fn Heading.left(self) -> Heading { @right().right().right() }

pub fn Heading.is_east_west(self) -> Bool { self is :east | :west }

pub data Square { x: Int, y: Int }

pub fn Square.is_on_site(self) -> Bool { 0 <= @x < width and 0 <= @y < depth }

pub fn Square.moved(self, heading: Heading, steps: Int = 1) -> Square {
  Square { x: @x + heading.dx * steps, y: @y + heading.dy * steps }
}

// The number of steps to the other square, if a diagonal step counts as one.
pub fn Square.distance_to(self, other: Square) -> Int {
  max((@x - other.x).abs(), (@y - other.y).abs())
}

// A square's name on the map is a column and a row, from "a1" in the north-west.
pub fn Square.name(self) -> Text {
  require @is_on_site()

  "{Char(u8('a' + @x))}{@y + 1}"
}

pub fn Square.from_name(name: Str) -> Square? {
  column = try name.bytes.first()
  row = try u8.of(try name.bytes[1..].parse_digits(10))
  square = Square { x: Int(column) - 'a', y: Int(row) - 1 }
  if square.is_on_site() { square } else { none }
}

// A box of space, which includes the squares and levels at its bounds.
pub data Zone { west: Int, east: Int, north: Int, south: Int, bottom: Int, top: Int }

pub fn Zone.at(square: Square, level: Int) -> Zone { Zone.upright(square, level, level) }

pub fn Zone.upright(square: Square, bottom: Int, top: Int) -> Zone {
  Zone { west: square.x, east: square.x, north: square.y, south: square.y, bottom, top }
}

// The smallest zone that holds both.
pub fn Zone.joined(self, other: Zone) -> Zone {
  Zone {
    west: min(@west, other.west),
    east: max(@east, other.east),
    north: min(@north, other.north),
    south: max(@south, other.south),
    bottom: min(@bottom, other.bottom),
    top: max(@top, other.top),
  }
}

pub fn Zone.is_on_site(self) -> Bool {
  0 <= @west and @east < width and 0 <= @north and @south < depth
}

pub spec fn Zone.holds(self, x: Int, y: Int, level: Int) -> Bool {
  @west <= x <= @east and @north <= y <= @south and @bottom <= level <= @top
}

pub fn Zone.touches(self, other: Zone) -> Bool {
  // Zones that don't touch have no place in common.
  claim every x: Int, y: Int, level: Int {
    if @holds(x, y, level) and other.holds(x, y, level) { result }
  }

  @west <= other.east
    and other.west <= @east
    and @north <= other.south
    and other.north <= @south
    and @bottom <= other.top
    and other.bottom <= @top
}
