// Draws the site from above, with three characters for each square.
import ./forecast { Forecast, Walk }
import ./girder { Girder }
import ./jib
import ./layout { Cab }
import ./night { Night }
import ./space { Heading, Square }
import ./words

pub const legend = """
  =3= |3|  bolted girder, on level 3    -5-(A)-5-  crane A's load, on level 5
  @M>      sleeper M, walking east      > < ^ v    their coming footsteps
  z3z      bed, on level 3              !          where they'll step off
  [A] ###  mast, column                  .         open air in your hook's reach
  """

// The dots show the reach of the viewer's crane, or of every crane if they have none.
pub fn draw(tonight: Night, outlook: Forecast, viewer: Cab?) -> Text {
  var canvas = Canvas { squares: List.filled(space.width * space.depth, "   ") }
  canvas.draw_reach(tonight, viewer)
  canvas.draw_building(tonight)
  canvas.draw_footsteps(outlook.walks)
  for sleeper in tonight.site.sleepers {
    mark = "@{words.sleeper_name(sleeper.id).first_bytes(1)}{arrow(sleeper.heading)}"
    canvas.put(tonight.site.square(sleeper.footing), mark)
  }

  canvas.text()
}

type Canvas { squares: List<Text> }

fn index_of(square: Square) -> Int {
  require square.is_on_site()

  square.y * space.width + square.x
}

fn Canvas.put(edit self, square: Square, mark: Str) { @squares[index_of(square)] = mark }

fn Canvas.draw_reach(edit self, tonight: Night, viewer: Cab?) {
  for cab in Cab.all.filter(cab => viewer is none or viewer == cab) {
    for y in 0..space.depth {
      for x in 0..space.width {
        square = Square { x, y }
        if jib.can_reach(tonight.crane(cab).mast, square) { @put(square, " . ") }
      }
    }
  }
}

// This goes from the ground up, so that whatever is highest shows.
fn Canvas.draw_building(edit self, tonight: Night) {
  for level in 1..=space.top_level {
    for index, girder in tonight.site.girders {
      if girder.level == level { @draw_girder(girder, Cab.all.get(index)) }
    }

    for fixture in tonight.site.fixtures {
      if fixture.kind == :bed(level) { @put(fixture.square, "z{level}z") }
      if fixture.kind == :column { @put(fixture.square, "###") }
    }
  }

  for cab in Cab.all { @put(tonight.crane(cab).mast, "[{cab.letter}]") }
}

fn Canvas.draw_girder(edit self, girder: Girder, cab: Cab?) {
  edge = edge_mark(girder.is_load, girder.facing.is_east_west())
  for offset in -girder.arm..=girder.arm {
    @put(girder.square(offset), "{edge}{girder.level}{edge}")
  }

  if cab is some(owner) { @put(girder.middle, "({owner.letter})") }
}

table edge_mark(is_load: Bool, is_east_west: Bool) -> Str {
  false | true  => "="
  false | false => "|"
  true  | true  => "-"
  true  | false => ":"
}

// A footstep takes only a square's last character, so that its level still shows. Falls come
// last, so that nobody else's footstep can hide one.
fn Canvas.draw_footsteps(edit self, walks: [Walk]) {
  for walk in walks {
    for step in walk.footsteps { @annotate(step.square, arrow(step.heading)) }
  }

  for walk in walks {
    if walk.fate is :fell { @annotate(walk.square, "!") }
  }
}

fn Canvas.annotate(edit self, square: Square, mark: Str) {
  @put(square, "{@squares[index_of(square)].first_bytes(2)}{mark}")
}

table arrow(heading: Heading) -> Str {
  :north => "^"
  :east  => ">"
  :south => "v"
  :west  => "<"
}

fn Canvas.text(self) -> Text {
  var columns: Text = "  "
  for x in 0..space.width { columns.add("  {Square { x, y: 0 }.name().first_bytes(1)}") }

  var lines: List<Text> = [columns]
  for y in 0..space.depth {
    row = @squares[y * space.width..(y + 1) * space.width].join("")
    lines.push("{"{y + 1}".pad_start(2)} {row}".trim_end())
  }

  lines.join("\n")
}
