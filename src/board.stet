// The site board: the map, the score, the cranes, and how each walk will end.
import ./cabs { Cabs }
import ./forecast { Forecast }
import ./layout { Cab }
import ./map
import ./night { Night }
import ./words

pub fn draw(tonight: Night, outlook: Forecast, seats: Cabs, viewer: Str) -> Text {
  paused = if seats.operators.is_empty() {
    " Time stands still until someone takes a crane."
  } else {
    ""
  }

  var lines: List<Text> = [
    map.draw(tonight, outlook, seats.cab_of(viewer)),
    "Dawn in {night.dawn - tonight.now}s. {words.tally(tonight.tally)}.{paused}",
  ]

  for cab in Cab.all {
    operator = seats.operators.get(cab)?.name else "free cab"  // No name has a space.
    lines.push("Crane {cab.letter} ({operator}): {words.position(tonight.load(cab))}")
    orders = tonight.crane(cab).orders
    if not orders.is_empty() {
      lines.push("  {words.intention(outlook.lift(cab))}")
      lines.push("  orders: {words.orders(orders)}")
    }
  }

  for walk in outlook.walks { lines.push(words.walk(tonight, walk)) }
  lines.join("\n")
}
