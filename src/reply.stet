// What a line of orders is answered with.
import ./forecast
import ./layout { Cab }
import ./night { Night }
import ./words

pub data Reply {
  news: Text,         // for everyone: what this crane will do, and the warnings that it causes
  walks: List<Text>,  // for whoever typed the line: what it does for the other sleepers
}

// The two nights are the same but for this crane's orders.
pub fn of(before: Night, after: Night, cab: Cab) -> Reply {
  (expected, outlook) = (forecast.of(before), forecast.of(after))
  var news = "crane {cab.letter} {words.intention(outlook.lift(cab))}."
  for other in Cab.all {
    // It's the words that are compared, so that a warning never just repeats the old forecast.
    intention = words.intention(outlook.lift(other))
    if other != cab and intention != words.intention(expected.lift(other)) {
      news.add("\n! That changes crane {other.letter}: it {intention}.")
    }
  }

  spoiled = outlook.spoiled_since(expected)
  for walk in spoiled { news.add("\n! {words.walk(after, walk)}") }

  others = outlook.walks_for(cab).filter(walk => not spoiled.has(walk))
  Reply { news, walks: others.map(walk => "  {words.walk(after, walk)}") }
}
