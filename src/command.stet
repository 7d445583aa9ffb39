// Reads the lines that players type.
import ./crane { Count, Order }
import ./layout { Cab }
import ./space { Level, Square }

const max_name_size = 16

// Orders for a crane, which go after those that it has unless it `stops_first`.
pub data Plan { stops_first: Bool, orders: List<Order> }

pub type Command =
  | help
  | look
  | watch
  | enter(Cab)
  | climb_down
  | drive(Plan)
  | trial(Cab, Plan)
  | go
  | say(Text)
  | quit

// Why a line wasn't carried out, in words for the player who typed it.
pub data Refusal { reason: Text }

// Everyone sees a name, so it mustn't be able to pass for anything else.
pub fn parse_name(line: [u8]) -> Text fails Refusal {
  name = line.trim().lower_ascii()
  if not (1 <= name.size <= max_name_size and name.all(c => c.is_letter() or c.is_digit())) {
    fail Refusal { reason: "A name is 1 to {max_name_size} letters or digits." }
  }

  name.utf8_lossy()
}

pub fn parse(line: [u8]) -> Command fails Refusal {
  // Nobody is sent more than was typed. The pace of lines and the size of an outbox count on that.
  claim if succeeds and result is :say(message) { message.size <= line.size }

  typed = line.utf8() else fail Refusal { reason: "That line isn't UTF-8 text." }
  text = typed.replace("\t", " ")

  // With a control character, a message could take over someone else's terminal.
  if text.chars.any(c => c.is_unsafe_to_print()) {
    fail Refusal { reason: "That line has a control character in it." }
  }

  (verb, rest) = text.trim().cut(' ')
  if verb.equals_no_case_ascii("say") and rest is some(message) { return :say(message.trim()) }

  match text.lower_ascii().words().list() {
    [] | ["look"] => :look
    ["help" | "?"] => :help
    ["watch"] => :watch
    ["crane", letter] => :enter(parse_cab(letter))
    ["leave"] => :climb_down
    ["quit"] => :quit
    ["try", ..] => parse_trial((rest else "").lower_ascii())
    ["go"] => :go
    else => :drive(parse_plan(text.lower_ascii()))
  }
}

fn parse_trial(text: Str) -> Command fails Refusal {
  (letter, rest) = text.trim().cut(' ')
  if Cab.from_name(letter) is some(cab) and rest is some(orders) {
    return :trial(cab, parse_plan(orders))
  }

  fail Refusal { reason: "Name a crane and its orders, as in: try a to g3, level 3" }
}

fn parse_cab(letter: Str) -> Cab fails Refusal {
  Cab.from_name(letter) else fail Refusal { reason: "The cranes are A, B and C." }
}

fn parse_plan(text: Str) -> Plan fails Refusal {
  var plan = Plan { stops_first: false, orders: [] }
  for part in text.split(',') {
    if part.trim() == "stop" {
      if not plan.orders.is_empty() { fail Refusal { reason: "A stop has to come first." } }
      plan.stops_first = true
    } else {
      plan.orders.push(parse_order(part.trim()))
    }
  }

  plan
}

fn parse_order(text: Str) -> Order fails Refusal {
  words = text.words().list()
  match words {
    ["swing", "left", ..] => :repeat(:swing_left, parse_count(words[2..]))
    ["swing", "right", ..] => :repeat(:swing_right, parse_count(words[2..]))
    ["turn", "left", ..] => :repeat(:turn_left, parse_count(words[2..]))
    ["turn", "right", ..] => :repeat(:turn_right, parse_count(words[2..]))
    ["extend", ..] => :repeat(:extend, parse_count(words[1..]))
    ["retract", ..] => :repeat(:retract, parse_count(words[1..]))
    ["raise", ..] => :repeat(:raise, parse_count(words[1..]))
    ["lower", ..] => :repeat(:lower, parse_count(words[1..]))
    ["wait", "rider"] => :wait_for(:rider)
    ["wait", "clear"] => :wait_for(:clear)
    ["wait", "crane", letter] => :wait_for(:crane(parse_cab(letter)))
    ["wait", "crane"] => fail Refusal { reason: "Say which crane, as in: wait crane b" }
    ["wait", "rider" | "clear" | "crane", ..] => fail Refusal {
      reason: "A cue takes no count. Put commas between orders.",
    }
    ["wait", ..] => :wait(parse_count(words[1..]))
    ["drop"] => :drop
    ["to", name] =>
      :hook_to(Square.from_name(name) else fail Refusal { reason: "Squares go from a1 to w13." })
    ["level", number] => {
      if number.to_int() is some(n) and Level.of(n) is some(level) { return :hoist_to(level) }
      fail Refusal { reason: "Levels go from 1 to {space.top_level}." }
    }
    else => fail Refusal { reason: "I don't understand \"{text}\". Try help." }
  }
}

fn parse_count(words: [Str]) -> Count fails Refusal {
  if words.is_empty() { return 1 }
  if words is [word] and word.to_int() is some(n) and Count.of(n) is some(count) { return count }
  fail Refusal { reason: "A count is from 1 to {crane.max_count}. Put commas between orders." }
}

pub const help = """
  Sleepers step straight ahead every 3s, and turn right when they bump into
  something. They cross between girders only where two ends meet on one level.
  Get them to a bed. One bang makes them restless, and a second wakes them.
  They keep walking while they ride, so a girder holds them for just 9s.

  crane A | B | C       climb into a cab         leave      climb down
  look, or just Enter   see the site             say TEXT   talk to the crew
  watch                 see it at every step     quit       go home

  Orders queue up. Put commas between them, as in: to g3, level 3
  swing left|right [N]  around the mast (right is clockwise), 1s a square
  extend|retract [N]    away from or toward the mast, 1s a square
  raise|lower [N]       silently, 3s a level
  turn left|right [N]   spin the girder a quarter turn, rider and all, in 1s
  to SQUARE             swing and extend until the hook is there, dodging nothing
  level N               raise or lower until the girder is there
  drop                  fall until it docks or lands, in 1s, with a BANG
  wait [N]              do nothing for N seconds
  stop                  forget all orders, as in: stop, raise 2

  A cue holds back the orders behind it, and takes no time once it's met.
  It's looked at as your crane's turn starts. Each second, they go from A to C.
  wait rider            until a sleeper is on your girder
  wait clear            until nobody is
  wait crane A|B|C      until that crane has no orders left, but not in a circle

  try A|B|C ORDERS      see the reply that those orders would get, as in:
                        try c to q3, wait rider, lower 2
  A trial needs no cab and changes nothing, and only you see it.
  go                    give the orders of your latest trial to its crane, once
  Go works from any cab or none, unless someone else is working that crane.

  A reply says how the orders will end, and warns of a BANG along the way. It
  lists who's out, who's next, and who else will board while you have orders.
  If your orders change another crane's forecast, a ! line tells everyone.
  A ! line also warns everyone of each sleeper who now misses their bed, or who
  now FALLS within 9s and wasn't about to. That covers who's out, who's next, and
  who else was to board any crane while it had orders.
  Look shows the orders that each crane has left.
  """
