import random
import ./helpers { random_orders }
import ./night { Arrival, Fate }

const only_mo: List<Arrival> = [Arrival { due: 15, door: :north_west }]

// A game that these players have joined. Its first night is the seed's, unless it's given arrivals.
fn new_game(players: [Text], seed: u32, gap: Gap, take arrivals: List<Arrival>? = none) -> Game {
  var game = Game { night: Night(arrivals else night.schedule(seed, gap)), gap, seed }
  var tx = Tx.for_test()
  for name in players { game.join(edit tx, name) }
  game
}

// Returns all that the player is then sent, or why the line was refused.
fn Game.answer_to(edit self, edit tx: Tx, name: Str, line: Str) -> Text {
  @run(edit tx, name, command.parse(line)) catch refusal { return "? {refusal.reason}" }
  @crew.take_outbox(name).text
}

// Returns what ann is told in the night's last second.
fn Game.finish_night(edit self, edit tx: Tx) -> Text {
  number = @night_number
  loop {
    @tick(edit tx)
    heard = @crew.take_outbox("ann").text
    if @night_number != number { return heard }
  }
}

test "a good night quickens the next, a bad one slows it, and each has its own doors" {
  var game = new_game(["ann"], seed: 7, gap: 30, arrivals: only_mo), tx = Tx.for_test()
  for line in ["crane a", "to g3, level 3"] { game.run(edit tx, "ann", command.parse(line)) }

  expect game.finish_night(edit tx).contains("Night 2 brings a sleeper every 21s.")
  expect game.night == Night(night.schedule(8, 21))
  expect game.finish_night(edit tx).contains("Night 3 brings a sleeper every 30s.")
  expect game.night == Night(night.schedule(9, 30))
}

// A panic in a tick would end the server, so this also has every board drawn for a watcher.
test "with three players at work, everyone hears each fate once" (seed: u32, gap: Gap) {
  var game = new_game(["a", "b", "c"], seed, gap)
  var tx = Tx.for_test(), rng = random.new(seed), heard = List.filled(3, Text(""))
  for cab in Cab.all { game.run(edit tx, cab.name, :enter(cab)) }

  game.run(edit tx, "a", :watch)
  while game.night_number == 1 {
    cab = Cab.all[rng.below(3)]
    if rng.below(8) == 0 {
      plan = Plan { stops_first: true, orders: random_orders(cab, edit rng) }
      game.run(edit tx, cab.name, :drive(plan)) catch refusal {
        expect refusal.reason == "That would leave cranes waiting in a circle."
      }
    }

    game.tick(edit tx)
    for player in Cab.all {
      heard[Int(player)].add(game.crew.take_outbox(player.name).text)
    }
  }

  for text in heard {
    in_bed = text.count("curls up in the bed")
    in_net = text.count("bounces in the net") + text.count("into the net")
    expect text.contains("* Night 1 is over: {in_bed} in bed, {in_net} in the net.")
  }
}

// The orders may be another crane's, and so out of reach, or too many, or not orders at all.
fn random_line(cab: Cab, edit rng: random.Rng) -> Text {
  orders = words.orders(random_orders(if rng.below(8) == 0 { :b } else { cab }, edit rng))
  match rng.below(10) {
    0 => "stop"
    1 => "{orders}, Go  home"
    2 => orders + ", wait".repeat(29)
    3..=6 => "stop, {orders}"
    else => orders
  }
}

test "a trial changes nothing, and is answered just as the orders then are" (seed: u32, gap: Gap) {
  names: List<Text> = ["a", "b", "c", "visitor"]
  var game = new_game(names, seed, gap), tx = Tx.for_test(), rng = random.new(seed)
  for cab in Cab.all { game.run(edit tx, cab.name, :enter(cab)) }

  while game.night_number == 1 {
    for name in names { _ = game.crew.take_outbox(name) }
    cab = Cab.all[rng.below(3)]
    line = random_line(cab, edit rng)
    before = (game.night, game.cabs, game.ticks)
    tried = game.answer_to(edit tx, names[rng.below(4)], "try {cab.name} {line}")
    expect (game.night, game.cabs, game.ticks) == before
    expect not names.any(name => game.crew.has_output(name))

    given = game.answer_to(edit tx, cab.name, line)
    expect tried == given.replace("* {cab.name}: crane", "If so, crane")
    for _ in 0..rng.below(16) { game.tick(edit tx) }
  }
}

// What a go should do, found by typing the tried line in its crane, in this copy of the game.
// Returns the player's answer, what a bystander hears, and the night that's left.
fn type_in_cab(take game: Game, name: Str, cab: Cab, line: Str) -> (Text, Text, Night) {
  var tx = Tx.for_test()
  climbing = game.answer_to(edit tx, name, "crane {cab.name}")
  if climbing.starts_with("? ") { return (climbing, "", game.night) }

  _ = game.crew.take_outbox("bystander")
  answer = game.answer_to(edit tx, name, line)
  (answer, game.crew.take_outbox("bystander").text, game.night)
}

test "a go is answered just as its line would be in that crane now" (seed: u32, gap: Gap) {
  names: List<Text> = ["ann", "bob", "cat"]
  everyone = names + ["bystander"]
  var game = new_game(everyone, seed, gap)
  var tx = Tx.for_test(), rng = random.new(seed), tried = Map<Text, (Cab, Text)>()

  for _ in 0..100 {
    for name in everyone { _ = game.crew.take_outbox(name) }
    (name, cab) = (names[rng.below(3)], Cab.all[rng.below(3)])
    match rng.below(12) {
      0 => _ = game.answer_to(edit tx, name, "crane {cab.name}")
      1 => _ = game.answer_to(edit tx, name, random_line(cab, edit rng))
      2 => {
        game.leave(edit tx, name)
        game.join(edit tx, name)
        tried.swap_remove(name)
      }
      3 => for _ in 0..rng.below(100) { game.tick(edit tx) }
      4..=7 => {
        line = random_line(cab, edit rng)
        answer = game.answer_to(edit tx, name, "try {cab.name} {line}")
        if answer.starts_with("If so") { tried[name] = (cab, line) }
      }
      else => {
        expected = if tried.get(name) is some((tried_cab, line)) {
          type_in_cab(game, name, tried_cab, line)
        } else {
          (Text("? Try some orders first, as in: try a to g3, level 3"), Text(""), game.night)
        }

        var seats = copy game.cabs
        answer = game.answer_to(edit tx, name, "go")
        expect (answer, game.crew.take_outbox("bystander").text, game.night) == expected
        if not answer.starts_with("? ") {
          tried.swap_remove(name)
          seats.note_activity(name, game.ticks)
        }

        expect game.cabs == seats
      }
    }
  }
}

// What becomes of a sleeper if no more orders are given.
data Ending { id: Size, fate: Fate, ticks: Int, is_covered: Bool }

// This plays the night out, and doesn't use the forecast. They come soonest first.
fn endings(present: Night) -> List<Ending> {
  var future = present, riders = Set<Size>(), found = List<Ending>()
  while not future.is_over() {
    for event in future.tick() {
      if event is :boards(id, cab) and not future.is_idle(cab) { riders.add(id) }

      if event is :leaves(id, fate, _) {
        is_covered = id <= present.arrived or riders.has(id)
        found.push(Ending { id, fate, ticks: future.now - present.now, is_covered })
      }
    }
  }

  found
}

table verb_for(fate: Fate) -> Str {
  :in_bed      => "reaches the bed"
  :fell        => "FALLS"
  :woken       => "WOKEN"
  :out_at_dawn => "STILL OUT"
}

// What a line has done to one sleeper, and whether the crew has to be warned of it.
table Harm                     | needs_warning: Bool {
  unharmed                     | false
  loses_bed_but_is_not_covered | false
  was_already_about_to_fall    | false
  falls_soon                   | true
  falls_soon_and_loses_bed     | true
  loses_bed_in_a_later_fall    | true
  loses_bed_without_a_fall     | true
}

fn harm_done(was: Ending, now: Ending) -> Harm {
  loses_bed = was.fate is :in_bed and now.fate is not :in_bed
  if not was.is_covered {
    return if loses_bed { :loses_bed_but_is_not_covered } else { :unharmed }
  }

  if now.fate is :fell and now.ticks <= 9 {
    if was.fate is :fell and was.ticks <= 9 { return :was_already_about_to_fall }
    return if loses_bed { :falls_soon_and_loses_bed } else { :falls_soon }
  }

  if not loses_bed { return :unharmed }
  if now.fate is :fell { :loses_bed_in_a_later_fall } else { :loses_bed_without_a_fall }
}

// Random orders alone seldom get anyone to bed.
const helpful_lines: List<(Cab, Text)> = [
  (:a, "stop, level 5, to g3, level 3"),
  (:a, "stop, level 5, to g3, level 3, wait 99, wait 99"),
  (:a, "stop, level 5, to g3, level 3, wait rider, raise"),
  (:a, "stop, level 5, to g3, level 3, wait rider, raise, drop, raise, drop"),
  (:c, "stop, level 5, to q3, wait rider, lower 2"),
]

// Gives lines all through a night, and checks who is warned. Returns each line's harms.
fn check_warnings(seed: u32, gap: Gap) -> List<List<Harm>> {
  var game = new_game(["ann", "bob"], seed, gap)
  var tx = Tx.for_test(), rng = random.new(seed), harms_by_line = List<List<Harm>>()

  while not game.night.is_over() {
    any_cab = Cab.all[rng.below(3)]
    (cab, line) = helpful_lines.get(rng.below(10)) else (any_cab, random_line(any_cab, edit rng))
    _ = game.answer_to(edit tx, "ann", "crane {cab.name}")
    _ = game.crew.take_outbox("bob")
    before = endings(game.night)
    answer = game.answer_to(edit tx, "ann", line)

    var harms = List<Harm>(), warned = List<Ending>()
    for now in endings(game.night) {
      was = before.first_where(one => one.id == now.id) else panic("they weren't going to come")
      harm = harm_done(was, now)
      harms.push(harm)
      if harm.needs_warning { warned.push(now) }
    }

    // The warnings end what everyone hears, and ann's own lines don't repeat them.
    heard = game.crew.take_outbox("bob").text
    warnings = heard.lines().filter(text => not text.contains("crane "))
    expect warnings.size == warned.size and heard.lines().last_items(warned.size) == warnings
    expect answer.starts_with(heard)
    for i, now in warned {
      name = words.sleeper_name(now.id)
      expect warnings[i].starts_with("! {name}, ") and not answer.contains("  {name}, ")
      expect warnings[i].contains(verb_for(now.fate)) and warnings[i].ends_with(" in {now.ticks}s")
    }

    harms_by_line.push(harms)
    for _ in 0..rng.below(12) { _ = game.night.tick() }
  }

  harms_by_line
}

test "everyone is warned of just the covered sleepers that a line harms" (seed: u32, gap: Gap) {
  _ = check_warnings(seed, gap)
}

test "the random lines do every kind of harm, and some harm several sleepers at once" {
  var lines = List<List<Harm>>()
  for seed in 0..20 { lines.append(check_warnings(u32(seed), 12)) }

  missing = Harm.all.filter(harm => not lines.any(harms => harms.has(harm)))
  expect missing == []
  expect lines.any(harms => harms.count(harm => harm.needs_warning) > 1)
}

test "a trial is kept through a change of cab, other orders and the end of the night" {
  var game = new_game(["ann"], seed: 1, gap: 48, arrivals: only_mo), tx = Tx.for_test()
  for line in ["try c raise", "crane c", "lower", "leave", "crane a"] {
    game.run(edit tx, "ann", command.parse(line))
  }

  _ = game.finish_night(edit tx)
  expect game.answer_to(edit tx, "ann", "go")
    .starts_with("* ann: crane C will be at r9 level 6 east-west in 3s.\n")
}

test "a full site can all say their longest line at once, whatever its bytes, and drop nobody" {
  line = concat(["say ", List.filled(396, each(u8('z'), u8(0xff)))])
  var game = new_game([], seed: 0, gap: 48, arrivals: []), tx = Tx.for_test()
  names = List.filled_by(256, i => i.zero_pad(16))
  for name in names { expect game.crew.add(name) }
  for name in names {
    game.run(edit tx, name, command.parse(line) catch _ { continue })
  }

  for name in names { expect not game.crew.take_outbox(name).is_last }
}
