import random
import ./command
import ./crane { Cue, Move, Order }
import ./girder { Girder }
import ./jib
import ./layout { Cab }
import ./space { Heading, Level, Square }

pub fn at(name: Str) -> Square { Square.from_name(name) else panic("not a square") }

pub fn girder_at(middle: Str, level: Level, facing: Heading) -> Girder {
  Girder { middle: at(middle), level, facing }
}

pub fn load_at(middle: Str, level: Level, facing: Heading) -> Girder {
  Girder { middle: at(middle), level, facing, is_load: true }
}

pub fn squares_in_reach(mast: Square) -> List<Square> {
  List
    .filled_by(121, i => Square { x: mast.x - 5 + i % 11, y: mast.y - 5 + i / 11 })
    .filter(square => jib.can_reach(mast, square))
}

pub fn parse_orders(line: Str) -> List<Order> {
  :drive(plan) = command.parse(line) else panic("those aren't orders")
  plan.orders
}

// Some moves, now and then with a cue or two among them.
pub fn random_orders(cab: Cab, edit rng: random.Rng) -> List<Order> {
  var orders = random_moves(cab, edit rng)
  if rng.below(3) != 0 { return orders }
  if rng.below(2) == 0 {
    return orders + [:wait_for(:rider)] + random_moves(cab, edit rng)
  }

  cues = [Cue.rider, :clear, :crane(:a), :crane(:b), :crane(:c)]
  for _ in 0..=rng.below(2) {
    orders.insert(rng.below(orders.size + 1), :wait_for(cues[rng.below(cues.size)]))
  }

  orders
}

// A docking or a nudge, so that sleepers often get aboard and then have something happen to them.
fn random_moves(cab: Cab, edit rng: random.Rng) -> List<Order> {
  docks: List<(Str, Level)> = match cab {
    :a => [("g3", 3), ("d7", 4)]
    :b => [("g3", 3), ("q3", 5), ("n11", 2)]
    :c => [("q3", 5), ("q11", 2)]
  }

  (square, level) = docks[rng.below(docks.size)]
  match rng.below(10) {
    0 | 1 => [:repeat(Move.all[rng.below(Move.all.size)], 1 + rng.below(3))]
    2 => [:wait(1 + rng.below(9)), :drop]
    3 => [:hook_to(random_square(cab, edit rng))]
    4 => [:hoist_to(7), :hook_to(random_square(cab, edit rng)), :drop, :hoist_to(1 + rng.below(7))]
    else => [:hoist_to(7), :hook_to(at(square)), :hoist_to(level)]
  }
}

fn random_square(cab: Cab, edit rng: random.Rng) -> Square {
  (heading, reach) = (Heading.all[rng.below(4)], 2 + rng.below(4))
  at(cab.mast).moved(heading, reach).moved(heading.right(), rng.below(2 * reach) - reach)
}
