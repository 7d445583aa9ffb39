import ./helpers { at }
import ./night_model

test "the map shows the building, the loads, the sleepers and their footsteps" {
  var tonight = Night([
    night.Arrival { due: 6, door: :north_west },
    night.Arrival { due: 30, door: :south_east },
  ])

  tonight.add_orders(:a, [:hook_to(at("g3")), :hoist_to(3)])
  tonight.add_orders(:b, [:repeat(:turn_left, 1), :repeat(:swing_right, 3)])
  for _ in 0..9 { _ = tonight.tick() }
  expect draw(tonight, forecast.of(tonight), :a) == """
        a  b  c  d  e  f  g  h  i  j  k  l  m  n  o  p  q  r  s  t  u  v  w
     1
     2  .  .  .  .  .  .  .  .  .  .  .
     3 =3=@M>=3>=3>=3>-3>(A>-3>=3>=3>=3>z3z=3==3==3=         =5==5==5==5==5=
     4  .  .  . ### .  .  .  .  .  .  .
     5  .  .  .  .  .  .  .  .  .  .  .       :5:
     6  .  .  .  .           .  .  .  .       (B)|3|
     7  . z4z .  .    [A]    .  . z2z . [B]   :5:|3|      [C]         ###
     8  .  .  .  .           .  . |2| .          |3|
     9  .  .  . |4| .  .  .  .  . |2| .                -5-(C)-5-
    10  .  .  . |4| .  .  .  .  . |2| .
    11  .  .  . |4| .  .  .  . ###=2==2==2=                  =2!=2<=2<=2<=2<
    12  .  .  . |4| .  .  .  .  .  .  .
    13          |4|
    """
}

test "the highest girder on a square is the one that shows, down to level 1" {
  var tonight = Night([])
  tonight.add_orders(:a, [:hook_to(at("f3"))])
  tonight.add_orders(:b, [:hook_to(at("q3")), :hoist_to(1), :hook_to(at("p3"))])
  for _ in 0..30 { _ = tonight.tick() }
  expect draw(tonight, forecast.of(tonight), none).lines()[3]
    == " 3 =3==3==3==3=-5-(A)-5- . =3==3==3=z3z=3==3==3=(B)-1- . =5==5==5==5==5="
}

test "a fall is marked even where a later sleeper will cross safely" {
  var tonight = Night([15, 39].map(due => night.Arrival { due, door: :south_east }))
  tonight.add_orders(:c, [:hook_to(at("q11")), :hoist_to(2)])
  tonight.add_orders(:b, [:wait(25), :hook_to(at("n11")), :hoist_to(2)])
  for _ in 0..30 { _ = tonight.tick() }

  outlook = forecast.of(tonight)
  expect outlook.walks.map(walk => (walk.fate, walk.square))
    == [(:fell, at("p11")), (:in_bed, at("j7"))]
  expect draw(tonight, outlook, none).lines()[11].ends_with("-2!(C<@M<=2<=2<=2<=2<=2<")
}

test "in any night, the map shows everyone who's out and every fall to come" (seed: Int) {
  var pair = night_model.Pair(seed)
  while not pair.real.is_over() {
    if pair.real.now % 13 == seed.floor_mod(13) { check_marks(pair.real) }
    _ = pair.tick()
  }
}

fn check_marks(tonight: Night) {
  // The model's crowds can outnumber the names.
  if tonight.arrived > 26 { return }

  outlook = forecast.of(tonight)
  rows = draw(tonight, outlook, none).lines()
  occupied = tonight.site.sleepers.map(sleeper => tonight.site.square(sleeper.footing))
  for square in occupied { expect rows[1 + square.y][3 + 3 * square.x] == '@' }
  for walk in outlook.walks {
    if walk.fate is :fell and not occupied.has(walk.square) {
      expect rows[1 + walk.square.y][5 + 3 * walk.square.x] == '!'
    }
  }
}
