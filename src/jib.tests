import ./helpers { squares_in_reach }

const mast = Square { x: 5, y: 5 }

expect swung_right(mast, Square { x: 5, y: 3 }) == Square { x: 6, y: 3 }
expect swung_left(mast, Square { x: 7, y: 7 }) == Square { x: 7, y: 6 }
expect extended(mast, Square { x: 6, y: 3 }) == Square { x: 6, y: 2 }
expect retracted(mast, Square { x: 2, y: 8 }) == Square { x: 3, y: 7 }

test "the hook gets from any square in reach to any other, without leaving its reach" {
  fits = each(true, false)
  squares = squares_in_reach(mast)
  for start in squares {
    for target in squares {
      var hook = start, moves = 0
      while hook != target {
        hook = toward(mast, hook, target, _ => fits)
        moves += 1
        expect can_reach(mast, hook) and moves <= 20
      }
    }
  }
}
