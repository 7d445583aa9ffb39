test "every square's name reads back" {
  square = Square { x: each(0..width), y: each(0..depth) }
  expect Square.from_name(square.name()) == square
}

test "a name that isn't on the map is refused" {
  expect Square.from_name(each("", "a", "a0", "a14", "x1", "1a", "a-1", "é1", "a99999")) is none
}

expect Square.from_name("c2") == Square { x: 2, y: 1 }
