fn crane_a_line(seats: Cabs) -> Text {
  tonight = Night([])
  lines = draw(tonight, forecast.of(tonight), seats, "viewer")
  lines.lines().first_where(line => line.starts_with("Crane A")) else panic("crane A isn't listed")
}

fn with_operator(name: Str) -> Cabs {
  var seats = Cabs()
  expect seats.enter(name, :a, 0)
  seats
}

test "a player called free doesn't make their crane look free" {
  expect crane_a_line(with_operator("free")) != crane_a_line(Cabs())
}
