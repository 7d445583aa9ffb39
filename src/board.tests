import ./command

fn crane_a_line(seats: Cabs) -> Text {
  tonight = Night([])
  lines = draw(tonight, forecast.of(tonight), seats, "viewer")
  lines.lines().first_where(line => line.starts_with("Crane A")) else panic("crane A isn't listed")
}

fn with_operator(name: Str) -> Cabs {
  var seats = Cabs()
  expect seats.enter(name, :a, 0)
  seats
}

test "a player called free doesn't make their crane look free" {
  expect crane_a_line(with_operator("free")) != crane_a_line(Cabs())
}

// It takes the names from the line itself, so it holds however that's worded.
test "no name can pass for an empty cab" {
  empty = crane_a_line(Cabs())
  for start in 0..empty.size {
    for end in start..=empty.size {
      name = command.parse_name(empty[start..end]) catch _ { continue }
      expect crane_a_line(with_operator(name)) != empty
    }
  }
}
