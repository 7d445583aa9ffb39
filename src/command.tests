test "every order can be typed, in any case and spacing" {
  line = "STOP,swing left, swing  right 99 ,extend 2,retract,raise 3,lower,turn left,turn right 2,"
    + "to G3,level 7,wait 5,drop,Wait Rider,wait  clear,wait crane B"
  orders: List<Order> = [
    :repeat(:swing_left, 1),
    :repeat(:swing_right, 99),
    :repeat(:extend, 2),
    :repeat(:retract, 1),
    :repeat(:raise, 3),
    :repeat(:lower, 1),
    :repeat(:turn_left, 1),
    :repeat(:turn_right, 2),
    :hook_to(Square { x: 6, y: 2 }),
    :hoist_to(7),
    :wait(5),
    :drop,
    :wait_for(:rider),
    :wait_for(:clear),
    :wait_for(:crane(:b)),
  ]
  expect parse(line) == :drive(Plan { stops_first: true, orders })
}

test "a line with any bad part is refused" {
  line = each(
    "swing",
    "raise 0",
    "raise -1",
    "wait 100",
    "wait 99999999999999999999",
    "raise 1 lower 1",
    "wait rider 2",
    "wait clear 1",
    "wait crane",
    "wait crane d",
    "wait crane b 2",
    "level 8",
    "to x1",
    "drop,",
    "drop, stop",
    "crane d",
    "say",
  )
  expect parse(line) fails Refusal { .. }
}

test "a trial takes a crane and a line of orders, in any case and spacing" {
  expect parse(" TRY \t B  Stop , drop ") == :trial(:b, Plan { stops_first: true, orders: [:drop] })
  expect parse("try c stop") == :trial(:c, Plan { stops_first: true, orders: [] })
}

test "a trial without a crane or without orders is refused with an example" {
  expect parse(each("try", "try a", "try a  ", "try to g3", "try d raise")) fails Refusal {
    reason: "Name a crane and its orders, as in: try a to g3, level 3",
  }
}

test "go is a command only when it's alone on its line" {
  expect parse(each("go", " GO\t")) == :go
  expect parse(each("go 2", "go a", "go,", "go, raise", "raise, go", "try a go")) fails Refusal {
    ..,
  }
}

test "a message may be in any language, but has to be UTF-8" {
  expect parse("say café\t晚安") == :say("café 晚安")
  expect parse(concat(["say caf", [u8(0xe9)]])) fails Refusal { .. }
}

test "no line makes the parser panic" (line: List<u8>) {
  _ = parse(line) catch _ { :look }
  _ = parse_name(line) catch _ { "" }
}

test "a name is 1 to 16 letters or digits, in lower case" {
  expect parse_name(" Abcdefghij123456 ") == "abcdefghij123456"
  expect parse_name(each("", "abcdefghij1234567", "a b", "<a>", "é")) fails Refusal { .. }
}
