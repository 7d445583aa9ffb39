test "a cab is its operator's until they've dozed off" {
  var cabs = Cabs()
  expect cabs.enter("ann", :a, 0)
  expect not cabs.enter("bob", :a, 119)
  for name in ["bob", "ann"] { cabs.note_activity(name, 119) }
  expect (cabs.cab_of("ann"), cabs.cab_of("bob")) == (:a, none)
  expect not cabs.enter("bob", :a, 238)
  expect cabs.enter("bob", :a, 239)
  cabs.note_activity("ann", 239)
  expect (cabs.cab_of("ann"), cabs.cab_of("bob")) == (none, :a)
}

test "moving to another cab frees the first" {
  var cabs = Cabs()
  expect cabs.enter("ann", :a, 0) and cabs.enter("ann", :b, 0) and cabs.enter("bob", :a, 0)
  expect (cabs.cab_of("ann"), cabs.cab_of("bob")) == (:b, :a)
}
