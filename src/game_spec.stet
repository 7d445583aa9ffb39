// The terms of the claims on Game.run, in the same order. Each is asked of the game as it was
// before `name` sent the command. They repeat the rules' numbers on purpose, and the code never
// uses them.
part of game

// An operator is at work for 120 seconds after they were last active.
spec fn Game.is_worked_by_another(self, name: Str, cab: Cab) -> Bool {
  @cabs.operators.get(cab) is some(operator)
    and operator.name != name
    and @ticks < operator.last_active + 120
}

// Who's in a cab once the command is accepted. Their 120 seconds start again on climbing in and at
// each order or `go`, and at nothing else.
spec fn Game.operator_after(self, name: Str, request: Command, cab: Cab) -> Operator? {
  sitting = @cabs.operators.get(cab)
  at_work = Operator { name, last_active: @ticks }
  match request {
    :enter(wanted) if wanted == cab => at_work
    :drive(_) | :go if sitting?.name == name => at_work
    :enter(_) | :climb_down if sitting?.name == name => none
    else => sitting
  }
}

// A player's orders are for the crane that they sit in, and a `go` gives their trial's to the crane
// that it named.
spec fn Game.plan_given(self, name: Str, request: Command, cab: Cab) -> Plan? {
  tried = @trials.get(name)
  match request {
    :drive(plan) if @cabs.operators.get(cab)?.name == name => plan
    :go if tried?.cab == cab and not @is_worked_by_another(name, cab) => tried?.plan
    else => none
  }
}

spec fn Game.orders_after(self, cab: Cab, plan: Plan) -> [Order] {
  if plan.stops_first { plan.orders } else { @night.cranes[Int(cab)].orders + plan.orders }
}

// Whether the orders would be too many, out of reach or a circle.
spec fn Game.is_bad_plan(self, cab: Cab, plan: Plan) -> Bool {
  wanted = @orders_after(cab, plan)
  wanted.size > 32
    or not @night.cranes[Int(cab)].reaches(plan.orders)
    or @night.has_circle_if(cab, wanted)
}
