// Who sits in which crane.
import ./layout { Cab }

// An operator who gives no order for this many ticks can be relieved by anyone.
pub const doze_ticks = 120

pub data Operator { name: Text, last_active: Size }

pub type Cabs { pub readonly operators: Map<Cab, Operator> = Map() }
  // Nobody sits in two cabs.
  claim every cab, operator in @operators {
    every other_cab, other in @operators { cab == other_cab or operator.name != other.name }
  }

pub fn Cabs.new() -> Cabs { Cabs {} }

pub fn Cabs.cab_of(self, name: Str) -> Cab? {
  claim every cab: Cab { (result == cab) == (@operators.get(cab)?.name == name) }

  for cab, operator in @operators {
    if operator.name == name { return cab }
  }

  none
}

// Whether nobody else is at work in this cab.
pub fn Cabs.is_open_to(self, name: Str, cab: Cab, now: Size) -> Bool {
  sitting = @operators.get(cab) else return true
  sitting.name == name or now - sitting.last_active >= doze_ticks
}

// Moves a player into a cab, from any other. Returns false if someone else is at work there.
pub fn Cabs.enter(edit self, name: Str, cab: Cab, now: Size) -> Bool {
  claim result
    == not ((old self).operators.get(cab) is some(sitting)
      and sitting.name != name
      and now < sitting.last_active + doze_ticks)
  claim if result {
    @operators.get(cab) == Operator { name, last_active: now }
  } else {
    self == old self
  }

  // Nobody in another cab loses it.
  claim every other_cab, other in (old self).operators {
    other_cab == cab or other.name == name or @operators.get(other_cab) == other
  }

  if not @is_open_to(name, cab, now) { return false }

  @leave(name)
  @operators[cab] = Operator { name, last_active: now }
  true
}

pub fn Cabs.leave(edit self, name: Str) {
  @operators.retain((_, operator) => operator.name != name)
}

// Restarts the time until this player dozes off, if they're in a cab.
pub fn Cabs.note_activity(edit self, name: Str, now: Size) {
  claim every cab: Cab {
    sitting = (old self).operators.get(cab)
    @operators.get(cab)
      == if sitting?.name == name { Operator { name, last_active: now } } else { sitting }
  }

  if @cab_of(name) is some(cab) { @operators[cab] = Operator { name, last_active: now } }
}
