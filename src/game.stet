// The state that all connections share, and what each command does to it. A change runs on a draft,
// so if it's refused or panics, the state stays as it was.
import shared_state { SharedState, Tx, Visitor }
import ./command { Command, Refusal }
import ./crew { Crew }

pub shared port Shared = SharedState<Game>

pub type Game { pub crew: Crew = Crew() }

fn Game.visit_tables(edit self, edit visitor: Visitor) { @crew.visit_tables(edit visitor) }

pub fn new() -> SharedState<Game> { shared_state.new(Game {}, Game.visit_tables) }

pub fn Game.join(edit self, edit tx: Tx, name: Str) fails Refusal {
  if not @crew.add(name) { fail Refusal { reason: "That name is taken." } }
  @crew.tell_everyone(edit tx, "* {name} clocks in.")
}

pub fn Game.leave(edit self, edit tx: Tx, name: Str) {
  @crew.remove(name)
  @crew.tell_everyone(edit tx, "* {name} clocks out.")
}

pub fn Game.run(edit self, edit tx: Tx, name: Str, command: Command) {
  match command {
    :say(message) => @crew.tell_everyone(edit tx, "<{name}> {message}")
    :quit => @crew.say_goodbye(edit tx, name)
  }
}
