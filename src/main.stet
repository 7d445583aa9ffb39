// sleepwalker --listen HOST:PORT [--tick 1s] [--seed N]
//
// Serves one building site, which everyone who connects shares.

import cli
import net
import shared_state
import tasks
import server/listener
import ./game { Shared }
import ./talk

type Tick = Duration where 1ms <= it

data Options is cli.Cli {
  listen: net.Address,  // where players connect
  tick: Tick = 1s,      // how long a second in the game really lasts
  seed: u32?,           // fixes which doors the sleepers take
}

// The exit code is 2 for a bad option, and 1 for any other failure.
fn main() {
  Options { listen: address, tick, seed } = cli.read<Options>("sleepwalker")
  with Shared = game.new(seed else u32(Random.below(1 << 32))) {
    has_listened = listener.serve(
      address.host,
      address.port,
      talk.options,
      port => Console.line("listening on {address.line_with_port(port)}"),
      connection => talk.handle_connection(edit connection),
      talk.send_goodbye,
      background: () => keep_time(tick),
    )
    if not has_listened { tasks.quit(1) }
  }
}

fn keep_time(tick: Duration) {
  while tasks.sleep(tick) is :woke {
    shared_state.change(Shared, (state, tx) => state.tick(edit tx))
  }
}
