// before-the-rain --listen HOST:PORT [--turn-time DURATION] [--seed NUMBER]
//
// Hosts push-your-luck picnics for friends who connect with a line-by-line client.

import cli
import net
import tasks
import server/listener
import ./park { Shared }
import ./secrecy  // Nothing calls it, but a release proves only what it imports.
import ./talk

type TurnTime = Duration where it >= 1s

data Options is cli.Cli {
  listen: net.Address,       // where players connect
  turn_time: TurnTime = 2m,  // how long a player may keep the others waiting
  seed: Int?,                // gives every picnic the same weather, for practice
}

// The exit code is 2 for a bad option, and 1 for any other failure.
fn main() {
  Options { listen: address, turn_time, seed } = cli.read<Options>("before-the-rain")
  with Shared = park.new(seed) {
    has_listened = listener.serve(
      address.host,
      address.port,
      talk.options,
      port => Console.line("listening on {address.line_with_port(port)}"),
      connection => talk.handle_connection(edit connection),
      talk.send_goodbye,
      background: () => park.keep_time(turn_time),
    )
    if not has_listened { tasks.quit(1) }
  }
}
