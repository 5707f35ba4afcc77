// melons --listen HOST:PORT
//
// Serves Thumping for the Middle to players who connect with a line-by-line client.

import cli
import net
import tasks
import server/listener
import ./market { Market }
import ./pace { SlowLane }
import ./talk

data Options is cli.Cli {
  listen: net.Address,  // where players connect
}

// The exit code is 2 for a bad option, and 1 for any other failure.
fn main() {
  Options { listen: address } = cli.read<Options>("melons")
  with Market = market.new(), SlowLane = pace.new_slow_lane() {
    has_listened = listener.serve(
      address.host,
      address.port,
      talk.options,
      port => Console.line("listening on {address.line_with_port(port)}"),
      connection => talk.handle_connection(edit connection),
      talk.send_goodbye,
      background: market.run_stalls,
    )
    if not has_listened { tasks.quit(1) }
  }
}
