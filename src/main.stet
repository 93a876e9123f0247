// WORKER_TOKENS=NAME:TOKEN,… relay --listen HOST:PORT
//
// Bundles callers' requests into batches for workers. README.md has the protocol.

import cli
import net
import tasks
import server/config
import server/listener
import ./hub { Hub }
import ./talk

data Options is cli.Cli {
  listen: net.Address,  // where callers and workers connect
}

// The exit code is 2 for a bad option or setting, and 1 for any other failure.
fn main() {
  Options { listen: address } = cli.read<Options>("relay")
  tokens = config.tokens_from_env("WORKER_TOKENS")
  with Hub = hub.new() {
    has_listened = listener.serve(
      address.host,
      address.port,
      talk.options,
      port => Console.line("listening on {address.line_with_port(port)}"),
      connection => talk.handle_connection(edit connection, tokens),
      talk.send_goodbye,
      background: hub.run_timers,
    )
    if not has_listened { tasks.quit(1) }
  }
}
