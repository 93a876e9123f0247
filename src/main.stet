// WORKER_TOKENS=NAME:TOKEN,… relay --listen HOST:PORT [--worker-timeout 30s] [--hold 1h]
//
// Bundles callers' requests into batches for workers. README.md has the protocol.

import cli
import net
import tasks
import server/config
import server/listener
import ./hub { Hub }
import ./protocol { HoldLimit }
import ./shifts { Shifts, Timesheet }
import ./talk

type Timeout = Duration where it > 0s

data Options is cli.Cli {
  listen: net.Address,                  // where callers and workers connect
  worker_timeout: Timeout = 30s,        // how long a worker may take over one batch
  hold: HoldLimit = protocol.max_hold,  // the hold limit that each caller starts with
}

// The exit code is 2 for a bad option or setting, and 1 for any other failure.
fn main() {
  Options { listen: address, worker_timeout, hold } = cli.read<Options>("relay")
  tokens = config.tokens_from_env("WORKER_TOKENS")
  with Hub = hub.new(worker_timeout), Shifts = Timesheet() {
    has_listened = listener.serve(
      address.host,
      address.port,
      talk.options,
      port => Console.line("listening on {address.line_with_port(port)}"),
      connection => talk.handle_connection(edit connection, tokens, hold),
      talk.send_goodbye,
      background: hub.run_background,
    )
    if not has_listened { tasks.quit(1) }
  }
}
