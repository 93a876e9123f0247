// WORKER_TOKENS=NAME:TOKEN,… relay --listen HOST:PORT [--worker-timeout 30s] [--hold 1h]
//
// Bundles callers' requests into batches for workers. README.md has the protocol.

import cli
import net
import serving
import sockets { Sockets }
import server/config
import server/listener
import ./admission
import ./hub { Hub }
import ./newcomers { Newcomers, Tally }
import ./protocol { HoldLimit }
import ./shifts { Shifts, Timesheet }
import ./talk

type Timeout = Duration where it > 0s

data Options is cli.Cli {
  listen: net.Address,                  // where callers and workers connect
  worker_timeout: Timeout = 30s,        // how long a worker may take over one batch
  hold: HoldLimit = protocol.max_hold,  // the hold limit that each caller starts with
}

// The exit code is 2 for a bad option or setting, and 1 for any other failure.
fn main() {
  Options { listen: address, worker_timeout, hold } = cli.read<Options>("relay")
  tokens = config.tokens_from_env("WORKER_TOKENS")
  _serving = serving.begin()
  listening = net.listen(address.host, address.port)
  endpoint = Sockets.local_address(listening)?.endpoint() else panic("a TCP socket has a port")
  Console.line("listening on {address.line_with_port(endpoint.port)}")
  with Hub = hub.new(worker_timeout), Shifts = Timesheet(), Newcomers = Tally() {
    listener.serve_on(
      listening,
      talk.options,
      () => admission.accept(listening),
      connection => talk.handle_connection(edit connection, tokens, hold),
      talk.send_goodbye,
      background: hub.run_background,
    )
  }
}
