// A game gateway that hands characters between zone servers. README.md has its settings and its
// protocol.

import cli
import net
import settings
import tasks
import server/config
import server/listener
import ./control_port { Credentials }
import ./gateway { Gateway }
import ./hub { Hub }
import ./protocol

data Options is cli.Cli {
  control: net.Address,  // where zone servers connect
}

// The exit code is 2 for a bad setting, and 1 for any other failure.
fn main() {
  options = cli.read<Options>("gateway")
  credentials = read_credentials()
  with Gateway = gateway.new(Hub()) { serve_control(options.control, credentials) }
}

fn read_credentials() -> Credentials {
  zones = config.tokens_from_env("ZONE_TOKENS")
  if not zones.names().all(name => protocol.is_name(name)) {
    fail settings.invalid("ZONE_TOKENS", "has a name that isn't 1 to 32 letters, digits, _ or -")
  }

  Credentials { zones }
}

fn serve_control(address: net.Address, credentials: Credentials) {
  has_listened = listener.serve(
    address.host,
    address.port,
    control_port.options,
    port => Console.line("control on {address.line_with_port(port)}"),
    connection => control_port.handle_connection(edit connection, credentials),
    gateway.send_goodbye,
  )
  if not has_listened { tasks.quit(1) }
}
