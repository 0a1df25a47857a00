// A game gateway that hands characters between zone servers. docs/ has its settings and its
// protocol.

import cli
import net
import settings
import tasks
import server/config
import server/listener
import ./character { Character, Rules }
import ./control_port { Credentials }
import ./gateway { Gateway }
import ./geometry { Coordinate, Distance, Point }
import ./hub { Hub, Settings }
import ./player_port
import ./protocol

const min_key_size = 16

type Hold = Duration where 0s < it <= 1m

data Options is cli.Cli {
  listen: net.Address,      // where players connect
  control: net.Address,     // where zone servers and operators connect
  margin: Distance = 10,    // how far a character may stray from its server's areas
  max_hold: Hold = 500ms,   // how long a handover may take before it's called off
  spawn_x: Coordinate = 0,  // the x at which a character enters
  spawn_y: Coordinate = 0,  // the y at which a character enters
}

// The hub's claims about orders and commands are on these methods, and nothing goes around them.
claim never uses Character.hear except [Hub.take_step]
claim never uses Character.lose except [Hub.take_step]
claim never uses Character.advance except [Hub.take_step]
claim never uses Hub.send_orders except [Hub.take_step]
claim never uses protocol.order_line except [Hub.send_orders]
claim never uses Character.deliver except [Hub.deliver]

// Nor does anything go around the checks of tickets and tokens.
claim never uses Hub.connect_player except [player_port.handle_connection]
claim never uses Hub.hear_player except [player_port.handle_connection]
claim never uses Hub.connect_zone except [control_port.handle_connection]
claim never uses Hub.hear_zone except [control_port.handle_connection]
claim never uses Hub.connect_operator except [control_port.handle_connection]
claim never uses Hub.hear_operator except [control_port.handle_connection]

// The exit code is 2 for a bad setting, and 1 for any other failure.
fn main() {
  options = cli.read<Options>("gateway")
  credentials = read_credentials()
  ticket_key = read_ticket_key()
  spawn = Point { x: options.spawn_x, y: options.spawn_y }
  rules = Rules { margin: options.margin, max_hold: options.max_hold }
  with Gateway = gateway.new(Hub(Settings { spawn, rules }, Clock.monotonic())) {
    _ = tasks.all(
      () => serve_players(options.listen, ticket_key),
      () => serve_control(options.control, credentials),
    )
  }
}

fn read_ticket_key() -> settings.Secret {
  key = settings.secret("TICKET_KEY") else fail settings.invalid("TICKET_KEY", "is required")
  if key.expose().size < min_key_size {
    fail settings.invalid("TICKET_KEY", "has to be at least {min_key_size} bytes")
  }

  key
}

fn read_credentials() -> Credentials {
  zones = config.tokens_from_env("ZONE_TOKENS")
  if not zones.names().all(name => protocol.is_name(name)) {
    fail settings.invalid("ZONE_TOKENS", "has a name that isn't 1 to 32 letters, digits, _ or -")
  }

  operators = config.tokens_from_env("OPERATOR_TOKENS")
  if operators.overlaps(zones) {
    fail settings.invalid("OPERATOR_TOKENS", "has a token that's also in ZONE_TOKENS")
  }

  Credentials { zones, operators }
}

fn serve_players(address: net.Address, ticket_key: settings.Secret) {
  has_listened = listener.serve(
    address.host,
    address.port,
    player_port.options,
    port => Console.line("players on {address.line_with_port(port)}"),
    connection => player_port.handle_connection(edit connection, ticket_key),
    gateway.send_goodbye,
  )
  if not has_listened { tasks.quit(1) }
}

fn serve_control(address: net.Address, credentials: Credentials) {
  has_listened = listener.serve(
    address.host,
    address.port,
    control_port.options,
    port => Console.line("control on {address.line_with_port(port)}"),
    connection => control_port.handle_connection(edit connection, credentials),
    gateway.send_goodbye,
    background: gateway.keep_time,
  )
  if not has_listened { tasks.quit(1) }
}
