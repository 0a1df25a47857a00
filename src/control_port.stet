// Handles one connection to the control port, from a zone server.
import server/auth_throttle
import server/config
import server/listener
import ./gateway
import ./protocol

const max_sign_in_size = 512
const max_line_size = 8 << 10
const max_silence = 5s

pub const options: listener.Options = listener.Options {
  idle_timeout: max_silence,
  write_timeout: max_silence,
  shutdown_timeout: 4s,
}

pub data Credentials { zones: config.Tokens }

pub fn handle_connection(edit connection: listener.Connection, credentials: Credentials) {
  connection.mark_idle()
  line = connection.read_line(max_sign_in_size).utf8_lossy()
  token = line.strip_prefix("zone ") else return connection.send("bye bad line\n")
  match auth_throttle.verify_token_text(connection.socket, token, credentials.zones) {
    :valid(server) => serve_zone(edit connection, server)
    :invalid => connection.send("bye bad token\n")
    :try_later => connection.send("bye try later\n")
  }
}

// However the connection ends, even in a panic, the hub hears of it.
unique type ZoneSession { server: Text } cleanup disconnect_zone(server)

fn disconnect_zone(server: Str) {
  gateway.change((hub, now) => hub.disconnect_zone(server, now))
  Log.line("zone server {server} disconnected")
}

fn serve_zone(edit connection: listener.Connection, server: Str) {
  link = gateway.change((hub, _) => hub.connect_zone(server))
    else return connection.send("bye already connected\n")
  session = ZoneSession { server }
  Log.line("zone server {server} connected")

  while gateway.next_line(edit connection, link, max_line_size) is some(line) {
    message = parse_zone_line(line) else return connection.send("bye bad line\n")
    gateway.change((hub, now) => hub.hear_zone(session.server, message, now))
  }
}

fn parse_zone_line(line: [u8]) -> protocol.ZoneMessage? {
  protocol.parse_zone_message(try protocol.printable_text(line))
}
