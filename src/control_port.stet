// Signs in one connection to the control port, as a zone server or an operator.
part control_operators, control_zones

import net
import shared_state
import tasks
import server/auth_throttle
import server/config
import server/listener
import ./gateway { Gateway }
import ./hub { Hub }
import ./inbox { Inbox }
import ./mailroom { Link }
import ./protocol
import ./window { WindowSize }

const max_sign_in_size = 512
const max_line_size = 8 << 10
const max_silence = 5s

pub const options: listener.Options = listener.Options {
  idle_timeout: max_silence,
  write_timeout: max_silence,
  shutdown_timeout: 4s,
  max_connections: 1100,  // a server for every area, and some operators
  files_per_connection: 0,
}

pub data Credentials { zones: config.Tokens, operators: config.Tokens }

spec fn has_shown_token(name: Str, tokens: config.Tokens) -> Bool {
  any auth_throttle.verify_token_text(_, _, known) returned :valid(holder) {
    holder == name and identical(known, tokens)
  }
}

spec fn is_connected_as(server: Str, link: Link) -> Bool {
  any Hub.connect_zone(_, name, _, _) returned given { name == server and given == link }
}

pub fn handle_connection(edit connection: listener.Connection, credentials: Credentials) {
  // A server acts only under the name on its token, and a token is good for one role.
  claim before Hub.connect_zone(_, server, _, _) { has_shown_token(server, credentials.zones) }
  claim before Hub.hear_zone(_, server, link, _, _) { is_connected_as(server, link) }
  claim before Hub.connect_operator(_, name) { has_shown_token(name, credentials.operators) }
  claim before Hub.hear_operator(_, link, _, _) { Hub.connect_operator returned link }

  // No server is heard, and so no lease is renewed, once another gateway could have the port.
  claim before Hub.hear_zone(_, _, _, _, _) { last listener.is_draining returned false }

  // It collects and ends only its own mail.
  claim before Hub.collect_mail(_, link, _) {
    Hub.connect_zone returned link or Hub.connect_operator returned link
  }

  claim before Hub.end_mail(_, link) {
    Hub.connect_zone returned link or Hub.connect_operator returned link
  }

  // Until it has signed in, a refusal gives nothing away.
  claim before listener.Connection.send(_, line) {
    Hub.connect_zone called
      or Hub.connect_operator called
      or any reason in ["bad line", "bad token", "try later"] { line == "bye {reason}\n" }
  }

  connection.mark_idle()
  line = connection.read_line(max_sign_in_size).utf8_lossy()
  match line.cut(' ') {
    ("zone", some(rest)) => {
      asked = protocol.parse_zone_sign_in(rest) else return connection.send("bye bad line\n")
      server = sign_in(edit connection, asked.token, credentials.zones) else return
      serve_zone(edit connection, server, asked.window_size)
    }
    ("operator", some(token)) => {
      name = sign_in(edit connection, token, credentials.operators) else return
      serve_operator(edit connection, name)
    }
    else => connection.send("bye bad line\n")
  }
}

// Returns the name that goes with the token, or else tells the client why not.
fn sign_in(edit connection: listener.Connection, token: Str, tokens: config.Tokens) -> Text? {
  match auth_throttle.verify_token_text(connection.socket, token, tokens) {
    :valid(name) => return name
    :invalid => connection.send("bye bad token\n")
    :try_later => connection.send("bye try later\n")
  }

  none
}
