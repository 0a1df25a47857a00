// Handles one connection to the control port, from a zone server or an operator.
import net
import shared_state
import tasks
import server/auth_throttle
import server/config
import server/listener
import ./gateway { Gateway }
import ./hub { Hub }
import ./inbox { Inbox }
import ./mailroom { Link }
import ./protocol
import ./window { WindowSize }

const max_sign_in_size = 512
const max_line_size = 8 << 10
const max_silence = 5s
const pause_check_interval = 50ms

// A server's lines are taken in runs of this many bytes, and the events in one run go out before
// the next. So a burst doesn't put a player behind who is reading.
const max_run_size = 32 << 10

pub const options: listener.Options = listener.Options {
  idle_timeout: max_silence,
  write_timeout: max_silence,
  shutdown_timeout: 4s,
  max_connections: 1100,  // a server for every area, and some operators
  files_per_connection: 0,
}

pub data Credentials { zones: config.Tokens, operators: config.Tokens }

spec fn has_shown_token(name: Str, tokens: config.Tokens) -> Bool {
  any auth_throttle.verify_token_text(_, _, known) returned :valid(holder) {
    holder == name and identical(known, tokens)
  }
}

spec fn is_connected_as(server: Str, link: Link) -> Bool {
  any Hub.connect_zone(_, name, _, _) returned given { name == server and given == link }
}

pub fn handle_connection(edit connection: listener.Connection, credentials: Credentials) {
  // A server acts only under the name on its token, and a token is good for one role.
  claim before Hub.connect_zone(_, server, _, _) { has_shown_token(server, credentials.zones) }
  claim before Hub.hear_zone(_, server, link, _, _) { is_connected_as(server, link) }
  claim before Hub.connect_operator(_, name) { has_shown_token(name, credentials.operators) }
  claim before Hub.hear_operator(_, link, _, _) { Hub.connect_operator returned link }

  // No server is heard, and so no lease is renewed, once another gateway could have the port.
  claim before Hub.hear_zone(_, _, _, _, _) { last listener.is_draining returned false }

  // It collects and ends only its own mail.
  claim before Hub.collect_mail(_, link, _) {
    Hub.connect_zone returned link or Hub.connect_operator returned link
  }

  claim before Hub.end_mail(_, link) {
    Hub.connect_zone returned link or Hub.connect_operator returned link
  }

  // Until it has signed in, a refusal gives nothing away.
  claim before listener.Connection.send(_, line) {
    Hub.connect_zone called
      or Hub.connect_operator called
      or any reason in ["bad line", "bad token", "try later"] { line == "bye {reason}\n" }
  }

  connection.mark_idle()
  line = connection.read_line(max_sign_in_size).utf8_lossy()
  match line.cut(' ') {
    ("zone", some(rest)) => {
      asked = protocol.parse_zone_sign_in(rest) else return connection.send("bye bad line\n")
      server = sign_in(edit connection, asked.token, credentials.zones) else return
      serve_zone(edit connection, server, asked.window_size)
    }
    ("operator", some(token)) => {
      name = sign_in(edit connection, token, credentials.operators) else return
      serve_operator(edit connection, name)
    }
    else => connection.send("bye bad line\n")
  }
}

// Returns the name that goes with the token, or else tells the client why not.
fn sign_in(edit connection: listener.Connection, token: Str, tokens: config.Tokens) -> Text? {
  match auth_throttle.verify_token_text(connection.socket, token, tokens) {
    :valid(name) => return name
    :invalid => connection.send("bye bad token\n")
    :try_later => connection.send("bye try later\n")
  }

  none
}

// However the connection ends, even in a panic, the hub hears of it.
unique type ZoneSession { server: Text, link: Link } cleanup disconnect_zone(server, link)

fn disconnect_zone(server: Str, link: Link) {
  was_replaced = is_replaced(server, link)
  gateway.change((hub, now) => hub.disconnect_zone(server, link, now))
  Log.line(
    if was_replaced {
      "zone server {server}'s replaced connection ended"
    } else {
      "zone server {server} disconnected"
    }
  )
}

fn is_replaced(server: Str, link: Link) -> Bool {
  shared_state.read(Gateway, hub => not hub.speaks_for(server, link))
}

fn serve_zone(edit connection: listener.Connection, server: Str, window_size: WindowSize?) {
  link = gateway.change((hub, now) => hub.connect_zone(server, window_size, now))
  session = ZoneSession { server, link }
  Log.line("zone server {server} connected")

  // It's lost as soon as either direction ends, so nothing waits for the mail that it hasn't read.
  socket = connection.socket
  was_well_formed = tasks.cancel_when(
    () => hear_out(edit connection, session.server, link),
    () => gateway.send_mail(link, text => gateway.write(socket, text, options.write_timeout)),
  ) catch reason {
    // The end of its mail cancels the read, which would pass for a shutdown and get a second `bye`.
    if reason is :draining and gateway.is_ended(link) { return }
    fail reason
  }

  if not was_well_formed { connection.send("bye bad line\n") }
}

// Takes messages, and returns false at a bad line. But once the connection has been replaced,
// nothing that it sends may cut off its `bye replaced`, or get it another `bye`.
fn hear_out(edit connection: listener.Connection, server: Str, link: Link) -> Bool {
  was_well_formed = take_messages(edit connection, server, link) catch reason {
    if not is_replaced(server, link) { fail reason }
    true
  }

  if not is_replaced(server, link) { return was_well_formed }
  _ = tasks.sleep(options.write_timeout)  // The end of its mail cancels this.
  true
}

// Returns false at a bad line. This has no Inbox, since a `ready` left by a server that's known to
// be gone would win it a character, and lose the commands that were held.
fn take_messages(edit connection: listener.Connection, server: Str, link: Link) -> Bool {
  var run_size = 0
  loop {
    connection.mark_idle()

    // The listener's own limit doesn't count a server as silent while it's receiving.
    line = tasks.limit_waits(max_silence, () => connection.read_line(max_line_size))
    if tasks.is_canceled() { fail listener.EndReason.draining }
    if not take_message(server, link, line) {
      _ = tasks.sleep(0s)  // The answers to its earlier lines go first.
      return false
    }

    run_size += line.size
    if run_size >= max_run_size {
      run_size = 0
      _ = tasks.sleep(0s)
    }
  }
}

// Returns false for a bad line.
fn take_message(server: Str, link: Link, line: [u8]) -> Bool {
  message = parse_zone_line(line) else return false
  if listener.is_draining() { fail listener.EndReason.draining }
  gateway.change((hub, now) => hub.hear_zone(server, link, message, now))
}

fn parse_zone_line(line: [u8]) -> protocol.ZoneMessage? {
  protocol.parse_zone_message(try protocol.printable_text(line))
}

unique type OperatorSession { link: Link } cleanup disconnect_operator(link)

fn disconnect_operator(link: Link) { gateway.change((hub, _) => hub.disconnect_operator(link)) }

fn serve_operator(edit connection: listener.Connection, name: Str) {
  session = OperatorSession { link: gateway.change((hub, _) => hub.connect_operator(name)) }
  Log.line("operator {name} connected")
  connection.idle_timeout = forever  // An operator may only watch.

  socket = connection.socket
  gateway.while_sending_mail(
    session.link,
    text => write_to_operator(socket, session.link, text),
    () => take_requests(edit connection, session.link),
  ) catch reason {
    if reason is :closed and not has_overflowed(session.link) { wait_until_received(socket) }
    fail reason
  }
}

// An operator who has sent their last request may still be pausing, and the system would give up
// on a closed socket's last replies after a few minutes.
fn wait_until_received(socket: net.ConnId) {
  Net.shutdown(socket)
  while Net.unacked_bytes(socket) > 0 and Net.peek(socket) is not :broken {
    if listener.is_draining() or tasks.sleep(pause_check_interval) is not :woke { return }
  }
}

// An operator may pause for any length of time. A write's time limit counts only once they have
// fallen too far behind, or at a shutdown.
fn write_to_operator(socket: net.ConnId, link: Link, text: Str) -> Bool {
  tasks.cancel_when(
    () => gateway.write(socket, text, forever),
    () => {
      if tasks.sleep(options.write_timeout) is not :woke { return }
      while not has_overflowed(link) and not listener.is_draining() {
        if tasks.sleep(pause_check_interval) is not :woke { break }
      }

      // Otherwise the shutdown would go on to wait for them to take their `bye`.
      if listener.is_draining() { Net.close(socket) }
    },
  )
}

fn has_overflowed(link: Link) -> Bool {
  shared_state.read(Gateway, hub => hub.mailroom.has_overflowed(link))
}

fn take_requests(edit connection: listener.Connection, link: Link) {
  var inbox = Inbox(link, max_line_size)
  while inbox.next_line(edit connection, _ => :open) is some(line) {
    request = protocol.parse_operator_request(line.utf8_lossy())
    gateway.change((hub, now) => hub.hear_operator(link, request, now))
  }
}
