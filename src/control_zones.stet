// Serves a zone server that has signed in, until its connection ends.
part of control_port

// A server's lines are taken in runs of this many bytes, and the events in one run go out before
// the next. So a burst doesn't put a player behind who is reading.
const max_run_size = 32 << 10

// Why the gateway has stopped taking a server's lines.
type ZoneEnding =
  | bad_line
  | replaced
  | cut_short  // by a shutdown, or because its mail has ended
  | read_failed(listener.EndReason)

// However the connection ends, even in a panic, the hub hears of it.
unique type ZoneConnection { server: Text, link: Link } cleanup disconnect_zone(server, link)

fn disconnect_zone(server: Str, link: Link) {
  was_replaced = is_replaced(server, link)
  gateway.change((hub, now) => hub.disconnect_zone(server, link, now))
  Log.line(
    if was_replaced {
      "zone server {server}'s replaced connection ended"
    } else {
      "zone server {server} disconnected"
    }
  )
}

fn is_replaced(server: Str, link: Link) -> Bool {
  shared_state.read(Gateway, hub => not hub.speaks_for(server, link))
}

fn serve_zone(edit connection: listener.Connection, server: Str, window_size: WindowSize?) {
  link = gateway.change((hub, now) => hub.connect_zone(server, window_size, now))
  _connected = ZoneConnection { server, link }
  Log.line("zone server {server} connected")

  // It's lost as soon as either direction ends, so nothing waits for the mail that it hasn't read.
  socket = connection.socket
  ending = tasks.cancel_when(
    () => hear_out(edit connection, server, link),
    () => gateway.send_mail(link, text => gateway.write(socket, text, options.write_timeout)),
  )

  // It gets one `bye` at most. If the hub ended its mail, that had it, as `bye replaced`, `bye
  // drained` or `bye too slow`. A failure gets its own from `gateway.send_goodbye`.
  match ending {
    :bad_line => connection.send("bye bad line\n")
    :replaced => {}
    :cut_short => if not gateway.is_ended(link) { fail gateway.shutdown }
    :read_failed(reason) => fail reason
  }
}

// Takes messages until they end, and then leaves time for the mail that should still go out.
fn hear_out(edit connection: listener.Connection, server: Str, link: Link) -> ZoneEnding {
  ending = take_messages(edit connection, server, link)
  if ending is :bad_line { _ = tasks.sleep(0s) }  // The answers to its earlier lines go first.
  if not is_replaced(server, link) { return ending }

  // Nothing that it has sent may cut off its `bye replaced`. The end of its mail cancels this.
  _ = tasks.sleep(options.write_timeout)
  :replaced
}

// This has no Inbox, since a `ready` left by a server that's known to be gone would win it a
// character, and lose the commands that were held.
fn take_messages(edit connection: listener.Connection, server: Str, link: Link) -> ZoneEnding {
  var run_size = 0
  loop {
    connection.mark_idle()

    // The listener's own limit doesn't count a server as silent while it's receiving.
    line = tasks.limit_waits(max_silence, () => connection.read_line(max_line_size)) catch reason {
      return if reason == gateway.shutdown { :cut_short } else { :read_failed(reason) }
    }

    if tasks.is_canceled() { return :cut_short }
    message = parse_zone_line(line) else return :bad_line
    if gateway.is_shutting_down() { return :cut_short }
    is_valid = gateway.change((hub, now) => hub.hear_zone(server, link, message, now))
    if not is_valid { return :bad_line }

    run_size += line.size
    if run_size >= max_run_size {
      run_size = 0
      _ = tasks.sleep(0s)
    }
  }
}

fn parse_zone_line(line: [u8]) -> protocol.ZoneMessage? {
  protocol.parse_zone_message(try protocol.printable_text(line))
}
