// Serves a zone server that has signed in, until its connection ends.
part of control_port

// A server's lines are taken in runs of this many bytes, and the events in one run go out before
// the next. So a burst doesn't put a player behind who is reading.
const max_run_size = 32 << 10

// However the connection ends, even in a panic, the hub hears of it.
unique type ZoneSession { server: Text, link: Link } cleanup disconnect_zone(server, link)

fn disconnect_zone(server: Str, link: Link) {
  was_replaced = is_replaced(server, link)
  gateway.change((hub, now) => hub.disconnect_zone(server, link, now))
  Log.line(
    if was_replaced {
      "zone server {server}'s replaced connection ended"
    } else {
      "zone server {server} disconnected"
    }
  )
}

fn is_replaced(server: Str, link: Link) -> Bool {
  shared_state.read(Gateway, hub => not hub.speaks_for(server, link))
}

fn serve_zone(edit connection: listener.Connection, server: Str, window_size: WindowSize?) {
  link = gateway.change((hub, now) => hub.connect_zone(server, window_size, now))
  session = ZoneSession { server, link }
  Log.line("zone server {server} connected")

  // It's lost as soon as either direction ends, so nothing waits for the mail that it hasn't read.
  socket = connection.socket
  was_well_formed = tasks.cancel_when(
    () => hear_out(edit connection, session.server, link),
    () => gateway.send_mail(link, text => gateway.write(socket, text, options.write_timeout)),
  ) catch reason {
    // The end of its mail cancels the read, which would pass for a shutdown and get a second `bye`.
    if reason is :draining and gateway.is_ended(link) { return }
    fail reason
  }

  if not was_well_formed { connection.send("bye bad line\n") }
}

// Takes messages, and returns false at a bad line. But once the connection has been replaced,
// nothing that it sends may cut off its `bye replaced`, or get it another `bye`.
fn hear_out(edit connection: listener.Connection, server: Str, link: Link) -> Bool {
  was_well_formed = take_messages(edit connection, server, link) catch reason {
    if not is_replaced(server, link) { fail reason }
    true
  }

  if not is_replaced(server, link) { return was_well_formed }
  _ = tasks.sleep(options.write_timeout)  // The end of its mail cancels this.
  true
}

// Returns false at a bad line. This has no Inbox, since a `ready` left by a server that's known to
// be gone would win it a character, and lose the commands that were held.
fn take_messages(edit connection: listener.Connection, server: Str, link: Link) -> Bool {
  var run_size = 0
  loop {
    connection.mark_idle()

    // The listener's own limit doesn't count a server as silent while it's receiving.
    line = tasks.limit_waits(max_silence, () => connection.read_line(max_line_size))
    if tasks.is_canceled() { fail listener.EndReason.draining }
    if not take_message(server, link, line) {
      _ = tasks.sleep(0s)  // The answers to its earlier lines go first.
      return false
    }

    run_size += line.size
    if run_size >= max_run_size {
      run_size = 0
      _ = tasks.sleep(0s)
    }
  }
}

// Returns false for a bad line.
fn take_message(server: Str, link: Link, line: [u8]) -> Bool {
  message = parse_zone_line(line) else return false
  if listener.is_draining() { fail listener.EndReason.draining }
  gateway.change((hub, now) => hub.hear_zone(server, link, message, now))
}

fn parse_zone_line(line: [u8]) -> protocol.ZoneMessage? {
  protocol.parse_zone_message(try protocol.printable_text(line))
}
