// Serves an operator who has signed in, until their connection ends.
part of control_port

const pause_check_interval = 50ms

// However the connection ends, even in a panic, the hub hears of it.
unique type OperatorConnection { link: Link } cleanup disconnect_operator(link)

fn disconnect_operator(link: Link) { gateway.change((hub, _) => hub.disconnect_operator(link)) }

// The connection ends when a read fails, which gets its `bye` from `gateway.send_goodbye`, or when
// its mail ends, because they're too far behind or a write has failed. A bad line doesn't end it.
fn serve_operator(edit connection: listener.Connection, name: Str) {
  link = gateway.change((hub, _) => hub.connect_operator(name))
  _connected = OperatorConnection { link }
  Log.line("operator {name} connected")
  connection.idle_timeout = forever  // An operator may only watch.

  socket = connection.socket
  gateway.while_sending_mail(
    link,
    text => write_to_operator(socket, link, text),
    () => take_requests(edit connection, link),
  ) catch reason {
    if reason is :closed and not has_overflowed(link) { wait_until_received(socket) }
    fail reason
  }
}

// An operator who has sent their last request may still be pausing, and the system would give up
// on a closed socket's last replies after a few minutes.
fn wait_until_received(socket: net.ConnId) {
  Net.shutdown(socket)
  while Net.unacked_bytes(socket) > 0 and Net.peek(socket) is not :broken {
    if gateway.is_shutting_down() or tasks.sleep(pause_check_interval) is not :woke { return }
  }
}

// An operator may pause for any length of time. A write's time limit counts only once they have
// fallen too far behind, or at a shutdown.
fn write_to_operator(socket: net.ConnId, link: Link, text: Str) -> Bool {
  tasks.cancel_when(
    () => gateway.write(socket, text, forever),
    () => {
      if tasks.sleep(options.write_timeout) is not :woke { return }
      while not has_overflowed(link) and not gateway.is_shutting_down() {
        if tasks.sleep(pause_check_interval) is not :woke { break }
      }

      // Otherwise the shutdown would go on to wait for them to take their `bye`.
      if gateway.is_shutting_down() { Net.close(socket) }
    },
  )
}

fn has_overflowed(link: Link) -> Bool {
  shared_state.read(Gateway, hub => hub.mailroom.has_overflowed(link))
}

fn take_requests(edit connection: listener.Connection, link: Link) {
  var inbox = Inbox(link, max_line_size)
  while inbox.next_line(edit connection, _ => :open) is some(line) {
    request = protocol.parse_operator_request(line.utf8_lossy())
    gateway.change((hub, now) => hub.hear_operator(link, request, now))
  }
}
