// Serves an operator who has signed in, until their connection ends.
part of control_port

const pause_check_interval = 50ms

unique type OperatorSession { link: Link } cleanup disconnect_operator(link)

fn disconnect_operator(link: Link) { gateway.change((hub, _) => hub.disconnect_operator(link)) }

fn serve_operator(edit connection: listener.Connection, name: Str) {
  session = OperatorSession { link: gateway.change((hub, _) => hub.connect_operator(name)) }
  Log.line("operator {name} connected")
  connection.idle_timeout = forever  // An operator may only watch.

  socket = connection.socket
  gateway.while_sending_mail(
    session.link,
    text => write_to_operator(socket, session.link, text),
    () => take_requests(edit connection, session.link),
  ) catch reason {
    if reason is :closed and not has_overflowed(session.link) { wait_until_received(socket) }
    fail reason
  }
}

// An operator who has sent their last request may still be pausing, and the system would give up
// on a closed socket's last replies after a few minutes.
fn wait_until_received(socket: net.ConnId) {
  Net.shutdown(socket)
  while Net.unacked_bytes(socket) > 0 and Net.peek(socket) is not :broken {
    if listener.is_draining() or tasks.sleep(pause_check_interval) is not :woke { return }
  }
}

// An operator may pause for any length of time. A write's time limit counts only once they have
// fallen too far behind, or at a shutdown.
fn write_to_operator(socket: net.ConnId, link: Link, text: Str) -> Bool {
  tasks.cancel_when(
    () => gateway.write(socket, text, forever),
    () => {
      if tasks.sleep(options.write_timeout) is not :woke { return }
      while not has_overflowed(link) and not listener.is_draining() {
        if tasks.sleep(pause_check_interval) is not :woke { break }
      }

      // Otherwise the shutdown would go on to wait for them to take their `bye`.
      if listener.is_draining() { Net.close(socket) }
    },
  )
}

fn has_overflowed(link: Link) -> Bool {
  shared_state.read(Gateway, hub => hub.mailroom.has_overflowed(link))
}

fn take_requests(edit connection: listener.Connection, link: Link) {
  var inbox = Inbox(link, max_line_size)
  while inbox.next_line(edit connection, _ => :open) is some(line) {
    request = protocol.parse_operator_request(line.utf8_lossy())
    gateway.change((hub, now) => hub.hear_operator(link, request, now))
  }
}
