// How the connections' tasks share the hub, and get their mail from it.
import net
import shared_state { SharedState }
import tasks
import server/listener
import ./hub { Hub }
import ./mailroom { Link }

const tick_interval = 50ms
const shutdown_check_interval = 1s

// A peer that's blocked in a write of its own may not read until the gateway has, so a connection
// reads this many of its longest lines ahead while it sends.
const lines_read_ahead = 256

const mail_posted = tasks.Notify.new()

pub shared port Gateway = SharedState<Hub>

pub fn new(take hub: Hub) -> SharedState<Hub> { shared_state.new(hub, Hub.visit_tables) }

// Makes one change to the hub, and wakes the connections that it posted mail to.
pub fn change<R: Owned>(f: pure fn(edit Hub, MonotonicTime) -> R) -> R {
  shared_state.change(Gateway, (hub, tx) => {
    answer = f(edit hub, Clock.monotonic())
    for link in hub.take_links_to_wake() { tx.wake_all(mail_signal(link)) }
    answer
  })
}

pub fn keep_time() {
  while tasks.sleep(tick_interval) is :woke {
    tasks.isolated(() => change((hub, now) => hub.tick(now))) catch why {
      Log.line("a tick failed: {why}")
    }
  }
}

fn mail_signal(link: Link) -> tasks.Notify { mail_posted.derive(Int(link)) }

fn has_mail(link: Link) -> Bool {
  shared_state.read(Gateway, hub => hub.mailroom.backlog(link) > 0)
}

// Sends the connection its mail until a line arrives, and returns that line. Returns none if the
// hub has ended the connection.
pub fn next_line(
  edit connection: listener.Connection,
  link: Link,
  max_line_size: Size,
) -> List<u8>? {
  loop {
    if not send_mail(edit connection, link, max_line_size) { return none }
    connection.mark_idle()
    line = connection.read_line_or(max_line_size, mail_signal(link), () => has_mail(link))
    if line is not none { return line }
  }
}

// Sends the connection its mail, but takes no line from it, until `is_ready` is true of the hub.
// Returns false if the hub has ended the connection.
pub fn pause_until(
  edit connection: listener.Connection,
  link: Link,
  max_line_size: Size,
  is_ready: pure fn(Hub) -> Bool,
) -> Bool {
  while not shared_state.read(Gateway, is_ready) {
    if not send_mail(edit connection, link, max_line_size) { return false }
    connection.mark_idle()
    if listener.is_draining() { fail listener.EndReason.draining }

    // If the peer has closed, the lines that it sent first are still to be read.
    _ = connection.wait_for(
      mail_signal(link),
      shutdown_check_interval,
      () => has_mail(link) or shared_state.read(Gateway, is_ready),
    )
  }

  true
}

// Like `pause_until`, for a peer that has hung up and so is sent no mail.
pub fn wait_until(link: Link, is_ready: pure fn(Hub) -> Bool) {
  while tasks.yield_now() and not listener.is_draining() {
    signal = mail_signal(link)
    if signal.wait_until(shutdown_check_interval, () => shared_state.read(Gateway, is_ready)) {
      return
    }
  }

  fail listener.EndReason.draining
}

// Returns false if that was the connection's last mail.
fn send_mail(edit connection: listener.Connection, link: Link, max_line_size: Size) -> Bool {
  if not has_mail(link) { return true }
  mail = change((hub, _) => hub.collect_mail(link))
  connection.send_while_reading(mail.text, lines_read_ahead * max_line_size)
  not mail.is_last
}

pub fn send_goodbye(socket: net.Conn, reason: listener.EndReason) {
  match reason {
    :full => _ = Net.write(socket, "bye full\n")
    :draining => _ = Net.write(socket, "bye shutting down\n")
    :idle => _ = Net.write(socket, "bye silent too long\n")
    :too_long => _ = Net.write(socket, "bye line too long\n")
    :stopped(_) | :closed | :aborted => {}
  }
}
