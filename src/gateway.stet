// How the connections' tasks share the hub, and get their mail from it. Each connection has one
// task that reads and another that writes, so that neither direction waits for the other.
import net
import shared_state { SharedState }
import tasks
import server/listener
import ./hub { Hub }
import ./mailroom { Link, Task }

const tick_interval = 50ms
const shutdown_check_interval = 1s

const mail_posted = tasks.Notify.new()
const intake_changed = tasks.Notify.new()

// The listener calls a shutdown "draining", which has nothing to do with draining a server. It also
// fails a canceled read this way.
pub const shutdown = listener.EndReason.draining

pub fn is_shutting_down() -> Bool { listener.is_draining() }

pub shared port Gateway = SharedState<Hub>

pub fn new(take hub: Hub) -> SharedState<Hub> { shared_state.new(hub, Hub.visit_tables) }

// Makes one change to the hub, and wakes the connections that it posted mail to.
pub fn change<R: Owned>(f: pure fn(edit Hub, MonotonicTime) -> R) -> R {
  shared_state.change(Gateway, (hub, tx) => {
    answer = f(edit hub, Clock.monotonic())
    for task in hub.take_tasks_to_wake() { tx.wake_all(signal(task)) }
    answer
  })
}

pub fn keep_time() {
  while tasks.sleep(tick_interval) is :woke {
    tasks.isolated(() => change((hub, now) => hub.tick(now))) catch why {
      Log.line("a tick failed: {why}")
    }
  }
}

fn signal(task: Task) -> tasks.Notify {
  match task {
    :reader(link) => intake_changed.derive(Int(link))
    :writer(link) => mail_posted.derive(Int(link))
  }
}

fn end_mail(link: Link) { change((hub, _) => hub.end_mail(link)) }

pub fn is_ended(link: Link) -> Bool {
  shared_state.read(Gateway, hub => hub.mailroom.is_ended(link))
}

fn has_mail(link: Link) -> Bool {
  shared_state.read(Gateway, hub => hub.mailroom.backlog(link) > 0 or hub.mailroom.is_ended(link))
}

// Sends the connection its mail as it's posted, until the last has gone or a write fails. Run it
// beside the task that takes the connection's lines.
pub fn send_mail(link: Link, send: fn(Str) -> Bool) {
  while signal(:writer(link)).wait_until(forever, () => has_mail(link)) {
    mail = change((hub, now) => hub.collect_mail(link, now))
    is_sent = send(mail.text)

    // A task that's canceled leaves the mail open, since its peer may still be owed a `bye`.
    if mail.is_last or tasks.is_canceled() { return }
    if not is_sent { return end_mail(link) }
  }
}

// Returns false if the peer has gone, or takes nothing for as long as the timeout.
pub fn write(socket: net.ConnId, text: Str, timeout: Duration) -> Bool {
  // Once a `Net.write` has been broken off, the socket takes no more. After `write_counted` or
  // `write_some` it would, and a `bye` would be joined on to half a line.
  tasks.idle_write_timeout(timeout, () => Net.write(socket, text)) is :sent
}

// Runs `take_lines` beside `send_mail`, and ends as it did once the mail that's waiting has gone.
pub fn while_sending_mail(
  link: Link,
  send: concurrent fn(Str) -> Bool,
  take_lines: fn() fails listener.EndReason,
) {
  var failure: listener.EndReason? = none
  _ = tasks.all(
    () => {
      take_lines() catch reason { failure = reason }
      end_mail(link)
    },
    () => send_mail(link, send),
  )

  if failure is some(reason) { fail reason }
}

// Returns none once the connection's mail has ended, even if more lines have arrived.
pub fn read_line_until_ended(
  edit connection: listener.Connection,
  link: Link,
  max_line_size: Size,
) -> List<u8>? {
  if is_ended(link) { return none }
  connection.read_line_or(max_line_size, signal(:reader(link)), () => is_ended(link))
}

// Waits until `is_ready` is true of the hub, which then has to wake the link's reader.
pub fn wait_until(link: Link, is_ready: pure fn(Hub) -> Bool) {
  while not shared_state.read(Gateway, is_ready) {
    if tasks.is_canceled() or is_shutting_down() { fail shutdown }
    _ = signal(:reader(link))
      .wait_until(shutdown_check_interval, () => shared_state.read(Gateway, is_ready))
  }
}

pub fn send_goodbye(socket: net.Conn, reason: listener.EndReason) {
  match reason {
    :full => _ = Net.write(socket, "bye full\n")
    :draining => _ = Net.write(socket, "bye shutting down\n")
    :idle => _ = Net.write(socket, "bye silent too long\n")
    :too_long => _ = Net.write(socket, "bye line too long\n")
    :stopped(_) | :closed | :aborted => {}
  }
}
