// A zone server's side of its connection to the gateway, including its lease and its window.
import tasks
import server/listener
import ./toy_zone { ToyZone }

const ping_interval = 1s
const lease = 3s
const window_size = 1000
const commands_per_report = window_size / 4
const max_line_size = 16 << 10
const nothing_else = tasks.Notify.new()

pub data LeaseExpired {}

// Plays the game until the connection or the lease ends, when its characters end with it. That's
// a failure unless the gateway has drained it.
pub fn serve(edit connection: listener.Connection, token: Str, claims: [Text]) {
  // The sign-in counts as the first ping, which the welcome answers.
  var game = ToyZone { name: "" }, unanswered = Deque<MonotonicTime>(), done_count = 0
  var last_ping = Clock.monotonic(), lease_end = last_ping + lease
  unanswered.push_back(last_ping)
  connection.send("zone {token} window {window_size}\n")
  for bounds in claims { connection.send("claim {bounds}\n") }

  loop {
    if Clock.monotonic() >= last_ping + ping_interval {
      last_ping = Clock.monotonic()
      unanswered.push_back(last_ping)
      connection.send("ping\n")
    }

    timeout = min(last_ping + ping_interval, lease_end) - Clock.monotonic()
    event = connection.wait_for_input_or(nothing_else, timeout, () => false)
    if Clock.monotonic() >= lease_end { fail LeaseExpired {} }
    if event is not :input { continue }

    line = connection.read_line(max_line_size).utf8_lossy()
    if line.strip_prefix("welcome ") is some(name) { game.name = name }
    if line == "pong" or line.starts_with("welcome ") {
      lease_end = (unanswered.pop_front() else panic("an answer to no ping")) + lease
    } else if line.starts_with("error ") or (line.starts_with("bye ") and line != "bye drained") {
      Log.line("the gateway said: {line}")
    } else {
      for reply in game.hear(line) { connection.send("{reply}\n") }
    }

    if line == "bye drained" { return }

    if line.starts_with("command ") {
      done_count += 1
      if done_count % commands_per_report == 0 { connection.send("done {done_count}\n") }
    }
  }
}
