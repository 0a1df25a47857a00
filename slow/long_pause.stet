// Operators pause for 7 minutes, which is longer than Linux keeps what's unsent on a socket that
// has been closed. Run it with PROGRAM and PORT set, like the scripts in test/.
import tasks
import /test/harness { Gateway, start_gateway }

fn main() {
  gateway = start_gateway()
  var west = gateway.sign_in_zone("west")
  west.claim_areas(List.filled_by(1000, x => "{x} 0 {x + 1} 1"))

  // The gateway's socket takes all of 10 replies, but not of 100.
  _ = tasks.map(
    [10, 100],
    count => tasks.all(
      () => pause(gateway, count, hangs_up: true),
      () => pause(gateway, count, hangs_up: false),
    ),
  )

  gateway.stop()
}

fn pause(gateway: Gateway, reply_count: Size, hangs_up: Bool) {
  var operator = gateway.sign_in_operator()
  operator.socket.add("status\n".repeat(reply_count))
  if hangs_up { Net.shutdown(operator.socket) }
  _ = tasks.sleep(7m)
  for _ in 0..reply_count {
    while operator.read_line() != "ok" {}
  }
}
