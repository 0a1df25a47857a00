// Operators pause for 7 minutes, which is longer than Linux keeps what's unsent on a socket that
// has been closed. Run it with PROGRAM and PORT set, like the scripts in test/.
import net
import settings
import tasks
import /test/harness { dial, read_text, sign_in_zone, start_gateway, stop_gateway }

fn main() {
  program = Env.get("PROGRAM") else panic("PROGRAM isn't set")
  port = settings.port("PORT") else panic("PORT isn't set")
  control = net.Port(port + 1)
  gateway = start_gateway(program, port, control)
  var west = sign_in_zone(control, "west", "0 0 1 1")
  for x in 1..1000 {
    west.socket.add("claim {x} 0 {x + 1} 1\n")
    west.expect_line("area {x} {x} 0 {x + 1} 1")
  }

  // The gateway's socket takes all of 10 replies, but not of 100.
  _ = tasks.map(
    [10, 100],
    count => tasks.all(
      () => pause(control, count, hangs_up: true),
      () => pause(control, count, hangs_up: false),
    ),
  )

  stop_gateway(gateway)
}

fn pause(control: net.Port, reply_count: Size, hangs_up: Bool) {
  var operator = dial(control)
  operator.socket.add("operator token-of-the-operator\n" + "status\n".repeat(reply_count))
  if hangs_up { Net.shutdown(operator.socket) }
  _ = tasks.sleep(7m)
  for _ in 0..reply_count {
    while read_text(edit operator.connection) != "ok" {}
  }
}
