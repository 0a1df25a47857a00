// Operators stop reading for a while, on real sockets and a map of 1,000 areas.
import net
import settings
import tasks
import ./harness {
  Peer, dial, sign_in_player, sign_in_zone, start_gateway, stop_gateway, while_pinging,
}

const areas: List<Text> = List.filled_by(1000, x => "{x} 0 {x + 1} 1")

// That's 28 KB.
const status: List<Text> = ["server west 1"]
  + List.filled_by(1000, id => "area {id} {areas[id]} west {if id == 0 { 1 } else { 0 }}")
  + ["ok"]

fn main() {
  program = Env.get("PROGRAM") else panic("PROGRAM isn't set")
  port = settings.port("PORT") else panic("PORT isn't set")
  control = net.Port(port + 1)
  gateway = start_gateway(program, port, control)
  _ = tasks.sleep(4s)  // No character enters sooner.

  var west = sign_in_zone(control, "west", areas[0])
  west.socket.add(areas[1..].map(area => "claim {area}\n").join(""))
  for id in 1..1000 { west.expect_line("area {id} {areas[id]}") }
  var ann = sign_in_player(port, "ann")
  west.expect_line("enter ann 0 0")

  _paused = ask_for_status(control, 30)
  _unfinished = ask_for_status(control, 30, "sta")
  while_pinging([west.socket.id()], () => {
    _ = tasks.all(
      () => pause(control, 30),
      () => pause(control, 550),
      () => hang_up_and_pause(control),
      () => never_read(control),
    )
  })

  west.socket.add("tell ann hello\n")
  ann.expect_line("event hello")

  stopped_at = Clock.monotonic()
  stop_gateway(gateway)
  if Clock.monotonic() - stopped_at > 1s { panic("the shutdown waited for an operator") }
  for line in west.last_whole_lines() {
    if line is not "pong" | "leave ann" | "bye shutting down" { panic("west got: {line}") }
  }
}

fn ask_for_status(control: net.Port, count: Size, ending: Str = "") -> Peer {
  var operator = dial(control)
  operator.socket.add("operator token-of-the-operator\n")
  operator.expect_line("welcome olga")
  operator.socket.add("status\n".repeat(count) + ending)
  operator
}

fn read_after_a_pause(edit operator: Peer, reply_count: Size) {
  _ = tasks.sleep(8s)
  for _ in 0..reply_count {
    for line in status { operator.expect_line(line) }
  }
}

fn pause(control: net.Port, reply_count: Size) {
  var operator = ask_for_status(control, reply_count)
  read_after_a_pause(edit operator, reply_count)
  operator.connection.send("watch\n")
  operator.expect_line("ok")
}

fn hang_up_and_pause(control: net.Port) {
  var operator = ask_for_status(control, 30)
  Net.shutdown(operator.socket)
  read_after_a_pause(edit operator, 30)
  if not operator.last_whole_lines().is_empty() { panic("there was more than was asked for") }
}

fn never_read(control: net.Port) {
  var operator = ask_for_status(control, 700)
  if tasks.limit_waits(10s, () => Net.wait_for_close(operator.socket)) is not :closed {
    panic("an operator who is 19 MB behind wasn't dropped")
  }

  for at, line in operator.last_whole_lines() {
    if line != status[at % status.size] { panic("the operator got: {line}") }
  }
}
