// Operators stop reading for a while, on real sockets and a map of 1,000 areas.
import tasks
import ./harness { Gateway, Peer, start_gateway, wait_out_earlier_leases, while_pinging }

const areas: List<Text> = List.filled_by(1000, x => "{x} 0 {x + 1} 1")

// That's 28 KB.
const status: List<Text> = ["server west 1"]
  + List.filled_by(1000, id => "area {id} {areas[id]} west {if id == 0 { 1 } else { 0 }}")
  + ["ok"]

fn main() {
  gateway = start_gateway()
  wait_out_earlier_leases()

  var west = gateway.sign_in_zone("west")
  west.claim_areas(areas)
  var ann = gateway.sign_in_player("ann")
  west.expect_line("enter ann 0 0")

  _paused = ask_for_status(gateway, 30)
  _unfinished = ask_for_status(gateway, 30, "sta")
  while_pinging([west.socket.id()], () => {
    _ = tasks.all(
      () => pause(gateway, 30),
      () => pause(gateway, 550),
      () => hang_up_and_pause(gateway),
      () => never_read(gateway),
    )
  })

  west.socket.add("tell ann hello\n")
  ann.expect_line("event hello")

  stopped_at = Clock.monotonic()
  gateway.stop()
  if Clock.monotonic() - stopped_at > 1s { panic("the shutdown waited for an operator") }
  for line in west.last_whole_lines() {
    if line is not "pong" | "leave ann" | "bye shutting down" { panic("west got: {line}") }
  }
}

fn ask_for_status(gateway: Gateway, count: Size, ending: Str = "") -> Peer {
  operator = gateway.sign_in_operator()
  operator.socket.add("status\n".repeat(count) + ending)
  operator
}

fn read_after_a_pause(edit operator: Peer, reply_count: Size) {
  _ = tasks.sleep(8s)
  for _ in 0..reply_count {
    for line in status { operator.expect_line(line) }
  }
}

fn pause(gateway: Gateway, reply_count: Size) {
  var operator = ask_for_status(gateway, reply_count)
  read_after_a_pause(edit operator, reply_count)
  operator.connection.send("watch\n")
  operator.expect_line("ok")
}

fn hang_up_and_pause(gateway: Gateway) {
  var operator = ask_for_status(gateway, 30)
  Net.shutdown(operator.socket)
  read_after_a_pause(edit operator, 30)
  if not operator.last_whole_lines().is_empty() { panic("there was more than was asked for") }
}

fn never_read(gateway: Gateway) {
  var operator = ask_for_status(gateway, 700)
  if tasks.limit_waits(10s, () => Net.wait_for_close(operator.socket)) is not :closed {
    panic("an operator who is 19 MB behind wasn't dropped")
  }

  for at, line in operator.last_whole_lines() {
    if line != status[at % status.size] { panic("the operator got: {line}") }
  }
}
