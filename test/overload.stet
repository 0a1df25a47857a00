// A crowd sends more than its server can apply, on real sockets. On one gateway an operator splits
// the area under it, and on another the server has to bear it. Then a server that's only busy is
// drained.
import tasks
import /demo/toy_zone { ToyZone }
import ./harness { Gateway, Peer, dial, read_text, start_gateway, wait_out_earlier_leases }

// The players send 3,000 commands a second, or 1,500 in the drain, and a server applies 2,500.
table Trial | command_count: Int | command_interval: Duration {
  split     | 60                 | 100ms
  bear      | 150                | 100ms
  drain     | 35                 | 200ms
}

const player_count = 300
const frame_length = 20ms
const commands_per_frame = 50

const lease = 3s
const nothing_else = tasks.Notify.new()

fn main() {
  _ = tasks.all(
    () => for trial in [Trial.split, Trial.drain] { run(slot: 0, trial) },
    () => run(slot: 1, :bear),
  )
}

fn run(slot: Size, trial: Trial) {
  gateway = start_gateway(slot)
  wait_out_earlier_leases()

  (last_servers, _) = tasks.cancel_when(
    () => tasks.all(
      () => tasks.map_index(player_count, number => play(gateway, number, trial)),
      () => match trial {
        :split => split(gateway)
        :bear => {}
        :drain => drain(gateway)
      },
    ),
    () => {
      _ = tasks.map(["west", "spare"], name => run_zone(gateway, name))
    },
  )

  for number, server in last_servers {
    has_moved = trial is :drain or (trial is :split and x_of(number) == 75)
    expected = if has_moved { "spare" } else { "west" }
    if server != expected { panic("player {number} ended on {server}") }
  }

  gateway.stop()
}

fn x_of(number: Int) -> Int {
  if number % 2 == 0 { 25 } else { 75 }
}

fn split(gateway: Gateway) {
  _ = tasks.sleep(3s)
  started = Clock.monotonic()
  var operator = gateway.sign_in_operator(patience: 2s)
  operator.socket.add("watch\nsplit 0 x 50 spare\n")
  var moved_count = 0
  while moved_count < player_count / 2 {
    line = operator.read_line()
    match line.words().list() {
      ["moved", _, "west", "spare"] => moved_count += 1
      ["ok", ..] => {}
      else => panic("the operator got: {line}")
    }
  }

  elapsed = Clock.monotonic() - started
  if elapsed > 2s { panic("the split took {elapsed}") }
  Console.print("the split moved {moved_count} players in {elapsed}")
}

fn drain(gateway: Gateway) {
  _ = tasks.sleep(3s)
  started = Clock.monotonic()
  var operator = gateway.sign_in_operator(patience: 3s)
  operator.socket.add("watch\ndrain west spare\n")
  for expected in ["ok", "ok"] + List.filled(player_count, "moved") + ["drained", "down"] {
    line = operator.read_line()
    if not line.starts_with(expected) { panic("the operator got: {line}") }
  }

  elapsed = Clock.monotonic() - started
  if elapsed > 3s { panic("the drain took {elapsed}") }
  Console.print("the drain moved {player_count} players in {elapsed}")
}

// Sends commands without waiting for their events. Returns the server that applied the last.
fn play(gateway: Gateway, number: Int, trial: Trial) -> Text {
  var player = gateway.sign_in_player("player-{number}", patience: 10s), server = ""
  started = Clock.monotonic()
  _ = tasks.all(
    () => {
      for step in 1..=trial.command_count {
        event = read_text(edit player.connection)
        server = event.strip_prefix("event step {step} at {x_of(number)} 5 on ")
          else panic("player {number} got, at step {step}: {event}")
      }
    },
    () => {
      for step in 1..=trial.command_count {
        player.socket.add(if step == 1 { "go {x_of(number)} 5 1\n" } else { "go 0 0 {step}\n" })
        _ = tasks.sleep(started + trial.command_interval * step - Clock.monotonic())
      }
    },
  )

  server
}

fn run_zone(gateway: Gateway, name: Str) {
  var server = dial(gateway.control, patience: 10s) catch e {
    panic("{name} couldn't connect: {e}")
  }

  serve_slowly(edit server, name) catch e {
    if not tasks.is_canceled() { panic("{name} stopped: {e}") }
  }
}

// Reads its lines in order, and in each frame pings and reports what it has done. It returns
// once it has been drained.
fn serve_slowly(edit server: Peer, name: Str) {
  var game = ToyZone { name }, done_count = 0, pings = Deque<MonotonicTime>()
  var frame_end = Clock.monotonic(), lease_end = frame_end + lease
  server.connection.send("zone token-of-the-{name} window 250\n")
  if name == "west" { server.connection.send("claim 0 0 100 100\n") }

  while tasks.sleep(frame_end - Clock.monotonic()) is :woke {
    if Clock.monotonic() >= lease_end { panic("{name} lost its lease") }
    pings.push_back(Clock.monotonic())
    server.connection.send("done {done_count}\nping\n")
    server.connection.flush()

    frame_end += frame_length
    limit = done_count + commands_per_frame
    while done_count < limit and has_input_by(edit server, frame_end) {
      line = server.read_line()
      match line.words().list() {
        ["pong"] => lease_end = (pings.pop_front() else panic("an answer to no ping")) + lease
        ["command", _, number, .., step] => {
          if number != step { panic("{name} got: {line}") }
          done_count += 1
        }
        else => {}
      }

      for reply in game.hear(line) { server.connection.send("{reply}\n") }
      if line == "bye drained" { return }
    }

    server.connection.flush()
  }
}

fn has_input_by(edit server: Peer, deadline: MonotonicTime) -> Bool {
  server.connection.wait_for_input_or(nothing_else, deadline - Clock.monotonic(), () => false)
    is :input
}
