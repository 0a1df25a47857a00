// A crowd sends more than its server can apply, on real sockets. On one gateway an operator splits
// the area under it, and on another the server has to bear it. Then a server that's only busy is
// drained.
import exec
import net
import settings
import tasks
import server/listener { Connection }
import /demo/toy_zone { ToyZone }
import ./harness { play_line, read_text, start_gateway }

// The players send 3,000 commands a second, or 1,500 in the drain, and a server applies 2,500.
table Trial | command_count: Int | command_interval: Duration {
  split     | 60                 | 100ms
  bear      | 150                | 100ms
  drain     | 35                 | 200ms
}

const player_count = 300
const frame_length = 20ms
const commands_per_frame = 50

const lease = 3s
const nothing_else = tasks.Notify.new()

fn main() {
  program = Env.get("PROGRAM") else panic("PROGRAM isn't set")
  port = settings.port("PORT") else panic("PORT isn't set")
  _ = tasks.all(
    () => for trial in [Trial.split, Trial.drain] { run(program, port, trial) },
    () => run(program, net.Port(port + 2), :bear),
  )
}

fn run(program: Str, port: net.Port, trial: Trial) {
  control = net.Port(port + 1)
  gateway = start_gateway(program, port, control)
  _ = tasks.sleep(4s)  // No character enters sooner.

  (last_servers, _) = tasks.cancel_when(
    () => tasks.all(
      () => tasks.map_index(player_count, number => play(port, number, trial)),
      () => match trial {
        :split => split(control)
        :bear => {}
        :drain => drain(control)
      },
    ),
    () => {
      _ = tasks.map(["west", "spare"], name => run_zone(control, name))
    },
  )

  for number, server in last_servers {
    has_moved = trial is :drain or (trial is :split and x_of(number) == 75)
    expected = if has_moved { "spare" } else { "west" }
    if server != expected { panic("player {number} ended on {server}") }
  }

  if exec.stop(gateway, :term, 10s) is not :exited(0) { panic("the gateway didn't stop cleanly") }
}

fn x_of(number: Int) -> Int {
  if number % 2 == 0 { 25 } else { 75 }
}

fn split(control: net.Port) {
  _ = tasks.sleep(3s)
  socket = net.connect("127.0.0.1", control)
  var operator = listener.wrap_outgoing(socket.id(), 2s)
  started = Clock.monotonic()
  operator.send("operator token-of-the-operator\nwatch\nsplit 0 x 50 spare\n")
  var moved_count = 0
  while moved_count < player_count / 2 {
    line = read_text(edit operator)
    match line.words().list() {
      ["moved", _, "west", "spare"] => moved_count += 1
      ["welcome" | "ok", ..] => {}
      else => panic("the operator got: {line}")
    }
  }

  elapsed = Clock.monotonic() - started
  if elapsed > 2s { panic("the split took {elapsed}") }
  Console.print("the split moved {moved_count} players in {elapsed}")
}

fn drain(control: net.Port) {
  _ = tasks.sleep(3s)
  socket = net.connect("127.0.0.1", control)
  var operator = listener.wrap_outgoing(socket.id(), 3s)
  started = Clock.monotonic()
  operator.send("operator token-of-the-operator\nwatch\ndrain west spare\n")
  for expected in ["welcome", "ok", "ok"]
      + List.filled(player_count, "moved")
      + ["drained", "down"] {
    line = read_text(edit operator)
    if not line.starts_with(expected) { panic("the operator got: {line}") }
  }

  elapsed = Clock.monotonic() - started
  if elapsed > 3s { panic("the drain took {elapsed}") }
  Console.print("the drain moved {player_count} players in {elapsed}")
}

// Sends commands without waiting for their events. Returns the server that applied the last.
fn play(port: net.Port, number: Int, trial: Trial) -> Text {
  socket = net.connect("127.0.0.1", port)
  var connection = listener.wrap_outgoing(socket.id(), 10s), server = ""
  socket.add(play_line("player-{number}"))
  if read_text(edit connection) != "welcome player-{number}" { panic("{number} wasn't welcome") }

  started = Clock.monotonic()
  _ = tasks.all(
    () => {
      for step in 1..=trial.command_count {
        event = read_text(edit connection)
        server = event.strip_prefix("event step {step} at {x_of(number)} 5 on ")
          else panic("player {number} got, at step {step}: {event}")
      }
    },
    () => {
      for step in 1..=trial.command_count {
        socket.add(if step == 1 { "go {x_of(number)} 5 1\n" } else { "go 0 0 {step}\n" })
        _ = tasks.sleep(started + trial.command_interval * step - Clock.monotonic())
      }
    },
  )

  server
}

fn run_zone(control: net.Port, name: Str) {
  socket = net.connect("127.0.0.1", control) catch e { panic("{name} couldn't connect: {e}") }
  var connection = listener.wrap_outgoing(socket.id(), 10s)
  serve_slowly(edit connection, name) catch e {
    if not tasks.is_canceled() { panic("{name} stopped: {e}") }
  }
}

// Reads its lines in order, and in each frame pings and reports what it has done. It returns
// once it has been drained.
fn serve_slowly(edit connection: Connection, name: Str) {
  var game = ToyZone { name }, done_count = 0, pings = Deque<MonotonicTime>()
  var frame_end = Clock.monotonic(), lease_end = frame_end + lease
  connection.send("zone token-of-the-{name} window 250\n")
  if name == "west" { connection.send("claim 0 0 100 100\n") }

  while tasks.sleep(frame_end - Clock.monotonic()) is :woke {
    if Clock.monotonic() >= lease_end { panic("{name} lost its lease") }
    pings.push_back(Clock.monotonic())
    connection.send("done {done_count}\nping\n")
    connection.flush()

    frame_end += frame_length
    limit = done_count + commands_per_frame
    while done_count < limit and has_input_by(edit connection, frame_end) {
      line = read_text(edit connection)
      match line.words().list() {
        ["pong"] => lease_end = (pings.pop_front() else panic("an answer to no ping")) + lease
        ["command", _, number, .., step] => {
          if number != step { panic("{name} got: {line}") }
          done_count += 1
        }
        else => {}
      }

      for reply in game.hear(line) { connection.send("{reply}\n") }
      if line == "bye drained" { return }
    }

    connection.flush()
  }
}

fn has_input_by(edit connection: Connection, deadline: MonotonicTime) -> Bool {
  connection.wait_for_input_or(nothing_else, deadline - Clock.monotonic(), () => false) is :input
}
