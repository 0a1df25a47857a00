// Players send more than a server has read, and it goes on talking, and later falls silent. This
// takes real sockets, since a simulated peer reads whenever it writes.
import exec
import net
import settings
import tasks
import server/listener { Connection }
import ./harness { play_line, read_text, start_gateway }

// Together they send 16 MB, which is more than the system buffers.
const player_count = 80
const burst_size = 200
const command: Text = "x".repeat(1024)

fn main() {
  program = Env.get("PROGRAM") else panic("PROGRAM isn't set")
  port = settings.port("PORT") else panic("PORT isn't set")
  control = net.Port(port + 1)
  gateway = start_gateway(program, port, control)
  _ = tasks.sleep(4s)  // No character enters sooner.

  west_socket = net.connect("127.0.0.1", control)
  west_id = west_socket.id()
  var west = listener.wrap_outgoing(west_id, 10s)
  west.send("zone token-of-the-west\nclaim 0 0 100 100\n")
  ann_socket = net.connect("127.0.0.1", port)
  var ann = listener.wrap_outgoing(ann_socket.id(), 3s)
  ann.send(play_line("ann"))
  expect_line(edit ann, "welcome ann")
  for line in ["welcome west", "area 0 0 0 100 100", "enter ann 0 0"] {
    expect_line(edit west, line)
  }

  _ = tasks.all(
    () => {
      _ = tasks.sleep(1s)
      for number in 0..10 {
        west.send("tell ann {number}\n")
        expect_line(edit ann, "event {number}")
      }

      catch_up(edit west)
    },
    () => send_bursts(port, "early"),
  )

  last_spoke = Clock.monotonic()
  west.send("ping\n")
  west.flush()
  ann.idle_timeout = 10s
  _ = tasks.all(
    () => tasks.cancel_when(() => expect_line(edit ann, "interrupted"), () => sip(west_id)),
    () => send_bursts(port, "late"),
  )

  silence = Clock.monotonic() - last_spoke
  if not 5s <= silence < 7s { panic("west was dropped after {silence} of silence") }

  if exec.stop(gateway, :term, 10s) is not :exited(0) { panic("the gateway didn't stop cleanly") }
}

// The sockets are returned so that they stay open.
fn send_bursts(port: net.Port, party: Str) -> List<net.Conn> {
  tasks.map_index(player_count, number => {
    socket = net.connect("127.0.0.1", port)
    socket.add(play_line("{party}-{number}") + "{command}\n".repeat(burst_size))
    socket
  })
}

// Reads about a megabyte a second, until it's canceled.
fn sip(socket: net.ConnId) {
  while tasks.sleep(10ms) is :woke {
    var bytes = List<u8>()
    _ = Net.read(socket, edit bytes, 10_000)
  }
}

// Reads every command that the players sent.
fn catch_up(edit west: Connection) {
  var counts = Map<Text, Int>()
  while counts.count((_, count) => count == burst_size) < player_count {
    line = read_text(edit west)
    if line.starts_with("enter ") { continue }
    ["command", name, ..] = line.words().list() else panic("west got: {line}")
    counts.increment(name)
    if line != "command {name} {counts[name]} {command}" { panic("west got: {line}") }
  }
}

fn expect_line(edit connection: Connection, expected: Str) {
  line = read_text(edit connection) catch e { panic("expected {expected}, but: {e}") }
  if line != expected { panic("expected {expected}, and got {line}") }
}
