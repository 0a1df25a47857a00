// Players send more than a server has read, and it goes on talking, and later falls silent. This
// takes real sockets, since a simulated peer reads whenever it writes.
import net
import tasks
import ./harness { Gateway, Peer, dial, play_line, start_gateway, wait_out_earlier_leases }

// Together they send 16 MB, which is more than the system buffers.
const player_count = 80
const burst_size = 200
const command: Text = "x".repeat(1024)

fn main() {
  gateway = start_gateway()
  wait_out_earlier_leases()

  var west = gateway.sign_in_zone("west", patience: 10s)
  west.claim_areas(["0 0 100 100"])
  var ann = gateway.sign_in_player("ann", patience: 3s)
  west.expect_line("enter ann 0 0")

  _ = tasks.all(
    () => {
      _ = tasks.sleep(1s)
      for number in 0..10 {
        west.socket.add("tell ann {number}\n")
        ann.expect_line("event {number}")
      }

      read_every_command(edit west)
    },
    () => send_bursts(gateway, "early"),
  )

  last_spoke = Clock.monotonic()
  west.socket.add("ping\n")
  ann.connection.idle_timeout = 10s
  _ = tasks.all(
    () => tasks.cancel_when(() => ann.expect_line("interrupted"), () => sip(west.socket.id())),
    () => send_bursts(gateway, "late"),
  )

  silence = Clock.monotonic() - last_spoke
  if not 5s <= silence < 7s { panic("west was dropped after {silence} of silence") }

  gateway.stop()
}

// The players are returned so that their connections stay open.
fn send_bursts(gateway: Gateway, party: Str) -> List<Peer> {
  tasks.map_index(player_count, number => {
    player = dial(gateway.players)
    player.socket.add(play_line("{party}-{number}") + "{command}\n".repeat(burst_size))
    player
  })
}

// Reads about a megabyte a second, until it's canceled.
fn sip(socket: net.ConnId) {
  while tasks.sleep(10ms) is :woke {
    var bytes = List<u8>()
    _ = Net.read(socket, edit bytes, 10_000)
  }
}

fn read_every_command(edit west: Peer) {
  var counts = Map<Text, Int>()
  while counts.count((_, count) => count == burst_size) < player_count {
    line = west.read_line()
    if line.starts_with("enter ") { continue }
    ["command", name, ..] = line.words().list() else panic("west got: {line}")
    counts.increment(name)
    if line != "command {name} {counts[name]} {command}" { panic("west got: {line}") }
  }
}
