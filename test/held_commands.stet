// A crowd's commands are held while no server is up, and then go to one that reads them as they
// come, on real sockets. Set PLAYERS for a crowd of another size.
import tasks
import ./harness { Peer, crowd_size, dial, start_gateway, wait_out_earlier_leases, while_pinging }

const burst_size = 64
const padding: Text = "x".repeat(997)
const lease = 3s

fn main() {
  for window in ["", " window 100000"] { run(crowd_size(), window) }
}

fn run(count: Size, window: Str) {
  gateway = start_gateway()
  burst = List.filled_by(burst_size, index => "{(index + 1).zero_pad(2)} {padding}\n").join("")
  _players = tasks.map_index(count, number => {
    _ = tasks.sleep(200us * number)
    player = gateway.sign_in_player("p{number}")
    player.socket.add(burst)
    player
  })

  wait_out_earlier_leases()
  var west = dial(gateway.control)
  started = Clock.monotonic()
  west.socket.add("zone token-of-the-west{window}\nclaim 0 0 100 100\n")
  while_pinging([west.socket.id()], () => read_commands(edit west, count, window != ""))

  elapsed = Clock.monotonic() - started
  if elapsed > 3s * max(count, 900) / 900 {
    panic("with `zone TOKEN{window}`, the commands took {elapsed}")
  }

  Console.print("with `zone TOKEN{window}`, {count * burst_size} commands took {elapsed}")
  gateway.stop()
}

// A server with a window reports once for each half of it.
fn read_commands(edit west: Peer, player_count: Size, has_window: Bool) {
  var counts = Map<Text, Int>(), total = 0, pinged_at = Clock.monotonic()
  while total < player_count * burst_size {
    line = west.read_line()
    if Clock.monotonic() >= pinged_at + lease { panic("west lost its lease") }
    match line.split(' ').list() {
      ["command", name, number, step, rest] => {
        counts.increment(name)
        if number.to_int() != counts[name] or step.to_int() != counts[name] or rest != padding {
          panic("west got: {line}")
        }

        total += 1
        if has_window and total % 50_000 == 0 { _ = Net.write(west.socket, "done {total}\n") }
      }
      ["pong"] => pinged_at += 1s
      ["welcome" | "area" | "enter", ..] => {}
      else => panic("west got: {line}")
    }
  }
}
