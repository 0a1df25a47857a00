// Runs the built gateway on real sockets, with toy zone servers and a map that has the most areas
// allowed. A crowd walks over a border together, and then an operator splits the area under it,
// merges it again, moves it, and drains the server that has nearly all the areas.
// Every command is as long as it may be. Set PLAYERS for a crowd of another size.
import tasks
import ./harness { Gateway, Peer, crowd_size, dial, start_gateway, wait_out_earlier_leases }

const step_interval = 200ms
const patience = 60s

fn main() {
  gateway = start_gateway(spawn_x: 950)
  tasks.cancel_when(() => run_crowd(gateway, crowd_size()), () => run_zones(gateway))
  gateway.stop()
}

fn run_zones(gateway: Gateway) {
  _ = tasks.map(["west", "east", "north", "spare"], name => {
    // The small areas come first, so that every search of the map has to pass them.
    claims: List<Text> = match name {
      "spare" => List.filled_by(997, x => "{x} -100 {x + 1} -99")
      "west" => ["0 0 1000 1000"]
      "east" => ["1000 0 2000 1000"]
      else => []
    }

    if name != "spare" { _ = tasks.sleep(1s) }
    server = dial(gateway.control, patience) catch e { panic("{name} couldn't connect: {e}") }
    server.run_toy_zone(name, claims)
  })
}

fn run_crowd(gateway: Gateway, count: Size) {
  var operator = gateway.sign_in_operator(patience)
  operator.socket.add("watch\n")
  (_, waits) = tasks.all(
    () => {
      watch_moves(edit operator, count, "west east")
      operator.socket.add("status\n")
      var area = ""
      while area.is_empty() {
        line = operator.read_line()
        if line.words().list() is ["area", id, .., "east", _] { area = id }
      }

      for (request, route) in [
        ("split {area} x 1020 spare", "east spare"),
        ("merge {area} 999", "spare east"),
        ("move {area} spare", "east spare"),
        ("drain spare north", "spare north"),
      ] {
        started = Clock.monotonic()
        operator.socket.add("{request}\n")
        watch_moves(edit operator, count, route)
        Console.print("{request} moved {count} players in {Clock.monotonic() - started}")
      }

      while operator.read_line() != "drained spare" {}
    },
    () => tasks.map_index(count, number => play(gateway, number)),
  )

  sorted = waits.flat_map(each => each).sorted()
  (median, longest) = (sorted[sorted.size / 2], sorted[sorted.size - 1])
  Console.print("{sorted.size} commands were answered in {median} (median), and {longest} at most")
}

fn watch_moves(edit operator: Peer, count: Size, route: Str) {
  var moved = Set<Text>()
  while moved.size < count {
    line = operator.read_line()
    if line.words().list() is ["moved", name, from, to] {
      if "{from} {to}" != route or not moved.add(name) { panic("unexpected: {line}") }
    } else if line.starts_with("error ") or line.starts_with("down ") {
      panic("unexpected: {line}")
    }
  }
}

// Walks east for ten steps, and then marks time until the north server answers. Returns how long
// each command took.
fn play(gateway: Gateway, number: Int) -> List<Duration> {
  wait_out_earlier_leases()
  _ = tasks.sleep(200us * number)
  var player = gateway.sign_in_player("player-{number}", patience), waits = List<Duration>()
  for step in 1..=1000 {
    sent_at = Clock.monotonic()
    player.socket.add((if step <= 10 { "go 10 0 " } else { "go 0 0 " }).pad_end(1024, 'x') + "\n")
    event = player.read_line()
    waits.push(Clock.monotonic() - sent_at)
    server = event.strip_prefix("event step {step} at {950 + 10 * min(step, 10)} 0 on ")
      else panic("player {number} got, at step {step}: {event}")
    if server == "north" { return waits }
    _ = tasks.sleep(step_interval)
  }

  panic("player {number} never reached the north server")
}
