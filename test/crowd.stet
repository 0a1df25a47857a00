// Runs the built gateway on real sockets, with toy zone servers and a map that has the most areas
// allowed. A crowd walks over a border together, and then an operator splits the area under it,
// merges it again, moves it, and drains the server that has nearly all the areas.
// Every command is as long as it may be. Set PLAYERS for a crowd of another size.
import exec
import net
import settings
import tasks
import server/listener
import /demo/zone_link
import ./harness { play_line, read_text, start_gateway }

const step_interval = 200ms

fn main() {
  program = Env.get("PROGRAM") else panic("PROGRAM isn't set")
  port = settings.port("PORT") else panic("PORT isn't set")
  control = net.Port(port + 1)
  count = Size((Env.get("PLAYERS") else "900").to_int() else panic("PLAYERS isn't a number"))

  gateway = start_gateway(program, port, control, spawn_x: 950)
  tasks.cancel_when(() => run_crowd(port, control, count), () => run_zones(control))

  if exec.stop(gateway, :term, 10s) is not :exited(0) { panic("the gateway didn't stop cleanly") }
}

fn run_zones(control: net.Port) {
  _ = tasks.map(["west", "east", "north", "spare"], name => {
    // The small areas come first, so that every search of the map has to pass them.
    claims: List<Text> = match name {
      "spare" => List.filled_by(997, x => "{x} -100 {x + 1} -99")
      "west" => ["0 0 1000 1000"]
      "east" => ["1000 0 2000 1000"]
      else => []
    }

    if name != "spare" { _ = tasks.sleep(1s) }
    socket = net.connect("127.0.0.1", control) catch e { panic("{name} couldn't connect: {e}") }
    var connection = listener.wrap_outgoing(socket.id(), 60s)
    zone_link.serve(edit connection, "token-of-the-{name}", claims) catch e {
      if not tasks.is_canceled() { panic("{name} stopped: {e}") }
    }
  })
}

fn run_crowd(port: net.Port, control: net.Port, count: Size) {
  socket = net.connect("127.0.0.1", control)
  var operator = listener.wrap_outgoing(socket.id(), 60s)
  operator.send("operator token-of-the-operator\nwatch\n")
  (_, waits) = tasks.all(
    () => {
      watch_moves(edit operator, count, "west east")
      operator.send("status\n")
      var area = ""
      while area.is_empty() {
        line = read_text(edit operator)
        if line.words().list() is ["area", id, .., "east", _] { area = id }
      }

      for (request, route) in [
        ("split {area} x 1020 spare", "east spare"),
        ("merge {area} 999", "spare east"),
        ("move {area} spare", "east spare"),
        ("drain spare north", "spare north"),
      ] {
        started = Clock.monotonic()
        operator.send("{request}\n")
        watch_moves(edit operator, count, route)
        Console.print("{request} moved {count} players in {Clock.monotonic() - started}")
      }

      while read_text(edit operator) != "drained spare" {}
    },
    () => tasks.map_index(count, number => play(port, number)),
  )

  sorted = waits.flat_map(each => each).sorted()
  (median, longest) = (sorted[sorted.size / 2], sorted[sorted.size - 1])
  Console.print("{sorted.size} commands were answered in {median} (median), and {longest} at most")
}

fn watch_moves(edit operator: listener.Connection, count: Size, route: Str) {
  var moved = Set<Text>()
  while moved.size < count {
    line = read_text(edit operator)
    if line.words().list() is ["moved", name, from, to] {
      if "{from} {to}" != route or not moved.add(name) { panic("unexpected: {line}") }
    } else if line.starts_with("error ") or line.starts_with("down ") {
      panic("unexpected: {line}")
    }
  }
}

// Walks east for ten steps, and then marks time until the north server answers. Returns how long
// each command took.
fn play(port: net.Port, number: Int) -> List<Duration> {
  _ = tasks.sleep(4s + 200us * number)
  socket = net.connect("127.0.0.1", port)
  var connection = listener.wrap_outgoing(socket.id(), 60s), waits = List<Duration>()
  connection.send(play_line("player-{number}"))
  if read_text(edit connection) != "welcome player-{number}" { panic("{number} wasn't welcome") }

  for step in 1..=1000 {
    sent_at = Clock.monotonic()
    connection.send((if step <= 10 { "go 10 0 " } else { "go 0 0 " }).pad_end(1024, 'x') + "\n")
    event = read_text(edit connection)
    waits.push(Clock.monotonic() - sent_at)
    server = event.strip_prefix("event step {step} at {950 + 10 * min(step, 10)} 0 on ")
      else panic("player {number} got, at step {step}: {event}")
    if server == "north" { return waits }
    _ = tasks.sleep(step_interval)
  }

  panic("player {number} never reached the north server")
}
