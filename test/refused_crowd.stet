// East refuses a crowd from west, on real sockets, while some others walk toward north.
import net
import settings
import tasks
import server/listener
import ./harness {
  Peer, read_text, sign_in_player, sign_in_zone, start_gateway, stop_gateway, while_pinging,
}

const crowd: List<Text> = List.filled_by(600, number => "p{number}")
const walkers: List<Text> = List.filled_by(20, number => "w{number}")
const nothing_else = tasks.Notify.new()

data Answer { due_at: MonotonicTime, line: Text }

fn main() {
  program = Env.get("PROGRAM") else panic("PROGRAM isn't set")
  port = settings.port("PORT") else panic("PORT isn't set")
  _ = tasks.all(
    () => run(program, port, repeats_positions: false),
    () => run(program, net.Port(port + 2), repeats_positions: true),
  )
}

fn run(program: Str, port: net.Port, repeats_positions: Bool) {
  control = net.Port(port + 1)
  gateway = start_gateway(program, port, control)
  _ = tasks.sleep(4s)  // No character enters sooner.
  var west = sign_in_zone(control, "west", "0 0 100 100")
  east = sign_in_zone(control, "east", "100 0 200 100")
  north = sign_in_zone(control, "north", "0 100 100 200")
  _players = tasks.map(crowd + walkers, name => sign_in_player(port, name))

  west_id = west.socket.id()
  while_pinging(
    [west_id, east.socket.id(), north.socket.id()],
    () => tasks.cancel_when(
      () => hand_over(edit west),
      () => {
        _ = tasks.race(
          () => report_positions(west_id, repeats_positions),
          () => answer_offers(east, "refuse", after: 300ms) catch _ {},
          () => answer_offers(north, "ready", after: 0s) catch _ {},
        )
      },
    ),
  )

  stop_gateway(gateway)
}

// Reports the crowd, and 3 seconds later the walkers, and returns 5 seconds after that.
fn report_positions(west: net.ConnId, repeats: Bool) {
  started = Clock.monotonic()
  for beat in 0..40 {
    if beat == 0 or repeats { report(west, crowd) }
    if beat == 15 or (repeats and beat > 15) { report(west, walkers) }
    if tasks.sleep(started + 200ms * (beat + 1) - Clock.monotonic()) is not :woke { return }
  }
}

fn report(west: net.ConnId, names: [Text]) {
  _ = Net.write(west, names.map(name => "at {name} {place(name)}\n").join(""))
}

fn place(name: Str) -> Str {
  if name.starts_with("w") { "5 150" } else { "150 5" }
}

// Plays west's part, until every walker has moved and the whole crowd has been frozen.
fn hand_over(edit west: Peer) {
  var tried = Set<Text>(), moved_count = 0, under_way = 0
  while moved_count < walkers.size or tried.size < crowd.size + walkers.size {
    line = read_text(edit west.connection) catch _ {
      panic("{moved_count} walkers moved, and {tried.size} characters were frozen")
    }

    match line.words().list() {
      ["freeze", name, id] => {
        tried.add(name)
        under_way += 1
        if under_way > 64 { panic("west has {under_way} handovers under way") }
        west.socket.add("frozen {name} {id} {place(name)} hp=7\n") catch _ {}
      }
      ["resume", _] => under_way -= 1
      ["drop", _] => (under_way, moved_count) = (under_way - 1, moved_count + 1)
      ["enter" | "pong", ..] => {}
      else => panic("west got: {line}")
    }
  }
}

fn answer_offers(server: Peer, word: Str, after: Duration) {
  var connection = listener.wrap_outgoing(server.socket.id(), 30s), answers = Deque<Answer>()
  loop {
    timeout = if answers.first() is some(next) { next.due_at - Clock.monotonic() } else { 30s }
    if connection.wait_for_input_or(nothing_else, timeout, () => false) is :input
        and read_text(edit connection).words().list() is ["offer", name, id, ..] {
      answers.push_back(Answer { due_at: Clock.monotonic() + after, line: "{word} {name} {id}\n" })
    }

    while answers.first() is some(next) and next.due_at <= Clock.monotonic() {
      _ = Net.write(server.socket, next.line)
      answers.pop_front()
    }
  }
}
