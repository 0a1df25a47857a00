// East refuses a crowd from west, on real sockets, while some others walk toward north.
import net
import tasks
import server/listener
import ./harness { Peer, read_text, start_gateway, wait_out_earlier_leases, while_pinging }

const crowd: List<Text> = List.filled_by(600, number => "p{number}")
const walkers: List<Text> = List.filled_by(20, number => "w{number}")
const nothing_else = tasks.Notify.new()

data Answer { due_at: MonotonicTime, line: Text }

fn main() {
  _ = tasks.all(
    () => run(slot: 0, repeats_positions: false),
    () => run(slot: 1, repeats_positions: true),
  )
}

fn run(slot: Size, repeats_positions: Bool) {
  gateway = start_gateway(slot)
  wait_out_earlier_leases()
  var west = gateway.sign_in_zone("west")
  west.claim_areas(["0 0 100 100"])
  var east = gateway.sign_in_zone("east")
  east.claim_areas(["100 0 200 100"], first_id: 1)
  var north = gateway.sign_in_zone("north")
  north.claim_areas(["0 100 100 200"], first_id: 2)
  _players = tasks.map(crowd + walkers, name => gateway.sign_in_player(name))

  west_id = west.socket.id()
  while_pinging(
    [west_id, east.socket.id(), north.socket.id()],
    () => tasks.cancel_when(
      () => hand_over(edit west),
      () => {
        _ = tasks.race(
          () => report_positions(west_id, repeats_positions),
          () => answer_offers(east, "refuse", after: 300ms) catch _ {},
          () => answer_offers(north, "ready", after: 0s) catch _ {},
        )
      },
    ),
  )

  gateway.stop()
}

// Reports the crowd, and 3 seconds later the walkers, and returns 5 seconds after that.
fn report_positions(west: net.ConnId, repeats: Bool) {
  started = Clock.monotonic()
  for beat in 0..40 {
    if beat == 0 or repeats { report(west, crowd) }
    if beat == 15 or (repeats and beat > 15) { report(west, walkers) }
    if tasks.sleep(started + 200ms * (beat + 1) - Clock.monotonic()) is not :woke { return }
  }
}

fn report(west: net.ConnId, names: [Text]) {
  _ = Net.write(west, names.map(name => "at {name} {place(name)}\n").join(""))
}

fn place(name: Str) -> Str {
  if name.starts_with("w") { "5 150" } else { "150 5" }
}

// Plays west's part, until every walker has moved and the whole crowd has been frozen.
fn hand_over(edit west: Peer) {
  var tried = Set<Text>(), moved_count = 0, under_way = 0
  while moved_count < walkers.size or tried.size < crowd.size + walkers.size {
    line = west.read_line() catch _ {
      panic("{moved_count} walkers moved, and {tried.size} characters were frozen")
    }

    match line.words().list() {
      ["freeze", name, id] => {
        tried.add(name)
        under_way += 1
        if under_way > 64 { panic("west has {under_way} handovers under way") }
        west.socket.add("frozen {name} {id} {place(name)} hp=7\n") catch _ {}
      }
      ["resume", _] => under_way -= 1
      ["drop", _] => (under_way, moved_count) = (under_way - 1, moved_count + 1)
      ["enter" | "pong", ..] => {}
      else => panic("west got: {line}")
    }
  }
}

fn answer_offers(server: Peer, word: Str, after: Duration) {
  var connection = listener.wrap_outgoing(server.socket.id(), 30s), answers = Deque<Answer>()
  loop {
    timeout = if answers.first() is some(next) { next.due_at - Clock.monotonic() } else { 30s }
    if connection.wait_for_input_or(nothing_else, timeout, () => false) is :input
        and read_text(edit connection).words().list() is ["offer", name, id, ..] {
      answers.push_back(Answer { due_at: Clock.monotonic() + after, line: "{word} {name} {id}\n" })
    }

    while answers.first() is some(next) and next.due_at <= Clock.monotonic() {
      _ = Net.write(server.socket, next.line)
      answers.pop_front()
    }
  }
}
