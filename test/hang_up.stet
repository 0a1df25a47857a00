// Players and an operator hang up on the built gateway. This takes real sockets, since a simulated
// reset discards the input that had arrived, and Linux keeps it.
import tasks
import ./harness { Gateway, Peer, dial, start_gateway, wait_out_earlier_leases }

const patience = 10s

// West and east meet at x = 100.
type World { gateway: read Gateway, west: Peer, east: Peer }

fn main() {
  gateway = start_gateway()
  wait_out_earlier_leases()

  west = gateway.sign_in_zone("west", patience)
  east = gateway.sign_in_zone("east", patience)
  var world = World { gateway, west, east }
  world.west.claim_areas(["0 0 100 100"])
  world.east.claim_areas(["100 0 200 100"], first_id: 1)

  for _ in 0..3 {
    for _ in 0..10 { world.quit_after_a_burst() }
    world.rest()
  }

  world.quit_with_an_event_unread()
  world.rest()
  world.quit_while_slowed()
  world.rest()
  world.quit_during_a_handover()
  world.quit_during_a_refused_handover()
  world.quit_within_a_line()
  world.rest()
  world.quit_and_come_back()
  world.rest()
  world.quit_with_the_longest_commands_in_a_flood()
  world.quit_as_an_operator()

  gateway.stop()
}

// Waits until Ann may send a whole burst again.
fn World.rest(edit self) {
  _ = tasks.sleep(2s)
  check("west, at rest", lines_until_pong(edit @west), [])
  check("east, at rest", lines_until_pong(edit @east), [])
}

fn World.quit_after_a_burst(edit self) {
  send_and_close(@sign_in(), numbered(20))
  check("a burst", serve_ann(edit @west), commands(20) + ["leave ann"])
}

fn World.quit_with_an_event_unread(edit self) {
  ann = @sign_in()
  @leave_an_event_unread(ann)
  send_and_close(ann, numbered(10))
  check("an unread event", serve_ann(edit @west), commands(10) + ["leave ann"])
}

fn World.quit_while_slowed(edit self) {
  started = Clock.monotonic()
  send_and_close(@sign_in(), numbered(400))
  check("slowed", serve_ann(edit @west), commands(400) + ["leave ann"])
  if Clock.monotonic() - started < 1.9s { panic("hanging up got around the limit on pace") }
}

fn World.quit_during_a_handover(edit self) {
  id = @quit_while_freezing()
  @east.connection.send("ready ann {id}\n")
  check("east, accepting", serve_ann(edit @east), ["own ann"] + commands(100) + ["leave ann"])
  check("west, relieved", lines_until_pong(edit @west), ["drop ann"])
}

fn World.quit_during_a_refused_handover(edit self) {
  id = @quit_while_freezing()
  @east.connection.send("refuse ann {id}\n")
  check("east, refusing", lines_until_pong(edit @east), ["forget ann"])
  check("west, refused", serve_ann(edit @west), ["resume ann"] + commands(100) + ["leave ann"])
}

// Returns the handover's id, once east has the offer.
fn World.quit_while_freezing(edit self) -> Text {
  ann = @sign_in()
  @west.connection.send("at ann 150 5\n")
  freeze = @west.read_line()
  id = freeze.strip_prefix("freeze ann ") else panic("west got: {freeze}")
  send_and_close(ann, numbered(100))
  for _ in 0..5 {
    @west.connection.send("tell ann tick\n")
    _ = tasks.sleep(20ms)
  }

  @west.connection.send("frozen ann {id} 150 5 hp=7\n")
  check("west, frozen", lines_until_pong(edit @west), [])
  check("the offer", lines_until_pong(edit @east), [
    "expect ann 150 5",
    "offer ann {id} 150 5 hp=7",
  ])
  id
}

fn World.quit_within_a_line(edit self) {
  send_and_close(@sign_in(), "c1\nc2\ngive 10")
  check("an unfinished line", serve_ann(edit @west), commands(2) + ["leave ann"])
}

fn World.quit_and_come_back(edit self) {
  send_and_close(@sign_in(), numbered(400))
  gateway = @gateway
  (lines, _) = tasks.all(
    () => serve_ann(edit @west),
    () => {
      _ = tasks.sleep(500ms)
      send_and_close(gateway.sign_in_player("ann", patience), "again\n")
    },
  )

  old_count = Size(lines.size - 2)
  check(
    "coming back",
    lines,
    commands(old_count) + ["command ann {old_count + 1} again", "leave ann"],
  )
  if old_count == 400 {
    panic("the second sign-in waited for the first one's commands")
  }
}

fn World.quit_with_the_longest_commands_in_a_flood(edit self) {
  longest = "x".repeat(1024)
  send_and_close(@sign_in(), numbered(250) + "{longest}\n".repeat(20))
  @west.connection.send("tell ann {"x".repeat(8000)}\n".repeat(200))
  expected = commands(250) + List.filled_by(20, index => "command ann {251 + index} {longest}")
  check("a flood", serve_ann(edit @west), expected + ["leave ann"])
}

fn World.quit_as_an_operator(edit self) {
  requests = "status\n".repeat(3000) + "split 0 x 50 east\n"
  send_and_close(dial(@gateway.control), "operator token-of-the-operator\n{requests}")
  check("an operator's last request", [@east.read_line()], ["area 2 50 0 100 100"])
}

// Returns Ann's connection, once she has newly entered on west.
fn World.sign_in(edit self) -> Peer {
  check("east, before a case", lines_until_pong(edit @east), [])
  ann = @gateway.sign_in_player("ann", patience)
  check("signing in", [@west.read_line()], ["enter ann 0 0"])
  ann
}

// After this, closing her connection resets it.
fn World.leave_an_event_unread(edit self, ann: Peer) {
  @west.connection.send("tell ann tick\n")
  while Net.peek(ann.socket) is :quiet and tasks.sleep(1ms) is :woke {}
}

fn send_and_close(peer: Peer, text: Str) {
  peer.socket.add(text)
  Net.close(peer.socket)
}

// Answers each command as a game would, until Ann is put away. Returns all that the server got.
fn serve_ann(edit server: Peer) -> List<Text> {
  var lines = List<Text>()
  while lines.last() != "leave ann" {
    line = server.read_line()
    if line.starts_with("command ") { server.connection.send("tell ann done\n") }
    lines.push(line)
  }

  server.connection.send("left ann\n")
  lines + lines_until_pong(edit server)
}

// Waits until the gateway has heard all that the server has sent, and returns what came meanwhile.
fn lines_until_pong(edit server: Peer) -> List<Text> {
  server.connection.send("ping\n")
  var lines = List<Text>()
  loop {
    line = server.read_line()
    if line == "pong" { return lines }
    lines.push(line)
  }
}

fn numbered(count: Size) -> Text { List.filled_by(count, index => "c{index + 1}\n").join("") }

fn commands(count: Size) -> List<Text> {
  List.filled_by(count, index => "command ann {index + 1} c{index + 1}")
}

fn check(what: Str, got: [Text], expected: [Text]) {
  if got != expected {
    panic("{what}: expected {expected.size} lines, and got {got.size}: {got}")
  }
}
