// Sessions end while their players have events unread. This takes real sockets, since a simulated
// peer can't shut down just its sending side.
import net
import settings
import tasks
import ./harness {
  Peer, put_behind, read_text, sign_in_player, sign_in_zone, start_gateway, stop_gateway,
}

const event: Text = "x".repeat(1000)

fn main() {
  program = Env.get("PROGRAM") else panic("PROGRAM isn't set")
  port = settings.port("PORT") else panic("PORT isn't set")
  control = net.Port(port + 1)
  gateway = start_gateway(program, port, control)
  _ = tasks.sleep(4s)  // No character enters sooner.

  var west = sign_in_zone(control, "west", "0 0 100 100")
  hang_up(edit west, port)
  fall_too_far_behind(edit west, port)
  stop_gateway(gateway)
}

fn hang_up(edit west: Peer, port: net.Port) {
  ann = enter(edit west, port, "ann")
  put_behind(west, "ann", event)
  expect_nothing_more(edit west)
  ann.socket.add("last\n")
  Net.shutdown(ann.socket)
  west.expect_line("command ann 1 last")
  put_away(edit west, "ann")

  again = enter(edit west, port, "ann")
  again.socket.add("hi\n")
  west.expect_line("command ann 1 hi")
  Net.close(ann.socket)
  _ = tasks.sleep(500ms)
  expect_nothing_more(edit west)

  Net.close(again.socket)
  put_away(edit west, "ann")
}

fn fall_too_far_behind(edit west: Peer, port: net.Port) {
  _ann = enter(edit west, port, "ann")
  bob = enter(edit west, port, "bob")
  for _ in 0..4 { put_behind(west, "ann", event) }
  put_away(edit west, "ann")
  if Net.peek(bob.socket) is not :quiet { panic("bob was sent something") }
}

fn enter(edit west: Peer, port: net.Port, name: Str) -> Peer {
  player = sign_in_player(port, name)
  west.expect_line("enter {name} 0 0")
  player
}

fn put_away(edit west: Peer, name: Str) {
  line = tasks.limit_waits(1s, () => read_text(edit west.connection)) catch _ {
    panic("west got no leave within a second")
  }

  if line != "leave {name}" { panic("west got: {line}") }
  west.socket.add("left {name}\n")
  expect_nothing_more(edit west)
}

fn expect_nothing_more(edit west: Peer) {
  west.socket.add("ping\n")
  west.expect_line("pong")
}
