// Sessions end while their players have events unread. This takes real sockets, since a simulated
// peer can't shut down just its sending side.
import tasks
import ./harness { Gateway, Peer, put_behind, start_gateway, wait_out_earlier_leases }

const event: Text = "x".repeat(1000)

fn main() {
  gateway = start_gateway()
  wait_out_earlier_leases()

  var west = gateway.sign_in_zone("west")
  west.claim_areas(["0 0 100 100"])
  hang_up(edit west, gateway)
  fall_too_far_behind(edit west, gateway)
  gateway.stop()
}

fn hang_up(edit west: Peer, gateway: Gateway) {
  ann = enter(edit west, gateway, "ann")
  put_behind(west, "ann", event)
  expect_nothing_more(edit west)
  ann.socket.add("last\n")
  Net.shutdown(ann.socket)
  west.expect_line("command ann 1 last")
  put_away(edit west, "ann")

  again = enter(edit west, gateway, "ann")
  again.socket.add("hi\n")
  west.expect_line("command ann 1 hi")
  Net.close(ann.socket)
  _ = tasks.sleep(500ms)
  expect_nothing_more(edit west)

  Net.close(again.socket)
  put_away(edit west, "ann")
}

fn fall_too_far_behind(edit west: Peer, gateway: Gateway) {
  _ann = enter(edit west, gateway, "ann")
  bob = enter(edit west, gateway, "bob")
  for _ in 0..4 { put_behind(west, "ann", event) }
  put_away(edit west, "ann")
  if Net.peek(bob.socket) is not :quiet { panic("bob was sent something") }
}

fn enter(edit west: Peer, gateway: Gateway, name: Str) -> Peer {
  player = gateway.sign_in_player(name)
  west.expect_line("enter {name} 0 0")
  player
}

fn put_away(edit west: Peer, name: Str) {
  line = tasks.limit_waits(1s, () => west.read_line()) catch _ {
    panic("west got no leave within a second")
  }

  if line != "leave {name}" { panic("west got: {line}") }
  west.socket.add("left {name}\n")
  expect_nothing_more(edit west)
}

fn expect_nothing_more(edit west: Peer) {
  west.socket.add("ping\n")
  west.expect_line("pong")
}
