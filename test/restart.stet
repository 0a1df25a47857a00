// A server with a crowd and the most areas allowed hangs, on real sockets, and a fresh one signs in
// a second later. Set PLAYERS for a crowd of another size.
import tasks
import ./harness { Gateway, Peer, crowd_size, dial, start_gateway, wait_out_earlier_leases }

// The toy server saves nothing, so this is the first step on each.
fn take_first_step(edit player: Peer) {
  player.connection.send("go 0 0\n")
  player.expect_line("event step 1 at 0 0 on west")
}

fn main() {
  count = crowd_size()
  gateway = start_gateway()

  var hung = dial(gateway.control)
  var players = tasks.cancel_when(
    () => tasks.map_index(count, number => join(gateway, number)),
    () => hung.run_toy_zone("west", List.filled_by(1000, x => "{x} 0 {x + 1} 1")),
  )

  pinged_at = Clock.monotonic()
  hung.socket.add("ping\n")
  _ = tasks.sleep(1s)

  fresh = dial(gateway.control)
  tasks.cancel_when(
    () => tasks.each(edit players, (_, player) => {
      player.expect_line("interrupted")
      take_first_step(edit player)
      stall = Clock.monotonic() - pinged_at
      if not 4s <= stall < 6s { panic("a player was back {stall} after the last ping") }
    }),
    () => fresh.run_toy_zone("west", []),
  )

  Console.print("{count} players were back {Clock.monotonic() - pinged_at} after the last ping")
  var last_line = "pong"
  while last_line == "pong" { last_line = hung.read_line() }
  if last_line != "bye replaced" { panic("the old connection got: {last_line}") }

  gateway.stop()
}

fn join(gateway: Gateway, number: Int) -> Peer {
  wait_out_earlier_leases()
  _ = tasks.sleep(200us * number)
  var player = gateway.sign_in_player("player-{number}")
  take_first_step(edit player)
  player
}
