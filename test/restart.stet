// A server with a crowd and the most areas allowed hangs, on real sockets, and a fresh one signs in
// a second later. Set PLAYERS for a crowd of another size.
import exec
import net
import settings
import tasks
import server/listener
import /demo/zone_link
import ./harness { Peer, dial, read_text, sign_in_player, start_gateway }

// The toy server saves nothing, so this is the first step on each.
fn take_first_step(edit player: Peer) {
  player.connection.send("go 0 0\n")
  player.expect_line("event step 1 at 0 0 on west")
}

// Serves until it's canceled, and leaves the connection open.
fn serve_west(server: Peer, claims: [Text]) {
  var connection = listener.wrap_outgoing(server.socket.id(), 30s)
  zone_link.serve(edit connection, "token-of-the-west", claims) catch e {
    if not tasks.is_canceled() { panic("west stopped: {e}") }
  }
}

fn main() {
  program = Env.get("PROGRAM") else panic("PROGRAM isn't set")
  port = settings.port("PORT") else panic("PORT isn't set")
  control = net.Port(port + 1)
  count = Size((Env.get("PLAYERS") else "900").to_int() else panic("PLAYERS isn't a number"))
  gateway = start_gateway(program, port, control)

  var hung = dial(control)
  var players = tasks.cancel_when(
    () => tasks.map_index(count, number => join(port, number)),
    () => serve_west(hung, List.filled_by(1000, x => "{x} 0 {x + 1} 1")),
  )

  pinged_at = Clock.monotonic()
  hung.socket.add("ping\n")
  _ = tasks.sleep(1s)

  fresh = dial(control)
  tasks.cancel_when(
    () => tasks.each(edit players, (_, player) => {
      player.expect_line("interrupted")
      take_first_step(edit player)
      stall = Clock.monotonic() - pinged_at
      if not 4s <= stall < 6s { panic("a player was back {stall} after the last ping") }
    }),
    () => serve_west(fresh, []),
  )

  Console.print("{count} players were back {Clock.monotonic() - pinged_at} after the last ping")
  var last_line = "pong"
  while last_line == "pong" { last_line = read_text(edit hung.connection) }
  if last_line != "bye replaced" { panic("the old connection got: {last_line}") }

  if exec.stop(gateway, :term, 10s) is not :exited(0) { panic("the gateway didn't stop cleanly") }
}

fn join(port: net.Port, number: Int) -> Peer {
  _ = tasks.sleep(4s + 200us * number)  // No character enters sooner.
  var player = sign_in_player(port, "player-{number}")
  take_first_step(edit player)
  player
}
