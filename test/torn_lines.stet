// Connections end while their peers are behind in reading, on real sockets.
import net
import settings
import tasks
import ./harness { put_behind, sign_in_player, sign_in_zone, start_gateway, stop_gateway }

const text: Text = "say ".pad_end(996, 'x') + " END"

fn main() {
  program = Env.get("PROGRAM") else panic("PROGRAM isn't set")
  port = settings.port("PORT") else panic("PORT isn't set")
  _ = tasks.all(() => drop_servers(program, port), () => shut_down(program, net.Port(port + 2)))
}

fn drop_servers(program: Str, port: net.Port) {
  control = net.Port(port + 1)
  gateway = start_gateway(program, port, control)
  _ = tasks.sleep(4s)  // No character enters sooner.

  for round in 0..=20 {
    var west = sign_in_zone(control, "west", "0 0 100 100")
    players = tasks.map_index(100, number => sign_in_player(port, "p{round}-{number}"))
    for player in players { player.socket.add("{text}\n".repeat(30)) }
    socket = west.socket.id()
    (lines, _) = tasks.all(
      () => {
        if round == 0 { _ = tasks.sleep(6s) }
        west.last_whole_lines(pause: 2500us * (1 + round % 4))
      },
      () => if round > 0 {
        _ = tasks.sleep(20ms * round)
        _ = Net.write(socket, "tell p0 a\ttab\n")
      },
    )

    for line in lines {
      if (line.starts_with("command ") and not line.ends_with(" {text}"))
          or (line.contains("bye") and not line.starts_with("bye ")) {
        panic("in round {round}, west got a line that ends in: {line.last_bytes(40)}")
      }
    }
  }

  stop_gateway(gateway)
}

fn shut_down(program: Str, port: net.Port) {
  control = net.Port(port + 1)
  gateway = start_gateway(program, port, control)
  _ = tasks.sleep(4s)
  west = sign_in_zone(control, "west", "0 0 100 100")
  var ann = sign_in_player(port, "ann"), bob = sign_in_player(port, "bob")
  put_behind(west, "ann", text)
  west.socket.add("tell bob {text}\n")
  bob.expect_line("event {text}")

  (lines, _) = tasks.all(
    () => {
      _ = tasks.sleep(50ms)
      ann.last_whole_lines()
    },
    () => stop_gateway(gateway),
  )

  for line in lines {
    if line != "event {text}" and line != "bye shutting down" {
      panic("ann got a line that ends in: {line.last_bytes(40)}")
    }
  }

  if bob.last_whole_lines() != ["bye shutting down"] { panic("bob got no goodbye") }
}
