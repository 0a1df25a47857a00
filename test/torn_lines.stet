// Connections end while their peers are behind in reading, on real sockets.
import tasks
import ./harness { Gateway, put_behind, start_gateway, wait_out_earlier_leases }

const text: Text = "say ".pad_end(996, 'x') + " END"

fn main() {
  _ = tasks.all(() => drop_servers(start_gateway(slot: 0)), () => shut_down(start_gateway(slot: 1)))
}

fn drop_servers(gateway: Gateway) {
  wait_out_earlier_leases()

  for round in 0..=20 {
    var west = gateway.sign_in_zone("west")
    if round == 0 { west.claim_areas(["0 0 100 100"]) }
    players = tasks.map_index(100, number => gateway.sign_in_player("p{round}-{number}"))
    for player in players { player.socket.add("{text}\n".repeat(30)) }
    socket = west.socket.id()
    (lines, _) = tasks.all(
      () => {
        if round == 0 { _ = tasks.sleep(6s) }
        west.last_whole_lines(pause: 2500us * (1 + round % 4))
      },
      () => if round > 0 {
        _ = tasks.sleep(20ms * round)
        _ = Net.write(socket, "tell p0 a\ttab\n")
      },
    )

    for line in lines {
      if (line.starts_with("command ") and not line.ends_with(" {text}"))
          or (line.contains("bye") and not line.starts_with("bye ")) {
        panic("in round {round}, west got a line that ends in: {line.last_bytes(40)}")
      }
    }
  }

  gateway.stop()
}

fn shut_down(gateway: Gateway) {
  wait_out_earlier_leases()
  var west = gateway.sign_in_zone("west")
  west.claim_areas(["0 0 100 100"])
  var ann = gateway.sign_in_player("ann"), bob = gateway.sign_in_player("bob")
  put_behind(west, "ann", text)
  west.socket.add("tell bob {text}\n")
  bob.expect_line("event {text}")

  (lines, _) = tasks.all(
    () => {
      _ = tasks.sleep(50ms)
      ann.last_whole_lines()
    },
    () => gateway.stop(),
  )

  for line in lines {
    if line != "event {text}" and line != "bye shutting down" {
      panic("ann got a line that ends in: {line.last_bytes(40)}")
    }
  }

  if bob.last_whole_lines() != ["bye shutting down"] { panic("bob got no goodbye") }
}
