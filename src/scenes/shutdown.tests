// What a shutdown waits for, and what each peer is told.
import tasks
import server/scenarios { checkpoint, send_sigterm, wait, write_bytes_until }
import /src/main { with_gateway }
import ./hanging_up { hang_up_during_a_handover }
import ./operators { Pause }
import ./stage {
  CommandCount, dial_in, numbered_lines, play, receive, send, sign_in_operator,
  with_ann_in_the_west,
}

with scenarios

test "a shutdown doesn't wait for an idle connection" {
  with_gateway(() => {
    _ = dial_in("west")
    since = checkpoint()
    send_sigterm()
    expect since.exit_codes() == [0]
    expect checkpoint().at - since.at < 3000
    expect receive("west") == "bye shutting down\n"
  })
}

test "a shutdown doesn't wait for a player whose commands are held" {
  with_gateway(() => {
    _ = play("ann", "ann")
    _ = send("ann", numbered_lines(100, n => "step {n}"))
    since = checkpoint()
    send_sigterm()
    expect since.exit_codes() == [0]
    expect receive("ann") == "bye shutting down\n"
  })
}

test "a shutdown doesn't wait for the commands of a player who has hung up" {
  with_ann_in_the_west(() => {
    hang_up_during_a_handover()
    since = checkpoint()
    send_sigterm()
    expect since.exit_codes() == [0]
    expect checkpoint().at - since.at < 3000
  })
}

test "a shutdown doesn't wait for an operator who has long been behind" (pause: Pause) {
  Pause { ..pause, status_count: 8, seconds: max(pause.seconds, 6) }.with_operator(_ => {
    since = checkpoint()
    send_sigterm()
    expect since.exit_codes() == [0] and checkpoint().at - since.at < 500
  })
}

test "a gateway that's shutting down renews no lease, though a server is never between lines" {
  with_ann_in_the_west(() => {
    _ = send("west", "pi")
    (_, heard) = tasks.all(send_sigterm, () => {
      wait(2s)
      send("west", "ng\npi")
    })

    expect heard == "bye shutting down\n"
  })
}

// What's under way when the gateway is told to shut down.
data Bustle {
  command_count: CommandCount,  // from Ann, who is slowed down after 200
  event_count: Int where 0 <= it <= 100,
  milliseconds_before: Int where 0 <= it <= 20,
}

test "at a shutdown, each peer that's keeping up gets one goodbye" (bustle: Bustle) {
  with_ann_in_the_west(() => {
    sign_in_operator()
    _ = send("olga", "watch\n")
    (_, heard) = simulate(
      only: [],
      () => tasks.all(
        () => {
          _ = tasks.sleep(Duration.from_ms(bustle.milliseconds_before))
          send_sigterm()
        },
        () => tasks.map(["ann", "west", "olga"], peer => {
          lines = match peer {
            "ann" => "hit\n".repeat(bustle.command_count)
            "west" => "ping\ntell ann {"x".repeat(500)}\n".repeat(bustle.event_count)
            else => "status\n".repeat(bustle.event_count)
          }

          write_bytes_until(peer, lines, 10s, _ => false).bytes().utf8_lossy()
        }),
      ),
    )

    for text in heard {
      expect text.lines().last() == "bye shutting down" and text.count("bye") == 1
    }
  })
}
