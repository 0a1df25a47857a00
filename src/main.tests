// These tests run the real main on a simulated network and clock.
import server/scenarios { checkpoint, send_sigterm, wait }
import ./helpers { ticket_key }
import ./scenes/stage { dial_in, play, receive, send }

with scenarios

pub const players = 7000
pub const control = 8090

pub fn with_gateway(scene: fn()) {
  zone_tokens = ["west", "east", "north", "spare"].map(name => "{name}:token-of-the-{name}")
  scenarios.run(
    main,
    settings: [
      "--listen",
      "127.0.0.1:{players}",
      "--control",
      "127.0.0.1:{control}",
      "TICKET_KEY={ticket_key}",
      "OPERATOR_TOKENS=olga:token-of-the-operator",
      "ZONE_TOKENS={zone_tokens.join(",")}",
    ],
    scene,
  )
}

test "an unsafe setting stops the gateway from starting" {
  with_gateway(() => {
    send_sigterm()
    since = checkpoint()
    setting = each(
      "TICKET_KEY=short",
      "OPERATOR_TOKENS=olga:token-of-the-west",
      "ZONE_TOKENS=far west:token-of-the-west",
    )
    _ = scenarios.start([setting])
    expect since.exit_codes() == [2]
  })
}

test "the margin, the hold and the spawn point are the ones that were asked for" {
  with_gateway(() => {
    send_sigterm()
    addresses = "--listen 127.0.0.1:{players} --control 127.0.0.1:{control}"
    flags = "{addresses} --margin 30 --max-hold 2s --spawn-x 7 --spawn-y 8"
    _ = scenarios.start(flags.words().map(word => "{word}"))
    wait(4s)
    for server in ["west", "east"] { _ = dial_in(server) }
    _ = send("west", "claim 0 0 100 100\n")
    _ = send("east", "claim 100 0 200 100\n")
    _ = play("ann", "ann")
    expect send("west", "at ann 130 50\n") == "enter ann 7 8\n"
    expect send("west", "at ann 131 50\n") == "freeze ann 1\n"
    wait(1500ms)
    expect receive("west") == ""
    wait(500ms)
    expect receive("west") == "resume ann\n"
  })
}
