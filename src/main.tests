// These tests run the real main on a simulated network and clock.
import tasks
import server/scenarios { checkpoint, connect_to, send_sigterm, wait }
import ./helpers { sign, ticket_key }
import ./scenes/stage { dial_in, play, receive, send, send_last, with_ann_in_the_west }

with scenarios

pub const players = 7000
pub const control = 8090

pub fn with_gateway(scene: fn()) {
  zone_tokens = ["west", "east", "north", "spare"].map(name => "{name}:token-of-the-{name}")
  scenarios.run(
    main,
    settings: [
      "--listen",
      "127.0.0.1:{players}",
      "--control",
      "127.0.0.1:{control}",
      "TICKET_KEY={ticket_key}",
      "OPERATOR_TOKENS=olga:token-of-the-operator",
      "ZONE_TOKENS={zone_tokens.join(",")}",
    ],
    scene,
  )
}

test "a zone server needs its token" {
  with_gateway(() => {
    _ = dial_in("west")
    connect_to("other", control)
    expect send_last("other", "zone a-guess\n") == "bye bad token\n"
    expect send_last("other", "claim 0 0 1 1\n") == "bye bad line\n"
    expect send("west", "ping\n") == "pong\n"
  })
}

test "a zone server that sends a bad line is disconnected" {
  with_gateway(() => {
    for line in ["hello", "claim 0 0 0 5", "claim 0 0 1 1000000001", "ping\tping"] {
      _ = dial_in("west")
      expect send_last("west", "{line}\n") == "bye bad line\n"
    }

    _ = dial_in("west")
    expect send_last("west", "ping\nhello\n") == "pong\nbye bad line\n"
  })
}

test "commands reach the owner, and only the owner's events reach the player" {
  with_ann_in_the_west(() => {
    expect send("ann", "look\nsay  hi ✓ \n") == ""
    expect receive("west") == "command ann 1 look\ncommand ann 2 say  hi ✓ \n"
    expect send("east", "tell ann a lie\ntell nobody hello\nat nobody 1 1\n") == ""
    _ = send("west", "tell ann a  field\n")
    expect receive("ann") == "event a  field\n"
  })
}

test "a player needs a ticket, and can't slip a line to a server" {
  with_ann_in_the_west(() => {
    connect_to("bob", players)
    expect send_last("bob", "play ann.99999999999.00\n") == "bye bad ticket\n"
    expect send_last("bob", "play {sign("ann.1")}\n") == "bye bad ticket\n"
    expect send_last("bob", "zone token-of-the-spare\n") == "bye bad line\n"
    expect send_last("ann", "look\rleave bob\n") == "bye bad line\n"
    expect receive("west") == "leave ann\n"
  })
}

test "a second connection takes the character over" {
  with_ann_in_the_west(() => {
    expect play("phone", "ann") == "welcome ann\n"
    expect send_last("ann", "") == "bye replaced\n"
    _ = send("phone", "look\n")
    expect receive("west") == "command ann 1 look\n"
  })
}

test "a token is good for one role only" {
  with_gateway(() => {
    connect_to("other", control)
    expect send_last("other", "operator token-of-the-west\n") == "bye bad token\n"
    expect send_last("other", "zone token-of-the-operator\n") == "bye bad token\n"
    _ = dial_in("west")
    expect send_last("west", "split 0 x 50 west\n") == "bye bad line\n"
  })
}

test "of the connections that sign in as one player at once, one is left, and it enters once" {
  with_ann_in_the_west(() => {
    replies = simulate(only: [], () => tasks.map_index(3, i => play("bob-{i}", "bob")))
    wait(200ms)
    expect send("west", "tell bob hello\n") == "enter bob 0 0\n"
    expect List.filled_by(3, i => replies[i] + receive("bob-{i}")).sorted() == [
      "welcome bob\nbye replaced\n",
      "welcome bob\nbye replaced\n",
      "welcome bob\nevent hello\n",
    ]
  })
}

test "the longest lines are carried whole, and longer ones end the connection" {
  with_ann_in_the_west(() => {
    command = "x".repeat(1024)
    state = "s".repeat(8192 - "frozen ann 1 111 50 ".size)
    _ = send("ann", "{command}\n")
    expect send("west", "at ann 111 50\nfrozen ann 1 111 50 {state}\n")
      == "command ann 1 {command}\nfreeze ann 1\n"
    expect receive("east") == "expect ann 111 50\noffer ann 1 111 50 {state}\n"
    expect send_last("ann", "{command}x\n") == "bye line too long\n"
    expect send_last("east", "frozen ann 1 111 50 {state}s\n") == "bye line too long\n"
  })
}

test "an unsafe setting stops the gateway from starting" {
  with_gateway(() => {
    send_sigterm()
    since = checkpoint()
    setting = each(
      "TICKET_KEY=short",
      "OPERATOR_TOKENS=olga:token-of-the-west",
      "ZONE_TOKENS=far west:token-of-the-west",
    )
    _ = scenarios.start([setting])
    expect since.exit_codes() == [2]
  })
}

test "the margin, the hold and the spawn point are the ones that were asked for" {
  with_gateway(() => {
    send_sigterm()
    addresses = "--listen 127.0.0.1:{players} --control 127.0.0.1:{control}"
    flags = "{addresses} --margin 30 --max-hold 2s --spawn-x 7 --spawn-y 8"
    _ = scenarios.start(flags.words().map(word => "{word}"))
    wait(4s)
    for server in ["west", "east"] { _ = dial_in(server) }
    _ = send("west", "claim 0 0 100 100\n")
    _ = send("east", "claim 100 0 200 100\n")
    _ = play("ann", "ann")
    expect send("west", "at ann 130 50\n") == "enter ann 7 8\n"
    expect send("west", "at ann 131 50\n") == "freeze ann 1\n"
    wait(1500ms)
    expect receive("west") == ""
    wait(500ms)
    expect receive("west") == "resume ann\n"
  })
}
