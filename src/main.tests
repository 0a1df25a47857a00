// These tests run the real main on a simulated network and clock.
import tasks
import server/scenarios { checkpoint, close, connect_to, send_sigterm, wait, write_bytes }

with scenarios

const control = 8090

fn with_gateway(scene: fn()) {
  scenarios.run(
    main,
    settings: [
      "--control",
      "127.0.0.1:{control}",
      "ZONE_TOKENS=west:token-of-the-west,east:token-of-the-east,spare:token-of-the-spare",
    ],
    scene,
  )
}

// Sends text on the named connection, which stays open, and returns what arrives at once.
fn send(connection: Str, text: Str) -> Text {
  write_bytes(connection, text, 10ms).bytes().utf8_lossy()
}

fn receive(connection: Str) -> Text { send(connection, "") }

// Sends text that should end the connection, and returns the gateway's last words.
fn send_last(connection: Str, text: Str) -> Text {
  reply = write_bytes(connection, text, 1s)
  expect reply.is_closed()
  reply.bytes().utf8_lossy()
}

fn dial_in(server: Str) -> Text {
  connect_to(server, control)
  send(server, "zone token-of-the-{server}\n")
}

test "a zone server claims an area, and finds it again when it reconnects" {
  with_gateway(() => {
    expect dial_in("west") == "welcome west\n"
    expect send("west", "claim 0 0 100 100\nping\n") == "area 0 0 0 100 100\npong\n"
    close("west")
    expect dial_in("west") == "area 0 0 0 100 100\nwelcome west\n"
  })
}

test "of the servers that claim the same ground at once, one gets it" {
  with_gateway(() => {
    servers = ["west", "east", "spare"]
    for server in servers { _ = dial_in(server) }
    replies = simulate(only: [], () => tasks.map(servers, server => {
      write_bytes(server, "claim 0 0 9 9\n", 1s).bytes().utf8_lossy()
    }))

    refusal = "error overlaps another area\n"
    expect replies.sorted() == ["area 0 0 0 9 9\n", refusal, refusal]
  })
}

test "a zone server needs its token, and may have only one connection" {
  with_gateway(() => {
    _ = dial_in("west")
    connect_to("other", control)
    expect send_last("other", "zone a-guess\n") == "bye bad token\n"
    expect send_last("other", "claim 0 0 1 1\n") == "bye bad line\n"
    expect send_last("other", "zone token-of-the-west\n") == "bye already connected\n"
    expect send("west", "ping\n") == "pong\n"
  })
}

test "a zone server that sends a bad line is disconnected" {
  with_gateway(() => {
    for line in ["hello", "claim 0 0 0 5", "claim 0 0 1 1000000001", "ping\tping"] {
      _ = dial_in("west")
      expect send_last("west", "{line}\n") == "bye bad line\n"
    }
  })
}

test "a zone server that's silent for five seconds is disconnected" {
  with_gateway(() => {
    _ = dial_in("west")
    wait(4s)
    expect send("west", "ping\n") == "pong\n"
    wait(5s)
    expect send_last("west", "") == "bye silent too long\n"
  })
}

test "a shutdown doesn't wait for an idle connection" {
  with_gateway(() => {
    _ = dial_in("west")
    since = checkpoint()
    send_sigterm()
    expect since.exit_codes() == [0]
    expect checkpoint().at - since.at < 3000
    expect receive("west") == "bye shutting down\n"
  })
}
