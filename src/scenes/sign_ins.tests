// Who is let in on each port, and what a second sign-in does to a player's first.
import tasks
import server/scenarios { checkpoint, close, connect_to, wait, write_bytes }
import /src/helpers { sign }
import /src/main { control, players, with_gateway }
import ./stage {
  ask, dial_in, play, receive, send, send_last, sign_in_operator, with_ann_in_the_west,
}

with scenarios

test "a zone server needs its token" {
  with_gateway(() => {
    _ = dial_in("west")
    connect_to("other", control)
    expect send_last("other", "zone a-guess\n") == "bye bad token\n"
    expect send_last("other", "claim 0 0 1 1\n") == "bye bad line\n"
    expect send("west", "ping\n") == "pong\n"
  })
}

test "a token is good for one role only" {
  with_gateway(() => {
    connect_to("other", control)
    expect send_last("other", "operator token-of-the-west\n") == "bye bad token\n"
    expect send_last("other", "zone token-of-the-operator\n") == "bye bad token\n"
    _ = dial_in("west")
    expect send_last("west", "split 0 x 50 west\n") == "bye bad line\n"
  })
}

test "a player needs a ticket, and can't slip a line to a server" {
  with_ann_in_the_west(() => {
    connect_to("bob", players)
    expect send_last("bob", "play ann.99999999999.00\n") == "bye bad ticket\n"
    expect send_last("bob", "play {sign("ann.1")}\n") == "bye bad ticket\n"
    expect send_last("bob", "zone token-of-the-spare\n") == "bye bad line\n"
    expect send_last("ann", "look\rleave bob\n") == "bye bad line\n"
    expect receive("west") == "leave ann\n"
  })
}

test "a second connection takes the character over" {
  with_ann_in_the_west(() => {
    expect play("phone", "ann") == "welcome ann\n"
    expect send_last("ann", "") == "bye replaced\n"
    _ = send("phone", "look\n")
    expect receive("west") == "command ann 1 look\n"
  })
}

test "of the connections that sign in as one player at once, one is left, and it enters once" {
  with_ann_in_the_west(() => {
    replies = simulate(only: [], () => tasks.map_index(3, i => play("bob-{i}", "bob")))
    wait(200ms)
    expect send("west", "tell bob hello\n") == "enter bob 0 0\n"
    expect List.filled_by(3, i => replies[i] + receive("bob-{i}")).sorted() == [
      "welcome bob\nbye replaced\n",
      "welcome bob\nbye replaced\n",
      "welcome bob\nevent hello\n",
    ]
  })
}

test "a sign-in on the control port may have 512 bytes" {
  with_gateway(() => {
    connect_to("other", control)
    opening = each("zone ", "operator ")
    expect send_last("other", opening.pad_end(512, 'x') + "\n") == "bye bad token\n"
    expect send_last("other", opening.pad_end(513, 'x') + "\n") == "bye line too long\n"
  })
}

test "the control port takes 1,100 connections, and players get in even when it's full" {
  with_gateway(() => {
    for number in 0..1100 { sign_in_operator(on: "operator-{number}") }
    connect_to("other", control)
    expect send_last("other", "") == "bye full\n"
    expect play("ann", "ann") == "welcome ann\n"
    close("operator-0")
    expect dial_in("west") == "welcome west\n"
  })
}

test "a connection has 5 seconds to sign in, or 10 if it's a player's, and may then be silent" {
  with_gateway(() => {
    expect play("ann", "ann") == "welcome ann\n"
    sign_in_operator()
    connect_to("to-control", control)
    connect_to("to-players", players)
    started = checkpoint().at
    _ = tasks.map([("to-control", 5000), ("to-players", 10_000)], ((connection, limit)) => {
      reply = write_bytes(connection, "", 15s)
      expect reply.bytes() == "bye silent too long\n" and reply.is_closed()
      expect limit <= checkpoint().at - started < limit + 300
    })

    wait(5s)
    expect receive("ann") == "" and ask("where ann") == "ok 0 0 (none)\n"
  })
}
