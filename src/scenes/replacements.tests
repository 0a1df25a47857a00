// A server that signs in while it's still connected.
import tasks
import server/scenarios { checkpoint, close, connect_to, wait, write_bytes, write_bytes_until }
import /src/main { control }
import ./stage {
  ask, dial_in, expect_only_pongs, hand_over, keep_pinging, numbered_lines, put_the_west_behind,
  receive, send, send_last, send_quickly, sign_in_line, sign_in_operator, status,
  with_ann_in_the_west, with_four_servers, with_refused_drain, with_west_window,
}

with scenarios

const east_welcome = "area 1 100 0 200 100\nwelcome east\n"

// Ann walks to this place, and is handed over.
fn cross(id: Int, place: Str, from: Str, to: Str) {
  expect send(from, "at ann {place}\n") == "freeze ann {id}\n"
  expect receive(to) == "expect ann {place}\n"
  hand_over("ann", id, place, from, to)
  expect receive(from) == "drop ann\n"
}

test "a server's new connection replaces a silent one, and outlasts it" {
  with_four_servers(() => {
    wait(1s)
    expect dial_in("east", on: "fresh") == east_welcome
    expect send_last("east", "") == "bye replaced\n"
    keep_pinging(["west", "fresh", "north", "spare"], seconds: 7)
    expect receive("olga") == "replaced east\n" and receive("ann") == ""
    expect status().servers.filter(line => line.starts_with("server east")) == ["server east 0"]
  })
}

test "what a replaced connection goes on to send is ignored" {
  with_ann_in_the_west(() => {
    sign_in_operator()
    expect dial_in("east", on: "fresh") == east_welcome
    expect send("east", "claim 500 0 600 100\nhello\n") == "bye replaced\n"
    close("east")
    expect status().areas == ["area 0 0 0 100 100 west 1", "area 1 100 0 200 100 east 0"]
    expect_only_pongs(["fresh"])
  })
}

test "a replaced connection that's behind in reading isn't heard, and gets just one bye" {
  with_ann_in_the_west(() => {
    sign_in_operator()
    put_the_west_behind(1)
    expect dial_in("west", on: "fresh") == "area 0 0 0 100 100\nwelcome west\n"
    ending = each("", "hello\n", "done 1\n", "{"x".repeat(9000)}\n")
    heard = send_last("west", "ping\nclaim 500 0 600 100\ntell ann a lie\n{ending}")
    expect heard.lines().filter(line => not line.contains(" busy-0 ")) == ["bye replaced"]
    expect status().areas == ["area 0 0 0 100 100 west 2", "area 1 100 0 200 100 east 0"]
    expect receive("ann") == "interrupted\n"
    expect_only_pongs(["fresh"])
  })
}

test "a bad sign-in replaces nothing" {
  with_four_servers(() => {
    connect_to("other", control)
    expect send_last("other", "zone token-of-the-east window 0\n") == "bye bad line\n"
    expect send_last("other", "zone a-guess\n") == "bye bad token\n"
    expect_only_pongs(["east"])
    expect receive("olga") == ""
  })
}

test "each connection replaces the last, and only the newest one's end takes the server down" {
  with_four_servers(() => {
    for name in ["first", "second", "third"] { expect dial_in("east", on: name) == east_welcome }
    for name in ["east", "first", "second"] { expect send_last(name, "") == "bye replaced\n" }
    expect receive("olga") == "replaced east\n".repeat(3)
    close("third")
    expect receive("olga") == "down east\n"
    expect dial_in("east", on: "fourth") == east_welcome and receive("olga") == "up east\n"
  })
}

test "of the connections that sign in as one server at once, one is left" {
  with_four_servers(() => {
    replies = simulate(only: [], () => tasks.map_index(3, i => {
      dial_in("east", on: "east-{i}", patience: 1s)
    }))

    wait(200ms)
    expect List
        .filled_by(3, i => replies[i] + send("east-{i}", "ping\n"))
        .count(heard => { heard == east_welcome + "pong\n" })
      == 1
    expect replies.count(heard => heard == east_welcome + "bye replaced\n") == 2
    expect receive("olga") == "replaced east\n".repeat(3)
  })
}

test "a draining server that's replaced is no longer draining" {
  with_refused_drain(() => {
    expect dial_in("west", on: "fresh") == "welcome west\n"
    expect receive("ann") == "interrupted\n" and receive("olga") == "replaced west\n"
    expect status().ending == ["ok"] and ask("move 0 west") == "ok\n"
  })
}

test "a new connection is warned afresh" {
  with_four_servers(() => {
    expect send("west", "at ann 99 5\n") == ""
    expect dial_in("east", on: "fresh") == east_welcome + "expect ann 99 5\n"
    expect send_last("east", "") == "expect ann 99 5\nbye replaced\n"
  })
}

test "a new connection has the window that it asked for, and counts from 0" {
  with_four_servers(() => {
    close("east")
    _ = dial_in("east", 5)
    cross(1, "150 5", from: "west", to: "east")
    _ = send("ann", "c1\nc2\nc3\n")
    expect receive("east") == numbered_lines(3, n => "command ann {n} c{n}")
    expect send("east", "done 3\n") == ""
    cross(2, "75 5", from: "east", to: "west")
    has_window = each(true, false)
    expect dial_in("east", if has_window { 1 } else { none }, on: "fresh") == east_welcome
    cross(3, "150 5", from: "west", to: "fresh")
    _ = send("ann", "a\nb\n")
    if has_window {
      expect receive("fresh") == "command ann 4 a\n"
      expect send("fresh", "done 1\n") == "command ann 5 b\n"
    } else {
      expect send_last("fresh", "done 1\n") == "command ann 4 a\ncommand ann 5 b\nbye bad line\n"
    }
  })
}

test "a character can be handed to a server that has just been replaced" {
  with_four_servers(() => {
    expect dial_in("east", on: "fresh") == east_welcome
    expect send("west", "at ann 150 5\n") == "freeze ann 1\n"
    expect receive("fresh") == "expect ann 150 5\n"
    hand_over("ann", 1, "150 5", from: "west", to: "fresh")
    expect receive("olga") == "replaced east\nmoved ann west east\n" and receive("ann") == ""
  })
}

test "a handover to a server that's replaced is called off, and tried again" {
  with_four_servers(() => {
    expect send("west", "at ann 150 5\nfrozen ann 1 150 5 hp=7\n") == "freeze ann 1\n"
    _ = send("ann", "hi\n")
    expect dial_in("east", on: "fresh") == east_welcome
    expect receive("west") == "resume ann\ncommand ann 1 hi\n"
    expect receive("olga") == "replaced east\nstayed ann west east server_lost\n"
    expect send_last("east", "ready ann 1\n")
      == "expect ann 150 5\noffer ann 1 150 5 hp=7\nbye replaced\n"
    wait(1200ms)
    expect_only_pongs(["west", "fresh"])
    expect write_bytes("west", "", 600ms).bytes() == "freeze ann 2\n"
    expect receive("fresh") == "expect ann 150 5\n"
    hand_over("ann", 2, "150 5", from: "west", to: "fresh")
    expect receive("ann") == ""
  })
}

test "a character that a replaced server had frozen enters at once, even at that server" {
  with_four_servers(() => {
    cross(1, "150 5", from: "west", to: "east")
    _ = send_quickly("east", "at ann 75 5\nfrozen ann 2 75 5 hp=6\n")
    expect receive("west") == "expect ann 75 5\noffer ann 2 75 5 hp=6\n"
    _ = send_quickly("ann", "hi\n")
    entry = "enter ann 75 5 hp=6\ncommand ann 1 hi\n"
    if each(true, false) {
      expect dial_in("east", on: "fresh") == east_welcome
        and receive("west") == "forget ann\n{entry}"
    } else {
      _ = send_quickly("olga", "move 0 east\n")
      expect dial_in("east", on: "fresh") == "area 0 0 0 100 100\n{east_welcome}{entry}"
    }

    expect receive("ann") == "interrupted\n"
  })
}

// How long a server has gone without a ping. It's dropped at 5 seconds.
type Silence = Int where 0 <= it <= 4400

test "a replaced server's players wait for the rest of its lease, and no longer" (
  silence: Silence,
) {
  with_ann_in_the_west(() => {
    _ = send("ann", "before\n")
    expect receive("west") == "command ann 1 before\n"
    pinged_at = checkpoint().at
    expect_only_pongs(["west"])
    wait(Duration.from_ms(silence))
    _ = send("west", "at ann 7 8\n")

    connect_to("fresh", control)
    due_at = max(checkpoint().at, pinged_at + 4000)
    reply =
      write_bytes_until("fresh", sign_in_line("west"), 5s, reply => reply.bytes().contains("enter"))
    expect reply.bytes() == "area 0 0 0 100 100\nwelcome west\nenter ann 7 8\n"

    // A read returns 100 ms after its last byte, a checkpoint takes 50 ms, and so may the next
    // tick.
    expect 0 <= checkpoint().at - 150 - due_at <= 60
    expect send("ann", "after\n") == "interrupted\n" and receive("fresh") == "command ann 2 after\n"
  })
}

test "a player is interrupted once however often the server is replaced, and loses no held command" {
  with_west_window(1, () => {
    _ = send("ann", "sent\nheld\n")
    expect receive("west") == "command ann 1 sent\n"
    expect_only_pongs(["west"])
    for name in ["first", "second"] {
      wait(1s)
      expect dial_in("west", on: name) == "area 0 0 0 100 100\nwelcome west\n"
    }

    if each(true, false) { close("west") }
    expect send("ann", "during\n") == "interrupted\n"
    expect write_bytes("second", "", 1500ms).bytes().is_empty()
    expect write_bytes("second", "", 300ms).bytes()
      == "enter ann 0 0\ncommand ann 2 held\ncommand ann 3 during\n"
    expect receive("ann") == ""
  })
}
