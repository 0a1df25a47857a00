// Servers that fall silent or go away, and where their characters then enter.
import server/scenarios { close, wait }
import /src/main { with_gateway }
import ./stage {
  add_the_north, dial_in, expect_only_pongs, offer_ann_to_the_east, play, put_the_west_behind,
  receive, send, send_last, with_ann_in_the_west,
}

with scenarios

test "a zone server that's silent for five seconds is disconnected" {
  with_gateway(() => {
    _ = dial_in("west")
    wait(4s)
    expect send("west", "ping\n") == "pong\n"
    wait(5s)
    expect send_last("west", "") == "bye silent too long\n"
  })
}

test "a silent server is dropped after five seconds, even if it has fallen behind since" {
  with_ann_in_the_west(() => {
    wait(4s)
    put_the_west_behind(1)
    wait(1s)
    expect receive("ann") == "interrupted\n"
  })
}

test "a player stays connected while their server restarts, and no command is sent twice" {
  with_ann_in_the_west(() => {
    _ = send("ann", "before\n")
    expect send("west", "at ann 7 8\n") == "command ann 1 before\n"
    close("west")
    expect send("ann", "during\n") == "interrupted\n"
    _ = dial_in("west")
    wait(3s)
    expect send("west", "ping\n") == "pong\n"
    wait(1s)
    expect receive("west") == "enter ann 7 8\ncommand ann 2 during\n"
  })
}

test "no character enters until an earlier gateway's leases have run out" {
  with_gateway(() => {
    _ = dial_in("west")
    _ = send("west", "claim 0 0 100 100\n")
    _ = play("ann", "ann")
    wait(3s)
    expect send("west", "ping\n") == "pong\n"
    wait(1s)
    expect receive("west") == "enter ann 0 0\n"
  })
}

test "a dead server's player plays on at the nearest server, and goes back when it returns" {
  with_ann_in_the_west(() => {
    add_the_north()
    offer_ann_to_the_east()
    expect send("east", "ready ann 1\n") == "own ann\n"
    expect send("west", "ping\n") == "drop ann\npong\n"
    close("east")
    expect send("ann", "hi\n") == "interrupted\n"
    wait(3500ms)
    expect_only_pongs(["west", "north"])
    wait(500ms)
    expect receive("west") == "enter ann 150 5\ncommand ann 1 hi\n"

    expect dial_in("east") + receive("east")
      == "area 1 100 0 200 100\nwelcome east\nexpect ann 150 5\n"
    expect send("west", "frozen ann 2 150 5 hp=6\n") == "freeze ann 2\n"
    expect send("east", "ready ann 2\n") == "offer ann 2 150 5 hp=6\nown ann\n"
    expect receive("west") == "drop ann\n" and receive("ann") == ""
  })
}

test "while the spawn's server is down, a player enters at the nearest, or the first of a tie" {
  with_ann_in_the_west(() => {
    add_the_north()
    close("west")
    _ = play("bob", "bob")
    expect receive("east") == "enter bob 0 0\n" and receive("north") == ""
  })
}

test "while no area is served, a player waits, and enters at the first server to come back" {
  with_ann_in_the_west(() => {
    add_the_north()
    _ = dial_in("spare")
    for server in ["west", "east", "north"] { close(server) }
    _ = play("bob", "bob")
    wait(1s)
    expect_only_pongs(["spare"])
    expect dial_in("north") + receive("north")
      == "area 2 0 100 100 200\nwelcome north\nenter bob 0 0\n"
  })
}
