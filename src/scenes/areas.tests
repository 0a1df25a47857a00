// Claims, splits, moves and merges, and how the characters follow.
import tasks
import server/scenarios { close, wait, write_bytes }
import /src/main { with_gateway }
import ./stage {
  all_servers, ask, dial_in, expect_only_pongs, hand_over, numbered_lines, offer_ann_to_the_east,
  play, receive, send, sign_in_operator, status, with_ann_in_the_west, with_four_servers,
}

with scenarios

test "a zone server claims an area, and finds it again when it reconnects" {
  with_gateway(() => {
    expect dial_in("west") == "welcome west\n"
    expect send("west", "claim 0 0 100 100\nping\n") == "area 0 0 0 100 100\npong\n"
    close("west")
    expect dial_in("west") == "area 0 0 0 100 100\nwelcome west\n"
  })
}

test "of the servers that claim the same ground at once, one gets it" {
  with_gateway(() => {
    servers = ["west", "east", "spare"]
    for server in servers { _ = dial_in(server) }
    replies = simulate(only: [], () => tasks.map(servers, server => {
      write_bytes(server, "claim 0 0 9 9\n", 1s).bytes().utf8_lossy()
    }))

    refusal = "error overlaps another area\n"
    expect replies.sorted() == ["area 0 0 0 9 9\n", refusal, refusal]
  })
}

test "an operator splits an area, and watches its players move" {
  with_ann_in_the_west(() => {
    sign_in_operator()
    expect send("olga", "watch\n") == "ok\n"
    _ = dial_in("spare")
    _ = play("bob", "bob")
    _ = send("west", "at ann 80 50\nat bob 60 50\n")
    expect send("olga", "split 0 x 50 spare\n") == "up spare\nentered bob west\nok 2\n"

    // Bob is within the margin of the new border, so he stays.
    expect send("west", "frozen ann 1 80 50 hp=7\n") == "area 0 0 0 50 100\nfreeze ann 1\n"
    expect send("spare", "ready ann 1\n")
      == "area 2 50 0 100 100\nexpect ann 80 50\noffer ann 1 80 50 hp=7\nown ann\n"
    expect send("olga", "where ann\n") == "moved ann west spare\nok 80 50 spare\n"
    expect send("olga", "status\n").lines() == [
      "server east 0",
      "server spare 1",
      "server west 1",
      "area 0 0 0 50 100 west 0",
      "area 1 100 0 200 100 east 0",
      "area 2 50 0 100 100 spare 2",
      "ok",
    ]

    _ = send("ann", "look\n")
    expect receive("spare") == "command ann 1 look\n"
  })
}

test "an area is moved to another server, and its players follow" {
  with_four_servers(() => {
    expect ask("move 0 spare") == "ok\n"
    expect send("west", "frozen ann 1 75 5 hp=7\n") == "vacate 0\nfreeze ann 1\n"
    expect send("ann", "during\n") == ""
    expect send("spare", "ready ann 1\n").lines() == [
      "area 0 0 0 100 100",
      "expect ann 75 5",
      "offer ann 1 75 5 hp=7",
      "own ann",
      "command ann 1 during",
    ]

    expect receive("west") == "drop ann\n" and receive("ann") == ""
    expect ask("move 0 spare") == "moved ann west spare\nok\n"
    expect ask("move 9 nobody") == "error no such area\n"
    expect ask("move 0 nobody") == "error no such server\n"
    expect_only_pongs(all_servers)
  })
}

test "an area is moved from an offline server, which isn't told of it when it returns" {
  with_four_servers(() => {
    close("east")
    expect ask("move 1 east") == "down east\nerror no such server\n"
    expect ask("move 1 spare") == "ok\n" and receive("spare") == "area 1 100 0 200 100\n"
    expect dial_in("east") == "welcome east\n"
  })
}

test "a handover is called off if a move has made it needless, or sent it elsewhere" {
  with_four_servers(() => {
    offer_ann_to_the_east()
    server = each("west", "spare")
    expect ask("move 1 {server}") == "ok\n" and receive(server) == "area 1 100 0 200 100\n"
    expect send("east", "ready ann 1\n") == "vacate 1\nforget ann\n"
    expect receive("west") == "resume ann\n"
    expect receive("olga") == "stayed ann west east turned_back\n"
  })
}

test "a character off the map stays while its owner holds any area, and then goes to the nearest" {
  with_four_servers(() => {
    expect send("west", "at ann -30 150\n") == ""
    expect ask("split 0 y 1 west") == "ok 3\n" and ask("move 3 spare") == "ok\n"
    expect receive("west") == "area 0 0 0 100 1\narea 3 0 1 100 100\nvacate 3\n"
    expect ask("move 0 spare") == "ok\n"
    expect receive("west") == "vacate 0\nfreeze ann 1\n"
    expect receive("north") == "expect ann -30 150\n"
    hand_over("ann", 1, "-30 150", from: "west", to: "north")
  })
}

test "a character stays on a server with no areas only until some area is served" {
  with_ann_in_the_west(() => {
    sign_in_operator()
    expect ask("move 0 east") == "ok\n"
    expect receive("west") == "vacate 0\nfreeze ann 1\n"
    close("east")
    wait(3s)
    _ = send("ann", "look\n")
    expect send("west", "ping\n") == "resume ann\ncommand ann 1 look\npong\n"
    _ = dial_in("spare")
    expect send("spare", "claim 500 0 600 100\n") == "area 2 500 0 600 100\nexpect ann 0 0\n"
    expect receive("west") == "freeze ann 2\n"
    hand_over("ann", 2, "0 0", from: "west", to: "spare")
  })
}

test "a merge undoes a split, and the id isn't used again" {
  with_four_servers(() => {
    expect ask("split 0 x 50 spare") == "ok 3\n"
    expect receive("west") == "area 0 0 0 50 100\nfreeze ann 1\n"
    expect receive("spare") == "area 3 50 0 100 100\nexpect ann 75 5\n"
    hand_over("ann", 1, "75 5", from: "west", to: "spare")

    expect ask("merge 0 3") == "moved ann west spare\nok\n"
    expect receive("west") == "drop ann\narea 0 0 0 100 100\nexpect ann 75 5\n"
    expect receive("spare") == "vacate 3\nfreeze ann 2\n"
    hand_over("ann", 2, "75 5", from: "spare", to: "west")

    expect ask("split 0 x 50 spare") == "moved ann spare west\nok 4\n"
    expect ask("move 3 west") == "error no such area\n" and receive("ann") == ""
  })
}

test "only areas that make a rectangle are merged, and only into a connected server's" {
  with_four_servers(() => {
    for pair in ["1 2", "0 0"] { expect ask("merge {pair}") == "error not a rectangle\n" }
    for pair in ["0 9", "9 0", "9 9"] { expect ask("merge {pair}") == "error no such area\n" }
    close("east")
    expect ask("merge 1 0") == "down east\nerror no such server\n"
    expect ask("merge 1 2") == "error not a rectangle\n"
    expect ask("merge 0 1") == "ok\n" and receive("west") == "area 0 0 0 200 100\n"
    expect ask("merge 0 2") == "error not a rectangle\n"
    expect status().areas == ["area 0 0 0 200 100 west 1", "area 2 0 100 100 200 north 0"]
    expect dial_in("east") == "welcome east\n"
  })
}

test "a server that holds both areas is told of the larger one first" {
  with_four_servers(() => {
    expect ask("move 2 west") == "ok\n" and ask("merge 2 0") == "ok\n"
    expect receive("west") == "area 2 0 100 100 200\narea 2 0 0 100 200\nvacate 0\n"
  })
}

test "after a split, a server that repeats its first claim is refused, and keeps its part" {
  with_ann_in_the_west(() => {
    sign_in_operator()
    expect ask("split 0 x 50 east") == "ok 2\n"
    close("west")
    expect dial_in("west") == "area 0 0 0 50 100\nwelcome west\n"
    expect send("west", "claim 0 0 100 100\n") == "error overlaps another area\n"
    expect send("west", "claim 0 0 50 100\n") == "area 0 0 0 50 100\n"
  })
}

test "a map of 1,000 areas gets no more, and a claim can still be repeated" {
  with_gateway(() => {
    _ = dial_in("west")
    expect send("west", numbered_lines(1000, n => "claim {n - 1} 0 {n} 2"))
      == numbered_lines(1000, n => "area {n - 1} {n - 1} 0 {n} 2")
    expect send("west", "claim 0 5 1 6\n") == "error too many areas\n"
    expect send("west", "claim 7 0 8 2\n") == "area 7 7 0 8 2\n"
    sign_in_operator()
    expect ask("split 0 y 1 west") == "error too many areas\n"
    expect ask("split 0 y 1 nobody") == "error no such server\n"
  })
}
