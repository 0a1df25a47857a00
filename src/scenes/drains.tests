// Draining a server, backing out of that, and letting the server go.
import tasks
import server/scenarios { close, wait, write_bytes }
import ./stage {
  all_servers, ask, dial_in, expect_only_pongs, hand_over, play, receive, send, send_last,
  send_quickly, sign_in_operator, status, with_four_servers, with_refused_drain,
}

with scenarios

test "a draining server goes on running its characters, and can't be given ground" {
  with_refused_drain(() => {
    _ = send("ann", "look\n")
    expect send("west", "claim 500 0 600 100\nclaim 0 0 100 100\n")
      == "command ann 1 look\nerror draining\nerror draining\n"
    expect status().ending == ["draining west", "ok"]
    for request in ["split 1 x 150 west", "move 1 west", "drain east west"] {
      expect ask(request) == "error draining\n"
    }

    expect ask("drain west east") == "ok\n"
    expect play("bob", "bob") == "welcome bob\n" and receive("spare") == "enter bob 0 0\n"
    expect_only_pongs(["west", "east"])
  })
}

test "a request is judged by its ids, then its shape, then who is connected, and then draining" {
  with_refused_drain(() => {
    for (request, refusal) in [
      ("move 9 west", "no such area"),
      ("split 9 x 150 west", "no such area"),
      ("split 1 x 50 west", "the line misses the area"),
      ("drain west west", "same server"),
      ("drain nobody nobody", "same server"),
      ("drain nobody west", "no such server"),
      ("drain west nobody", "no such server"),
      ("undrain nobody", "not draining"),
      ("undrain east", "not draining"),
      ("drain west", "bad line"),
    ] {
      expect ask(request) == "error {refusal}\n"
    }

    expect_only_pongs(all_servers)
  })
}

test "areas are drained in order of id, and draining servers are listed by name" {
  with_four_servers(() => {
    _ = play("bob", "bob")
    _ = send("west", "at bob 150 5\nfrozen bob 1 150 5 hp=7\n")
    _ = send("east", "ready bob 1\n")
    expect ask("move 2 west").ends_with("ok\n")
    _ = receive("west")
    expect ask("drain west spare\ndrain east spare") == "ok\nok\n"
    expect receive("west") == "vacate 0\nvacate 2\nfreeze ann 2\n"
    expect receive("spare").lines().first_items(3)
      == ["area 0 0 0 100 100", "area 2 0 100 100 200", "area 1 100 0 200 100"]
    expect status().ending == ["draining east", "draining west", "ok"]
  })
}

test "a draining server that's lost is lost like any other, and isn't draining when it returns" {
  with_refused_drain(() => {
    close("west")
    expect receive("ann") == "interrupted\n" and receive("olga") == "down west\n"
    expect dial_in("west") == "welcome west\n" and status().ending == ["ok"]
    expect ask("move 0 west") == "ok\n"
  })
}

test "an undrained server gets no area back by itself, and so its characters still move on" {
  with_refused_drain(() => {
    expect ask("undrain west") == "ok\n" and status().ending == ["ok"]
    wait(1500ms)
    expect receive("west") == "freeze ann 2\n" and receive("spare") == "expect ann 75 5\n"
    hand_over("ann", 2, "75 5", from: "west", to: "spare")
    expect send("west", "claim 500 0 600 100\n") == "drop ann\narea 3 500 0 600 100\n"
  })
}

test "a drained server is let go after its last drop, wherever its characters stood" {
  with_four_servers(() => {
    for name in ["bob", "cy"] { _ = play(name, name) }
    _ = send("west", "at bob 105 5\nat cy -30 150\n")
    expect ask("drain west spare") == "entered bob west\nentered cy west\nok\n"
    expect receive("west") == "vacate 0\nfreeze ann 1\nfreeze bob 2\nfreeze cy 3\n"
    frozen = "frozen ann 1 75 5 hp=7\nfrozen bob 2 105 5 hp=7\nfrozen cy 3 -30 150 hp=7\n"
    _ = send_quickly("west", frozen)
    _ = send_quickly("spare", "ready ann 1\n")
    _ = send_quickly("east", "ready bob 2\n")
    expect send("north", "ready cy 3\n") == "expect cy -30 150\noffer cy 3 -30 150 hp=7\nown cy\n"
    expect send_last("west", "") == "drop ann\ndrop bob\ndrop cy\nbye drained\n"
    expect receive("olga").lines() == [
      "moved ann west spare",
      "moved bob west east",
      "moved cy west north",
      "drained west",
      "down west",
    ]

    for name in ["ann", "bob", "cy"] { expect receive(name) == "" }
  })
}

test "a drain outlasts a refusal, and the server can be given ground when it comes back" {
  with_refused_drain(() => {
    wait(1200ms)
    expect_only_pongs(["west"])
    expect write_bytes("west", "", 600ms).bytes() == "freeze ann 2\n"
    expect receive("spare") == "expect ann 75 5\n"
    hand_over("ann", 2, "75 5", from: "west", to: "spare")
    expect send_last("west", "") == "drop ann\nbye drained\n"
    expect dial_in("west") == "welcome west\n"
    expect ask("move 0 west") == "moved ann west spare\ndrained west\ndown west\nup west\nok\n"
  })
}

test "an operator backs out of a drain" {
  with_refused_drain(() => {
    expect ask("undrain west\ndrain spare west") == "ok\nok\ndrained spare\ndown spare\n"
    expect receive("west") == "area 0 0 0 100 100\n"
    expect send_last("spare", "") == "vacate 0\nbye drained\n"
    wait(2s)
    expect_only_pongs(["west"])
    expect ask("undrain west") == "error not draining\n"
    expect ask("drain west west") == "error same server\n"
  })
}

test "a draining server is kept until it has put its last character away" {
  with_four_servers(() => {
    close("ann")
    expect receive("west") == "leave ann\n" and ask("drain west spare") == "leaving ann west\nok\n"
    expect receive("west") == "vacate 0\n" and receive("spare") == "area 0 0 0 100 100\n"
    for _ in 0..2 {
      wait(3s)
      expect_only_pongs(all_servers)
    }

    expect status().ending == ["draining west", "stuck ann west", "ok"]
    unfinished = each("", "pi")
    expect send_last("west", "left ann\n{unfinished}") == "bye drained\n"
  })
}

test "a draining server that has been offered a character is kept until it has answered" {
  with_four_servers(() => {
    _ = send("west", "at ann 150 5\nfrozen ann 1 150 5 hp=7\n")
    expect ask("drain east spare") == "ok\n"
    expect receive("east") == "expect ann 150 5\noffer ann 1 150 5 hp=7\nvacate 1\n"
    expect send("east", "ready ann 1\n") == "forget ann\nbye drained\n"
    expect receive("olga") == "stayed ann west east turned_back\ndrained east\ndown east\n"
  })
}

test "a warning doesn't keep a draining server" {
  with_four_servers(() => {
    expect send("west", "at ann 99 5\n") == "" and receive("east") == "expect ann 99 5\n"
    wait(1s)
    expect ask("drain east spare") == "ok\ndrained east\ndown east\n"
    expect send_last("east", "") == "vacate 1\nbye drained\n"
    wait(1s)
    expect_only_pongs(["west"])
  })
}

test "of two servers that are drained into each other at once, one is left with all the ground" {
  with_four_servers(() => {
    sign_in_operator(on: "oscar")
    (olga, oscar) = simulate(
      only: [],
      () => tasks.all(
        () => write_bytes("olga", "drain east north\n", 1s).bytes().utf8_lossy(),
        () => write_bytes("oscar", "drain north east\n", 1s).bytes().utf8_lossy(),
      ),
    )

    expect olga.contains("ok\n") != (oscar == "ok\n")
    kept = if oscar == "ok\n" { "east" } else { "north" }
    expect ask("status").contains("area 1 100 0 200 100 {kept} 0\narea 2 0 100 100 200 {kept} 0\n")
  })
}
