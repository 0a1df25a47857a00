// Servers that sign in with a window, and the commands that wait for room in it.
import server/scenarios { close, connect_to, wait }
import /src/main { control, with_gateway }
import ./stage {
  dial_in, expect_only_pongs, numbered_lines, play, receive, send, send_last, with_west_window,
}

with scenarios

test "a window's size is from 1 to 100,000, and doesn't stand in for a token" {
  with_gateway(() => {
    expect dial_in("west", 1) == "welcome west\n" and dial_in("east", 100_000) == "welcome east\n"
    connect_to("spare", control)
    for size in [" 0", " 100001", " -1", " 1.5", " many", " 5 5", " ", ""] {
      expect send_last("spare", "zone token-of-the-spare window{size}\n") == "bye bad line\n"
    }

    expect send_last("spare", "zone a-guess window 5\n") == "bye bad token\n"
  })
}

test "done is a bad line if it goes back, runs ahead or comes from a server with no window" {
  with_west_window(5, () => {
    _ = send("ann", "c1\nc2\nc3\n")
    _ = receive("west")
    expect send("west", "done 0\ndone 3\ndone 3\nping\n") == "pong\n"
    line = each("done 2", "done 4", "done -1", "done", "done all", "done 3 3")
    expect send_last("west", "ping\n{line}\nping\n") == "pong\nbye bad line\n"
    expect send_last("east", "done 0\n") == "bye bad line\n"

    // The count starts again with each connection.
    _ = dial_in("west", 5)
    expect send_last("west", "done 0\nping\ndone 3\n") == "pong\nbye bad line\n"
  })
}

test "commands wait for room in their server's window, and its pong doesn't" {
  with_west_window(2, () => {
    _ = send("ann", numbered_lines(5, n => "c{n}"))
    expect send("west", "ping\n") == "command ann 1 c1\ncommand ann 2 c2\npong\n"
    expect send("west", "done 1\n") == "command ann 3 c3\n"
    expect send("west", "done 1\n") == ""
    expect send("west", "done 3\n") == "command ann 4 c4\ncommand ann 5 c5\n"
    expect send_last("west", "done 2\n") == "bye bad line\n"
  })
}

test "a busy player doesn't starve a quiet one" {
  with_west_window(1, () => {
    _ = send("ann", numbered_lines(50, n => "a{n}"))
    _ = play("bob", "bob")
    _ = send("bob", "b1\n")
    expect receive("west") == "command ann 1 a1\nenter bob 0 0\n"
    expect send("west", "done 1\n") == "command ann 2 a2\n"
    expect send("west", "done 2\n") == "command bob 1 b1\n"
  })
}

test "a character is handed over while its commands wait, and they go to its next owner" {
  with_west_window(1, () => {
    _ = send("ann", "c1\nc2\nc3\n")
    hangs_up = each(false, true)
    if hangs_up { close("ann") }
    expect send("west", "at ann 150 5\n") == "command ann 1 c1\nfreeze ann 1\n"
    _ = send("west", "frozen ann 1 150 5 hp=7\n")
    _ = receive("east")
    expect send("east", "ready ann 1\n")
      == "own ann\ncommand ann 2 c2\ncommand ann 3 c3\n" + if hangs_up { "leave ann\n" } else { "" }
    expect send("west", "done 1\n") == "drop ann\n"
  })
}

test "leave follows the last command through the window" {
  with_west_window(1, () => {
    _ = send("ann", "c1\nc2\nc3\n")
    close("ann")
    expect receive("west") == "command ann 1 c1\n"
    expect send("west", "done 1\n") == "command ann 2 c2\n"
    expect send("west", "done 2\nping\n") == "command ann 3 c3\nleave ann\npong\n"
    expect send_last("west", "done 4\n") == "bye bad line\n"
  })
}

test "a server that sends no done is kept, and a player who is slowed by it loses nothing" {
  with_west_window(7, () => {
    _ = send("ann", numbered_lines(140, n => "c{n}"))
    close("ann")
    var heard = receive("west")
    for _ in 0..5 {
      wait(3s)
      expect_only_pongs(["west"])
    }

    for round in 1..20 { heard += send("west", "done {7 * round}\n") }
    expect heard == numbered_lines(140, n => "command ann {n} c{n}") + "leave ann\n"
  })
}
