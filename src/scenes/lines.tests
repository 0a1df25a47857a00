// What's carried between a player and their server, and which lines end a connection.
import server/scenarios { checkpoint, write_bytes }
import /src/main { with_gateway }
import ./stage {
  ask, dial_in, expect_only_pongs, keep_pinging, play, receive, send, send_last, sign_in_operator,
  with_ann_in_the_west,
}

with scenarios

test "commands reach the owner, and only the owner's events reach the player" {
  with_ann_in_the_west(() => {
    expect send("ann", "look\nsay  hi ✓ \n") == ""
    expect receive("west") == "command ann 1 look\ncommand ann 2 say  hi ✓ \n"
    expect send("east", "tell ann a lie\ntell nobody hello\nat nobody 1 1\n") == ""
    _ = send("west", "tell ann a  field\n")
    expect receive("ann") == "event a  field\n"
  })
}

test "the longest lines are carried whole, and longer ones end the connection" {
  with_ann_in_the_west(() => {
    command = "x".repeat(1024)
    state = "s".repeat(8192 - "frozen ann 1 111 50 ".size)
    _ = send("ann", "{command}\n")
    expect send("west", "at ann 111 50\nfrozen ann 1 111 50 {state}\n")
      == "command ann 1 {command}\nfreeze ann 1\n"
    expect receive("east") == "expect ann 111 50\noffer ann 1 111 50 {state}\n"
    expect send_last("ann", "{command}x\n") == "bye line too long\n"
    expect send_last("east", "frozen ann 1 111 50 {state}s\n") == "bye line too long\n"
  })
}

test "a zone server that sends a bad line is disconnected" {
  with_gateway(() => {
    for line in ["hello", "claim 0 0 0 5", "claim 0 0 1 1000000001", "ping\tping"] {
      _ = dial_in("west")
      expect send_last("west", "{line}\n") == "bye bad line\n"
    }

    _ = dial_in("west")
    expect send_last("west", "ping\nhello\n") == "pong\nbye bad line\n"
  })
}

test "an overlong state ends its server's connection, and interrupts all of that server's players" {
  with_ann_in_the_west(() => {
    _ = play("bob", "bob")
    expect send("west", "at ann 150 5\n") == "enter bob 0 0\nfreeze ann 1\n"
    lost_at = checkpoint().at
    frozen = "frozen ann 1 150 5 ".pad_end(8193, 's')
    expect send_last("west", "{frozen}\n") == "bye line too long\n"
    expect receive("ann") == "interrupted\n" and receive("bob") == "interrupted\n"
    expect receive("east") == "expect ann 150 5\nforget ann\n"

    keep_pinging(["east"], seconds: 3)
    expect_only_pongs(["east"])
    entries = write_bytes("east", "", 1s).bytes().utf8_lossy()
    expect entries.lines().sorted() == ["enter ann 150 5", "enter bob 0 0"]
    expect checkpoint().at - lost_at <= 4300
  })
}

test "a command may be empty, and an operator's line may have extra spaces, but a server's may not" {
  with_ann_in_the_west(() => {
    _ = send("ann", "\n")
    expect receive("west") == "command ann 1 \n"
    sign_in_operator()
    for request in ["where ann", "  where   ann  "] { expect ask(request) == "ok 0 0 west\n" }
    expect ask("") == "error bad line\n"
    expect ask("watch\nwatch") == "ok\nok\n"
    expect send_last("east", "at  ann 5 5\n") == "bye bad line\n"
    expect receive("olga") == "down east\n"
  })
}
