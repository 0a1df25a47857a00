// What's carried between a player and their server, and which lines end a connection.
import server/scenarios
import /src/main { with_gateway }
import ./stage { dial_in, receive, send, send_last, with_ann_in_the_west }

with scenarios

test "commands reach the owner, and only the owner's events reach the player" {
  with_ann_in_the_west(() => {
    expect send("ann", "look\nsay  hi ✓ \n") == ""
    expect receive("west") == "command ann 1 look\ncommand ann 2 say  hi ✓ \n"
    expect send("east", "tell ann a lie\ntell nobody hello\nat nobody 1 1\n") == ""
    _ = send("west", "tell ann a  field\n")
    expect receive("ann") == "event a  field\n"
  })
}

test "the longest lines are carried whole, and longer ones end the connection" {
  with_ann_in_the_west(() => {
    command = "x".repeat(1024)
    state = "s".repeat(8192 - "frozen ann 1 111 50 ".size)
    _ = send("ann", "{command}\n")
    expect send("west", "at ann 111 50\nfrozen ann 1 111 50 {state}\n")
      == "command ann 1 {command}\nfreeze ann 1\n"
    expect receive("east") == "expect ann 111 50\noffer ann 1 111 50 {state}\n"
    expect send_last("ann", "{command}x\n") == "bye line too long\n"
    expect send_last("east", "frozen ann 1 111 50 {state}s\n") == "bye line too long\n"
  })
}

test "a zone server that sends a bad line is disconnected" {
  with_gateway(() => {
    for line in ["hello", "claim 0 0 0 5", "claim 0 0 1 1000000001", "ping\tping"] {
      _ = dial_in("west")
      expect send_last("west", "{line}\n") == "bye bad line\n"
    }

    _ = dial_in("west")
    expect send_last("west", "ping\nhello\n") == "pong\nbye bad line\n"
  })
}
