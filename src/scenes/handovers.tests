// A character's crossing of a border, from the warning to its end.
import tasks
import server/scenarios { wait }
import ./stage { receive, send, with_ann_in_the_west }

with scenarios

test "the next server is warned of an approach, and told when it comes to nothing" {
  with_ann_in_the_west(() => {
    _ = send("west", "at ann 90 50\n")
    wait(200ms)
    expect send("west", "at ann 99 50\n") == ""
    expect receive("east") == "expect ann 99 50\n"
    wait(3s)
    expect receive("east") == "forget ann\n"
  })
}

test "a character crosses a border, with its state and its held commands" {
  with_ann_in_the_west(() => {
    _ = send("ann", "before\n")
    expect send("west", "at ann 111 50\n") == "command ann 1 before\nfreeze ann 1\n"
    expect receive("east") == "expect ann 111 50\n"
    expect send("ann", "during\n") == ""
    expect send("west", "frozen ann 1 112 50 hp=7 mood=fine\n") == ""
    expect receive("east") == "offer ann 1 112 50 hp=7 mood=fine\n"
    expect send("east", "ready ann 1\n") == "own ann\ncommand ann 2 during\n"
    expect send("west", "tell ann from the west\n") == "drop ann\n"
    _ = send("east", "tell ann from the east\n")
    expect receive("ann") == "event from the east\n"
  })
}

test "a handover that gets no answer is called off, and the player notices nothing" {
  with_ann_in_the_west(() => {
    _ = send("west", "at ann 111 50\nfrozen ann 1 111 50 hp=7\n")
    _ = send("ann", "during\n")
    wait(450ms)
    expect receive("west") == "resume ann\ncommand ann 1 during\n"
    too_late = send("east", "ready ann 1\n")
    expect too_late == "expect ann 111 50\noffer ann 1 111 50 hp=7\nforget ann\n"
    expect receive("ann") == ""
  })
}

test "commands that race with the end of a handover each reach the owner, in order" {
  with_ann_in_the_west(() => {
    _ = send("west", "at ann 111 50\nfrozen ann 1 111 50 hp=7\n")
    _ = receive("east")
    is_accepted = each(true, false)
    answer = if is_accepted { "ready ann 1\n" } else { "refuse ann 1\n" }
    (_, east_at_once) = simulate(
      only: [],
      () => tasks.all(() => send("ann", "one\ntwo\nthree\n"), () => send("east", answer)),
    )

    commands = "command ann 1 one\ncommand ann 2 two\ncommand ann 3 three\n"
    wait(200ms)
    expect (receive("west"), east_at_once + receive("east"))
      == if is_accepted {
        ("drop ann\n", "own ann\n{commands}")
      } else {
        ("resume ann\n{commands}", "forget ann\n")
      }
  })
}

test "a character on unclaimed ground moves when a server claims it" {
  with_ann_in_the_west(() => {
    expect send("west", "at ann 50 150\n") == ""
    _ = send("east", "claim 0 100 100 200\n")
    expect receive("west") == "freeze ann 1\n"
  })
}
