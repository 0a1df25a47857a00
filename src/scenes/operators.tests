// What an operator is told, even after a pause. Their changes to the map are in areas.tests and
// drains.tests.
import server/scenarios { close, wait }
import /src/main { with_gateway }
import ./stage {
  Status, ask, dial_in, expect_only_pongs, numbered_lines, play, receive, send,
  send_without_reading, sign_in_operator, status, with_ann_in_the_west,
}

with scenarios

fn expect_stuck_on_the_west(names: [Str]) {
  Status { areas, ending, .. } = status()
  expect areas.last() == "area 1 100 0 200 100 east 0"
  expect ending == names.map(name => "stuck {name} west") + ["ok"]
}

// What an operator does before they stop reading. The simulated network holds two of the replies.
pub data Pause {
  status_count: Int where 0 <= it <= 8,
  is_watching: Bool,
  is_mid_line: Bool,
  seconds: Int where 0 <= it <= 200,
}

// Runs the scene once the pause is over. It's given what the operator has yet to read.
pub fn Pause.with_operator(self, scene: fn(Str)) {
  with_gateway(() => {
    _ = dial_in("west")
    _ = send("west", numbered_lines(1000, n => "claim {n} 0 {n + 1} 1"))
    close("west")
    sign_in_operator()
    if @is_watching { expect ask("watch") == "ok\n" }

    reply = numbered_lines(1000, n => "area {n - 1} {n} 0 {n + 1} 1 west 0") + "ok\n"
    unfinished = if @is_mid_line { "sta" } else { "" }
    send_without_reading("olga", "status\n".repeat(@status_count) + unfinished)
    wait(1s * @seconds)
    _ = dial_in("east")
    close("east")
    news = if @is_watching { "up east\ndown east\n" } else { "" }
    scene(reply.repeat(@status_count) + news)
  })
}

test "an operator's mistakes are explained" {
  with_ann_in_the_west(() => {
    sign_in_operator()
    expect send("olga", "split 0 z 50 east\n") == "error bad line\n"
    expect send("olga", "split 7 x 50 east\n") == "error no such area\n"
    expect send("olga", "split 0 x 100 east\n") == "error the line misses the area\n"
    expect send("olga", "split 0 x 50 spare\n") == "error no such server\n"
    expect send("olga", "where bob\n") == "error no such character\n"
  })
}

test "an operator sees why a handover failed" {
  with_ann_in_the_west(() => {
    sign_in_operator()
    _ = send("olga", "watch\n")
    _ = send("west", "at ann 111 50\n")
    close("east")
    expect receive("olga") == "down east\nstayed ann west east server_lost\n"
    close("west")
    expect send("olga", "where ann\n") == "down west\nok 111 50 (none)\n"
  })
}

test "an operator sees a leave that has gone unanswered for five seconds, until it's answered" {
  with_ann_in_the_west(() => {
    sign_in_operator()
    close("ann")
    wait(4s)
    expect_only_pongs(["east"])
    expect send("west", "ping\n") == "leave ann\npong\n"
    expect_stuck_on_the_west([])
    if each(true, false) { _ = play("ann", "ann") }
    wait(700ms)
    expect_stuck_on_the_west(["ann"])
    expect_only_pongs(["west"])
    _ = send("west", "left ann\n")
    expect_stuck_on_the_west([])
  })
}

test "stuck characters are listed by name, until their server is lost" {
  with_ann_in_the_west(() => {
    sign_in_operator()
    for name in ["cat", "bob-2", "dan", "bob"] {
      _ = play(name, name)
      close(name)
    }

    for _ in 0..2 {
      for server in ["west", "east"] { _ = send(server, "ping\n") }
      wait(3s)
    }

    expect_stuck_on_the_west(["bob", "bob-2", "cat", "dan"])
    close("west")
    expect_stuck_on_the_west([])
  })
}

test "however long an operator pauses, they miss nothing" (pause: Pause) {
  pause.with_operator(unread => {
    expect receive("olga") == unread
    expect ask(if pause.is_mid_line { "tus" } else { "status" }).ends_with("\nok\n")
  })
}
