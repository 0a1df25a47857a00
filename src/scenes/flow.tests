// A player's pace, and peers that send faster than the other side reads.
import tasks
import server/scenarios { checkpoint, close, wait, write_bytes, write_bytes_until }
import ./stage {
  CommandCount, EventCount, long_event, numbered_lines, play, put_the_west_behind, receive, send,
  send_last, send_quickly, with_ann_in_the_west,
}

with scenarios

test "a player who floods is slowed down, and loses nothing even by hanging up" {
  with_ann_in_the_west(() => {
    started = checkpoint().at
    _ = send("ann", numbered_lines(400, n => "step {n}"))
    close("ann")
    reply = write_bytes_until("west", "", 4s, reply => reply.bytes().ends_with("leave ann\n"))
    expect reply.bytes() == numbered_lines(400, n => "command ann {n} step {n}") + "leave ann\n"
    expect checkpoint().at - started >= 2000
  })
}

test "signing in again doesn't get a player another burst" {
  with_ann_in_the_west(() => {
    started = checkpoint().at
    _ = send_quickly("ann", numbered_lines(200, _ => "hit"))
    _ = play("phone", "ann")
    _ = send_quickly("phone", numbered_lines(200, _ => "hit"))
    count = write_bytes_until("west", "", 200ms, _ => false).bytes().utf8_lossy().count("command ")
    expect 200 < count <= 200 + (checkpoint().at - started) / 10
  })
}

type Milliseconds = Int where 100 <= it <= 2500

// One connection of Ann's. If she doesn't hang up, the next one replaces it.
data Visit { command_count: CommandCount, length: Milliseconds, hangs_up: Bool }

// How many of Ann's commands west had by that time.
data Tally { at: Int, count: Int }

// Returns how many commands west gets from Ann. It puts her away if it's told to.
fn Visit.make(self, connection: Str) -> Int {
  _ = play(connection, "ann")
  _ = send_quickly(connection, numbered_lines(@command_count, _ => "hit"))
  if @hangs_up { close(connection) }
  heard = write_bytes_until("west", "ping\n", Duration.from_ms(@length), _ => false).bytes()
  rest = send_quickly("west", if heard.ends_with("leave ann\n") { "left ann\n" } else { "" })
  (heard.utf8_lossy() + rest).count("command ann ")
}

test "however a player comes and goes, they keep to one pace of their own" (visits: [Visit; 4]) {
  with_ann_in_the_west(() => {
    var tallies: List<Tally> = [Tally { at: checkpoint().at, count: 0 }], total = 0
    for number, visit in visits {
      count = visit.make("ann-{number}")
      total += count
      now = checkpoint().at
      for since in tallies {
        expect total - since.count <= 200 + (now - since.at) / 10 + 1
      }

      tallies.push(Tally { at: now, count: total })
    }

    _ = play("bob", "bob")
    _ = send_quickly("bob", numbered_lines(200, _ => "hit"))
    expect send_quickly("west", "").count("command bob ") == 200
  })
}

test "a player with too many commands held still gets events, and loses none of the commands" {
  with_ann_in_the_west(() => {
    _ = send("west", "at ann 111 50\n")
    _ = send("ann", numbered_lines(100, n => "step {n}"))
    _ = send("west", "tell ann hello\n")
    expect receive("ann") == "event hello\n"
    wait(500ms)
    expect receive("west") == "resume ann\n" + numbered_lines(100, n => "command ann {n} step {n}")
  })
}

test "a player who doesn't read is dropped, and holds up nobody else" {
  with_ann_in_the_west(() => {
    _ = play("bob", "bob")
    events = numbered_lines(200, _ => "tell ann {"x".repeat(4000)}")
    expect write_bytes("west", events + "tell bob hello\n", 1s).bytes()
      == "enter bob 0 0\nleave ann\n"
    expect receive("bob") == "event hello\n"
    expect send_last("ann", "").ends_with("x\nbye too slow\n")
  })
}

// Sends that many long events, and returns what the player gets if they read as it arrives.
fn read_a_burst(name: Str, count: Size) -> Text {
  (reply, _) = tasks.all(
    () => write_bytes(name, "", 1s),
    () => send_quickly("west", "tell {name} {long_event}\n".repeat(count)),
  )

  reply.bytes().utf8_lossy()
}

test "a player who is being slowed down isn't taken for a slow reader" {
  with_ann_in_the_west(() => {
    _ = send("ann", numbered_lines(300, n => "c{n}"))
    expect read_a_burst("ann", 40).count("event {long_event}\n") == 40
  })
}

// What's going on in each direction, after west's last line.
data Traffic {
  command_count: CommandCount,  // from Ann, who is slowed down after 200
  event_count: EventCount,      // long ones, to Ann
  is_read_at_once: Bool,
  is_west_flooded: Bool,
}

test "whatever waits in one direction, the other goes on, and silence is timed" (traffic: Traffic) {
  Traffic { command_count, event_count, is_read_at_once, is_west_flooded } = traffic
  with_ann_in_the_west(() => {
    _ = send_quickly("ann", numbered_lines(command_count, n => "c{n}"))
    burst = "ping\n" + "tell ann {long_event}\n".repeat(event_count)
    last_heard = checkpoint().at
    (events, commands) = tasks.all(
      () => if is_read_at_once { write_bytes("ann", "", 1s).bytes().utf8_lossy() } else { "" },
      () => write_bytes_until("west", burst, 1200ms, _ => false).bytes().utf8_lossy(),
    )

    expect commands.replace("pong\n", "")
      == numbered_lines(command_count, n => "command ann {n} c{n}")
    expect events + receive("ann") == "event {long_event}\n".repeat(event_count)

    if is_west_flooded { put_the_west_behind(1) }
    news = write_bytes_until("ann", "", 10s, _ => true).bytes()
    silence = checkpoint().at - last_heard - 100  // A read returns 100 ms after its last byte.
    expect news == "interrupted\n" and 5000 <= silence < 5100
  })
}
