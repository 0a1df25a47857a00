// What the scenes share. Each scene runs the real main on a simulated network and clock, and plays
// its peers on connections that have names.
import server/scenarios { connect_to, wait, write_bytes, write_bytes_until }
import /src/helpers { sign }
import /src/main { control, players, with_gateway }

// Sends text on the named connection, which stays open, and returns what arrives at once.
pub fn send(connection: Str, text: Str) -> Text {
  write_bytes(connection, text, 10ms).bytes().utf8_lossy()
}

pub fn receive(connection: Str) -> Text { send(connection, "") }

// Like `send`, but takes hardly any time, so what it returns may be only a part of the answer.
pub fn send_quickly(connection: Str, text: Str) -> Text {
  write_bytes_until(connection, text, 5ms, _ => true).bytes().utf8_lossy()
}

pub fn send_without_reading(connection: Str, text: Str) {
  expect write_bytes(connection, text, 0s).bytes().is_empty()
}

// Sends text that should end the connection, and returns the gateway's last words.
pub fn send_last(connection: Str, text: Str) -> Text {
  reply = write_bytes(connection, text, 1s)
  expect reply.is_closed()
  reply.bytes().utf8_lossy()
}

pub fn numbered_lines(count: Size, line: fn(Int) -> Text) -> Text {
  List.filled_by(count, index => line(index + 1) + "\n").join("")
}

pub const longest_command: Text = "x".repeat(1024)

pub const long_event: Text = "x".repeat(8000)

// This passes the limits on pace and on held commands, and fits in one read. A simulated reset
// would discard what's still in the socket, so test/hang_up.stet has the larger cases.
pub type CommandCount = Int where 0 <= it <= 300

// The simulated network holds 8 long events, and a player may be 32 more behind.
pub type EventCount = Int where 0 <= it <= 40

pub fn sign_in_line(server: Str, window: Int? = none) -> Text {
  ending = if window is some(size) { " window {size}" } else { "" }
  "zone token-of-the-{server}{ending}\n"
}

// Signs a server in, on a connection that has its name unless another is given.
pub fn dial_in(
  server: Str,
  window: Int? = none,
  on: Str? = none,
  patience: Duration = 10ms,
) -> Text {
  connection = on else server
  connect_to(connection, control)
  write_bytes(connection, sign_in_line(server, window), patience).bytes().utf8_lossy()
}

pub fn sign_in_operator(on: Str = "olga") {
  connect_to(on, control)
  expect send(on, "operator token-of-the-operator\n") == "welcome olga\n"
}

pub fn play(connection: Str, name: Str) -> Text {
  connect_to(connection, players)
  send(connection, "play {sign("{name}.99999999999")}\n")
}

pub fn ask(request: Str) -> Text { send("olga", "{request}\n") }

// The lines of a reply to `status`. Its ending is all that follows the areas.
pub data Status { servers: List<Text>, areas: List<Text>, ending: List<Text> }

pub fn status() -> Status {
  lines = ask("status").lines().map(line => "{line}")
  last_area = lines.find_last_where(line => line.starts_with("area ")) else panic("no area")
  Status {
    servers: lines.filter(line => line.starts_with("server ")),
    areas: lines.filter(line => line.starts_with("area ")),
    ending: copy lines[last_area + 1..],
  }
}

// These servers ping, and have been sent nothing else.
pub fn expect_only_pongs(servers: [Str]) {
  for server in servers { expect send(server, "ping\n") == "pong\n" }
}

// Lets this many seconds pass, in which these connections ping and are sent nothing else.
pub fn keep_pinging(connections: [Str], seconds: Size) {
  for _ in 0..seconds {
    expect_only_pongs(connections)
    wait(1s - 100ms * connections.size)
  }
}

// Each of these players sends 100 KB, which is within their limits, and west doesn't read it yet.
pub fn put_the_west_behind(player_count: Size) {
  for number in 0..player_count {
    _ = play("busy-{number}", "busy-{number}")
    _ = send("busy-{number}", "{longest_command}\n".repeat(100))
  }
}

// West freezes Ann, and east has yet to answer the offer, which is handover 1.
pub fn offer_ann_to_the_east() {
  _ = send("west", "at ann 150 5\nfrozen ann 1 150 5 hp=7\n")
  _ = receive("east")
}

// The character has been told to freeze at this place, and both servers do their parts.
pub fn hand_over(name: Str, id: Int, place: Str, from: Str, to: Str) {
  expect send(from, "frozen {name} {id} {place} hp=7\n") == ""
  expect send(to, "ready {name} {id}\n") == "offer {name} {id} {place} hp=7\nown {name}\n"
}

// West and east meet at x = 100, and Ann is in the west.
pub fn with_ann_in_the_west(scene: fn()) { with_west_window(none, scene) }

// The same, where west signs in with this window.
pub fn with_west_window(window: Int?, scene: fn()) {
  with_gateway(() => {
    wait(4s)
    _ = dial_in("west", window)
    _ = dial_in("east")
    _ = send("west", "claim 0 0 100 100\n")
    _ = send("east", "claim 100 0 200 100\n")
    expect play("ann", "ann") == "welcome ann\n"
    expect receive("west") == "enter ann 0 0\n"
    scene()
  })
}

// North meets west at y = 100.
pub fn add_the_north() {
  _ = dial_in("north")
  expect send("north", "claim 0 100 100 200\n") == "area 2 0 100 100 200\n"
}

pub const all_servers: [Str; 4] = ["west", "east", "north", "spare"]

// West, east and north hold areas 0 to 2, and spare holds none. Ann is on west at 75 5, and the
// operator is watching.
pub fn with_four_servers(scene: fn()) {
  with_ann_in_the_west(() => {
    add_the_north()
    _ = dial_in("spare")
    sign_in_operator()
    expect send("olga", "watch\n") == "ok\n" and send("west", "at ann 75 5\n") == ""
    expect_only_pongs(all_servers)
    scene()
  })
}

// West is draining, and spare has just refused Ann.
pub fn with_refused_drain(scene: fn()) {
  with_four_servers(() => {
    expect ask("drain west spare") == "ok\n"
    expect send("west", "frozen ann 1 75 5 hp=7\n") == "vacate 0\nfreeze ann 1\n"
    expect send("spare", "refuse ann 1\n")
      == "area 0 0 0 100 100\nexpect ann 75 5\noffer ann 1 75 5 hp=7\nforget ann\n"
    expect receive("west") == "resume ann\n"
      and receive("olga") == "stayed ann west spare refused\n"
    scene()
  })
}
