import random
import ./helpers { at, rectangle }

// West holds the whole map and has `count` players, who are named by their numbers.
fn crowded_west(count: Size, now: MonotonicTime, window_size: WindowSize? = none) -> Hub {
  rules = Rules { margin: 10, max_hold: 500ms }
  var hub = Hub(Settings { spawn: at(90, 50), rules }, now - lease_wait)
  for server in ["west", "east"] { _ = hub.connect_zone(server, window_size, now) }
  expect hub.hear("west", :claim_area(rectangle(0, 0, 100, 100)), now)
  for number in 0..count { _ = hub.connect_player("{number}", now) }
  hub.tick(now)  // Otherwise the test's first tick would look at everyone, since the map is new.
  _ = hub.collect("west")
  hub
}

fn Hub.hear(edit self, server: Str, message: ZoneMessage, now: MonotonicTime) -> Bool {
  @hear_zone(server, @zones.at(server).link, message, now)
}

fn Hub.collect(edit self, server: Str) -> List<Text> {
  @collect_mail(@zones.at(server).link, Clock.monotonic()).text.lines().map(line => "{line}")
}

fn Hub.command(edit self, name: Str, command: Str, count: Size, now: MonotonicTime) {
  link = @characters.at(name).player else panic("there's no player")
  for _ in 0..count { @hear_player(name, link, command, now) }
}

// Returns what west gets after it has sent this.
fn Hub.ask_west(edit self, message: ZoneMessage, now: MonotonicTime) -> List<Text> {
  expect @hear("west", message, now)
  @collect("west")
}

test "a crowd is handed over a few at a time, until all have moved" {
  now = Clock.monotonic()
  var hub = crowded_west(150, now), rounds = List<Int>()
  expect hub.split(0, :x, 50, "east") == "ok 1"
  for _ in 0..4 {
    hub.tick(now)
    freezes = hub.collect("west").filter(line => line.starts_with("freeze "))
    rounds.push(freezes.size)
    for line in freezes {
      [_, name, number] = line.words().list() else panic("a bad line")
      id = number.to_int() else panic("a bad id")
      expect hub.hear("west", :report(name, :frozen(id, at(90, 50), "state")), now)
      expect hub.hear("east", :report(name, :ready(id)), now)
    }
  }

  expect rounds == [64, 64, 22, 0]
  expect hub.server_lines() == ["server east 150", "server west 0"]
}

test "a place that comes free goes at once to whoever has waited longest, and is still due" {
  now = Clock.monotonic()
  var hub = crowded_west(68, now)
  expect hub.hear("east", :claim_area(rectangle(100, 0, 200, 100)), now)
  for number in reverse 0..68 {
    expect hub.hear("west", :report("{number}", :position(at(150, 5))), now)
  }

  expect hub.collect("west").size == 64
  expect hub.ask_west(:report("3", :position(at(50, 5))), now) == []
  for name in ["3", "2"] {
    expect hub.ask_west(:report(name, :position(at(160, 5))), now) == []
  }

  expect hub.ask_west(:report("67", :frozen(1, at(150, 5), "state")), now) == []
  expect hub.hear("east", :report("67", :refused(1)), now)
  expect hub.collect("west") == ["resume 67", "freeze 2 65"]

  hub.disconnect_player("1", hub.characters.at("1").player else panic("there's no player"), now)
  hub.tick(now + 500ms)
  expect hub.collect("west").filter(line => not line.starts_with("resume "))
    == ["leave 1", "freeze 0 66", "freeze 3 67"]
}

test "commands wait for a server that's behind, and then their player has to" {
  now = Clock.monotonic()
  var hub = crowded_west(1, now), count = 0
  link = hub.characters.at("0").player else panic("there's no player")
  while hub.has_room_for("0") and count < 1000 {
    hub.hear_player("0", link, "x".repeat(1024), now)
    count += 1
  }

  expect hub.collect("west").size == count - 64
  expect hub.collect("west").size == 64 and hub.has_room_for("0")
}

test "a failed handover costs a character no turn, and holds up nobody else's" {
  now = Clock.monotonic()
  var hub = crowded_west(3, now, window_size: 1)
  for name in ["0", "1", "2"] { hub.command(name, "hit", 3, now) }
  expect hub.hear("east", :claim_area(rectangle(100, 0, 200, 100)), now)
  expect hub.ask_west(:report("0", :position(at(150, 5))), now) == ["command 0 1 hit", "freeze 0 1"]
  is_skipped = each(true, false)
  if is_skipped { expect hub.ask_west(:done(1), now) == ["command 1 1 hit"] }
  hub.tick(now + 500ms)
  expect hub.ask_west(:done(if is_skipped { 2 } else { 1 }), now + 500ms)
    == ["resume 0", "command 0 2 hit"]
}

test "the largest window doesn't flood a server's mail, and turns go on once it has caught up" {
  now = Clock.monotonic()
  var hub = crowded_west(4, now, window_size: 100_000)
  while hub.characters.at("0").commands.held.is_empty() {
    hub.command("0", "x".repeat(1024), 1, now)
  }

  for name in ["1", "2"] { hub.command(name, "hit", 2, now) }
  hub.command("3", "hit", 1, now)
  expect hub.collect("west").size < 256
  expect hub.collect("west").filter_map(line => line.words().get(1))
    == ["0", "1", "2", "3", "1", "2"]
}

// Players flood west, which reads now and then, and some of them have handovers that fail. No tick
// comes to help.
test "a server that has read its mail is sent more, unless its window is full" (
  seed: u64,
  window_size: WindowSize?,
) {
  now = Clock.monotonic()
  var hub = crowded_west(20, now, window_size), rng = random.new(seed)
  var unsent = List.filled(20, 0), sent_count = 0, done_count = 0
  var handovers = Map<Int, Int>()  // their ids, by their players
  expect hub.hear("east", :claim_area(rectangle(100, 0, 200, 100)), now)
  for _ in 0..100 {
    player = rng.below(20)
    match rng.below(8) {
      0..=3 => while hub.has_room_for("{player}") and unsent[player] < 100 {
        hub.command("{player}", "x".repeat(1024), 1, now)
        unsent[player] += 1
      }
      4 => expect hub.hear("west", :report("{player}", :position(at(150, 5))), now)
      5 => if handovers.swap_remove(player) is some(id) {
        expect hub.hear("west", :report("{player}", :frozen(id, at(90, 50), "state")), now)
      }
      6 => if window_size is not none {
        done_count = sent_count
        expect hub.hear("west", :done(done_count), now)
      }
      else => {
        lines = hub.collect("west")
        for line in lines {
          [word, name, number, ..] = line.words().list() else continue
          index = name.to_int() else panic("a bad name")
          if word == "freeze" { handovers[index] = number.to_int() else panic("a bad id") }
          if word == "command" {
            (unsent[index], sent_count) = (unsent[index] - 1, sent_count + 1)
          }
        }

        is_idle = hub.mailroom.backlog(hub.zones.at("west").link) == 0
        if is_idle and window_size != sent_count - done_count {
          for index, count in unsent { expect count == 0 or handovers.has(index) }
        }
      }
    }
  }
}

test "a server with no window gets the commands that waited in turn, all of a player's at once" {
  now = Clock.monotonic()
  var hub = crowded_west(4, now)
  while hub.characters.at("0").commands.held.is_empty() {
    hub.command("0", "x".repeat(1024), 1, now)
  }

  for name in ["3", "1", "2", "3"] { hub.command(name, "hit", 1, now) }
  expect hub.collect("west").size < 256
  expect hub.collect("west").filter_map(line => line.words().get(1)) == ["0", "3", "3", "1", "2"]
}

test "a tick doesn't look at characters that are waiting for their turn" {
  now = Clock.monotonic()
  var hub = crowded_west(2, now, window_size: 1)
  for name in ["0", "1"] { hub.command(name, "hit", 3, now) }
  hub.disconnect_player("1", hub.characters.at("1").player else panic("there's no player"), now)
  for name in ["0", "1"] { expect hub.awaits_command_turn("west", name) }
  expect hub.names_to_review(review_all: false, now + 1h) == []
}

test "a server that has been let go can't be undrained or given ground before it has gone" {
  now = Clock.monotonic()
  var hub = crowded_west(0, now)
  expect hub.drain("west", "east") == "ok"
  hub.tick(now)
  expect hub.undrain("west") == "error not draining" and hub.move(0, "west") == "error draining"
  expect hub.ask_west(:claim_area(rectangle(100, 0, 200, 100)), now) == ["vacate 0", "bye drained"]
  expect hub.area_lines() == ["area 0 0 0 100 100 east 0"]
}

test "a server's earlier connection isn't heard" {
  now = Clock.monotonic()
  var hub = crowded_west(0, now)
  earlier = hub.zones.at("west").link
  if each(true, false) { hub.disconnect_zone("west", earlier, now) }
  _ = hub.connect_zone("west", none, now)
  expect hub.hear_zone("west", earlier, :claim_area(rectangle(100, 0, 200, 100)), now)
  expect hub.collect("west") == ["area 0 0 0 100 100", "welcome west"]
}

test "a lease runs from the sign-in until the first ping, and a replaced connection can't renew it" {
  now = Clock.monotonic()
  var hub = crowded_west(1, now)
  earlier = hub.zones.at("west").link
  _ = hub.connect_zone("west", none, now + 1s)
  expect hub.hear_zone("west", earlier, :ping, now + 2s)
  hub.tick(now + 3999ms)
  expect hub.collect("west") == ["area 0 0 0 100 100", "welcome west"]
  hub.tick(now + 4s)
  expect hub.collect("west") == ["enter 0 90 50"]
}
