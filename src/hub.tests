import ./helpers { at, rectangle }

// West holds the whole map and has `count` players, who are named by their numbers.
fn crowded_west(count: Size, now: MonotonicTime) -> Hub {
  rules = Rules { margin: 10, max_hold: 500ms }
  var hub = Hub(Settings { spawn: at(90, 50), rules }, now - lease_wait)
  for server in ["west", "east"] { _ = hub.connect_zone(server, none) }
  expect hub.hear_zone("west", :claim_area(rectangle(0, 0, 100, 100)), now)
  for number in 0..count { _ = hub.connect_player("{number}", now) }
  hub.tick(now)  // Otherwise the test's first tick would look at everyone, since the map is new.
  _ = hub.collect("west")
  hub
}

fn Hub.collect(edit self, server: Str) -> List<Text> {
  @mailroom.collect(@zones.at(server).link).text.lines().map(line => "{line}")
}

test "a crowd is handed over a few at a time, until all have moved" {
  now = Clock.monotonic()
  var hub = crowded_west(150, now), rounds = List<Int>()
  expect hub.split(0, :x, 50, "east") == "ok 1"
  for _ in 0..4 {
    hub.tick(now)
    freezes = hub.collect("west").filter(line => line.starts_with("freeze "))
    rounds.push(freezes.size)
    for line in freezes {
      [_, name, number] = line.words().list() else panic("a bad line")
      id = number.to_int() else panic("a bad id")
      expect hub.hear_zone("west", :report(name, :frozen(id, at(90, 50), "state")), now)
      expect hub.hear_zone("east", :report(name, :ready(id)), now)
    }
  }

  expect rounds == [64, 64, 22, 0]
  expect hub.server_lines() == ["server east 150", "server west 0"]
}

test "commands wait for a server that's behind, and then their player has to" {
  now = Clock.monotonic()
  var hub = crowded_west(1, now), count = 0
  link = hub.characters.at("0").player else panic("there's no player")
  while hub.has_room_for("0") and count < 1000 {
    hub.hear_player("0", link, "x".repeat(1024), now)
    count += 1
  }

  expect hub.collect("west").size == count - 64
  hub.tick(now)
  expect hub.collect("west").size == 64 and hub.has_room_for("0")
}
