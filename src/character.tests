import ./helpers { at, rectangle, west_and_east }

// A character, with a map and a clock around it.
data Bench { character: Character, atlas: Atlas, now: MonotonicTime, handover_id: Int = 1 }

fn Bench.surroundings(self) -> Surroundings {
  rules = Rules { margin: 10, max_hold: 500ms }
  Surroundings { atlas: Frozen.of(@atlas), rules, now: @now, handover_id: @handover_id }
}

fn Bench.advance(edit self, after: Duration = 0s) -> List<Order> {
  @now += after
  orders = @character.advance(@surroundings())
  @handover_id += orders.count(order => order.action is :freeze(_))
  orders
}

fn Bench.hear(edit self, server: Str, report: Report) -> List<Order> {
  orders = @character.hear(server, report, @surroundings())
  orders + @advance()
}

fn Bench.lose(edit self, server: Str) -> List<Order> {
  @atlas.disconnect(server)
  orders = @character.lose(server, renewed_at: @now, @now)
  orders + @advance()
}

fn order(server: Str, action: Action) -> Order { Order { server, action } }

fn delivery(server: Str, first_number: Int, commands: List<Text>) -> Delivery {
  Delivery { server, batch: Batch { first_number, commands } }
}

fn running_in_the_west() -> Bench {
  now = Clock.monotonic()
  var bench = Bench { character: Character(at(50, 50), now), atlas: west_and_east(), now }
  bench.character.player = Link(1)
  expect bench.advance() == [order("west", :enter(at(50, 50), none))]
  bench
}

test "commands go to the owner once, numbered in order" {
  var bench = running_in_the_west()
  bench.character.hold("a")
  bench.character.hold("b")
  expect bench.character.deliver(64) == delivery("west", 1, ["a", "b"])
  expect bench.character.deliver(64) is none
  bench.character.hold("c")
  expect bench.character.deliver(64) == delivery("west", 3, ["c"])
}

test "only the owner can move a character" {
  var bench = running_in_the_west()
  _ = bench.hear("west", :position(at(51, 50)))
  _ = bench.hear("east", :position(at(150, 50)))
  expect bench.character.position == at(51, 50)
}

test "a character leaves after its last commands, and is gone once its owner says so" {
  var bench = running_in_the_west()
  bench.character.hold("a")
  bench.character.player = none
  expect bench.advance() == []
  expect bench.character.deliver(64) == delivery("west", 1, ["a"])
  expect bench.advance() == [order("west", :leave)]
  expect bench.hear("east", :left) == [] and bench.character.owner() == "west"
  expect bench.hear("west", :left) == [] and bench.character.phase == :gone
}

test "a player who comes straight back waits until the character has been put away" {
  var bench = running_in_the_west()
  bench.character.player = none
  _ = bench.advance()
  bench.character.player = Link(2)
  bench.character.hold("a")
  expect bench.advance(after: 1h) == [] and bench.character.deliver(64) is none
  expect bench.hear("west", :left) == [order("west", :enter(at(50, 50), none))]
  expect bench.character.deliver(64) == delivery("west", 1, ["a"])
}

test "a lost server's character gets no new owner until the lease has run out" {
  var bench = running_in_the_west()
  expect bench.lose("west") == []
  _ = bench.atlas.claim_area("east", bench.atlas.areas[0].bounds)
  bench.character.hold("a")
  expect bench.advance(after: 3999ms) == [] and bench.character.deliver(64) is none
  expect bench.advance(after: 1ms) == [order("east", :enter(at(50, 50), none))]
  expect bench.character.deliver(64) == delivery("east", 1, ["a"])
}

test "a character isn't forgotten while a lost server may still be running it" {
  var bench = running_in_the_west()
  _ = bench.lose("west")
  bench.character.player = none
  expect bench.advance(after: 3999ms) == [] and bench.character.phase != :gone
  expect bench.advance(after: 1ms) == [] and bench.character.phase == :gone
}

// A handover to the east has begun, and one command is held.
fn freezing() -> Bench {
  var bench = running_in_the_west()
  expect bench.hear("west", :position(at(111, 50))).last() == order("west", :freeze(1))
  bench.character.hold("a")
  expect bench.character.deliver(64) is none
  bench
}

fn offered() -> Bench {
  var bench = freezing()
  orders = bench.hear("west", :frozen(1, at(112, 50), "hp=7"))
  expect orders == [order("east", :offer(1, at(112, 50), "hp=7"))]
  expect bench.character.deliver(64) is none
  bench
}

fn in_either_round() -> Bench {
  if each(true, false) { freezing() } else { offered() }
}

fn called_off(why: Setback) -> List<Order> {
  [order("east", :forget), order("west", :resume("east", why))]
}

test "a handover gives the held commands to the new owner" {
  var bench = offered()
  expect bench.hear("east", :ready(1)) == [order("west", :drop), order("east", :own("west"))]
  expect bench.character.deliver(64) == delivery("east", 1, ["a"])
}

test "a refused handover gives the held commands to the old owner, and is tried again later" {
  var bench = offered()
  expect bench.hear("east", :refused(1)) == called_off(:refused)
  expect bench.character.deliver(64) == delivery("west", 1, ["a"])
  expect bench.advance(after: 1999ms) == []
  expect bench.advance(after: 1ms).last() == order("west", :freeze(2))
}

test "a handover is called off when its time is up" {
  var bench = in_either_round()
  expect bench.advance(after: 499ms) == []
  expect bench.advance(after: 1ms) == called_off(:timed_out)
  expect bench.hear("east", :ready(1)) == []
  expect bench.character.deliver(64) == delivery("west", 1, ["a"])
}

test "a handover is called off if the next server is lost" {
  var bench = in_either_round()
  expect bench.lose("east") == called_off(:server_lost)
  expect bench.character.deliver(64) == delivery("west", 1, ["a"])
}

test "a handover is called off if the character stepped back before it was frozen" {
  var bench = freezing()
  expect bench.hear("west", :frozen(1, at(110, 50), "hp=7")) == called_off(:turned_back)
}

test "an answer counts only from the right server, in the right round of the right handover" {
  var bench = offered()
  _ = bench.advance(after: 500ms)
  _ = bench.advance(after: 2s)
  expect bench.hear("west", :frozen(1, at(112, 50), "stale")) == []
  expect bench.hear("east", :frozen(2, at(112, 50), "forged")) == []
  expect bench.hear("east", :ready(2)) == []
  expect bench.hear("west", :frozen(2, at(112, 50), "hp=6")).size == 1
  expect bench.hear("east", :ready(1)) == [] and bench.hear("east", :refused(1)) == []
  expect bench.hear("west", :ready(2)) == [] and bench.character.owner() == "west"
}

test "if the owner is lost after it froze the character, the state goes on at once" {
  var bench = offered()
  orders = bench.lose("west")
  expect orders == [order("east", :forget), order("east", :enter(at(112, 50), "hp=7"))]
  expect bench.character.deliver(64) == delivery("east", 1, ["a"])
}

test "if the owner is lost before it froze the character, its lease has to run out" {
  var bench = freezing()
  expect bench.lose("west") == [order("east", :forget)]
  expect bench.advance(after: 3999ms) == []
  expect bench.advance(after: 1ms) == [order("east", :enter(at(111, 50), none))]
  expect bench.character.deliver(64) == delivery("east", 1, ["a"])
}

test "pacing within the margin starts no handover, on either side" (steps: List<(u8, u8)>) {
  var bench = offered()
  _ = bench.hear("east", each(Report.ready(1), Report.refused(1)))
  owner = bench.character.owner() else panic("there's no owner")
  for (across, along) in steps {
    _ = bench.hear(owner, :position(at(90 + across % 21, along % 100)))
    _ = bench.advance(after: 300ms)
    expect bench.character.phase == :running(owner)
  }
}

// The character is running east at 20 units a second.
fn expected_in_the_east() -> Bench {
  var bench = running_in_the_west()
  for x in [86, 88, 90] {
    expect bench.hear("west", :position(at(x, 50))) == []
    bench.now += 100ms
  }

  expect bench.hear("west", :position(at(92, 50))) == [order("east", :warn(at(92, 50)))]
  bench
}

test "the next server is warned once, a second before the handover" {
  var bench = expected_in_the_east()
  for x in 94..=110 by 2 {
    bench.now += 100ms
    expect bench.hear("west", :position(at(x, 50))) == []
  }

  expect bench.hear("west", :position(at(112, 50))) == [order("west", :freeze(1))]
}

test "a warning is withdrawn if the character stops, leaves or loses its owner" {
  forget = order("east", :forget)
  var stopping = expected_in_the_east()
  expect stopping.advance(after: 1999ms) == [] and stopping.advance(after: 1ms) == [forget]

  var leaving = expected_in_the_east()
  leaving.character.player = none
  expect leaving.advance() == [forget, order("west", :leave)]

  var stranded = expected_in_the_east()
  expect stranded.lose("west") == [forget]
}

test "a warning moves to another server if the character veers" {
  var bench = expected_in_the_east()
  bench.atlas.connect("north")
  _ = bench.atlas.claim_area("north", rectangle(0, 100, 200, 200))
  bench.now += 100ms
  orders = bench.hear("west", :position(at(92, 58)))
  expect orders == [order("east", :forget), order("north", :warn(at(92, 58)))]
}

test "a server that reconnects is warned again" {
  var bench = expected_in_the_east()
  expect bench.lose("east") == []
  bench.atlas.connect("east")
  expect bench.advance() == [order("east", :warn(at(92, 50)))]
}

test "a character that strayed off the map comes back with its server" {
  var bench = running_in_the_west()
  _ = bench.hear("west", :position(at(-1, 50)))
  _ = bench.lose("west")
  bench.atlas.connect("west")
  expect bench.advance(after: 4s) == [order("west", :enter(at(-1, 50), none))]
}

test "a handover that failed doesn't keep a character waiting beyond its owner's lease" {
  var bench = in_either_round()
  expect bench.lose("east") == called_off(:server_lost)
  expect bench.character.lose("west", renewed_at: bench.now - 3s, bench.now) == []
  expect not bench.character.has_step_due(bench.now + 999ms)
  expect bench.character.has_step_due(bench.now + 1s)
}

test "a character that's waiting for a server isn't looked at on every tick" {
  var bench = running_in_the_west()
  for server in ["west", "east"] { _ = bench.lose(server) }
  expect bench.character.has_step_due(bench.now + 4s)
  expect bench.advance(after: 4s) == []
  expect not bench.character.has_step_due(bench.now + 50ms)
}
