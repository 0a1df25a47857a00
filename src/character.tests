import ./helpers { at, west_and_east }

// A character, with a map and a clock around it.
data Bench { character: Character, atlas: Atlas, now: MonotonicTime }

fn Bench.advance(edit self, after: Duration = 0s) -> List<Order> {
  @now += after
  @character.advance(Surroundings { atlas: @atlas, now: @now })
}

fn Bench.hear(edit self, server: Str, report: Report) -> List<Order> {
  orders = @character.hear(server, report, @now)
  orders + @advance()
}

fn Bench.lose(edit self, server: Str) -> List<Order> {
  @atlas.disconnect(server)
  orders = @character.lose(server, @now)
  orders + @advance()
}

fn order(server: Str, action: Action) -> Order { Order { server, action } }

fn delivery(server: Str, first_number: Int, commands: List<Text>) -> Delivery {
  Delivery { server, batch: Batch { first_number, commands } }
}

fn running_in_the_west() -> Bench {
  now = Clock.monotonic()
  var bench = Bench { character: Character(at(50, 50), now), atlas: west_and_east(), now }
  bench.character.player = Link(1)
  expect bench.advance() == [order("west", :enter(at(50, 50)))]
  bench
}

test "commands go to the owner once, numbered in order" {
  var bench = running_in_the_west()
  bench.character.hold("a")
  bench.character.hold("b")
  expect bench.character.deliver() == delivery("west", 1, ["a", "b"])
  expect bench.character.deliver() is none
  bench.character.hold("c")
  expect bench.character.deliver() == delivery("west", 3, ["c"])
}

test "only the owner can move a character" {
  var bench = running_in_the_west()
  _ = bench.hear("west", :position(at(51, 50)))
  _ = bench.hear("east", :position(at(150, 50)))
  expect bench.character.position == at(51, 50)
}

test "a character leaves after its last commands, and is gone once its owner says so" {
  var bench = running_in_the_west()
  bench.character.hold("a")
  bench.character.player = none
  expect bench.advance() == []
  expect bench.character.deliver() == delivery("west", 1, ["a"])
  expect bench.advance() == [order("west", :leave)]
  expect bench.hear("east", :left) == [] and bench.character.owner() == "west"
  expect bench.hear("west", :left) == [] and bench.character.phase == :gone
}

test "a player who comes straight back waits until the character has been put away" {
  var bench = running_in_the_west()
  bench.character.player = none
  _ = bench.advance()
  bench.character.player = Link(2)
  bench.character.hold("a")
  expect bench.advance(after: 1h) == [] and bench.character.deliver() is none
  expect bench.hear("west", :left) == [order("west", :enter(at(50, 50)))]
  expect bench.character.deliver() == delivery("west", 1, ["a"])
}

test "a lost server's character gets no new owner until the lease has run out" {
  var bench = running_in_the_west()
  expect bench.lose("west") == []
  _ = bench.atlas.claim_area("east", bench.atlas.areas[0].bounds)
  bench.character.hold("a")
  expect bench.advance(after: 3999ms) == [] and bench.character.deliver() is none
  expect bench.advance(after: 1ms) == [order("east", :enter(at(50, 50)))]
  expect bench.character.deliver() == delivery("east", 1, ["a"])
}

test "a character isn't forgotten while a lost server may still be running it" {
  var bench = running_in_the_west()
  _ = bench.lose("west")
  bench.character.player = none
  expect bench.advance(after: 3999ms) == [] and bench.character.phase != :gone
  expect bench.advance(after: 1ms) == [] and bench.character.phase == :gone
}
