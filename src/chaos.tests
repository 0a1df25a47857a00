// Runs the hub against toy zone servers, over wires that lag and get cut, while players wander,
// come and go, servers are replaced, and an operator changes the map. The rules are judged by what
// the servers and the players see.
import random
import /demo/toy_zone { ToyZone }
import ./character { Rules }
import ./helpers { at }
import ./hub { Hub, Settings }
import ./mailroom { Link, Mail }
import ./protocol
import ./referee { Referee }
import ./window { WindowSize }

const lease = 3s

data Server {
  game: ToyZone,
  claim_line: Text,
  window_size: WindowSize? = none,
  done_count: Int = 0,
  link: Link? = none,
  to_server: Deque<Text> = Deque(),
  to_gateway: Deque<Text> = Deque(),
  lease_end: MonotonicTime? = none,  // set while it's cut off but doesn't know
  pinged_at: MonotonicTime? = none,  // when it signed in, or sent the last ping that was answered
}

// A server that has been replaced and doesn't know. It runs its characters for as long as it may,
// and its connection lingers.
data Ghost { game: ToyZone, lease_end: MonotonicTime, link: Link?, to_gateway: Deque<Text> }

data Player {
  name: Text,
  link: Link? = none,
  in_transit: Deque<Text> = Deque(),  // commands that no server has seen yet
  command_count: Int = 0,             // what the character's state should be
  mail: Text = "",                    // what it has been sent, and hasn't yet looked at
}

data World {
  hub: Hub,
  now: MonotonicTime,
  operator: Link,
  servers: List<Server>,
  players: List<Player>,
  referee: Referee,
  news: Text = "",
  ghosts: List<Ghost> = [],
}

fn World.new(player_count: Size) -> World {
  now = Clock.monotonic()
  rules = Rules { margin: 3, max_hold: 500ms }
  var hub = Hub(Settings { spawn: at(20, 20), rules }, now - 1h)
  operator = hub.connect_operator("olga")
  hub.hear_operator(operator, :watch, now)
  servers: List<Server> = [
    Server { game: ToyZone { name: "west" }, claim_line: "claim 0 0 20 20" },
    Server { game: ToyZone { name: "east" }, claim_line: "claim 20 0 40 20" },
    Server { game: ToyZone { name: "north" }, claim_line: "claim 0 20 40 40" },
  ]

  players = List.filled_by(player_count, number => Player { name: "player-{number}" })
  World { hub, now, operator, servers, players, referee: Referee(rules.margin) }
}

fn World.dial_in(edit self, index: Size) {
  edit server = @servers[index]
  if server.link is not none { return }
  server.game.avatars.clear()
  server.lease_end = none
  server.done_count = 0
  server.pinged_at = @now
  server.link = @hub.connect_zone(server.game.name, server.window_size, @now)
  if server.window_size is some(size) { @referee.note_window(server.game.name, size) }
  server.to_gateway.push_back(server.claim_line)
  @flush()  // The referee has to see its areas before any order that they lead to.
}

// The server runs its characters for as long as it may. The commands on its wire are lost.
fn World.cut_off(edit self, index: Size) {
  link = @servers[index].link.take() else return
  lost = copy @servers[index].game.name
  was_owned = @players.map(player => @referee.owner(player.name) == lost)
  @referee.note_lost(lost, @now)
  @hub.disconnect_zone(lost, link, @now)
  @flush()
  @servers[index].lease_end = @now + lease
  @servers[index].to_gateway = Deque()
  @check_loss(replace(edit @servers[index].to_server, Deque()), was_owned)
}

// Just the players whose characters the server owned are told, and only they lose commands.
fn World.check_loss(edit self, take unread: Deque<Text>, was_owned: [Bool]) {
  while unread.pop_front() is some(line) {
    if line.split(' ').list() is ["command", name, number, ..] {
      edit player = @players.first_where(player => player.name == name) else panic("no such player")
      command = line.trim_prefix("command {name} {number} ")
      expect player.in_transit.any(sent => sent == command)
      player.in_transit.retain(sent => sent != command)
      expect player.link is none or player.mail == "interrupted\n"
    }
  }

  for at, edit player in @players {
    is_told = was_owned[at] and player.link is not none
    expect replace(edit player.mail, "") == if is_told { "interrupted\n" } else { "" }
  }
}

// A fresh server signs in while the old one is connected, and may ask for another window.
fn World.restart(edit self, index: Size, window_size: WindowSize?) {
  edit server = @servers[index]
  link = server.link.take() else return
  name = copy server.game.name
  lease_end = (server.pinged_at else panic("it never signed in")) + lease
  to_gateway = replace(edit server.to_gateway, Deque())
  unread = replace(edit server.to_server, Deque())
  server.window_size = window_size
  @ghosts.push(Ghost { game: server.game, lease_end, link, to_gateway })
  @end_leases()

  was_owned = @players.map(player => @referee.owner(player.name) == name)
  was_let_go = @hub.mailroom.is_ended(link)
  earlier_news = replace(edit @news, "")
  @referee.note_replaced(name, @now)
  @dial_in(index)
  @check_loss(unread, was_owned)

  expect @hub.collect_mail(link, @now)
    == Mail { text: if was_let_go { "" } else { "bye replaced\n" }, is_last: true }
  expect @servers[index].to_server.filter(line => not line.starts_with("area ")).first()
    == "welcome {name}"
  expect @news.lines().filter(line => line.words().count() == 2) == ["replaced {name}"]
  @news = earlier_news + @news
}

// A replaced connection's lines come late, with some lies, and then it ends. None of that counts.
fn World.haunt(edit self) {
  index = @ghosts.find_where(ghost => ghost.link is not none) else return
  link = @ghosts[index].link.take() else panic("it has no link")
  server = copy @ghosts[index].game.name
  name = copy @players[0].name
  lies: List<Text> = ["ping", "done 1", "claim 50 0 60 9", "at {name} 39 39", "tell {name} a lie"]
  before = @status()
  for line in @ghosts[index].to_gateway.map(line => "{line}") + lies {
    message = protocol.parse_zone_message(line) else panic("a bad line: {line}")
    expect @hub.hear_zone(server, link, message, @now)
  }

  @hub.disconnect_zone(server, link, @now)
  expect @hub.take_tasks_to_wake().is_empty() and @status() == before
}

fn World.status(edit self) -> Text {
  @hub.hear_operator(@operator, :status, @now)
  _ = @hub.take_tasks_to_wake()
  @hub.collect_mail(@operator, @now).text
}

fn World.ping(edit self, index: Size) {
  if @servers[index].link is none { return }
  @hear_zone(copy @servers[index].game.name, "ping")
  if @servers[index].to_server.last() == "pong" { @servers[index].pinged_at = @now }
}

fn World.supervise(edit self, edit rng: random.Rng) {
  match rng.below(12) {
    0 => @restart(rng.below(3), WindowSize.of(rng.below(2) * (1 + rng.below(@players.size))))
    1 => @haunt()
    else => @ping(rng.below(3))
  }

  @check()
}

fn World.server_reads(edit self, index: Size) {
  edit server = @servers[index]
  line = server.to_server.pop_front() else return
  if line.starts_with("error ") { return }  // After a split, its first claim no longer fits.
  for reply in server.game.hear(line) { server.to_gateway.push_back(reply) }
  if line == "bye drained" { return @cut_off(index) }
  if line.starts_with("command ") { server.done_count += 1 }

  // It reports several commands at a time, and whenever it has caught up.
  if server.window_size is not none and server.to_server.size % 3 == 0 {
    server.to_gateway.push_back("done {server.done_count}")
  }

  for edit player in @players {
    match line.split(' ').list() {
      ["enter", name, _, _] if name == player.name => player.command_count = 0
      ["command", name, number, ..] if name == player.name => {
        expect player.in_transit.pop_front() == line.trim_prefix("command {name} {number} ")
        player.command_count += 1
        expect server.game.avatars.get(name)?.command_count == player.command_count
      }
      else => {}
    }
  }
}

fn World.gateway_reads(edit self, index: Size) {
  line = @servers[index].to_gateway.pop_front() else return
  @hear_zone(copy @servers[index].game.name, line)
}

// The server reads all that's on its wire, and the gateway reads its answers.
fn World.catch_up(edit self, index: Size) {
  for _ in 0..@servers[index].to_server.size { @server_reads(index) }
  for _ in 0..@servers[index].to_gateway.size { @gateway_reads(index) }
}

fn World.hear_zone(edit self, server: Str, line: Str) {
  message = protocol.parse_zone_message(line) else panic("a bad line: {line}")
  link = @servers.first_where(each => each.game.name == server)?.link else panic("it's offline")
  @referee.note_heard(server, line)
  expect @hub.hear_zone(server, link, message, @now)
  @flush()
  if line.split(' ').list() is ["tell", name, ..] {
    edit player = @players.first_where(player => player.name == name) else panic("no such player")
    is_told = @referee.owner(name) == server and player.link is not none
    event = line.trim_prefix("tell {name} ")
    expect replace(edit player.mail, "") == if is_told { "event {event}\n" } else { "" }
  }
}

// A server speaks for a character that it doesn't own, though it may have been offered it.
fn World.meddle(edit self, index: Size, name: Str) {
  @pass(0s)  // Otherwise any line could prompt a step that was due anyway.
  server = copy @servers[index].game.name
  if @servers[index].link is none or @referee.owner(name) == server { return }
  before = @locate(name)
  for line in ["at {name} 39 39", "tell {name} a lie", "left {name}"] { @hear_zone(server, line) }
  expect @locate(name) == before
}

fn World.locate(edit self, name: Str) -> Text {
  @flush()
  @hub.hear_operator(@operator, :locate(name), @now)
  @hub.collect_mail(@operator, @now).text
}

fn World.end_leases(edit self) {
  for edit server in @servers {
    if server.lease_end is some(end) and @now >= end { server.game.avatars.clear() }
  }

  for edit ghost in @ghosts {
    if @now >= ghost.lease_end { ghost.game.avatars.clear() }
  }
}

fn World.pass(edit self, time: Duration) {
  @now += time
  @end_leases()
  @flush()
  @referee.note_tick()
  @hub.tick(@now)
  @flush()
  for player in @players {
    if player.link is not none { @referee.check_turn(player.name, @now) }
  }

  @referee.check_waits(@now)
}

fn World.sign_in(edit self, index: Size) {
  name = copy @players[index].name
  if @locate(name) == "error no such character\n" { @referee.note_newcomer(name) }
  edit player = @players[index]
  old_link = replace(edit player.link, @hub.connect_player(player.name, @now))
  if old_link is some(link) {
    @hub.hear_player(player.name, link, "from a connection that was replaced", @now)
    @hub.disconnect_player(player.name, link, @now)
  }

  @flush()
  expect replace(edit @players[index].mail, "") == "welcome {name}\n"
}

fn World.hang_up(edit self, index: Size) {
  edit player = @players[index]
  if player.link.take() is some(link) { @hub.disconnect_player(player.name, link, @now) }
}

fn World.command(edit self, index: Size, command: Str) {
  edit player = @players[index]
  link = player.link else return
  player.in_transit.push_back(command)
  @referee.note_command(player.name)
  @hub.hear_player(player.name, link, command, @now)
}

// Puts the hub's mail on the wires.
fn World.flush(edit self) {
  for edit server in @servers {
    link = server.link else continue
    for line in @hub.collect_mail(link, @now).text.lines() {
      @referee.note_sent(server.game.name, line, @now)
      server.to_server.push_back(line)
    }
  }

  @referee.end_waits()
  for edit player in @players {
    link = player.link else continue
    if @hub.mailroom.backlog(link) == 0 { continue }
    mail = @hub.collect_mail(link, @now)
    expect not mail.is_last
    player.mail.add(mail.text)
  }

  @news.add(@hub.collect_mail(@operator, @now).text)
}

// Checks the rules that hold at every moment. A player gets no mail but what a step has expected.
fn World.check(edit self) {
  @flush()
  @referee.check_commands()
  @referee.check_drains()
  for player in @players { expect @runner_count(player.name) <= 1 and player.mail == "" }
}

fn World.runner_count(self, name: Str) -> Int {
  @servers.count(server => server.game.avatars.get(name)?.mode == :running)
    + @ghosts.count(ghost => ghost.game.avatars.get(name)?.mode == :running)
}

// The players act in two parties, so that a crowd crosses a border together. The wires grow to
// match.
fn World.take_step(edit self, step: Int, edit rng: random.Rng) {
  server = rng.below(3)
  party_size = @players.size / 2
  first = party_size * rng.below(2)
  line_count = 1 + rng.below(4 * party_size)
  player = first + rng.below(party_size)
  match rng.below(500) {
    0..=159 => for _ in 0..line_count { @server_reads(server) }
    160..=399 => for _ in 0..line_count { @gateway_reads(server) }
    400..=449 => {
      command = "go {rng.below(21) - 10} {rng.below(21) - 10} #{step}"
      for member in first..first + party_size { @command(member, command) }
    }
    450..=474 => @pass(Duration.from_ms(rng.below(100)))
    475..=477 => @pass(Duration.from_ms(rng.below(5000)))
    478 => @cut_off(server)
    479 => @hang_up(player)
    480..=483 => @sign_in(player)
    484..=486 => @servers[server].game.refuses_offers = rng.below(3) == 0
    487 => {
      axis = if rng.below(2) == 0 { "x" } else { "y" }
      @ask("split {rng.below(5)} {axis} {rng.below(40)} {@servers[server].game.name}")
    }
    488..=489 => @meddle(server, copy @players[player].name)
    else => @dial_in(server)
  }

  @check()
}

fn World.ask(edit self, line: Str) {
  request = protocol.parse_operator_request(line) else panic("a bad request: {line}")
  @hub.hear_operator(@operator, request, @now)
  reply = @hub.collect_mail(@operator, @now).text
  @news.add(reply)
  @flush()
  if reply.starts_with("ok") {
    @referee.note_accepted(line)
    @news.add("accepted {line}\n")
  }
}

// Servers refuse offers more often here, so that some of the handovers that follow fail.
fn World.reshape(edit self, edit rng: random.Rng) {
  @servers[rng.below(3)].game.refuses_offers = rng.below(4) == 0
  (area, other_area) = (rng.below(6), rng.below(6))
  server = copy @servers[rng.below(3)].game.name
  @ask(match rng.below(11) {
    0 | 1 => "move {area} {server}"
    2 => "split {area} y {rng.below(40)} {server}"
    3 | 4 => "drain {server} {@servers[rng.below(3)].game.name}"
    5 | 6 => "undrain {server}"
    else => "merge {area} {other_area}"
  })

  @check()
}

// Mends every fault, and waits until nothing more happens.
fn World.settle(edit self) {
  for _ in 0..10 {
    @pass(1s)
    @check()
    for index in 0..3 {
      @dial_in(index)
      @servers[index].game.refuses_offers = false
    }

    while @servers.any(server => server.to_server.size + server.to_gateway.size > 0) {
      for index in 0..3 {
        @server_reads(index)
        @gateway_reads(index)
        @check()
      }
    }
  }
}

fn World.sign_everyone_in(edit self) {
  for index in 0..@players.size { @sign_in(index) }
  @settle()
}

// What varies between runs. West starts with no window, so that characters pass between both kinds
// of server.
data Setup {
  player_count: Size,
  step_count: Size,
  east_window: WindowSize? = none,
  north_window: WindowSize? = none,
  starts_signed_in: Bool = true,
  is_reshaped: Bool = false,   // whether the operator does more than split
  has_restarts: Bool = false,  // whether servers are replaced
}

fn World.run_chaos(edit self, setup: Setup, seed: u64) {
  var rng = random.new(seed)
  for step in 0..setup.step_count {
    @take_step(step, edit rng)
    if setup.is_reshaped and rng.below(40) == 0 { @reshape(edit rng) }
    if setup.has_restarts and rng.below(10) == 0 { @supervise(edit rng) }
  }

  @settle()

  for player in copy @players {
    copies = if player.link is none { 0 } else { 1 }
    expect @runner_count(player.name) == copies
    expect @servers.count(server => server.game.avatars.has(player.name)) == copies
    expect player.in_transit.is_empty()
    expect if player.link is none {
      @locate(player.name) == "error no such character\n"
    } else {
      @referee.destination(player.name) is none
    }
  }
}

fn Setup.run(self, seed: u64) -> World {
  var world = World(@player_count)
  world.servers[1].window_size = @east_window
  world.servers[2].window_size = @north_window
  if @starts_signed_in { world.sign_everyone_in() }
  world.run_chaos(self, seed)
  world
}

// Returns all that the operator saw in 100 runs.
fn Setup.gather_news(self) -> Text { List.filled_by(100, seed => @run(u64(seed)).news).join("") }

const pair = Setup { player_count: 2, step_count: 4000, starts_signed_in: false }
const few = Setup { player_count: 4, step_count: 2000 }

// Each party is more than a server may hand over at a time.
const crowd = Setup { player_count: 140, step_count: 600 }
const crowd_with_windows = Setup { ..crowd, east_window: 100, north_window: 10 }

// A crowd's run is slow, so there are only this many.
type CrowdSeed = u64 where it < 32

type SmallWindow = Int where 1 <= it <= 8

test "a character runs on one server, and gets each command once and in order" (seed: u64) {
  _ = pair.run(seed)
}

test "a server that has just dialed in may be handed a character" {
  _ = pair.run(16579487413319983798)
}

test "those runs reach every way for a handover to end" {
  news = pair.gather_news()
  for word in ["moved", "refused", "timed_out", "server_lost", "turned_back", "leaving", "ok 3"] {
    expect news.count(word) >= 20
  }
}

test "the same rules hold for a crowd" (seed: CrowdSeed) { _ = crowd.run(seed) }

test "a crowd's runs reach the limit on handovers, and go on past it" {
  world = crowd.run(each(0, 2, 4))
  expect world.referee.most_handovers == 64 and world.news.count("moved") > 64
}

// Most of a crowd walks from the north to the east, which refuses it or doesn't answer, and the
// rest to the west. Their names, their pace and the servers' delays are drawn.
test "however many handovers keep failing, each character gets its turn" (seed: CrowdSeed) {
  var rng = random.new(seed), world = World(200)
  for edit player in world.players { player.name += "-{rng.below(1000)}" }
  world.sign_everyone_in()
  world.servers[1].game.refuses_offers = true
  goes_west = world.players.map(_ => rng.below(10) == 0)
  for index, is_west in goes_west {
    world.command(index, "go {if is_west { -10 } else { 10 }} -10")
  }

  answering: List<Size> = if rng.below(2) == 0 { [2, 0, 1] } else { [2, 0] }
  for _ in 0..12 {
    for _ in 0..rng.below(50) { world.command(rng.below(200), "go 0 0") }
    for index in answering + answering { world.catch_up(index) }
    world.pass(Duration.from_ms(500 + rng.below(2000)))
    world.check()
  }

  for index, is_west in goes_west {
    expect world.referee.owner(world.players[index].name) == if is_west { "west" } else { "north" }
  }
}

test "the same rules hold with windows" (seed: u64, east: SmallWindow, north: SmallWindow) {
  _ = Setup { ..few, player_count: 6, east_window: east, north_window: north }.run(seed)
}

test "the same rules hold for a crowd that waits for windows" (seed: CrowdSeed) {
  _ = crowd_with_windows.run(seed)
}

test "the same rules hold while the map is reshaped" (
  seed: u64,
  east: SmallWindow,
  north: SmallWindow,
) {
  _ = Setup { ..few, east_window: east, north_window: north, is_reshaped: true }.run(seed)
}

test "those runs reach every request, and every way for a handover to fail" {
  news = Setup { ..few, east_window: 2, north_window: 8, is_reshaped: true }.gather_news()
  for request in ["move", "merge", "drain", "undrain"] {
    expect news.count("accepted {request}") >= 20
  }

  for word in ["drained", "error draining", "turned_back", "timed_out", "refused", "server_lost"] {
    expect news.count(word) >= 20
  }
}

test "the same rules hold for a crowd while the map is reshaped" (seed: CrowdSeed) {
  _ = Setup { ..crowd_with_windows, is_reshaped: true }.run(seed)
}

test "the same rules hold while servers are replaced" (seed: u64, is_reshaped: Bool) {
  _ = Setup { ..few, has_restarts: true, is_reshaped }.run(seed)
}

test "those runs replace servers during handovers, and some characters enter again at once" {
  news = Setup { ..few, has_restarts: true, is_reshaped: true }.gather_news()
  for word in ["stayed", "entered"] {
    expect ["west", "east", "north"].sum(server => news.count("replaced {server}\n{word} ")) >= 20
  }
}

test "the same rules hold for a crowd while servers are replaced" (seed: CrowdSeed) {
  _ = Setup { ..crowd, has_restarts: true }.run(seed)
}
