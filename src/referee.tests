// Judges the gateway by the lines that pass between it and the zone servers, at the moment when it
// sends or reads them. It's written from docs/ and NOTES.md, and shares no code with the gateway.

const max_hold = 500ms
const lease_wait = 4s
const retry_delay = 2s
const max_handovers = 64

data Spot { x: Int, y: Int }

data Plot { server: Text, low: Spot, high: Spot }

type Stage =
  | waiting(not_before: MonotonicTime?)
  | running
  | freezing(id: Text, since: MonotonicTime)
  | frozen(offer: Text, since: MonotonicTime)  // The offer is its id, position and state.
  | leaving

// What has been said about one character.
data Track {
  owner: Text? = none,
  expected_by: Text? = none,
  stage: Stage = :waiting(none),
  spot: Spot? = none,
  retry_at: MonotonicTime? = none,
  sent_count: Int = 0,
  held_count: Int = 0,
  passed_by: Set<Text> = Set(),  // those who have had a turn while it has waited for one
  // those who have begun a handover while the limit has kept it waiting, or none if it isn't
  // waiting
  overtaken_by: Set<Text>? = none,
}

// A server's window, and its commands.
data Ledger { size: Int, sent: Int = 0, done: Int = 0 }

pub type Referee {
  margin: Int,
  plots: Map<Text, Plot> = Map(),  // the connected servers' areas, by their ids
  tracks: Map<Text, Track> = Map(),
  ledgers: Map<Text, Ledger> = Map(),
  pinged_at: Map<Text, MonotonicTime> = Map(),  // A sign-in counts as a ping.
  draining: Set<Text> = Set(),
  let_go: Set<Text> = Set(),  // those that have been sent `bye drained`, and are still connected
  handover_ids: Set<Text> = Set(),
  handover_counts: Map<Text, Int> = Map(),  // by the server that has the character
  // those that have had all that they may since the latest tick began
  full_servers: Set<Text> = Set(),
  pub most_handovers: Int = 0,  // that one server has had at a time
}

pub fn Referee.new(margin: Int) -> Referee { Referee { margin } }

fn number(word: Str) -> Int { word.to_int() else panic("{word} isn't a number") }

fn spot(x: Str, y: Str) -> Spot { Spot { x: number(x), y: number(y) } }

fn Plot.is_within(self, margin: Int, spot: Spot) -> Bool {
  @low.x - margin <= spot.x <= @high.x + margin and @low.y - margin <= spot.y <= @high.y + margin
}

fn Plot.has(self, spot: Spot) -> Bool { @low.x <= spot.x < @high.x and @low.y <= spot.y < @high.y }

fn Plot.steps_from(self, spot: Spot) -> Int {
  (spot.x.clamp(@low.x, @high.x - 1) - spot.x).abs()
    + (spot.y.clamp(@low.y, @high.y - 1) - spot.y).abs()
}

fn Referee.nearest_server(self, spot: Spot) -> Text? {
  ids = @plots.keys()
  @plots[try ids.min_by(id => (@plots[id].steps_from(spot), number(id)))].server
}

pub fn Referee.owner(self, name: Str) -> Text? { @tracks.get(name)?.owner }

fn Referee.has_plot(self, server: Str) -> Bool { @plots.any((_, plot) => plot.server == server) }

// Returns the server that the character belongs with, if it's past its owner's margin.
pub fn Referee.destination(self, name: Str) -> Text? {
  track = @tracks[name]
  spot = try track.spot
  if track.owner is some(owner) and not @has_plot(owner) { return @nearest_server(spot) }
  if @plots.any((_, plot) => track.owner == plot.server and plot.is_within(@margin, spot)) {
    return none
  }

  @plots.values().first_where(plot => plot.has(spot))?.server
}

// A player signs in whose character the gateway doesn't know.
pub fn Referee.note_newcomer(edit self, name: Str) {
  if @tracks.get(name) is some(track) { expect track.owner is none and track.held_count == 0 }
  @tracks[name] = Track {}
}

pub fn Referee.note_command(edit self, name: Str) { @tracks[name].held_count += 1 }

// Call this once the servers have been sent what comes of the request.
pub fn Referee.note_accepted(edit self, request: Str) {
  match request.split(' ').list() {
    ["drain", server, _] => @draining.add(server)
    ["undrain", server] => expect @draining.swap_remove(server) and not @let_go.has(server)
    else => {}
  }
}

// Whether the server owns a character, or has a part in a handover.
fn Referee.is_needed(self, server: Str) -> Bool {
  @tracks.any((_, track) => {
    track.owner == server
      or (track.expected_by == server and track.stage is :freezing(_, _) | :frozen(_, _))
  })
}

// A draining server holds no ground, and none that has been let go is needed.
pub fn Referee.check_drains(self) {
  for server in @draining { expect not @has_plot(server) }
  for server in @let_go { expect not @is_needed(server) }
}

pub fn Referee.note_window(edit self, server: Str, size: Int) { @ledgers[server] = Ledger { size } }

fn Referee.is_window_full(self, server: Str) -> Bool {
  @ledgers.get(server) is some(ledger) and ledger.sent - ledger.done >= ledger.size
}

// A command needs room in the window, and nobody has two turns while another waits for one.
fn Referee.note_turn(edit self, server: Str, name: Str) {
  expect not @is_window_full(server)
  @ledgers[server].sent += 1
  for other, edit track in @tracks {
    if other == name {
      track.passed_by.clear()
    } else if track.held_count > 0 and track.stage is :running and track.owner == server {
      expect track.passed_by.add(name)
    }
  }
}

// Nobody begins two handovers while another on the same server is kept waiting for one.
fn Referee.note_handover(edit self, server: Str, name: Str) {
  @tracks[name].overtaken_by = none
  for _, edit track in @tracks {
    if track.owner == server and edit track.overtaken_by is some(names) { expect names.add(name) }
  }
}

fn Referee.is_due_a_handover(self, name: Str) -> Bool {
  @tracks[name].stage is :running and @destination(name) is not none
}

// A character is no longer kept waiting once it has stepped back, say, or the map has changed.
pub fn Referee.end_waits(edit self) {
  for name in @tracks.filter_map((name, track) => track.overtaken_by.map(_ => name)) {
    if not @is_due_a_handover(name) { @tracks[name].overtaken_by = none }
  }
}

pub fn Referee.note_sent(edit self, server: Str, line: Str, now: MonotonicTime) {
  match line.split(' ').list() {
    ["area", id, x0, y0, x1, y1] => @plots[id] = Plot {
      server,
      low: spot(x0, y0),
      high: spot(x1, y1),
    }
    ["welcome", _] | ["pong"] => @pinged_at[server] = now
    ["vacate", id] => if @plots.get(id)?.server == server { @plots.swap_remove(id) }
    ["bye", "drained"] => expect @draining.has(server) and @let_go.add(server)
    ["expect", name, _, _] => @tracks[name].expected_by = server
    ["forget", name] => if @tracks[name].expected_by == server { @tracks[name].expected_by = none }
    ["enter", name, x, y, ..] => {
      expect @nearest_server(spot(x, y)) == server
      edit track = @tracks[name]
      expect track.stage is :waiting(not_before) and now >= (not_before else now)
      expect (track.spot else spot(x, y)) == spot(x, y)
      (track.owner, track.stage, track.spot) = (server, :running, spot(x, y))
    }
    ["command", name, count, ..] => {
      if @ledgers.has(server) { @note_turn(server, name) }
      edit track = @tracks[name]
      track.sent_count += 1
      track.held_count -= 1
      expect track.owner == server and track.stage is :running and number(count) == track.sent_count
    }
    ["freeze", name, id] => {
      expect @handover_ids.add(id) and @destination(name) is not none
      @tracks[name].stage = :freezing(id, now)
      @tracks[name].passed_by.clear()
      @note_handover(server, name)
      @handover_counts.increment(server)
      @most_handovers = max(@most_handovers, @handover_counts[server])
      expect @most_handovers <= max_handovers
      if @handover_counts[server] == max_handovers { @full_servers.add(server) }
    }
    ["offer", name, ..] => {
      expect @tracks[name].stage is :frozen(offer, _) and line == "offer {name} {offer}"
    }
    ["own", name] => {
      expect @destination(name) == server
      edit track = @tracks[name]
      (track.owner, track.stage, track.expected_by) = (server, :running, none)
    }
    ["resume", name] => {
      @tracks[name].stage = :running
      @tracks[name].retry_at = now + retry_delay
      @handover_counts[server] -= 1
    }
    ["drop", _] => @handover_counts[server] -= 1
    ["leave", name] => {
      expect @tracks[name].held_count == 0
      @tracks[name].stage = :leaving
    }
    else => {}
  }
}

// Call this before the gateway hears the line.
pub fn Referee.note_heard(edit self, server: Str, line: Str) {
  if line.strip_prefix("done ") is some(count) { @ledgers[server].done = number(count) }
  [_, name, ..] = line.split(' ').list() else return
  if @owner(name) != server { return }
  edit track = @tracks[name]
  match line.split(' ').list() {
    ["at", _, x, y] => track.spot = spot(x, y)
    ["frozen", _, id, ..] => if copy track.stage is :freezing(asked, since) and asked == id {
      track.stage = :frozen(line.trim_prefix("frozen {name} "), since)
    }
    ["left", _] => (track.owner, track.stage) = (none, :waiting(none))
    else => {}
  }
}

pub fn Referee.note_lost(edit self, server: Str, now: MonotonicTime) {
  @plots.retain((_, plot) => plot.server != server)
  @note_parting(server, now + lease_wait, now)
}

// Its areas are served throughout.
pub fn Referee.note_replaced(edit self, server: Str, now: MonotonicTime) {
  @ledgers.swap_remove(server)
  @note_parting(server, @pinged_at[server] + lease_wait, now)
}

fn Referee.note_parting(edit self, server: Str, lease_end: MonotonicTime, now: MonotonicTime) {
  @draining.swap_remove(server)
  @let_go.swap_remove(server)
  @handover_counts[server] = 0
  for _, edit track in @tracks {
    if track.expected_by == server { track.expected_by = none }
    if track.owner != server { continue }
    not_before = if track.stage is :frozen(_, _) { now } else { lease_end }
    (track.owner, track.stage) = (none, :waiting(not_before))
    track.passed_by.clear()
  }
}

pub fn Referee.note_tick(edit self) {
  @full_servers = Set.of(@handover_counts.filter_map((server, count) => {
    if count == max_handovers { server } else { none }
  }))
}

// It has no owner, though any lease on it has run out and some area's server is connected.
fn Referee.is_stranded(self, track: Track, now: MonotonicTime) -> Bool {
  track.stage is :waiting(not_before) and now >= (not_before else now) and not @plots.is_empty()
}

// Call this after a tick. A player is left with no owner, or past the margin, only for a reason.
pub fn Referee.check_turn(edit self, name: Str, now: MonotonicTime) {
  track = @tracks[name]
  expect not @is_stranded(track, now)
  if not @is_due_a_handover(name) or now < (track.retry_at else now) { return }
  expect @full_servers.any(server => track.owner == server)
  if track.overtaken_by is none { @tracks[name].overtaken_by = Set() }
}

// No command is held while a server is running its character, unless that server's window is full.
pub fn Referee.check_commands(self) {
  for _, track in @tracks {
    if track.stage is :running and track.held_count != 0 {
      expect track.owner is some(server) and @is_window_full(server)
    }
  }
}

// Call this after a tick. No handover outlasts its time, no command waits needlessly for an
// owner, and no draining server is kept needlessly.
pub fn Referee.check_waits(self, now: MonotonicTime) {
  for server in @draining { expect @let_go.has(server) or @is_needed(server) }
  for _, track in @tracks {
    match track.stage {
      :freezing(_, since) | :frozen(_, since) => expect now - since < max_hold
      :waiting(_) => expect track.held_count == 0 or not @is_stranded(track, now)
      :running | :leaving => {}
    }
  }
}
