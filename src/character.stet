// Who owns one character, and who gets its commands. Each step returns the orders to send, so that
// the rules here need no network and no clock.
part character_specs

import ./atlas { Atlas }
import ./command_queue { Batch, CommandQueue }
import ./geometry { Distance, Point }
import ./handover_turns { HandoverTurn }
import ./mailroom { Link }
import ./motion { Motion }

// A server may run its characters for 3 s after a ping that was answered, even if it's cut off and
// doesn't know it. The extra second allows for a slow clock, and for it to save them.
pub const lease_wait = 4s

const retry_delay = 2s  // after a handover, or a search for an owner, that failed

// A warning outlasts its prediction, so that a player who dithers doesn't cause a stream of them.
const warning_life = 2s

pub data Rules { margin: Distance, max_hold: Duration }

// No two handovers have the same id, so a late answer can't be taken for a later one's.
pub data Handover { id: Int, from: Text, to: Text, deadline: MonotonicTime }

// A handover has two rounds. The owner freezes the character and sends its state, and then the next
// server is offered that state. Neither runs the character until the gateway has chosen between
// them, so it can call the handover off at any point without hearing from either.
pub type Phase =
  | unowned(not_before: MonotonicTime, state: Text?)
  | running(owner: Text)
  | freezing(Handover)
  | offered(Handover, state: Text)
  | leaving(owner: Text, since: MonotonicTime)  // The owner hasn't yet answered `leave`.
  | gone

// What a server says about a character.
pub type Report =
  | position(Point)
  | frozen(id: Int, position: Point, state: Text)
  | ready(id: Int)
  | refused(id: Int)
  | left

// Why a handover was called off.
pub type Setback = refused | timed_out | server_lost | turned_back

pub type Action =
  | enter(Point, state: Text?)
  | leave
  | warn(Point)
  | freeze(id: Int)
  | offer(id: Int, position: Point, state: Text)
  | own(from: Text)
  | drop
  | resume(instead_of: Text, Setback)
  | forget

pub data Order { server: Text, action: Action }

pub data Delivery { server: Text, batch: Batch }

// `handover_id` is for a handover that starts now, and is none if the character has to wait its
// turn.
pub data Surroundings { atlas: Frozen<Atlas>, rules: Rules, now: MonotonicTime, handover_id: Int? }

// A server that has been told to expect the character.
data Warning { server: Text, until: MonotonicTime }

pub type Character {
  pub player: Link? = none,
  pub readonly phase: Phase,
  pub readonly position: Point,
  // It's frozen so that a step takes no longer when many commands are held.
  pub readonly commands: Frozen<CommandQueue> = Frozen.of(CommandQueue()),
  pub readonly awaits_handover_turn: Bool = false,  // It's due one, and plays on meanwhile.
  motion: Motion = Motion(),
  warning: Warning? = none,
  retry_at: MonotonicTime? = none,
}
  claim if @phase is :freezing(handover) | :offered(handover, _) { handover.from != handover.to }
  claim if @warning is some(warning) { @phase is :running(owner) and owner != warning.server }
  claim if @awaits_handover_turn { @phase is :running(_) and @retry_at is none }
  claim every method except [hold, deliver] { @commands == old @commands }

pub fn Character.new(position: Point, not_before: MonotonicTime) -> Character {
  Character { position, phase: :unowned(not_before, none) }
}

pub fn Character.owner(self) -> Text? {
  claim result
    == if @phase is :offered(handover, _) { handover.from } else { possible_runner(@phase) }

  match @phase {
    :running(owner) | :leaving(owner, _) => owner
    :freezing(handover) | :offered(handover, _) => handover.from
    :unowned(_, _) | :gone => none
  }
}

// Returns none unless the character is being handed over, or is waiting to be.
pub fn Character.handover_turn(self) -> HandoverTurn? {
  match @phase {
    :running(owner) if @awaits_handover_turn => HandoverTurn { server: owner, stage: :waiting }
    :freezing(handover) | :offered(handover, _) => HandoverTurn {
      server: handover.from,
      stage: :under_way,
    }
    else => none
  }
}

pub fn Character.handover(self) -> Handover? {
  if @phase is :freezing(handover) | :offered(handover, _) { handover } else { none }
}

// A server that has only been warned has nothing of the character's, and isn't being waited for.
pub fn Character.depends_on(self, server: Str) -> Bool {
  @owner() == server or @handover()?.to == server
}

pub fn Character.involves(self, server: Str) -> Bool {
  @depends_on(server) or @warning?.server == server
}

pub fn Character.hold(edit self, take command: Text) {
  claim @commands.held == old @commands.held + [command]
  claim @commands.sent_count == old @commands.sent_count and @phase == old @phase

  @commands.edit_value(queue => queue.hold(command))
}

// Gives up the held commands, as many as the limit allows, if there's a server that's running the
// character.
pub fn Character.deliver(edit self, limit: Size) -> Delivery? {
  claim @phase == old @phase
  claim (result is not none) == (@phase is :running(_) and not (old @commands.held).is_empty())
  claim if result is none { @commands == old @commands }

  // Only the owner gets commands. It gets them in order, and none is kept to be sent again.
  claim if result is some(Delivery { server, batch }) {
    @phase == :running(server)
      and batch.commands.size == min(limit, old @commands.held.size)
      and batch.commands == (old @commands.held)[..batch.commands.size]
      and batch.first_number == old @commands.sent_count + 1
      and @commands.held == (old @commands.held)[batch.commands.size..]
      and @commands.sent_count == old @commands.sent_count + batch.commands.size
  }

  :running(owner) = @phase else return none
  if @commands.held.is_empty() { return none }
  Delivery { server: owner, batch: @commands.edit_value(queue => queue.release(limit)) }
}

// A report that's late, or from a server that has no say, is ignored.
pub fn Character.hear(edit self, server: Str, report: Report, around: Surroundings) -> List<Order> {
  claim orders_match(old @phase, @phase, result) and tells_both_sides(old @phase, @phase, result)
  claim keeps_runner(old @phase, @phase) or confirms_stop(old @phase, server, report)
  claim respects_lease(old @phase, @phase, around.now)
  claim waits_briefly(old self, self, around.now) and involves_no_more(old self, self, result)

  // Only its owner speaks for it. All that another server can do is to answer an offer.
  claim if (old self).owner() != server {
    @position == old @position
      and @motion == old @motion
      and (answers_offer(old @phase, server, report) or (self == old self and result.is_empty()))
  }

  // It's where its owner last said, and once it's frozen it stays there.
  claim @position == reported_position(old self, server, report)

  // The offer carries the position and state that the owner froze, and follows them at once.
  claim if old @phase is :freezing(handover) {
    if report is :frozen(id, position, state) and id == handover.id and server == handover.from {
      if is_due(handover, position, around) {
        result == [Order { server: handover.to, action: :offer(id, position, state) }]
      } else {
        @phase == :running(server)
      }
    } else {
      @phase == old @phase
    }
  }

  // An answer to the offer settles the handover.
  claim if old @phase is :offered(handover, _) {
    @phase
      == if not answers_offer(old @phase, server, report) {
        old @phase
      } else if report is :ready(_) and is_due(handover, @position, around) {
        :running(handover.to)
      } else {
        :running(handover.from)
      }
  }

  claim if old @phase is :leaving(owner, _) and owner == server and report is :left {
    @phase == :unowned(around.now, none)
  }

  // A handover's deadline is never put off, and it never leaves the character without an owner.
  claim @handover() is none or @handover() == (old self).handover()
  claim if old @phase is not :leaving(_, _) and (old self).owner() is some(from) {
    @owner() == from
      // The owner changes only when the next server accepts, and never within the margin.
      or ((old self).handover() is some(handover)
        and server == handover.to
        and report == :ready(handover.id)
        and @owner() == server
        and is_due(handover, @position, around)
        and not around.atlas.is_within_margin(from, @position, around.rules.margin))
  }

  match report {
    :position(point) => if @owner() == server and @phase is not :offered(_, _) {
      @position = point
      @motion.record(point, around.now)
    }
    :frozen(id, position, state) => if copy @phase is :freezing(handover) {
      if handover.id == id and handover.from == server {
        @position = position
        return @offer(handover, state, around)
      }
    }
    :ready(id) => if @offer_to(server, id) is some(handover) { return @complete(handover, around) }
    :refused(id) => if @offer_to(server, id) is some(handover) {
      return @call_off(handover, :refused, around.now)
    }
    :left => if @phase is :leaving(owner, _) and owner == server {
      @phase = :unowned(around.now, none)
    }
  }

  []
}

// Call this when a server's connection has ended or been replaced. Its lease was last renewed no
// later than `renewed_at`.
pub fn Character.lose(
  edit self,
  server: Str,
  renewed_at: MonotonicTime,
  now: MonotonicTime,
) -> List<Order> {
  require renewed_at <= now

  claim @position == old @position and respects_lease(old @phase, @phase, now)
  claim tells_both_sides(old @phase, @phase, result) and not @involves(server)
  claim waits_briefly(old self, self, now) and involves_no_more(old self, self, result)
  claim @handover() is none or @handover() == (old self).handover()
  claim if (old self).owner() == server {
    @phase is :unowned(_, _) and every order in result { not starts_it(order) }
  } else {
    @owner() == (old self).owner()
      and keeps_runner(old @phase, @phase)
      and orders_match(old @phase, @phase, result)
  }

  // If the server may be running the character, nobody else does until its lease has run out.
  claim if possible_runner(old @phase) == server {
    @phase is :unowned(not_before, _) and not_before >= renewed_at + 4s
  }

  // Its state is passed on only if the server had frozen it, and so can't have changed it since.
  claim if (old self).owner() == server {
    @phase
      == if old @phase is :offered(_, state) {
        :unowned(now, state)
      } else {
        :unowned(renewed_at + 4s, none)
      }
  }

  claim if old @phase is :unowned(_, _) { @phase == old @phase }

  // It then waits for nothing but the lease.
  claim if (old self).owner() == server { @is_due_an_owner(max(now, renewed_at + 4s)) }

  if @warning?.server == server { @warning = none }
  handover = @handover()
  if handover is some(doomed) and doomed.to == server {
    return @call_off(doomed, :server_lost, now)
  }

  if @owner() != server { return [] }
  withdrawals = @unwarn()
  @retry_at = none
  @awaits_handover_turn = false

  // An owner that has frozen the character can't still be running it, and its state is up to date.
  @phase = match @phase {
    :offered(_, state) => :unowned(now, state)
    else => :unowned(renewed_at + lease_wait, none)
  }

  if handover is some(doomed) {
    [Order { server: doomed.to, action: :forget }]
  } else {
    withdrawals
  }
}

// Whether `advance` may have something to do, though nothing new has been heard.
pub fn Character.has_step_due(self, now: MonotonicTime) -> Bool {
  claim if @handover() is some(handover) and now >= handover.deadline { result }
  claim if is_left_standing(self) { result }
  claim if @is_due_an_owner(now) { result }

  // A handover that failed is tried again.
  claim if @phase is :running(_) and @retry_at is some(time) and now >= time { result }

  // A character that's simply being played, or is waiting for a turn, costs a tick nothing.
  claim if @phase is :running(_) and @retry_at is none and @warning is none {
    not result or is_left_standing(self)
  }

  match @phase {
    :unowned(not_before, _) => now >= max(not_before, @retry_at else not_before)
    :running(_) =>
      not @is_wanted() or ((@retry_at else @warning?.until) is some(time) and now >= time)
    :freezing(handover) | :offered(handover, _) => now >= handover.deadline
    :leaving(_, _) | :gone => false
  }
}

// Takes the step that's due, if any. Call it after each change to the character or the map, and
// when `has_step_due` says to.
pub fn Character.advance(edit self, around: Surroundings) -> List<Order> {
  claim orders_match(old @phase, @phase, result) and tells_both_sides(old @phase, @phase, result)
  claim @position == old @position and waits_briefly(old self, self, around.now)
  claim keeps_runner(old @phase, @phase) and respects_lease(old @phase, @phase, around.now)
  claim if (old self).owner() is some(owner) { @owner() == owner }

  claim result.count(order => order.action is :freeze(_)) <= 1

  // A server that wasn't involved already is turned to only if it's connected.
  claim every server: Text {
    if @involves(server) or result.any(order => order.server == server) {
      (old self).involves(server) or around.atlas.online.has(server)
    }
  }

  // It comes to depend only on a connected server that holds an area.
  claim every server: Text {
    if @depends_on(server) {
      (old self).depends_on(server)
        or (around.atlas.online.has(server) and around.atlas.has_ground(server))
    }
  }

  // Once it may have an owner, it enters where it was, as soon as any area's server is connected.
  claim if old @phase is :unowned(not_before, state) and around.now >= not_before {
    if @player is none and @commands.held.is_empty() and state is none {
      @phase is :gone
    } else if around.atlas.first_owner(@position) is some(server) {
      result == [Order { server, action: :enter(@position, state) }]
    } else {
      @phase == old @phase
    }
  }

  // It's never forgotten while it has a player or a command.
  claim if @phase is :gone and old @phase is not :gone {
    @player is none and @commands.held.is_empty()
  }

  // It's put away once its player has gone and their last command is delivered, and never sooner.
  claim if is_left_standing(old self) {
    @phase is :leaving(owner, since)
      and since == around.now
      and result.last() == Order { server: owner, action: :leave }
  } else {
    every order in result { order.action is not :leave }
  }

  // A handover never begins within the margin, and does begin past it unless it has to wait.
  claim if @awaits_handover_turn { around.handover_id is none and @phase == old @phase }
  claim if @handover() is not none and (old self).handover() is none { old @phase is :running(_) }
  claim if old @phase is :running(owner) {
    if @handover() is some(handover) {
      not around.atlas.is_within_margin(owner, @position, around.rules.margin)
        and around.handover_id == handover.id
        and handover.deadline == around.now + around.rules.max_hold
    } else {
      around.atlas.next_owner(owner, @position, around.rules.margin) is none
        or is_left_standing(old self)
        or @awaits_handover_turn
        or (@retry_at is some(time) and around.now < time)
    }
  }

  // Once a handover's time is up, the old owner is running the character again.
  claim if (old self).handover() is some(handover) {
    @phase == if around.now < handover.deadline { old @phase } else { :running(handover.from) }
  }

  @awaits_handover_turn = false
  match copy @phase {
    :unowned(not_before, state) => if around.now >= not_before {
      @find_owner(state, around)
    } else {
      []
    }
    :running(owner) => if @is_wanted() { @follow(owner, around) } else { @leave(owner, around.now) }
    :freezing(handover) | :offered(handover, _) => if around.now >= handover.deadline {
      @call_off(handover, :timed_out, around.now)
    } else {
      []
    }
    :leaving(_, _) | :gone => []
  }
}

// A character stays after its player has disconnected, until their last commands are delivered.
fn Character.is_wanted(self) -> Bool { @player is not none or not @commands.held.is_empty() }

fn Character.find_owner(edit self, state: Text?, around: Surroundings) -> List<Order> {
  proved require @phase is :unowned(_, _)

  if not @is_wanted() and state is none {
    @phase = :gone
    return []
  }

  server = around.atlas.first_owner(@position) else {
    @retry_at = around.now + retry_delay
    return []
  }

  @retry_at = none
  @phase = :running(server)
  [Order { server, action: :enter(@position, state) }]
}

fn Character.leave(edit self, owner: Str, now: MonotonicTime) -> List<Order> {
  proved require not @awaits_handover_turn

  withdrawals = @unwarn()
  @phase = :leaving(owner, now)
  withdrawals + [Order { server: owner, action: :leave }]
}

// Starts a handover if the character has gone far enough, or warns the next server if it soon will.
fn Character.follow(edit self, owner: Str, around: Surroundings) -> List<Order> {
  proved require @phase == :running(owner) and not @awaits_handover_turn

  if @retry_at is some(time) and around.now < time { return [] }
  @retry_at = none
  to = @next_owner(owner, around) else return @look_ahead(owner, around)
  id = around.handover_id else {
    @awaits_handover_turn = true
    return @warn(to, around.now)
  }

  // The warning now belongs to the handover, which withdraws it if it's called off.
  warnings = @warn(to, around.now)
  @warning = none
  @phase = :freezing(Handover { id, from: owner, to, deadline: around.now + around.rules.max_hold })
  warnings + [Order { server: owner, action: :freeze(id) }]
}

fn Character.look_ahead(edit self, owner: Str, around: Surroundings) -> List<Order> {
  proved require @phase == :running(owner)

  if @motion.forecast(around.now) is some(point) {
    next = around.atlas.next_owner(owner, point, around.rules.margin)
    if next is some(server) { return @warn(server, around.now) }
  }

  if @warning is some(warning) and around.now >= warning.until { @unwarn() } else { [] }
}

fn Character.warn(edit self, server: Str, now: MonotonicTime) -> List<Order> {
  proved require @phase is :running(owner) and owner != server

  is_news = @warning?.server != server
  orders = if is_news { @unwarn() + [Order { server, action: :warn(@position) }] } else { [] }
  @warning = Warning { server, until: now + warning_life }
  orders
}

fn Character.unwarn(edit self) -> List<Order> {
  warning = @warning.take() else return []
  [Order { server: warning.server, action: :forget }]
}

fn Character.next_owner(self, owner: Str, around: Surroundings) -> Text? {
  around.atlas.next_owner(owner, @position, around.rules.margin)
}

// The character may have stepped back before it was frozen, and the map may change at any time.
fn Character.is_still_due(self, handover: Handover, around: Surroundings) -> Bool {
  @next_owner(handover.from, around) == handover.to
}

fn Character.offer(edit self, handover: Handover, state: Str, around: Surroundings) -> List<Order> {
  proved require @handover() == handover

  if not @is_still_due(handover, around) { return @call_off(handover, :turned_back, around.now) }
  @phase = :offered(handover, state)
  [Order { server: handover.to, action: :offer(handover.id, @position, state) }]
}

// Returns the handover, if it's waiting for this server's answer to this offer.
fn Character.offer_to(self, server: Str, id: Int) -> Handover? {
  :offered(handover, _) = @phase else return none
  if handover.id == id and handover.to == server { handover } else { none }
}

fn Character.complete(edit self, handover: Handover, around: Surroundings) -> List<Order> {
  proved require @handover() == handover

  if not @is_still_due(handover, around) { return @call_off(handover, :turned_back, around.now) }
  @phase = :running(handover.to)
  [
    Order { server: handover.from, action: :drop },
    Order { server: handover.to, action: :own(handover.from) },
  ]
}

fn Character.call_off(
  edit self,
  handover: Handover,
  why: Setback,
  now: MonotonicTime,
) -> List<Order> {
  proved require @handover() == handover

  @phase = :running(handover.from)
  @retry_at = now + retry_delay
  [
    Order { server: handover.to, action: :forget },
    Order { server: handover.from, action: :resume(handover.to, why) },
  ]
}
