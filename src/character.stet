// Who owns one character, and who gets its commands. Each step returns the orders to send, so that
// the rules here need no network and no clock.
import ./atlas { Atlas }
import ./command_queue { Batch, CommandQueue }
import ./geometry { Point }
import ./mailroom { Link }

// A server may run its characters for 3 s after a ping that was answered, even if it's cut off and
// doesn't know it. The extra second allows for a slow clock, and for it to save them.
pub const lease_wait = 4s

pub type Phase =
  | unowned(not_before: MonotonicTime)
  | running(owner: Text)
  | leaving(owner: Text)  // The owner has been told to put it away, and hasn't yet said it has.
  | gone

// What a server says about a character.
pub type Report = position(Point) | left

pub type Action = enter(Point) | leave

pub data Order { server: Text, action: Action }

pub data Delivery { server: Text, batch: Batch }

pub data Surroundings { atlas: read Atlas, now: MonotonicTime }

pub type Character {
  pub player: Link? = none,
  pub readonly phase: Phase,
  pub readonly position: Point,
  pub readonly commands: CommandQueue = CommandQueue(),
}

pub fn Character.new(position: Point, not_before: MonotonicTime) -> Character {
  Character { position, phase: :unowned(not_before) }
}

pub fn Character.owner(self) -> Text? {
  match @phase {
    :running(owner) | :leaving(owner) => owner
    :unowned(_) | :gone => none
  }
}

pub fn Character.hold(edit self, take command: Text) { @commands.hold(command) }

// Gives up the held commands, if there's a server that's running the character.
pub fn Character.deliver(edit self) -> Delivery? {
  :running(owner) = @phase else return none
  if @commands.held.is_empty() { return none }
  Delivery { server: owner, batch: @commands.release() }
}

// A report that's late, or from a server that has no say, is ignored.
pub fn Character.hear(edit self, server: Str, report: Report, now: MonotonicTime) -> List<Order> {
  match (report, @phase) {
    (:position(point), :running(owner) | :leaving(owner)) if server == owner => @position = point
    (:left, :leaving(owner)) if server == owner => @phase = :unowned(now)
    else => {}
  }

  []
}

// Call this when a server's connection has ended.
pub fn Character.lose(edit self, server: Str, now: MonotonicTime) -> List<Order> {
  if @owner() == server { @phase = :unowned(now + lease_wait) }
  []
}

// Whether `advance` has something to do just because time has passed.
pub fn Character.needs_attention(self, now: MonotonicTime) -> Bool {
  @phase is :unowned(not_before) and now >= not_before
}

// Takes the step that's due, if any. Call it after each change, and when `needs_attention` says to.
pub fn Character.advance(edit self, around: Surroundings) -> List<Order> {
  match copy @phase {
    :unowned(not_before) => if around.now >= not_before { @find_owner(around.atlas) } else { [] }
    :running(owner) => {
      if @is_wanted() { return [] }
      @phase = :leaving(owner)
      [Order { server: owner, action: :leave }]
    }
    :leaving(_) | :gone => []
  }
}

// A character stays after its player has disconnected, until their last commands are delivered.
fn Character.is_wanted(self) -> Bool { @player is not none or not @commands.held.is_empty() }

fn Character.find_owner(edit self, atlas: Atlas) -> List<Order> {
  if not @is_wanted() {
    @phase = :gone
    return []
  }

  server = atlas.server_at(@position) else return []
  @phase = :running(server)
  [Order { server, action: :enter(@position) }]
}
