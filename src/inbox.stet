// The lines that a peer has sent, including those that were still unread when it hung up.
//
// A `listener.Connection` gives no more lines once a write to it has failed, which is often the
// first sign of a hang-up. But they're still in its buffer and the system's, to be read from there.
import net
import shared_state
import streams { LineReader }
import tasks
import server/listener { Connection, EndReason }
import ./gateway { Gateway }
import ./hub { Hub, Intake }
import ./mailroom { Link }

// The runtime may not yet have heard of a hang-up that the system knows of.
const hang_up_wait = 50ms

const read_size = 16 << 10

pub type Inbox { link: Link, max_line_size: Size, leftovers: Leftovers? = none }

// What has been read from a peer that has hung up. More may still be in its socket.
type Leftovers { lines: LineReader, bytes: List<u8> }

pub fn Inbox.new(link: Link, max_line_size: Size) -> Inbox { Inbox { link, max_line_size } }

// Returns the next whole line once `intake` is open, and meanwhile sends the peer its mail if it's
// still there. Returns none if there are no more lines, or the hub has ended the connection.
pub fn Inbox.next_line(
  edit self,
  edit connection: Connection,
  intake: pure fn(Hub) -> Intake,
) -> List<u8>? {
  if @leftovers is none {
    line = @next_live_line(edit connection, intake) catch :aborted { none }
    if line is not none { return line }

    // A flood of mail can make a peer that has gone pass for a slow reader, so ask the socket.
    if not has_hung_up(connection) { return none }
    gateway.change((hub, _) => hub.discard_later_mail(@link))
    lines = LineReader.new_fail_fast(@max_line_size + "\r\n".size)
    @leftovers = Leftovers { lines, bytes: connection.buffered() }
  }

  edit leftovers = try @leftovers
  line = try leftovers.next_line(connection)
  if line.size > @max_line_size { fail EndReason.too_long }
  gateway.wait_until(@link, hub => intake(hub) is not :paused)
  if shared_state.read(Gateway, intake) is :closed { none } else { line }
}

fn Inbox.next_live_line(
  self,
  edit connection: Connection,
  intake: pure fn(Hub) -> Intake,
) -> List<u8>? {
  is_open =
    gateway.pause_until(edit connection, @link, @max_line_size, hub => intake(hub) is not :paused)
  if is_open { gateway.next_line(edit connection, @link, @max_line_size) } else { none }
}

fn has_hung_up(connection: Connection) -> Bool {
  tasks.limit_waits(hang_up_wait, () => Net.wait_for_close(connection.socket)) is :closed
}

// An unfinished last line is never returned.
fn Leftovers.next_line(edit self, connection: Connection) -> List<u8>? {
  loop {
    has_line = @lines.next_from_buffer(edit @bytes, ended: false) catch _ {
      fail EndReason.too_long
    }

    if has_line { return @lines.line() }
    if Net.read(connection.socket, edit @bytes, read_size) is not :ok(_) { return none }
  }
}
