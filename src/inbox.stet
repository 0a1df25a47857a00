// The lines that a peer has sent, including those that were still unread when it hung up.
import net
import shared_state
import tasks
import server/listener { Connection }
import ./gateway { Gateway }
import ./hub { Hub, Intake }
import ./mailroom { Link }

// The runtime may not yet have heard of a hang-up that the system knows of.
const hang_up_wait = 50ms

pub type Inbox { link: Link, max_line_size: Size, has_hung_up: Bool = false }

pub fn Inbox.new(link: Link, max_line_size: Size) -> Inbox { Inbox { link, max_line_size } }

// Returns the next whole line once `intake` is open, or none if the hub has ended the connection.
// It fails after the last line, as a read does.
pub fn Inbox.next_line(
  edit self,
  edit connection: Connection,
  intake: pure fn(Hub) -> Intake,
) -> List<u8>? {
  link = @link
  connection.mark_idle()
  if not @has_hung_up {
    gateway.wait_until(link, hub => intake(hub) is not :paused or hub.mailroom.is_ended(link))
    line = gateway.read_line_until_ended(edit connection, link, @max_line_size)
    if line is not none { return line }

    // A peer that has gone fails a write, or in a flood passes for a slow reader, so ask the
    // socket.
    @has_hung_up = is_closed_by_peer(connection)
    if not @has_hung_up { return none }
  }

  gateway.wait_until(link, hub => intake(hub) is not :paused)
  if shared_state.read(Gateway, intake) is :closed { return none }
  connection.read_line(@max_line_size)
}

fn is_closed_by_peer(connection: Connection) -> Bool {
  tasks.limit_waits(hang_up_wait, () => Net.wait_for_close(connection.socket)) is :closed
}
