// The lines that each connection has yet to be sent. Only a connection's own task writes to its
// socket, so its lines stay in order and a slow reader delays nobody else.
import shared_state { Queue, Table, Visitor }

// Names one connection, and is never used for another.
pub type Link = distinct Int

// If `is_last` is set, the connection ends after this text.
pub data Mail { text: Text, is_last: Bool }

data Outbox { max_size: Size, lines: Queue<Text> = Queue(), size: Size = 0, is_ended: Bool = false }

pub type Mailroom {
  outboxes: Table<Link, Outbox> = Table(),
  link_count: Int = 0,
  to_wake: List<Link> = [],
}

pub fn Mailroom.new() -> Mailroom { Mailroom {} }

pub fn Mailroom.visit_tables(edit self, edit visitor: Visitor) {
  @outboxes.visit_with_rows(edit visitor, Outbox.visit_tables)
}

fn Outbox.visit_tables(edit self, edit visitor: Visitor) { @lines.visit(edit visitor) }

// The connection is ended if it ever falls more than `max_size` bytes behind.
pub fn Mailroom.open(edit self, max_size: Size) -> Link {
  @link_count += 1
  link = Link(@link_count)
  @outboxes.put(link, Outbox { max_size })
  link
}

pub fn Mailroom.close(edit self, link: Link) { @outboxes.remove(link) }

pub fn Mailroom.post(edit self, link: Link, take line: Text) {
  if @backlog(link) + line.size > @outboxes.at(link).max_size { return @end(link, "too slow") }
  @append(link, line)
}

// Ends the connection once it has been sent what's already waiting.
pub fn Mailroom.end(edit self, link: Link, reason: Str) {
  @append(link, "bye {reason}")
  @outboxes.at_to_edit(link).is_ended = true
}

fn Mailroom.append(edit self, link: Link, take line: Text) {
  edit outbox = @outboxes.at_to_edit(link)
  if outbox.is_ended { return }
  if outbox.size == 0 { @to_wake.push(link) }
  outbox.size += line.size + 1
  outbox.lines.push_back(line)
}

// The number of bytes that are waiting.
pub fn Mailroom.backlog(self, link: Link) -> Size { @outboxes.at(link).size }

pub fn Mailroom.collect(edit self, link: Link) -> Mail {
  edit outbox = @outboxes.at_to_edit(link)
  var text = ""
  while outbox.lines.pop_front() is some(line) {
    text.add(line)
    text.push('\n')
  }

  outbox.size = 0
  Mail { text, is_last: outbox.is_ended }
}

// Wakes a connection that may be waiting for something other than mail.
pub fn Mailroom.wake(edit self, link: Link) { @to_wake.push(link) }

// Returns the connections that have had something new to look at since the last call.
pub fn Mailroom.take_links_to_wake(edit self) -> List<Link> { replace(edit @to_wake, []) }
