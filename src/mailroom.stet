// The lines that each connection has yet to be sent. Each has one task that writes to its socket,
// so its lines stay in order and a slow reader delays nobody else.
import shared_state { Queue, Table, Visitor }

// Names one connection, and is never used for another.
pub type Link = distinct Int

// Who is at the other end of a connection.
pub type Peer = player(name: Text) | zone(server: Text) | operator

// If `is_last` is set, the connection ends after this text.
pub data Mail { text: Text, is_last: Bool }

// One of a connection's two tasks.
pub type Task = reader(Link) | writer(Link)

data Outbox {
  peer: Frozen<Peer>,  // It's frozen so that a change needn't copy its name.
  max_size: Size,
  lines: Queue<Text> = Queue(),
  size: Size = 0,
  is_ended: Bool = false,
  has_overflowed: Bool = false,
  history: ProofOnly<List<Text>> = proof_only([]),  // every line that has been put in `lines`
}

pub type Mailroom {
  outboxes: Table<Link, Outbox> = Table(),
  link_count: Int = 0,
  to_wake: List<Task> = [],
}
  claim every link: Link { not @outboxes.has(link) or Int(link) <= @link_count }

  // A link never comes to mean anyone else.
  claim every method { @link_count >= old @link_count }
  claim every method except [open, close] {
    every link: Link {
      @peer(link) == (old self).peer(link) and @limit(link) == (old self).limit(link)
    }
  }
  claim every method except [open, close, post, end, seal] {
    every link: Link { @is_live(link) == (old self).is_live(link) }
  }
  claim every method except [close, collect] { @has_sent_nothing(old self) }
  claim every method { @revives_none(old self) }

// Returns none if the link has been closed.
pub spec fn Mailroom.peer(self, link: Link) -> Peer? {
  if @outboxes.get(link) is some(outbox) { outbox.peer.value } else { none }
}

// How many bytes the link may fall behind by.
pub spec fn Mailroom.limit(self, link: Link) -> Size? { @outboxes.get(link)?.max_size }

// Whether the link is open, and its connection hasn't been told to end.
pub spec fn Mailroom.is_live(self, link: Link) -> Bool {
  @outboxes.get(link) is some(outbox) and not outbox.is_ended
}

pub spec fn Mailroom.is_behind(self, link: Link, size: Int) -> Bool {
  @outboxes.get(link) is some(outbox) and outbox.size >= size
}

// No link's backlog has shrunk.
pub spec fn Mailroom.has_sent_nothing(self, since: Mailroom) -> Bool {
  every link: Link {
    if since.outboxes.get(link) is some(before) { @is_behind(link, before.size) }
  }
}

// No connection that had been told to end has come back to life.
pub spec fn Mailroom.revives_none(self, since: Mailroom) -> Bool {
  every link: Link {
    if since.outboxes.get(link) is some(before) and before.is_ended { not @is_live(link) }
  }
}

// Nothing has been posted to this link, and it hasn't been ended or closed.
pub spec fn Mailroom.is_untouched(self, link: Link, since: Mailroom) -> Bool {
  identical(@outboxes.get(link), since.outboxes.get(link))
}

pub spec fn Mailroom.touches_only(self, link: Link, since: Mailroom) -> Bool {
  every other: Link { other == link or @is_untouched(other, since) }
}

// Just this line has been posted to the link. That ends a connection only if it's too far behind.
pub spec fn Mailroom.has_posted(self, link: Link, line: Text, since: Mailroom) -> Bool {
  since.outboxes.get(link) is some(before)
    and @outboxes.get(link) is some(after)
    and if before.is_ended or before.size + line.size > before.max_size {
      after.is_ended
    } else {
      not after.is_ended
        and after.history == before.history + [line]
        and after.size == before.size + line.size + 1
    }
}

pub fn Mailroom.new() -> Mailroom { Mailroom {} }

pub fn Mailroom.visit_tables(edit self, edit visitor: Visitor) {
  @outboxes.visit_with_rows(edit visitor, Outbox.visit_tables)
}

fn Outbox.visit_tables(edit self, edit visitor: Visitor) { @lines.visit(edit visitor) }

// The connection is ended if it ever falls more than `max_size` bytes behind.
pub fn Mailroom.open(edit self, take peer: Peer, max_size: Size) -> Link {
  claim Int(result) > old @link_count and (old self).peer(result) is none
  claim @limit(result) == max_size
  claim @peer(result) == old peer and @is_live(result) and @touches_only(result, old self)

  @link_count += 1
  link = Link(@link_count)
  @outboxes.put(link, Outbox { peer: Frozen.of(peer), max_size })
  link
}

pub fn Mailroom.close(edit self, link: Link) {
  claim @peer(link) is none and @touches_only(link, old self)

  @outboxes.remove(link)
}

pub fn Mailroom.is_for(self, link: Link, peer: Peer) -> Bool {
  claim result == (@peer(link) == peer)

  @outboxes.get(link) is some(outbox) and outbox.peer.value == peer
}

// Returns the server at the other end, if it's one.
pub fn Mailroom.server(self, link: Link) -> Text? {
  claim result == if @peer(link) is some(:zone(server)) { server } else { none }

  if @outboxes.at(link).peer.value is :zone(server) { server } else { none }
}

pub fn Mailroom.post(edit self, link: Link, take line: Text) {
  claim @has_posted(link, old line, old self) and @touches_only(link, old self)

  if @backlog(link) + line.size > @outboxes.at(link).max_size {
    @outboxes.at_to_edit(link).has_overflowed = true
    return @end(link, "too slow")
  }

  @append(link, line)
}

// Whether the connection has fallen too far behind, and so has been ended.
pub fn Mailroom.has_overflowed(self, link: Link) -> Bool { @outboxes.at(link).has_overflowed }

// Ends the connection once it has been sent what's already waiting.
pub fn Mailroom.end(edit self, link: Link, reason: Str) {
  claim not @is_live(link) and @touches_only(link, old self)

  @append(link, "bye {reason}")
  @seal(link)
}

// Like `end`, with no last words. Whatever is posted later is discarded.
pub fn Mailroom.seal(edit self, link: Link) {
  claim not @is_live(link) and @touches_only(link, old self)

  @outboxes.at_to_edit(link).is_ended = true
  @to_wake.extend([:reader(link), :writer(link)])
}

pub fn Mailroom.is_ended(self, link: Link) -> Bool { @outboxes.at(link).is_ended }

fn Mailroom.append(edit self, link: Link, take line: Text) {
  edit outbox = @outboxes.at_to_edit(link)
  if outbox.is_ended { return }
  if outbox.size == 0 { @to_wake.push(:writer(link)) }
  outbox.size += line.size + 1
  outbox.history = proof_only(outbox.history + [line])
  outbox.lines.push_back(line)
}

// The number of bytes that are waiting.
pub fn Mailroom.backlog(self, link: Link) -> Size { @outboxes.at(link).size }

pub fn Mailroom.collect(edit self, link: Link) -> Mail {
  claim result.is_last == not @is_live(link) and @is_live(link) == (old self).is_live(link)
  claim @touches_only(link, old self)

  edit outbox = @outboxes.at_to_edit(link)
  var text = ""
  while outbox.lines.pop_front() is some(line) {
    text.add(line)
    text.push('\n')
  }

  outbox.size = 0
  Mail { text, is_last: outbox.is_ended }
}

// For a connection that may be waiting until the hub will take its next line.
pub fn Mailroom.wake_reader(edit self, link: Link) { @to_wake.push(:reader(link)) }

// Returns the tasks that have had something new to look at since the last call.
pub fn Mailroom.take_tasks_to_wake(edit self) -> List<Task> { replace(edit @to_wake, []) }
