// How many more commands a server will take on one connection, and whose turn it is.
import shared_state { KeyQueue, Visitor }

pub type WindowSize = Int where 1 <= it <= 100_000

pub type Window {
  pub readonly size: WindowSize,
  pub readonly sent_count: Size = 0,
  pub readonly done_count: Size = 0,
  waiting: KeyQueue<Text> = KeyQueue(),  // the characters with commands held, in turn
  skipped: KeyQueue<Text> = KeyQueue(),  // those whose turn came during a handover
}
  // A server never has more commands outstanding than it asked for.
  claim @done_count <= @sent_count <= @done_count + @size
  claim every method { @size == old @size }

pub fn Window.new(size: WindowSize) -> Window { Window { size } }

pub fn Window.visit_tables(edit self, edit visitor: Visitor) {
  @waiting.visit(edit visitor)
  @skipped.visit(edit visitor)
}

pub fn Window.room(self) -> Size { @done_count + @size - @sent_count }

// Returns false for a count that can't be right.
pub fn Window.hear_done(edit self, count: Int) -> Bool {
  if not @done_count <= count <= @sent_count { return false }
  @done_count = count
  true
}

// Returns the character whose turn it is, if there's room for a command.
pub fn Window.next_turn(self) -> Text? {
  if @room() > 0 { @waiting.first() } else { none }
}

// How many commands this character may send now.
pub fn Window.allowance(self, name: Str) -> Size {
  if @waiting.is_empty() { @room() } else if @next_turn() == name { 1 } else { 0 }
}

pub fn Window.take_turn(edit self, name: Str, command_count: Size) {
  proved require command_count <= @room()
  claim every other: Text {
    @is_waiting(other) == ((old self).is_waiting(other) and other != name)
  }

  @sent_count += command_count
  @forget(name)
}

pub fn Window.is_waiting(self, name: Str) -> Bool { @waiting.has(name) }

// One that's already waiting keeps its place. One that was skipped goes first, or a handover that
// keeps failing could cost it every turn.
pub fn Window.wait_for_turn(edit self, name: Str) {
  claim @is_waiting(name)
  claim every other: Text {
    other == name or @is_waiting(other) == (old self).is_waiting(other)
  }

  if @skipped.has(name) { @waiting.push_front(name) } else { @waiting.push_back(name) }
}

pub fn Window.skip(edit self, name: Str) {
  @waiting.remove(name)
  @skipped.push_back(name)
}

pub fn Window.forget(edit self, name: Str) {
  claim every other: Text {
    @is_waiting(other) == ((old self).is_waiting(other) and other != name)
  }

  @waiting.remove(name)
  @skipped.remove(name)
}
