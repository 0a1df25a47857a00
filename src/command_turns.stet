// The characters that wait to send commands to one server, while its window is full or it's behind
// in reading, and whose turn it is.
import shared_state { KeyQueue, Visitor }

pub type CommandTurns {
  waiting: KeyQueue<Text> = KeyQueue(),  // the characters with commands held, in turn
  skipped: KeyQueue<Text> = KeyQueue(),  // those whose turn came during a handover
}

pub fn CommandTurns.new() -> CommandTurns { CommandTurns {} }

pub fn CommandTurns.visit_tables(edit self, edit visitor: Visitor) {
  @waiting.visit(edit visitor)
  @skipped.visit(edit visitor)
}

pub fn CommandTurns.first(self) -> Text? { @waiting.first() }

// How many commands this character may send now, into a window with this much room.
pub fn CommandTurns.allowance(self, name: Str, room: Size) -> Size {
  if @waiting.is_empty() { room } else if @first() == name { min(room, 1) } else { 0 }
}

pub fn CommandTurns.is_waiting(self, name: Str) -> Bool { @waiting.has(name) }

// One that's already waiting keeps its place. One that was skipped goes first, or a handover that
// keeps failing could cost it every turn.
pub fn CommandTurns.wait_for_turn(edit self, name: Str) {
  claim @is_waiting(name)
  claim every other: Text {
    other == name or @is_waiting(other) == (old self).is_waiting(other)
  }

  if @skipped.has(name) { @waiting.push_front(name) } else { @waiting.push_back(name) }
}

pub fn CommandTurns.skip(edit self, name: Str) {
  @waiting.remove(name)
  @skipped.push_back(name)
}

pub fn CommandTurns.forget(edit self, name: Str) {
  claim every other: Text {
    @is_waiting(other) == ((old self).is_waiting(other) and other != name)
  }

  @waiting.remove(name)
  @skipped.remove(name)
}
