// One player's commands, from when the gateway reads them until it gives them to a server.

// Commands are numbered from 1, in the order in which the player sent them.
pub data Batch { first_number: Int, commands: List<Text> }

pub type CommandQueue { pub readonly held: List<Text> = [], pub readonly sent_count: Size = 0 }

pub fn CommandQueue.new() -> CommandQueue { CommandQueue {} }

pub fn CommandQueue.hold(edit self, take command: Text) { @held.push(command) }

// Gives up the oldest commands, as many as the limit allows.
pub fn CommandQueue.release(edit self, limit: Size) -> Batch {
  first_number = @sent_count + 1
  rest = @held.split_off(min(limit, @held.size))
  @sent_count += @held.size
  Batch { first_number, commands: replace(edit @held, rest) }
}
