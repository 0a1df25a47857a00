// How many more commands a server will take on one connection.

pub type WindowSize = Int where 1 <= it <= 100_000

pub type Window {
  pub readonly size: WindowSize,
  pub readonly sent_count: Size = 0,
  pub readonly done_count: Size = 0,
}
  // A server never has more commands outstanding than it asked for.
  claim @done_count <= @sent_count <= @done_count + @size
  claim every method { @size == old @size }

pub fn Window.new(size: WindowSize) -> Window { Window { size } }

pub fn Window.room(self) -> Size { @done_count + @size - @sent_count }

// Returns false for a count that can't be right.
pub fn Window.hear_done(edit self, count: Int) -> Bool {
  if not @done_count <= count <= @sent_count { return false }
  @done_count = count
  true
}

pub fn Window.count_sent(edit self, command_count: Size) {
  proved require command_count <= @room()

  @sent_count += command_count
}
