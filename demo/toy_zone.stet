// The smallest game that plays a zone server's part, written from docs/PROTOCOL.md and sharing no
// code with the gateway. `go DX DY` moves a character, and its state is how many commands it has
// had. It panics at any line that the protocol doesn't allow.

pub type Mode = running | frozen | offered

pub data Avatar { x: Int, y: Int, command_count: Int, mode: Mode }

pub data ToyZone { name: Text, avatars: Map<Text, Avatar> = Map(), refuses_offers: Bool = false }

// Acts on a line from the gateway, and returns the lines to send back.
pub fn ToyZone.hear(edit self, line: Str) -> List<Text> {
  match line.split(' ').list() {
    ["enter", name, x, y] => @add(name, x, y, "0", :running)
    ["enter", name, x, y, state] => @add(name, x, y, state, :running)
    ["command", name, _, "go", dx, dy, ..] => return @go(name, stride(dx), stride(dy))
    ["command", name, ..] => return @go(name, 0, 0)
    ["freeze", name, id] => {
      @switch(name, :running, :frozen)
      Avatar { x, y, command_count, .. } = @avatar(name, :frozen)
      return ["frozen {name} {id} {x} {y} {command_count}"]
    }
    ["offer", name, id, x, y, state] => {
      if @refuses_offers { return ["refuse {name} {id}"] }
      @add(name, x, y, state, :offered)
      return ["ready {name} {id}"]
    }
    ["own", name] => @switch(name, :offered, :running)
    ["resume", name] => @switch(name, :frozen, :running)
    ["drop", name] => @remove(name, :frozen)
    ["forget", name] => if @avatars.has(name) { @remove(name, :offered) }
    ["leave", name] => {
      @remove(name, :running)
      return ["left {name}"]
    }
    ["bye", "drained"] => if not @avatars.is_empty() { panic("{@name} still has characters") }
    ["welcome" | "area" | "vacate" | "expect" | "pong", ..] => {}
    else => panic("the gateway said: {line}")
  }

  []
}

fn ToyZone.go(edit self, name: Str, dx: Int, dy: Int) -> List<Text> {
  before = @avatar(name, :running)
  x = (before.x + dx).clamp(-1_000_000_000, 1_000_000_000)
  y = (before.y + dy).clamp(-1_000_000_000, 1_000_000_000)
  command_count = before.command_count + 1
  @avatars[name] = Avatar { x, y, command_count, mode: :running }
  ["at {name} {x} {y}", "tell {name} step {command_count} at {x} {y} on {@name}"]
}

// A player's stride may be anything. One that makes no sense goes nowhere.
fn stride(word: Str) -> Int {
  if word.to_int() is some(n) and -1000 <= n <= 1000 { n } else { 0 }
}

fn number(word: Str) -> Int { word.to_int() else panic("{word} isn't a number") }

fn ToyZone.avatar(self, name: Str, mode: Mode) -> Avatar {
  avatar = @avatars.get(name) else panic("{name} isn't on {@name}")
  if avatar.mode != mode { panic("{name} is {avatar.mode} on {@name}, and not {mode}") }
  avatar
}

fn ToyZone.add(edit self, name: Str, x: Str, y: Str, state: Str, mode: Mode) {
  if @avatars.has(name) { panic("{name} is already on {@name}") }
  @avatars[name] = Avatar { x: number(x), y: number(y), command_count: number(state), mode }
}

fn ToyZone.switch(edit self, name: Str, from: Mode, to: Mode) {
  @avatars[name] = Avatar { ..@avatar(name, from), mode: to }
}

fn ToyZone.remove(edit self, name: Str, mode: Mode) {
  _ = @avatar(name, mode)
  @avatars.swap_remove(name)
}
