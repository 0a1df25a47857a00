// How a player's session ends, and what becomes of their commands and their character.
import tasks
import server/scenarios { close, wait, write_bytes, write_bytes_until }
import /src/main { with_gateway }
import ./stage {
  CommandCount, EventCount, dial_in, long_event, longest_command, numbered_lines,
  offer_ann_to_the_east, play, receive, send, send_quickly, with_ann_in_the_west,
}

with scenarios

// What the game sends Ann after she has gone. A flood is more than a player may fall behind by.
type Chatter = silence | ticks | flood

// Returns what west gets meanwhile.
fn Chatter.send(self) -> Text {
  match self {
    :silence => ""
    :ticks => List.filled_by(5, _ => send_quickly("west", "tell ann tick\n")).join("")
    :flood => send_quickly("west", "tell ann {"x".repeat(8000)}\n".repeat(50))
  }
}

// What she sends after her numbered commands.
type Tail = nothing | unfinished | longest | too_long | bad

fn Tail.text(self) -> Text {
  match self {
    :nothing => ""
    :unfinished => "give 10"
    :longest => "{longest_command}\r\n"
    :too_long => "{longest_command}x\nafter a gap\n"
    :bad => "look\rleave bob\nafter a gap\n"
  }
}

// Adds to what the server has heard, until it's told to put Ann away or gets nothing for a second.
fn serve_ann(server: Str, edit heard: Text, is_answered: Bool) {
  var answer_count = 0
  while not heard.ends_with("leave ann\n") {
    owed = if is_answered { heard.count("command ") - answer_count } else { 0 }
    answer_count += owed
    reply = write_bytes_until(server, "tell ann done\n".repeat(owed), 1s, _ => true)
    if reply.bytes().is_empty() { return }
    heard.add(reply.bytes().utf8_lossy())
  }
}

// Ann hangs up with more commands than can be held, and the gateway finds that she's gone.
pub fn hang_up_during_a_handover() {
  offer_ann_to_the_east()
  _ = send_quickly("ann", numbered_lines(100, n => "c{n}"))
  close("ann")
  _ = Chatter.ticks.send()
}

// What her commands have to wait for.
type Holdup = nothing | handover | refused_handover | unanswered_handover | lost_owner

data HangUp {
  command_count: CommandCount,
  tail: Tail,
  has_unread_event: Bool,
  chatter: Chatter,
  is_answered: Bool,  // whether her server answers each command with an event
  holdup: Holdup,
}

fn HangUp.check(self) {
  with_ann_in_the_west(() => {
    if @holdup is not :nothing { offer_ann_to_the_east() }
    _ = send_quickly("ann", numbered_lines(@command_count, n => "c{n}") + @tail.text())
    var west = if @has_unread_event { send_quickly("west", "tell ann tick\n") } else { "" }
    close("ann")
    west += @chatter.send()

    var ending = numbered_lines(@command_count, n => "command ann {n} c{n}")
    if @tail is :longest {
      ending.add("command ann {@command_count + 1} {longest_command}\n")
    }

    ending.add("leave ann\n")
    match @holdup {
      :nothing => {
        serve_ann("west", edit west, @is_answered)
        expect west == ending and receive("east") == ""
      }
      :handover => {
        var east = send_quickly("east", "ready ann 1\n")
        serve_ann("east", edit east, @is_answered)
        expect east == "own ann\n{ending}" and west + receive("west") == "drop ann\n"
      }
      :lost_owner => {
        close("west")
        var east = ""
        serve_ann("east", edit east, @is_answered)
        expect east == "forget ann\nenter ann 150 5 hp=7\n{ending}" and west == ""
      }
      :refused_handover | :unanswered_handover => {
        east =
          send_quickly("east", if @holdup is :refused_handover { "refuse ann 1\n" } else { "" })
        serve_ann("west", edit west, @is_answered)
        expect west == "resume ann\n{ending}" and east + receive("east") == "forget ann\n"
      }
    }
  })
}

test "however a player hangs up, the owner gets each whole command and then leave" (way: HangUp) {
  way.check()
}

test "the lines that a player leaves behind are judged like any others, even in a flood of events" {
  way = HangUp {
    command_count: 100,
    tail: each(Tail.all),
    has_unread_event: each(true, false),
    chatter: :flood,
    is_answered: true,
    holdup: :handover,
  }

  way.check()
}

test "a player who comes back is welcomed at once, and follows just the commands that were held" {
  with_ann_in_the_west(() => {
    hang_up_during_a_handover()
    expect play("ann", "ann") == "welcome ann\n"
    _ = send_quickly("ann", "again\n")
    held = numbered_lines(64, n => "command ann {n} c{n}")
    expect send("east", "ready ann 1\n") == "own ann\n{held}command ann 65 again\n"
    wait(2s)
    expect send("east", "tell ann hello\n") == "" and receive("ann") == "event hello\n"
  })
}

test "a player who hangs up before a server has their character is still put away" {
  with_gateway(() => {
    wait(4s)
    _ = play("ann", "ann")
    _ = send("ann", "bank\n")
    close("ann")
    _ = dial_in("west")
    expect send("west", "claim 0 0 100 100\n")
      == "area 0 0 0 100 100\nenter ann 0 0\ncommand ann 1 bank\nleave ann\n"
  })
}

test "players who hang up at the same time each lose nothing" {
  with_ann_in_the_west(() => {
    names = ["bob", "cat", "dan"]
    for name in names { _ = play(name, name) }
    _ = receive("west")
    _ = simulate(only: [], () => tasks.map(names, name => {
      _ = send_quickly(name, numbered_lines(250, n => "c{n}"))
      close(name)
    }))

    var heard = ""
    for _ in 0..10 {
      heard += send_quickly("west", names.map(name => "tell {name} tick\n").join(""))
      wait(100ms)
    }

    heard += receive("west")
    for name in names {
      expect heard.lines().filter(line => line.contains(" {name}")).join("\n")
        == numbered_lines(250, n => "command {name} {n} c{n}") + "leave {name}"
    }
  })
}

test "a character that has left is forgotten" {
  with_ann_in_the_west(() => {
    _ = send("ann", "wave\n")
    close("ann")
    expect send("west", "at ann 7 7\n") == "command ann 1 wave\nleave ann\n"
    _ = send("west", "left ann\n")
    _ = play("ann", "ann")
    _ = send("ann", "look\n")
    expect receive("west") == "enter ann 0 0\ncommand ann 1 look\n"
  })
}

type Exit = hang_up | too_slow | bad_line | too_long

// How Ann's session ends, and what she has sent and left unread by then.
data Departure {
  exit: Exit,
  command_count: CommandCount,
  event_count: EventCount,
  is_handed_over: Bool,
}

test "however a session ends, leave follows the last command within a second" (way: Departure) {
  with_ann_in_the_west(() => {
    _ = send_quickly("west", "tell ann {long_event}\n".repeat(way.event_count))
    if way.is_handed_over { offer_ann_to_the_east() }
    tail: Tail = match way.exit {
      :hang_up | :too_slow => :nothing
      :bad_line => :bad
      :too_long => :too_long
    }

    // This takes no time, so she reads 16 of the events at most.
    _ = write_bytes("ann", numbered_lines(way.command_count, n => "c{n}") + tail.text(), 0s)
    if way.exit is :hang_up { close("ann") }
    var heard = if way.exit is :too_slow { Chatter.flood.send() + Chatter.flood.send() } else { "" }
    if way.is_handed_over {
      heard = send_quickly("east", "ready ann 1\n").trim_prefix("own ann\n")
    }

    serve_ann(if way.is_handed_over { "east" } else { "west" }, edit heard, is_answered: false)
    count = if way.exit is :too_slow { heard.count("command ") } else { way.command_count }
    expect heard == numbered_lines(count, n => "command ann {n} c{n}") + "leave ann\n"
  })
}
