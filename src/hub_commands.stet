// How held commands reach their servers, in turns if they can't all go at once.
part of hub

// Commands are held while their server's window is full or it's this many bytes behind, and a
// player's connection isn't read while this many are held. So a flood slows its sender, and nothing
// has to be dropped.
const busy_zone_backlog = 256 << 10
const max_held_commands = 64

fn Hub.deliver(edit self, name: Str) {
  spec was = (old @characters).at(name)
  claim @changes_only(name, old self) and @turns_to_connected(name, old self)
  claim @keeps_other_command_turns(name, old self)

  claim not @holds_commands_needlessly(name)
  claim if was.phase is :running(server) and @has_held_commands(name) {
    (old self).may_hold_commands_for(server)
  }

  claim was.phase is :running(_) or @characters.get(name) == was

  // The held commands go to the server that's running the character, in order and numbered on from
  // the last. Just those that went are counted as sent.
  claim before Hub.tell_zone(_, server, line) {
    done = Hub.tell_zone.calls.size
    was.phase == :running(server)
      and was.commands.held.get(done) is some(command)
      and line == "command {name} {was.commands.sent_count + done + 1} {command}"
  }

  claim @characters.get(name) is some(character)
    and character.is_same_but_for_commands(was)
    and character.commands.sent_count == was.commands.sent_count + Hub.tell_zone.calls.size

  // Each one is counted against that server's window, if it has one.
  claim if was.phase is :running(server) {
    @has_counted(server, Hub.tell_zone.calls.size, old self)
  }

  held_count = @characters.at(name).commands.held.size
  if held_count == 0 { return }
  :running(owner) = copy @characters.at(name).phase else return
  count = @ask_for_command_turn(owner, name, held_count)
  if count == 0 { return }
  delivery = @characters.at_to_edit(name).deliver(count) else return
  for index, command in delivery.batch.commands {
    @tell_zone(delivery.server, "command {name} {delivery.batch.first_number + index} {command}")
  }

  was_full = held_count >= max_held_commands
  if was_full and @characters.at(name).player is some(link) { @mailroom.wake_reader(link) }
}

// Returns how many of a character's held commands are to be sent now, and has it await a turn for
// the rest. If the server has a window, they're counted against it.
fn Hub.ask_for_command_turn(edit self, server: Str, name: Str, held_count: Size) -> Size {
  claim @keeps_other_command_turns(name, old self) and @has_counted(server, result, old self)
  claim result <= held_count
  claim result == held_count
    or (@awaits_command_turn(server, name) and (old self).may_hold_commands_for(server))

  var count = if @is_behind(@zones.at(server)) { 0 } else { held_count }
  edit zone = @zones.at_to_edit(server)
  if edit zone.window is some(window) {
    count = min(count, zone.command_turns.allowance(name, window.room()))
    window.count_sent(count)
  }

  if count > 0 { zone.command_turns.forget(name) }
  if count < held_count { zone.command_turns.wait_for_turn(name) }
  count
}

fn Hub.is_behind(self, zone: Zone) -> Bool { @mailroom.backlog(zone.link) >= busy_zone_backlog }

// Returns the character whose turn it is, if this server can be sent a command.
fn Hub.next_command_turn(self, server: Str) -> Text? {
  zone = @zones.at(server)
  if zone.window?.room() == 0 or @is_behind(zone) { none } else { zone.command_turns.first() }
}

// Shares out the room in a server's window and its mail.
fn Hub.give_command_turns(edit self, server: Str, now: MonotonicTime) {
  claim before Hub.take_step(_, _, cause, time) { cause is :check and time == now }
  claim @next_command_turn(server) is none
  claim every name: Text {
    @is_unchanged(name, old self) or (old self).holds_commands_for(server, name)
  }

  while @next_command_turn(server) is some(name) {
    invariant every other: Text {
      @is_unchanged(other, old self) or (old self).holds_commands_for(server, other)
    }

    if @characters.at(name).phase == :running(server) {
      if @characters.at(name).commands.held.is_empty() { panic("it awaits a turn with no command") }
      @deliver(name)

      // If its player has gone, `leave` follows the last command.
      if @characters.at(name).commands.held.is_empty() { @take_step(name, :check, now) }
    } else {
      @skip_command_turn(server, name)
    }
  }
}

fn Hub.skip_command_turn(edit self, server: Str, name: Str) {
  @zones.at_to_edit(server).command_turns.skip(name)
}

fn Hub.awaits_command_turn(self, server: Str, name: Str) -> Bool {
  @zones.get(server) is some(zone) and zone.command_turns.is_waiting(name)
}

// Only a character's owner keeps it a turn for its commands.
fn Hub.drop_command_turn_if_moved(edit self, server: Str, name: Str) {
  claim @keeps_other_command_turns(name, old self)

  if @characters.get(name)?.owner() != server {
    @zones.at_to_edit(server).command_turns.forget(name)
  }
}
