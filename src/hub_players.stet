// How players sign in, give commands and sign out.
part of hub

const max_player_backlog = 256 << 10

// Whether the hub takes a connection's next line now, later or never.
pub type Intake = open | paused | closed

// A new connection takes the character over from an old one, which may be dead without knowing it.
pub fn Hub.connect_player(edit self, name: Str, now: MonotonicTime) -> Link {
  claim before Hub.take_step(_, _, cause, time) { cause is :check and time == now }
  claim (old @mailroom).peer(result) is none and @player(name) == result
  claim every other: Text { other == name or @player(other) == (old self).player(other) }

  // A character that's still here keeps its commands and its owner.
  claim @changes_only(name, old self)
  claim if (old @characters).has(name) { @keeps_commands(name, old self) }
  claim every server: Text { @owns(server, name) or not (old self).owns(server, name) }

  // A newcomer waits for the leases of any gateway that ran before this one.
  claim if not (old @characters).has(name) and now < @started_at + 4s {
    @characters.get(name)?.phase == :unowned(@started_at + 4s, none)
  }

  // The new connection may fall 256 KB behind.
  claim before Mailroom.open(_, _, max_size) { max_size == 256 << 10 }

  // It ends the connection that it replaces, and no other.
  claim every link: Link {
    if (old self).player(name) == link {
      not @mailroom.is_live(link)
    } else if (old @mailroom).peer(link) is some(:player(_)) {
      @mailroom.is_untouched(link, old @mailroom)
    }
  }

  link = @mailroom.open(:player(name), max_player_backlog)
  @mailroom.post(link, "welcome {name}")

  // A server may still hold a lease from the gateway that ran before this one.
  newcomer = Character(@settings.spawn, not_before: @started_at + lease_wait)
  edit character = @characters.get_or_insert(name, newcomer)
  if replace(edit character.player, link) is some(replaced) { @mailroom.end(replaced, "replaced") }
  @advance(name, now)
  link
}

// The connection has no more commands to give. It stays open for the mail that's waiting, which the
// character doesn't wait for.
pub fn Hub.sign_out(edit self, name: Str, link: Link, now: MonotonicTime) {
  claim before Hub.take_step(_, _, cause, time) { cause is :check and time == now }

  // The end of a session that was replaced takes nothing from the new one.
  claim every other: Text {
    @player(other)
      == if (old self).player(other) == link and other == name {
        none
      } else {
        (old self).player(other)
      }
  }

  // If its last command has been delivered, the character is put away at once.
  claim if (old self).player(name) == link
      and (old @characters).get(name) is some(before)
      and before.phase is :running(owner)
      and before.commands.held.is_empty() {
    @characters.get(name)?.phase == :leaving(owner, now)
  }

  if not @is_playing(name, link) { return }
  @characters.at_to_edit(name).player = none
  @advance(name, now)
}

// No character may keep a link that's closed, so this ends the session too, if nothing else has.
pub fn Hub.disconnect_player(edit self, name: Str, link: Link, now: MonotonicTime) {
  require @mailroom.is_for(link, :player(name))

  claim before Hub.take_step(_, _, cause, time) { cause is :check and time == now }

  // The end of a connection that was replaced takes nothing from the new one.
  claim every other: Text {
    @player(other) == if (old self).player(other) == link { none } else { (old self).player(other) }
  }

  claim every other: Link {
    if other != link and (old @mailroom).peer(other) is some(:player(_)) {
      @mailroom.is_untouched(other, old @mailroom)
    }
  }

  @sign_out(name, link, now)
  @mailroom.close(link)
}

pub fn Hub.intake(self, name: Str, link: Link) -> Intake {
  if not @is_playing(name, link) { :closed } else if @has_room_for(name) { :open } else { :paused }
}

// Whether another of this player's commands can be held.
fn Hub.has_room_for(self, name: Str) -> Bool {
  (@characters.get(name)?.commands.held.size else 0) < max_held_commands
}

pub fn Hub.hear_player(edit self, name: Str, link: Link, command: Str, now: MonotonicTime) {
  claim before Hub.take_step(_, _, cause, time) { cause is :check and time == now }

  // Only its current connection commands a character, and the command joins the end of its queue.
  claim if (old self).player(name) == link {
    @changes_only(name, old self)
      and (old @characters).get(name) is some(before)
      and @characters.get(name) is some(after)
      and goes_on_from(before.commands.sent_count, before.commands.held + [command], after)
  } else {
    identical(self, old self)
  }

  if not @is_playing(name, link) { return }
  @characters.at_to_edit(name).hold(command)
  @advance(name, now)
}

fn Hub.is_playing(self, name: Str, link: Link) -> Bool { @characters.get(name)?.player == link }
