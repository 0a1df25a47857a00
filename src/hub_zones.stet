// How zone servers sign in, are heard, and are lost or replaced.
part of hub

const max_zone_backlog = 64 << 20

// A new connection replaces an old one, and starts with no characters. The old server may only be
// cut off, and still running them, so they wait for what's left of its lease.
pub fn Hub.connect_zone(
  edit self,
  server: Str,
  window_size: WindowSize?,
  now: MonotonicTime,
) -> Link {
  claim @speaks_for(server, result) and (old @mailroom).peer(result) is none
  claim @has_fresh_connection(server, window_size, now)
  claim if (old @zones).get(server)?.link is some(replaced) { not @mailroom.is_live(replaced) }

  // No area changes, and no other server loses its connection or a character.
  claim identical(@atlas.areas, old @atlas.areas) and @keeps_other_servers(server, old self)
  claim @has_interrupted(server, old self)

  // Nobody is given a character that the old server may still be running.
  claim if (old self).renewed_at(server) is some(renewed_at) and now < renewed_at + 4s {
    every name: Text {
      if (old self).may_be_running(server, name) { @awaits_lease(name, renewed_at) }
    }
  }

  // No character finds the server offline.
  claim before Hub.take_step(hub, _, cause, time) {
    time == now and match cause {
      :check => hub.atlas.online.has(server)
      :loss(lost, renewed_at) => lost == server and (old self).renewed_at(server) == renewed_at
      :report(_, _) => false
    }
  }

  var names = List<Text>()
  if @zones.get(server)?.link is some(replaced) {
    renewed_at = @zones.at(server).renewed_at
    @mailroom.end(replaced, "replaced")
    @tell_watchers("replaced {server}")
    names = @remove_zone(server, renewed_at, now)
  } else {
    @tell_watchers("up {server}")
  }

  // No character is checked until the server is back, so none finds its areas offline.
  link = @add_zone(server, window_size, now)
  @advance_each(names, now)
  link
}

fn Hub.add_zone(edit self, server: Str, window_size: WindowSize?, now: MonotonicTime) -> Link {
  proved require not @zones.has(server)
  claim @speaks_for(server, result) and (old @mailroom).peer(result) is none
  claim @has_fresh_connection(server, window_size, now) and identical(@characters, old @characters)
  claim identical(@atlas.areas, old @atlas.areas) and @keeps_other_servers(server, old self)
  claim @mailroom.touches_only(result, old @mailroom)

  link = @mailroom.open(:zone(server), max_zone_backlog)
  window = window_size.map(size => Window(size))
  @zones.put(server, Zone { link, window, renewed_at: now })
  @atlas.edit_value(atlas => atlas.connect(server))
  @has_map_changed = true
  for id, area in copy @atlas.areas {
    invariant @mailroom.touches_only(link, old @mailroom)

    if area.server == server { @announce_area(id) }
  }

  @mailroom.post(link, "welcome {server}")
  link
}

pub fn Hub.disconnect_zone(edit self, server: Str, link: Link, now: MonotonicTime) {
  require @mailroom.is_for(link, :zone(server))

  spec is_lost = (old self).speaks_for(server, link)
  claim if is_lost {
    every name: Text { not @involves(name, server) }
  }

  // The end of any other connection takes nothing from the server.
  claim if not is_lost {
    identical(self, Hub { ..old self, mailroom: @mailroom })
      and @mailroom.touches_only(link, old @mailroom)
  }

  claim before Hub.take_step(_, _, cause, time) {
    time == now
      and (cause is :check or (cause is :loss(lost, since) and lost == server and since == now))
  }

  claim if is_lost { @has_interrupted(server, old self) }

  if @speaks_for(server, link) {
    @tell_watchers("down {server}")
    names = @remove_zone(server, renewed_at: now, now)
    @advance_each(names, now)
  }

  @mailroom.close(link)
}

// Returns the characters that the server had a part in, which are then due a check.
fn Hub.remove_zone(
  edit self,
  server: Str,
  renewed_at: MonotonicTime,
  now: MonotonicTime,
) -> List<Text> {
  claim not @zones.has(server) and @has_interrupted(server, old self)
  claim identical(@atlas.areas, old @atlas.areas) and @keeps_other_servers(server, old self)
  claim every name: Text {
    if (old self).may_be_running(server, name) { @awaits_lease(name, renewed_at) }
  }

  @atlas.edit_value(atlas => atlas.disconnect(server))
  names = @names_involving(server)
  for done, name in names {
    invariant every other: Text { not @involves(other, server) or names[done..].has(other) }
    invariant every other: Text { @player(other) == (old self).player(other) }
    invariant every other: Text { not @owns(server, other) or (old self).owns(server, other) }
    invariant @keeps_other_servers(server, old self)
    invariant every other: Text {
      if (old self).may_be_running(server, other) {
        @may_be_running(server, other) or @awaits_lease(other, renewed_at)
      }
    }

    invariant every to: Link {
      if (old @mailroom).peer(to) is some(:player(other)) {
        if (old self).is_owned_player(other, to, server) and not @owns(server, other) {
          @mailroom.has_posted(to, "interrupted", old @mailroom)
        } else {
          @mailroom.is_untouched(to, old @mailroom)
        }
      }
    }

    @part_from(server, name, renewed_at, now)
  }

  @zones.remove(server)
  names
}

// Frees one character from a server that has been lost or replaced.
fn Hub.part_from(edit self, server: Str, name: Str, renewed_at: MonotonicTime, now: MonotonicTime) {
  proved require not @atlas.online.has(server)
  claim @changes_only(name, old self) and not @involves(name, server)
  claim @has_parted(name, server, renewed_at, old self)
  claim every link: Link {
    if (old @mailroom).peer(link) is some(:player(_)) {
      if (old self).is_owned_player(name, link, server) {
        @mailroom.has_posted(link, "interrupted", old @mailroom)
      } else {
        @mailroom.is_untouched(link, old @mailroom)
      }
    }
  }

  if @characters.at(name).owner() == server { @tell_player(name, "interrupted") }
  @take_step(name, :loss(server, renewed_at), now)
  @deliver(name)
}

fn Hub.names_involving(self, server: Str) -> List<Text> {
  claim every name: Text { not @involves(name, server) or result.has(name) }

  @characters.keys_where((_, character) => character.involves(server))
}

// Whether this is the server's current connection.
pub fn Hub.speaks_for(self, server: Str, link: Link) -> Bool { @zones.get(server)?.link == link }

// Returns false for a `done` that makes a bad line.
pub fn Hub.hear_zone(
  edit self,
  server: Str,
  link: Link,
  message: ZoneMessage,
  now: MonotonicTime,
) -> Bool {
  // Only its current connection speaks for a server.
  spec is_heard = (old self).speaks_for(server, link)
  claim if not is_heard { identical(self, old self) }

  // A report is put to the character that it names, as coming from this server.
  claim before Hub.take_step(_, subject, cause, time) {
    time == now and match message {
      :report(name, report) => cause is :check
        or (cause is :report(from, said) and subject == name and from == server and said == report)
      :done(_) => cause is :check
      else => false
    }
  }

  claim if is_heard and message is :report(name, _) and (old @characters).has(name) {
    Character.hear called
  }

  claim if message is :report(name, _) {
    every other: Text {
      other == name or @is_unchanged(other, old self) or (old self).awaits_handover_turn(other)
    }
  } else if message is :done(_) {
    every name: Text {
      @is_unchanged(name, old self) or (old self).holds_commands_for(server, name)
    }
  } else {
    identical(@characters, old @characters)
  }

  // A ping is answered at once, however many commands are waiting.
  claim if is_heard and message is :ping { @mailroom.has_posted(link, "pong", old @mailroom) }

  // Its lease is counted from that ping.
  claim every other: Text {
    @renewed_at(other)
      == if is_heard and other == server and message is :ping {
        now
      } else {
        (old self).renewed_at(other)
      }
  }

  // Commands count as done only on their own server's word.
  claim every other: Text {
    @done_count(other)
      == if is_heard and result and other == server and message is :done(count) {
        count
      } else {
        (old self).done_count(other)
      }
  }

  // An event from a character's owner reaches its player, and nothing else reaches any player.
  claim if is_heard
      and message is :tell(name, event)
      and (old self).owns(server, name)
      and (old self).player(name) is some(player) {
    @mailroom.has_posted(player, "event {event}", old @mailroom)
      and @mailroom.touches_only(player, old @mailroom)
  } else {
    @leaves_players_alone(old self)
  }

  if not @speaks_for(server, link) { return true }
  match message {
    :ping => {
      @zones.at_to_edit(server).renewed_at = now
      @tell_zone(server, "pong")
    }
    :done(count) => return @hear_done(server, count, now)
    :claim_area(bounds) => @claim_area(server, bounds)
    :report(name, report) => if @characters.has(name) {
      handover = @characters.at(name).handover()
      @take_step(name, :report(server, report), now)
      @advance(name, now)
      if handover is some(earlier) { @give_handover_turns(earlier.from, now) }
    }
    :tell(name, event) => if @characters.get(name)?.owner() == server {
      @tell_player(name, "event {event}")
    }
  }

  true
}

fn Hub.hear_done(edit self, server: Str, count: Int, now: MonotonicTime) -> Bool {
  claim every name: Text {
    @is_unchanged(name, old self) or (old self).holds_commands_for(server, name)
  }

  edit window = @zones.at_to_edit(server).window else return false
  if not window.hear_done(count) { return false }
  @give_command_turns(server, now)
  true
}

fn Hub.claim_area(edit self, server: Str, bounds: Rectangle) {
  id = @atlas.edit_value(atlas => atlas.claim_area(server, bounds)) catch refusal {
    return @tell_zone(server, "error {refusal.words}")
  }

  @has_map_changed = true
  @announce_area(id)
}
