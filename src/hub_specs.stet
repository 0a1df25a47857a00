// The terms that the claims of the hub and all its parts are written in, by subject.
part of hub

// --- Characters and their owners ---

// The character's current connection.
spec fn Hub.player(self, name: Str) -> Link? { @characters.get(name)?.player }

spec fn Hub.owns(self, server: Str, name: Str) -> Bool {
  @characters.get(name) is some(character) and character.owner() == server
}

spec fn Hub.involves(self, name: Str, server: Str) -> Bool {
  @characters.get(name) is some(character) and character.involves(server)
}

spec fn Hub.is_unchanged(self, name: Str, since: Hub) -> Bool {
  @characters.get(name) == since.characters.get(name)
}

spec fn Hub.changes_only(self, name: Str, since: Hub) -> Bool {
  every other: Text {
    other == name or @characters.get(other) == since.characters.get(other)
  }
}

// Any server that has newly become involved with the character is connected.
spec fn Hub.turns_to_connected(self, name: Str, since: Hub) -> Bool {
  every server: Text {
    if @involves(name, server) {
      since.involves(name, server) or since.atlas.online.has(server)
    }
  }
}

// --- A character's step ---

spec fn Hub.is_surrounded_by(self, around: Surroundings, now: MonotonicTime) -> Bool {
  identical(around.atlas, @atlas) and around.rules == @settings.rules and around.now == now
}

// Whether a character's step returned these orders.
spec fn were_returned(orders: [Order]) -> Bool {
  (any Character.hear returned given { given == orders })
    or (any Character.lose returned given { given == orders })
    or any Character.advance returned given { given == orders }
}

// If a step was due, it has been taken: a handover that's out of time is called off, a character
// that was waiting for a connected server enters it, and one whose player is done is put away.
// Only one that was running already awaits a handover turn.
spec fn Hub.has_taken_due_step(self, name: Str, since: Hub, now: MonotonicTime) -> Bool {
  phase = @characters.get(name)?.phase
  if since.characters.get(name) is some(before) {
    is_wanted = before.player is not none or not before.commands.held.is_empty()
    (before.phase is :running(_) or not @awaits_handover_turn(name)) and match before.phase {
      :freezing(handover) | :offered(handover, _) =>
        now < handover.deadline or phase == :running(handover.from)
      :unowned(_, state) => if before.is_due_an_owner(now) {
        if not is_wanted and state is none {
          phase is none
        } else if since.atlas.first_owner(before.position) is some(server) {
          phase == :running(server)
        }
      }
      :running(owner) => is_wanted or phase == :leaving(owner, now)
      :leaving(_, _) | :gone => true
    }
  }
}

spec fn Hub.has_attended_to(self, name: Str, since: Hub, now: MonotonicTime) -> Bool {
  @has_taken_due_step(name, since, now) and not @holds_commands_needlessly(name)
}

// --- Held commands ---

// The character's commands are these, numbered on from `sent_count`, less some from the front.
spec fn goes_on_from(sent_count: Int, held: [Text], character: Character) -> Bool {
  count = character.commands.sent_count - sent_count
  0 <= count <= held.size and character.commands.held == held[count..]
}

spec fn Hub.keeps_commands(self, name: Str, since: Hub) -> Bool {
  if @characters.get(name) is some(after) {
    since.characters.get(name) is some(before)
      and goes_on_from(before.commands.sent_count, before.commands.held, after)
  }
}

// A server is running the character, which has commands held.
spec fn Hub.has_held_commands(self, name: Str) -> Bool {
  @characters.get(name) is some(character)
    and character.phase is :running(_)
    and not character.commands.held.is_empty()
}

spec fn Hub.holds_commands_for(self, server: Str, name: Str) -> Bool {
  @has_held_commands(name) and @owns(server, name)
}

spec fn Hub.may_hold_commands_for(self, server: Str) -> Bool {
  @zones.get(server) is some(zone)
    and (zone.window is not none or @mailroom.is_behind(zone.link, 256 << 10))
}

// A server is running the character, and yet it has commands held and awaits no turn for them.
spec fn Hub.holds_commands_needlessly(self, name: Str) -> Bool {
  @characters.get(name) is some(character)
    and not character.commands.held.is_empty()
    and character.phase is :running(owner)
    and not @awaits_command_turn(owner, name)
}

spec fn Hub.holds_no_more_commands_needlessly(self, since: Hub) -> Bool {
  every name: Text {
    not @holds_commands_needlessly(name) or since.holds_commands_needlessly(name)
  }
}

// --- Windows, and turns for commands ---

spec fn Hub.done_count(self, server: Str) -> Int? { @zones.get(server)?.window?.done_count }

spec fn Hub.keeps_window(self, server: Str, since: Hub) -> Bool {
  if since.zones.get(server)?.window is some(before) {
    @zones.get(server)?.window is some(after)
      and after.size == before.size
      and after.sent_count >= before.sent_count
  }
}

// If the server has a window, it has counted this many more commands as sent.
spec fn Hub.has_counted(self, server: Str, count: Int, since: Hub) -> Bool {
  if since.zones.get(server)?.window is some(before) {
    @zones.get(server)?.window is some(after) and after.sent_count == before.sent_count + count
  }
}

spec fn Hub.keeps_other_command_turns(self, name: Str, since: Hub) -> Bool {
  every server: Text {
    every other: Text {
      other == name
        or @awaits_command_turn(server, other) == since.awaits_command_turn(server, other)
    }
  }
}

// A character awaits a command turn at the server, which is keeping up and has room for more.
spec fn Hub.is_left_idle(self, server: Str) -> Bool {
  @zones.get(server) is some(zone)
    and zone.command_turns.first() is not none
    and not @mailroom.is_behind(zone.link, 256 << 10)
    and zone.window?.room() != 0
}

// --- Turns for handovers ---

spec fn is_handed_over_by(character: read Character?, server: Str) -> Bool {
  character is some(known) and known.handover() is some(handover) and handover.from == server
}

spec fn Hub.awaits_handover_turn(self, name: Str) -> Bool {
  @characters.get(name)?.awaits_handover_turn == true
}

spec fn Hub.changes_only_those_awaiting_handovers(self, since: Hub) -> Bool {
  every name: Text {
    @is_unchanged(name, since) or since.awaits_handover_turn(name)
  }
}

spec fn Zone.has_another_first_for_a_handover(self, name: Str) -> Bool {
  @handover_turns.first() is some(first) and first != name
}

// --- Leases, and servers that come and go ---

spec fn Hub.renewed_at(self, server: Str) -> MonotonicTime? { @zones.get(server)?.renewed_at }

// The server owns the character, and hasn't said that it has frozen it.
spec fn Hub.may_be_running(self, server: Str, name: Str) -> Bool {
  @owns(server, name) and @characters.get(name)?.phase is not some(:offered(_, _))
}

spec fn Hub.awaits_lease(self, name: Str, renewed_at: MonotonicTime) -> Bool {
  @characters.get(name)?.phase == :unowned(renewed_at + 4s, none)
}

// An unowned character is neither given an owner nor forgotten until any lease on it has run out.
spec fn Hub.respects_lease(self, name: Str, since: Hub, now: MonotonicTime) -> Bool {
  phase = since.characters.get(name)?.phase
  if phase is some(:unowned(not_before, _)) and now < not_before {
    @characters.get(name)?.phase == phase
  }
}

// If the server may have been running the character, it awaits that lease. If the server didn't own
// it, it keeps its owner, or goes on waiting for one.
spec fn Hub.has_parted(
  self,
  name: Str,
  server: Str,
  renewed_at: MonotonicTime,
  since: Hub,
) -> Bool {
  (not since.may_be_running(server, name) or @awaits_lease(name, renewed_at))
    and (since.owns(server, name)
      or (@characters.get(name)?.owner() == since.characters.get(name)?.owner()))
    and if since.characters.get(name)?.phase is some(:unowned(_, _)) {
      @characters.get(name)?.phase == since.characters.get(name)?.phase
    }
}

// It has the window that it asked for, with nothing done, has a new lease, and isn't draining.
spec fn Hub.has_fresh_connection(
  self,
  server: Str,
  window_size: WindowSize?,
  now: MonotonicTime,
) -> Bool {
  @zones.get(server)?.window?.size == window_size
    and (@done_count(server) else 0) == 0
    and @renewed_at(server) == now
    and @atlas.can_take_ground(server)
}

// Every server but this one keeps its connection, its window, its lease and its characters.
spec fn Hub.keeps_other_servers(self, server: Str, since: Hub) -> Bool {
  every other: Text {
    if other != server {
      @zones.get(other)?.link == since.zones.get(other)?.link
        and @keeps_window(other, since)
        and @done_count(other) == since.done_count(other)
        and @renewed_at(other) == since.renewed_at(other)
        and every name: Text { @owns(other, name) or not since.owns(other, name) }
    }
  }
}

// --- Draining ---

spec fn Hub.depends_on(self, name: Str, server: Str) -> Bool {
  @characters.get(name) is some(character) and character.depends_on(server)
}

spec fn Hub.is_needed(self, server: Str) -> Bool {
  any name: Text { @depends_on(name, server) }
}

spec fn Hub.is_kept_needlessly(self, server: Str) -> Bool {
  @atlas.draining.has(server)
    and not @is_needed(server)
    and @zones.get(server) is some(zone)
    and @mailroom.is_live(zone.link)
}

// The characters, their command turns and the map are as they were.
spec fn Hub.keeps_characters_and_map(self, since: Hub) -> Bool {
  identical(@characters, since.characters)
    and identical(@atlas, since.atlas)
    and every server: Text {
      every name: Text {
        @awaits_command_turn(server, name) == since.awaits_command_turn(server, name)
      }
    }
}

// --- What players are sent ---

spec fn Hub.is_owned_player(self, name: Str, link: Link, server: Str) -> Bool {
  @player(name) == link and @owns(server, name)
}

// Each of that server's players has been told, once, and no other player has been sent anything.
spec fn Hub.has_interrupted(self, server: Str, since: Hub) -> Bool {
  every link: Link {
    if since.mailroom.peer(link) is some(:player(name)) {
      if since.is_owned_player(name, link, server) {
        @mailroom.has_posted(link, "interrupted", since.mailroom)
      } else {
        @mailroom.is_untouched(link, since.mailroom)
      }
    }
  }
}

// No player's connection has been sent anything, ended or closed.
spec fn Hub.leaves_players_alone(self, since: Hub) -> Bool {
  every link: Link {
    if since.mailroom.peer(link) is some(:player(_)) {
      @mailroom.is_untouched(link, since.mailroom)
    }
  }
}
