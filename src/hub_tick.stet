// What comes due with time, or because the map has changed.
part of hub

pub fn Hub.tick(edit self, now: MonotonicTime) {
  claim before Hub.take_step(_, _, cause, time) { cause is :check and time == now }
  claim every name: Text { @has_attended_to(name, old self, now) }

  // A draining server that no character depends on has its connection ended.
  claim every server: Text { not @is_kept_needlessly(server) }

  @review(now)
  @give_overdue_handover_turns(now)
  @let_drained_servers_go()
}

fn Hub.review(edit self, now: MonotonicTime) {
  claim before Hub.take_step(_, _, cause, time) { cause is :check and time == now }
  claim every name: Text { @has_attended_to(name, old self, now) }

  review_all = replace(edit @has_map_changed, false)
  names = @names_to_review(review_all, now)
  for done, name in names {
    invariant every other: Text {
      if names[..done].has(other) {
        @has_attended_to(other, old self, now)
      } else {
        @characters.get(other) == (old @characters).get(other)
          and (not @holds_commands_needlessly(other) or (old self).holds_commands_needlessly(other))
      }
    }

    @advance(name, now)
  }
}

fn Hub.names_to_review(self, review_all: Bool, now: MonotonicTime) -> List<Text> {
  claim every name: Text {
    result.has(name)
      == (@characters.get(name) is some(character)
        and (review_all or @needs_attention(name, character, now)))
  }

  claim every j, name in result { not result[..j].has(name) }

  @characters.keys_where((name, character) => review_all or @needs_attention(name, character, now))
}

// Commands that await a turn need nothing from a tick, since they go when their server has room.
fn Hub.needs_attention(self, name: Str, character: Character, now: MonotonicTime) -> Bool {
  claim if @characters.get(name) == character {
    result == (character.has_step_due(now) or @holds_commands_needlessly(name))
  }

  character.has_step_due(now)
    or (not character.commands.held.is_empty()
      and character.phase is :running(owner)
      and not @awaits_command_turn(owner, name))
}
