// What comes due with time, or because the map has changed.
part of hub

pub fn Hub.tick(edit self, now: MonotonicTime) {
  claim before Hub.take_step(_, _, cause, time) { cause is :check and time == now }
  claim every name: Text { @has_attended_to(name, old self, now) }

  // A draining server that no character depends on has its connection ended.
  claim every server: Text { not @is_kept_needlessly(server) }

  @review(now)
  @give_overdue_handover_turns(now)
  @let_drained_servers_go()
}

fn Hub.review(edit self, now: MonotonicTime) {
  claim before Hub.take_step(_, _, cause, time) { cause is :check and time == now }
  claim every name: Text { @has_attended_to(name, old self, now) }

  review_all = replace(edit @has_map_changed, false)
  names = @names_to_review(review_all, now)
  for done, name in names {
    invariant every other: Text {
      if names[..done].has(other) {
        @has_attended_to(other, old self, now)
      } else {
        @characters.get(other) == (old @characters).get(other)
      }
    }

    if review_all or not @only_awaits_command_turn(name, now) { @advance(name, now) }
  }
}

fn Hub.names_to_review(self, review_all: Bool, now: MonotonicTime) -> List<Text> {
  claim every name: Text {
    result.has(name)
      == (@characters.get(name) is some(character)
        and (review_all or character.needs_attention(now, awaits_turn: false)))
  }

  claim every j, name in result { not result[..j].has(name) }

  @characters.keys_where(
    (_, character) => review_all or character.needs_attention(now, awaits_turn: false)
  )
}

// Whether the character is in line to send its commands, and has nothing else due.
fn Hub.only_awaits_command_turn(self, name: Str, now: MonotonicTime) -> Bool {
  character = @characters.at(name)
  character.phase is :running(owner)
    and @awaits_command_turn(owner, name)
    and not character.needs_attention(now, awaits_turn: true)
}
