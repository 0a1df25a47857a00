// How characters take turns to begin their handovers.
part of hub

// Brings a server's turns up to date with a character's step. This isn't a method, since the hub's
// claims don't hold until it returns.
fn update_handover_turns(
  edit zones: Table<Text, Zone>,
  name: Str,
  before: HandoverTurn?,
  after: HandoverTurn?,
) {
  proved require before != after
  claim every server: Text { zones.has(server) == (old zones).has(server) }
  claim every server: Text {
    if (old zones).get(server) is some(was) and zones.get(server) is some(zone) {
      identical(zone, Zone { ..was, handover_turns: zone.handover_turns })
        and zone.handover_turns.has_moved(
          name,
          stage_at(server, before),
          stage_at(server, after),
          was.handover_turns,
        )
    }
  }

  if before is some(turn) {
    zones.at_to_edit(turn.server).handover_turns.remove(name, turn.stage)
  }

  if after is some(turn) {
    zones.at_to_edit(turn.server).handover_turns.add(name, turn.stage)
  }
}

// Returns the character that has waited longest, if this server may now hand it over.
fn Hub.next_handover_turn(self, server: Str) -> Text? {
  turns = @zones.at(server).handover_turns
  if turns.has_room() { turns.first() } else { none }
}

// Each character stops waiting at its turn, even if it's no longer due a handover.
fn Hub.give_handover_turns(edit self, server: Str, now: MonotonicTime) {
  claim before Hub.take_step(_, _, cause, time) { cause is :check and time == now }
  claim @next_handover_turn(server) is none
  claim @changes_only_those_awaiting_handovers(old self)
    and @holds_no_more_commands_needlessly(old self)

  while @next_handover_turn(server) is some(name) {
    if @characters.at(name).handover_turn() != (HandoverTurn { server, stage: :waiting }) {
      panic("its turn has come, and it isn't waiting")
    }

    @advance(name, now)
  }
}

// A handover that has timed out, or lost its next server, has left a place free.
fn Hub.give_overdue_handover_turns(edit self, now: MonotonicTime) {
  claim before Hub.take_step(_, _, cause, time) { cause is :check and time == now }
  claim @changes_only_those_awaiting_handovers(old self)
    and @holds_no_more_commands_needlessly(old self)

  for server in @zones.keys_where((server, _) => @next_handover_turn(server) is not none) {
    @give_handover_turns(server, now)
  }
}
