// How characters take turns to begin their handovers.
part of hub

// If a whole crowd were frozen at once, its server might answer too late for every one of them.
const max_handovers_per_zone = 64

fn Zone.may_hand_over(self, name: Str) -> Bool {
  @outgoing_handovers < max_handovers_per_zone and (@handover_line.first() else name) == name
}

// A character keeps its place in a server's line for as long as that server holds it back.
fn update_handover_lines(edit zones: Table<Text, Zone>, name: Str, before: Text?, after: Text?) {
  proved require before is none or after is none or before == after
  claim every server: Text { zones.has(server) == (old zones).has(server) }
  claim every server: Text {
    if (old zones).get(server) is some(was) and zones.get(server) is some(zone) {
      identical(zone, Zone { ..was, handover_line: zone.handover_line }) and every other: Text {
        zone.handover_line.has(other)
          == if other == name and (before == server) != (after == server) {
            after == server
          } else {
            was.handover_line.has(other)
          }
      }
    }
  }

  match (before, after) {
    (none, some(server)) => zones.at_to_edit(server).handover_line.push_back(name)
    (some(server), none) => zones.at_to_edit(server).handover_line.remove(name)
    else => {}
  }
}

// Returns the character that has been held back longest, if this server may now hand it over.
fn Hub.next_handover_turn(self, server: Str) -> Text? {
  zone = @zones.at(server)
  if zone.outgoing_handovers < max_handovers_per_zone { zone.handover_line.first() } else { none }
}

// Each character leaves the line at its turn, even if it's no longer due a handover.
fn Hub.give_handover_turns(edit self, server: Str, now: MonotonicTime) {
  claim before Hub.take_step(_, _, cause, time) { cause is :check and time == now }
  claim @next_handover_turn(server) is none
  claim @changes_only_those_awaiting_handovers(old self)
    and @holds_no_more_commands_needlessly(old self)

  while @next_handover_turn(server) is some(name) {
    if @characters.at(name).held_back_by() != server { panic("it's in line, and isn't held back") }
    @advance(name, now)
  }
}

// A handover that has timed out, or lost its next server, has left a place free.
fn Hub.give_overdue_handover_turns(edit self, now: MonotonicTime) {
  claim before Hub.take_step(_, _, cause, time) { cause is :check and time == now }
  claim @changes_only_those_awaiting_handovers(old self)
    and @holds_no_more_commands_needlessly(old self)

  for server in @zones.keys_where((server, _) => @next_handover_turn(server) is not none) {
    @give_handover_turns(server, now)
  }
}
