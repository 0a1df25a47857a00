// All of the gateway's state, and what always holds of it. The parts say what each message does to
// it. None of them waits or touches a socket. What's to be sent goes into the mailroom, in the same
// change as its cause.
part hub_commands
part hub_draining
part hub_handovers
part hub_mail
part hub_operators
part hub_players
part hub_specs
part hub_steps
part hub_tick
part hub_zones

import shared_state { Table, Visitor }
import ./atlas { Atlas }
import ./character { Character, Order, Report, Rules, Surroundings, lease_wait }
import ./command_turns { CommandTurns }
import ./geometry { Axis, Coordinate, Point, Rectangle }
import ./handover_turns { HandoverTurn, HandoverTurns, stage_at }
import ./mailroom { Link, Mail, Mailroom, Task }
import ./protocol { OperatorRequest, ZoneMessage }
import ./window { Window, WindowSize }

pub data Settings { spawn: Point, rules: Rules }

data Zone {
  link: Link,
  window: Window?,
  command_turns: CommandTurns = CommandTurns(),
  handover_turns: HandoverTurns = HandoverTurns(),
  renewed_at: MonotonicTime,  // when its sign-in or its latest ping was heard
  is_let_go: Bool = false,    // It has been sent `bye drained`, and its connection is about to end.
}

fn Zone.visit_tables(edit self, edit visitor: Visitor) {
  @command_turns.visit_tables(edit visitor)
  @handover_turns.visit_tables(edit visitor)
}

pub type Hub {
  settings: Settings,
  started_at: MonotonicTime,
  pub readonly mailroom: Mailroom = Mailroom(),
  atlas: Frozen<Atlas> = Frozen.of(Atlas()),  // It's frozen so that a change needn't copy it.
  zones: Table<Text, Zone> = Table(),         // the servers that are connected
  characters: Table<Text, Character> = Table(),
  watchers: List<Link> = [],  // the operators who get news
  next_handover_id: Int = 1,
  has_map_changed: Bool = false,  // since the last tick
}
  // Each link that's kept leads to the right peer, so no two share one.
  claim every server: Text {
    if @zones.get(server) is some(zone) { @mailroom.peer(zone.link) == :zone(server) }
  }
  claim every name: Text {
    if @characters.get(name)?.player is some(link) { @mailroom.peer(link) == :player(name) }
  }
  claim every link in @watchers { @mailroom.peer(link) == :operator }
  claim every method except [connect_zone, add_zone, disconnect_zone, remove_zone] {
    identical(@atlas.online, old @atlas.online)
      and every server: Text { @zones.get(server)?.link == (old @zones).get(server)?.link }
  }

  // Only a connected server owns a character, is warned of one or can be given one.
  claim every server: Text { not @atlas.online.has(server) or @zones.has(server) }
  claim every name: Text {
    if @characters.get(name) is some(character) {
      every server: Text { not character.involves(server) or @zones.has(server) }
    }
  }

  // A server is let go only when no character depends on it, and none ever does again.
  claim every server: Text {
    if @zones.get(server) is some(zone) and zone.is_let_go {
      not @atlas.can_take_ground(server) and not @is_needed(server)
    }
  }

  // The margin and the other settings never change, and no handover's id comes round again.
  claim every method {
    @settings == old @settings and @started_at == old @started_at
  }
  claim every method { @next_handover_id >= old @next_handover_id }

  // Nothing else adds a command to a character's, and they leave only from the front, counted.
  claim every method except [connect_player, hear_player] {
    every name: Text { @keeps_commands(name, old self) }
  }

  // A server that's behind stays so until its own connection collects its mail.
  claim every method except [
    disconnect_zone,
    disconnect_player,
    disconnect_operator,
    collect_mail,
  ] { @mailroom.has_sent_nothing(old @mailroom) }

  // A connection that has been ended stays so, until it's closed.
  claim every method except [disconnect_zone, disconnect_player, disconnect_operator] {
    @mailroom.revives_none(old @mailroom)
  }

  // No handover, split or tick sends a player anything or ends their connection. The methods that
  // are left out here have their own claims.
  claim every method except [connect_player, sign_out, disconnect_player] {
    every name: Text { @player(name) == (old self).player(name) }
  }
  claim every method except [
    connect_player,
    disconnect_player,
    connect_zone,
    hear_zone,
    disconnect_zone,
    remove_zone,
    part_from,
    tell_player,
    visit_tables,
    collect_mail,
    end_mail,
    reject_line,
  ] { @leaves_players_alone(old self) }

  // A connection keeps the window that it asked for, and only its own lines make room in it.
  claim every method except [connect_zone, disconnect_zone, remove_zone] {
    every server: Text { @keeps_window(server, old self) }
  }
  claim every method except [
    connect_zone,
    add_zone,
    disconnect_zone,
    remove_zone,
    hear_zone,
    hear_done,
  ] {
    every server: Text { @done_count(server) == (old self).done_count(server) }
  }

  // Only a sign-in or a ping changes when a lease is taken to have been renewed.
  claim every method except [connect_zone, add_zone, disconnect_zone, remove_zone, hear_zone] {
    every server: Text { @renewed_at(server) == (old self).renewed_at(server) }
  }

  // No character is kept once it's gone.
  claim every name: Text { @characters.get(name)?.phase is not some(:gone) }

  // A server's count of handovers is exact, and within the limit.
  claim every server: Text {
    if @zones.get(server)?.handover_turns is some(turns) {
      turns.under_way_count == turns.under_way.size() and turns.under_way_count <= 64
    }
  }
  claim every server: Text {
    if @zones.get(server) is some(zone) {
      every name: Text {
        zone.handover_turns.under_way.has(name) == is_handed_over_by(@characters.get(name), server)
      }
    }
  }

  // A server knows of just the characters that await a handover turn there, so none is forgotten.
  claim every server: Text {
    if @zones.get(server) is some(zone) {
      every name: Text {
        zone.handover_turns.is_waiting(name)
          == (@awaits_handover_turn(name) and @owns(server, name))
      }
    }
  }

pub fn Hub.new(settings: Settings, now: MonotonicTime) -> Hub { Hub { settings, started_at: now } }

pub fn Hub.visit_tables(edit self, edit visitor: Visitor) {
  claim every link: Link { @mailroom.is_live(link) == (old @mailroom).is_live(link) }

  @mailroom.visit_tables(edit visitor)
  @zones.visit_with_rows(edit visitor, Zone.visit_tables)
  @characters.visit(edit visitor)
}
