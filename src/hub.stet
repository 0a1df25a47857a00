// All of the gateway's state, and what each message does to it. Nothing here waits or touches a
// socket. What's to be sent goes into the mailroom, in the same change as its cause.
part hub_operators, hub_players, hub_specs, hub_steps, hub_zones

import shared_state { KeyQueue, Table, Visitor }
import ./atlas { Atlas }
import ./character { Character, Order, Report, Rules, Surroundings, lease_wait }
import ./geometry { Axis, Coordinate, Point, Rectangle }
import ./mailroom { Link, Mail, Mailroom, Task }
import ./protocol { OperatorRequest, ZoneMessage }
import ./turns { Turns }
import ./window { Window, WindowSize }

// If a whole crowd were frozen at once, its server might answer too late for every one of them.
const max_handovers_per_zone = 64

pub data Settings { spawn: Point, rules: Rules }

data Zone {
  link: Link,
  window: Window?,
  turns: Turns = Turns(),     // for commands, while its window is full or it's behind in reading
  renewed_at: MonotonicTime,  // when its sign-in or its latest ping was heard
  is_let_go: Bool = false,    // It has been sent `bye drained`, and its connection is about to end.
  outgoing_handovers: Size = 0,
  departing: ProofOnly<SpecSet<Text>> = proof_only(SpecSet()),  // the characters that it counts
  handover_line: KeyQueue<Text> = KeyQueue(),  // the characters that are held back, in turn
}

fn Zone.visit_tables(edit self, edit visitor: Visitor) {
  @turns.visit_tables(edit visitor)
  @handover_line.visit(edit visitor)
}

pub type Hub {
  settings: Settings,
  started_at: MonotonicTime,
  pub readonly mailroom: Mailroom = Mailroom(),
  atlas: Frozen<Atlas> = Frozen.of(Atlas()),  // It's frozen so that a change needn't copy it.
  zones: Table<Text, Zone> = Table(),         // the servers that are connected
  characters: Table<Text, Character> = Table(),
  watchers: List<Link> = [],  // the operators who get news
  next_handover_id: Int = 1,
  has_map_changed: Bool = false,  // since the last tick
}
  // Each link that's kept leads to the right peer, so no two share one.
  claim every server: Text {
    if @zones.get(server) is some(zone) { @mailroom.peer(zone.link) == :zone(server) }
  }
  claim every name: Text {
    if @characters.get(name)?.player is some(link) { @mailroom.peer(link) == :player(name) }
  }
  claim every link in @watchers { @mailroom.peer(link) == :operator }
  claim every method except [connect_zone, add_zone, disconnect_zone, remove_zone] {
    identical(@atlas.online, old @atlas.online)
      and every server: Text { @zones.get(server)?.link == (old @zones).get(server)?.link }
  }

  // Only a connected server owns a character, is warned of one or can be given one.
  claim every server: Text { not @atlas.online.has(server) or @zones.has(server) }
  claim every name: Text {
    if @characters.get(name) is some(character) {
      every server: Text { not character.involves(server) or @zones.has(server) }
    }
  }

  // A server is let go only when no character depends on it, and none ever does again.
  claim every server: Text {
    if @zones.get(server) is some(zone) and zone.is_let_go {
      not @atlas.can_take_ground(server) and not @is_needed(server)
    }
  }

  // The margin and the other settings never change, and no handover's id comes round again.
  claim every method {
    @settings == old @settings and @started_at == old @started_at
  }
  claim every method { @next_handover_id >= old @next_handover_id }

  // Nothing else adds a command to a character's, and they leave only from the front, counted.
  claim every method except [connect_player, hear_player] {
    every name: Text { @keeps_commands(name, old self) }
  }

  // A server that's behind stays so until its own connection collects its mail.
  claim every method except [
    disconnect_zone,
    disconnect_player,
    disconnect_operator,
    collect_mail,
  ] { @mailroom.has_sent_nothing(old @mailroom) }

  // A connection that has been ended stays so, until it's closed.
  claim every method except [disconnect_zone, disconnect_player, disconnect_operator] {
    @mailroom.revives_none(old @mailroom)
  }

  // No handover, split or tick sends a player anything or ends their connection. The methods that
  // are left out here have their own claims.
  claim every method except [connect_player, sign_out, disconnect_player] {
    every name: Text { @player(name) == (old self).player(name) }
  }
  claim every method except [
    connect_player,
    disconnect_player,
    connect_zone,
    hear_zone,
    disconnect_zone,
    remove_zone,
    part_from,
    tell_player,
    visit_tables,
    collect_mail,
    end_mail,
    reject_line,
  ] { @leaves_players_alone(old self) }

  // A connection keeps the window that it asked for, and only its own lines make room in it.
  claim every method except [connect_zone, disconnect_zone, remove_zone] {
    every server: Text { @keeps_window(server, old self) }
  }
  claim every method except [
    connect_zone,
    add_zone,
    disconnect_zone,
    remove_zone,
    hear_zone,
    hear_done,
  ] {
    every server: Text { @done_count(server) == (old self).done_count(server) }
  }

  // Only a sign-in or a ping changes when a lease is taken to have been renewed.
  claim every method except [connect_zone, add_zone, disconnect_zone, remove_zone, hear_zone] {
    every server: Text { @renewed_at(server) == (old self).renewed_at(server) }
  }

  // No character is kept once it's gone.
  claim every name: Text { @characters.get(name)?.phase is not some(:gone) }

  // A server's count of handovers is exact, and within the limit.
  claim every server: Text {
    if @zones.get(server) is some(zone) {
      zone.outgoing_handovers == zone.departing.size() and zone.outgoing_handovers <= 64
    }
  }
  claim every server: Text {
    if @zones.get(server) is some(zone) {
      every name: Text {
        zone.departing.has(name) == is_departing(@characters.get(name), server)
      }
    }
  }

  // A server's line has just the characters that it's holding back, so none is forgotten.
  claim every server: Text {
    if @zones.get(server) is some(zone) {
      every name: Text {
        zone.handover_line.has(name) == (@characters.get(name)?.held_back_by() == server)
      }
    }
  }

pub fn Hub.new(settings: Settings, now: MonotonicTime) -> Hub { Hub { settings, started_at: now } }

pub fn Hub.visit_tables(edit self, edit visitor: Visitor) {
  claim every link: Link { @mailroom.is_live(link) == (old @mailroom).is_live(link) }

  @mailroom.visit_tables(edit visitor)
  @zones.visit_with_rows(edit visitor, Zone.visit_tables)
  @characters.visit(edit visitor)
}

// A server that has collected its mail is no longer behind, so the commands that waited come next.
pub fn Hub.collect_mail(edit self, link: Link, now: MonotonicTime) -> Mail {
  claim before Hub.take_step(_, _, cause, time) { cause is :check and time == now }
  claim result.is_last == not (old @mailroom).is_live(link)

  // No player or operator disturbs anyone by reading, or ends their own connection.
  claim if (old @mailroom).peer(link) is not some(:zone(_)) {
    @mailroom.touches_only(link, old @mailroom)
      and @mailroom.is_live(link) == (old @mailroom).is_live(link)
  } else {
    @leaves_players_alone(old self)
  }

  // Nobody is left in line, unless the server is behind again or its window is full.
  claim every server: Text {
    if @speaks_for(server, link) and not result.is_last { not @is_left_idle(server) }
  }

  mail = @mailroom.collect(link)
  if @mailroom.server(link) is some(server) and @speaks_for(server, link) and not mail.is_last {
    @give_turns(server, now)
  }

  mail
}

pub fn Hub.take_tasks_to_wake(edit self) -> List<Task> { @mailroom.take_tasks_to_wake() }

// For a connection that can't be written to, or has nothing more to say. Later mail is discarded.
pub fn Hub.end_mail(edit self, link: Link) {
  claim @mailroom.touches_only(link, old @mailroom)

  @mailroom.seal(link)
}

pub fn Hub.reject_line(edit self, link: Link) {
  claim @mailroom.touches_only(link, old @mailroom)

  @mailroom.end(link, "bad line")
}

// Does whatever has come due with time, or because the map has changed.
pub fn Hub.tick(edit self, now: MonotonicTime) {
  claim before Hub.take_step(_, _, cause, time) { cause is :check and time == now }
  claim every name: Text { @has_attended_to(name, old self, now) }

  // A draining server that no character depends on has its connection ended.
  claim every server: Text { not @is_kept_needlessly(server) }

  @review(now)
  @begin_overdue_handovers(now)
  @let_drained_servers_go()
}

// A handover that has timed out, or lost its next server, has left a place free.
fn Hub.begin_overdue_handovers(edit self, now: MonotonicTime) {
  claim before Hub.take_step(_, _, cause, time) { cause is :check and time == now }
  claim @changes_only_held_back(old self) and @holds_no_more_needlessly(old self)

  for server in @zones.keys_where((server, _) => @next_to_depart(server) is not none) {
    @begin_waiting_handovers(server, now)
  }
}

fn Hub.let_drained_servers_go(edit self) {
  claim every server: Text { not @is_kept_needlessly(server) }
  claim @keeps_characters_and_map(old self)

  servers = @atlas.draining.keys()
  for done, server in servers {
    invariant @keeps_characters_and_map(old self)
    invariant every other: Text { not @is_kept_needlessly(other) or servers[done..].has(other) }

    // One whose connection has been ended has been let go already, or is as good as lost.
    if @mailroom.is_ended(@zones.at(server).link) { continue }
    if @names_depending_on(server).is_empty() { @let_go(server) }
  }
}

fn Hub.names_depending_on(self, server: Str) -> List<Text> {
  claim every name: Text { result.has(name) == @depends_on(name, server) }

  @characters.keys_where((_, character) => character.depends_on(server))
}

// It stays draining until its connection has ended, so nothing can be given to it meanwhile.
fn Hub.let_go(edit self, server: Str) {
  proved require @atlas.draining.has(server) and not @is_needed(server)
  claim @keeps_characters_and_map(old self) and not @is_kept_needlessly(server)
  claim every link: Link { (old @mailroom).is_live(link) or not @mailroom.is_live(link) }

  edit zone = @zones.at_to_edit(server)
  zone.is_let_go = true
  @mailroom.end(zone.link, "drained")
  @tell_watchers("drained {server}")
}

fn Hub.review(edit self, now: MonotonicTime) {
  claim before Hub.take_step(_, _, cause, time) { cause is :check and time == now }
  claim every name: Text { @has_attended_to(name, old self, now) }

  review_all = replace(edit @has_map_changed, false)
  names = @names_to_review(review_all, now)
  for done, name in names {
    invariant every other: Text {
      if names[..done].has(other) {
        @has_attended_to(other, old self, now)
      } else {
        @characters.get(other) == (old @characters).get(other)
      }
    }

    if review_all or not @only_awaits_turn(name, now) { @advance(name, now) }
  }
}

fn Hub.names_to_review(self, review_all: Bool, now: MonotonicTime) -> List<Text> {
  claim every name: Text {
    result.has(name)
      == (@characters.get(name) is some(character)
        and (review_all or character.needs_attention(now, awaits_turn: false)))
  }

  claim every j, name in result { not result[..j].has(name) }

  @characters.keys_where(
    (_, character) => review_all or character.needs_attention(now, awaits_turn: false)
  )
}

// Whether the character is in line to send its commands, and has nothing else due.
fn Hub.only_awaits_turn(self, name: Str, now: MonotonicTime) -> Bool {
  character = @characters.at(name)
  character.phase is :running(owner)
    and @is_in_line(owner, name)
    and not character.needs_attention(now, awaits_turn: true)
}

fn Hub.is_in_line(self, server: Str, name: Str) -> Bool {
  @zones.get(server) is some(zone) and zone.turns.is_waiting(name)
}

fn Hub.announce_area(edit self, id: Size) {
  area = @atlas.areas[id]
  @tell_zone(area.server, "area {id} {area.bounds.words()}")
}

// A server that's offline has dropped all that it had, so there's nothing to tell it.
fn Hub.tell_zone(edit self, server: Str, take line: Text) {
  claim if @zones.get(server) is some(zone) {
    @mailroom.has_posted(zone.link, old line, old @mailroom)
      and @mailroom.touches_only(zone.link, old @mailroom)
  } else {
    identical(@mailroom, old @mailroom)
  }

  if @zones.get(server)?.link is some(link) { @mailroom.post(link, line) }
}

fn Hub.tell_player(edit self, name: Str, take line: Text) {
  claim if @player(name) is some(link) {
    @mailroom.has_posted(link, old line, old @mailroom)
      and @mailroom.touches_only(link, old @mailroom)
  } else {
    identical(@mailroom, old @mailroom)
  }

  if @characters.at(name).player is some(link) { @mailroom.post(link, line) }
}
