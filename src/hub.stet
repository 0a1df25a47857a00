// All of the gateway's state, and what each message does to it. Nothing here waits or touches a
// socket. What's to be sent goes into the mailroom, in the same change as its cause.
part hub_operators, hub_specs, hub_steps

import shared_state { KeyQueue, Table, Visitor }
import ./atlas { Atlas }
import ./character { Character, Order, Report, Rules, Surroundings, lease_wait }
import ./geometry { Axis, Coordinate, Point, Rectangle }
import ./mailroom { Link, Mail, Mailroom, Task }
import ./protocol { OperatorRequest, ZoneMessage }
import ./turns { Turns }
import ./window { Window, WindowSize }

const max_zone_backlog = 64 << 20
const max_player_backlog = 256 << 10

// Commands are held while their server's window is full or it's this many bytes behind, and a
// player's connection isn't read while this many are held. So a flood slows its sender, and nothing
// has to be dropped.
const busy_zone_backlog = 256 << 10
const max_held_commands = 64

// If a whole crowd were frozen at once, its server might answer too late for every one of them.
const max_handovers_per_zone = 64

pub data Settings { spawn: Point, rules: Rules }

// Whether the hub takes a connection's next line now, later or never.
pub type Intake = open | paused | closed

data Zone {
  link: Link,
  window: Window?,
  turns: Turns = Turns(),     // for commands, while its window is full or it's behind in reading
  renewed_at: MonotonicTime,  // when its sign-in or its latest ping was heard
  is_let_go: Bool = false,    // It has been sent `bye drained`, and its connection is about to end.
  outgoing_handovers: Size = 0,
  departing: ProofOnly<SpecSet<Text>> = proof_only(SpecSet()),  // the characters that it counts
  handover_line: KeyQueue<Text> = KeyQueue(),  // the characters that are held back, in turn
}

fn Zone.visit_tables(edit self, edit visitor: Visitor) {
  @turns.visit_tables(edit visitor)
  @handover_line.visit(edit visitor)
}

pub type Hub {
  settings: Settings,
  started_at: MonotonicTime,
  pub readonly mailroom: Mailroom = Mailroom(),
  atlas: Frozen<Atlas> = Frozen.of(Atlas()),  // It's frozen so that a change needn't copy it.
  zones: Table<Text, Zone> = Table(),         // the servers that are connected
  characters: Table<Text, Character> = Table(),
  watchers: List<Link> = [],  // the operators who get news
  next_handover_id: Int = 1,
  has_map_changed: Bool = false,  // since the last tick
}
  // Each link that's kept leads to the right peer, so no two share one.
  claim every server: Text {
    if @zones.get(server) is some(zone) { @mailroom.peer(zone.link) == :zone(server) }
  }
  claim every name: Text {
    if @characters.get(name)?.player is some(link) { @mailroom.peer(link) == :player(name) }
  }
  claim every link in @watchers { @mailroom.peer(link) == :operator }
  claim every method except [connect_zone, add_zone, disconnect_zone, remove_zone] {
    identical(@atlas.online, old @atlas.online)
      and every server: Text { @zones.get(server)?.link == (old @zones).get(server)?.link }
  }

  // Only a connected server owns a character, is warned of one or can be given one.
  claim every server: Text { not @atlas.online.has(server) or @zones.has(server) }
  claim every name: Text {
    if @characters.get(name) is some(character) {
      every server: Text { not character.involves(server) or @zones.has(server) }
    }
  }

  // A server is let go only when no character depends on it, and none ever does again.
  claim every server: Text {
    if @zones.get(server) is some(zone) and zone.is_let_go {
      not @atlas.can_take_ground(server) and not @is_needed(server)
    }
  }

  // The margin and the other settings never change, and no handover's id comes round again.
  claim every method {
    @settings == old @settings and @started_at == old @started_at
  }
  claim every method { @next_handover_id >= old @next_handover_id }

  // Nothing else adds a command to a character's, and they leave only from the front, counted.
  claim every method except [connect_player, hear_player] {
    every name: Text { @keeps_commands(name, old self) }
  }

  // A server that's behind stays so until its own connection collects its mail.
  claim every method except [
    disconnect_zone,
    disconnect_player,
    disconnect_operator,
    collect_mail,
  ] { @mailroom.has_sent_nothing(old @mailroom) }

  // A connection that has been ended stays so, until it's closed.
  claim every method except [disconnect_zone, disconnect_player, disconnect_operator] {
    @mailroom.revives_none(old @mailroom)
  }

  // No handover, split or tick sends a player anything or ends their connection. The methods that
  // are left out here have their own claims.
  claim every method except [connect_player, sign_out, disconnect_player] {
    every name: Text { @player(name) == (old self).player(name) }
  }
  claim every method except [
    connect_player,
    disconnect_player,
    connect_zone,
    hear_zone,
    disconnect_zone,
    remove_zone,
    part_from,
    tell_player,
    visit_tables,
    collect_mail,
    end_mail,
    reject_line,
  ] { @leaves_players_alone(old self) }

  // A connection keeps the window that it asked for, and only its own lines make room in it.
  claim every method except [connect_zone, disconnect_zone, remove_zone] {
    every server: Text { @keeps_window(server, old self) }
  }
  claim every method except [
    connect_zone,
    add_zone,
    disconnect_zone,
    remove_zone,
    hear_zone,
    hear_done,
  ] {
    every server: Text { @done_count(server) == (old self).done_count(server) }
  }

  // Only a sign-in or a ping changes when a lease is taken to have been renewed.
  claim every method except [connect_zone, add_zone, disconnect_zone, remove_zone, hear_zone] {
    every server: Text { @renewed_at(server) == (old self).renewed_at(server) }
  }

  // No character is kept once it's gone.
  claim every name: Text { @characters.get(name)?.phase is not some(:gone) }

  // A server's count of handovers is exact, and within the limit.
  claim every server: Text {
    if @zones.get(server) is some(zone) {
      zone.outgoing_handovers == zone.departing.size() and zone.outgoing_handovers <= 64
    }
  }
  claim every server: Text {
    if @zones.get(server) is some(zone) {
      every name: Text {
        zone.departing.has(name) == is_departing(@characters.get(name), server)
      }
    }
  }

  // A server's line has just the characters that it's holding back, so none is forgotten.
  claim every server: Text {
    if @zones.get(server) is some(zone) {
      every name: Text {
        zone.handover_line.has(name) == (@characters.get(name)?.held_back_by() == server)
      }
    }
  }

pub fn Hub.new(settings: Settings, now: MonotonicTime) -> Hub { Hub { settings, started_at: now } }

pub fn Hub.visit_tables(edit self, edit visitor: Visitor) {
  claim every link: Link { @mailroom.is_live(link) == (old @mailroom).is_live(link) }

  @mailroom.visit_tables(edit visitor)
  @zones.visit_with_rows(edit visitor, Zone.visit_tables)
  @characters.visit(edit visitor)
}

// A server that has collected its mail is no longer behind, so the commands that waited come next.
pub fn Hub.collect_mail(edit self, link: Link, now: MonotonicTime) -> Mail {
  claim before Hub.take_step(_, _, cause, time) { cause is :check and time == now }
  claim result.is_last == not (old @mailroom).is_live(link)

  // No player or operator disturbs anyone by reading, or ends their own connection.
  claim if (old @mailroom).peer(link) is not some(:zone(_)) {
    @mailroom.touches_only(link, old @mailroom)
      and @mailroom.is_live(link) == (old @mailroom).is_live(link)
  } else {
    @leaves_players_alone(old self)
  }

  // Nobody is left in line, unless the server is behind again or its window is full.
  claim every server: Text {
    if @speaks_for(server, link) and not result.is_last { not @is_left_idle(server) }
  }

  mail = @mailroom.collect(link)
  if @mailroom.server(link) is some(server) and @speaks_for(server, link) and not mail.is_last {
    @give_turns(server, now)
  }

  mail
}

pub fn Hub.take_tasks_to_wake(edit self) -> List<Task> { @mailroom.take_tasks_to_wake() }

// For a connection that can't be written to, or has nothing more to say. Later mail is discarded.
pub fn Hub.end_mail(edit self, link: Link) {
  claim @mailroom.touches_only(link, old @mailroom)

  @mailroom.seal(link)
}

pub fn Hub.reject_line(edit self, link: Link) {
  claim @mailroom.touches_only(link, old @mailroom)

  @mailroom.end(link, "bad line")
}

// A new connection replaces an old one, and starts with no characters. The old server may only be
// cut off, and still running them, so they wait for what's left of its lease.
pub fn Hub.connect_zone(
  edit self,
  server: Str,
  window_size: WindowSize?,
  now: MonotonicTime,
) -> Link {
  claim @speaks_for(server, result) and (old @mailroom).peer(result) is none
  claim @has_fresh_connection(server, window_size, now)
  claim if (old @zones).get(server)?.link is some(replaced) { not @mailroom.is_live(replaced) }

  // No area changes, and no other server loses its connection or a character.
  claim identical(@atlas.areas, old @atlas.areas) and @keeps_other_servers(server, old self)
  claim @has_interrupted(server, old self)

  // Nobody is given a character that the old server may still be running.
  claim if (old self).renewed_at(server) is some(renewed_at) and now < renewed_at + 4s {
    every name: Text {
      if (old self).may_be_running(server, name) { @awaits_lease(name, renewed_at) }
    }
  }

  // No character finds the server offline.
  claim before Hub.take_step(hub, _, cause, time) {
    time == now and match cause {
      :check => hub.atlas.online.has(server)
      :loss(lost, renewed_at) => lost == server and (old self).renewed_at(server) == renewed_at
      :report(_, _) => false
    }
  }

  var names = List<Text>()
  if @zones.get(server)?.link is some(replaced) {
    renewed_at = @zones.at(server).renewed_at
    @mailroom.end(replaced, "replaced")
    @tell_watchers("replaced {server}")
    names = @remove_zone(server, renewed_at, now)
  } else {
    @tell_watchers("up {server}")
  }

  // No character is checked until the server is back, so none finds its areas offline.
  link = @add_zone(server, window_size, now)
  @advance_each(names, now)
  link
}

fn Hub.add_zone(edit self, server: Str, window_size: WindowSize?, now: MonotonicTime) -> Link {
  proved require not @zones.has(server)
  claim @speaks_for(server, result) and (old @mailroom).peer(result) is none
  claim @has_fresh_connection(server, window_size, now) and identical(@characters, old @characters)
  claim identical(@atlas.areas, old @atlas.areas) and @keeps_other_servers(server, old self)
  claim @mailroom.touches_only(result, old @mailroom)

  link = @mailroom.open(:zone(server), max_zone_backlog)
  window = window_size.map(size => Window(size))
  @zones.put(server, Zone { link, window, renewed_at: now })
  @atlas.edit_value(atlas => atlas.connect(server))
  @has_map_changed = true
  for id, area in copy @atlas.areas {
    invariant @mailroom.touches_only(link, old @mailroom)

    if area.server == server { @announce_area(id) }
  }

  @mailroom.post(link, "welcome {server}")
  link
}

pub fn Hub.disconnect_zone(edit self, server: Str, link: Link, now: MonotonicTime) {
  require @mailroom.is_for(link, :zone(server))

  spec is_lost = (old self).speaks_for(server, link)
  claim if is_lost {
    every name: Text { not @involves(name, server) }
  }

  // The end of any other connection takes nothing from the server.
  claim if not is_lost {
    identical(self, Hub { ..old self, mailroom: @mailroom })
      and @mailroom.touches_only(link, old @mailroom)
  }

  claim before Hub.take_step(_, _, cause, time) {
    time == now
      and (cause is :check or (cause is :loss(lost, since) and lost == server and since == now))
  }

  claim if is_lost { @has_interrupted(server, old self) }

  if @speaks_for(server, link) {
    @tell_watchers("down {server}")
    names = @remove_zone(server, renewed_at: now, now)
    @advance_each(names, now)
  }

  @mailroom.close(link)
}

// Returns the characters that the server had a part in, which are then due a check.
fn Hub.remove_zone(
  edit self,
  server: Str,
  renewed_at: MonotonicTime,
  now: MonotonicTime,
) -> List<Text> {
  claim not @zones.has(server) and @has_interrupted(server, old self)
  claim identical(@atlas.areas, old @atlas.areas) and @keeps_other_servers(server, old self)
  claim every name: Text {
    if (old self).may_be_running(server, name) { @awaits_lease(name, renewed_at) }
  }

  @atlas.edit_value(atlas => atlas.disconnect(server))
  names = @names_involving(server)
  for done, name in names {
    invariant not @atlas.online.has(server)
    invariant every other: Text { not @involves(other, server) or names[done..].has(other) }
    invariant every other: Text { @player(other) == (old self).player(other) }
    invariant every other: Text { not @owns(server, other) or (old self).owns(server, other) }
    invariant @keeps_other_servers(server, old self)
    invariant every other: Text {
      if (old self).may_be_running(server, other) {
        @may_be_running(server, other) or @awaits_lease(other, renewed_at)
      }
    }

    invariant every to: Link {
      if (old @mailroom).peer(to) is some(:player(other)) {
        if (old self).is_owned_player(other, to, server) and not @owns(server, other) {
          @mailroom.has_posted(to, "interrupted", old @mailroom)
        } else {
          @mailroom.is_untouched(to, old @mailroom)
        }
      }
    }

    @part_from(server, name, renewed_at, now)
  }

  @zones.remove(server)
  names
}

fn Hub.advance_each(edit self, names: [Text], now: MonotonicTime) {
  claim every name: Text { @respects_lease(name, old self, now) }
  claim every server: Text {
    every name: Text { @owns(server, name) or not (old self).owns(server, name) }
  }

  for name in names { @advance(name, now) }
}

// Frees one character from a server that has been lost or replaced.
fn Hub.part_from(edit self, server: Str, name: Str, renewed_at: MonotonicTime, now: MonotonicTime) {
  proved require not @atlas.online.has(server)
  claim @changes_only(name, old self) and not @involves(name, server)
  claim @has_parted(name, server, renewed_at, old self)
  claim every link: Link {
    if (old @mailroom).peer(link) is some(:player(_)) {
      if (old self).is_owned_player(name, link, server) {
        @mailroom.has_posted(link, "interrupted", old @mailroom)
      } else {
        @mailroom.is_untouched(link, old @mailroom)
      }
    }
  }

  if @characters.at(name).owner() == server { @tell_player(name, "interrupted") }
  @take_step(name, :loss(server, renewed_at), now)
  @deliver(name)
}

fn Hub.names_involving(self, server: Str) -> List<Text> {
  claim every name: Text { not @involves(name, server) or result.has(name) }

  @characters.keys_where((_, character) => character.involves(server))
}

// Whether this is the server's current connection.
pub fn Hub.speaks_for(self, server: Str, link: Link) -> Bool { @zones.get(server)?.link == link }

// Returns false for a `done` that makes a bad line.
pub fn Hub.hear_zone(
  edit self,
  server: Str,
  link: Link,
  message: ZoneMessage,
  now: MonotonicTime,
) -> Bool {
  // Only its current connection speaks for a server.
  spec is_heard = (old self).speaks_for(server, link)
  claim if not is_heard { identical(self, old self) }

  // A report is put to the character that it names, as coming from this server.
  claim before Hub.take_step(_, subject, cause, time) {
    time == now and match message {
      :report(name, report) => cause is :check
        or (cause is :report(from, said) and subject == name and from == server and said == report)
      :done(_) => cause is :check
      else => false
    }
  }

  claim if is_heard and message is :report(name, _) and (old @characters).has(name) {
    Character.hear called
  }

  claim if message is :report(name, _) {
    every other: Text {
      other == name or @is_unchanged(other, old self) or (old self).is_held_back(other)
    }
  } else if message is :done(_) {
    every name: Text {
      @is_unchanged(name, old self) or (old self).holds_for(server, name)
    }
  } else {
    identical(@characters, old @characters)
  }

  // A ping is answered at once, however many commands are waiting.
  claim if is_heard and message is :ping { @mailroom.has_posted(link, "pong", old @mailroom) }

  // Its lease is counted from that ping.
  claim every other: Text {
    @renewed_at(other)
      == if is_heard and other == server and message is :ping {
        now
      } else {
        (old self).renewed_at(other)
      }
  }

  // Commands count as done only on their own server's word.
  claim every other: Text {
    @done_count(other)
      == if is_heard and result and other == server and message is :done(count) {
        count
      } else {
        (old self).done_count(other)
      }
  }

  // An event from a character's owner reaches its player, and nothing else reaches any player.
  claim if is_heard
      and message is :tell(name, event)
      and (old self).owns(server, name)
      and (old self).player(name) is some(player) {
    @mailroom.has_posted(player, "event {event}", old @mailroom)
      and @mailroom.touches_only(player, old @mailroom)
  } else {
    @leaves_players_alone(old self)
  }

  if not @speaks_for(server, link) { return true }
  match message {
    :ping => {
      @zones.at_to_edit(server).renewed_at = now
      @tell_zone(server, "pong")
    }
    :done(count) => return @hear_done(server, count, now)
    :claim_area(bounds) => @claim_area(server, bounds)
    :report(name, report) => if @characters.has(name) {
      handover = @characters.at(name).handover()
      @take_step(name, :report(server, report), now)
      @advance(name, now)
      if handover is some(earlier) { @begin_waiting_handovers(earlier.from, now) }
    }
    :tell(name, event) => if @characters.get(name)?.owner() == server {
      @tell_player(name, "event {event}")
    }
  }

  true
}

fn Hub.hear_done(edit self, server: Str, count: Int, now: MonotonicTime) -> Bool {
  edit window = @zones.at_to_edit(server).window else return false
  if not window.hear_done(count) { return false }
  @give_turns(server, now)
  true
}

fn Hub.claim_area(edit self, server: Str, bounds: Rectangle) {
  id = @atlas.edit_value(atlas => atlas.claim_area(server, bounds)) catch refusal {
    return @tell_zone(server, "error {refusal.words}")
  }

  @has_map_changed = true
  @announce_area(id)
}

// A new connection takes the character over from an old one, which may be dead without knowing it.
pub fn Hub.connect_player(edit self, name: Str, now: MonotonicTime) -> Link {
  claim before Hub.take_step(_, _, cause, time) { cause is :check and time == now }
  claim (old @mailroom).peer(result) is none and @player(name) == result
  claim every other: Text { other == name or @player(other) == (old self).player(other) }

  // A character that's still here keeps its commands and its owner.
  claim @changes_only(name, old self)
  claim if (old @characters).has(name) { @keeps_commands(name, old self) }
  claim every server: Text { @owns(server, name) or not (old self).owns(server, name) }

  // A newcomer waits for the leases of any gateway that ran before this one.
  claim if not (old @characters).has(name) and now < @started_at + 4s {
    @characters.get(name)?.phase == :unowned(@started_at + 4s, none)
  }

  // The new connection may fall 256 KB behind.
  claim before Mailroom.open(_, _, max_size) { max_size == 256 << 10 }

  // It ends the connection that it replaces, and no other.
  claim every link: Link {
    if (old self).player(name) == link {
      not @mailroom.is_live(link)
    } else if (old @mailroom).peer(link) is some(:player(_)) {
      @mailroom.is_untouched(link, old @mailroom)
    }
  }

  link = @mailroom.open(:player(name), max_player_backlog)
  @mailroom.post(link, "welcome {name}")

  // A server may still hold a lease from the gateway that ran before this one.
  newcomer = Character(@settings.spawn, not_before: @started_at + lease_wait)
  edit character = @characters.get_or_insert(name, newcomer)
  if replace(edit character.player, link) is some(replaced) { @mailroom.end(replaced, "replaced") }
  @advance(name, now)
  link
}

// The connection has no more commands to give. It stays open for the mail that's waiting, which the
// character doesn't wait for.
pub fn Hub.sign_out(edit self, name: Str, link: Link, now: MonotonicTime) {
  claim before Hub.take_step(_, _, cause, time) { cause is :check and time == now }

  // The end of a session that was replaced takes nothing from the new one.
  claim every other: Text {
    @player(other)
      == if (old self).player(other) == link and other == name {
        none
      } else {
        (old self).player(other)
      }
  }

  // If its last command has been delivered, the character is put away at once.
  claim if (old self).player(name) == link
      and (old @characters).get(name) is some(before)
      and before.phase is :running(owner)
      and before.commands.held.is_empty() {
    @characters.get(name)?.phase == :leaving(owner, now)
  }

  if not @is_playing(name, link) { return }
  @characters.at_to_edit(name).player = none
  @advance(name, now)
}

pub fn Hub.disconnect_player(edit self, name: Str, link: Link, now: MonotonicTime) {
  require @mailroom.is_for(link, :player(name))

  claim before Hub.take_step(_, _, cause, time) { cause is :check and time == now }

  // The end of a connection that was replaced takes nothing from the new one.
  claim every other: Text {
    @player(other) == if (old self).player(other) == link { none } else { (old self).player(other) }
  }

  claim every other: Link {
    if other != link and (old @mailroom).peer(other) is some(:player(_)) {
      @mailroom.is_untouched(other, old @mailroom)
    }
  }

  @sign_out(name, link, now)
  @mailroom.close(link)
}

pub fn Hub.intake(self, name: Str, link: Link) -> Intake {
  if not @is_playing(name, link) { :closed } else if @has_room_for(name) { :open } else { :paused }
}

// Whether another of this player's commands can be held.
fn Hub.has_room_for(self, name: Str) -> Bool {
  (@characters.get(name)?.commands.held.size else 0) < max_held_commands
}

pub fn Hub.hear_player(edit self, name: Str, link: Link, command: Str, now: MonotonicTime) {
  claim before Hub.take_step(_, _, cause, time) { cause is :check and time == now }

  // Only its current connection commands a character, and the command joins the end of its queue.
  claim if (old self).player(name) == link {
    @changes_only(name, old self)
      and (old @characters).get(name) is some(before)
      and @characters.get(name) is some(after)
      and goes_on_from(before.commands.sent_count, before.commands.held + [command], after)
  } else {
    identical(self, old self)
  }

  if not @is_playing(name, link) { return }
  @characters.at_to_edit(name).hold(command)
  @advance(name, now)
}

fn Hub.is_playing(self, name: Str, link: Link) -> Bool { @characters.get(name)?.player == link }

// Does whatever has come due with time, or because the map has changed.
pub fn Hub.tick(edit self, now: MonotonicTime) {
  claim before Hub.take_step(_, _, cause, time) { cause is :check and time == now }
  claim every name: Text { @has_attended_to(name, old self, now) }

  // A draining server that no character depends on has its connection ended.
  claim every server: Text { not @is_kept_needlessly(server) }

  @review(now)
  @begin_overdue_handovers(now)
  @let_drained_servers_go()
}

// A handover that has timed out, or lost its next server, has left a place free.
fn Hub.begin_overdue_handovers(edit self, now: MonotonicTime) {
  claim before Hub.take_step(_, _, cause, time) { cause is :check and time == now }
  claim @changes_only_held_back(old self) and @holds_no_more_needlessly(old self)

  for server in @zones.keys_where((server, _) => @next_to_depart(server) is not none) {
    @begin_waiting_handovers(server, now)
  }
}

fn Hub.let_drained_servers_go(edit self) {
  claim every server: Text { not @is_kept_needlessly(server) }
  claim @keeps_characters_and_map(old self)

  servers = @atlas.draining.keys()
  for done, server in servers {
    invariant @keeps_characters_and_map(old self)
    invariant every other: Text { not @is_kept_needlessly(other) or servers[done..].has(other) }

    // One whose connection has been ended has been let go already, or is as good as lost.
    if @mailroom.is_ended(@zones.at(server).link) { continue }
    if @names_depending_on(server).is_empty() { @let_go(server) }
  }
}

fn Hub.names_depending_on(self, server: Str) -> List<Text> {
  claim every name: Text { result.has(name) == @depends_on(name, server) }

  @characters.keys_where((_, character) => character.depends_on(server))
}

// It stays draining until its connection has ended, so nothing can be given to it meanwhile.
fn Hub.let_go(edit self, server: Str) {
  proved require @atlas.draining.has(server) and not @is_needed(server)
  claim @keeps_characters_and_map(old self) and not @is_kept_needlessly(server)
  claim every link: Link { (old @mailroom).is_live(link) or not @mailroom.is_live(link) }

  edit zone = @zones.at_to_edit(server)
  zone.is_let_go = true
  @mailroom.end(zone.link, "drained")
  @tell_watchers("drained {server}")
}

fn Hub.review(edit self, now: MonotonicTime) {
  claim before Hub.take_step(_, _, cause, time) { cause is :check and time == now }
  claim every name: Text { @has_attended_to(name, old self, now) }

  review_all = replace(edit @has_map_changed, false)
  names = @names_to_review(review_all, now)
  for done, name in names {
    invariant every other: Text {
      if names[..done].has(other) {
        @has_attended_to(other, old self, now)
      } else {
        @characters.get(other) == (old @characters).get(other)
      }
    }

    if review_all or not @only_awaits_turn(name, now) { @advance(name, now) }
  }
}

fn Hub.names_to_review(self, review_all: Bool, now: MonotonicTime) -> List<Text> {
  claim every name: Text {
    result.has(name)
      == (@characters.get(name) is some(character)
        and (review_all or character.needs_attention(now, awaits_turn: false)))
  }

  claim every j, name in result { not result[..j].has(name) }

  @characters.keys_where(
    (_, character) => review_all or character.needs_attention(now, awaits_turn: false)
  )
}

// Whether the character is in line to send its commands, and has nothing else due.
fn Hub.only_awaits_turn(self, name: Str, now: MonotonicTime) -> Bool {
  character = @characters.at(name)
  character.phase is :running(owner)
    and @is_in_line(owner, name)
    and not character.needs_attention(now, awaits_turn: true)
}

fn Hub.is_in_line(self, server: Str, name: Str) -> Bool {
  @zones.get(server) is some(zone) and zone.turns.is_waiting(name)
}

fn Hub.announce_area(edit self, id: Size) {
  area = @atlas.areas[id]
  @tell_zone(area.server, "area {id} {area.bounds.words()}")
}

// A server that's offline has dropped all that it had, so there's nothing to tell it.
fn Hub.tell_zone(edit self, server: Str, take line: Text) {
  claim if @zones.get(server) is some(zone) {
    @mailroom.has_posted(zone.link, old line, old @mailroom)
      and @mailroom.touches_only(zone.link, old @mailroom)
  } else {
    identical(@mailroom, old @mailroom)
  }

  if @zones.get(server)?.link is some(link) { @mailroom.post(link, line) }
}

fn Hub.tell_player(edit self, name: Str, take line: Text) {
  claim if @player(name) is some(link) {
    @mailroom.has_posted(link, old line, old @mailroom)
      and @mailroom.touches_only(link, old @mailroom)
  } else {
    identical(@mailroom, old @mailroom)
  }

  if @characters.at(name).player is some(link) { @mailroom.post(link, line) }
}
