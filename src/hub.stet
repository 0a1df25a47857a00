// All of the gateway's state, and what each message does to it. Nothing here waits or touches a
// socket. What's to be sent goes into the mailroom, in the same change as its cause.
part hub_operators

import shared_state { Table, Visitor }
import ./atlas { Atlas }
import ./character { Character, Order, Rules, Surroundings, lease_wait }
import ./geometry { Axis, Coordinate, Point }
import ./mailroom { Link, Mail, Mailroom }
import ./protocol { OperatorRequest, ZoneMessage }

const max_zone_backlog = 64 << 20
const max_player_backlog = 256 << 10

// Commands are held while their server is this many bytes behind, and a player's connection isn't
// read while this many are held. So a flood slows its sender, and nothing has to be dropped.
const busy_zone_backlog = 256 << 10
const max_held_commands = 64

// If a whole crowd were frozen at once, its server might answer too late for every one of them.
const max_handovers_per_zone = 64

pub data Settings { spawn: Point, rules: Rules }

// Whether the hub takes a connection's next line now, later or never.
pub type Intake = open | paused | closed

data Zone { link: Link, outgoing_handovers: Size = 0 }

pub type Hub {
  settings: Settings,
  started_at: MonotonicTime,
  pub readonly mailroom: Mailroom = Mailroom(),
  atlas: Frozen<Atlas> = Frozen.of(Atlas()),  // It's frozen so that a change needn't copy it.
  zones: Table<Text, Zone> = Table(),         // the servers that are connected
  characters: Table<Text, Character> = Table(),
  watchers: List<Link> = [],  // the operators who get news
  next_handover_id: Int = 1,
  has_map_changed: Bool = false,  // since the last tick
}

pub fn Hub.new(settings: Settings, now: MonotonicTime) -> Hub { Hub { settings, started_at: now } }

pub fn Hub.visit_tables(edit self, edit visitor: Visitor) {
  @mailroom.visit_tables(edit visitor)
  @zones.visit(edit visitor)
  @characters.visit(edit visitor)
}

pub fn Hub.collect_mail(edit self, link: Link) -> Mail { @mailroom.collect(link) }

pub fn Hub.take_links_to_wake(edit self) -> List<Link> { @mailroom.take_links_to_wake() }

// For a peer that has hung up, and whose last lines are still being read.
pub fn Hub.discard_later_mail(edit self, link: Link) { @mailroom.end(link, "hung up") }

// Returns none if a server of that name is already connected.
pub fn Hub.connect_zone(edit self, server: Str) -> Link? {
  if @zones.has(server) { return none }
  link = @mailroom.open(:zone(server), max_zone_backlog)
  @zones.put(server, Zone { link })
  @atlas.edit_value(atlas => atlas.connect(server))
  @has_map_changed = true
  for id, area in copy @atlas.areas {
    if area.server == server { @announce_area(id) }
  }

  @mailroom.post(link, "welcome {server}")
  @tell_watchers("up {server}")
  link
}

pub fn Hub.disconnect_zone(edit self, server: Str, now: MonotonicTime) {
  link = @zones.get(server)?.link else return
  @mailroom.close(link)
  @zones.remove(server)
  @atlas.edit_value(atlas => atlas.disconnect(server))
  @tell_watchers("down {server}")
  for name in @characters.keys_where((_, character) => character.involves(server)) {
    if @characters.at(name).owner() == server { @tell_player(name, "interrupted") }
    orders = @characters.at_to_edit(name).lose(server, now)
    @send_orders(name, orders)
    @advance(name, now)
  }
}

pub fn Hub.hear_zone(edit self, server: Str, message: ZoneMessage, now: MonotonicTime) {
  match message {
    :ping => @tell_zone(server, "pong")
    :claim_area(bounds) => {
      id = @atlas.edit_value(atlas => atlas.claim_area(server, bounds)) catch refusal {
        return @tell_zone(server, "error {refusal.words}")
      }

      @has_map_changed = true
      @announce_area(id)
    }
    :report(name, report) => {
      if not @characters.has(name) { return }
      around = @surroundings(name, now)
      orders = @characters.at_to_edit(name).hear(server, report, around)
      @send_orders(name, orders)
      @advance(name, now)
    }
    :tell(name, event) => {
      character = @characters.get(name) else return
      if character.owner() == server { @tell_player(name, "event {event}") }
    }
  }
}

// A new connection takes the character over from an old one, which may be dead without knowing it.
pub fn Hub.connect_player(edit self, name: Str, now: MonotonicTime) -> Link {
  link = @mailroom.open(:player(name), max_player_backlog)
  @mailroom.post(link, "welcome {name}")

  // A server may still hold a lease from the gateway that ran before this one.
  newcomer = Character(@settings.spawn, not_before: @started_at + lease_wait)
  edit character = @characters.get_or_insert(name, newcomer)
  if replace(edit character.player, link) is some(replaced) { @mailroom.end(replaced, "replaced") }
  @advance(name, now)
  link
}

pub fn Hub.disconnect_player(edit self, name: Str, link: Link, now: MonotonicTime) {
  require @mailroom.is_for(link, :player(name))

  @mailroom.close(link)
  if not @is_playing(name, link) { return }
  @characters.at_to_edit(name).player = none
  @advance(name, now)
}

pub fn Hub.intake(self, name: Str, link: Link) -> Intake {
  if not @is_playing(name, link) { :closed } else if @has_room_for(name) { :open } else { :paused }
}

// Whether another of this player's commands can be held.
fn Hub.has_room_for(self, name: Str) -> Bool {
  (@characters.get(name)?.commands.held.size else 0) < max_held_commands
}

pub fn Hub.hear_player(edit self, name: Str, link: Link, command: Str, now: MonotonicTime) {
  if not @is_playing(name, link) { return }
  @characters.at_to_edit(name).hold(command)
  @advance(name, now)
}

fn Hub.is_playing(self, name: Str, link: Link) -> Bool { @characters.get(name)?.player == link }

// Does whatever has come due with time, or because the map has changed.
pub fn Hub.tick(edit self, now: MonotonicTime) {
  review_all = replace(edit @has_map_changed, false)
  names = @characters.keys_where((_, character) => review_all or character.needs_attention(now))
  for name in names { @advance(name, now) }
}

// Commands are delivered before the character's next step, which may stop its owner, and again
// after it, since it may have found one.
fn Hub.advance(edit self, name: Str, now: MonotonicTime) {
  @deliver(name)
  around = @surroundings(name, now)
  orders = @characters.at_to_edit(name).advance(around)
  @send_orders(name, orders)
  @deliver(name)
  if @characters.at(name).phase is :gone { @characters.remove(name) }
}

fn Hub.surroundings(self, name: Str, now: MonotonicTime) -> Surroundings {
  is_crowded = @characters.at(name).owner() is some(owner)
    and @zones.at(owner).outgoing_handovers >= max_handovers_per_zone
  handover_id = if is_crowded { none } else { @next_handover_id }
  Surroundings { atlas: @atlas, rules: @settings.rules, now, handover_id }
}

fn Hub.deliver(edit self, name: Str) {
  owner = @characters.at(name).owner() else return
  if @mailroom.backlog(@zones.at(owner).link) >= busy_zone_backlog { return }
  delivery = @characters.at_to_edit(name).deliver() else return
  for index, command in delivery.batch.commands {
    @tell_zone(delivery.server, "command {name} {delivery.batch.first_number + index} {command}")
  }

  was_full = delivery.batch.commands.size >= max_held_commands
  if was_full and @characters.at(name).player is some(link) { @mailroom.wake(link) }
}

fn Hub.send_orders(edit self, name: Str, orders: [Order]) {
  for order in orders {
    @tell_zone(order.server, protocol.order_line(name, order.action))
    if protocol.news_line(name, order) is some(news) { @tell_watchers(news) }
    @count_handovers(order)
  }
}

fn Hub.count_handovers(edit self, order: Order) {
  match order.action {
    :freeze(_) => {
      @next_handover_id += 1
      @zones.at_to_edit(order.server).outgoing_handovers += 1
    }
    :drop | :resume(_, _) => @zones.at_to_edit(order.server).outgoing_handovers -= 1
    :enter(_, _) | :leave | :warn(_) | :offer(_, _, _) | :own(_) | :forget => {}
  }
}

fn Hub.announce_area(edit self, id: Size) {
  area = @atlas.areas[id]
  @tell_zone(area.server, "area {id} {area.bounds.words()}")
}

// A server that's offline has dropped all that it had, so there's nothing to tell it.
fn Hub.tell_zone(edit self, server: Str, take line: Text) {
  if @zones.get(server)?.link is some(link) { @mailroom.post(link, line) }
}

fn Hub.tell_player(edit self, name: Str, take line: Text) {
  if @characters.at(name).player is some(link) { @mailroom.post(link, line) }
}
