// How the hub applies one character's rules, and sends the orders and commands that come of them.
part of hub

// Commands are held while their server's window is full or it's this many bytes behind, and a
// player's connection isn't read while this many are held. So a flood slows its sender, and nothing
// has to be dropped.
const busy_zone_backlog = 256 << 10
const max_held_commands = 64

// What a character's next step is for.
type Cause =
  | report(server: Str, report: read Report)
  | loss(server: Str, renewed_at: MonotonicTime)
  | check

// Commands are delivered before the character's next step, which may stop its owner, and again
// after it, since it may have found one.
fn Hub.advance(edit self, name: Str, now: MonotonicTime) {
  claim @has_attended_to(name, old self, now) and @respects_lease(name, old self, now)
  claim every server: Text { @owns(server, name) or not (old self).owns(server, name) }
  claim @changes_only(name, old self) and @turns_to_connected(name, old self)
  claim @keeps_others_in_line(name, old self)

  @deliver(name)
  @take_step(name, :check, now)
  if @characters.has(name) { @deliver(name) }
}

fn Hub.advance_each(edit self, names: [Text], now: MonotonicTime) {
  claim every name: Text { @respects_lease(name, old self, now) }
  claim every server: Text {
    every name: Text { @owns(server, name) or not (old self).owns(server, name) }
  }

  for name in names { @advance(name, now) }
}

// Every change of a character's phase is made here, along with its bookkeeping and its orders.
fn Hub.take_step(edit self, name: Str, cause: Cause, now: MonotonicTime) {
  claim @changes_only(name, old self) and @turns_to_connected(name, old self)
  claim @keeps_others_in_line(name, old self)
  claim if cause is :loss(server, renewed_at) {
    not @involves(name, server) and @has_parted(name, server, renewed_at, old self)
  }

  claim if cause is :check {
    every server: Text { @owns(server, name) or not (old self).owns(server, name) }
  }

  claim if cause is :check { @has_taken_due_step(name, old self, now) }
  claim @respects_lease(name, old self, now)

  // It's forgotten only when it has no owner, no player and no commands.
  claim if (old @characters).get(name) is some(before) and not @characters.has(name) {
    before.owner() is none and before.player is none and before.commands.held.is_empty()
  }

  // Its rules are given the real cause, map, settings and time.
  claim before Character.hear(_, server, report, around) {
    cause is :report(from, said)
      and server == from
      and report == said
      and (old self).is_surrounded_by(around, now)
  }

  claim before Character.lose(_, server, renewed_at, time) {
    cause is :loss(lost, given) and server == lost and renewed_at == given and time == now
  }

  claim before Character.advance(_, around) {
    cause is :check and (old self).is_surrounded_by(around, now)
  }

  // The character takes one step, and the orders that it returns are sent.
  claim Character.hear.calls.size + Character.lose.calls.size + Character.advance.calls.size == 1
  claim if cause is :report(_, _) { Character.hear called }
  claim Hub.send_orders.calls.size == 1
  claim before Hub.send_orders(_, subject, orders) { subject == name and were_returned(orders) }

  // A handover takes the next id, which is then spent. The counter never goes back.
  claim before Hub.send_orders(hub, _, orders) {
    every order in orders {
      if order.action is :freeze(id) { id == old @next_handover_id and id < hub.next_handover_id }
    }
  }

  around = @surroundings(name, now)
  edit character = @characters.at_to_edit(name)
  earlier = character.handover()
  was_held_back_by = character.held_back_by()
  orders = match cause {
    :report(server, report) => character.hear(server, report, around)
    :loss(server, renewed_at) => character.lose(server, renewed_at, now)
    :check => character.advance(around)
  }

  is_gone = character.phase is :gone
  held_back_by = character.held_back_by()
  has_moved = earlier is some(handover) and character.owner() == handover.to
  match (earlier, character.handover()) {
    (none, some(begun)) => {
      @next_handover_id += 1
      edit zone = @zones.at_to_edit(begun.from)
      zone.outgoing_handovers += 1
      zone.departing = proof_only(zone.departing.with_key(name))
    }
    (some(ended), none) => {
      edit zone = @zones.at_to_edit(ended.from)
      zone.outgoing_handovers -= 1
      zone.departing = proof_only(zone.departing.without(name))
    }
    else => {}
  }

  update_handover_lines(edit @zones, name, was_held_back_by, held_back_by)
  if is_gone { @characters.remove(name) }
  if has_moved and earlier is some(ended) { @leave_line(ended.from, name) }
  @send_orders(name, orders)
}

// A character keeps its place in a server's line for as long as that server holds it back.
fn update_handover_lines(edit zones: Table<Text, Zone>, name: Str, before: Text?, after: Text?) {
  proved require before is none or after is none or before == after
  claim every server: Text { zones.has(server) == (old zones).has(server) }
  claim every server: Text {
    if (old zones).get(server) is some(was) and zones.get(server) is some(zone) {
      identical(zone, Zone { ..was, handover_line: zone.handover_line }) and every other: Text {
        zone.handover_line.has(other)
          == if other == name and (before == server) != (after == server) {
            after == server
          } else {
            was.handover_line.has(other)
          }
      }
    }
  }

  match (before, after) {
    (none, some(server)) => zones.at_to_edit(server).handover_line.push_back(name)
    (some(server), none) => zones.at_to_edit(server).handover_line.remove(name)
    else => {}
  }
}

fn Hub.leave_line(edit self, server: Str, name: Str) {
  claim @keeps_others_in_line(name, old self)

  @zones.at_to_edit(server).turns.forget(name)
}

fn Hub.surroundings(self, name: Str, now: MonotonicTime) -> Surroundings {
  claim @is_surrounded_by(result, now)
    and (result.handover_id else @next_handover_id) == @next_handover_id

  // A handover has to wait only if its server has 64 under way, or another is first in line.
  claim if result.handover_id is none {
    any server: Text {
      @owns(server, name)
        and @zones.get(server) is some(zone)
        and (zone.departing.size() == 64 or zone.has_first_in_line_other_than(name))
    }
  }

  // It never goes before the first in line.
  claim every server: Text {
    if @owns(server, name)
        and @zones.get(server) is some(zone)
        and zone.has_first_in_line_other_than(name) {
      result.handover_id is none
    }
  }

  must_wait =
    @characters.at(name).owner() is some(owner) and not @zones.at(owner).may_hand_over(name)
  handover_id = if must_wait { none } else { @next_handover_id }
  Surroundings { atlas: @atlas, rules: @settings.rules, now, handover_id }
}

fn Zone.may_hand_over(self, name: Str) -> Bool {
  @outgoing_handovers < max_handovers_per_zone and (@handover_line.first() else name) == name
}

// Returns the character that has been held back longest, if this server may now hand it over.
fn Hub.next_to_depart(self, server: Str) -> Text? {
  zone = @zones.at(server)
  if zone.outgoing_handovers < max_handovers_per_zone { zone.handover_line.first() } else { none }
}

// Each character leaves the line at its turn, even if it's no longer due a handover.
fn Hub.begin_waiting_handovers(edit self, server: Str, now: MonotonicTime) {
  claim before Hub.take_step(_, _, cause, time) { cause is :check and time == now }
  claim @next_to_depart(server) is none
  claim @changes_only_held_back(old self) and @holds_no_more_needlessly(old self)

  while @next_to_depart(server) is some(name) {
    if @characters.at(name).held_back_by() != server { panic("it's in line, and isn't held back") }
    @advance(name, now)
  }
}

fn Hub.deliver(edit self, name: Str) {
  spec was = (old @characters).at(name)
  claim @changes_only(name, old self) and @turns_to_connected(name, old self)
  claim @keeps_others_in_line(name, old self)

  claim not @is_holding_needlessly(name)
  claim if was.phase is :running(server) and @is_holding(name) {
    (old self).may_hold_commands_for(server)
  }

  claim was.phase is :running(_) or @characters.get(name) == was

  // The held commands go to the server that's running the character, in order and numbered on from
  // the last. Just those that went are counted as sent.
  claim before Hub.tell_zone(_, server, line) {
    done = Hub.tell_zone.calls.size
    was.phase == :running(server)
      and was.commands.held.get(done) is some(command)
      and line == "command {name} {was.commands.sent_count + done + 1} {command}"
  }

  claim @characters.get(name) is some(character)
    and character.is_same_but_for_commands(was)
    and character.commands.sent_count == was.commands.sent_count + Hub.tell_zone.calls.size

  // Each one is counted against that server's window, if it has one.
  claim if was.phase is :running(server) {
    @has_counted(server, Hub.tell_zone.calls.size, old self)
  }

  held_count = @characters.at(name).commands.held.size
  if held_count == 0 { return }
  :running(owner) = copy @characters.at(name).phase else return
  count = @ask_for_turn(owner, name, held_count)
  if count == 0 { return }
  delivery = @characters.at_to_edit(name).deliver(count) else return
  for index, command in delivery.batch.commands {
    @tell_zone(delivery.server, "command {name} {delivery.batch.first_number + index} {command}")
  }

  was_full = held_count >= max_held_commands
  if was_full and @characters.at(name).player is some(link) { @mailroom.wake_reader(link) }
}

// Returns how many of a character's held commands are to be sent now, and gets it in line for the
// rest. If the server has a window, they're counted against it.
fn Hub.ask_for_turn(edit self, server: Str, name: Str, held_count: Size) -> Size {
  claim @keeps_others_in_line(name, old self) and @has_counted(server, result, old self)
  claim result <= held_count
  claim result == held_count
    or (@is_in_line(server, name) and (old self).may_hold_commands_for(server))

  var count = if @is_behind(@zones.at(server)) { 0 } else { held_count }
  edit zone = @zones.at_to_edit(server)
  if edit zone.window is some(window) {
    count = min(count, zone.turns.allowance(name, window.room()))
    window.count_sent(count)
  }

  if count > 0 { zone.turns.forget(name) }
  if count < held_count { zone.turns.wait_for_turn(name) }
  count
}

fn Hub.is_behind(self, zone: Zone) -> Bool { @mailroom.backlog(zone.link) >= busy_zone_backlog }

// Returns the character whose turn it is, if this server can be sent a command.
fn Hub.next_turn(self, server: Str) -> Text? {
  zone = @zones.at(server)
  if zone.window?.room() == 0 or @is_behind(zone) { none } else { zone.turns.first() }
}

// Shares out the room in a server's window and its mail.
fn Hub.give_turns(edit self, server: Str, now: MonotonicTime) {
  claim before Hub.take_step(_, _, cause, time) { cause is :check and time == now }
  claim @next_turn(server) is none
  claim every name: Text {
    @is_unchanged(name, old self) or (old self).holds_for(server, name)
  }

  while @next_turn(server) is some(name) {
    invariant every other: Text {
      @is_unchanged(other, old self) or (old self).holds_for(server, other)
    }

    if @characters.at(name).phase == :running(server) {
      if @characters.at(name).commands.held.is_empty() { panic("it's in line with no command") }
      @deliver(name)

      // If its player has gone, `leave` follows the last command.
      if @characters.at(name).commands.held.is_empty() { @take_step(name, :check, now) }
    } else {
      @zones.at_to_edit(server).turns.skip(name)
    }
  }
}

fn Hub.send_orders(edit self, name: Str, orders: [Order]) {
  proved require every order in orders { @zones.has(order.server) }

  // Each order goes to the server that it names, once and in order.
  claim Hub.tell_zone.calls.size == orders.size
  claim before Hub.tell_zone(_, server, line) {
    orders.get(Hub.tell_zone.calls.size) is some(order)
      and server == order.server
      and line == protocol.order_line(name, order.action)
  }

  for order in orders {
    @tell_zone(order.server, protocol.order_line(name, order.action))
    if protocol.news_line(name, order) is some(news) { @tell_watchers(news) }
  }
}
