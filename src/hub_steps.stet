// How the hub applies one character's rules, and sends the orders that come of them.
part of hub

// What a character's next step is for.
type Cause =
  | report(server: Str, report: read Report)
  | loss(server: Str, renewed_at: MonotonicTime)
  | check

// Commands are delivered before the character's next step, which may stop its owner, and again
// after it, since it may have found one.
fn Hub.advance(edit self, name: Str, now: MonotonicTime) {
  claim @has_attended_to(name, old self, now) and @respects_lease(name, old self, now)
  claim every server: Text { @owns(server, name) or not (old self).owns(server, name) }
  claim @changes_only(name, old self) and @turns_to_connected(name, old self)
  claim @keeps_other_command_turns(name, old self)

  @deliver(name)
  @take_step(name, :check, now)
  if @characters.has(name) { @deliver(name) }
}

fn Hub.advance_each(edit self, names: [Text], now: MonotonicTime) {
  claim every name: Text { @respects_lease(name, old self, now) }
  claim every server: Text {
    every name: Text { @owns(server, name) or not (old self).owns(server, name) }
  }

  for name in names { @advance(name, now) }
}

// Every change of a character's phase is made here, along with its bookkeeping and its orders.
fn Hub.take_step(edit self, name: Str, cause: Cause, now: MonotonicTime) {
  claim @changes_only(name, old self) and @turns_to_connected(name, old self)
  claim @keeps_other_command_turns(name, old self)
  claim if cause is :loss(server, renewed_at) {
    not @involves(name, server) and @has_parted(name, server, renewed_at, old self)
  }

  claim if cause is :check {
    every server: Text { @owns(server, name) or not (old self).owns(server, name) }
  }

  claim if cause is :check { @has_taken_due_step(name, old self, now) }
  claim @respects_lease(name, old self, now)

  // It's forgotten only when it has no owner, no player and no commands.
  claim if (old @characters).get(name) is some(before) and not @characters.has(name) {
    before.owner() is none and before.player is none and before.commands.held.is_empty()
  }

  // Its rules are given the real cause, map, settings and time.
  claim before Character.hear(_, server, report, around) {
    cause is :report(from, said)
      and server == from
      and report == said
      and (old self).is_surrounded_by(around, now)
  }

  claim before Character.lose(_, server, renewed_at, time) {
    cause is :loss(lost, given) and server == lost and renewed_at == given and time == now
  }

  claim before Character.advance(_, around) {
    cause is :check and (old self).is_surrounded_by(around, now)
  }

  // The character takes one step, and the orders that it returns are sent.
  claim Character.hear.calls.size + Character.lose.calls.size + Character.advance.calls.size == 1
  claim if cause is :report(_, _) { Character.hear called }
  claim Hub.send_orders.calls.size == 1
  claim before Hub.send_orders(_, subject, orders) { subject == name and were_returned(orders) }

  // A handover takes the next id, which is then spent. The counter never goes back.
  claim before Hub.send_orders(hub, _, orders) {
    every order in orders {
      if order.action is :freeze(id) { id == old @next_handover_id and id < hub.next_handover_id }
    }
  }

  around = @surroundings(name, now)
  edit character = @characters.at_to_edit(name)
  earlier_turn = character.handover_turn()
  orders = match cause {
    :report(server, report) => character.hear(server, report, around)
    :loss(server, renewed_at) => character.lose(server, renewed_at, now)
    :check => character.advance(around)
  }

  turn = character.handover_turn()
  if character.phase is :gone { @characters.remove(name) }
  if turn != earlier_turn {
    if turn?.stage == :under_way { @next_handover_id += 1 }
    update_handover_turns(edit @zones, name, earlier_turn, turn)
    if earlier_turn is some(earlier) { @drop_command_turn_if_moved(earlier.server, name) }
  }

  @send_orders(name, orders)
}

fn Hub.surroundings(self, name: Str, now: MonotonicTime) -> Surroundings {
  claim @is_surrounded_by(result, now)
    and (result.handover_id else @next_handover_id) == @next_handover_id

  // A handover has to wait only if its server has 64 under way, or it's another's turn.
  claim if result.handover_id is none {
    any server: Text {
      @owns(server, name)
        and @zones.get(server) is some(zone)
        and (zone.handover_turns.under_way.size() == 64
          or zone.has_another_first_for_a_handover(name))
    }
  }

  // It never goes before the one whose turn is first.
  claim every server: Text {
    if @owns(server, name)
        and @zones.get(server) is some(zone)
        and zone.has_another_first_for_a_handover(name) {
      result.handover_id is none
    }
  }

  must_wait =
    @characters.at(name).owner() is some(owner) and not @zones.at(owner).handover_turns.allows(name)
  handover_id = if must_wait { none } else { @next_handover_id }
  Surroundings { atlas: @atlas, rules: @settings.rules, now, handover_id }
}

fn Hub.send_orders(edit self, name: Str, orders: [Order]) {
  proved require every order in orders { @zones.has(order.server) }

  // Each order goes to the server that it names, once and in order.
  claim Hub.tell_zone.calls.size == orders.size
  claim before Hub.tell_zone(_, server, line) {
    orders.get(Hub.tell_zone.calls.size) is some(order)
      and server == order.server
      and line == protocol.order_line(name, order.action)
  }

  for order in orders {
    @tell_zone(order.server, protocol.order_line(name, order.action))
    if protocol.news_line(name, order) is some(news) { @tell_watchers(news) }
  }
}
