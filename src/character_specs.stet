// The terms that the claims in character.stet are written in.
part of character

spec fn starts_it(order: Order) -> Bool { order.action is :enter(_, _) | :own(_) | :resume(_, _) }

spec fn stops_it(order: Order) -> Bool { order.action is :freeze(_) | :leave }

// The orders tell the servers what the change of phase means: one is told to run the character just
// when the phase becomes `running` with it, and to stop just when the phase ceases to be that.
spec fn orders_match(before: Phase, after: Phase, orders: [Order]) -> Bool {
  (every order in orders {
    if starts_it(order) {
      after is :running(owner) and owner == order.server and before != after
    }
  })
    and (every order in orders {
      if stops_it(order) {
        before is :running(owner) and owner == order.server and before != after
      }
    })
    and (before == after or after is not :running(_) or any order in orders { starts_it(order) })
    and (before == after or before is not :running(_) or any order in orders { stops_it(order) })
}

// Each order is one that the protocol has for this change of phase, and a handover that ends leaves
// neither server waiting: the one that doesn't get the character is told to discard its copy.
spec fn tells_both_sides(before: Phase, after: Phase, orders: [Order]) -> Bool {
  (every order in orders { is_called_for(before, after, order) })
    and if before is :freezing(handover) | :offered(handover, _) {
      match after {
        :freezing(_) | :offered(_, _) => true
        :running(owner) if owner == handover.to =>
          orders.has(Order { server: handover.from, action: :drop })
        else => orders.has(Order { server: handover.to, action: :forget })
      }
    }
}

spec fn is_called_for(before: Phase, after: Phase, order: Order) -> Bool {
  Order { server, action } = order
  match action {
    :enter(_, state) => before is :unowned(_, kept) and state == kept and after == :running(server)
    :leave => before == :running(server) and after is :leaving(owner, _) and owner == server
    :warn(_) => before is :running(owner) and server != owner
    :freeze(id) => before == :running(server) and after is :freezing(handover) and handover.id == id
    :offer(id, _, state) => before is :freezing(handover)
      and after == :offered(handover, state)
      and handover.id == id
      and handover.to == server
    :own(_) => before is :offered(handover, _) and handover.to == server
    :drop =>
      before is :offered(handover, _) and handover.from == server and after == :running(handover.to)
    :resume(_, _) =>
      before is :freezing(handover) | :offered(handover, _) and handover.from == server
    :forget => possible_runner(after) != server and after is not :offered(_, _)
  }
}

// Whether this is the answer of the server that has been offered the character, to that very offer.
spec fn answers_offer(phase: Phase, server: Str, report: Report) -> Bool {
  phase is :offered(handover, _)
    and handover.to == server
    and (report == :ready(handover.id) or report == :refused(handover.id))
}

// Where the character is after this report.
spec fn reported_position(character: Character, server: Str, report: Report) -> Point {
  match report {
    :position(point) if possible_runner(character.phase) == server => point
    :frozen(_, point, _) if confirms_stop(character.phase, server, report) => point
    else => character.position
  }
}

// Whether a character at this position is past its owner's margin, and on the next server's ground.
// If its owner has no areas, it's enough that it would enter at the next server.
spec fn is_due(handover: Handover, position: Point, around: Surroundings) -> Bool {
  not around.atlas.is_within_margin(handover.from, position, around.rules.margin)
    and (around.atlas.serves(handover.to, position)
      or (not around.atlas.has_ground(handover.from)
        and around.atlas.first_owner(position) == handover.to))
}

// The only server that may be running the character, for all that the gateway has heard. This
// leaves out a lost server, which may be until an unowned character's `not_before`.
spec fn possible_runner(phase: Phase) -> Text? {
  match phase {
    :running(owner) | :leaving(owner, _) => owner
    :freezing(handover) => handover.from
    :offered(_, _) | :unowned(_, _) | :gone => none
  }
}

// Whether this report shows that the server which may have been running the character has stopped.
spec fn confirms_stop(phase: Phase, server: Str, report: Report) -> Bool {
  match (phase, report) {
    (:freezing(handover), :frozen(id, _, _)) => handover.from == server and handover.id == id
    (:leaving(owner, _), :left) => owner == server
    else => false
  }
}

// The step doesn't give the character to a server, or let go of it, while another may be running
// it.
spec fn keeps_runner(before: Phase, after: Phase) -> Bool {
  possible_runner(before) is none or possible_runner(after) == possible_runner(before)
}

// An unowned character stays that way until a lost server's lease has run out.
spec fn respects_lease(before: Phase, after: Phase, now: MonotonicTime) -> Bool {
  if before is :unowned(not_before, _) and now < not_before { after == before }
}

// A server is running the character, though its player has gone and left it nothing more to do.
spec fn is_left_standing(character: Character) -> Bool {
  character.phase is :running(_) and character.player is none and character.commands.held.is_empty()
}

// It has no owner, any lease on it has run out, and it's time to look for a server again.
pub spec fn Character.is_due_an_owner(self, now: MonotonicTime) -> Bool {
  @phase is :unowned(not_before, _) and now >= not_before and now >= (@retry_at else now)
}

// No step puts the next try off by more than 2 seconds, or the next owner by more than 4.
spec fn waits_briefly(before: Character, after: Character, now: MonotonicTime) -> Bool {
  (after.retry_at == before.retry_at or (after.retry_at else now) <= now + 2s)
    and if after.phase is :unowned(not_before, _) {
      after.phase == before.phase or not_before <= now + 4s
    }
}

// The step neither brings in another server nor sends it an order.
spec fn involves_no_more(before: Character, after: Character, orders: [Order]) -> Bool {
  (every server: Text { before.involves(server) or not after.involves(server) })
    and (every server: Text { before.depends_on(server) or not after.depends_on(server) })
    and every order in orders { before.involves(order.server) }
}

pub spec fn Character.is_same_but_for_commands(self, other: Character) -> Bool {
  self == Character { ..other, commands: @commands }
}
