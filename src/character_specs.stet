// The terms that the claims in character.stet are written in.
part of character

spec fn starts_it(order: Order) -> Bool { order.action is :enter(_, _) | :own(_) | :resume(_, _) }

spec fn stops_it(order: Order) -> Bool { order.action is :freeze(_) | :leave }

// The orders tell the servers what the change of phase means: one is told to run the character just
// when the phase becomes `running` with it, and to stop just when the phase ceases to be that.
spec fn orders_match(before: Phase, after: Phase, orders: [Order]) -> Bool {
  (every order in orders {
    if starts_it(order) {
      after is :running(owner) and owner == order.server and before != after
    }
  })
    and (every order in orders {
      if stops_it(order) {
        before is :running(owner) and owner == order.server and before != after
      }
    })
    and (before == after or after is not :running(_) or any order in orders { starts_it(order) })
    and (before == after or before is not :running(_) or any order in orders { stops_it(order) })
}

// The only server that may be running the character, for all that the gateway has heard. This
// leaves out a lost server, which may be until an unowned character's `not_before`.
spec fn possible_runner(phase: Phase) -> Text? {
  match phase {
    :running(owner) | :leaving(owner) => owner
    :freezing(handover) => handover.from
    :offered(_, _) | :unowned(_, _) | :gone => none
  }
}

// Whether this report shows that the server which may have been running the character has stopped.
spec fn confirms_stop(phase: Phase, server: Str, report: Report) -> Bool {
  match (phase, report) {
    (:freezing(handover), :frozen(id, _, _)) => handover.from == server and handover.id == id
    (:leaving(owner), :left) => owner == server
    else => false
  }
}

// The step doesn't give the character to a server, or let go of it, while another may be running
// it.
spec fn keeps_runner(before: Phase, after: Phase) -> Bool {
  possible_runner(before) is none or possible_runner(after) == possible_runner(before)
}

// An unowned character stays that way until a lost server's lease has run out.
spec fn respects_lease(before: Phase, after: Phase, now: MonotonicTime) -> Bool {
  if before is :unowned(not_before, _) and now < not_before { after == before }
}

// A server is running the character, though its player has gone and left it nothing more to do.
spec fn is_left_standing(character: Character) -> Bool {
  character.phase is :running(_) and character.player is none and character.commands.held.is_empty()
}
