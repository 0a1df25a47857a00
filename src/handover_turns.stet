// The characters that one server is handing over, those that wait to be, and whose turn it is.
import shared_state { KeyQueue, Visitor }

// If a whole crowd were frozen at once, its server might answer too late for every one of them.
const max_under_way = 64

pub type Stage = waiting | under_way

// Where one character stands in the turns of the server that owns it.
pub data HandoverTurn { server: Text, stage: Stage }

pub type HandoverTurns {
  waiting: KeyQueue<Text> = KeyQueue(),  // the characters that are due a handover, in turn
  pub readonly under_way_count: Size = 0,
  pub readonly under_way: ProofOnly<SpecSet<Text>> = proof_only(SpecSet()),  // those it counts
}

pub spec fn stage_at(server: Str, turn: HandoverTurn?) -> Stage? {
  if turn is some(known) and known.server == server { known.stage } else { none }
}

// This character has left the one stage and joined the other, and nobody else has moved.
pub spec fn HandoverTurns.has_moved(
  self,
  name: Str,
  from: Stage?,
  to: Stage?,
  since: HandoverTurns,
) -> Bool {
  (if (from == :under_way) == (to == :under_way) {
    @under_way_count == since.under_way_count and @under_way == since.under_way
  } else if to == :under_way {
    @under_way_count == since.under_way_count + 1 and @under_way == since.under_way.with_key(name)
  } else {
    @under_way_count == since.under_way_count - 1 and @under_way == since.under_way.without(name)
  })
    and every other: Text {
      @is_waiting(other)
        == if other == name and (from == :waiting) != (to == :waiting) {
          to == :waiting
        } else {
          since.is_waiting(other)
        }
    }
}

pub fn HandoverTurns.new() -> HandoverTurns { HandoverTurns {} }

pub fn HandoverTurns.visit_tables(edit self, edit visitor: Visitor) { @waiting.visit(edit visitor) }

pub fn HandoverTurns.first(self) -> Text? { @waiting.first() }

pub fn HandoverTurns.is_waiting(self, name: Str) -> Bool { @waiting.has(name) }

pub fn HandoverTurns.has_room(self) -> Bool { @under_way_count < max_under_way }

// Whether this character may begin a handover now.
pub fn HandoverTurns.allows(self, name: Str) -> Bool {
  @has_room() and (@first() else name) == name
}

pub fn HandoverTurns.add(edit self, name: Str, stage: Stage) {
  claim @has_moved(name, none, stage, old self)

  match stage {
    :under_way => {
      @under_way_count += 1
      @under_way = proof_only(@under_way.with_key(name))
    }
    :waiting => @waiting.push_back(name)
  }
}

pub fn HandoverTurns.remove(edit self, name: Str, stage: Stage) {
  claim @has_moved(name, stage, none, old self)

  match stage {
    :under_way => {
      @under_way_count -= 1
      @under_way = proof_only(@under_way.without(name))
    }
    :waiting => @waiting.remove(name)
  }
}
