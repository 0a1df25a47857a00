// The terms that the claims in hub.stet are written in.
part of hub

// Whether this server is handing the character over.
spec fn is_departing(character: read Character?, server: Str) -> Bool {
  character is some(known) and known.handover() is some(handover) and handover.from == server
}

spec fn Hub.changes_only(self, name: Str, since: Hub) -> Bool {
  every other: Text {
    other == name or @characters.get(other) == since.characters.get(other)
  }
}

spec fn Hub.involves(self, name: Str, server: Str) -> Bool {
  @characters.get(name) is some(character) and character.involves(server)
}

// Any server that has newly become involved with the character is connected.
spec fn Hub.turns_to_connected(self, name: Str, since: Hub) -> Bool {
  every server: Text {
    if @involves(name, server) {
      since.involves(name, server) or since.atlas.online.has(server)
    }
  }
}

// Whether a character's step returned these orders.
spec fn were_returned(orders: [Order]) -> Bool {
  (any Character.hear returned given { given == orders })
    or (any Character.lose returned given { given == orders })
    or any Character.advance returned given { given == orders }
}

// The first `count` of the held commands have gone, and the rest are still held.
spec fn has_delivered(before: Character, after: Character, count: Int) -> Bool {
  0 <= count <= before.commands.held.size
    and after.commands.held == before.commands.held[count..]
    and after.commands.sent_count == before.commands.sent_count + count
}

// The character's current connection.
spec fn Hub.player(self, name: Str) -> Link? { @characters.get(name)?.player }

spec fn Hub.owns(self, server: Str, name: Str) -> Bool {
  @characters.get(name) is some(character) and character.owner() == server
}

spec fn Hub.is_owned_player(self, name: Str, link: Link, server: Str) -> Bool {
  @player(name) == link and @owns(server, name)
}

// No player's connection has been sent anything, ended or closed.
spec fn Hub.leaves_players_alone(self, since: Hub) -> Bool {
  every link: Link {
    if since.mailroom.peer(link) is some(:player(_)) {
      @mailroom.is_untouched(link, since.mailroom)
    }
  }
}
