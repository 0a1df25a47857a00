// All of the gateway's state, and what each message does to it. Nothing here waits or touches a
// socket. What's to be sent goes into the mailroom, in the same change as its cause.
import shared_state { Table, Visitor }
import ./atlas { Atlas }
import ./mailroom { Link, Mailroom }
import ./protocol { ZoneMessage }

const max_zone_backlog = 64 << 20

data Zone { link: Link }

pub type Hub {
  pub mailroom: Mailroom = Mailroom(),
  atlas: Frozen<Atlas> = Frozen.of(Atlas()),  // It's frozen so that a change needn't copy it.
  zones: Table<Text, Zone> = Table(),         // the servers that are connected
}

pub fn Hub.new() -> Hub { Hub {} }

pub fn Hub.visit_tables(edit self, edit visitor: Visitor) {
  @mailroom.visit_tables(edit visitor)
  @zones.visit(edit visitor)
}

// Returns none if a server of that name is already connected.
pub fn Hub.connect_zone(edit self, server: Str) -> Link? {
  if @zones.has(server) { return none }
  link = @mailroom.open(max_zone_backlog)
  @zones.put(server, Zone { link })
  @atlas.edit_value(atlas => atlas.connect(server))
  for id, area in copy @atlas.areas {
    if area.server == server { @announce_area(id) }
  }

  @mailroom.post(link, "welcome {server}")
  link
}

pub fn Hub.disconnect_zone(edit self, server: Str) {
  link = @zones.get(server)?.link else return
  @mailroom.close(link)
  @zones.remove(server)
  @atlas.edit_value(atlas => atlas.disconnect(server))
}

pub fn Hub.hear_zone(edit self, server: Str, message: ZoneMessage) {
  match message {
    :ping => @tell_zone(server, "pong")
    :claim_area(bounds) => {
      id = @atlas.edit_value(atlas => atlas.claim_area(server, bounds)) catch refusal {
        return @tell_zone(server, "error {refusal.words}")
      }

      @announce_area(id)
    }
  }
}

fn Hub.announce_area(edit self, id: Size) {
  area = @atlas.areas[id]
  @tell_zone(area.server, "area {id} {area.bounds.words()}")
}

// A server that's offline has dropped all that it had, so there's nothing to tell it.
fn Hub.tell_zone(edit self, server: Str, take line: Text) {
  if @zones.get(server)?.link is some(link) { @mailroom.post(link, line) }
}
