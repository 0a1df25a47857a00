// How the hub posts a line to each kind of peer, and how their connections collect it.
part of hub

// A server that's offline has dropped all that it had, so there's nothing to tell it.
fn Hub.tell_zone(edit self, server: Str, take line: Text) {
  claim if @zones.get(server) is some(zone) {
    @mailroom.has_posted(zone.link, old line, old @mailroom)
      and @mailroom.touches_only(zone.link, old @mailroom)
  } else {
    identical(@mailroom, old @mailroom)
  }

  if @zones.get(server)?.link is some(link) { @mailroom.post(link, line) }
}

fn Hub.tell_player(edit self, name: Str, take line: Text) {
  claim if @player(name) is some(link) {
    @mailroom.has_posted(link, old line, old @mailroom)
      and @mailroom.touches_only(link, old @mailroom)
  } else {
    identical(@mailroom, old @mailroom)
  }

  if @characters.at(name).player is some(link) { @mailroom.post(link, line) }
}

fn Hub.tell_watchers(edit self, news: Str) {
  for link in @watchers { @mailroom.post(link, news) }
}

fn Hub.announce_area(edit self, id: Size) {
  area = @atlas.areas[id]
  @tell_zone(area.server, "area {id} {area.bounds.words()}")
}

// Ground that `holder` had as the area `vacated` now belongs to `area`.
fn Hub.announce_transfer(edit self, area: Size, vacated: Size, holder: Str) {
  @has_map_changed = true
  @announce_area(area)
  @tell_zone(holder, "vacate {vacated}")
}

// A server that has collected its mail is no longer behind, so the commands that waited come next.
pub fn Hub.collect_mail(edit self, link: Link, now: MonotonicTime) -> Mail {
  claim before Hub.take_step(_, _, cause, time) { cause is :check and time == now }
  claim result.is_last == not (old @mailroom).is_live(link)

  // No player or operator disturbs anyone by reading, or ends their own connection.
  claim if (old @mailroom).peer(link) is not some(:zone(_)) {
    @mailroom.touches_only(link, old @mailroom)
      and @mailroom.is_live(link) == (old @mailroom).is_live(link)
  } else {
    @leaves_players_alone(old self)
  }

  // Nobody is left awaiting a command turn, unless the server is behind again or its window is
  // full.
  claim every server: Text {
    if @speaks_for(server, link) and not result.is_last { not @is_left_idle(server) }
  }

  mail = @mailroom.collect(link)
  if @mailroom.server(link) is some(server) and @speaks_for(server, link) and not mail.is_last {
    @give_command_turns(server, now)
  }

  mail
}

pub fn Hub.take_tasks_to_wake(edit self) -> List<Task> { @mailroom.take_tasks_to_wake() }

// For a connection that can't be written to, or has nothing more to say. Later mail is discarded.
pub fn Hub.end_mail(edit self, link: Link) {
  claim @mailroom.touches_only(link, old @mailroom)

  @mailroom.seal(link)
}

pub fn Hub.reject_line(edit self, link: Link) {
  claim @mailroom.touches_only(link, old @mailroom)

  @mailroom.end(link, "bad line")
}
