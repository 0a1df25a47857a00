// What operators can see and do.
part of hub

const max_operator_backlog = 16 << 20
const stuck_after = 5s  // with no answer to `leave`

pub fn Hub.connect_operator(edit self, name: Str) -> Link {
  link = @mailroom.open(:operator, max_operator_backlog)
  @mailroom.post(link, "welcome {name}")
  link
}

pub fn Hub.disconnect_operator(edit self, link: Link) {
  require @mailroom.is_for(link, :operator)

  @mailroom.close(link)
  @watchers.retain(watcher => watcher != link)
}

// The request is none for a bad line. A person may be typing, so a slip doesn't end the connection.
pub fn Hub.hear_operator(edit self, link: Link, request: OperatorRequest?, now: MonotonicTime) {
  require @mailroom.is_for(link, :operator)

  // No request touches a character or its commands, or changes what ground is claimed.
  claim identical(@characters, old @characters) and @atlas.has_same_ground(old @atlas)

  known = request else return @mailroom.post(link, "error bad line")
  reply = match known {
    :status => {
      lines = @server_lines() + @area_lines() + @draining_lines() + @stuck_lines(now)
      for line in lines { @mailroom.post(link, line) }
      "ok"
    }
    :locate(name) => @locate(name)
    :split(area, axis, line, server) => @split(area, axis, line, server)
    :move(area, server) => @move(area, server)
    :merge(area, other) => @merge(area, other)
    :drain(server, to) => @drain(server, to)
    :undrain(server) => @undrain(server)
    :watch => {
      @watchers.push_unique(link)
      "ok"
    }
  }

  @mailroom.post(link, reply)
}

fn Hub.server_lines(self) -> List<Text> {
  @zones.keys().sorted().map(server => {
    "server {server} {@characters.count((_, character) => character.owner() == server)}"
  })
}

fn Hub.area_lines(self) -> List<Text> {
  var positions = List<Point>(), lines = List<Text>()
  @characters.each((_, character) => positions.push(character.position))
  for id, area in @atlas.areas {
    crowd = positions.count(position => area.bounds.has(position))
    lines.push("area {id} {area.bounds.words()} {area.server} {crowd}")
  }

  lines
}

fn Hub.draining_lines(self) -> List<Text> {
  @atlas.draining.keys().sorted().map(server => "draining {server}")
}

fn Hub.stuck_lines(self, now: MonotonicTime) -> List<Text> {
  var stuck = List<(Text, Text)>()
  @characters.each((name, character) => {
    if character.phase is :leaving(server, since) and now - since >= stuck_after {
      stuck.push((name, server))
    }
  })

  stuck.sorted().map(((name, server)) => "stuck {name} {server}")
}

fn Hub.locate(self, name: Str) -> Text {
  character = @characters.get(name) else return "error no such character"
  "ok {character.position.words()} {character.owner() else "(none)"}"
}

// The characters follow by ordinary handovers, from the next tick on.
fn Hub.split(edit self, area: Size, axis: Axis, line: Coordinate, server: Str) -> Text {
  new_area = @atlas.edit_value(atlas => atlas.split(area, axis, line, server)) catch refusal {
    return "error {refusal.words}"
  }

  @has_map_changed = true
  @announce_area(area)
  @announce_area(new_area)
  "ok {new_area}"
}

fn Hub.move(edit self, area: Size, server: Str) -> Text {
  holder = @atlas.edit_value(atlas => atlas.move(area, server)) catch refusal {
    return "error {refusal.words}"
  }

  if holder != server { @announce_transfer(area, vacated: area, holder) }
  "ok"
}

fn Hub.merge(edit self, area: Size, other: Size) -> Text {
  holder = @atlas.edit_value(atlas => atlas.merge(area, other)) catch refusal {
    return "error {refusal.words}"
  }

  @announce_transfer(area, vacated: other, holder)
  "ok"
}
