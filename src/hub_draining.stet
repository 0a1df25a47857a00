// How a server is drained, and let go once no character depends on it.
part of hub

fn Hub.drain(edit self, server: Str, to: Str) -> Text {
  areas = @atlas.edit_value(atlas => atlas.drain(server, to)) catch refusal {
    return "error {refusal.words}"
  }

  for area in areas { @announce_transfer(area, vacated: area, holder: server) }
  "ok"
}

fn Hub.undrain(edit self, server: Str) -> Text {
  if @zones.get(server) is some(zone) and zone.is_let_go { return "error not draining" }
  @atlas.edit_value(atlas => atlas.undrain(server)) catch refusal { return "error {refusal.words}" }

  "ok"
}

fn Hub.let_drained_servers_go(edit self) {
  claim every server: Text { not @is_kept_needlessly(server) }
  claim @keeps_characters_and_map(old self)

  servers = @atlas.draining.keys()
  for done, server in servers {
    invariant @keeps_characters_and_map(old self)
    invariant every other: Text { not @is_kept_needlessly(other) or servers[done..].has(other) }

    // One whose connection has been ended has been let go already, or is as good as lost.
    if @mailroom.is_ended(@zones.at(server).link) { continue }
    if @names_depending_on(server).is_empty() { @let_go(server) }
  }
}

fn Hub.names_depending_on(self, server: Str) -> List<Text> {
  claim every name: Text { result.has(name) == @depends_on(name, server) }

  @characters.keys_where((_, character) => character.depends_on(server))
}

// It stays draining until its connection has ended, so nothing can be given to it meanwhile.
fn Hub.let_go(edit self, server: Str) {
  proved require @atlas.draining.has(server) and not @is_needed(server)
  claim @keeps_characters_and_map(old self) and not @is_kept_needlessly(server)
  claim every link: Link { (old @mailroom).is_live(link) or not @mailroom.is_live(link) }

  edit zone = @zones.at_to_edit(server)
  zone.is_let_go = true
  @mailroom.end(zone.link, "drained")
  @tell_watchers("drained {server}")
}
