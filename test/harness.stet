// What the scripts here share, to start the built gateway and talk to it.
import codec
import exec
import net
import settings
import sha256
import tasks
import server/listener
import /demo/zone_link

const ticket_key = "a-key-for-the-scripts"

const zone_tokens =
  "west:token-of-the-west,east:token-of-the-east,north:token-of-the-north,spare:token-of-the-spare"

// How long a peer waits to read or write, unless its script says otherwise.
const usual_patience = 30s

pub unique type Gateway { process: exec.Child, pub players: net.Port, pub control: net.Port }

pub unique type Peer { pub socket: net.Conn, pub connection: listener.Connection }

// Gateways that run at the same time need different slots, and each takes two ports.
pub fn start_gateway(slot: Size = 0, spawn_x: Int = 0) -> Gateway {
  program = Env.get("PROGRAM") else panic("PROGRAM isn't set")
  first_port = settings.port("PORT") else panic("PORT isn't set")
  players = net.Port(Int(first_port) + 2 * slot)
  control = net.Port(players + 1)
  flags = "--listen 127.0.0.1:{players} --control 127.0.0.1:{control} --spawn-x {spawn_x}"
  command = exec.any_program(program, flags.words().map(word => "{word}"))
  start = exec.Start {
    output: :pipe,
    error: :inherit,
    settings: [
      exec.EnvVar { name: "TICKET_KEY", value: ticket_key },
      exec.EnvVar { name: "ZONE_TOKENS", value: zone_tokens },
      exec.EnvVar { name: "OPERATOR_TOKENS", value: "olga:token-of-the-operator" },
    ],
  }

  :started(process) = exec.start(command, start) else panic("the gateway didn't start")
  var printed = List<u8>()
  while printed.count(byte => byte == '\n') < 2 {
    printed.extend(Exec.stream(process, :output)?.next() else panic("the gateway didn't listen"))
  }

  Gateway { process, players, control }
}

pub fn Gateway.stop(self) {
  if exec.stop(@process, :term, 10s) is not :exited(0) { panic("the gateway didn't stop cleanly") }
}

// No character enters in a gateway's first 4 seconds.
pub fn wait_out_earlier_leases() { _ = tasks.sleep(4s) }

pub fn crowd_size() -> Size {
  Size((Env.get("PLAYERS") else "900").to_int() else panic("PLAYERS isn't a number"))
}

pub fn dial(port: net.Port, patience: Duration = usual_patience) -> Peer {
  socket = net.connect("127.0.0.1", port)
  connection = listener.wrap_outgoing(socket.id(), patience)
  Peer { socket, connection }
}

pub fn play_line(name: Str) -> Text {
  signed = "{name}.{(Clock.now() + 1h).seconds()}"
  "play {signed}.{codec.hex(sha256.hmac(ticket_key, signed).to_send())}\n"
}

pub fn Gateway.sign_in_player(self, name: Str, patience: Duration = usual_patience) -> Peer {
  var player = dial(@players, patience)
  player.socket.add(play_line(name))
  player.expect_line("welcome {name}")
  player
}

// A server that returns is first told of the areas that it still holds.
pub fn Gateway.sign_in_zone(self, name: Str, patience: Duration = usual_patience) -> Peer {
  var server = dial(@control, patience)
  server.socket.add("zone token-of-the-{name}\n")
  var line = server.read_line()
  while line.starts_with("area ") { line = server.read_line() }
  if line != "welcome {name}" { panic("{name} got: {line}") }
  server
}

pub fn Gateway.sign_in_operator(self, patience: Duration = usual_patience) -> Peer {
  var operator = dial(@control, patience)
  operator.socket.add("operator token-of-the-operator\n")
  operator.expect_line("welcome olga")
  operator
}

// For a task that has just the connection, while another writes to the socket.
pub fn read_text(edit connection: listener.Connection) -> Text {
  connection.read_line(8 << 10).utf8_lossy()
}

pub fn Peer.read_line(edit self) -> Text { read_text(edit @connection) }

pub fn Peer.expect_line(edit self, expected: Str) {
  line = @read_line() catch e { panic("expected {expected}, but: {e}") }
  if line != expected { panic("expected {expected}, and got {line}") }
}

// Reads to the end, with a pause after each 10 KB, and discards a last line that has no newline.
pub fn Peer.last_whole_lines(edit self, pause: Duration = 0s) -> List<Text> {
  var bytes = List<u8>()
  loop {
    bytes.append(@connection.read_some(10_000) catch reason {
      if reason is :idle { panic("the connection didn't end") }
      return bytes.utf8_lossy().cut_last('\n').0.lines().map(line => "{line}")
    })

    _ = tasks.sleep(pause)
  }
}

pub fn Peer.claim_areas(edit self, areas: [Text], first_id: Int = 0) {
  @socket.add(areas.map(area => "claim {area}\n").join(""))
  for index, area in areas { @expect_line("area {first_id + index} {area}") }
}

// Signs in and plays the toy server until it's drained or canceled. The connection stays open.
pub fn Peer.run_toy_zone(self, name: Str, claims: [Text]) {
  var connection = listener.wrap_outgoing(@socket.id(), @connection.idle_timeout)
  zone_link.serve(edit connection, "token-of-the-{name}", claims) catch e {
    if not tasks.is_canceled() { panic("{name} stopped: {e}") }
  }
}

// Sends a player who isn't reading 520 KB of events. Their socket takes about 400 KB, so that
// leaves them behind, but by less than 256 KB.
pub fn put_behind(server: Peer, name: Str, event: Str) {
  server.socket.add("tell {name} {event}\n".repeat(520_000 / event.size))
}

// Runs `scene` while these servers ping every second.
pub fn while_pinging<E>(servers: [net.ConnId], scene: fn() fails E) {
  tasks.cancel_when(scene, () => {
    while tasks.sleep(1s) is :woke {
      for server in servers { _ = Net.write(server, "ping\n") }
    }
  })
}
