// What the scripts here share, to start the built gateway and talk to it.
import codec
import exec
import net
import sha256
import tasks
import server/listener

const ticket_key = "a-key-for-the-scripts"

const zone_tokens =
  "west:token-of-the-west,east:token-of-the-east,north:token-of-the-north,spare:token-of-the-spare"

pub fn start_gateway(
  program: Str,
  port: net.Port,
  control: net.Port,
  spawn_x: Int = 0,
) -> exec.Child {
  flags = "--listen 127.0.0.1:{port} --control 127.0.0.1:{control} --spawn-x {spawn_x}"
  command = exec.any_program(program, flags.words().map(word => "{word}"))
  start = exec.Start {
    output: :pipe,
    error: :inherit,
    settings: [
      exec.EnvVar { name: "TICKET_KEY", value: ticket_key },
      exec.EnvVar { name: "ZONE_TOKENS", value: zone_tokens },
      exec.EnvVar { name: "OPERATOR_TOKENS", value: "olga:token-of-the-operator" },
    ],
  }

  :started(gateway) = exec.start(command, start) else panic("the gateway didn't start")
  var printed = List<u8>()
  while printed.count(byte => byte == '\n') < 2 {
    printed.extend(Exec.stream(gateway, :output)?.next() else panic("the gateway didn't listen"))
  }

  gateway
}

pub fn play_line(name: Str) -> Text {
  signed = "{name}.{(Clock.now() + 1h).seconds()}"
  "play {signed}.{codec.hex(sha256.hmac(ticket_key, signed).to_send())}\n"
}

pub fn read_text(edit connection: listener.Connection) -> Text {
  connection.read_line(8 << 10).utf8_lossy()
}

pub fn stop_gateway(gateway: exec.Child) {
  if exec.stop(gateway, :term, 10s) is not :exited(0) { panic("the gateway didn't stop cleanly") }
}

pub unique type Peer { pub socket: net.Conn, pub connection: listener.Connection }

pub fn dial(port: net.Port) -> Peer {
  socket = net.connect("127.0.0.1", port)
  connection = listener.wrap_outgoing(socket.id(), 30s)
  Peer { socket, connection }
}

pub fn Peer.expect_line(edit self, expected: Str) {
  line = read_text(edit @connection)
  if line != expected { panic("expected {expected}, and got {line}") }
}

pub fn sign_in_player(port: net.Port, name: Str) -> Peer {
  var player = dial(port)
  player.socket.add(play_line(name))
  player.expect_line("welcome {name}")
  player
}

// Returns once the server has been told of the area that it claims.
pub fn sign_in_zone(control: net.Port, name: Str, area: Str) -> Peer {
  var server = dial(control)
  server.socket.add("zone token-of-the-{name}\nclaim {area}\n")
  while read_text(edit server.connection) != "welcome {name}" {}
  while not read_text(edit server.connection).ends_with(area) {}
  server
}

// Reads to the end, with a pause after each 10 KB, and discards a last line that has no newline.
pub fn Peer.last_whole_lines(edit self, pause: Duration = 0s) -> List<Text> {
  var bytes = List<u8>()
  loop {
    bytes.append(@connection.read_some(10_000) catch reason {
      if reason is :idle { panic("the connection didn't end") }
      return bytes.utf8_lossy().cut_last('\n').0.lines().map(line => "{line}")
    })

    _ = tasks.sleep(pause)
  }
}

// Sends a player who isn't reading 520 KB of events. Their socket takes about 400 KB, so that
// leaves them behind, but by less than 256 KB.
pub fn put_behind(server: Peer, name: Str, event: Str) {
  server.socket.add("tell {name} {event}\n".repeat(520_000 / event.size))
}

// Runs `scene` while these servers ping every second.
pub fn while_pinging<E>(servers: [net.ConnId], scene: fn() fails E) {
  tasks.cancel_when(scene, () => {
    while tasks.sleep(1s) is :woke {
      for server in servers { _ = Net.write(server, "ping\n") }
    }
  })
}
