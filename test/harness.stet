// What the scripts here share, to start the built gateway and talk to it.
import codec
import exec
import net
import sha256
import server/listener

const ticket_key = "a-key-for-the-scripts"

const zone_tokens =
  "west:token-of-the-west,east:token-of-the-east,north:token-of-the-north,spare:token-of-the-spare"

pub fn start_gateway(
  program: Str,
  port: net.Port,
  control: net.Port,
  spawn_x: Int = 0,
) -> exec.Child {
  flags = "--listen 127.0.0.1:{port} --control 127.0.0.1:{control} --spawn-x {spawn_x}"
  command = exec.any_program(program, flags.words().map(word => "{word}"))
  start = exec.Start {
    output: :pipe,
    error: :inherit,
    settings: [
      exec.EnvVar { name: "TICKET_KEY", value: ticket_key },
      exec.EnvVar { name: "ZONE_TOKENS", value: zone_tokens },
      exec.EnvVar { name: "OPERATOR_TOKENS", value: "olga:token-of-the-operator" },
    ],
  }

  :started(gateway) = exec.start(command, start) else panic("the gateway didn't start")
  var printed = List<u8>()
  while printed.count(byte => byte == '\n') < 2 {
    printed.extend(Exec.stream(gateway, :output)?.next() else panic("the gateway didn't listen"))
  }

  gateway
}

pub fn play_line(name: Str) -> Text {
  signed = "{name}.{(Clock.now() + 1h).seconds()}"
  "play {signed}.{codec.hex(sha256.hmac(ticket_key, signed).to_send())}\n"
}

pub fn read_text(edit connection: listener.Connection) -> Text {
  connection.read_line(8 << 10).utf8_lossy()
}
