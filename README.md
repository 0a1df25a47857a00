# Gateway across zone borders

An online game's world is often divided among several servers, and its players shouldn't notice the borders. This gateway stands between the players and those *zone servers*. It keeps each player's one connection open while their character passes from one server to the next.

Zone servers dial in and claim rectangular *areas* of the map. The gateway carries each player's commands to the server that owns their character. When the character strays more than a *margin* beyond that server's areas, the gateway holds its commands for a moment and hands it to the next server, which is a *handover*. An operator can split a crowded area, merge it again, or drain a server before an upgrade, and no player is disconnected.

## Try it
You need `stet` and `openssl`. The lowercase comments show what each step prints, apart from the programs' own logs.

In bash, from the project's folder, build the gateway and a toy zone server, and start a world with a border at x = 100:

```bash
stet build
stet build demo/zone.stet -o tmp/zone

export TICKET_KEY=a-key-for-the-demo OPERATOR_TOKENS=olga:token-of-the-operator
export ZONE_TOKENS=west:token-of-the-west,east:token-of-the-east,spare:token-of-the-spare
tmp/main --listen 127.0.0.1:7000 --control 127.0.0.1:7001 &
gateway=$!
sleep 4  # No character enters sooner.
until exec 4<>/dev/tcp/127.0.0.1/7001; do sleep 1; done
echo "operator token-of-the-operator" >&4
head -1 <&4
# welcome olga

# Areas are numbered as they're claimed, so wait until `status` shows each server.
await() { until echo status >&4; sed '/^ok/q' <&4 | grep "^$1"; do sleep 0.1; done; }
ZONE_TOKEN=token-of-the-west tmp/zone --gateway 127.0.0.1:7001 --area "0 0 100 100" &
await "area 0"
# area 0 0 0 100 100 west 0
ZONE_TOKEN=token-of-the-east tmp/zone --gateway 127.0.0.1:7001 --area "100 0 200 100" &
await "area 1"
# area 1 100 0 200 100 east 0
ZONE_TOKEN=token-of-the-spare tmp/zone --gateway 127.0.0.1:7001 &
await "server spare"
# server spare 0
```

Sign a ticket, as a login service would, and walk over the border:

```bash
signed=ann.$(($(date +%s) + 60))
signature=$(printf %s "$signed" | openssl dgst -sha256 -hmac "$TICKET_KEY" -r | cut -c1-64)
exec 3<>/dev/tcp/127.0.0.1/7000
echo "play $signed.$signature" >&3
head -1 <&3
# welcome ann
for stride in 105 75 0; do echo "go $stride 0" >&3; head -1 <&3; done
# event step 1 at 105 0 on west
# event step 2 at 180 0 on west
# event step 3 at 180 0 on east
```

Split the area that she's in, and then undo that:

```bash
printf 'watch\nwhere ann\n' >&4
echo "split 1 x 150 spare" >&4
head -4 <&4
# ok
# ok 180 0 east
# ok 2
# moved ann east spare
echo "merge 1 2" >&4
head -2 <&4
# ok
# moved ann spare east
```

Stop the gateway, and the toy servers end with it:

```bash
kill $gateway
```

## Where to read more
- [docs/OPERATING.md](docs/OPERATING.md) has the settings and an operator's requests, and shows how to upgrade a server or restart a hung one. Read it before you run the gateway for real players, since nothing is encrypted.
- [docs/PROTOCOL.md](docs/PROTOCOL.md) says what a game client or a zone server sends and gets.
- [NOTES.md](NOTES.md) has the rules that must always hold, and some finer ones.
- [docs/CHECKS.md](docs/CHECKS.md) lists all that's proved and tested, and how large a crowd the gateway can carry.

## What's proved
`stet prove` shows that these rules hold for every input, within one run of the gateway. They're about the lines that it queues for each connection, and the positions that servers report.

- **A character is given to one server at a time.** A server is told to run it only once the last one has said that it stopped, or that server's *lease* is over. A lease is the few seconds for which a server may go on without hearing from the gateway.
- **Commands go only to the server that's running the character,** in order and never twice. No handover drops or reorders them, even if it fails.
- **Pacing along a border, within the margin, causes no handover.** None begins or completes while the character is within the margin of one of its owner's areas.
- **A handover that fails leaves the character with its old owner,** unless that server has been lost or replaced.
- **No two areas overlap,** and a split, move, merge or drain leaves just the same ground claimed.
- **A drained server is let go only when no character depends on it.**
- **Nobody gets in without a signed ticket or an accepted token.** Only a player's current connection can command their character, and only its owner can move it.

The proofs don't rule out a panic, which would undo one change and end the connection or the timer's tick that made it.

## What's only tested
- Lines are read correctly, and those that are queued reach their sockets whole and in order.
- The gateway notices each connection's end, and a player who hangs up loses no commands.
- The timer runs, so that a late handover is called off in time, and characters follow a change to the map.
- Characters that wait for a handover, or to send commands, each get their turn.
- The next server is warned of a crossing, players who flood are slowed, and operators are told the truth.

`stet test --scripts` runs the tests, on a simulated network and on real sockets. No test here can show that your own zone server stops when its lease is over, and the first rule depends on that.

## The files
The rules are in src/, in **atlas**, **character**, **motion**, **window**, **command_turns** and **handover_turns**, which use no network or clock. **hub** has all the state. Its **hub_** parts apply each message to the rules, and post the results in the **mailroom**. The **_specs** files define the terms that claims use.

**player_port** and **control_port** handle connections, and the latter has a part for servers and another for operators. They share the hub through **gateway**, which gives each connection a second task to send its mail. **inbox** goes on taking a connection's lines after its peer has hung up.

Tests are beside the code that they check, and those of the whole gateway are in src/scenes/, by subject. test/ has the scripts that use real sockets, and demo/ has the toy zone server.
