# Gateway across zone borders

A game gateway that keeps each player's one connection open while it hands their character between the zone servers that own neighboring parts of the map.

Zone servers dial in and claim rectangles of the map. The gateway carries each player's commands to their character's owner, predicts crossings from the positions that the owner reports, warns the next server, and passes the character over while it holds their commands. Operators can split a crowded area, merge it again or drain a server, and watch its players move.

## Try it
In bash, build the gateway and a toy zone server, and start a world with a border at x = 100:

```bash
stet build
stet build demo/zone.stet -o tmp/zone

export TICKET_KEY=a-key-for-the-demo OPERATOR_TOKENS=olga:token-of-the-operator
export ZONE_TOKENS=west:token-of-the-west,east:token-of-the-east,spare:token-of-the-spare
tmp/main --listen 127.0.0.1:7000 --control 127.0.0.1:7001 &
gateway=$!
sleep 4  # No character enters sooner.
until exec 4<>/dev/tcp/127.0.0.1/7001; do sleep 1; done
echo "operator token-of-the-operator" >&4
head -1 <&4
# welcome olga

# Areas are numbered as they're claimed, so wait until `status` shows each server.
await() { until echo status >&4; sed '/^ok/q' <&4 | grep "^$1"; do sleep 0.1; done; }
ZONE_TOKEN=token-of-the-west tmp/zone --gateway 127.0.0.1:7001 --area "0 0 100 100" &
await "area 0"
# area 0 0 0 100 100 west 0
ZONE_TOKEN=token-of-the-east tmp/zone --gateway 127.0.0.1:7001 --area "100 0 200 100" &
await "area 1"
# area 1 100 0 200 100 east 0
ZONE_TOKEN=token-of-the-spare tmp/zone --gateway 127.0.0.1:7001 &
await "server spare"
# server spare 0
```

Sign a ticket, as a login service would, and walk over the border:

```bash
signed=ann.$(($(date +%s) + 60))
signature=$(printf %s "$signed" | openssl dgst -sha256 -hmac "$TICKET_KEY" -r | cut -c1-64)
exec 3<>/dev/tcp/127.0.0.1/7000
echo "play $signed.$signature" >&3
head -1 <&3
# welcome ann
for stride in 105 75 0; do echo "go $stride 0" >&3; head -1 <&3; done
# event step 1 at 105 0 on west
# event step 2 at 180 0 on west
# event step 3 at 180 0 on east
```

Split the area that she's in, and then undo that:

```bash
printf 'watch\nwhere ann\n' >&4
echo "split 1 x 150 spare" >&4
head -4 <&4
# ok
# ok 180 0 east
# ok 2
# moved ann east spare
echo "merge 1 2" >&4
head -2 <&4
# ok
# moved ann spare east
```

Stop the gateway, and the toy servers end with it:

```bash
kill $gateway
```

[docs/OPERATING.md](docs/OPERATING.md) has the settings and an operator's requests, and [docs/PROTOCOL.md](docs/PROTOCOL.md) has what players and zone servers send.

## What's proved
These hold for every input, within one run of the gateway. In them:
- "Sent" means queued for that connection. That it reaches the socket is only tested.
- A character's position is the last one that its owner reported.
- The gateway "checks" a character after each message about it, and when it's due in a "tick", which comes every 50 ms.

**The map** (src/atlas.stet)
- No two areas overlap, and no area's id is used twice. A server's `claim` takes nothing from another that's connected.
- A split's two parts cover just what the area did, and the lower keeps its server. A merge can undo any split, if the kept area's server is connected.
- A split, move, merge or drain leaves just the same ground claimed, and changes only the areas that it's about. If it's refused, the map doesn't change.
- A draining server holds no area, and an offline server isn't draining.
- A character with no owner enters at the server of the nearest area whose server is connected, and the lowest id wins a tie. There's always a server for it, unless no area's server is connected.

**Who runs a character** (src/character.stet and src/hub.stet)
- A server is told to run a character only once the last one has said that it stopped, or its lease is over. That's 4 seconds after it was lost or, if it was replaced, after its last ping or its sign-in.
- No character enters in the gateway's first 4 seconds.
- Only its owner can move a character. Another server can only accept or refuse an offer that it was made.
- A tick gives an owner to each character that's due one, if any area's server is connected.
- A running character's owner is sent `leave` at the first check at which it has no player and no held commands, and at no other. That's at once, if the player's session ends with none held. How soon the hub hears that it has ended is only tested.
- A check forgets a character only when it has no owner, no player and no commands.
- Each order about a character is sent once and in order, to the server that it's for, which is connected.

**Handovers**
- No handover begins or completes while the character is within the margin of one of its owner's areas. So pacing within the margin of a border causes none, whichever side has the character.
- If its owner has no areas and any area's server is connected, a check begins a handover for a running character. The exceptions are one that's being put away, or is waiting for a retry or for its turn.
- A server never has more than 64 handovers under way. A check holds a character back only when its server has 64, or another character is first in that server's line. The line has just the characters that are held back, and nobody begins a handover before the first in it. That the line keeps its order, and so that every turn comes, is only tested.
- The offer carries the position and state that the owner froze. No handover's id is used twice.
- The character stays with its old owner until the next server accepts that very handover, unless the old owner is lost or replaced.
- An offer that's accepted in time completes the handover if it's still due, and otherwise calls it off. It's due if the character is past the margin and on the next server's ground, or if its owner has no areas and it would enter at that server.
- A handover's deadline is never put off. A tick calls off each one whose time is up, and gives the character back to its old owner. A retry is never set more than 2 seconds ahead.
- However a handover ends, the server that doesn't get the character is told to `drop` or `forget` it.

**Commands and events** (src/hub.stet and its parts)
- Only a player's current connection can command their character.
- Commands are sent only to the server that's running the character, in order and numbered without a gap. None is kept to be sent again, and no handover, failed or not, drops or reorders them.
- After a tick, a running character that still has commands held is in line for its server. A check leaves them held only if that server has a window or is 256 KB behind.
- When a server's connection collects its mail, turns are given until nobody is first in that line, the server is 256 KB behind again or its window is full. That doesn't cover a connection that has been ended.
- A server with a window never has more commands outstanding than it asked for, and only its own `done` makes room. Its `pong` is sent at once, however many commands are held.
- A player is sent an event just when it comes from their character's owner.
- When a server is lost or replaced, each connected player whose character it owned is sent `interrupted`, once. No other player is sent anything.
- An event or `interrupted` ends a player's connection only if it's 256 KB behind. No handover, operator's request or tick sends a player anything, or ends their connection.
- An operator's request doesn't itself change a character or its commands.

**Draining and replacing a server**
- A drained server that has been let go owns no character, has no part in a handover and can't be given ground. A tick ends the connection of each draining server that no character depends on.
- Only a server's newest connection is heard, and the end of an older one changes nothing else.
- A sign-in ends the connection that it replaces. The server then isn't draining, has the window that it asked for, and counts `done` from 0.
- A sign-in changes no area, and no character finds the server offline meanwhile. It takes no character from any other server.

**Signing in** (src/player_port.stet, src/control_port.stet and src/ticket.stet)
- A player gets in only with an unexpired ticket that's signed with the gateway's key, and commands only the character that it names.
- A zone server or an operator gets in only after Stet's library has accepted a token for that role. A server speaks only under that token's name, and for its own connection.
- A connection is handed only the lines that were queued for it. One with no good ticket or token is refused in fixed words.
- Once a shutdown has begun, no `ping` is answered, so none renews a lease after another gateway could have started. That doesn't cover a sign-in, which may still be welcomed just before its `bye`.

The proofs cover calls that return. They don't rule out a panic, which would undo that one change and end the connection or the tick that made it. `stet prove --list-claims` has the claims themselves.

## What's checked at run time
When any connection ends, or an operator makes a request, the hub checks that the link is their own. When a server is replaced, it checks that the last ping isn't in the future. At a character's turn for a handover, it checks that the character is being held back.

## What's only tested
- That posted lines come out of the mailroom whole and in order and reach the socket, the wording of orders, and parsing.
- That every line with a newline is whole however a connection ends, that a peer that's keeping up gets its `bye`, and that an operator may pause.
- That the hub starts with the flags' settings and the clock's time, and passes each `claim` and operator's request to the map as it was given.
- That a tick comes every 50 ms with the clock's time, and looks at every character after the map has changed.
- That a place among the 64 that comes free goes to whoever has waited longest: at once if an answer freed it, and otherwise by the next tick.
- That the hub hears of each connection's end, that a good ticket or token is accepted, and that nothing outside the hub closes a player's connection without cause.
- That servers are told of the map's changes, by `area` and `vacate`, that `bye drained` goes just to a server that's let go and is its last line, that a merge is refused only when the two areas make no rectangle, and which error a refused request gets.
- That `bye replaced` is an old connection's last line, that the new one gets its areas and `welcome` before any order, and that other servers' connections stay open.
- That the characters in line to send commands take fair turns, get all the room that comes free, and don't delay a handover.
- Prediction, flow control, what operators see, and that hanging up loses no commands. That includes keeping the player until their last command has been read.

That a real zone server keeps to its lease is up to that server. The limits in package.stet keep the gateway from saving anything.

The chaos test runs the hub against toy servers over wires that lag and get cut, with and without windows, with a few players and with 140, which reaches the limit on handovers. In some runs the operator also moves, merges, drains and undrains, and in some, servers are replaced while the old ones run on to the end of their leases. In others, one server keeps failing most of a crowd of 200. It judges ownership and commands by what the servers see, and expects each player's mail exactly. A referee that shares no code with the gateway checks each line to a server: the commands' numbers, the margin, ids, offers, leases, windows, turns for commands and for handovers, where a character enters, when a draining server is let go, and how long commands, handovers and ownerless characters wait.

One test draws ways for a player to hang up, on a simulated network, and test/hang_up.stet tries some on real sockets. Reading on after a reset needs a system that keeps what had arrived, as Linux does. Another draws traffic in both directions, to show that neither waits for the other, and test/busy_server.stet tries a server that's behind in reading.

Others draw how a session ends and what's left unread, what's under way at a shutdown, floods of commands, and an operator's pauses. On real sockets, test/torn_lines.stet and test/unread_events.stet end connections whose peers are behind, test/paused_operator.stet stops reading for 8 seconds, and test/refused_crowd.stet has 20 characters cross while 600 are refused. slow/long_pause.stet pauses for 7 minutes, and is run by hand. Only real sockets can show a torn line, since the simulated network doesn't join one write on to another.

test/held_commands.stet has 900 players each hold 64 KB of commands for a server that then reads them as they come. They took 0.05 s with no window, and 0.4 s with one. With 10,000 players it was 0.4 s and 5 s.

test/overload.stet has 300 players send 3,000 commands a second to a server that applies 2,500, with a window of 250. It expects a split to move half of them within 2 seconds, and the server to keep its lease if there's no split. At half that load, it expects a drain to end within 3 seconds, with every command applied once and in order.

test/crowd.stet walks a crowd over a border on real sockets, and then splits the area under it, merges it again, moves it and drains its server, on a map of 1,000 areas. With 900 players who each sent five 1 KB commands a second, the slowest round trip took about 4 ms. With 5,000 it took 80 ms, and each of those changes up to 0.5 s. With 10,000 the gateway's one core was overloaded: the slowest took 0.4 s, and each change up to 12 s.

test/restart.stet replaces a hung server that has 1,000 areas and 900 players, who were all back 4.0 s after its last ping. With 10,000 it was 4.4 s. test/demo.sh runs this page's commands.

## The files
In src/, **atlas**, **character**, **motion**, **turns** and **window** are the rules, and use no network or clock. **hub** applies each message to them and posts the results in the **mailroom**. The **_specs** files define the terms that claims use. **player_port** and **control_port** handle connections, and share the hub through **gateway**, which gives each connection a second task to send its mail. **inbox** goes on taking a connection's lines after its peer has hung up. demo/ has the toy zone server.
