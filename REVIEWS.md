# Reviews

## 2027-01-09, at 6c4fb95
I ran the built gateway on real sockets, with the default settings, against scripted servers and players. Below, west holds `0 0 100 100`, east `100 0 200 100` and north `0 100 100 200`. Servers ping every second and answer at once, unless it says otherwise.

These all went as described: replacing a server, also during a handover and 20 times at once; bad sign-ins and tickets; another server speaking for a character; the margin's edges; empty, odd and 1,024-byte commands; operators' mistakes; a silent server; a shutdown during a handover; 900 handovers that keep timing out; and `status` with 1,000 servers and 10,000 players (60 ms). README.md's demo ran as shown 10 times in 10.

### Bugs, worst first

**1. While one server refuses a crowd, other characters are never handed over, even to a healthy server.**
- Input: `p0` to `p599` and `w0` sign in, and enter on west. East answers each `offer` with `refuse` after 300 ms, which is within `--max-hold`. West sends `at pN 150 5` for all 600, and 3 seconds later `at w0 5 150`.
- Right answer: `w0` is handed to north within a few seconds. NOTES.md says that a server hands over 64 at a time, and "the rest play on until their turn". At 64 every 300 ms, everyone could have a turn in 3 seconds.
- What it did: north got `expect w0 5 150`, and in 150 seconds west got no `freeze` for `w0`. Nothing in `watch` says why. She moved 3 seconds after east began to accept.
- In a run of 60 seconds with 20 such walkers, none moved. 512 of the crowd were tried up to 27 times each, and the other 88 never. With west also repeating every position five times a second, again no walker moved. With 3,000 players and instant refusals, 440 were never tried. Who is passed over depends on their names.

**2. When many servers hang at once, their fresh connections get `bye full`.**
- Input: 600 servers each hold one area. They all stop pinging and reading, and leave their connections open, as when their network drops. A second later, a new connection signs in for each.
- Right answer: 600 welcomes and 600 `replaced` lines. The ticket says that a good sign-in for a connected server "is accepted at once" and that its "areas never go offline", and NOTES.md allows 1,000 areas. No page gives a limit on servers.
- What it did: 499 were welcomed, and 101 got `bye full`. Those servers then went `down`, so their players would wait the 9 seconds that the ticket set out to end, or until a retry got in. With 1,000 servers, 901 were refused. With 540, none was.

**3. A player who is behind in reading stays in the game for a minute after their session is over.**
- Input: ann stops reading. West sends her 1,000-byte events until her socket takes no more, and stops short of the 256 KB limit (520 KB in all here). She sends `last`, and shuts down her sending side.
- Right answer: `command ann 1 last`, and then `leave ann` at once, by rule 9. That's what happens, in 4 ms, if she has been reading, or if she closes both directions.
- What it did: the command arrived, and `leave ann` came 60 seconds later.
- Likewise if west sends her 2 MB and she doesn't hang up. NOTES.md says that her connection is ended at 256 KB. Her next command, `run away`, never reached west, but `leave ann` came only 60 seconds later. So her character stood in the world for a minute, and took no commands.

### For the owner to decide
README.md or NOTES.md names each of these gaps. I tried them, and each could hurt a player.
- **Quitting and coming straight back can lose commands, and nobody is told.** With no server up, ann sent `c1` to `c100`, hung up, and signed in again a second later. When west came back it got `c1` to `c64`, and then her new command. Rule 8 has no such exception.
- **A player who quits never learns that their last commands were lost.** Ann sent `bank loot` to a hung server and hung up. The server was replaced, and she signed in again at once, to `welcome ann` and no `interrupted`.
- **A ticket can be used again.** Whoever has a copy can throw the player off and command the character, until it expires. So the login service should give short expiries.
- **Killing a hung server before starting the fresh one makes its players wait longer.** With its connection closed 2.6 seconds after its last ping, they were back 6.6 seconds after that ping. With it left open, it was 4.0.
- **An unanswered `leave` locks the player out without a word.** Ann signed in again, was welcomed, and got nothing more in 20 seconds. Only `status` showed it.
- **A shutdown drops held commands.** One that was held for a handover reached no server, and the player got only `bye shutting down`.

### What's called proved
README.md said that no server is heard once a shutdown has begun, so that no lease is renewed. The claim leaves out a sign-in, which starts a lease. While a connection to the control port had sent half a line, a server that had dialed in earlier signed in 3 seconds after SIGTERM, and got `welcome`. `bye shutting down` followed in 2 ms, and I saw no harm come of it. The next commit corrects this and some smaller points.
