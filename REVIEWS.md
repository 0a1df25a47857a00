# Reviews

## 2027-01-09, at 6c4fb95
I ran the built gateway on real sockets, with the default settings, against scripted servers and players. Below, west holds `0 0 100 100`, east `100 0 200 100` and north `0 100 100 200`. Servers ping every second and answer at once, unless it says otherwise.

These all went as described: replacing a server, also during a handover and 20 times at once; bad sign-ins and tickets; another server speaking for a character; the margin's edges; empty, odd and 1,024-byte commands; operators' mistakes; a silent server; a shutdown during a handover; 900 handovers that keep timing out; and `status` with 1,000 servers and 10,000 players (60 ms). README.md's demo ran as shown 10 times in 10.

### Bugs, worst first

**1. While one server refuses a crowd, other characters are never handed over, even to a healthy server.**
- Input: `p0` to `p599` and `w0` sign in, and enter on west. East answers each `offer` with `refuse` after 300 ms, which is within `--max-hold`. West sends `at pN 150 5` for all 600, and 3 seconds later `at w0 5 150`.
- Right answer: `w0` is handed to north within a few seconds. NOTES.md says that a server hands over 64 at a time, and "the rest play on until their turn". At 64 every 300 ms, everyone could have a turn in 3 seconds.
- What it did: north got `expect w0 5 150`, and in 150 seconds west got no `freeze` for `w0`. Nothing in `watch` says why. She moved 3 seconds after east began to accept.
- In a run of 60 seconds with 20 such walkers, none moved. 512 of the crowd were tried up to 27 times each, and the other 88 never. With west also repeating every position five times a second, again no walker moved. With 3,000 players and instant refusals, 440 were never tried. Who is passed over depends on their names.

**2. When many servers hang at once, their fresh connections get `bye full`.**
- Input: 600 servers each hold one area. They all stop pinging and reading, and leave their connections open, as when their network drops. A second later, a new connection signs in for each.
- Right answer: 600 welcomes and 600 `replaced` lines. The ticket says that a good sign-in for a connected server "is accepted at once" and that its "areas never go offline", and NOTES.md allows 1,000 areas. No page gives a limit on servers.
- What it did: 499 were welcomed, and 101 got `bye full`. Those servers then went `down`, so their players would wait the 9 seconds that the ticket set out to end, or until a retry got in. With 1,000 servers, 901 were refused. With 540, none was.

**3. A player who is behind in reading stays in the game for a minute after their session is over.**
- Input: ann stops reading. West sends her 1,000-byte events until her socket takes no more, and stops short of the 256 KB limit (520 KB in all here). She sends `last`, and shuts down her sending side.
- Right answer: `command ann 1 last`, and then `leave ann` at once, by rule 9. That's what happens, in 4 ms, if she has been reading, or if she closes both directions.
- What it did: the command arrived, and `leave ann` came 60 seconds later.
- Likewise if west sends her 2 MB and she doesn't hang up. NOTES.md says that her connection is ended at 256 KB. Her next command, `run away`, never reached west, but `leave ann` came only 60 seconds later. So her character stood in the world for a minute, and took no commands.

### For the owner to decide
README.md or NOTES.md names each of these gaps. I tried them, and each could hurt a player.
- **Quitting and coming straight back can lose commands, and nobody is told.** With no server up, ann sent `c1` to `c100`, hung up, and signed in again a second later. When west came back it got `c1` to `c64`, and then her new command. Rule 8 has no such exception.
- **A player who quits never learns that their last commands were lost.** Ann sent `bank loot` to a hung server and hung up. The server was replaced, and she signed in again at once, to `welcome ann` and no `interrupted`.
- **A ticket can be used again.** Whoever has a copy can throw the player off and command the character, until it expires. So the login service should give short expiries.
- **Killing a hung server before starting the fresh one makes its players wait longer.** With its connection closed 2.6 seconds after its last ping, they were back 6.6 seconds after that ping. With it left open, it was 4.0.
- **An unanswered `leave` locks the player out without a word.** Ann signed in again, was welcomed, and got nothing more in 20 seconds. Only `status` showed it.
- **A shutdown drops held commands.** One that was held for a handover reached no server, and the player got only `bye shutting down`.

### What's called proved
README.md said that no server is heard once a shutdown has begun, so that no lease is renewed. The claim leaves out a sign-in, which starts a lease. While a connection to the control port had sent half a line, a server that had dialed in earlier signed in 3 seconds after SIGTERM, and got `welcome`. `bye shutting down` followed in 2 ms, and I saw no harm come of it. The next commit corrects this and some smaller points.

## 2027-01-09, at 0c4e364
The code is the same as above, so those three bugs are still open, and I didn't try them again. I ran the built gateway on real sockets, with scripted peers, and looked at how connections end, at long queues, and at everything happening at once.

These all went as described: prediction at 1 to 60 reports a second; empty, spaced and 8,000-byte states; commands that look like HTTP or a sign-in, end in CRLF or stop mid-character for 12 seconds; a margin of 0 at the map's edges; an operator who sends 150 splits and hangs up; and 100 `status` requests at once. With 10,000 players and 1,000 areas, a drain took 9 to 12 seconds, and delayed no `pong`.

In three random runs of 90 seconds, 60 players walked, hung up and came back, while servers with and without windows stalled and refused offers, and an operator split, moved, merged and drained. Over 1.2 million commands and 3,900 completed handovers, no character ran on two servers, and no command was lost, repeated or reordered. Those players came back only once their last command had arrived.

### Bugs, worst first

**1. A peer that's behind in reading can get half a command or event, with `bye` joined on, as one whole line.**
- Input: west has no window, and reads 1 to 3 MB a second. 100 players each send it 30 commands of 1,000 bytes, `say xxx…x END`. About 0.4 seconds later, west sends a bad line (a `tell` with a tab in it), and reads on.
- Right answer: each line that west gets is whole, and `bye bad line` is a line of its own, or doesn't come. A command is either what the player sent or isn't delivered (rule 2).
- What it did: in 4 runs of 20, west got a line such as `command p9 11 say xxx…xbye bad line`, of 524 bytes, with its newline. That's a well-formed command with the right number, which the player never sent. West's lease was still good, so it would apply it and save the result.
- A player gets the same at a shutdown, 10 times in 10. `p0` stops reading, west sends her 520 events of 1,000 bytes, the gateway gets SIGTERM, and she reads on 50 ms later. Her last line is `event say xxx…xbye shutting down`.
- A hung server that woke a second after it was dropped got `command p3 17 say xxx…xbye silent too long`. I didn't see it with `bye replaced` or `bye too slow`, or at a server in a shutdown.

**2. Held commands trickle to an idle server that has no window, and players stay stalled for up to a minute.**
- Input: no server is up. 5,000 players sign in, and each sends 64 commands of 1,000 bytes. West then signs in with no window, claims `0 0 100 100`, and reads everything as it comes.
- Right answer: they all arrive within a few seconds. With no window, NOTES.md has commands wait only "while their server is 256 KB behind in reading", and west isn't behind. With `window 1000`, the same script had them all in 5.9 seconds.
- What it did: half the players waited over 27 seconds, and the last 54. West was idle nearly all that time, and its pongs weren't delayed.
- With README.md's own load (900 players, five 1 KB commands a second each) and no server for 15 seconds, the last player waited 9.6 seconds more, against 2.3 with a window. With 10,000 players and 30-byte commands, it was 6.3 seconds.

**3. An operator who stops reading for some seconds is cut off at about 1 MB, and not at 16 MB.**
- Input: an operator sends `watch`, and then doesn't read, as with a pager. 5,000 players with 32-letter names enter, and another operator moves their area three times, 5 seconds apart. That's 20,000 lines, or about 1 MB. The watcher reads 11 seconds after the last move.
- Right answer: all 20,000 lines, on a connection that's still open. NOTES.md ends an operator's at 16 MB, and no page gives a time limit.
- What it did: 8,778 lines came, and then a clean end of file with no `bye`.
- Likewise, 30 `status` requests on a map of 1,000 areas (1 MB) all came after a pause of 2 seconds. After one of 8, four came, and then a reset.

**4. A server with a long token can never sign in.**
- Input: `ZONE_TOKENS` has a token of 508 bytes, as a signed token may be. The gateway starts, and the server sends `zone TOKEN`.
- Right answer: `welcome`, since README.md allows a server's lines 8,192 bytes and gives tokens no limit. Or else the gateway should refuse the setting.
- What it did: `bye line too long`. One of 507 bytes is welcomed.

### For the owner to decide
README.md names both of these. I tried them, and each could hurt a player.
- **One character with a large state takes its whole server down.** West answered ann's `freeze` with a state of 8,200 bytes, and got `bye line too long`. Bob, who was standing still on west, was `interrupted` too. A server has no way to decline a `freeze` but to let it time out, so a player who can grow their state could do this at will, unless the game checks the size.
- **A hung server that wakes and dials in again throws out its healthy replacement.** It needn't have read `bye replaced`: its lease has run out, so it closes the connection, and may simply reconnect. Ann had been back in the game on the fresh server. She was `interrupted` again, and had no owner for 3.7 seconds.
