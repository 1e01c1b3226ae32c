# Reviews

## 2027-01-07, at 2683455 (after REDRAW)
Two bugs, both in memory. No notice was wrong, out of order or silently missing.

### Bugs, worst first
"Box at x" is `x,0 x+10,0 x+10,10 x,10`. A feed sends every POS on its own connection.

**1. Vans that have driven out of an area still fill the memory, and another dispatcher is cut off for it.** With `STET_MEMORY=64M`:
1. A adds z0 to z99, where z*i* is the box at 20*i*.
2. B adds `AREA city -10,-10 3000,-10 3000,20 -10,20` and `AREA region -20,-20 4000,-20 4000,30 -20,30`.
3. The feed parks one van in each of A's areas: p*i* at (20*i* + 1, 1). It puts v0 to v4999 at `-5,5`, at time 0.
4. For each *i* from 0 to 99, it moves all 5,000 to (20*i* + 5, 5), at time *i* + 1. A and B read all their notices after every 500 positions. After each *i*, the feed tries `POS new 0 -99,-99` and `FORGET new`.

- **Right answer:** nothing is refused, and nobody is cut off. The load is the same at every stop: 5,100 vehicles, each in three areas. README.md has 64M holding about 32,000 in one, and rule 5 says that a subscriber that keeps up misses nothing. Without the parked vans, the same run ends with no trouble.
- **What it did:** from *i* = 85, the new vehicle got `ERR full`. At *i* = 94, B got `BYE full`, though it had had no notice since the start. A stayed, and new vehicles were still refused to the end of the run.
- At 512M, with A alone, 500 areas and 50,000 vans, new vehicles were refused from *i* = 117, and A got `BYE full` at *i* = 122.

**2. Acknowledged notices still fill the memory while one later notice is unacknowledged, and another subscription is lost for it.** With `STET_MEMORY=64M`, the feed sends `POS s 0 -5,5`. Then, for d0, d1 and so on in turn:
1. A client sends `OPEN d0 k`, adds z0 to z99, each the box at 0, and disconnects.
2. The feed sends 500 positions for s, at `15,5` and `-5,5` by turns.
3. A new connection sends `RESUME d0 k 0`, and reads notices 1 to 100,000. It sends `ACK 99999`, removes all its areas, and stays connected.

- **Right answer:** every RESUME gets its 100,000 notices. Each earlier subscription is left with one notice and no area, and README.md says that a notice is kept until it's acknowledged. With `ACK 100000` in step 3, all 80 that I tried got theirs.
- **What it did:** d5's RESUME got `ERR unknown`, so its areas and notices were lost. The five before it stayed. At 512M, d56 got `ERR full` for an AREA.
- Being one notice behind with an ACK is ordinary while vans are moving.

### For the owner to decide
README.md or NOTES.md allows each of these, but they could hurt a user.
- **Should one large REDRAW be able to end a prompt named subscription?** At 512M, I redrew an area over 99,999 vans with 36-character names, which is 9 MB of notices. One other van crossed into it while they were being sent. The holder read them all, and got `BYE slow` in place of the `OK`. Its RESUME got `ERR unknown`. No ACK can help, since none is read until the reply has gone. So a mistake in a new shape can still leave no area at all.
- **Should an ACK count as soon as it arrives?** Under a busy feed (over 150,000 notices a second), a holder stayed within about 1.5 MB of the latest notice, and sent an ACK after each read. Only 9 of its 139 ACKs were answered before it got `BYE slow`, which is meant for 8 MiB. One that acknowledged each notice singly was cut off too, while within 3,000 notices of the latest.
- **Should an AREA be refused for vans that are only in its bounding box?** At 128M, with 100,000 vans at (0, 50) to (99999, 50), `AREA road -10,0 100000,0 100000,5 -5,5 -5,100 -10,100` got `ERR full`, though no van is in it. A tiny AREA and then a REDRAW to that same shape both got `OK`.
- **Should a van that a REDRAW leaves out, but within the margin, get a LEAVE?** This is the open question in NOTES.md. With a van at `12,5` in `AREA depot MARGIN 3 0,0 20,0 20,10 0,10`, `REDRAW depot MARGIN 3 0,0 10,0 10,10 0,10` got only `OK`. If that van stays parked, the dispatcher goes on seeing it in the depot.

### What else I tried, and found nothing in
- 42,000 random commands (AREA, REDRAW, REMOVE, POS, FORGET and RESUME) against a model of my own in exact fractions, with holes, margins, ties, and large coordinates and times. All 53,000 notices matched word for word.
- Six feeds at once, while the owner redrew 3,500 times and kept taking its subscription over. The numbers had no gap, and notices alternated.
- 147 random runs at 16M to 64M, with named, away and stalled subscribers, within the safe number of notices. No known van was refused or reset.
- One POS with 8,000 to 50,000 notices at 16M and 32M. It either took effect or reset its sender and changed nothing, and a bystander's notices agreed.
- The largest sizes: a POS across all 500,000 corners took 0.2 s, and a 2,000-corner REDRAW over 100,000 vans up to 2.9 s.
- A line cut short by a disconnect (it isn't run), CRLF, bad bytes, odd numbers, malformed REDRAWs, an overlong line, a wrong key, and `--keep`.

## 2027-01-07, second review, at 765db74 (the same code)
Three more bugs, and the two above are still open. I looked where the first review didn't: many areas, many connections, long runs, timeouts and shutdown.

### Bugs, worst first
"Box at x" is as above, and z*j* is the box at 20*j*. Each dispatcher has its own connection.

**3. With many areas, 512M holds an eighth of the promised fleet, and a prompt dispatcher is cut off while most of the memory is free.** With `STET_MEMORY=512M`:
1. Ten dispatchers, d0 to d9, each send `OPEN` and add z0 to z12499. That's exactly the limits on corners, and all get `OK`.
2. A feed puts v0 to v99999 at time 0, with v*i* in the middle of z(*i* mod 12,500). So each van is in ten areas, one for each dispatcher. They all read and ACK their notices after every 500 positions.

- **Right answer:** every van is accepted. README.md says that 512M "holds 100,000 vehicles in ten areas each", and fewer only if over ten subscribers share them. With 1,000 areas for each dispatcher, all 100,000 fit.
- **What it did:** it took 12,297 vans, and the next got `ERR full`. So did a newcomer's AREA with no van in it. The process was using 66 MB. Without `OPEN`, it took 34,390, and with `OPEN` and 5,000 areas each, 83,687.
- **It also loses a subscription.** Put the 100,000 vans at y = −5 before step 1, and then drive each to y = 5, with ACKs after every 100. After about 12,200 of them, d0 got `BYE full`, and its RESUME got `ERR unknown`. The process was using 71 MB.
- At 64M, one named dispatcher with 12,500 areas got 17,432 vans, each in one area, where README.md says about 32,000.

**4. A subscriber that reads everything at once is cut off as `slow` when many vans catch up together,** as they would after an outage. With `STET_MEMORY=512M`:
1. A adds z0 to z9, and from then on does nothing but read, in a process of its own.
2. van0 to van999 each open a connection, and report `-5,5` at time 1700000000.
3. Each van sends its next 100 positions in one write, a second apart by its clock, at `195,5` and `-5,5` by turns. Each position gives A 20 notices, under 1 KB.

- **Right answer:** A gets all 2,000,000 notices. Rule 5 cuts off one that can't keep up, and A can: it got them all when the same positions came over one connection, and when as many came over 100. NOTES.md only excuses positions that each give it megabytes.
- **What it did:** in ten runs of ten, A got 245,000 to 339,000 notices and then `BYE slow`, within half a second. For 0.2 to 0.4 s of that, it was waiting on an empty socket, so the 8 MiB that it was "behind" had never been offered to it. Every POS got `OK`.
- It also happened with 2,000 vans that sent 20 positions each, and with 2,000 that sent 100 each through just three areas.

**5. Removed areas still fill the memory, as long as their dispatcher keeps one.** With `STET_MEMORY=64M` and no vehicles, dispatchers come one at a time. Each adds z0 to z4999, removes all but z0, and stays connected.

- **Right answer:** every AREA gets `OK`, since each earlier dispatcher has just one area of four corners. When they removed z0 too and added it again, all 100 that I tried were accepted.
- **What it did:** the 22nd dispatcher got `ERR full` for 903 of its areas. With 10,000 vans parked elsewhere, the 13th was refused. With those vans, 512M and 12,500 areas each, the 139th was.
- This is like bugs 1 and 2, but it needs no van and no notice. I saw nobody cut off for it.

### For the owner to decide
- **Should a full house keep out a RESUME and a known van?** The broker took 256 connections at 64M and 2,048 at 512M. README.md mentions a limit on connections, but not its size, and it's far below the 100,000 vehicles if each has its own. With every place taken, a known van's new connection got `BYE full`. So did a RESUME, though the connection that it would have replaced held one of the places. That `BYE full` reads just like the one that ends a subscription, but this one was still there, and could be resumed once a place came free.

### What else I tried, and found nothing in
- 216 random runs at 16M to 128M, with memory often full, the longest names, and mass FORGETs, REMOVEs, REDRAWs, RESUMEs and CLOSEs. No command ran out of memory, no known van was refused, notices alternated, and their numbers had no gap. In 13, a subscriber was reset. In the seven that I traced, it had left its notices unread for over 2 s, as README.md allows for one that's cut off.
- Forgetting the whole fleet with memory full, or just short of a cut-off, in 78 mixes of named, away, stalled and prompt subscribers.
- Leaks at 64M: 500,000 vans and 500,000 areas that came and went, 15,000 connections, 15,000 takeovers, 1,500 REDRAWs of 2,000 corners, and 240 idle or mid-line connections. None cost over about 3% of the room for vans. Forgetting 99,999 of 100,000 vans at once cost 8%.
- A shutdown with 140,000 notices waiting, and one under a busy feed: a prompt subscriber heard of every accepted position before `BYE shutdown`. A slow one was reset after about 4 s. After a restart on the same port, RESUME got `ERR unknown`.
- On the real clock: `--keep 2`, a minute's silence in mid-line while notices arrived, readers at 2 and 10 KB a second for 150 s, and a CLOSE over a slow link with ACKs still being sent.
- Commands sent a byte at a time, names such as `HOLE`, `MARGIN` and `HTTP`, and an overlong line or a half-close after a run of commands. Every earlier reply arrived.
- Jagged 2,000-corner shapes over 100,000 vans took up to 1.3 s, and 1,000 small AREAs or REDRAWs under 2 s.
