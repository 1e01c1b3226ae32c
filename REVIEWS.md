# Reviews

## 2027-01-07, at 2683455 (after REDRAW)
Two bugs, both in memory. No notice was wrong, out of order or silently missing.

### Bugs, worst first
"Box at x" is `x,0 x+10,0 x+10,10 x,10`. A feed sends every POS on its own connection.

**1. Vans that have driven out of an area still fill the memory, and another dispatcher is cut off for it.** With `STET_MEMORY=64M`:
1. A adds z0 to z99, where z*i* is the box at 20*i*.
2. B adds `AREA city -10,-10 3000,-10 3000,20 -10,20` and `AREA region -20,-20 4000,-20 4000,30 -20,30`.
3. The feed parks one van in each of A's areas: p*i* at (20*i* + 1, 1). It puts v0 to v4999 at `-5,5`, at time 0.
4. For each *i* from 0 to 99, it moves all 5,000 to (20*i* + 5, 5), at time *i* + 1. A and B read all their notices after every 500 positions. After each *i*, the feed tries `POS new 0 -99,-99` and `FORGET new`.

- **Right answer:** nothing is refused, and nobody is cut off. The load is the same at every stop: 5,100 vehicles, each in three areas. README.md has 64M holding about 32,000 in one, and rule 5 says that a subscriber that keeps up misses nothing. Without the parked vans, the same run ends with no trouble.
- **What it did:** from *i* = 85, the new vehicle got `ERR full`. At *i* = 94, B got `BYE full`, though it had had no notice since the start. A stayed, and new vehicles were still refused to the end of the run.
- At 512M, with A alone, 500 areas and 50,000 vans, new vehicles were refused from *i* = 117, and A got `BYE full` at *i* = 122.

**2. Acknowledged notices still fill the memory while one later notice is unacknowledged, and another subscription is lost for it.** With `STET_MEMORY=64M`, the feed sends `POS s 0 -5,5`. Then, for d0, d1 and so on in turn:
1. A client sends `OPEN d0 k`, adds z0 to z99, each the box at 0, and disconnects.
2. The feed sends 500 positions for s, at `15,5` and `-5,5` by turns.
3. A new connection sends `RESUME d0 k 0`, and reads notices 1 to 100,000. It sends `ACK 99999`, removes all its areas, and stays connected.

- **Right answer:** every RESUME gets its 100,000 notices. Each earlier subscription is left with one notice and no area, and README.md says that a notice is kept until it's acknowledged. With `ACK 100000` in step 3, all 80 that I tried got theirs.
- **What it did:** d5's RESUME got `ERR unknown`, so its areas and notices were lost. The five before it stayed. At 512M, d56 got `ERR full` for an AREA.
- Being one notice behind with an ACK is ordinary while vans are moving.

### For the owner to decide
README.md or NOTES.md allows each of these, but they could hurt a user.
- **Should one large REDRAW be able to end a prompt named subscription?** At 512M, I redrew an area over 99,999 vans with 36-character names, which is 9 MB of notices. One other van crossed into it while they were being sent. The holder read them all, and got `BYE slow` in place of the `OK`. Its RESUME got `ERR unknown`. No ACK can help, since none is read until the reply has gone. So a mistake in a new shape can still leave no area at all.
- **Should an ACK count as soon as it arrives?** Under a busy feed (over 150,000 notices a second), a holder stayed within about 1.5 MB of the latest notice, and sent an ACK after each read. Only 9 of its 139 ACKs were answered before it got `BYE slow`, which is meant for 8 MiB. One that acknowledged each notice singly was cut off too, while within 3,000 notices of the latest.
- **Should an AREA be refused for vans that are only in its bounding box?** At 128M, with 100,000 vans at (0, 50) to (99999, 50), `AREA road -10,0 100000,0 100000,5 -5,5 -5,100 -10,100` got `ERR full`, though no van is in it. A tiny AREA and then a REDRAW to that same shape both got `OK`.
- **Should a van that a REDRAW leaves out, but within the margin, get a LEAVE?** This is the open question in NOTES.md. With a van at `12,5` in `AREA depot MARGIN 3 0,0 20,0 20,10 0,10`, `REDRAW depot MARGIN 3 0,0 10,0 10,10 0,10` got only `OK`. If that van stays parked, the dispatcher goes on seeing it in the depot.

### What else I tried, and found nothing in
- 42,000 random commands (AREA, REDRAW, REMOVE, POS, FORGET and RESUME) against a model of my own in exact fractions, with holes, margins, ties, and large coordinates and times. All 53,000 notices matched word for word.
- Six feeds at once, while the owner redrew 3,500 times and kept taking its subscription over. The numbers had no gap, and notices alternated.
- 147 random runs at 16M to 64M, with named, away and stalled subscribers, within the safe number of notices. No known van was refused or reset.
- One POS with 8,000 to 50,000 notices at 16M and 32M. It either took effect or reset its sender and changed nothing, and a bystander's notices agreed.
- The largest sizes: a POS across all 500,000 corners took 0.2 s, and a 2,000-corner REDRAW over 100,000 vans up to 2.9 s.
- A line cut short by a disconnect (it isn't run), CRLF, bad bytes, odd numbers, malformed REDRAWs, an overlong line, a wrong key, and `--keep`.
