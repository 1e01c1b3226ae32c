# Notes

## Open questions about the spec
- **Is the boundary inside?** Taken as yes, for a hole's boundary too. So a path that only touches a corner enters and leaves there.
- **Does the margin delay entering too?** Taken as no. It only delays leaving, so no arrival is missed, however small the area.
- **How is the margin measured?** Along each axis, as a king moves in chess, which keeps every answer exact. In a straight line, a van is between 1 and 1.42 margins from the area when it leaves.
- **What of a position with the same time as the latest?** Taken as a resend, which changes nothing, even if it names another place.
- **Should anything outlast a connection or a restart, and who may connect?** The spec asks for neither storage nor sign-in, so there is none. Areas end with their connection, and any client may speak for any vehicle.
- **Should a known van's position be refused when memory is nearly full?** Taken as yes, since it may add visits and notices. So under a small memory limit, one subscriber that's within its quota can stop everyone's positions until it makes room.
- **Should positions wait for a subscriber that's reading as fast as it can?** Taken as no. So when each of a run of positions gives it megabytes of notices, even a prompt reader can be cut off as `slow`. The alternative is to slow the vans down.
- **Does a repeated corner count toward an area's 2,000?** Taken as yes, so a ring that ends with its first corner has room for 1,999.

## Rules that must always hold
1. For one van and one area, I hear enter, leave, enter, leave, and never the same one twice running.
2. If a van's path goes through my area, I hear of it, even when both ends lie outside.
3. A position older than the van's latest changes nothing.
4. A van that stays within my margin of the area never leaves it.
5. I get my notices in the order that they happened, with none missing. If I can't keep up, I'm cut off, and nobody waits for me.
6. I hear only of my own areas, and nobody else can change them.
7. A van only enters an area that it touches, and it has left once it's beyond the margin.
8. A refused command changes nothing.

## Other rules
- At one place on a path, entering comes before leaving, and then areas go by name. So over a shared border, a van enters the new zone before it leaves the old one.
- A LEAVE names the last place at which the van still counted as inside. A half is rounded up.
- The notices from one AREA or REMOVE go by vehicle name, and those from one FORGET by area name.
- A van that's only within the margin of a new area, or that first appears there, is outside.
- However long the silence between two positions, the path is straight. An area that was added during it is compared with the whole path.
- A ring may run either way, and may repeat a corner twice running or end with its first.
- A subscriber that reconnects adds its areas again, and hears which vans are inside now, but not what it missed.
- Closing the sending side of a connection ends it.
- Command words are in capitals, and a blank line gets `ERR syntax`.
- When memory is nearly full, counting the room that it may take to end every visit and send every notice, POS and AREA get `ERR full`. Everyone stays connected, and REMOVE and FORGET still work and make room.
- A POS with more crossings than memory can hold changes nothing, and its own connection is reset.
