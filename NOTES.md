# Notes

## Open questions about the spec
None.

## Rules that must always hold
1. For one van and one area, I hear enter, leave, enter, leave, and never the same one twice running.
2. If a van's path goes through my area, I hear of it, even when both ends lie outside.
3. A position older than the van's latest changes nothing.
4. A van that stays within my margin of the area never leaves it.
5. I get my notices in the order that they happened, and miss none while I'm connected. If I can't keep up, I'm cut off, and nobody waits for me. If I'm cut off, what I did get has no gap.
6. I hear only of my own areas, and nobody else can change them.
7. A van only enters an area that it touches, and it has left once it's beyond the margin.
8. A refused command changes nothing, and cuts nobody off.
9. Subscribers that fall behind or fill the memory never cost my known van a position or its connection.
10. If I resume from the last notice that I read, I hear exactly what an unbroken connection would have, once each and in order. Otherwise I'm refused or cut off: there's never a silent gap.
11. Only one connection holds my named subscription at a time, and nobody without its key can read, change or take it.
12. A subscription that's away never costs a known van its position or its connection. But a POS that gives connected subscribers more than the safe number of notices may reset its sender, whatever the subscriptions that are away hold.
13. A van that's in both the old shape and the new gets no notice from a REDRAW.
14. After a refused REDRAW, my area is as it was.
15. I'm never cut off as `slow` because the broker was busy with other connections and didn't serve mine. If I stop reading, nobody waits for me.
16. The room that I take follows what I hold now. Vans that have left, notices that I've acknowledged and areas that I've removed don't pile up to keep anyone out or cut anyone off.
17. A known van's position is never refused for memory, and FORGET, REMOVE and ACK work when it's full.

## Other rules
- The boundary is inside, and so is a hole's. So a path that only touches a corner enters and leaves there.
- The margin delays only leaving, and is measured along each axis.
- A position with the same time as the latest is stale, even if it names another place.
- There's no storage, sign-in or limit on a client's pace. Any client may speak for any vehicle.
- Vans never wait for a subscriber to read, even a prompt one. So a run of positions that each give it megabytes of notices can cut it off as `slow`.
- Each time a connected subscriber has been given 16 KiB of notices, every POS and FORGET waits while the broker writes what its socket will take, and runs up to 256 of its ACKs and PINGs.
- An ACK of notices that haven't been sent yet counts only once the earlier commands' replies have gone. So one that stops reading can't stay by acknowledging.
- A repeated corner counts toward an area's 2,000.
- At one place on a path, entering comes before leaving, and then areas go by name. So over a shared border, a van enters the new zone before it leaves the old one.
- A LEAVE names the last place at which the van still counted as inside. A half is rounded up.
- The notices from one AREA, REDRAW or REMOVE go by vehicle name, whichever kind they are, and those from one FORGET by area name.
- A van that's only within the margin of a new area, or that first appears there, is outside.
- However long the silence between two positions, the path is straight. An area that was added or redrawn during it is compared, as it now is, with the whole path.
- A ring may run either way, and may repeat a corner twice running or end with its first.
- A subscriber without a name that reconnects adds its areas again, and hears which vans are inside now, but not what it missed.
- Closing the sending side of a connection ends it.
- Command words are in capitals, and a blank line gets `ERR syntax`.
- Memory counts as short once there's no room for the next POS, and to end every visit and send every notice. The broker cuts subscribers off right after the known van's position that leaves it so.
- If a known van's position has more than the safe number of notices, and there may be no room for them, the subscriptions that are away and would get the most of them end first. They end only if the position is accepted.
- A subscriber that was cut off as `slow`, or has sent CLOSE, can still lose its waiting notices when memory is short, and then gets `BYE full`.
- Room comes back once over half of a subscriber's visits, notices or areas have gone, or of the vehicles. So what's left may keep room for up to twice as many. If memory is too short to move it, that waits until more has gone.
- A REDRAW needs room only for what it changes. But once memory is nearly full, even one that shrinks an area gets `ERR full`.
- Nobody is cut off to let in a new vehicle, area, shape or subscription. So subscribers that nearly fill the memory can keep those out until they catch up or go.
- A feed that adds areas is a subscriber like any other. If it holds the most when memory is short, its position is accepted, and it gets `BYE full` in place of the `OK`.
- While any subscription is named, memory counts as short somewhat sooner, since numbered notices take more room.
- A subscription that's away still counts toward the limits on corners and on named subscriptions.
- The 8 MiB that a named subscription may leave unacknowledged counts its notices as they're sent, with their numbers and newlines.
- `BYE bad`, `too_long` and `idle`, and a reset for not reading, end only the connection. Its named subscription is then away.
- An `n` below 0 or above 2^63 − 1 is out of range as a word, so that refusal comes first.
