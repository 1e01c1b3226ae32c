# Notes

## Open questions about the spec
None.

## Rules that must always hold
1. For one van and one area, I hear enter, leave, enter, leave, and never the same one twice running.
2. If a van's path goes through my area, I hear of it, even when both ends lie outside.
3. A van only enters an area that it touches. It never leaves while it stays within my margin, and it has left once it's beyond that.
4. A van that's in both the old shape and the new gets no notice from a REDRAW.
5. A position older than the van's latest changes nothing.
6. A refused command changes nothing, and cuts nobody off. So after a refused REDRAW, my area is as it was.
7. I get my notices in the order that they happened, and miss none while I'm connected. If I can't keep up or stop reading, nobody waits for me: I'm cut off, and what I did get has no gap. But I'm never cut off as `slow` because the broker was busy with other connections and didn't serve mine.
8. If I resume from the last notice that I read, I hear exactly what an unbroken connection would have, once each and in order. Otherwise I'm refused or cut off: there's never a silent gap.
9. I hear only of my own areas, and nobody else can change them.
10. Only one connection holds my named subscription at a time, and nobody without its key can read, change or take it.
11. My known van's position is never refused for memory, and FORGET, REMOVE and ACK work when memory is full. Subscribers that fall behind, fill the memory or are away never cost that van a position or its connection. But a POS that gives connected subscribers more than the safe number of notices may reset its sender, whatever the subscriptions that are away have.
12. The room that I take follows what I have now. Vans that have left, notices that I've acknowledged and areas that I've removed don't pile up to keep anyone out or cut anyone off.

## Other rules
Shapes and paths:
- A hole's boundary is inside the area, as the outline is. A path that only touches a corner enters and leaves there.
- A ring may run either way, and may repeat a corner twice running or end with its first. A repeated corner counts toward an area's 2,000.
- A van that's only within the margin of a new area, or that first appears there, is outside.
- However long the silence between two positions, the path is straight. An area that was added during it is compared with the whole path.

Notices:
- At one place on a path, entering comes before leaving, and then areas go by name. So over a shared border, a van enters the new zone before it leaves the old one.
- A LEAVE names the last place at which the van still counted as inside. A half is rounded up.
- The notices from one AREA or REMOVE go by vehicle name, and those from one FORGET by area name.

Connections:
- There's no limit on a client's pace, and any client may speak for any vehicle.
- Command words are in capitals, and a blank line gets `ERR syntax`.
- An `n` below 0 or above 2^63 − 1 is out of range as a word, so that refusal comes first.
- Closing the sending side of a connection ends it.
- A subscriber without a name that reconnects adds its areas again, and hears which vans are inside now, but not what it missed.
- A subscription that's away counts toward the limits on corners and on named subscriptions.

Keeping up:
- Each time a connected subscriber has been given 16 KiB of notices, every POS and FORGET waits while the broker writes what its socket will take, and runs up to 256 of its ACKs and PINGs.
- A run of positions that each give a subscriber megabytes of notices can cut it off as `slow`, even if it reads promptly.
- An ACK of notices that haven't been sent yet counts only once the earlier commands' replies have gone. So one that stops reading can't stay by acknowledging.
- The 8 MiB that a named subscription may leave unacknowledged counts its notices as they're sent, with their numbers and newlines.

Memory:
- Memory counts as short once there's no room for the next POS, and to end every visit and send every notice. That's somewhat sooner while any subscription is named, since numbered notices take more room.
- The broker cuts subscribers off right after the known van's position that leaves memory short. A feed that adds areas is a subscriber like any other, so if it uses the most, its position is accepted, and it gets `BYE full` in place of the `OK`.
- The subscriptions that are away and have to end for a large POS end only if that position is accepted.
- A subscriber that was cut off as `slow`, or has sent CLOSE, can still lose its waiting notices when memory is short, and then gets `BYE full`.
- Nobody is cut off to let in a new vehicle, area, shape or subscription. So subscribers that nearly fill the memory can keep those out until they catch up or go. Even a REDRAW that shrinks an area then gets `ERR full`.
- What's left of a subscriber's visits, notices or areas, or of the vehicles, may keep room for up to twice as many. If memory is too short to move it, giving room back waits until more has gone.
