# Geofence Crossing Broker

This server tells dispatchers when a vehicle enters or leaves an area, such as a depot or a delivery zone. Vehicles report their positions over TCP, on a whole-number grid. A dispatcher, or *subscriber*, draws areas on that grid and gets a notice for each crossing. The broker follows the straight path between one position and the next in exact arithmetic, so it notices even a pass that only touches a corner.

It's proved that entering and leaving alternate, that no pass through an area is missed, and that an old position changes nothing. Reading commands, delivering notices and running short of memory are only tested. [What is proved, and what is only tested](#what-is-proved-and-what-is-only-tested) has the full list.

## Follow one van
Build the broker and start it:

    stet build
    tmp/main --listen 127.0.0.1:9000

In another terminal, connect with a tool such as `nc 127.0.0.1 9000`. Type each line that's marked `>`, without the mark. The other lines are the broker's answers.

    > AREA depot MARGIN 2 0,0 10,0 10,10 0,10
    OK
    > POS van 100 -4,4
    OK
    > POS van 200 6,14
    ENTER depot van 140 0,8 crossed
    LEAVE depot van 180 4,12 crossed
    OK
    > POS van 150 5,5
    ERR stale
    > POS van 300 6,10
    ENTER depot van 300 6,10 crossed
    OK
    > POS van 400 6,11
    OK

The first line draws a square depot, with a margin of 2. Each `POS` gives the van's name, a time and a place. Between times 100 and 200 the van cuts a corner of the depot, so it enters and leaves although both positions are outside. The position for time 150 comes too late, and is refused. The van then parks on the boundary, and drifts 1 beyond it. That's within the margin, so it doesn't leave.

Here one connection is both the dispatcher and the van. Usually each has its own, and a notice goes to the connection that drew the area.

The broker keeps everything in memory, so a restart forgets it all. There's no sign-in or encryption, so listen only on a network that you trust.

## Commands
Each command is a line of words, and its reply is `OK` or `ERR reason`. You may send commands ahead of their replies, but you have to read those. `POS` and `AREA` are all that you need to start.

| Command | What it does |
|-|-|
| `POS vehicle time x,y` | Reports a position. The time is a whole number from the vehicle's own clock, in any unit |
| `AREA name [MARGIN m] x,y x,y x,y … [HOLE x,y x,y x,y …]…` | Watches a polygon until this connection, or its named subscription, ends |
| `REDRAW name [MARGIN m] x,y x,y x,y … [HOLE x,y x,y x,y …]…` | Gives one of your areas a new shape and margin, in one step |
| `REMOVE name` | Stops watching it |
| `FORGET vehicle` | Drops a vehicle that's retired, or whose clock has to be set back |
| `OPEN name key` | Starts a named subscription, held by this connection |
| `ACK n` | Acknowledges its notices up to number n |
| `RESUME name key n` | Makes this connection the holder, acts as `ACK n`, and sends every later notice |
| `CLOSE` | Ends the subscription and the connection, with the unsent notices and then `BYE closed` |
| `PING` | Nothing |

A vehicle enters an area when it touches it, boundary included. It leaves when no part of the area is within the margin of it along both axes. The margin is 0 by default.

At a `REDRAW`, a vehicle that was outside enters if it's in the new shape. One that was inside stays so until it's beyond the new margin, even if the new shape leaves it out. That margin is 0 unless you give it again. Only those that change sides get a notice. Each vehicle's next path is compared, whole, with the new shape. The new corners count toward the limits in place of the old ones.

## Notices
A notice is `ENTER` or `LEAVE`, followed by `area vehicle time x,y cause`. The time and place assume a steady speed, and are rounded to whole numbers. Notices come in the order that the positions were accepted, and then in order along the path. A reply comes after the notices from its own command and all earlier ones, from any client.

| Cause | Meaning |
|-|-|
| `crossed` | The vehicle's path went in or out |
| `appeared`, `forgotten` | It was inside at its first position, or at a `FORGET` |
| `added`, `removed` | It was inside at your `AREA` or `REMOVE` |
| `redrawn` | Your `REDRAW` took it in or left it out. These have its latest time and place, and go by vehicle name |

## When a command is refused
A refused command changes nothing, and the connection stays open.

| `ERR` | Meaning |
|-|-|
| `syntax`, `range` | The command is malformed, or a number or its count of corners is out of range, or n is beyond the latest notice |
| `stale` | The time is no later than the vehicle's latest, or n is below a number already acknowledged |
| `shape` | A ring encloses nothing, or touches itself or another, or a hole is outside the outline or inside a hole |
| `exists`, `unknown` | The name is already in use, or isn't. `unknown` is also for a wrong key, and for `ACK` or `CLOSE` without a named subscription |
| `busy` | `OPEN` or `RESUME` on a connection that holds a subscription, or has ever had an `AREA` accepted |
| `full` | The broker has no room for a new vehicle, area, shape or named subscription |

A `REDRAW` is refused as `syntax`, `range` or `shape` first, then as `unknown`, and then as `full`.

## When the broker ends a connection
Its last line is `BYE` and one of eight reasons. Your areas end with the connection, unless they belong to a named subscription, which the next section describes.

| `BYE` | Meaning | Can a named subscription be resumed? |
|-|-|-|
| `bad` | You sent a line that doesn't begin with a command's word | Yes |
| `too_long` | You sent a line of over 64 KiB | Yes |
| `idle` | You were silent for a minute in the middle of a line, or for ten minutes without ever having added an area or held a subscription | Yes |
| `slow` | New notices found you over 8 MiB behind | No |
| `full` | Your areas had over 1,000,000 vehicles between them, or you were cut off because memory was short | No |
| `full`, before any reply | The broker had reached its limit on connections. That ends no subscription | Yes, so try again later |
| `closed` | You sent `CLOSE` | No |
| `replaced` | Another connection resumed your subscription | Yes, and that one holds it now |
| `shutdown` | The broker is stopping | No |

If you take none of your waiting notices for a minute, the connection is reset with no `BYE`. A named subscription can be resumed after that.

## Resuming after a dropped link
A named subscription outlives its connection, and is *away* while no connection holds it. To start one, send `OPEN` before your first `AREA`. Each notice then ends with its number, counting from 1, and is kept until you acknowledge it. If the connection ends, the subscription keeps its areas and gathers notices. `RESUME` from the last whole notice that you read, or from 0.
- **Use a new key for each `OPEN`,** and one that's hard to guess. An ended subscription's name is free at once, so with the same key, an old client could resume a new subscription and take it for its own.
- A subscription ends after an hour with no holder. `--keep SECONDS`, from 1 to 604,800, changes that. `CLOSE`, a cut-off (`slow` or `full`) and a restart end it too.
- `RESUME` never waits for another holder. That one gets `BYE replaced`, or a reset if it isn't reading.
- Acknowledge a run of notices with one `ACK`. It counts even while later notices wait for you to read them, but not until your earlier commands have been run. Under a very busy feed, an `ACK` for every single notice can fall behind, and get you cut off.
- One command whose own notices come to over 8 MiB can end even a prompt named subscription as `slow`, if another notice comes before you've acknowledged enough of them.

## Limits
- A name or a key has 1 to 64 letters, digits, `_`, `-` or `.`, and a line has at most 64 KiB.
- Coordinates are within ±1,000,000,000, a margin is at most 100,000,000, and a time is from 0 to 2^63 − 1.
- The broker takes 100,000 vehicles and 1,000 named subscriptions, and 2,000 corners in an area, 50,000 for a subscriber and 500,000 in all.
- A subscriber may be 8 MiB behind, and have 1,000,000 vehicles in its areas between them. A named subscription has those limits, held or away, and is behind by all that it hasn't acknowledged.
- However many vehicles report at once, they wait while the broker sends your notices and takes in the `ACK`s that have arrived. They never wait for you to read or acknowledge.
- The environment variable `STET_MEMORY` limits the broker's memory, as in `STET_MEMORY=512M`. [Memory](#memory) says how much fits.
- The limit on connections is 256 at 64M, and 2,048 at 512M, however many areas there are.

## What is proved, and what is only tested
### Proved
These hold for any run of commands, from a parsed command to the text that's ready to send. The proofs say nothing of a command that runs out of memory. What they say of your areas and notices holds until you're cut off.

What you hear:
- For one vehicle and one area, your notices go ENTER, LEAVE, ENTER, LEAVE, even across a `REDRAW`, a `REMOVE` or a `FORGET`.
- No pass is missed. A path that touches your area has the vehicle inside there, even if both ends lie outside. Every crossing becomes one notice.
- A vehicle only enters where it's in the area. On a path, it doesn't leave while it stays within the margin of an edge, and it has left once it's beyond the margin.
- After every command, your notices put each vehicle inside the areas that it's in, and outside those whose margin it's beyond. That includes one that appears inside, or was there before the area.
- A `REDRAW` gives no notice for a vehicle that's in both the old shape and the new. Its ENTERs are for vehicles in the new shape, and its LEAVEs for those beyond the new margin, each with the latest position and the cause `redrawn`.
- The notices from one path never go back in time, and working them out can't panic.

Your queue of notices:
- Unless you `RESUME`, notices leave it once each, in the order that they joined it. Even if you're cut off, what has left it has no gap.
- After `RESUME` from n, it starts again just after notice n, with the same text. An `ACK` skips nothing that was waiting.

Commands:
- An accepted position becomes the vehicle's latest, and one that's no later is refused. A known vehicle's later position never gets an `ERR`.
- A command that gets `OK` was carried out, and an area has the edges and margin that you sent. A refused command changes nothing, whatever the reason.
- Giving room back loses no vehicle, area or notice, and cuts nobody off. That it's given back is only tested.
- Your `AREA`, `REDRAW` or `REMOVE` leaves your other areas alone, unless it gets you cut off.
- You hear only of your own areas. Another client's `AREA`, `REDRAW`, `REMOVE` or departure doesn't change them, and a `POS` or a `FORGET` only does so by cutting you off.
- No two clients hold a subscription of the same name, and a `RESUME` without its name and key leaves yours alone.

Being cut off:
- An `AREA`, a `REDRAW`, a `REMOVE`, a `POS` or a `FORGET` only cuts you off for being over 8 MiB behind, or for having over 1,000,000 vehicles in your areas. The one exception is a known vehicle's accepted position, which may do so when the broker judges that memory is short.
- If you're connected, that only happens when nobody uses more memory than you, by the broker's estimate. A subscription that's away has no such promise.

That judgment and that estimate are only tested, and so is the choice among subscriptions that are away, and that ending them saves the position. The estimate goes by what a subscriber has now, and leaves out any room that it has yet to give back.

"In an area" means on one of the drawn edges, or inside them by the even-odd rule, as src/place.stet defines it. A place on a path is any fraction of it that two 64-bit numbers can express. The proofs trust the standard library to commit a change whole or not at all.

### Checked at run time
The counts of a subscriber's corners, visits and waiting bytes stay in range, where a *visit* is one vehicle's stay in one area. If one didn't, that command would change nothing, and would end its connection.

### Only tested
Everything else is only tested. That includes:
- Reading commands, and the checks on shapes, which are compared with a slow model. Crossings are too.
- When a subscription that's away expires, and the limit on named subscriptions.
- The wording of a notice and of its number, and, apart from a `REDRAW`'s, its time, place and cause, though the function that rounds them is proved.
- The order of different areas' or vehicles' notices that have the same time, or come from one `AREA`, `REDRAW`, `REMOVE` or `FORGET`.
- That a valid `AREA` or `REDRAW` is accepted, and the counts that decide when the broker is full or a subscriber has too many vehicles inside.
- That a subscriber that keeps up is served while many connections are busy, and that nobody waits for one that doesn't.
- Delivery: waking a subscriber, fetching its notices and writing them to its socket, timeouts, shutdown and the limit on connections, and that a closing connection gives up its own id and not another.
- The largest sizes and running short of memory, on the built server. The scripts fill memory in many ways, until they get `ERR full` or a subscriber is cut off. They try the safe numbers of notices when it's full, and one runs out in the middle of a `POS`. How much memory is kept free rests on sizes that were found by trial, and on a count of the most areas that one vehicle is in.

## Memory
### How much fits
Memory may run short before the limits above are reached. This is about how many vehicles fit, with four-cornered areas and named subscriptions that keep up. Short names have up to 6 characters, and long ones 64, for both vehicles and areas. Somewhat fewer fit if more subscribers share the areas.

| `STET_MEMORY` | Subscribers | Areas in all | Areas that each vehicle is in | With short names | With long names |
|-|-:|-:|-:|-:|-:|
| 512M | 10 | 10,000 | 10 | 100,000 | 100,000 |
| 512M | 10 | 125,000 | 10 | 100,000 | 87,000 |
| 64M | 1 | 1,000 | 1 | 32,000 | 32,000 |
| 64M | 1 | 12,500 | 1 | 18,000 | 15,000 |

The process uses well under its limit even then. The rest is kept free for the largest `POS`, and for every table to grow or every visit to end.

### When memory is short
- **A known vehicle's later position still gets `OK`.** The broker cuts off the subscriber that uses the most, going roughly by its areas, the vehicles now in them and the notices kept for it, and then the next, until there's room. A named subscription is weighed in the same way, held or away.
- That subscriber loses its areas and the notices that were still waiting. What it does get has no gap, and ends with `BYE full`. If it isn't reading, it may be reset instead.
- An `AREA`, a `REDRAW`, an `OPEN` or a new vehicle gets `ERR full` a little sooner, so that a known van's next ordinary crossing cuts nobody off. An `AREA` needs room for every vehicle in its bounding box, even those that aren't in it. A `REDRAW` needs room for the vehicles that change sides, and not for those that stay. `REMOVE`, `FORGET`, `RESUME`, `ACK` and `CLOSE` still work.
- Vehicles that have left an area or been forgotten, acknowledged notices and removed areas give their room back, once over half of their kind have gone.
- **One `POS` can safely cause 12,000 notices at 64M, and 25,000 at 512M,** counting all subscribers', and with any number of areas. Below 64M, the number is in proportion. A `POS` with more crossings than memory can hold changes nothing, and resets its sender.
- **Subscriptions that are away don't count toward that number.** If a `POS` has more, and there may be no room for them, those that are away and would get the most are cut off first. That goes by the costliest kind of notice, about 2 KB each.

## Speed
The broker uses one core, and compares each path with every area's bounding box. These figures were measured:
- It took about 150,000 positions a second with 1,000 areas, and 1,000 a second with 125,000.
- It took 50 a second when every path was within the bounding boxes of all 500,000 corners.
- If memory couldn't hold two notices for every corner, a position can take up to three times as long while a subscription is away.
- Adding a 2,000-corner area over 100,000 vehicles held everyone up for as long as 1.7 s.
- The slowest command is a `REDRAW` to such a shape. It can take twice that if it has a margin, and twice as long again if memory couldn't hold a new visit for every vehicle.
- With tens of thousands of areas and memory filling up, the broker now and then counts every visit, which took up to 0.2 s.
