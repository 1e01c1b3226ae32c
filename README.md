# Geofence Crossing Broker

A TCP server that turns vehicle positions into entering and leaving notices, for subscribers who have drawn areas on a whole-number grid. It follows the straight path between successive positions in exact arithmetic, so it notices even a pass that only touches a corner.

    stet build
    tmp/main --listen 127.0.0.1:9000

Connect to that port with a tool such as `nc`, and type the lines marked `>`. One connection may be both a subscriber and a vehicle, as here, where a van cuts a corner and then parks on the boundary:

    > AREA depot MARGIN 2 0,0 10,0 10,10 0,10
    OK
    > POS van 100 -4,4
    OK
    > POS van 200 6,14
    ENTER depot van 140 0,8 crossed
    LEAVE depot van 180 4,12 crossed
    OK
    > POS van 150 5,5
    ERR stale
    > POS van 300 6,10
    ENTER depot van 300 6,10 crossed
    OK
    > POS van 400 6,11
    OK

Everything is kept in memory. There's no sign-in or encryption, so listen only on a network that you trust.

## The protocol
Each command is a line of words, and its reply is `OK` or `ERR reason`. You may send commands ahead of their replies, but you have to read those.

| Command | What it does |
|-|-|
| `POS vehicle time x,y` | Reports a position. The time is a whole number from the vehicle's own clock, in any unit |
| `AREA name [MARGIN m] x,y x,y x,y … [HOLE x,y x,y x,y …]…` | Watches a polygon until this connection ends |
| `REMOVE name` | Stops watching it |
| `FORGET vehicle` | Drops a vehicle that's retired, or whose clock has to be set back |
| `PING` | Nothing |

A vehicle enters an area when it touches it, boundary included. It leaves when no part of the area is within the margin of it along both axes. The margin is 0 by default.

A notice is `ENTER` or `LEAVE`, followed by `area vehicle time x,y cause`. The time and place assume a steady speed, and are rounded to whole numbers. Notices come in the order that the positions were accepted, and then in order along the path. A reply comes after the notices from its own command and all earlier ones, from any client.

| Cause | Meaning |
|-|-|
| `crossed` | The vehicle's path went in or out |
| `appeared`, `forgotten` | It was inside at its first position, or at a `FORGET` |
| `added`, `removed` | It was inside at your `AREA` or `REMOVE` |

| `ERR` | Meaning. A refused command changes nothing |
|-|-|
| `syntax`, `range` | The command is malformed, or a number or its count of corners is out of range |
| `stale` | The time is no later than the vehicle's latest |
| `shape` | A ring encloses nothing, or touches itself or another, or a hole is outside the outline or inside a hole |
| `exists`, `unknown` | The name is already in use, or isn't |
| `full` | The broker has no room |

The broker ends a connection with `BYE` and one of these: `bad` (not a command), `too_long`, `idle`, `slow`, `full` or `shutdown`.

## Limits
- A name has 1 to 64 letters, digits, `_`, `-` or `.`, and a line has at most 64 KiB.
- Coordinates are within ±1,000,000,000, a margin is at most 100,000,000, and a time is from 0 to 2^63 − 1.
- There's room for 100,000 vehicles, and for 2,000 corners in an area, 50,000 for a subscriber and 500,000 in all.
- A subscriber is cut off as `slow` if new notices find it over 8 MiB behind, and as `full` if its areas hold over 1,000,000 vehicles between them. It's reset if it takes none of its waiting notices for a minute.
- A client that has never added an area is dropped after ten silent minutes.

The broker uses one core, and compares each path with every area's bounding box. It took about 150,000 positions a second with 1,000 areas, and 1,000 a second with 125,000. The slowest command, adding a 2,000-corner area over 100,000 vehicles, held everyone up for 0.7 s.

## How far to trust it
**Proved,** for one area and one path:
- Entering and leaving alternate, starting from whether the vehicle was inside, and are in order along the path.
- If the path touches any edge, a vehicle that was outside enters, wherever the path's ends are.
- A vehicle doesn't leave anywhere that its path stays within the margin of an edge.

It's also proved that an accepted position becomes the vehicle's latest, and that one which is no later changes nothing.

**Checked at every notice:** a subscriber's notices for one vehicle and area alternate, from one command to the next too.

**Only tested:** everything else. That includes which side of the edges is inside, that a vehicle leaves when it should and never enters when it shouldn't, skipping areas that are far from a path, the order across areas, rounding, the checks on shapes, the protocol, the limits and delivery. Crossings are compared with a slow model, and the built server is run with the most vehicles and corners that it allows.
