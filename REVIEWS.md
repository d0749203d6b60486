# Reviews

## 2027-01-07, at 85642cc

I found one bug, in the saved plan. I found no wrong verdict, broken rule, panic or lost file.

### Bug: the plan prints one measurement on top of another

Run `bedfit room.json examples/bedrooms.json --svg plan.svg` with this room:

```json
{"name": "Bedroom", "outline": [[0, 0], [3700, 0], [3700, 3500], [0, 3500]],
 "doors": [{"hinge": [2600, 0], "latch": [3360, 0], "opens": "inward"}],
 "windows": [{"from": [2200, 3500], "to": [3400, 3500], "sill": 900}],
 "radiators": [{"from": [0, 1500], "to": [0, 2300], "depth": 80}]}
```

**The right answer** is a plan on which the bed's 750 and the wardrobe's 700 can both be read.
SPEC.md lets standing spaces overlap, and wants the arrangement drawn "with measurements" as
evidence. The ticket for routes says that "the labels must stay readable".

**The program** centres "750" at `translate(591 533)` and "700" at `translate(595 533)`, in the same
13 px green, with no background. Each is over 20 px wide, so their digits run through each other. The
table under the plan is right. Two different numbers overlapped in 19 of 3,000 rectangular bedrooms.

Wall lengths do it too, and no table gives those. This room has one boxed-in corner:

```json
{"name": "Bedroom",
 "outline": [[0, 0], [3400, 0], [3400, 3100], [350, 3100], [350, 2780], [0, 2780]],
 "doors": [{"hinge": [100, 0], "latch": [860, 0], "opens": "inward"}],
 "windows": [], "radiators": []}
```

"320" is at `translate(128 142) rotate(-90)` and "350" at `translate(125 142) rotate(0)`, so they
cross. Wall lengths overlapped in 334 of 1,688 furnished random rooms, most of which had notches or
bays. All of this is read from the SVG's coordinates, since I had nothing to render it with.

### For the owner to decide

README.md or NOTES.md allows each of these.

- **Should a side table take the bed's other side when its own is blocked?** In the first room above,
  neither table is beside the bed, though one could be. The door keeps table 3 from its side, so it
  stays 50 mm short of the bed, on the floor that table 2 wants. Of the 1,688 rooms, 708 had a table
  over 300 mm from the bed, and the report doesn't remark on it.
- **Should refused input leave an older plan in place?** After a room file that was cut short (exit
  code 2), plan.svg still showed the earlier run's "large double bedroom". A site that doesn't look
  at the exit code would publish it.
- **Should the search also try places hard against a radiator?** A room of 2680 by 2500, with a 65 mm
  radiator from y 800 to 1600 on each side wall, takes the example double bed exactly. It "does not
  fit on a 50 mm grid", and fits with `--grid 5`. That's rare: `--grid 1` changed no description in
  1,031 random bedrooms.

Two gaps that earlier tickets accepted are as README.md says. With `route` taken out of the example
sets, 102 of 249 plans had no 450 mm route. A diagonal gap of 565 mm stops a 401 mm walker.

### What I tried

- 64,000 random rooms, 2,000 with the example sets and the rest with random ones, against a checker
  of my own that reads the printed report. Every arrangement kept the rules and had its route. Taking
  `beside` out changed no result or exit code, and moved no other item. Moved items stood as the
  ticket says, no group of those left behind could have moved too, and the plan's furniture matched
  the measurements. I read only a few sketches, by eye.
- Files that were empty, cut short, doubled, swapped, piped or linked; repeated keys, fixtures and
  sets; names with markup, other scripts and control characters; and odd values of `beside`, `route`,
  `--grid` and `--steps`.
- `--svg` naming an input through a link, a folder or a device, and a full disk for the report.
- A room 500 m across on a 1 mm grid, sets of up to 5,000 items, and dormitories of up to 150 beds.
  Each ended within a second on the default steps, some as undecided. `beside` added at most 0.3 s.

## 2027-01-07, a second review, at 9695bc9

I looked where the first review didn't: at partitions, the sketch, and plans rendered as pictures. I
found three bugs, and no wrong verdict, panic or slow run. For each, run
`bedfit room.json examples/bedrooms.json --svg plan.svg`.

### Bug 1: a wardrobe stands in the swing of a door in a partition

```json
{"name": "Bedroom",
 "outline": [[0, 0], [1300, 0], [1300, 2000], [1400, 2000], [1400, 0], [4500, 0], [4500, 3500], [0, 3500]],
 "doors": [{"hinge": [100, 0], "latch": [860, 0], "opens": "inward"},
           {"hinge": [1400, 900], "latch": [1400, 1660], "opens": "outward"}],
 "windows": [], "radiators": []}
```

**The right answer** keeps the second door's swing clear, or refuses the room. That door is in a
100 mm partition, and opens onto the floor to the left of it, which is part of the same room. SPEC.md
says that furniture never overlaps a door's swing.

**The program** exits with 0, and puts the wardrobe at x 700 to 1300 and y 500 to 1700, with its back
across the whole doorway. Only the side on which the door was listed is kept clear.

Such doors are rare, and the owner may prefer to read README.md's rule on sheltered floor as allowing
this. Listing the door again on the other face, as `inward`, gives a sound plan, but nothing tells a
lister to. Doing so changed no description in 224 rooms like this one.

### Bug 2: the sketch leaves out a radiator, and draws the bed in its place

```json
{"name": "Bedroom", "outline": [[0, 0], [2250, 0], [2250, 3220], [0, 3220]],
 "doors": [{"hinge": [0, 2090], "latch": [0, 2850], "opens": "inward"}],
 "windows": [{"from": [0, 390], "to": [0, 1590], "sill": 900}],
 "radiators": [{"from": [670, 0], "to": [1470, 0], "depth": 100}]}
```

**The right answer** shows the radiator between the bed and the lower wall. NOTES.md says that "the
sketch shows even a thin partition or a shallow radiator".

**The program** prints no `░` outside the legend. The bed is at y 100 to 1000, but is drawn against
the wall. No table lists radiators, so the report gives no sign that the bed is hard against one. The
saved plan does show it. This happened in 2 of 3,717 furnished rectangular bedrooms.

### Bug 3: a partition's measurements can't be read, and spoil an item's label

Use the room of bug 1, without its second door.

**The right answer** is a plan whose measurements and labels can be read, as in the first review's
bug. That one was about two measurements that meet, and these meet no other measurement.

**The program** writes the partition's "100" on the partition, in the same colour, so only the edges
of the outer digits show. It also writes the partition's "2000" through the wardrobe's label, so that
neither it nor the "600" of "1200 x 600" can be read. A wall's length crossed an item's label in 66
of 5,496 furnished rooms, of which 1,453 had a partition.

### For the owner to decide

- **May a number hide the dot at the end of a route?** In a plain 9000 by 4000 room with bug 1's first
  door, the drawers' dot is wholly under the background of their "700". README.md promises a dot for
  each standing space, but NOTES.md lets the route pass behind a number. It never happened in the
  rectangular bedrooms, which were up to 4.2 m each way.
- **Should a name be refused for a right-to-left mark?** A Hebrew name with U+200F in it, as pasted
  text may have, gets "can't have control characters". The message doesn't say which or where, and
  the mark is invisible.

### What I tried

- 2,000 random rooms with up to three doors, and with chimney breasts, bays and partitions. I used
  the example sets, a twin set, and a double with a route of 750 to 1200 mm. Each was run again turned,
  mirrored and moved up to 480 m, with its doors, sets and items shuffled. No area changed, and no
  "fits" became "does not fit", or the reverse. Five sets were undecided in the first run, and four
  of those fitted in the second.
- 10,000 more rooms, up to 12 m across, searched by script for hidden numbers and dots in the plan,
  and for a sketch with no door, window or radiator. The 25 with no window had theirs in a thin
  partition, where NOTES.md lets it be left out. I rendered five plans with librsvg to look at.
- 800 values of `--steps` on the back bedroom. The plan's heading always matched the report's, and
  more steps never undid a verdict.
- Halls of 12 to 2,000 identical chairs, packed tightly and loosely. None took over 3 seconds, though
  many were undecided, including all those of 600 or more.
- 40 runs saving one plan at once, which left one whole plan and no stray file.
- A byte order mark, misshapen corners, and names with characters that XML forbids. Every plan that
  was saved was well-formed.
