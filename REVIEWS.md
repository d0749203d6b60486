# Reviews

## 2027-01-07, at 85642cc

I found one bug, in the saved plan. I found no wrong verdict, broken rule, panic or lost file.

### Bug: the plan prints one measurement on top of another

Run `bedfit room.json examples/bedrooms.json --svg plan.svg` with this room:

```json
{"name": "Bedroom", "outline": [[0, 0], [3700, 0], [3700, 3500], [0, 3500]],
 "doors": [{"hinge": [2600, 0], "latch": [3360, 0], "opens": "inward"}],
 "windows": [{"from": [2200, 3500], "to": [3400, 3500], "sill": 900}],
 "radiators": [{"from": [0, 1500], "to": [0, 2300], "depth": 80}]}
```

**The right answer** is a plan on which the bed's 750 and the wardrobe's 700 can both be read.
SPEC.md lets standing spaces overlap, and wants the arrangement drawn "with measurements" as
evidence. The ticket for routes says that "the labels must stay readable".

**The program** centres "750" at `translate(591 533)` and "700" at `translate(595 533)`, in the same
13 px green, with no background. Each is over 20 px wide, so their digits run through each other. The
table under the plan is right. Two different numbers overlapped in 19 of 3,000 rectangular bedrooms.

Wall lengths do it too, and no table gives those. This room has one boxed-in corner:

```json
{"name": "Bedroom",
 "outline": [[0, 0], [3400, 0], [3400, 3100], [350, 3100], [350, 2780], [0, 2780]],
 "doors": [{"hinge": [100, 0], "latch": [860, 0], "opens": "inward"}],
 "windows": [], "radiators": []}
```

"320" is at `translate(128 142) rotate(-90)` and "350" at `translate(125 142) rotate(0)`, so they
cross. Wall lengths overlapped in 334 of 1,688 furnished random rooms, most of which had notches or
bays. All of this is read from the SVG's coordinates, since I had nothing to render it with.

### For the owner to decide

README.md or NOTES.md allows each of these.

- **Should a side table take the bed's other side when its own is blocked?** In the first room above,
  neither table is beside the bed, though one could be. The door keeps table 3 from its side, so it
  stays 50 mm short of the bed, on the floor that table 2 wants. Of the 1,688 rooms, 708 had a table
  over 300 mm from the bed, and the report doesn't remark on it.
- **Should refused input leave an older plan in place?** After a room file that was cut short (exit
  code 2), plan.svg still showed the earlier run's "large double bedroom". A site that doesn't look
  at the exit code would publish it.
- **Should the search also try places hard against a radiator?** A room of 2680 by 2500, with a 65 mm
  radiator from y 800 to 1600 on each side wall, takes the example double bed exactly. It "does not
  fit on a 50 mm grid", and fits with `--grid 5`. That's rare: `--grid 1` changed no description in
  1,031 random bedrooms.

Two gaps that earlier tickets accepted are as README.md says. With `route` taken out of the example
sets, 102 of 249 plans had no 450 mm route. A diagonal gap of 565 mm stops a 401 mm walker.

### What I tried

- 64,000 random rooms, 2,000 with the example sets and the rest with random ones, against a checker
  of my own that reads the printed report. Every arrangement kept the rules and had its route. Taking
  `beside` out changed no result or exit code, and moved no other item. Moved items stood as the
  ticket says, no group of those left behind could have moved too, and the plan's furniture matched
  the measurements. I read only a few sketches, by eye.
- Files that were empty, cut short, doubled, swapped, piped or linked; repeated keys, fixtures and
  sets; names with markup, other scripts and control characters; and odd values of `beside`, `route`,
  `--grid` and `--steps`.
- `--svg` naming an input through a link, a folder or a device, and a full disk for the report.
- A room 500 m across on a 1 mm grid, sets of up to 5,000 items, and dormitories of up to 150 beds.
  Each ended within a second on the default steps, some as undecided. `beside` added at most 0.3 s.
