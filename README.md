# Will the Bed Fit

`bedfit` tests a room against sets of furniture, leaving door swings, windows and standing space
clear. It reports the most demanding set that it could place, and draws the arrangement as evidence.

    stet build -o tmp/bedfit
    tmp/bedfit examples/back-bedroom.json examples/bedrooms.json --svg tmp/plan.svg

The report begins like this, and goes on to a sketch and a table of measurements
([all of it](test/back-bedroom.txt)):

    Back bedroom: double bedroom

    The floor is 10.18 m².
    Set                   Asks for  Result
    large double bedroom  10.63 m²  does not fit on a 50 mm grid
    double bedroom         7.91 m²  fits
    single bedroom         4.63 m²  fits

| Option | Meaning |
|-|-|
| `--svg FILE` | Also save a plan to scale, with measurements |
| `--grid MM` | The distance between the positions tried along a wall, from either end. 50 by default |
| `--steps N` | The most steps to spend on each set. 100 million by default, which takes a few seconds |

| Exit code | Meaning |
|-|-|
| 0 | The room earned a description, and no more demanding set fits on this grid |
| 1 | No set fits on this grid |
| 2 | An option or a file is wrong |
| 3 | Undecided: a set that could change the answer ran out of steps. A lesser one may still be earned |
| 4 | The report or the plan couldn't be written |

## The two files

Both are JSON, in whole millimetres. x runs right and y runs up. Coordinates go from -500,000 to
500,000, and lengths up to 1,000,000. An unknown field is an error.

```json
{
  "name": "Spare room",
  "outline": [[0, 0], [3000, 0], [3000, 2400], [0, 2400]],
  "doors": [{"hinge": [100, 0], "latch": [860, 0], "opens": "inward"}],
  "windows": [{"from": [900, 2400], "to": [2100, 2400], "sill": 900, "clearance": 600}],
  "radiators": [{"from": [0, 1200], "to": [0, 2000], "depth": 100}]
}
```

- `outline` lists the corners in order, either way round. Every wall runs along x or y.
- Each door, window and radiator has both ends on one wall. All three lists are required, and may
  be empty.
- A door `opens` `inward`, `outward` or `sliding`. An inward one keeps a quarter circle clear of
  furniture, and the others a landing 600 mm deep.
- Nothing higher than a window's `sill` may stand within its `clearance`, which is 600 by default.

```json
{"sets": [
  {"description": "single bedroom", "items": [
    {"name": "Bed", "width": 900, "depth": 1900, "height": 550, "sideways": true,
     "space": {"one_side": 750, "setback": 400}},
    {"name": "Wardrobe", "width": 600, "depth": 600, "height": 2000, "space": {"front": 700}}
  ]}
]}
```

- An item's `width` runs along its back, which stands against a wall. With `sideways`, one of its
  sides may be against the wall instead. To have two of an item, list it twice.
- `space` is the standing space that it needs: `front`, `one_side` and `other_side`, each 0 by
  default. The sides are tried both ways round, and begin `setback` from the item's back.
- The most demanding set is the one whose furniture and standing spaces add up to the most floor.

The sizes in examples/ are illustrations, and not any official standard.

## What's proved and what's tested

The search only proposes places. They're checked on every call before they can be reported or drawn,
and it's **proved** that whatever passes that check keeps these rules, on every square millimetre:

- Every item of the set has a place.
- No furniture overlaps other furniture, another item's standing space, or a door's swing or landing.
- Furniture and standing space are inside the outline, and clear of the radiators.
- Nothing higher than a window's sill stands within its clearance.

It's also **proved** that:

- Every set is tried. The one that's awarded has such an arrangement in this room, and no other set
  that was placed is more demanding. If any set was placed, one is awarded.
- A search ends as undecided exactly when it asks for more steps than it has left.

These are only **tested**:

- That "does not fit" misses no arrangement on the grid, and that items stand against a wall. The
  search is compared with a model that tries everything, in 1,000 small random rooms.
- Reading the files, which includes working out which side of a wall a door, window or radiator faces.
- The wording of the report, the exit codes and both drawings.
