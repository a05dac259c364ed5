# axleplan

Positions pallets along a trailer's floor so that every axle stays within its limits, at departure
and after each delivery. It arranges rows, turns pallets where that helps, and chooses a hole for the
sliding rear axles. It prints the axle weights for every leg, a floor diagram, a loading order and
the gaps that need braces, with those to put back after a delivery. If the dock holds more than one
truck can take, `--fill` chooses the orders that go.

    stet build -o tmp/axleplan
    tmp/axleplan examples/truck.json examples/pallets.csv

The plan begins:

    Load plan: 14 pallets, 19,525 kg, 3 stops
    Rear axles: hole 1 of 6, 11,600 mm from the front wall

    AXLE WEIGHTS (kg)
                  Steer   Drive  Trailer   Total  Freight's center
    At departure  5,379  15,118   13,878  34,375  in the middle
    After stop 1  5,360  14,698   11,042  31,100  1 mm left
    After stop 2  5,289  13,136    8,285  26,710  in the middle
    After stop 3  4,939   5,367    4,544  14,850  empty
    Maximum       5,450  15,400   15,400  36,250
    Minimum       4,000   4,000        0

Left and right are as you look in at the door. The diagram is only roughly to scale, so measure from
the loading order. A usual load takes under a second, and the same files always give the same plan.

| Exit code | Meaning |
|-|-|
| 0 | A plan was printed. |
| 1 | No plan is possible. The message says why. |
| 2 | A file or an option is wrong. |
| 3 | No plan was found, though one may exist. The message says how near it came, and `--effort 10` searches ten times as long. |
| 4 | The plan or the `--rest` file couldn't be written. |

## A two-truck day
[examples/dock.csv](examples/dock.csv) is too heavy for one truck. `--fill` loads what fits, and
`--rest` saves the remainder as the next truck's list:

    tmp/axleplan examples/truck.json examples/dock.csv --fill --rest tmp/second.csv
    tmp/axleplan examples/truck.json tmp/second.csv --fill

The first truck gets the usual page, for 11 pallets, and then:

    LEFT BEHIND: 4 pallets, 5,500 kg
    C1, C2, C3 (order SO-3), 5,400 kg
      with it, no plan is possible: the vehicle would weigh 41,550 kg, and its limit is 36,250 kg
    F, 100 kg
      with it, no plan is possible: at departure, an axle is outside its limits wherever the freight and the slider are

The second takes those four, and its page ends with `LEFT BEHIND: none`.

1. If the whole list gets a plan, it all goes.
2. Otherwise the `must` orders are taken, and the others line up, most urgent first. Of equals, the
   one whose first pallet is listed earlier is ahead.
3. The first order in line that gets a plan together with all that's been taken is taken too. That's
   repeated from the head of the line until none does.
4. If that leaves only `must` orders, and they get no plan, you get their refusal and its exit code,
   with "for just the orders that must go". If nothing was taken, you get the whole list's.

`--rest FILE` holds your header and the waiting pallets' lines, in your list's order. It replaces an
existing FILE, but never an input, and a refusal leaves it untouched. If only some of a line's pallets
wait, the line is there once, with their number as its `quantity`.

These times are on four cores, and may be three times as long on one. What takes the time is a search
that gives up: about a second for 30 pallets, and five for 160. Like pallets share one such search,
whether they have one line or a line each, and it's run again after each order that's taken.

| Dock | Seconds |
|-|-:|
| 31 `must` pallets where the floor takes 30, and 100 others, like or unlike | 1 |
| 100 like pallets, of which 30 fit | 2 |
| 285 like cartons, of which 284 go | 2 |
| 300 pallets of three kinds, of which 160 fit | 12 |
| 45 large pallets of one to three kinds, and 15 cartons that give them second chances | 15 |
| The same, but with no two large pallets of one weight | 180 |
| 400 cartons for three stops, of which 324 fit | 26 |

So many unlike orders that nearly fit are still slow. That includes `must` orders that miss the floor
so narrowly that only a search can tell, since each other order is then tried with them. With the
floor 2,400 mm wide, 29 `must` pallets of 1,219 by 1,016 mm and 100 unlike others took 110 seconds.

## What it leaves to you
- **With `--fill`, urgency decides, so this needn't be the heaviest possible load.** One light, urgent
  order may keep out a heavy one that would have filled the truck. Orders are added one at a time, so
  two that only balance each other may both wait.
- **A line that's split between two trucks is numbered afresh on the second.** If `RESIN-18` to
  `RESIN-20` wait, the `--rest` file has `RESIN` with a quantity of 3, and the second truck's page
  calls them `RESIN-1` to `RESIN-3`. Give the line an `order` to keep it together.
- **Any pallet is taken to hold any other,** since a weight doesn't tell its strength. A 20 kg carton
  with a brace behind it counts as holding 3,000 kg, so check that light freight can take the push.
- **A brace's gap may be partly obstructed, or cross another brace.** It's listed if any of its width
  is clear, even a millimeter, so the crew may have to fit a narrower one. If the pallets between two
  others leave none of their shared width clear, those two don't hold each other, and each is braced
  to the next thing that would.
- **An axle has no least weight unless you give `min_kg`.** Freight behind the rear axles lifts the
  tractor, and a plan may leave 1,800 kg on drive axles that carry 5,600 kg empty. Give `min_kg` for
  the steer and drive axles.
- **There's no limit on weight to one side.** The search prefers an even load, but refuses no plan for
  it, and 10,000 kg may ride 650 mm off center. Read "Freight's center" for every leg.

## The files
Lengths are whole millimeters, up to 100,000, and weights are whole kilograms, up to 1,000,000.

**The pallets** are a CSV file with a line for each, as in [examples/pallets.csv](examples/pallets.csv),
or one line for several like ones.

| Column | Meaning |
|-|-|
| `id` | A name that no other line has, as its id or for one of its pallets. |
| `length_mm`, `width_mm` | Its footprint. The length runs along the trailer, unless it's turned. |
| `weight_kg` | One pallet's weight, taken to be centered on the footprint. |
| `stop` | 1 or more. The lowest is delivered first. |
| `can_turn` | Optional. `no` keeps it straight, and `yes` or a blank lets it turn. |
| `order` | Optional. With `--fill`, pallets with the same name go together or wait together, even for different stops. A blank makes the pallet an order of its own. |
| `priority` | Optional. With `--fill`, `must` is most urgent, then 1, 2 and so on, and a blank is last. An order is as urgent as its most urgent pallet. |
| `quantity` | Optional. How many pallets the line stands for, from 1 to 100. A blank means 1, and a single pallet keeps its id. `COIL` with 3 gives `COIL-1`, `COIL-2` and `COIL-3`, just as if each had its own line there. |

In an `id` or an `order`, every Unicode space (category Zs), such as a no-break space, counts as a
plain one. It's dropped at either end, and inside a name it's matched and printed as a plain space.
All other characters are matched exactly, even invisible ones. So `so-1` isn't `SO-1`, and nor is
`SO-1` with a zero-width space (U+200B) after it.

**The truck** is a JSON file, as in [examples/truck.json](examples/truck.json). Positions are
measured back from the inside of the trailer's front wall, to the middle of a group of axles.

| Name | Meaning |
|-|-|
| `floor` | The inside `length_mm` and `width_mm`. |
| `kingpin_mm` | The kingpin's position. |
| `tractor` | `wheelbase_mm`, and `fifth_wheel_mm`, which is how far the coupling is ahead of the drive axles. |
| `slider` | `holes_mm` lists the positions that the rear axles may take, so leave out any that the route's laws forbid. `weight_kg` is what slides with them. `weighed_at_mm` is where they were when the empty truck was weighed. |
| `steer`, `drive`, `trailer` | For each group of axles, `empty_kg` from one weighing of the coupled, empty truck with its fuel and driver, `max_kg`, and optionally `min_kg`. |
| `max_total_kg` | The whole vehicle's limit. |
| `max_gap_mm` | Optional. How far a pallet may move, even by pushing others, without a brace. The default is 100. |

## How sure it is
**Checked on every run, by a check that's proved to pass only a plan in which:**
- Every listed pallet, or with `--fill` every one that goes, appears once, wholly on the floor,
  overlaps no other, and is turned only if it may be.
- No pallet has freight for a later stop between it and the door.
- The slider is in one of its holes, and every group of axles and the whole vehicle are within their
  limits at departure and after each stop. That's so both before and after rounding.

**Proved,** for any truck and pallets once they've been read:
- **The weights.** On every leg of a plan, the exact axle weights obey the laws of balance for the
  pallets still aboard, with the truck standing on level ground. The rounded weights are each less
  than a kilogram from those, and add up to the empty truck plus its freight, to the kilogram.
- **"No plan is possible".** Exit code 1 is given only if no hole and no placing of the pallets, in
  whole millimeters, keeps the rules above, and the reason that's chosen is true. The converse isn't
  promised: some impossible loads get code 3. The message's wording is only tested. With `--fill`,
  it's about the whole list, or just the `must` orders, and another choice of orders may have a plan.
- **What `--fill` chooses.**
  - Every listed pallet is either in the plan or left behind, once. No order is split, and no `must`
    order is left behind. If the whole list gets a plan, nothing waits.
  - An order waits only if the search refuses it together with the final load, and its reason is that
    refusal. It's called impossible only if that is.
  - The shortcuts change no answer. A load that's taken early does get a plan from the whole search,
    and a refusal that's remembered from like pallets is the one that the search would give.
  - At the start, no order is in line behind a less urgent one. Each step takes the first in line
    that gets a plan.
  - The rest of "urgency decides" is only tested: that the line stays in order from step to step,
    which of equals is ahead, and that you're refused only when no order could be taken.
- **The braces,** if the crew fits every one. A brace counts until a pallet at either end leaves, or
  it's taken out for a delivery. A pallet counts as stopped by a wall, the door, or another pallet if
  the two meet along at least a fifth of the shorter of their facing sides, and the pallets between
  them leave some of that width clear.
  - No listed brace has pallets standing across its whole width. At least a millimeter of it is clear
    from end to end, and no more is promised. It may still cross another brace.
  - On every leg, a gap has a brace of its size if a pallet could slide straight ahead, back or
    sideways into it by more than `max_gap_mm`.
  - On no leg can a pallet move more than `max_gap_mm` in any of those four directions, even by
    pushing others.
  - A gap is braced only if a pallet could slide too far into it, or it's in a line of gaps that add
    up to too much. In such a line the widest open gap is braced, and of equals, the one nearest the
    front wall or the left wall.
  - The braces to put back at a stop are just those that lie between the door and a pallet for that
    stop, and whose ends both stay aboard.
  - Printing and shading the braces that were found, their order, and that none is listed twice for
    a stop or while it's in, are only tested.
- **The page.** It's for the plan that passed the check, and names that plan's hole, by number and
  position. Each leg has a row with its weights, and each pallet has one with its id, stop, weight,
  position, sides and turn. Lining those rows up under their headings is only tested, and so is the
  text from `LEFT BEHIND` on.

**Proved of the list:** it's accepted only if no two of its pallets share a name.

**Partly proved:** a line stands for `quantity` like pallets, named as above. The step that copies
and names them is proved. That it's given your line's own count, sizes and weight, and that every
copy reaches the list, is only tested.

The proofs are about runs that finish. They don't rule out a crash.

**Only tested:**
- Reading the files, and writing the `--rest` file. That includes that a list with quantities gives
  the same pallets, in the same order, as one with a line for each, and so the same page; that just
  the lines whose ids or names clash are refused; that every kind of space in a name is read as a
  plain one; and that `--rest` counts each line's waiting pallets.
- The page as a whole. A test reads the printed text back, and checks it against the truck and the
  list with its own arithmetic: that the hole and the positions give the weights, that the pallets
  can be loaded in that order and leave at their stops, that a crew which follows the list of
  braces leaves nothing loose, has room for each and fits none for nothing, and the totals, the
  limits and the freight's center. It's run on the search's plans, and on randomly scattered or crowded ones.
- How long `--fill` takes, on docks like the first five in the table above, and on drawn ones.
- The diagram, on a few plans, and that its labels are always whole.
- That the search finds a plan where there is one. It's tried on loads that were built around a
  known plan, in rows or in lanes, with 5 kg and no floor to spare. It may miss one, most often where
  long freight has to fill the floor in lanes, and it doesn't promise the fewest braces. It's proved
  that each unit of `--effort` gets its own rounds of searching, but not that they help.
- How near a search that gave up says that it came. Only one step is proved: the axle that's picked
  from a try is the one that's furthest outside its limits on any leg, by that many kilograms.

## The code
`search` proposes loading orders, which `moves` varies, `rows` lays out, and `judge` scores against
the `windows` that the axles allow. `plan` accepts the best only if it keeps the rules of `stowage`
and `axles`. `report` prints it, with `diagram` and `braces`. That has two parts: `pushing` adds up
narrow gaps, and `crew` says what the list of braces has to do. The lemmas are in src/proofs/, and
src/page.tests is the test's reader of the printed page.

`fill` chooses among the `orders` by asking `search` about parts of the list. `tiles` spares it the
searches that can't succeed, and `trials` those that soon succeed or have already failed. A search
is given only a `puzzle`, which is the same for loads of like pallets.
