# axleplan

A truck can be under its total weight limit and still overload one axle, sometimes only after freight
comes off. axleplan is a command for a shipping planner, which positions pallets along a trailer's
floor so that every axle stays within its limits, at departure and after each delivery.

It arranges rows, turns pallets where that helps, and chooses a hole for the sliding rear axles. It
prints the axle weights for every leg, a floor diagram, a loading order and the gaps that need
braces, with those to put back after a delivery. If the dock holds more than one truck can take,
`--fill` chooses the orders that go.

## Planning a load
Build the command, and give it a file that describes the truck and one that lists the pallets. Run
these from the project's folder:

    stet build -o tmp/axleplan
    tmp/axleplan examples/truck.json examples/pallets.csv

The plan begins:

    Load plan: 14 pallets, 19,525 kg, 3 stops
    Rear axles: hole 1 of 6, 11,600 mm from the front wall

    AXLE WEIGHTS (kg)
                  Steer   Drive  Trailer   Total  Freight's center
    At departure  5,379  15,118   13,878  34,375  in the middle
    After stop 1  5,360  14,698   11,042  31,100  1 mm left
    After stop 2  5,289  13,136    8,285  26,710  in the middle
    After stop 3  4,939   5,367    4,544  14,850  empty
    Maximum       5,450  15,400   15,400  36,250
    Minimum       4,000   4,000        0

Left and right are as you look in at the door. The diagram is only roughly to scale, so measure from
the loading order. A usual load takes under a second, and the same files always give the same plan.

| Exit code | Meaning |
|-|-|
| 0 | A plan was printed. |
| 1 | No plan is possible. The message says why. |
| 2 | A file or an option is wrong. |
| 3 | No plan was found, though one may exist. The message says how near it came, and `--effort 10` searches ten times as long. |
| 4 | The plan or the `--rest` file couldn't be written. |

## A two-truck day
[examples/dock.csv](examples/dock.csv) is too heavy for one truck. `--fill` loads what fits, and
`--rest` saves the remainder as the next truck's list:

    tmp/axleplan examples/truck.json examples/dock.csv --fill --rest tmp/second.csv
    tmp/axleplan examples/truck.json tmp/second.csv --fill

The first truck gets the usual page, for 11 pallets, and then:

    LEFT BEHIND: 4 pallets, 5,500 kg
    C1, C2, C3 (order SO-3), 5,400 kg
      with it, no plan is possible: the vehicle would weigh 41,550 kg, and its limit is 36,250 kg
    F, 100 kg
      with it, no plan is possible: at departure, an axle is outside its limits wherever the freight and the slider are

The second takes those four, and its page ends with `LEFT BEHIND: none`.

1. If the whole list gets a plan, it all goes.
2. Otherwise the `must` orders are taken, and the others line up, most urgent first. Of equals, the
   one whose first pallet is listed earlier is ahead.
3. The first order in line that gets a plan together with all that's been taken is taken too. That's
   repeated from the head of the line until none does.
4. If that leaves only `must` orders, and they get no plan, you get their refusal and its exit code,
   with "for just the orders that must go". If nothing was taken, you get the whole list's.

`--rest FILE` holds your header and the waiting pallets' lines, in your list's order. It replaces an
existing FILE, but never an input, and a refusal leaves it untouched. If only some of a line's pallets
wait, the line is there once, with their number as its `quantity`.

**Don't send the page to the `--rest` file.** `--rest out.txt > out.txt` exits with 0, and leaves only
the next truck's list in out.txt, so the page is lost.

These times are on four cores, and may be three times as long on one. What takes the time is a search
that gives up: about a second for 30 pallets, and five for 160. Like pallets share one such search,
whether they have one line or a line each, and it's run again after each order that's taken.

| Dock | Seconds |
|-|-:|
| 31 `must` pallets where the floor takes 30, and 100 others, like or unlike | 1 |
| 100 like pallets, of which 30 fit | 2 |
| 285 like cartons, of which 284 go | 2 |
| 300 pallets of three kinds, of which 160 fit | 12 |
| 45 large pallets of one to three kinds, and 15 cartons that give them second chances | 15 |
| The same, but with no two large pallets of one weight | 180 |
| 400 cartons for three stops, of which 324 fit | 26 |

So many unlike orders that nearly fit are still slow. That includes `must` orders that miss the floor
so narrowly that only a search can tell, since each other order is then tried with them. With the
floor 2,400 mm wide, 29 `must` pallets of 1,219 by 1,016 mm and 100 unlike others took 110 seconds.

## What it leaves to you
- **With `--fill`, urgency decides, so this needn't be the heaviest possible load.** One light, urgent
  order may keep out a heavy one that would have filled the truck. Orders are added one at a time, so
  two that only balance each other may both wait.
- **A line that's split between two trucks is numbered afresh on the second.** If `RESIN-18` to
  `RESIN-20` wait, the `--rest` file has `RESIN` with a quantity of 3, and the second truck's page
  calls them `RESIN-1` to `RESIN-3`. Give the line an `order` to keep it together.
- **Any pallet is taken to hold any other that it meets** along at least a fifth of the shorter of
  their facing sides, since a weight doesn't tell its strength. A 20 kg carton with a brace behind it
  counts as holding 3,000 kg, so check that light freight can take the push.
- **A brace's gap may be partly obstructed, or cross another brace.** It's listed if any of its width
  is clear, even a millimeter, so the crew may have to fit a narrower one. If the pallets between two
  others leave none of their shared width clear, those two don't hold each other, and each is braced
  to the next thing that would.
- **An axle has no least weight unless you give `min_kg`.** Freight behind the rear axles lifts the
  tractor, and a plan may leave 1,800 kg on drive axles that carry 5,600 kg empty. Give `min_kg` for
  the steer and drive axles.
- **There's no limit on weight to one side.** The search prefers an even load, but refuses no plan for
  it, and 10,000 kg may ride 650 mm off center. Read "Freight's center" for every leg.

## The files
Lengths are whole millimeters, up to 100,000, and weights are whole kilograms, up to 1,000,000.

**The pallets** are a CSV file with a line for each, as in [examples/pallets.csv](examples/pallets.csv),
or one line for several like ones.

| Column | Meaning |
|-|-|
| `id` | A name that no other line has, as its id or for one of its pallets. |
| `length_mm`, `width_mm` | Its footprint. The length runs along the trailer, unless it's turned. |
| `weight_kg` | One pallet's weight, taken to be centered on the footprint. |
| `stop` | 1 or more. The lowest is delivered first. |
| `can_turn` | Optional. `no` keeps it straight, and `yes` or a blank lets it turn. |
| `order` | Optional. With `--fill`, pallets with the same name go together or wait together, even for different stops. A blank makes the pallet an order of its own. |
| `priority` | Optional. With `--fill`, `must` is most urgent, then 1, 2 and so on, and a blank is last. An order is as urgent as its most urgent pallet. |
| `quantity` | Optional. How many pallets the line stands for, from 1 to 100. A blank means 1, and a single pallet keeps its id. `COIL` with 3 gives `COIL-1`, `COIL-2` and `COIL-3`, just as if each had its own line there. |

In an `id` or an `order`, and nowhere else, every Unicode space (category Zs), such as a no-break
space, counts as a plain one. It's dropped at either end, and inside a name it's matched and printed
as a plain space. All other characters are matched exactly, even invisible ones. So `so-1` isn't
`SO-1`, and nor is `SO-1` with a zero-width space (U+200B) after it.

**The truck** is a JSON file, as in [examples/truck.json](examples/truck.json). Positions are
measured back from the inside of the trailer's front wall, to the middle of a group of axles.

| Name | Meaning |
|-|-|
| `floor` | The inside `length_mm` and `width_mm`. |
| `kingpin_mm` | The kingpin's position. |
| `tractor` | `wheelbase_mm`, and `fifth_wheel_mm`, which is how far the coupling is ahead of the drive axles. |
| `slider` | `holes_mm` lists the positions that the rear axles may take, so leave out any that the route's laws forbid. `weight_kg` is what slides with them. `weighed_at_mm` is where they were when the empty truck was weighed. |
| `steer`, `drive`, `trailer` | For each group of axles, `empty_kg` from one weighing of the coupled, empty truck with its fuel and driver, `max_kg`, and optionally `min_kg`. |
| `max_total_kg` | The whole vehicle's limit. |
| `max_gap_mm` | Optional. How far a pallet may move, even by pushing others, without a brace. The default is 100. |

## What's proved, and what's only tested
### Checked on every run
A plan is printed only once it has passed a check, and that check is proved to ensure three things.
- Every pallet that goes appears once, wholly on the floor, overlaps no other, and is turned only if
  it may be.
- No pallet has freight for a later stop between it and the door.
- The slider is in one of its holes, and every group of axles and the whole vehicle are within their
  limits on every leg, both before and after rounding.

### Proved
These hold for any truck and pallets once they've been read. The proofs don't rule out a crash.
- **The weights are right** for a truck on level ground. Each is less than a kilogram from what the
  laws of balance give, and they add up to the empty truck plus its freight, to the kilogram.
- **Exit code 1 is given only if no plan exists** in whole millimeters, and its reason is true. Some
  impossible loads get code 3 instead. With `--fill`, the code is about the whole list or just the
  `must` orders, and another choice of orders may have a plan.
- **`--fill` loses no pallet, splits no order and leaves no `must` order.** If the whole list gets a
  plan, nothing waits. An order waits only if the search refuses it together with the final load, and
  is called impossible only if that is. The line starts in order of urgency, each step takes the
  first in line that gets a plan, and the shortcuts that save time change no answer.
- **If the crew fits every brace, no pallet can move more than `max_gap_mm`** straight ahead, back or
  sideways on any leg, even by pushing others. Each gap that one could slide too far into has a
  brace. Any other brace is in the widest open gap of a line whose gaps add up to too much.
- **Each brace has at least a millimeter of its width clear.** Those to put back at a stop are just
  the ones that lie between the door and a pallet for that stop, and whose ends both stay aboard.
- **The page is for the plan that passed the check.** It names that plan's hole. Each leg has a row
  with its weights, and each pallet has one with its id, stop, weight, position, sides and turn.
- **No two pallets of an accepted list share a name.**

### Only tested
- **Reading the files and writing the `--rest` file** are tested, including spaces in names and which
  lines are refused. So is the rule that a list with quantities gets the page of its pallets on a line
  each, of which only the step that copies and numbers a pallet is proved.
- **The rest of the printed text** is tested: the tables' layout, the freight's center, the diagram,
  what's left behind, the wording of refusals, and that the braces which were found are listed in
  order and none twice. One test reads whole pages back, and checks them with its own arithmetic.
- **Finding a plan where there is one** is tested on loads that were built around a known plan, with
  5 kg and no floor to spare. The search may miss one, most often where long freight has to fill the
  floor in lanes, and it doesn't promise the fewest braces. Each unit of `--effort` is proved to get
  its own rounds of searching, but not to help.
- **How near a search that gave up says that it came** is tested. Only picking the worst axle and leg
  of a try is proved.
- **The rest of "urgency decides"** is tested against a slow model: that the line stays in order,
  which of equals is ahead, and that you're refused only when no order could be taken.
- **How long `--fill` takes** is tested on docks like the first five in the table above, and on drawn
  ones.

## The code
`truck` and `sheets` read the two files, and `pallets` says what a pallet is. `search.find_plan`
returns a plan or fails with a refusal. It makes the load into a `puzzle`, for which `schedule` runs
rounds of `annealing`. In a round, `moves` varies a loading sequence, `rows` lays it out, and `judge`
scores it against the `windows` that the axles allow. `plan` accepts the best only if it keeps the
rules of `stowage` and `axles`, and if none is legal, `misses` says how near it came.

`report` prints the page, with `diagram` and `braces`, whose rule is in src/braces/rule.stet. `fill`
chooses among the customers' `orders` by asking `trials` about parts of the list. That has all the
shortcuts, including `tiles`, which shows that a load overflows the floor. The lemmas are in
src/proofs/.

A module's tests are beside it. src/main.tests and src/end_to_end/ run the whole command on a
simulated machine, src/page.tests reads a printed page back, and the scripts in test/ run the built
program. To check a change, run `stet prove --thorough` and `stet test --thorough --scripts`.
