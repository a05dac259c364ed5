# Notes

## Open questions about the spec
- If the `must` orders miss the floor so narrowly that only a search can tell, each other order is
  still tried with them, and 100 unlike ones take about two minutes. May they be refused as soon as
  their own best try is too long? That would take a second, but a search with one more order might
  have found a plan, so it could change a page. For now, every page is kept.

## Rules that must always hold
1. Every pallet that I listed is in the plan once, wholly on the floor, and overlaps no other. With
   `--fill`, it's either in the plan or left behind, once, and the plan keeps all of these rules.
2. No pallet is blocked from the rear door by freight for a later stop.
3. No axle is outside its limits, at departure or after any delivery, and nor is the whole vehicle.
4. The axle weights that I'm shown add up to the vehicle's total, to the kilogram, and each is less
   than a kilogram from the true one.
5. A pallet that mustn't be turned isn't.
6. No gap that a pallet could slide too far into is left off the list of braces.
7. I'm told that a load is impossible only if it is.
8. If I set the hole and load the pallets as the page says, I get the weights that it shows.
9. If I fit the braces as the page says, then on no leg can a pallet move more than `max_gap_mm`,
   even by pushing others.
10. A narrow gap is braced only in a line whose gaps add up to too much.
11. Every brace that comes out for a delivery, and whose ends stay aboard, is listed to be put back.
12. No order is split, whichever kind of space its name was typed with, and no `must` order is left
    behind.
13. An order waits only if it gets no plan together with the final load, and is called impossible
    only if that is.
14. A list with quantities gets the same page as those pallets on a line each.
15. A `--rest` file stands for just the pallets that wait, and has each of my lines at most once.
16. No listed brace has pallets standing across its whole width.

## Other rules that a user would notice
- A limit is for a group of axles, as a scale and the law have it. A group's axles are taken to share
  its weight equally.
- One hole serves the whole trip, including the empty leg after the last delivery. A hole beyond the
  end of the floor is accepted, since a container's chassis can have one.
- A pallet leaves by a straight path, and the door is taken to be as wide as the floor.
- Pallets aren't stacked, and may touch each other and the walls. Add any clearance to their sizes.
- An axle may be exactly at a limit. A group with no `min_kg` only has to stay at 0 or above.
- Among legal plans, the search prefers few and short gaps, rows that reach both walls, an even load,
  unturned pallets, and room for 200 kg to move between the kingpin and the trailer's axles.
- A row may hold pallets for more than one stop. Each pallet is pushed forward until it meets
  something, unless the plan leaves a gap, so a row of unlike pallets may be staggered.
- A row stands at a wall, at both or in the middle. It's put anywhere else, as for a lane between two
  others, only if no plan is found without that.
- The space behind the last pallets counts as a gap, and so does what a delivery opens up. Each gap is
  listed on the leg that first needs its brace, and the diagram shows those at departure.
- Whether two pallets hold each other is settled afresh on each leg. So once those between them have
  left, their gap is braced if it's too wide, even if each has a brace to something further off.
- A pallet that slides pushes each one that would hold it, until any line of them is tight against a
  wall or the door. A braced gap counts as closed while both its ends are aboard. While a pallet can
  go more than `max_gap_mm`, the widest open gap in the line that stops it is braced, and of equals
  the one nearest the front wall or the left wall.
- Lines are taken forward, back, left and then right, beginning with the pallets nearest the wall
  that they'd be thrown at. That needn't give the fewest braces.
- A gap that's marked "narrow gaps add up" can be over `max_gap_mm`, if each of its pallets has
  something nearer. It isn't listed again when that leaves, since its brace is in.
- A brace takes up its whole gap, as the diagram would shade it. It comes out if any of that lies
  straight between the door and the rear of a pallet for the stop, but not if it only touches that
  path. It's listed once at each such stop, if both its ends are still aboard, as walls and the door
  always are.
- A leg's wide gaps are listed first, then its narrow gaps, and then the braces to put back, in the
  order that they were first listed.
- A search that gives up names one fault of its best try: how far it stuck out of the door, or if it
  fit, the group and the leg that were furthest outside a limit.
- Holes are numbered in the order that the truck's file lists them.
- An unknown column or JSON name is refused, so that a misspelled limit isn't ignored. So is a list
  with no pallets.
- The CSV's columns may be in any order and any case, and be separated by commas, semicolons, tabs
  or bars. A line that has only spaces and separators is skipped, even above the header.
- Spaces inside a name aren't merged, so two don't match one. A pallet with no order doesn't join
  an order that's named like its id.
- A no-break space is a plain one only in an `id` or an `order`. In a heading or any other cell, it's
  refused.
- A priority's number is digits, with or without a `+`, and may be as large as a stop's. A
  quantity is written the same way, so `+03` is 3, and `3.0` is refused.
- A line that's split between two trucks is numbered afresh on the second, since like pallets can
  stand in for each other. If just one waits, it gets the line's id.
- A line's id is taken even if its pallets are numbered. If a line repeats several names, the refusal
  gives its id if that's one of them, and otherwise the first of its pallets that is.
- If every order is `must` and there's no plan, the refusal still begins "for just the orders that
  must go".
- `--rest` copies the header and the waiting lines as I wrote them, with my byte-order mark and line
  endings, but no blank lines. If only some of a line's pallets wait, its `quantity` cell becomes
  their number, even if that's 1, and its other cells stay. A link to an input file counts as that
  file.
- The `--rest` file is replaced only once the page is printed, so a lost page leaves it untouched,
  with exit 4, even if the reader closed its pipe. The file can't itself be a pipe or a terminal.
