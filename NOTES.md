# Notes

## Rules that must always hold
1. Every pallet that I listed is in the plan once, or with `--fill` is either in it or left behind.
2. Every pallet in the plan is wholly on the floor, overlaps no other, and is turned only if it may be.
3. No pallet is blocked from the rear door by freight for a later stop.
4. No axle is outside its limits, at departure or after any delivery, and nor is the whole vehicle.
5. If I set the hole and load the pallets as the page says, each axle weight that it shows is less
   than a kilogram from the true one, and they add up to the vehicle's total, to the kilogram.
6. Every gap that a pallet could slide too far into is on the list of braces, and if I fit them as
   it says, then on no leg can a pallet move more than `max_gap_mm`, even by pushing others.
7. A narrow gap is braced only in a line whose gaps add up to too much.
8. No listed brace has pallets standing across its whole width.
9. Every brace that comes out for a delivery, and whose ends stay aboard, is listed to be put back.
10. I'm told that a load is impossible, with or without an order that waits, only if it is.
11. An order waits only if it gets no plan together with the final load. No `must` order waits, and
    no order is split, whichever kind of space its name was typed with.
12. A list with quantities gets the same page as those pallets on a line each.
13. A `--rest` file stands for just the pallets that wait, and has each of my lines at most once.

## Other rules that a user would notice
### The truck
- The axles of a group are taken to share its weight equally.
- An axle may be exactly at a limit, and may never be below 0.
- One hole serves the whole trip, including the empty leg after the last delivery. Holes are numbered
  in the order that the truck's file lists them. One beyond the end of the floor is accepted, since a
  container's chassis can have one.

### The plan
- A pallet leaves by a straight path, and the door is taken to be as wide as the floor.
- Pallets aren't stacked, and may touch each other and the walls. Add any clearance to their sizes.
- Among legal plans, the search prefers few and short gaps, rows that reach both walls, an even load,
  unturned pallets, and room for 200 kg to move between the kingpin and the trailer's axles.
- A row may hold pallets for more than one stop. Each pallet is pushed forward until it meets
  something, unless the plan leaves a gap, so a row of unlike pallets may be staggered.
- A row stands at a wall, at both or in the middle. It's put anywhere else, as for a lane between two
  others, only if no plan is found without that.
- A search that gives up names one fault of its best try: how far it stuck out of the door, or if it
  fit, the group and the leg that were furthest outside a limit.

### The braces
- The space behind the last pallets counts as a gap, and so does what a delivery opens up. Each gap is
  listed on the leg that first needs its brace, and the diagram shows those at departure.
- Whether two pallets hold each other is settled afresh on each leg. So once those between them have
  left, their gap is braced if it's too wide, even if each has a brace to something further off.
- A pallet that slides pushes each one that would hold it, until any line of them is tight against a
  wall or the door. A braced gap counts as closed while both its ends are aboard. Lines are braced
  forward, back, left and then right, beginning with the pallets nearest the wall that they'd be
  thrown at. Of a line's equally wide gaps, the one nearest the front wall or the left wall is braced.
- A gap that's marked "narrow gaps add up" can be over `max_gap_mm`, if each of its pallets has
  something nearer. It isn't listed again when that leaves, since its brace is in.
- A brace takes up its whole gap, as the diagram would shade it. It comes out if any of that lies
  straight between the door and the rear of a pallet for the stop, but not if it only touches that
  path. It's listed once at each such stop. Walls and the door count as ends that stay aboard.
- A leg's wide gaps are listed first, then its narrow gaps, and then the braces to put back, in the
  order that they were first listed.

### The files
- An unknown column or JSON name is refused, so that a misspelled limit isn't ignored. So is a list
  with no pallets.
- The CSV's columns may be in any order and any case, and be separated by commas, semicolons, tabs
  or bars. A line that has only spaces and separators is skipped, even above the header.
- Two spaces inside a name don't match one. A pallet with no order doesn't join an order that's named
  like its id.
- A priority's number is digits, with or without a `+`, and may be as large as a stop's. A
  quantity is written the same way, so `+03` is 3, and `3.0` is refused.
- If a line repeats several names, the refusal gives its id if that's one of them, and otherwise the
  first of its pallets that is.
- `--rest` copies the header and the waiting lines as I wrote them, with my byte-order mark and line
  endings, but no blank lines. A line that's split changes only in its `quantity`, even if that
  becomes 1. A link to an input file counts as that file.
- The `--rest` file is replaced only once the page is printed, so a lost page leaves it untouched,
  with exit 4, even if the reader closed its pipe. The file can't itself be a pipe or a terminal.
