# Notes

## Open questions about the spec
- **Is a limit for one axle or for a group?** Here it's for a group, as a scale and the law have it:
  steer, drive and trailer. The axles of a group are taken to share its weight equally.
- **May the rear axles slide between stops?** Here they may not. One hole serves the whole trip,
  including the empty leg after the last delivery.
- **May a pallet be steered around other freight on its way out?** Here it may not. It needs a
  straight path to the door, and the door is taken to be as wide as the floor.
- **Which gaps need braces?** The spec gives no size. Here it's any gap over 100 mm, unless the
  truck's file gives another.

## Rules that must always hold
1. Every pallet that I listed is in the plan once, wholly on the floor, and overlaps no other.
2. No pallet is blocked from the rear door by freight for a later stop.
3. No axle is outside its limits, at departure or after any delivery, and nor is the whole vehicle.
4. The axle weights that I'm shown add up to the vehicle's total, to the kilogram, and each is less
   than a kilogram from the true one.
5. A pallet that mustn't be turned isn't.
6. No gap that a pallet could slide into is left off the list of braces.
7. I'm told that a load is impossible only if it is.
