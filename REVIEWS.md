# Reviews

## 2027-01-09, at a0fcdbb
Two bugs were found. Inputs use examples/truck.json and this header, and times are on four cores:

    id,length_mm,width_mm,weight_kg,stop,can_turn,quantity

### Bug 1. `--fill` takes minutes on a few lines of like pallets
    A,600,400,60,1,,100
    B,600,400,70,2,,100
    C,600,400,50,3,,100

- **Right answer:** the same page, in much less time. Without `--fill`, the 160 pallets that go are
  planned in 1.4 s, and those with one more `B` are refused in 4.6 s. The 140 that wait are of only
  two kinds, and differ otherwise just by name.
- **What it did:** it printed nothing for **13 minutes** (777 s), and then a page that gives the same
  reason 140 times. This isn't the slow dock that the owner has accepted: nothing is taken after the
  first pallet that's refused, so no second chance is involved.

Sixty pallets are enough for minutes. This took **128 s**, and 159 s with every stop set to 1:

    A,1200,1000,500,3,,15
    B,1200,800,400,2,,10
    C,1219,1016,450,1,,20
    BOX,400,300,20,1,,15

With the floor's `width_mm` at 2400, just `P,1219,1016,500,1,,45` and `BOX,400,300,20,1,,15` took
173 s. These do involve second chances, so the owner may count them as the accepted slow dock. But
they're ordinary lists, and README.md says that the slowest dock took 90 s.

### Bug 2. A brace is listed where a pallet stands
    A,600,400,200,2,no,4
    B,500,1100,600,1,no,3
    C,1100,1100,600,3,,1

- **Right answer:** every listed brace can be fitted. NOTES.md says that a brace takes up its whole
  gap, and its rule 9 depends on the crew fitting the braces as the page says.
- **What it did:** with no option, it exits 0 and lists `1,000 mm  lengthwise  between #2 and #7`.
  Those two face each other only from 1,400 to 1,500 mm off the left wall, and the gap runs from 600
  to 1,600 mm off the front wall. Pallet #6 stands across all of that width (400 to 1,500 mm), from
  1,100 to 1,600 mm. So half of the brace would be inside #6.

It's rare: 2 of about 13,000 random lists. In this one, other listed braces hold both #2 and #7, so
the crew gets an instruction that it can't follow, but nothing is left loose.

### For the owner to decide
1. **Must a brace's gap be clear?** In 413 of 1,957 random plans, part of a brace's gap was taken up
   by a pallet that meets less than a fifth of a side. Braces also cross each other: in bug 2's plan,
   the one between #6 and the right wall crosses those from #3 and #4 to #7. The page warns of neither.
2. **May two trucks have pallets of the same name?** This is NOTES.md's open question. With
   `RESIN,1219,1016,900,2,,26` and `--fill --rest`, the page says that `RESIN-24` to `RESIN-26` wait.
   The second truck's page calls for `RESIN-1` to `RESIN-3`, which have left on the first. That would
   hurt a dock that labels its pallets from the first page.
3. **Two gaps that you've already settled** are still there, as README.md warns:
   - `A,9000,1200,10000,2,no,1` and `B,9000,1200,10000,1,no,1` get a plan with 10,000 kg riding 650 mm
     off center after stop 1.
   - With `A,1200,2400,3000,2,no,1` and `BOX,400,300,20,1,,1`, all that holds 3,000 kg from the door
     is a braced 20 kg carton.

### What else was tried, with no bug found
- About 15,000 random runs, of which 2,000 had extreme trucks, weights and stops. A separate checker,
  with exact fractions, read each page back: the floor, the way to the door, the axles on every leg,
  and how far a pallet can move once the listed braces are in. On the realistic docks with `--fill`,
  it also checked whole orders, `must`, what's left behind and the counts in `--rest`. Nothing panicked.
- Full floors of standard pallets in trailers and containers, pinwheeled loads, and long freight in
  three or four lanes. The search found a plan for each that wasn't overweight.
- Lists with quotes, separators, line breaks and non-ASCII text in cells, odd quantities, repeated
  columns, the list twice over, other encodings and line endings, and files cut short. Each `--rest`
  file from those was run as the next truck's list.
- `--rest` as a link or a hard link to an input, a dangling link, a folder and a device; a list from a
  pipe; and a page sent to a full disk.
- A truck with no `min_kg`, with heavy pallets at the door. That gap is settled, and README.md warns of it.
