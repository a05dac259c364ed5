# Reviews

## 2027-01-09, at a0fcdbb
Two bugs were found. Inputs use examples/truck.json and this header, and times are on four cores:

    id,length_mm,width_mm,weight_kg,stop,can_turn,quantity

### Bug 1. `--fill` takes minutes on a few lines of like pallets
    A,600,400,60,1,,100
    B,600,400,70,2,,100
    C,600,400,50,3,,100

- **Right answer:** the same page, in much less time. Without `--fill`, the 160 pallets that go are
  planned in 1.4 s, and those with one more `B` are refused in 4.6 s. The 140 that wait are of only
  two kinds, and differ otherwise just by name.
- **What it did:** it printed nothing for **13 minutes** (777 s), and then a page that gives the same
  reason 140 times. This isn't the slow dock that the owner has accepted: nothing is taken after the
  first pallet that's refused, so no second chance is involved.

Sixty pallets are enough for minutes. This took **128 s**, and 159 s with every stop set to 1:

    A,1200,1000,500,3,,15
    B,1200,800,400,2,,10
    C,1219,1016,450,1,,20
    BOX,400,300,20,1,,15

With the floor's `width_mm` at 2400, just `P,1219,1016,500,1,,45` and `BOX,400,300,20,1,,15` took
173 s. These do involve second chances, so the owner may count them as the accepted slow dock. But
they're ordinary lists, and README.md says that the slowest dock took 90 s.

### Bug 2. A brace is listed where a pallet stands
    A,600,400,200,2,no,4
    B,500,1100,600,1,no,3
    C,1100,1100,600,3,,1

- **Right answer:** every listed brace can be fitted. NOTES.md says that a brace takes up its whole
  gap, and its rule 9 depends on the crew fitting the braces as the page says.
- **What it did:** with no option, it exits 0 and lists `1,000 mm  lengthwise  between #2 and #7`.
  Those two face each other only from 1,400 to 1,500 mm off the left wall, and the gap runs from 600
  to 1,600 mm off the front wall. Pallet #6 stands across all of that width (400 to 1,500 mm), from
  1,100 to 1,600 mm. So half of the brace would be inside #6.

It's rare: 2 of about 13,000 random lists. In this one, other listed braces hold both #2 and #7, so
the crew gets an instruction that it can't follow, but nothing is left loose.

### For the owner to decide
1. **Must a brace's gap be clear?** In 413 of 1,957 random plans, part of a brace's gap was taken up
   by a pallet that meets less than a fifth of a side. Braces also cross each other: in bug 2's plan,
   the one between #6 and the right wall crosses those from #3 and #4 to #7. The page warns of neither.
2. **May two trucks have pallets of the same name?** This is NOTES.md's open question. With
   `RESIN,1219,1016,900,2,,26` and `--fill --rest`, the page says that `RESIN-24` to `RESIN-26` wait.
   The second truck's page calls for `RESIN-1` to `RESIN-3`, which have left on the first. That would
   hurt a dock that labels its pallets from the first page.
3. **Two gaps that you've already settled** are still there, as README.md warns:
   - `A,9000,1200,10000,2,no,1` and `B,9000,1200,10000,1,no,1` get a plan with 10,000 kg riding 650 mm
     off center after stop 1.
   - With `A,1200,2400,3000,2,no,1` and `BOX,400,300,20,1,,1`, all that holds 3,000 kg from the door
     is a braced 20 kg carton.

### What else was tried, with no bug found
- About 15,000 random runs, of which 2,000 had extreme trucks, weights and stops. A separate checker,
  with exact fractions, read each page back: the floor, the way to the door, the axles on every leg,
  and how far a pallet can move once the listed braces are in. On the realistic docks with `--fill`,
  it also checked whole orders, `must`, what's left behind and the counts in `--rest`. Nothing panicked.
- Full floors of standard pallets in trailers and containers, pinwheeled loads, and long freight in
  three or four lanes. The search found a plan for each that wasn't overweight.
- Lists with quotes, separators, line breaks and non-ASCII text in cells, odd quantities, repeated
  columns, the list twice over, other encodings and line endings, and files cut short. Each `--rest`
  file from those was run as the next truck's list.
- `--rest` as a link or a hard link to an input, a dangling link, a folder and a device; a list from a
  pipe; and a page sent to a full disk.
- A truck with no `min_kg`, with heavy pallets at the door. That gap is settled, and README.md warns of it.

## 2027-01-09, second review, at d0f3714
Two more ways for `--fill` to be slow were found, and no wrong answer. The code is as the first review
had it, so its two bugs are still open. Inputs use examples/truck.json and this header. Times are on
four cores, and varied about twofold from run to run:

    id,length_mm,width_mm,weight_kg,stop,priority,quantity

### Bug 3. `--fill` takes minutes to leave one carton behind, though no search gives up
    A,400,300,75,1,,100
    B,400,300,75,1,,100
    C,400,300,75,1,,85

- **Right answer:** the same page, in seconds. With 84 for `C`, `--fill` prints the very same plan in
  0.7 s. With 85 and no `--fill`, the list is called impossible at once.
- **What it did:** it printed nothing for **100 to 108 s**, and then left just `C-85` behind. With 100
  for `C`, it took 181 s.

This is akin to bug 1, but needs its own test: only one pallet waits, and its refusal takes no time.
README.md warns that such pallets are tried one by one, but gives 30 s, and 90 s for the slowest dock.

### Bug 4. `--fill` takes a minute or two to say that the `must` orders don't fit
    M,1219,1016,400,1,must,31
    P,1200,800,300,2,,100

- **Right answer:** the same refusal, in a second or two, as it's given for the `M` line alone. The
  floor takes only 30 of `M`, so no other order could help, and the refusal says nothing of them.
- **What it did:** it printed nothing for **48 to 54 s**, and then exited 3 with `for just the orders
  that must go, no plan was found: the best try was 256 mm too long for the floor`. With `P` as 100
  lines of different weights and stops, it took 121 s, so this isn't only about like pallets.

It's the milder of the two. No order is taken, so no second chance is involved.

### For the owner to decide
1. **May a miss of the search cost a second truck?** README.md says that the search may miss a plan,
   most often for long freight in lanes. It also misses some nearly full floors of small pallets that
   go in plain rows, one product to a row. `A,800,600,60,1,,32` and `B,1000,600,500,2,,35` get exit 3,
   and `--fill` leaves `B-35` behind, but `--effort 10` loads all 67 in 3 s. The page does suggest a
   higher `--effort`. One list of 118 pallets, on a European trailer, was said to be 1,487 kg over on
   the drive axles, where plain rows leave 800 kg to spare.
2. **Should a no-break space make another order?** Names are matched exactly, as NOTES.md says, but
   plain spaces around them are dropped. Give three 9,000 kg pallets the order `SO-1`, the last with a
   no-break space (U+00A0) after it, as text pasted from a web page can have. `--fill` sends two and
   leaves `C (order SO-1 )` behind, so the customer's order is split with no warning.
3. **Should `--rest` refuse the file that the page goes to?** With `--rest out.txt > out.txt`, it exits
   0, and out.txt holds only the next truck's list. The page is lost, though a rerun gives it again.

### What else was tried, with no bug found
- **Whether a plan is found where there is one,** on the example truck and on a European trailer with
  fixed axles. About 10,800 lists were each known to have a plan, by separate arithmetic: tight loads
  in plain rows, heavy freight in two lanes with their own stops, and floors full of cartons. None was
  called impossible. Thirteen got exit 3 (question 1), and each of those had over 60 pallets.
- **The steps of `--fill`,** replayed from the ticket by plain runs of the program on 2,016 small docks
  with orders, priorities and quantities. The page, the reasons, the refusal and the exit code matched
  every time.
- **The diagram** of 1,509 plans, read back against the loading order and the braces. Every pallet was
  drawn once and in the right order, and every brace at departure was shaded. The distance beside a
  pallet's front edge can be 900 mm off, but README.md says to measure from the loading order.
- **Numbers that could be misread,** such as `2.000`, `"1,900"` and `1E+03`, and a truck's file with
  nulls, fractions, quoted numbers or a repeated name. Each was refused. `1900.0` is read as 1,900.
- An interrupt during `--fill`, four runs that save one `--rest` file at once, that file's mode, a closed
  standard output, one to four cores, a `max_gap_mm` of 0, and 3,000 cartons without `--fill` (10 s).
