Load plan: 1 pallet, 5,000 kg, 1 stop
Rear axles: hole 1 of 6, 11,600 mm from the front wall

AXLE WEIGHTS (kg)
              Steer   Drive  Trailer   Total  Freight's center
At departure  5,153  10,106    4,591  19,850  in the middle
After stop 1  4,939   5,367    4,544  14,850  empty
Maximum       5,450  15,400   15,400  36,250
Minimum       4,000   4,000        0

FLOOR AT DEPARTURE (from above; a gap to brace is shown as :::)
                            front wall
      0 ++-----------------------------------------------++
        ||                                               ||
        ||                   #1 stop 1                   || <- kingpin
        ||                                               ||
        ||                                               ||
        |+-----------------------------------------------+|
        |:::::::::::::::::::::::::::::::::::::::::::::::::|
        |:::::::::::::::::::::::::::::::::::::::::::::::::|
        |:::::::::::::::::::::::::::::::::::::::::::::::::|
        |:::::::::::::::::::::::::::::::::::::::::::::::::|
        |:::::::::::::::::::::::::::::::::::::::::::::::::|
        |:::::::::::::::::::::::::::::::::::::::::::::::::|
        |:::::::::::::::::::::::::::::::::::::::::::::::::|
        |:::::::::::::::::::::::::::::::::::::::::::::::::|
        |:::::::::::::::::::::::::::::::::::::::::::::::::|
        |:::::::::::::::::::::::::::::::::::::::::::::::::|
        |:::::::::::::::::::::::::::::::::::::::::::::::::|
        |:::::::::::::::::::::::::::::::::::::::::::::::::|
        |:::::::::::::::::::::::::::::::::::::::::::::::::|
        |:::::::::::::::::::::::::::::::::::::::::::::::::|
        |:::::::::::::::::::::::::::::::::::::::::::::::::|
        |:::::::::::::::::::::::::::::::::::::::::::::::::|
        |:::::::::::::::::::::::::::::::::::::::::::::::::|
        |:::::::::::::::::::::::::::::::::::::::::::::::::|
        |:::::::::::::::::::::::::::::::::::::::::::::::::|
        |:::::::::::::::::::::::::::::::::::::::::::::::::|
        |:::::::::::::::::::::::::::::::::::::::::::::::::|
        |:::::::::::::::::::::::::::::::::::::::::::::::::|
        |:::::::::::::::::::::::::::::::::::::::::::::::::|
        |:::::::::::::::::::::::::::::::::::::::::::::::::| <- trailer axles
        |:::::::::::::::::::::::::::::::::::::::::::::::::|
        |:::::::::::::::::::::::::::::::::::::::::::::::::|
        |:::::::::::::::::::::::::::::::::::::::::::::::::|
        |:::::::::::::::::::::::::::::::::::::::::::::::::|
        |:::::::::::::::::::::::::::::::::::::::::::::::::|
        |:::::::::::::::::::::::::::::::::::::::::::::::::|
        |:::::::::::::::::::::::::::::::::::::::::::::::::|
        |:::::::::::::::::::::::::::::::::::::::::::::::::|
        |:::::::::::::::::::::::::::::::::::::::::::::::::|
        |:::::::::::::::::::::::::::::::::::::::::::::::::|
 16,000 +-------------------------------------------------+
                               door

LOADING ORDER (mm)
#  Pallet  Stop     kg  From front  From left  Along  Across  Turned
1  DIE        1  5,000           0         50  2,000   2,400  yes

BRACES (gaps over 100 mm)
At departure:
  14,000 mm  lengthwise  between #1 and the door
