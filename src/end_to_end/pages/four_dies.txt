Load plan: 4 pallets, 20,000 kg, 1 stop
Rear axles: hole 1 of 6, 11,600 mm from the front wall

AXLE WEIGHTS (kg)
              Steer   Drive  Trailer   Total  Freight's center
At departure  5,383  15,203   14,264  34,850  in the middle
After stop 1  4,939   5,367    4,544  14,850  empty
Maximum       5,450  15,400   15,400  36,250
Minimum       4,000   4,000        0

FLOOR AT DEPARTURE (from above; a gap to brace is shown as :::)
                            front wall
      0 +-------------------------------------------------+
        |:::::::::::::::::::::::::::::::::::::::::::::::::|
        |:::::::::::::::::::::::::::::::::::::::::::::::::| <- kingpin
        |:::::::::::::::::::::::::::::::::::::::::::::::::|
        |:::::::::::::::::::::::::::::::::::::::::::::::::|
  2,100 |+-----------------------------------------------+|
        ||                                               ||
        ||                   #1 stop 1                   ||
        ||                                               ||
        ||                                               ||
  4,100 |+-----------------------------------------------+|
        ||                                               ||
        ||                   #2 stop 1                   ||
        ||                                               ||
        ||                                               ||
  6,100 |+-----------------------------------------------+|
        ||                                               ||
        ||                   #3 stop 1                   ||
        ||                                               ||
        ||                                               ||
  8,100 |+-----------------------------------------------+|
        ||                                               ||
        ||                   #4 stop 1                   ||
        ||                                               ||
        ||                                               ||
        |+-----------------------------------------------+|
        |:::::::::::::::::::::::::::::::::::::::::::::::::|
        |:::::::::::::::::::::::::::::::::::::::::::::::::|
        |:::::::::::::::::::::::::::::::::::::::::::::::::|
        |:::::::::::::::::::::::::::::::::::::::::::::::::| <- trailer axles
        |:::::::::::::::::::::::::::::::::::::::::::::::::|
        |:::::::::::::::::::::::::::::::::::::::::::::::::|
        |:::::::::::::::::::::::::::::::::::::::::::::::::|
        |:::::::::::::::::::::::::::::::::::::::::::::::::|
        |:::::::::::::::::::::::::::::::::::::::::::::::::|
        |:::::::::::::::::::::::::::::::::::::::::::::::::|
        |:::::::::::::::::::::::::::::::::::::::::::::::::|
        |:::::::::::::::::::::::::::::::::::::::::::::::::|
        |:::::::::::::::::::::::::::::::::::::::::::::::::|
        |:::::::::::::::::::::::::::::::::::::::::::::::::|
 16,000 +-------------------------------------------------+
                               door

LOADING ORDER (mm)
#  Pallet  Stop     kg  From front  From left  Along  Across  Turned
1  DIE-1      1  5,000       2,100         50  2,000   2,400  yes
2  DIE-3      1  5,000       4,100         50  2,000   2,400  yes
3  DIE-2      1  5,000       6,100         50  2,000   2,400  yes
4  DIE-4      1  5,000       8,100         50  2,000   2,400  yes

BRACES (gaps over 100 mm)
At departure:
   2,100 mm  lengthwise  between the front wall and #1
   5,900 mm  lengthwise  between #4 and the door

LEFT BEHIND: 1 pallet, 5,000 kg
DIE-5, 5,000 kg
  with it, no plan is possible: the vehicle would weigh 39,850 kg, and its limit is 36,250 kg
