Load plan: 4 pallets, 3,950 kg, 2 stops
Rear axles: hole 1 of 6, 11,600 mm from the front wall

AXLE WEIGHTS (kg)
               Steer   Drive  Trailer   Total  Freight's center
At departure   5,095   8,816    4,889  18,800  17 mm right
After stop 5   5,029   7,352    4,569  16,950  92 mm right
After stop 20  4,939   5,367    4,544  14,850  empty
Maximum        5,450  15,400   15,400  36,250

FLOOR AT DEPARTURE (from above; a gap to brace is shown as :::)
                            front wall
      0 +---------------+---------------------------+-----+
        |  #1 stop 20   |                           |     |
        |               |                           |     | <- kingpin
        +---------------+        #2 stop 20         |     |
        |:::::::::::::::|                           |     |
        |:::::::::::::::|                           |     |
  2,200 +---------------+---+-----+-----------------+-----+
        |     #3 stop 5     |     |       #4 stop 5       |
        |                   |     +-----------------------+
        +-------------------+     ::::::::::::::::::::::::|
        |::::::::::::::::::::     ::::::::::::::::::::::::|
        |::::::::::::::::::::     ::::::::::::::::::::::::|
        |::::::::::::::::::::     ::::::::::::::::::::::::|
        |::::::::::::::::::::     ::::::::::::::::::::::::|
        |::::::::::::::::::::     ::::::::::::::::::::::::|
        |::::::::::::::::::::     ::::::::::::::::::::::::|
        |::::::::::::::::::::     ::::::::::::::::::::::::|
        |::::::::::::::::::::     ::::::::::::::::::::::::|
        |::::::::::::::::::::     ::::::::::::::::::::::::|
        |::::::::::::::::::::     ::::::::::::::::::::::::|
        |::::::::::::::::::::     ::::::::::::::::::::::::|
        |::::::::::::::::::::     ::::::::::::::::::::::::|
        |::::::::::::::::::::     ::::::::::::::::::::::::|
        |::::::::::::::::::::     ::::::::::::::::::::::::|
        |::::::::::::::::::::     ::::::::::::::::::::::::|
        |::::::::::::::::::::     ::::::::::::::::::::::::|
        |::::::::::::::::::::     ::::::::::::::::::::::::|
        |::::::::::::::::::::     ::::::::::::::::::::::::|
        |::::::::::::::::::::     ::::::::::::::::::::::::|
        |::::::::::::::::::::     ::::::::::::::::::::::::| <- trailer axles
        |::::::::::::::::::::     ::::::::::::::::::::::::|
        |::::::::::::::::::::     ::::::::::::::::::::::::|
        |::::::::::::::::::::     ::::::::::::::::::::::::|
        |::::::::::::::::::::     ::::::::::::::::::::::::|
        |::::::::::::::::::::     ::::::::::::::::::::::::|
        |::::::::::::::::::::     ::::::::::::::::::::::::|
        |::::::::::::::::::::     ::::::::::::::::::::::::|
        |::::::::::::::::::::     ::::::::::::::::::::::::|
        |::::::::::::::::::::     ::::::::::::::::::::::::|
        |::::::::::::::::::::     ::::::::::::::::::::::::|
 16,000 +-------------------------------------------------+
                               door

LOADING ORDER (mm)
#  Pallet  Stop     kg  From front  From left  Along  Across  Turned
1  KIT       20    300           0          0  1,200     800  no
2  TANK      20  1,800           0        800  2,200   1,400  no
3  Öl 2       5    950       2,200          0  1,200   1,000  no
4  Öl 1       5    900       2,200      1,300  1,000   1,200  yes

BRACES (gaps over 300 mm)
At departure:
   1,000 mm  lengthwise  between #1 and #3
  12,600 mm  lengthwise  between #3 and the door
  12,800 mm  lengthwise  between #4 and the door
After stop 5, add:
  14,800 mm  lengthwise  between #1 and the door
  13,800 mm  lengthwise  between #2 and the door
