Load plan: 5 pallets, 15,300 kg, 2 stops
Rear axles: hole 1 of 6, 11,600 mm from the front wall

AXLE WEIGHTS (kg)
              Steer   Drive  Trailer   Total  Freight's center
At departure  5,383  15,208    9,559  30,150  in the middle
After stop 1  5,061   8,054    5,335  18,450  in the middle
After stop 2  4,939   5,367    4,544  14,850  empty
Maximum       5,450  15,400   15,400  36,250
Minimum       4,000   4,000        0

FLOOR AT DEPARTURE (from above; a gap to brace is shown as :::)
                            front wall
      0 +-------------------------------------------------+
        |              :::::::::::::::::::::              |
        |              :::::::::::::::::::::              | <- kingpin
        |              :::::::::::::::::::::              |
        |              :::::::::::::::::::::              |
        |              :::::::::::::::::::::              |
        |              :::::::::::::::::::::              |
  2,650 |::::::::::::::+-------------------+::::::::::::::|
        |::::::::::::::|     #1 stop 2     |::::::::::::::|
        |::::::::::::::|                   |::::::::::::::|
  3,850 +--------------+--------+-+--------+--------------+
        |       #2 stop 1       | |       #3 stop 1       |
  4,850 +-+---------------------+-+-----------------------+
        | |       #4 stop 1       |       #5 stop 1       |
        | |                       +-----------------------+
        | +-----------------------+:::::::::::::::::::::::|
        | ::::::::::::::::::::::::::::::::::::::::::::::::|
        | ::::::::::::::::::::::::::::::::::::::::::::::::|
        | ::::::::::::::::::::::::::::::::::::::::::::::::|
        | ::::::::::::::::::::::::::::::::::::::::::::::::|
        | ::::::::::::::::::::::::::::::::::::::::::::::::|
        | ::::::::::::::::::::::::::::::::::::::::::::::::|
        | ::::::::::::::::::::::::::::::::::::::::::::::::|
        | ::::::::::::::::::::::::::::::::::::::::::::::::|
        | ::::::::::::::::::::::::::::::::::::::::::::::::|
        | ::::::::::::::::::::::::::::::::::::::::::::::::|
        | ::::::::::::::::::::::::::::::::::::::::::::::::|
        | ::::::::::::::::::::::::::::::::::::::::::::::::|
        | ::::::::::::::::::::::::::::::::::::::::::::::::|
        | ::::::::::::::::::::::::::::::::::::::::::::::::| <- trailer axles
        | ::::::::::::::::::::::::::::::::::::::::::::::::|
        | ::::::::::::::::::::::::::::::::::::::::::::::::|
        | ::::::::::::::::::::::::::::::::::::::::::::::::|
        | ::::::::::::::::::::::::::::::::::::::::::::::::|
        | ::::::::::::::::::::::::::::::::::::::::::::::::|
        | ::::::::::::::::::::::::::::::::::::::::::::::::|
        | ::::::::::::::::::::::::::::::::::::::::::::::::|
        | ::::::::::::::::::::::::::::::::::::::::::::::::|
        | ::::::::::::::::::::::::::::::::::::::::::::::::|
        | ::::::::::::::::::::::::::::::::::::::::::::::::|
 16,000 +-------------------------------------------------+
                               door

LOADING ORDER (mm)
#  Pallet  Stop     kg  From front  From left  Along  Across  Turned
1  B          2  3,600       2,650        750  1,200   1,000  no
2  C          1  2,700       3,850          0  1,000   1,200  yes
3  A          1  4,000       3,850      1,300  1,000   1,200  yes
4  D          1  3,400       4,850        100  1,000   1,200  yes
5  E          1  1,600       4,850      1,300    800   1,200  yes

BRACES (gaps over 100 mm)
At departure:
   2,650 mm  lengthwise  between the front wall and #1
  10,150 mm  lengthwise  between #4 and the door
  10,350 mm  lengthwise  between #5 and the door
     750 mm  sideways    between the left wall and #1
     750 mm  sideways    between #1 and the right wall
After stop 1, add:
  12,150 mm  lengthwise  between #1 and the door
