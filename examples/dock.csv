id,length_mm,width_mm,weight_kg,stop,can_turn,order,priority
E,1200,1000,1500,1,,,
C1,1200,1000,1800,2,,SO-3,2
C2,1200,1000,1800,2,,SO-3,2
C3,1200,1000,1800,2,,SO-3,2
A1,1200,1000,2000,4,,SO-1,must
A2,1200,1000,2000,4,,SO-1,must
A3,1200,1000,2000,4,,SO-1,must
A4,1200,1000,2000,4,,SO-1,must
B1,1200,1000,1900,3,,SO-2,
B2,1200,1000,1900,3,,SO-2,
B3,1200,1000,1900,3,,SO-2,
B4,1200,1000,1900,3,,SO-2,1
B5,1200,1000,1300,1,,SO-2,9
D,1200,1000,2900,1,,,10
F,1200,1000,100,1,,,
