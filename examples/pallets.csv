id,length_mm,width_mm,weight_kg,stop,can_turn
COIL-1,1200,1000,2050,3,
COIL-2,1200,1000,2050,3,
COIL-3,1200,1000,1980,3,
COIL-4,1200,1000,1980,3,
COIL-5,1200,1000,1900,3,
COIL-6,1200,1000,1900,3,
PUMP-1,1200,800,640,2,
PUMP-2,1200,800,640,2,
PUMP-3,1200,800,710,2,
PRESS,2200,1400,2400,2,no
VALVE-1,1200,1000,820,1,
VALVE-2,1200,1000,790,1,
VALVE-3,1200,1000,860,1,
VALVE-4,1200,1000,805,1,
