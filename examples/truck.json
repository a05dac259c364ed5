{
  "floor": { "length_mm": 16000, "width_mm": 2500 },
  "kingpin_mm": 900,
  "tractor": { "wheelbase_mm": 5800, "fifth_wheel_mm": 250 },
  "slider": {
    "holes_mm": [11600, 11900, 12200, 12500, 12800, 13100],
    "weight_kg": 1400,
    "weighed_at_mm": 12500
  },
  "steer": { "empty_kg": 4950, "min_kg": 4000, "max_kg": 5450 },
  "drive": { "empty_kg": 5600, "min_kg": 4000, "max_kg": 15400 },
  "trailer": { "empty_kg": 4300, "max_kg": 15400 },
  "max_total_kg": 36250
}
