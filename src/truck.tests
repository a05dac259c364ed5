const example: Str = embed "../examples/truck.json"

// Returns why the example is refused once it has been changed.
fn refusal(before: Str, after: Str) -> Text {
  _ = parse(example.replace(before, after)) catch e { return "{e}" }
  "accepted"
}

test "the example is read, with its defaults" {
  truck = parse(example)
  expect truck.empty_kg() == 14_850
  expect truck.slider.holes_mm.size == 6
  expect truck.trailer.min_kg == 0 and truck.max_gap_mm == 100
}

test "a misspelled limit is refused" {
  expect refusal(`"min_kg"`, `"minimum_kg"`)
    == `"steer": line 10: the name at column 32 isn't allowed here`
}

test "a limit that's given twice is refused" {
  expect refusal("36250", `100, "max_total_kg": 36250`) == `"max_total_kg": appears twice`
}

test "a truck that makes no sense is refused" {
  expect refusal("16000", "0").contains("floor.length_mm")
  expect refusal("16000", "100001").contains("floor.length_mm")
  expect refusal("4950", "-1").contains("steer.empty_kg")
  expect refusal("5450", "3999").contains("min_kg is above max_kg")
  expect refusal("5800", "250").contains("less than wheelbase_mm")
  expect refusal("11600", "900").contains("holes must be behind the kingpin")
  expect refusal(`at_mm": 12500`, `at_mm": 900`).contains("weighed_at_mm must be behind")
  expect refusal("1400", "4301").contains("above the trailer's empty_kg")
  expect refusal("11600, 11900, 12200, 12500, 12800, 13100", "").contains("at least one position")
}
