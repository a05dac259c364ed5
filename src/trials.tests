import ./samples { pallet, round_truck }
import ./truck { Floor }

test "a refusal that's remembered for one truck isn't given for another" {
  load = List.filled(2, Pallet { ..pallet(weight_kg: 100), length_mm: 8_000, width_mm: 1_300 })
  wider = Truck { ..round_truck(), floor: Floor { length_mm: 14_000, width_mm: 2_600 } }

  var trials = Trials.new()
  expect trials.plan_for(round_truck(), load, 1) is none
  expect trials.why_refused(round_truck(), load, 1) == :not_found(:too_long(2_000))
  expect trials.gets_plan(wider, load, 1) and not trials.gets_plan(round_truck(), load, 1)
}
