import ./plan { Plan }
import ./samples { pallet, round_truck }

fn score_of(listed: [Pallet], slots: [Slot]) -> Score {
  var judge = Judge.new(round_truck(), listed, windows.usable_holes(round_truck(), listed))
  judge.score(slots)
}

type Gap = Int where 0 <= it <= 7_000
type Heavy = Int where 1 <= it <= 7_000

test "a sequence scores as legal just if some hole makes a plan of it" (
  weights: [Heavy; 3],
  gaps: [Gap; 3],
) {
  truck = round_truck()
  listed = [pallet(9, weights[0]), pallet(each(9, 2), weights[1]), pallet(2, weights[2])]
  slots = List.filled_by(3, at => Slot { pallet: at, starts_row: true, gap_mm: gaps[at] })
  score = score_of(listed, slots)

  load = rows.place(truck.floor, listed, slots)
  works = truck.slider.holes_mm.filter(hole => Plan.of(truck, listed, hole, load) is not none)
  expect if score.is_legal() { works.has(score.hole_mm) } else { works.is_empty() }
}

test "a pair scores better side by side than in file, and better still turned to fill the row" {
  listed = [pallet(), pallet()]
  in_file = score_of(listed, [Slot { pallet: 0 }, Slot { pallet: 1, starts_row: true }])
  abreast = score_of(listed, [Slot { pallet: 0 }, Slot { pallet: 1 }])
  turned =
    score_of(listed, [Slot { pallet: 0, is_turned: true }, Slot { pallet: 1, is_turned: true }])
  expect abreast.beats(in_file) and turned.beats(abreast)
}

test "a legal sequence beats a tidier one that isn't" {
  listed = [pallet(weight_kg: 12_000)]
  spaced = score_of(listed, [Slot { pallet: 0, gap_mm: 5_000 }])
  expect spaced.is_legal() and spaced.beats(score_of(listed, [Slot { pallet: 0 }]))
}

test "a shorter gap scores better, once there's enough weight to spare" {
  listed = [pallet(weight_kg: 12_000)]
  near = score_of(listed, [Slot { pallet: 0, gap_mm: 3_000 }])
  expect near.is_legal() and near.beats(score_of(listed, [Slot { pallet: 0, gap_mm: 5_000 }]))
}
