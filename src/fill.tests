import random
import ./pallets { Priority }
import ./report
import ./samples { round_truck }

// Returns what a list gets without --fill, which is its page or its refusal.
fn plain_answer(truck: Truck, listed: [Pallet]) -> Text {
  found = search.find_plan(truck, listed) catch reason { return report.of_refusal(reason) }
  report.of_plan(found)
}

fn is_plan(answer: Str) -> Bool { answer.starts_with("Load plan") }

fn rank(pallet: Pallet) -> Int {
  match pallet.priority {
    :must => 0
    :number(number) => number
    :blank => 1_000
  }
}

// Follows the README's four steps with no shortcuts, and with its own grouping. It returns the page
// or the refusal, and then a line for each order that waits.
fn plain_choice(truck: Truck, listed: [Pallet]) -> List<Text> {
  whole_list = plain_answer(truck, listed)
  if is_plan(whole_list) { return [whole_list] }

  var taken = List<Pallet>(), line = List<List<Pallet>>()
  for urgency in [0, 1, 2, 1_000] {
    for first in listed {
      order = listed.filter(
        other => other == first or (first.order_name != "" and other.order_name == first.order_name)
      )
      if order[0] != first or order.map(pallet => rank(pallet)).min() != urgency { continue }
      if urgency == 0 { taken += order } else { line.push(order) }
    }
  }

  var waiting = List<Text>()
  while waiting.size < line.size {
    order = line[waiting.size]
    answer = plain_answer(truck, listed.filter(pallet => taken.has(pallet) or order.has(pallet)))
    if is_plan(answer) {
      taken += line.remove(waiting.size)
      waiting.clear()
    } else {
      waiting.push("{order.map(pallet => pallet.id)}: {answer}")
    }
  }

  if taken.is_empty() { return [whole_list] }
  answer = plain_answer(truck, listed.filter(pallet => taken.has(pallet)))
  if is_plan(answer) { [answer] + waiting } else { ["must: {answer}"] }
}

fn real_choice(truck: Truck, listed: [Pallet]) -> List<Text> {
  choice = choose(truck, listed) catch e {
    return [(if e.has_must_orders { "must: " } else { "" }) + report.of_refusal(e.reason)]
  }

  [report.of_plan(choice.plan)] + choice.waiting.map(
    entry => "{entry.pallets.map(pallet => pallet.id)}: {report.of_refusal(entry.reason)}"
  )
}

// A few large, heavy pallets, so that the floor, the axles and the total weight all refuse some.
fn dock(seed: Int) -> List<Pallet> {
  var rng = random.new(seed)
  priorities: List<Priority> = [:must, :number(1), :number(2), :number(2), :blank, :blank, :blank]
  List.filled_by(6, at => Pallet {
    id: "P{at}",
    length_mm: [1_200, 4_000, 6_000, 9_000][rng.below(4)],
    width_mm: [900, 1_300, 2_400][rng.below(3)],
    weight_kg: [100, 2_000, 5_000, 11_000][rng.below(4)],
    stop: rng.between(1, 2),
    order_name: ["", "", "", "X", "Y"][rng.below(5)],
    priority: priorities[rng.below(priorities.size)],
  })
}

test "the choice is the one that the four steps make with no shortcuts" {
  set_time_limit(120s)
  listed = dock(each(0..16))
  expect real_choice(round_truck(), listed) == plain_choice(round_truck(), listed)
}

// Two kinds of pallet, of which the floor takes few. They're alike but for one thing, which a
// remembered refusal mustn't overlook.
fn dock_of_two_kinds(seed: Int) -> List<Pallet> {
  var rng = random.new(seed)
  one = Pallet { id: "", length_mm: 2_400, width_mm: 5_000, weight_kg: 3_000, stop: 1 }
  other = [
    Pallet { ..one, length_mm: 1_300 },
    Pallet { ..one, width_mm: 3_900 },
    Pallet { ..one, weight_kg: 11_000 },
    Pallet { ..one, stop: 2 },
    Pallet { ..one, can_turn: false },
  ][seed % 5]

  List.filled_by(6, at => Pallet {
    ..(if rng.chance(0.5) { one } else { other }),
    id: "P{at}",
    priority: :number(rng.between(1, 2)),
  })
}

test "like pallets get the choice and the reasons that a search for each would give" {
  set_time_limit(120s)
  listed = dock_of_two_kinds(each(0..5))
  expect real_choice(round_truck(), listed) == plain_choice(round_truck(), listed)
}
