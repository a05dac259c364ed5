// Chooses which orders go, when one truck can't take them all.
import ./orders { Order }
import ./pallets { Pallet }
import ./plan { Plan }
import ./schedule { Effort }
import ./search { Refusal, refusal }
import ./trials { Trials, is_refused }
import ./truck { Truck }

part proofs/fill

pub data Waiting {
  order: Order,
  pallets: List<Pallet>,
  reason: Refusal,  // Why it gets no plan together with the final load.
}

pub data Choice { plan: Plan, waiting: List<Waiting> }

// No truck can go. The reason is that of the orders that must go, if any, or else of the list.
pub data NoLoad { reason: Refusal, has_must_orders: Bool }

spec fn waits(waiting: [Waiting], pallet: Pallet) -> Bool {
  any entry in waiting { entry.order == orders.of(pallet) }
}

// Whether each entry is a different order, with all of its pallets, and none that must go.
spec fn are_whole_orders(listed: [Pallet], waiting: [Waiting]) -> Bool {
  (every j in 0..waiting.size {
    every i in 0..j { waiting[i].order != waiting[j].order }
  })
    and every entry in waiting {
      entry.pallets == listed.filter(pallet => orders.of(pallet) == entry.order)
        and not orders.must_go(listed, entry.order)
    }
}

// No pallet is lost or doubled, no order is split, and nothing that must go is left behind.
spec fn does_no_harm(listed: [Pallet], aboard: [Pallet], waiting: [Waiting]) -> Bool {
  opaque
  is_permutation(aboard + waiting.flat_map(entry => entry.pallets), listed)
    and every pallet in listed {
      (if pallet.priority is :must { aboard.has(pallet) }) and every other in listed {
        if orders.go_together(pallet, other) { aboard.has(pallet) == aboard.has(other) }
      }
    }
}

pub fn choose(truck: Truck, listed: [Pallet], effort: Effort = 1) -> Choice {
  require listed.size > 0

  // The plan is for just the pallets that don't wait, and keeps every rule.
  claim if succeeds {
    result.plan.truck == truck
      and plan.keeps_every_rule(
        truck,
        listed.filter(pallet => not waits(result.waiting, pallet)),
        result.plan.hole_mm,
        result.plan.load,
      )
  }

  claim if succeeds { are_whole_orders(listed, result.waiting) }
  claim if succeeds {
    does_no_harm(listed, result.plan.load.map(placed => placed.pallet), result.waiting)
  }

  // An order waits only if the search refuses it together with the final load, for that reason.
  claim if succeeds {
    every entry in result.waiting {
      refusal(truck, load_with(listed, line_of(result.waiting), entry.order), effort)
        == entry.reason
    }
  }

  // It's called impossible only if it is.
  claim if succeeds {
    every entry in result.waiting {
      if entry.reason is :impossible(_) {
        plan.has_no_plan(truck, load_with(listed, line_of(result.waiting), entry.order))
      }
    }
  }

  claim if refusal(truck, listed, effort) returns none { succeeds and result.waiting.is_empty() }
  claim if fails NoLoad { reason, has_must_orders } {
    if has_must_orders {
      refusal(truck, orders.without(listed, orders.line_up(listed)), effort) == reason
    } else {
      refusal(truck, listed, effort) == reason
    }
  }

  var trials = Trials.new()
  if trials.plan_for(truck, listed, effort) is some(plan) {
    proof whole_orders_do_no_harm(listed, plan.load.map(placed => placed.pallet), [])
    return Choice { plan, waiting: [] }
  }

  line = take_orders(truck, listed, effort, edit trials)
  load = orders.without(listed, line)
  if load.is_empty() {
    fail NoLoad { reason: trials.why_refused(truck, listed, effort), has_must_orders: false }
  }

  // An order is only taken if it gets a plan, so a load that's refused has just the must orders.
  plan = search.find_plan(truck, load, effort) catch reason {
    fail NoLoad { reason, has_must_orders: true }
  }

  waiting = with_reasons(truck, listed, line, effort, edit trials)
  proof line_is_what_waits(listed, waiting)
  proof whole_orders_do_no_harm(listed, plan.load.map(placed => placed.pallet), waiting)
  Choice { plan, waiting }
}

pub fn line_of(waiting: [Waiting]) -> List<Order> { waiting.map(entry => entry.order) }

// Whether an order in line gets no plan together with all that has been taken.
spec fn is_passed_over(
  truck: Truck,
  listed: [Pallet],
  line: [Order],
  order: Order,
  effort: Effort,
) -> Bool {
  if load_with(listed, line, order) returns load { is_refused(truck, load, effort) }
}

// Takes orders out of the line until none can go, and returns those that are still in it. Each
// time, it starts again from the head, since the last one taken may be the counterweight that
// another needs.
fn take_orders(truck: Truck, listed: [Pallet], effort: Effort, edit trials: Trials) -> List<Order> {
  claim every j in 0..result.size {
    every i in 0..j { result[i] != result[j] }
  }

  claim every order in result { not orders.must_go(listed, order) }
  claim every order in result { is_passed_over(truck, listed, result, order, effort) }
  claim result == orders.line_up(listed)
    or refusal(truck, orders.without(listed, result), effort) is none

  var line = orders.line_up(listed)
  while first_to_go(truck, listed, line, effort, edit trials) is some(taken) {
    invariant every j in 0..line.size {
      every i in 0..j { line[i] != line[j] }
    }

    invariant every order in line { not orders.must_go(listed, order) }
    invariant line == orders.line_up(listed)
      or refusal(truck, orders.without(listed, line), effort) is none

    line.retain(order => order != taken)
  }

  line
}

// Finds the first order in line that gets a plan together with all that has been taken.
fn first_to_go(
  truck: Truck,
  listed: [Pallet],
  line: [Order],
  effort: Effort,
  edit trials: Trials,
) -> Order? {
  claim if result is some(order) {
    any at in 0..line.size {
      line[at] == order
        and refusal(truck, load_with(listed, line, order), effort) is none
        and every ahead in 0..at { is_passed_over(truck, listed, line, line[ahead], effort) }
    }
  }

  claim if result is none {
    every order in line { is_passed_over(truck, listed, line, order, effort) }
  }

  for order in line {
    if trials.gets_plan(truck, load_with(listed, line, order), effort) { return order }
  }

  none
}

fn with_reasons(
  truck: Truck,
  listed: [Pallet],
  line: [Order],
  effort: Effort,
  edit trials: Trials,
) -> List<Waiting> {
  proved require every order in line { is_passed_over(truck, listed, line, order, effort) }
  claim line_of(result) == line and every entry in result {
    entry.pallets == orders.pallets_of(listed, entry.order)
      and refusal(truck, load_with(listed, line, entry.order), effort) == entry.reason
  }

  var waiting = List<Waiting>()
  for order in line {
    reason = trials.why_refused(truck, load_with(listed, line, order), effort)
    waiting.push(Waiting { order, pallets: orders.pallets_of(listed, order), reason })
  }

  waiting
}

// Returns the pallets that would go if one order left the line.
fn load_with(listed: [Pallet], line: [Order], order: Order) -> List<Pallet> {
  claim result
    == listed.filter(pallet => orders.of(pallet) == order or not line.has(orders.of(pallet)))

  orders.without(listed, line.filter(other => other != order))
}
