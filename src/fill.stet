// Chooses which orders go, when one truck can't take them all.
import ./orders { Order }
import ./pallets { Pallet }
import ./plan { Plan }
import ./search { Effort, Refusal }
import ./tiles
import ./truck { Truck }

pub data Waiting {
  order: Order,
  pallets: List<Pallet>,
  reason: Refusal,  // Why it gets no plan together with the final load.
}

pub data Choice { plan: Plan, waiting: List<Waiting> }

// No truck can go. The reason is that of the orders that must go, if any, or else of the list.
pub data NoLoad { reason: Refusal, has_must_orders: Bool }

type Step = goes(Order) | all_wait(List<Waiting>)

pub fn choose(truck: Truck, listed: [Pallet], effort: Effort = 1) -> Choice {
  require listed.size > 0

  whole_list = match search.outcome(truck, listed, effort) {
    :found(plan) => return Choice { plan, waiting: [] }
    :refused(reason) => reason
  }

  waiting = left_behind(truck, listed, effort)
  load = orders.without(listed, waiting.map(entry => entry.order))
  if load.is_empty() { fail NoLoad { reason: whole_list, has_must_orders: false } }

  // An order is only taken if it gets a plan, so a load that's refused has just the must orders.
  match search.outcome(truck, load, effort) {
    :found(plan) => Choice { plan, waiting }
    :refused(reason) => fail NoLoad { reason, has_must_orders: true }
  }
}

// Every order that isn't in line has been taken. Each time, it starts again from the head of the
// line, since the last one that was taken may be the counterweight that another needs.
fn left_behind(truck: Truck, listed: [Pallet], effort: Effort) -> List<Waiting> {
  var line = orders.line_up(listed)
  loop {
    match next_step(truck, listed, line, effort) {
      :goes(taken) => line.retain(order => order != taken)
      :all_wait(waiting) => return waiting
    }
  }
}

// Finds the first order in line that gets a plan together with all that has been taken.
//
// A search that gives up is slow, and would be run again after each order that's taken. So a load
// that overflows the floor is only searched at the end, for the words of its refusal.
fn next_step(truck: Truck, listed: [Pallet], line: [Order], effort: Effort) -> Step {
  var reasons = List<Refusal?>()
  for order in line {
    load = load_with(listed, line, order)
    if tiles.overflow(truck.floor, load) {
      reasons.push(none)
    } else {
      reasons.push(refusal(truck, load, effort) else return :goes(order))
    }
  }

  var waiting = List<Waiting>()
  for at, order in line {
    reason = reasons[at]
      else refusal(truck, load_with(listed, line, order), effort)
      else panic("a load that overflows the floor gets no plan")
    waiting.push(Waiting { order, pallets: orders.pallets_of(listed, order), reason })
  }

  :all_wait(waiting)
}

fn refusal(truck: Truck, load: [Pallet], effort: Effort) -> Refusal? {
  if search.outcome(truck, load, effort) is :refused(reason) { reason } else { none }
}

// Returns the pallets that would go if one order left the line.
fn load_with(listed: [Pallet], line: [Order], order: Order) -> List<Pallet> {
  orders.without(listed, line.filter(other => other != order))
}
