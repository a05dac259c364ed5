// Pallets that go together or wait together, and which of them have the first call on the truck.
import ./pallets { Pallet, Priority }

pub type Order = named(Text) | alone(id: Text)

pub fn of(pallet: Pallet) -> Order {
  if pallet.order_name.is_empty() { :alone(pallet.id) } else { :named(pallet.order_name) }
}

// The planner's rule for which pallets go together.
pub spec fn go_together(a: Pallet, b: Pallet) -> Bool {
  a.order_name == b.order_name and (a.order_name != "" or a.id == b.id)
}

pub proof fn names_make_orders(a: Pallet, b: Pallet) { claim (of(a) == of(b)) == go_together(a, b) }

pub spec fn must_go(listed: [Pallet], order: Order) -> Bool {
  any pallet in listed { of(pallet) == order and pallet.priority is :must }
}

pub fn pallets_of(listed: [Pallet], order: Order) -> List<Pallet> {
  listed.filter(pallet => of(pallet) == order)
}

// Returns the pallets that go if these orders wait, in the list's order.
pub fn without(listed: [Pallet], waiting: [Order]) -> List<Pallet> {
  claim result == listed.filter(pallet => not waiting.has(of(pallet)))

  left_out = Set.of(waiting)
  listed.filter(pallet => not left_out.has(of(pallet)))
}

spec fn outranks(a: Priority, b: Priority) -> Bool {
  match a {
    :must => b is not :must
    :number(rank) => b is :blank or (b is :number(other) and rank < other)
    :blank => false
  }
}

// Whether one order has a pallet that outranks all of another's.
spec fn is_more_urgent(listed: [Pallet], a: Order, b: Order) -> Bool {
  any pallet in listed {
    of(pallet) == a and every other in listed {
      if of(other) == b { outranks(pallet.priority, other.priority) }
    }
  }
}

spec fn is_urgency_of(key: (Int, Int), listed: [Pallet], order: Order) -> Bool {
  (any pallet in listed { of(pallet) == order and sort_key(pallet.priority) == key })
    and every pallet in listed {
      if of(pallet) == order { key <= sort_key(pallet.priority) }
    }
}

// The least is the most urgent.
fn sort_key(priority: Priority) -> (Int, Int) {
  match priority {
    :must => (0, 0)
    :number(rank) => (1, rank)
    :blank => (2, 0)
  }
}

// An order is as urgent as its most urgent pallet.
fn urgency(members: [Pallet]) -> (Int, Int) {
  members.map(pallet => sort_key(pallet.priority)).min() else panic("an order has a pallet")
}

// Returns the orders that may wait, most urgent first. Of equals, the first to be listed is ahead.
pub fn line_up(listed: [Pallet]) -> List<Order> {
  claim every pallet in listed { result.has(of(pallet)) != must_go(listed, of(pallet)) }
  claim every order in result {
    any pallet in listed { of(pallet) == order }
  }

  claim every j in 0..result.size {
    every i in 0..j { result[i] != result[j] }
  }

  claim every j in 0..result.size {
    every i in 0..j { not is_more_urgent(listed, result[j], result[i]) }
  }

  members = listed.group_by(pallet => of(pallet))
  may_wait =
    members.keys().filter(order => not members[order].any(pallet => pallet.priority is :must))
  prove every order in may_wait { is_urgency_of(urgency(members[order]), listed, order) }
  line = may_wait.sorted_by(order => urgency(members[order]))
  prove every order in line { is_urgency_of(urgency(members[order]), listed, order) }
  prove every j in 0..line.size {
    every i in 0..j { urgency(members[line[i]]) <= urgency(members[line[j]]) }
  }

  line
}
