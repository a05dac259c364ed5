// Pallets that go together or wait together, and which of them have the first call on the truck.
import ./pallets { Pallet }

pub type Order = named(Text) | alone(id: Text)

pub fn of(pallet: Pallet) -> Order {
  if pallet.order_name.is_empty() { :alone(pallet.id) } else { :named(pallet.order_name) }
}

pub fn pallets_of(listed: [Pallet], order: Order) -> List<Pallet> {
  listed.filter(pallet => of(pallet) == order)
}

// Returns the pallets that go if these orders wait, in the list's order.
pub fn without(listed: [Pallet], waiting: [Order]) -> List<Pallet> {
  left_out = Set.of(waiting)
  listed.filter(pallet => not left_out.has(of(pallet)))
}

// The least is the most urgent.
fn urgency(pallet: Pallet) -> (Int, Int) {
  match pallet.priority {
    :must => (0, 0)
    :number(rank) => (1, rank)
    :blank => (2, 0)
  }
}

// Returns the orders that may wait, most urgent first. Of equals, the first to be listed is ahead.
pub fn line_up(listed: [Pallet]) -> List<Order> {
  var line = List<(Order, (Int, Int))>()
  for order, members in listed.group_by(pallet => of(pallet)) {
    if members.any(pallet => pallet.priority is :must) { continue }
    most_urgent = members.map(pallet => urgency(pallet)).min() else panic("an order has a pallet")
    line.push((order, most_urgent))
  }

  line.sorted_by(entry => entry.1).map(entry => entry.0)
}
