// If whole orders wait and all the rest goes, every pallet is in just one place.
part of fill

proof fn orders_have_their_pallets(listed: [Pallet], waiting: [Waiting]) {
  require are_whole_orders(listed, waiting)

  claim every pallet: Pallet {
    waiting.flat_map(entry => entry.pallets).count(each => each == pallet)
      == if waits(waiting, pallet) { listed.count(each => each == pallet) } else { 0 }
  }

  if waiting.last() is some(last) {
    rest = waiting[..waiting.size - 1]
    orders_have_their_pallets(listed, rest)
  }
}

proof fn whole_orders_do_no_harm(listed: [Pallet], aboard: [Pallet], waiting: [Waiting]) {
  require are_whole_orders(listed, waiting)
  require is_permutation(aboard, listed.filter(pallet => not waits(waiting, pallet)))

  claim does_no_harm(listed, aboard, waiting)

  orders_have_their_pallets(listed, waiting)
  prove is_permutation(aboard + waiting.flat_map(entry => entry.pallets), listed)
}

proof fn line_is_what_waits(listed: [Pallet], waiting: [Waiting]) {
  claim listed.filter(pallet => not line_of(waiting).has(orders.of(pallet)))
    == listed.filter(pallet => not waits(waiting, pallet))

  prove every pallet in listed {
    line_of(waiting).has(orders.of(pallet)) == waits(waiting, pallet)
  }
}
