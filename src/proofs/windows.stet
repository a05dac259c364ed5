// Why a load that's called impossible has no plan.
part of windows

spec fn least_depth(pallet: Pallet) -> Int {
  if pallet.can_turn and pallet.width_mm < pallet.length_mm {
    pallet.width_mm
  } else {
    pallet.length_mm
  }
}

spec fn least_moment(pallet: Pallet) -> Int { pallet.weight_kg * least_depth(pallet) }

spec fn most_moment(floor: Floor, pallet: Pallet) -> Int {
  pallet.weight_kg * (2 * floor.length_mm - least_depth(pallet))
}

// A sum over the listed pallets that are still aboard can be taken over the load instead.
proof fn sum_over_load(listed: [Pallet], load: [Placed], after_stop: Int, f: fn(Pallet) -> Int) {
  require is_permutation(load.map(placed => placed.pallet), listed)

  claim listed.filter(pallet => pallet.stop > after_stop).sum(f)
    == load.sum(placed => if placed.pallet.stop > after_stop { f(placed.pallet) } else { 0 })

  filter_sum(listed, pallet => pallet.stop > after_stop, f)
  permutation_sum(load.map(placed => placed.pallet), listed, pallet => if pallet.stop > after_stop {
    f(pallet)
  } else {
    0
  })
}

proof fn load_is_within_reach(floor: Floor, listed: [Pallet], load: [Placed], after_stop: Int) {
  require plan.is_stowage_of(floor, listed, load)

  spec aboard = listed.filter(pallet => pallet.stop > after_stop)
  spec moment = plan.moment_aboard(load, after_stop)
  claim plan.kg_aboard(load, after_stop) == aboard.sum(pallet => Int(pallet.weight_kg))
  claim aboard.sum(pallet => least_moment(pallet)) <= moment
  claim moment <= aboard.sum(pallet => most_moment(floor, pallet))
  claim 0 <= moment <= 2 * longest_mm * plan.kg_aboard(load, after_stop)

  sum_over_load(listed, load, after_stop, pallet => Int(pallet.weight_kg))
  sum_over_load(listed, load, after_stop, pallet => least_moment(pallet))
  sum_over_load(listed, load, after_stop, pallet => most_moment(floor, pallet))
  prove every placed in load {
    0 <= least_moment(placed.pallet) <= plan.moment_of(placed) <= most_moment(floor, placed.pallet)
      and plan.moment_of(placed) <= 2 * longest_mm * placed.pallet.weight_kg
  }
}

proof fn out_of_reach(
  truck: Truck,
  listed: [Pallet],
  hole_mm: Int,
  after_stop: Int,
  legal: Window,
) {
  spec aboard = listed.filter(pallet => pallet.stop > after_stop)
  spec kg = aboard.sum(pallet => Int(pallet.weight_kg))

  require plan.starts_leg(listed, after_stop)
  require every moment in 0..=2 * longest_mm * kg {
    if axles.can_carry(truck, hole_mm, kg, moment) { legal.least <= moment <= legal.most }
  }

  require max(legal.least, aboard.sum(pallet => least_moment(pallet)))
    > min(legal.most, aboard.sum(pallet => most_moment(truck.floor, pallet)))

  claim is_unbalanced(truck, listed, hole_mm, after_stop)

  prove every load: List<Placed> {
    if plan.is_stowage_of(truck.floor, listed, load) {
      not plan.suits_axles(truck, hole_mm, load, after_stop)
    }
  } by {
    load_is_within_reach(truck.floor, listed, load, after_stop)
  }
}

proof fn reason_rules_out(
  reason: Impossible,
  truck: Truck,
  listed: [Pallet],
  hole_mm: Int,
  load: [Placed],
) {
  require is_true_of(reason, truck, listed), plan.is_stowage_of(truck.floor, listed, load)

  claim not plan.keeps_every_rule(truck, listed, hole_mm, load)

  stowed = load.map(placed => placed.pallet)
  match reason {
    :too_big(_) => permutation_has_same_items(stowed, listed)
    :too_much_floor => {
      stowage.floor_is_not_overfull(truck.floor, load)
      permutation_sum(stowed, listed, pallet => pallet.length_mm * pallet.width_mm)
    }
    :too_heavy(_, _) => permutation_sum(stowed, listed, pallet => Int(pallet.weight_kg))
    :unbalanced(_) | :no_common_hole => {}
  }
}

pub proof fn true_reason_leaves_no_plan(reason: Impossible, truck: Truck, listed: [Pallet]) {
  require is_true_of(reason, truck, listed)

  about is_true_of

  claim plan.has_no_plan(truck, listed)

  prove every hole_mm: Int {
    every load: List<Placed> {
      if plan.is_stowage_of(truck.floor, listed, load) {
        not plan.keeps_every_rule(truck, listed, hole_mm, load)
      }
    }
  } by {
    reason_rules_out(reason, truck, listed, hole_mm, load)
  }
}
