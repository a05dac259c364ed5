// Why the travels that are found among blocks are how far the pallets can go.
part of braces

spec fn nearness(way: Way, one: Block) -> Int {
  if way.is_onward { -one.span.start } else { one.span.end }
}

// Whether the next block's travel is that of some line: its own gap, and then an earlier travel.
spec fn is_reached(
  floor: Floor,
  way: Way,
  blocks: [Block],
  earlier: [Travel],
  braced: [Gap],
  travel: Travel,
) -> Bool {
  earlier.size < blocks.size
    and if travel.pushed is some(at) {
      at < earlier.size
        and is_held(way, blocks, blocks[earlier.size], blocks[at])
        and travel.gap == gap_to(way, blocks[earlier.size], blocks[at])
        and travel.mm == play(travel.gap, braced) + earlier[at].mm
    } else {
      travel.gap == gap_to_wall(floor, way, blocks[earlier.size])
        and travel.mm == play(travel.gap, braced)
    }
}

spec fn is_least(
  floor: Floor,
  way: Way,
  blocks: [Block],
  one: Block,
  earlier: [Travel],
  braced: [Gap],
  mm: Int,
) -> Bool {
  earlier.size <= blocks.size
    and mm <= play(gap_to_wall(floor, way, one), braced)
    and every at, travel in earlier {
      if is_held(way, blocks, one, blocks[at]) {
        mm <= play(gap_to(way, one, blocks[at]), braced) + travel.mm
      }
    }
}

spec fn is_travel(
  floor: Floor,
  way: Way,
  blocks: [Block],
  earlier: [Travel],
  braced: [Gap],
  travel: Travel,
) -> Bool {
  opaque
  is_reached(floor, way, blocks, earlier, braced, travel)
    and is_least(floor, way, blocks, blocks[earlier.size], earlier, braced, travel.mm)
}

spec fn are_travels(
  floor: Floor,
  way: Way,
  blocks: [Block],
  travels: [Travel],
  braced: [Gap],
) -> Bool {
  travels.size <= blocks.size
    and every at, travel in travels { is_travel(floor, way, blocks, travels[..at], braced, travel) }
}

// Whether the blocks are the pallets aboard, each once, and each after those that it could push.
spec fn are_in_order(throw: Throw, blocks: [Block]) -> Bool {
  way = throw.way
  are_blocks_of(throw.load, throw.after_stop, way.direction, blocks) and every j in 0..blocks.size {
    is_gap(throw, gap_to_wall(throw.floor, way, blocks[j])) and every i in 0..j {
      blocks[i].at != blocks[j].at
        and nearness(way, blocks[i]) <= nearness(way, blocks[j])
        and if is_held(way, blocks, blocks[j], blocks[i]) {
          is_gap(throw, gap_to(way, blocks[j], blocks[i]))
        }
    }
  }
}

proof fn blocks_are_in_order(throw: Throw, blocks: [Block]) {
  require stowage.is_well_stowed(throw.floor, throw.load)
  require are_blocks_of(throw.load, throw.after_stop, throw.way.direction, blocks)
  require blocks.all_distinct(one => one.at)
  require every j in 0..blocks.size {
    every i in 0..j {
      nearness(throw.way, blocks[i]) <= nearness(throw.way, blocks[j])
    }
  }

  claim are_in_order(throw, blocks)
}

// A brace on one block's gap changes no travel before it.
proof fn earlier_travels_stand(
  throw: Throw,
  blocks: [Block],
  travels: [Travel],
  braced: [Gap],
  at: Int,
) {
  require are_in_order(throw, blocks), are_travels(throw.floor, throw.way, blocks, travels, braced)
  require 0 <= at < travels.size
  claim are_travels(throw.floor, throw.way, blocks, travels[..at], braced + [travels[at].gap])
}

proof fn travel_bounds_move(
  throw: Throw,
  blocks: [Block],
  travels: [Travel],
  braced: [Gap],
  moves: [Int],
  at: Int,
) {
  require are_in_order(throw, blocks), are_travels(throw.floor, throw.way, blocks, travels, braced)
  require can_move(throw, braced, moves), 0 <= at < travels.size
  decreases at
  claim moved(moves, blocks[at].at) <= travels[at].mm

  if travels[at].pushed is some(next) {
    travel_bounds_move(throw, blocks, travels, braced, moves, next)
  }
}

proof fn travels_secure(
  truck: Truck,
  load: [Placed],
  after_stop: Int,
  way: Way,
  blocks: [Block],
  travels: [Travel],
  braced: [Gap],
) {
  spec throw = Throw { floor: truck.floor, load, after_stop, way }

  require are_in_order(throw, blocks), are_travels(truck.floor, way, blocks, travels, braced)
  require travels.size == blocks.size, every travel in travels { travel.mm <= truck.max_gap_mm }

  claim is_secure(truck, load, after_stop, way, braced)

  prove every moves: List<Int> {
    every at in 0..blocks.size {
      if can_move(throw, braced, moves) { moved(moves, blocks[at].at) <= truck.max_gap_mm }
    }
  } by {
    travel_bounds_move(throw, blocks, travels, braced, moves, at)
  }
}

proof fn stays_secure(truck: Truck, load: [Placed], after_stop: Int, braced: [Gap], more: [Gap]) {
  require more.starts_with(braced)
  claim every way: Way {
    if is_secure(truck, load, after_stop, way, braced) {
      is_secure(truck, load, after_stop, way, more)
    }
  }
}

spec fn lead_to_the_wall(travels: [Travel]) -> Bool {
  every at, travel in travels {
    if travel.pushed is some(next) { next < at }
  }
}

spec fn line_of(travels: [Travel], at: Int) -> [Gap] {
  decreases at

  travel = travels.get(at) else return []
  [travel.gap] + if travel.pushed is some(next) and next < at { line_of(travels, next) } else { [] }
}

proof fn travel_is_a_line(
  throw: Throw,
  blocks: [Block],
  travels: [Travel],
  braced: [Gap],
  at: Int,
) {
  require are_in_order(throw, blocks), are_travels(throw.floor, throw.way, blocks, travels, braced)
  require 0 <= at < travels.size
  decreases at
  claim is_line(throw, blocks[at].at, line_of(travels, at))
  claim slack(line_of(travels, at), braced) == travels[at].mm

  prove is_reached(throw.floor, throw.way, blocks, travels[..at], braced, travels[at])

  if travels[at].pushed is some(next) { travel_is_a_line(throw, blocks, travels, braced, next) }
}

// Returns where the block that's beyond a gap is. It comes before the one that pushes it.
spec fn position_of(blocks: [Block], end: Size?) -> Int {
  blocks.find_where(one => end == one.at) else 0
}

proof fn gap_is_tried(throw: Throw, blocks: [Block], at: Int, gap: Gap) {
  require are_in_order(throw, blocks), 0 <= at < blocks.size
  require is_gap(throw, gap), throw.way.pusher(gap) == blocks[at].at

  spec next = position_of(blocks, throw.way.pushed(gap))
  claim if throw.way.pushed(gap) is some(pushed) {
    0 <= next < at
      and blocks[next].at == pushed
      and is_held(throw.way, blocks, blocks[at], blocks[next])
      and gap == gap_to(throw.way, blocks[at], blocks[next])
  } else {
    gap == gap_to_wall(throw.floor, throw.way, blocks[at])
  }

  holds_agree(throw.load, throw.after_stop, throw.way, blocks, blocks[at], blocks[next])
}

proof fn no_line_is_tighter(
  throw: Throw,
  blocks: [Block],
  travels: [Travel],
  braced: [Gap],
  at: Int,
  line: [Gap],
) {
  require are_in_order(throw, blocks), are_travels(throw.floor, throw.way, blocks, travels, braced)
  require 0 <= at < travels.size, is_line(throw, blocks[at].at, line)
  decreases at
  claim slack(line, braced) >= travels[at].mm

  prove is_least(throw.floor, throw.way, blocks, blocks[at], travels[..at], braced, travels[at].mm)

  gap_is_tried(throw, blocks, at, line[0])
  if throw.way.pushed(line[0]) is not none {
    no_line_is_tighter(
      throw,
      blocks,
      travels,
      braced,
      position_of(blocks, throw.way.pushed(line[0])),
      line[1..],
    )
  }
}

proof fn widest_is_called_for(
  truck: Truck,
  load: [Placed],
  after_stop: Int,
  way: Way,
  blocks: [Block],
  travels: [Travel],
  braced: [Gap],
  gap: Gap,
) {
  spec throw = Throw { floor: truck.floor, load, after_stop, way }
  spec last = travels.size - 1
  spec line = line_of(travels, last)

  require are_in_order(throw, blocks), are_travels(truck.floor, way, blocks, travels, braced)
  require last >= 0, travels[last].mm > truck.max_gap_mm
  require line.has(gap), every other in line { outranks(gap, other, braced) }

  claim is_called_for(truck, load, after_stop, braced, gap)

  travel_is_a_line(throw, blocks, travels, braced, last)
  prove every other: [Gap] {
    if is_line(throw, blocks[last].at, other) { slack(other, braced) >= travels[last].mm }
  } by {
    no_line_is_tighter(throw, blocks, travels, braced, last, other)
  }

  line_calls_for(truck, load, after_stop, braced, gap, Line { way, gaps: line })
}

proof fn line_calls_for(
  truck: Truck,
  load: [Placed],
  after_stop: Int,
  braced: [Gap],
  gap: Gap,
  line: Line,
) {
  spec throw = Throw { floor: truck.floor, load, after_stop, way: line.way }

  require is_too_slack(throw, truck.max_gap_mm, braced, line.gaps)
  require line.gaps.has(gap), every other in line.gaps { outranks(gap, other, braced) }

  claim is_called_for(truck, load, after_stop, braced, gap)
}
