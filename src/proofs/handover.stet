// Why the handovers that are due can be made, and why they run out.
part of handover

// ## What holds while the boxes are counted

// What was ordered is counted first, and then the substitutes in turn.
spec fn is_counted(share: Share, item: Item, is_reached: Bool) -> Bool {
  (share.own > 0 and share.need.item == item) or (is_reached and share.units_instead(item) > 0)
}

spec fn has_second(held: Map<Item, List<Call>>, item: Item) -> Bool {
  held.get(item) is some(calls) and calls.any(call => call.is_second)
}

spec fn no_second_is_counted(shares: [Share], item: Item, turn: Int) -> Bool {
  every i, one in shares {
    every j, other in shares {
      if i < turn and i != j and one.need.household == other.need.household {
        one.units_instead(item) == 0 or not is_counted(other, item, j < turn)
      }
    }
  }
}

spec fn is_a_second(shares: [Share], turn: Int, item: Item) -> Bool {
  require 0 <= turn < shares.size

  any i, one in shares {
    one.need.household == shares[turn].need.household and is_counted(one, item, i < turn)
  }
}

// Each call is that of a different line before `end`, which has the item as a substitute.
spec fn are_calls_on(calls: [Call], item: Item, shares: [Share], queue: Queue, end: Int) -> Bool {
  calls.all_distinct(call => call.place) and every call in calls {
    queue.turns.get(call.place) is some(turn)
      and turn < min(end, shares.size)
      and queue.places.get(turn) == call.place
      and shares[turn].units_instead(item) > 0
      and call.is_second == is_a_second(shares, turn, item)
  }
}

// ## One unit's move

pub proof fn unit_is_held(share: Share) {
  require share.total <= 1
  claim (unit_of(share) is none) == (share.total == 0)
  claim every item: Item {
    (unit_of(share) == (share.need.household, item)) == (share.units_of(item) > 0)
  }
}

proof fn filling_a_line(units: [Unit?], at: Int, unit: Unit) {
  require 0 <= at < units.size, units[at] is none
  claim seconds(units.with_item_at(at, some(unit))) == seconds(units) + Int(units.has(some(unit)))
  decreases units.size

  end = units.size - 1
  if at < end { filling_a_line(units[..end], at, unit) }
}

proof fn moving_a_unit(units: [Unit?], from: Int, to: Int, lost: Unit, gained: Unit, queue: Queue) {
  require 0 <= from < units.size, 0 <= to < units.size, units[from] == lost, units[to] is none

  spec emptied = units.with_item_at(from, none)
  spec now = emptied.with_item_at(to, some(gained))
  claim seconds(now)
    == seconds(units) - Int(emptied.has(some(lost))) + Int(emptied.has(some(gained)))
  claim places_held(now, queue)
    == places_held(units, queue) - queue.place_of(from) + queue.place_of(to)

  // Before and after the move are each `emptied` with one line filled.
  filling_a_line(emptied, from, lost)
  filling_a_line(emptied, to, gained)
  holding_a_place(emptied, from, lost, queue)
  holding_a_place(emptied, to, gained, queue)
}

proof fn holding_a_place(units: [Unit?], at: Int, unit: Unit, queue: Queue) {
  require 0 <= at < units.size, units[at] is none

  spec filled = units.with_item_at(at, some(unit))
  claim places_held(filled, queue) == places_held(units, queue) + queue.place_of(at)

  sum_differs_at(
    range_list(0, units.size),
    at,
    turn => if filled.get(turn) is some(some(_)) { queue.place_of(turn) } else { 0 },
    turn => if units.get(turn) is some(some(_)) { queue.place_of(turn) } else { 0 },
  )
}

// ## What holds while a batch is gathered

// The line has what was ordered, or its box's first unit of a substitute.
spec fn has_a_first(shares: [Share], turn: Int, item: Item) -> Bool {
  require 0 <= turn < shares.size

  shares[turn].units_of(item) > 0 and (shares[turn].own > 0 or not is_a_second(shares, turn, item))
}

proof fn box_has_a_first(shares: [Share], turn: Int, item: Item) {
  require 0 <= turn < shares.size, is_a_second(shares, turn, item)
  claim any i, one in shares {
    one.need.household == shares[turn].need.household and has_a_first(shares, i, item)
  }

  decreases turn

  household = shares[turn].need.household
  earlier = shares[..turn].find_where(
    one => one.need.household == household and one.units_instead(item) > 0
  )
  if earlier is some(at) and is_a_second(shares, at, item) { box_has_a_first(shares, at, item) }
}

// The handovers are to lines before `turn`, and `boxes` describes what they would leave.
spec fn is_batch(
  handovers: [Handover],
  boxes: Boxes,
  shares: [Share],
  queue: Queue,
  turn: Int,
) -> Bool {
  opaque
  units = after(unit_of_each(shares), handovers, shares)
  can_be_made(handovers, shares)
    and (every one in handovers { one.to.turn < turn })
    and (handovers.is_empty() or is_progress(units, unit_of_each(shares), queue))
    and (every i, share in shares { is_in(handovers, i) or units[i] == unit_of(share) })
    and (every held in units {
      if held is some(unit) { boxes.contents.has(unit) }
    })
    and every item, calls in boxes.held { are_left(calls, item, handovers, shares, queue) }
}

spec fn is_in(handovers: [Handover], turn: Int) -> Bool {
  any one in handovers { one.from == turn or one.to.turn == turn }
}

// The calls' lines have given nothing up. While one is a second, nor has any line with a first.
spec fn are_left(
  calls: [Call],
  item: Item,
  handovers: [Handover],
  shares: [Share],
  queue: Queue,
) -> Bool {
  calls.is_sorted()
    and are_calls_on(calls, item, shares, queue, shares.size)
    and (every call in calls {
      every one in handovers { queue.turns.get(call.place) != one.from }
    })
    and if calls.last()?.is_second == true {
      every one in handovers {
        one.from >= shares.size or not has_a_first(shares, one.from, item)
      }
    }
}

proof fn batch_begins(boxes: Boxes, shares: [Share], queue: Queue) {
  require every share in shares {
    if unit_of(share) is some(unit) { boxes.contents.has(unit) }
  }

  require every item, calls in boxes.held {
    calls.is_sorted() and are_calls_on(calls, item, shares, queue, shares.size)
  }

  claim is_batch([], boxes, shares, queue, 0)
}

proof fn batch_moves_on(
  handovers: [Handover],
  boxes: Boxes,
  shares: [Share],
  queue: Queue,
  turn: Int,
) {
  require is_batch(handovers, boxes, shares, queue, turn)
  claim is_batch(handovers, boxes, shares, queue, turn + 1)
}

proof fn weakest_is_held(
  handovers: [Handover],
  boxes: Boxes,
  shares: [Share],
  queue: Queue,
  turn: Int,
  item: Item,
) {
  require is_batch(handovers, boxes, shares, queue, turn)
  claim if boxes.held.get(item)?.last() is some(call) {
    queue.turns.get(call.place) is some(from)
      and from < shares.size
      and shares[from].units_instead(item) > 0
  }
}

// The line at `turn` has just outranked the weakest call on its substitute.
proof fn batch_goes_on(
  handovers: [Handover],
  boxes: Boxes,
  earlier: [Handover],
  before: Boxes,
  shares: [Share],
  queue: Queue,
  turn: Size,
  choice: Size,
) {
  require every share in shares { share.total <= 1 }
  require is_batch(earlier, before, shares, queue, turn)
  require turn < shares.size, is_waiting(shares[turn]), choice < shares[turn].need.substitutes.size

  spec item = shares[turn].need.substitutes[choice]
  spec gained = (shares[turn].need.household, item)

  require before.held.has(item), before.held[item].size > 0, queue.places.has(turn)

  spec calls = before.held[item]
  spec weakest = calls[calls.size - 1]

  require Call { is_second: before.contents.has(gained), place: queue.places[turn] } < weakest
  require weakest.place < queue.turns.size

  spec from = queue.turns[weakest.place]
  spec latest = Handover { from, to: Pick { turn, choice } }

  require handovers == earlier + [latest]
  require every unit: Unit {
    boxes.contents.has(unit) == (before.contents.has(unit) or unit == gained)
  }

  require boxes.held.has(item), boxes.held[item] == calls[..calls.size - 1]
  require every other: Item {
    other == item or boxes.held.get(other) == before.held.get(other)
  }

  claim is_batch(handovers, boxes, shares, queue, turn + 1)

  units = after(unit_of_each(shares), earlier, shares)
  prove are_left(calls, item, earlier, shares, queue) and can_be_made(earlier, shares)
  prove from < shares.size and shares[from].units_instead(item) > 0
  lost = (shares[from].need.household, item)
  unit_is_held(shares[from])
  unit_is_held(shares[turn])
  prove not is_in(earlier, from) and not is_in(earlier, turn)
  prove units[from] == lost and units[turn] is none
  emptied = units.with_item_at(from, none)
  now = emptied.with_item_at(turn, some(gained))
  prove handovers[..handovers.size - 1] == earlier
  prove after(unit_of_each(shares), handovers, shares) == now
  moving_a_unit(units, from, turn, lost, gained, queue)

  // A box that gives up a second keeps its first.
  if weakest.is_second {
    box_has_a_first(shares, from, item)
    prove every i, one in shares {
      if one.need.household == lost.0 and has_a_first(shares, i, item) { emptied[i] == lost }
    } by {
      unit_is_held(one)
      prove i != from and not is_in(earlier, i)
    }

    prove emptied.has(some(lost))
  }

  prove before.contents.has(gained) or not emptied.has(some(gained))
  prove is_progress(now, units, queue)
  prove can_be_made(handovers, shares)
  prove every i, share in shares { is_in(handovers, i) or now[i] == unit_of(share) }
  prove every held in now {
    if held is some(unit) { boxes.contents.has(unit) }
  }

  prove are_left(calls[..calls.size - 1], item, handovers, shares, queue)
  prove every other, others in before.held {
    if other != item { are_left(others, other, handovers, shares, queue) }
  } by {
    prove are_left(others, other, earlier, shares, queue)
    prove shares[from].units_of(other) == 0
  }
}
