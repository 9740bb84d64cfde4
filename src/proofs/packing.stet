// Why what's proved of the division's shares is also true of the lists.
part of packing

spec fn key_of(need: Need) -> (Name, Item) { (need.household, need.item) }

spec fn line_in(lists: Lists, key: (Name, Item)) -> Allotment? {
  lists.get(key.0)?.allotments.get(key.1)
}

// The lists hold just these lines, each under its own household and item.
spec fn has_just(lists: Lists, lines: [Allotment]) -> Bool {
  (every line in lines { identical(line_in(lists, key_of(line.share.need)), line) })
    and every name, list in lists {
      every item, filed in list.allotments {
        any line in lines {
          identical(line, filed)
            and line.share.need.household == name
            and line.share.need.item == item
        }
      }
    }
}

spec fn units_for(shares: [Share], name: Name, item: Item) -> Int {
  shares.sum(share => if share.need.household == name { share.units_of(item) } else { 0 })
}

// The lists add up as the shares do.
spec fn adds_up(lists: Lists, shares: [Share]) -> Bool {
  (every item: Item { promises.units_packed(lists, item) == packed(shares, item) })
    and every name, list in lists {
      every item: Item {
        promises.units_in(list, item) == units_for(shares, name, item)
      }
    }
}

spec fn has_misses_of(lists: Lists, shares: [Share]) -> Bool {
  every need: Need {
    if lists.get(need.household) is some(list) {
      promises.misses_in(list, need)
        == shares.count(share => share.own == 0 and turns.counts_for(share.need, need))
    }
  }
}

// How many lines for the same item come before this one.
spec fn place_at(shares: [Share], at: Int) -> Int {
  require 0 <= at < shares.size

  shares[..at].count(share => share.need.item == shares[at].need.item)
}

spec fn are_numbered(lines: [Allotment], shares: [Share]) -> Bool {
  lines.size <= shares.size and every at, line in lines { line.turn == place_at(shares, at) + 1 }
}

spec fn are_lines_of(lines: [Allotment], shares: [Share], queue: [Turn]) -> Bool {
  lines.size == shares.size and lines.size == queue.size and every at, line in lines {
    identical(line.share, shares[at])
      and line.favour == queue[at].favour
      and line.misses == queue[at].misses
  }
}

// A box has at most one of an item if each line does, and no two lines both have it.
proof fn box_has_one(shares: [Share], name: Name, item: Item) {
  require shares.all_distinct(share => key_of(share.need))
  require nobody_has_two(shares, item), no_box_adds_to(shares, item)
  claim units_for(shares, name, item) <= 1
}

proof fn no_box_has_two(lists: Lists, shares: [Share], item: Item) {
  require shares.all_distinct(share => key_of(share.need)), adds_up(lists, shares)
  claim if nobody_has_two(shares, item) and no_box_adds_to(shares, item) {
    promises.no_box_has_two(lists, item)
  }

  if nobody_has_two(shares, item) and no_box_adds_to(shares, item) {
    prove every name, _ in lists { units_for(shares, name, item) <= 1 } by {
      box_has_one(shares, name, item)
    }
  }
}

proof fn empty_box_has_none(shares: [Share], name: Name, item: Item) {
  claim units_for(shares, name, item) > 0 or box_has_none(shares, name, item)
}

proof fn orders_are_followed(
  lists: Lists,
  lines: [Allotment],
  shares: [Share],
  queue: [Turn],
  customers: [Customer],
) {
  require has_just(lists, lines), are_lines_of(lines, shares, queue)
  require every at, turn in queue { shares[at].need == turn.need }
  require customers.all_distinct(customer => customer.name)
  require every name: Name {
    lists.has(name) == any customer in customers { customer.name == name }
  }

  require every turn in queue {
    any customer in customers { customer.has_turn(turn) }
  }

  require every customer in customers { customer.is_served_by(queue) }
  claim promises.follow_orders(lists, customers)

  prove every customer in customers {
    every line in lines {
      line.share.need.household != customer.name
        or (customer.asks_for(line.share.need)
          and line.favour == turns.favour(customer.history, line.share.need.item))
    }
  }
}

proof fn seconds_are_held_back(lists: Lists, lines: [Allotment], shares: [Share], queue: [Turn]) {
  require has_just(lists, lines), are_lines_of(lines, shares, queue), adds_up(lists, shares)
  require shares.all_distinct(share => key_of(share.need))
  require every waiting in shares {
    if waiting.own == 0 {
      nobody_has_two(shares, waiting.need.item) and no_box_adds_to(shares, waiting.need.item)
    }
  }

  claim promises.hold_back_seconds(lists)

  prove every waiting in shares {
    waiting.own > 0 or promises.no_box_has_two(lists, waiting.need.item)
  } by {
    no_box_has_two(lists, shares, waiting.need.item)
  }
}

proof fn second_substitutes_are_held_back(
  lists: Lists,
  lines: [Allotment],
  shares: [Share],
  queue: [Turn],
) {
  require has_just(lists, lines), are_lines_of(lines, shares, queue), adds_up(lists, shares)
  require shares.all_distinct(share => key_of(share.need))
  require every share in shares { share.need.wanted > 0 }
  require division.boxes_wait_for_firsts(shares)
  require every waiting in shares {
    if waiting.need.is_essential and waiting.total == 0 {
      every item in waiting.need.substitutes { nobody_has_two(shares, item) }
    }
  }

  claim promises.hold_back_second_substitutes(lists)

  prove every item: Item {
    if nobody_has_two(shares, item) and no_box_adds_to(shares, item) {
      promises.no_box_has_two(lists, item)
    }
  } by {
    no_box_has_two(lists, shares, item)
  }

  prove every name: Name {
    every item: Item {
      units_for(shares, name, item) > 0 or box_has_none(shares, name, item)
    }
  } by {
    empty_box_has_none(shares, name, item)
  }
}

// What `divide` claims about an item's first units.
spec fn gives_firsts_in_turn(shares: [Share], arrived: Goods) -> Bool {
  division.follows_turns(shares)
    and (every item: Item { packed(shares, item) <= count_of(arrived, item) })
    and every share in shares {
      share.need.wanted > 0
        and if share.own == 0 {
          packed(shares, share.need.item) == count_of(arrived, share.need.item)
            and nobody_has_two(shares, share.need.item)
            and every other in shares { other.units_instead(share.need.item) == 0 }
        }
    }
}

// The lines that `divide` leaves with none are just those past the item's count.
proof fn has_none_past_the_count(shares: [Share], arrived: Goods, at: Int) {
  require gives_firsts_in_turn(shares, arrived), 0 <= at < shares.size
  claim (shares[at].own == 0) == (place_at(shares, at) >= count_of(arrived, shares[at].need.item))

  item = shares[at].need.item
  prove packed(shares, item) == packed(shares[..at], item) + packed(shares[at..], item)

  // If this line has none, nor has any later one, and no earlier one has two. If it has some, so
  // has each earlier one.
  if shares[at].own == 0 {
    prove packed(shares, item) <= place_at(shares, at)
  } else {
    prove packed(shares[..at], item) >= place_at(shares, at)
  }
}

proof fn misses_are_real(
  lists: Lists,
  lines: [Allotment],
  shares: [Share],
  queue: [Turn],
  arrived: Goods,
) {
  require has_just(lists, lines), are_lines_of(lines, shares, queue), has_misses_of(lists, shares)
  require every at, turn in queue { shares[at].need == turn.need }
  require gives_firsts_in_turn(shares, arrived), turns.has_no_ties(queue), turns.is_in_order(queue)
  require every turn in queue {
    turn.misses == turns.misses_before(queue, turn.need, arrived)
  }

  claim promises.count_real_misses(lists)

  prove every at, turn in queue {
    (shares[at].own == 0) == turns.is_miss(queue, turn, arrived)
  } by {
    has_none_past_the_count(shares, arrived, at)
    turns.place_in_order(queue, at)
    turns.counts_agree(
      queue[..at],
      shares[..at],
      other => other.need.item == turn.need.item,
      share => share.need.item == turn.need.item,
    )
  }

  prove every line in lines {
    turns.misses_before(queue, line.share.need, arrived)
      == shares.count(share => share.own == 0 and turns.counts_for(share.need, line.share.need))
  }
}

proof fn places_rise(shares: [Share], i: Int, j: Int) {
  require 0 <= i < j < shares.size
  claim shares[i].need.item != shares[j].need.item or place_at(shares, i) < place_at(shares, j)
}

proof fn turns_are_taken(
  lists: Lists,
  lines: [Allotment],
  shares: [Share],
  queue: [Turn],
  week: Week,
) {
  require has_just(lists, lines), are_lines_of(lines, shares, queue), are_numbered(lines, shares)
  require every at, turn in queue { shares[at].need == turn.need }
  require turns.is_in_order(queue),
    turns.are_seated_by_lot(queue, week),
    division.follows_turns(shares)
  claim promises.for_rivals(lists, promises.takes_its_turn)
  claim promises.for_rivals(lists, promises.heeds_misses)
  claim promises.for_rivals(lists, promises.heeds_last_time)
  claim promises.for_rivals(lists, (mine, theirs) => promises.heeds_the_draw(mine, theirs, week))

  prove every j in 0..shares.size {
    every i in 0..j {
      shares[i].need.item != shares[j].need.item or place_at(shares, i) < place_at(shares, j)
    }
  } by {
    places_rise(shares, i, j)
  }
}
