// The rules in NOTES.md that are about dividing a delivery, in terms of the lists that households
// read. `packing.plan` is proved to keep them. None of this is compiled.
//
// A list doesn't say which round gave a unit, so rule 20 is claimed in division.stet instead.
import ./division { count_of, Goods }
import ./packing { Allotment, Customer, Lists, PackingList }
import ./share { Need }
import ./turns { Turn }
import ./words { Item, Week }

// ## What's in a box

// Counts an item's use as a substitute too.
pub spec fn units_in(list: PackingList, item: Item) -> Int {
  list.allotments.values().sum(line => line.share.units_of(item))
}

pub spec fn units_packed(lists: Lists, item: Item) -> Int {
  lists.values().sum(list => units_in(list, item))
}

// Each customer has a list, with one line for each item that it wanted, and no others. A Share's
// own claims then keep to that line's quantity and substitutes, which is rule 4.
pub spec fn follow_orders(lists: Lists, customers: [Customer]) -> Bool {
  (every name, _ in lists {
    any customer in customers { customer.name == name }
  })
    and every customer in customers {
      lists.get(customer.name) is some(list) and follows_order(list, customer)
    }
}

pub spec fn follows_order(list: PackingList, customer: Customer) -> Bool {
  every item: Item {
    if list.allotments.get(item) is some(line) {
      line.share.need.item == item
        and customer.asks_for(line.share.need)
        and line.favour == turns.favour(customer.history, item)
    } else {
      customer.order.line(item).wanted() == 0
    }
  }
}

// Rule 1.
pub spec fn fit_the_truck(lists: Lists, arrived: Goods) -> Bool {
  every item: Item { units_packed(lists, item) <= count_of(arrived, item) }
}

// Nobody goes short while the item, or one of their substitutes for it, is left on the truck.
pub spec fn waste_nothing(lists: Lists, arrived: Goods) -> Bool {
  every _, list in lists {
    every item, line in list.allotments {
      (line.share.own == line.share.need.wanted
          or units_packed(lists, item) == count_of(arrived, item))
        and every other in line.share.need.substitutes {
          line.share.total == line.share.need.wanted
            or units_packed(lists, other) == count_of(arrived, other)
        }
    }
  }
}

// Rule 2, whether or not the item is marked essential.
pub spec fn hold_back_seconds(lists: Lists) -> Bool {
  every _, mine in lists {
    every item, line in mine.allotments { line.share.own > 0 or no_box_has_two(lists, item) }
  }
}

// Rule 3.
pub spec fn hold_back_second_substitutes(lists: Lists) -> Bool {
  every _, mine in lists {
    every _, line in mine.allotments {
      if line.share.need.is_essential and line.share.total == 0 {
        every item in line.share.need.substitutes {
          units_in(mine, item) > 0 or no_box_has_two(lists, item)
        }
      }
    }
  }
}

pub spec fn no_box_has_two(lists: Lists, item: Item) -> Bool {
  every _, list in lists { units_in(list, item) <= 1 }
}

// ## Turns

// A line's misses are the earlier lines of the same list, with the same mark, that got none of
// their item.
pub spec fn count_real_misses(lists: Lists) -> Bool {
  every _, list in lists {
    every _, line in list.allotments { line.misses == misses_in(list, line.share.need) }
  }
}

pub spec fn misses_in(list: PackingList, need: Need) -> Int {
  list.allotments.values()
    .count(line => line.share.own == 0 and turns.counts_for(line.share.need, need))
}

// Whether `rule` holds for every two households' lines for the same item.
pub spec fn for_rivals(lists: Lists, rule: fn(Allotment, Allotment) -> Bool) -> Bool {
  every me, my_list in lists {
    every them, their_list in lists {
      every item, mine in my_list.allotments {
        if me != them and their_list.allotments.get(item) is some(theirs) { rule(mine, theirs) }
      }
    }
  }
}

// No two lines have the same turn, and the turns that the lists give are the ones that the item was
// shared by. A tie in the first four steps is left to `heeds_the_draw`.
pub spec fn takes_its_turn(mine: Allotment, theirs: Allotment) -> Bool {
  mine.turn != theirs.turn
    and (mine.turn < theirs.turn or not turns.is_owed_more(grounds_of(mine), grounds_of(theirs)))
    and (mine.share.own == mine.share.need.wanted
      or theirs.share.own <= mine.share.own + if theirs.turn < mine.turn { 1 } else { 0 })
}

pub spec fn grounds_of(line: Allotment) -> Turn {
  Turn { need: line.share.need, favour: line.favour, misses: line.misses, seat: 0 }
}

// Rule 6.
pub spec fn heeds_misses(mine: Allotment, theirs: Allotment) -> Bool {
  if mine.misses > theirs.misses
      and needs_it_as_much(mine, theirs)
      and not turns.was_shorter(theirs.favour, mine.favour) {
    goes_ahead(mine, theirs)
  }
}

// Rule 7.
pub spec fn heeds_last_time(mine: Allotment, theirs: Allotment) -> Bool {
  if mine.favour is not :not_short
      and theirs.favour is :not_short
      and needs_it_as_much(mine, theirs) {
    goes_ahead(mine, theirs) or (mine.favour is :short_of_another and theirs.misses > mine.misses)
  }
}

// Rule 10.
pub spec fn heeds_the_draw(mine: Allotment, theirs: Allotment, week: Week) -> Bool {
  if turns.lot(mine.share.need.household, week) < turns.lot(theirs.share.need.household, week)
      and not turns.is_owed_more(grounds_of(theirs), grounds_of(mine)) {
    goes_ahead(mine, theirs)
  }
}

spec fn needs_it_as_much(mine: Allotment, theirs: Allotment) -> Bool {
  mine.share.need.is_essential or not theirs.share.need.is_essential
}

// It has the earlier turn, and gets all that it asked for or at least as many.
spec fn goes_ahead(mine: Allotment, theirs: Allotment) -> Bool {
  mine.turn < theirs.turn and mine.share.own >= min(mine.share.need.wanted, theirs.share.own)
}
