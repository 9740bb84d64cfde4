// Turns a week's orders and arrivals into packing lists, which keep the reasons for each share.
part proofs/packing

import ./division { box_has_none, count_of, Goods, no_box_adds_to, nobody_has_two, packed }
import ./order { Order }
import ./promises
import ./share { Need, Share }
import ./turns { Favour, History, Turn }
import ./words { Count, Item, Name, Quantity, Week }

pub data Customer { name: Name, order: Order, history: History }

// How one item stood across all the households.
pub data Supply {
  arrived: Count,
  ordered: Int = 0,
  households: Int = 0,
  used_as_substitute: Int = 0,
}

// `turn` counts from 1, among the households that ordered the item. `misses` is how many were
// counted for that turn.
pub data Allotment {
  share: Share,
  favour: Favour,
  turn: Int,
  supply: Supply,
  misses: Size = 0,
  damaged: Quantity = 0,  // Units of the item that the share has lost since the division.
}

pub data PackingList { allotments: Map<Item, Allotment> = Map() }

pub type Lists = Map<Name, PackingList>

pub fn PackingList.shares(self) -> List<Share> {
  @allotments.map((_, allotment) => allotment.share).sorted_by(share => share.need.item[..])
}

pub fn PackingList.next_history(self, history: History) -> History {
  claim @leaves_history(result, history)

  turns.next_history(history, @shares())
}

// `next` has each line of the list that was short of the item itself, and nothing else.
pub spec fn PackingList.leaves_history(self, next: History, history: History) -> Bool {
  opaque
  (every _, line in @allotments {
    line.share.own == line.share.need.wanted or next.has(line.share.need.item)
  })
    and every item, shortfall in next {
      any _, line in @allotments {
        line.share.need.item == item and turns.records(shortfall, line.share, history)
      }
    }
}

// Every customer gets a list, even one who skipped the week.
pub fn plan(customers: [Customer], arrived: Goods, week: Week) -> Lists {
  proved require customers.all_distinct(customer => customer.name)
  claim terminates
  claim never panics
  claim promises.follow_orders(result, customers)
  claim promises.fit_the_truck(result, arrived)
  claim promises.waste_nothing(result, arrived)
  claim promises.hold_back_seconds(result)
  claim promises.hold_back_second_substitutes(result)
  claim promises.count_real_misses(result)
  claim promises.for_rivals(result, promises.takes_its_turn)
  claim promises.for_rivals(result, promises.heeds_misses)
  claim promises.for_rivals(result, promises.heeds_last_time)
  claim promises.for_rivals(result, (mine, theirs) => promises.heeds_the_draw(mine, theirs, week))

  queue = queue_of(customers, arrived, week)
  shares = division.divide(queue.map(turn => turn.need), arrived)
  lines = allotments_of(queue, shares, arrived)
  lists = file(customers, lines, proof_only(shares))
  proof orders_are_followed(lists, lines, shares, queue, customers)
  proof seconds_are_held_back(lists, lines, shares, queue)
  proof second_substitutes_are_held_back(lists, lines, shares, queue)
  proof misses_are_real(lists, lines, shares, queue, arrived)
  proof turns_are_taken(lists, lines, shares, queue, week)
  lists
}

// Each line that's wanted, with its misses, in the order of turns.
fn queue_of(customers: [Customer], arrived: Goods, week: Week) -> List<Turn> {
  proved require customers.all_distinct(customer => customer.name)
  claim every turn in result {
    any customer in customers { customer.has_turn(turn) }
  }

  claim every customer in customers { customer.is_served_by(result) }
  claim has_one_line_each(result)
  claim turns.has_no_ties(result) and turns.is_in_order(result)
  claim turns.are_seated_by_lot(result, week)
  claim every turn in result {
    turn.misses == turns.misses_before(result, turn.need, arrived)
  }

  var all = turns_of(customers, week)
  turns.count_misses(edit all, arrived)
  queue = turns.in_order(all)
  proof turns.sorting_keeps_misses(queue, all, arrived)
  queue
}

fn allotments_of(queue: [Turn], shares: [Share], arrived: Goods) -> List<Allotment> {
  proved require queue.size == shares.size
  claim never panics
  claim are_lines_of(result, shares, queue) and are_numbered(result, shares)
  claim every line in result {
    is_supply_of(line.supply, line.share.need.item, shares, arrived)
  }

  supplies = supplies_of(shares, arrived)
  var lines = List<Allotment>(), turns_taken = Map<Item, Int>()
  for at, share in shares {
    invariant are_lines_of(lines, shares[..at], queue[..at]) and are_numbered(lines, shares)
    invariant every item: Item {
      (turns_taken.get(item) else 0) == shares[..at].count(done => done.need.item == item)
    }

    item = share.need.item
    turns_taken.increment(item)
    lines.push(Allotment {
      share,
      favour: queue[at].favour,
      turn: turns_taken[item],
      supply: supplies[item],
      misses: queue[at].misses,
    })
  }

  lines
}

fn file(customers: [Customer], lines: [Allotment], shares: ProofOnly<List<Share>>) -> Lists {
  proved require lines.size == shares.size
    and every at, line in lines { identical(line.share, shares[at]) }
  proved require shares.all_distinct(share => key_of(share.need))
  proved require every share in shares {
    any customer in customers { customer.name == share.need.household }
  }

  claim never panics
  claim every name: Name {
    result.has(name) == any customer in customers { customer.name == name }
  }

  claim has_just(result, lines) and adds_up(result, shares) and has_misses_of(result, shares)

  var lists = Map.of(customers, customer => (customer.name, PackingList {}))
  for at, line in lines {
    invariant every name: Name {
      lists.has(name) == any customer in customers { customer.name == name }
    }

    invariant has_just(lists, lines[..at])
    invariant adds_up(lists, shares[..at])
    invariant has_misses_of(lists, shares[..at])

    Need { household, item, .. } = line.share.need

    // No line is filed over another.
    prove every i in 0..at { key_of(shares[i].need) != key_of(shares[at].need) }
    prove every done in lines[..at] {
      done.share.need.household != household or done.share.need.item != item
    }

    prove line_in(lists, (household, item)) is none
    lists[household].allotments[item] = line
  }

  lists
}

// A turn for each line that's wanted.
fn turns_of(customers: [Customer], week: Week) -> List<Turn> {
  claim turns.has_no_ties(result)
  claim turns.are_seated_by_lot(result, week)
  claim every turn in result {
    any customer in customers { customer.has_turn(turn) }
  }

  claim every customer in customers { customer.is_served_by(result) }
  claim if customers.all_distinct(customer => customer.name) { has_one_line_each(result) }

  drawn = customers.sorted_by(customer => turns.lot(customer.name, week))
  var all = List<Turn>()
  for seat, customer in drawn {
    invariant every turn in all { turn.seat < seat and drawn[turn.seat].has_turn(turn) }
    invariant every done in drawn[..seat] { done.is_served_by(all) }

    all += customer.turns(seat)
  }

  all
}

fn Customer.turns(self, seat: Size) -> List<Turn> {
  claim result.all_distinct(turn => turn.need.item)
  claim every turn in result { @has_turn(turn) and turn.seat == seat }
  claim @is_served_by(result)

  items = @order.items()
  prove items.all_distinct(item => item)
  var all = List<Turn>()
  for at, item in items {
    invariant every turn in all {
      @has_turn(turn) and turn.seat == seat and items[..at].has(turn.need.item)
    }

    invariant every done in items[..at] {
      @order.line(done).wanted() == 0 or any turn in all { turn.need.item == done }
    }

    line = @order.line(item)
    if line.wanted() == 0 { continue }
    need = Need {
      household: @name,
      item,
      wanted: line.wanted(),
      is_essential: line.is_essential,
      substitutes: line.substitutes,
    }

    all.push(Turn { need, favour: turns.favour(@history, item), seat })
  }

  all
}

// The need is a line of the customer's order, with any change for this week.
pub spec fn Customer.asks_for(self, need: Need) -> Bool {
  line = @order.line(need.item)
  need.household == @name
    and need.wanted == (line.this_week else line.standing)
    and need.wanted > 0
    and need.is_essential == line.is_essential
    and need.substitutes == line.substitutes
}

spec fn Customer.has_turn(self, turn: Turn) -> Bool {
  @asks_for(turn.need) and turn.favour == turns.favour(@history, turn.need.item)
}

spec fn Customer.is_served_by(self, all: [Turn]) -> Bool {
  every item: Item {
    @order.line(item).wanted() == 0
      or any turn in all { turn.need.household == @name and turn.need.item == item }
  }
}

spec fn has_one_line_each(all: [Turn]) -> Bool {
  all.all_distinct(turn => (turn.need.household, turn.need.item))
}

// Covers every item that was ordered or arrived.
pub fn supplies_of(shares: [Share], arrived: Goods) -> Map<Item, Supply> {
  claim never panics
  claim are_supplies_of(result, shares, arrived)
  claim every share in shares { result.has(share.need.item) }

  var supplies = Map<Item, Supply>()
  for item, count in arrived {
    invariant every other: Item {
      (supplies.get(other) else Supply { arrived: 0 })
        == Supply { arrived: if _rest.has(other) { 0 } else { count_of(arrived, other) } }
    }

    supplies[item] = Supply { arrived: count }
  }

  for at, share in shares {
    invariant are_supplies_of(supplies, shares[..at], arrived)

    edit supply = supplies.get_or_insert(share.need.item, Supply { arrived: 0 })
    supply.ordered += share.need.wanted
    supply.households += 1
    spec counted = supplies
    for item, units in share.instead {
      invariant every other: Item {
        (now, was) = (
          supplies.get(other) else Supply { arrived: 0 },
          counted.get(other) else Supply { arrived: 0 },
        )
        added = if _rest.has(other) { 0 } else { share.units_instead(other) }
        now == Supply { ..was, used_as_substitute: now.used_as_substitute }
          and now.used_as_substitute == was.used_as_substitute + added
      }

      supplies.get_or_insert(item, Supply { arrived: 0 }).used_as_substitute += units
    }
  }

  supplies
}

spec fn are_supplies_of(supplies: Map<Item, Supply>, shares: [Share], arrived: Goods) -> Bool {
  every item: Item {
    is_supply_of(supplies.get(item) else Supply { arrived: 0 }, item, shares, arrived)
  }
}

// A Supply is shown to households, so it holds totals and nothing of any one order.
spec fn is_supply_of(supply: Supply, item: Item, shares: [Share], arrived: Goods) -> Bool {
  supply.arrived == count_of(arrived, item)
    and supply.ordered
      == shares.sum(share => if share.need.item == item { share.need.wanted } else { 0 })
    and supply.households == shares.count(share => share.need.item == item)
    and supply.used_as_substitute == shares.sum(share => share.units_instead(item))
}
