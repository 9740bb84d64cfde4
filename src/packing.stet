// Turns a week's orders and arrivals into packing lists, which keep the reasons for each share.
import ./division { Goods }
import ./order { Order }
import ./share { Need, Share }
import ./turns { Favour, History, Turn }
import ./words { Count, Item, Name, Week }

pub data Customer { name: Name, order: Order, history: History }

// How one item stood across all the households.
pub data Supply {
  arrived: Count,
  ordered: Int = 0,
  households: Int = 0,
  used_as_substitute: Int = 0,
}

// `turn` counts from 1, among the households that ordered the item. `misses` is how many were
// counted for that turn.
pub data Allotment { share: Share, favour: Favour, turn: Int, supply: Supply, misses: Size = 0 }

pub data PackingList { allotments: Map<Item, Allotment> = Map() }

pub fn PackingList.shares(self) -> List<Share> {
  @allotments.map((_, allotment) => allotment.share).sorted_by(share => share.need.item[..])
}

pub fn PackingList.next_history(self, history: History) -> History {
  claim @leaves_history(result, history)

  turns.next_history(history, @shares())
}

// `next` has each line of the list that was short of the item itself, and nothing else.
pub spec fn PackingList.leaves_history(self, next: History, history: History) -> Bool {
  opaque
  (every _, line in @allotments {
    line.share.own == line.share.need.wanted or next.has(line.share.need.item)
  })
    and every item, shortfall in next {
      any _, line in @allotments {
        line.share.need.item == item and turns.records(shortfall, line.share, history)
      }
    }
}

// Every customer gets a list, even one who skipped the week.
pub fn plan(customers: [Customer], arrived: Goods, week: Week) -> Map<Name, PackingList> {
  var all = turns_of(customers, week)
  turns.count_misses(edit all, arrived)
  queue = turns.in_order(all)
  shares = division.divide(queue.map(turn => turn.need), arrived)
  supplies = supplies_of(shares, arrived)

  var lists = Map.of(customers, customer => (customer.name, PackingList {}))
  var turns_taken = Map<Item, Int>()
  for at, share in shares {
    Need { household, item, .. } = share.need
    turns_taken.increment(item)
    lists[household].allotments[item] = Allotment {
      share,
      favour: queue[at].favour,
      turn: turns_taken[item],
      supply: supplies[item],
      misses: queue[at].misses,
    }
  }

  lists
}

// A turn for each line that's wanted.
fn turns_of(customers: [Customer], week: Week) -> List<Turn> {
  claim turns.has_no_ties(result)
  claim every turn in result {
    any customer in customers { customer.has_turn(turn) }
  }

  claim every customer in customers { customer.is_served_by(result) }
  claim if customers.all_distinct(customer => customer.name) { has_one_line_each(result) }

  var all = List<Turn>()
  for at, customer in customers {
    invariant turns.has_no_ties(all)
    invariant every turn in all {
      any i in 0..at {
        customers[i].has_turn(turn) and turn.seat == seat_of(i, customers.size, week)
      }
    }

    invariant every done in customers[..at] { done.is_served_by(all) }
    invariant if customers.all_distinct(one => one.name) { has_one_line_each(all) }

    prove every i in 0..at {
      seat_of(i, customers.size, week) != seat_of(at, customers.size, week)
    }

    all += customer.turns(seat_of(at, customers.size, week))
  }

  all
}

fn seat_of(at: Size, seats: Size, week: Week) -> Size { (at - (week - 1)).floor_mod(seats) }

fn Customer.turns(self, seat: Size) -> List<Turn> {
  claim result.all_distinct(turn => turn.need.item)
  claim every turn in result { @has_turn(turn) and turn.seat == seat }
  claim @is_served_by(result)

  items = @order.items()
  prove items.all_distinct(item => item)
  var all = List<Turn>()
  for at, item in items {
    invariant all.all_distinct(turn => turn.need.item)
    invariant every turn in all {
      @has_turn(turn) and turn.seat == seat and items[..at].has(turn.need.item)
    }

    invariant every done in items[..at] {
      @order.line(done).wanted() == 0 or any turn in all { turn.need.item == done }
    }

    line = @order.line(item)
    if line.wanted() == 0 { continue }
    need = Need {
      household: @name,
      item,
      wanted: line.wanted(),
      is_essential: line.is_essential,
      substitutes: line.substitutes,
    }

    all.push(Turn { need, favour: turns.favour(@history, item), seat })
  }

  all
}

// The need is a line of the customer's order, with any change for this week.
pub spec fn Customer.asks_for(self, need: Need) -> Bool {
  line = @order.line(need.item)
  need.household == @name
    and need.wanted == (line.this_week else line.standing)
    and need.wanted > 0
    and need.is_essential == line.is_essential
    and need.substitutes == line.substitutes
}

spec fn Customer.has_turn(self, turn: Turn) -> Bool {
  @asks_for(turn.need) and turn.favour == turns.favour(@history, turn.need.item)
}

spec fn Customer.is_served_by(self, all: [Turn]) -> Bool {
  every item: Item {
    @order.line(item).wanted() == 0
      or any turn in all { turn.need.household == @name and turn.need.item == item }
  }
}

spec fn has_one_line_each(all: [Turn]) -> Bool {
  all.all_distinct(turn => (turn.need.household, turn.need.item))
}

// Covers every item that was ordered or arrived.
pub fn supplies_of(shares: [Share], arrived: Goods) -> Map<Item, Supply> {
  var supplies = Map<Item, Supply>()
  for item, count in arrived { supplies[item] = Supply { arrived: count } }

  for share in shares {
    edit supply = supplies.get_or_insert(share.need.item, Supply { arrived: 0 })
    supply.ordered += share.need.wanted
    supply.households += 1
    for item, units in share.instead { supplies[item].used_as_substitute += units }
  }

  supplies
}
