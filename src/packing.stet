// Turns a week's orders and arrivals into packing lists, which keep the reasons for each share.
import ./division { Goods }
import ./order { Order }
import ./share { Need, Share }
import ./turns { Favour, History, Turn }
import ./words { Count, Item, Name, Week }

pub data Customer { name: Name, order: Order, history: History }

// How one item stood across all the households.
pub data Supply {
  arrived: Count,
  ordered: Int = 0,
  households: Int = 0,
  used_as_substitute: Int = 0,
}

// `turn` counts from 1, among the households that ordered the item. `misses` is how many were
// counted for that turn.
pub data Allotment { share: Share, favour: Favour, turn: Int, supply: Supply, misses: Size = 0 }

pub data PackingList { allotments: Map<Item, Allotment> = Map() }

pub fn PackingList.shares(self) -> List<Share> {
  @allotments.map((_, allotment) => allotment.share).sorted_by(share => share.need.item[..])
}

pub fn PackingList.next_history(self, history: History) -> History {
  claim @leaves_history(result, history)

  turns.next_history(history, @shares())
}

// `next` has each line of the list that was short of the item itself, and nothing else.
pub spec fn PackingList.leaves_history(self, next: History, history: History) -> Bool {
  opaque
  (every _, line in @allotments {
    line.share.own == line.share.need.wanted or next.has(line.share.need.item)
  })
    and every item, shortfall in next {
      any _, line in @allotments {
        line.share.need.item == item and turns.records(shortfall, line.share, history)
      }
    }
}

// Every customer gets a list, even one who skipped the week.
pub fn plan(customers: [Customer], arrived: Goods, week: Week) -> Map<Name, PackingList> {
  var all = turns_of(customers, week)
  turns.count_misses(edit all, arrived)
  queue = turns.in_order(all)
  shares = division.divide(queue.map(turn => turn.need), arrived)
  supplies = supplies_of(shares, arrived)

  var lists = Map.of(customers, customer => (customer.name, PackingList {}))
  var turns_taken = Map<Item, Int>()
  for at, share in shares {
    Need { household, item, .. } = share.need
    turns_taken.increment(item)
    lists[household].allotments[item] = Allotment {
      share,
      favour: queue[at].favour,
      turn: turns_taken[item],
      supply: supplies[item],
      misses: queue[at].misses,
    }
  }

  lists
}

fn turns_of(customers: [Customer], week: Week) -> List<Turn> {
  var all = List<Turn>()
  for at, customer in customers {
    seat = (at - (week - 1)).floor_mod(customers.size)
    for item in customer.order.items() {
      line = customer.order.line(item)
      if line.wanted() == 0 { continue }
      need = Need {
        household: customer.name,
        item,
        wanted: line.wanted(),
        is_essential: line.is_essential,
        substitutes: line.substitutes,
      }

      all.push(Turn { need, favour: turns.favour(customer.history, item), seat })
    }
  }

  all
}

// Covers every item that was ordered or arrived.
pub fn supplies_of(shares: [Share], arrived: Goods) -> Map<Item, Supply> {
  var supplies = Map<Item, Supply>()
  for item, count in arrived { supplies[item] = Supply { arrived: count } }

  for share in shares {
    edit supply = supplies.get_or_insert(share.need.item, Supply { arrived: 0 })
    supply.ordered += share.need.wanted
    supply.households += 1
    for item, units in share.instead { supplies[item].used_as_substitute += units }
  }

  supplies
}
