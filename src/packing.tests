import ./explain
import ./words { Quantity }

fn customer(name: Name, lines: [(Item, Quantity)]) -> Customer {
  var order = Order()
  for (item, quantity) in lines { order.set_standing(item, quantity) }

  Customer { name, order, history: History() }
}

// The first customer's list.
fn explained(customers: [Customer], arrived: [(Item, Count)], week: Week = 1) -> List<Text> {
  lists = plan(customers, Map.of_pairs(arrived), week)
  explain.packing_list(customers[0].order, lists[customers[0].name])
}

test "a list explains one-week changes, and says nothing more of what came as usual" {
  var ann = customer("ann", [("milk", 2), ("bread", 1), ("tea", 1)])
  ann.order.change_week("bread", 0)
  ann.order.change_week("jam", 3)
  ann.order.change_week("tea", 1)
  ann.order.set_essential("soap", true)
  expect explained([ann], [("milk", 2), ("jam", 3), ("tea", 9), ("bread", 1)]) == [
    "bread: 0",
    "  you asked for 0 this week, in place of your usual 1",
    "jam: 3",
    "  you asked for 3 this week, in place of your usual 0",
    "milk: 2",
    "tea: 1",
  ]
}

test "a list explains a shortage, each substitute, and what's still missing" {
  var ann = customer("ann", [("milk", 5), ("tea", 1)])
  ann.order.set_essential("milk", true)
  ann.order.set_substitutes("milk", ["uht", "powder"])
  ann.history["milk"] = turns.Shortfall { own: 0, total: 0, deliveries_without: 1 }
  arrived: List<(Item, Count)> = [("milk", 3), ("powder", 1), ("uht", 1)]
  expect explained([ann, customer("bob", [("milk", 2)])], arrived) == [
    "milk: 2 of 5, and instead 1 uht, 1 powder",
    "  3 arrived, and 7 were ordered in all",
    "  shared one at a time, and your turn was 1 of 2 (essential, short of it last time)",
    "  uht is substitute 1 on your list",
    "  powder is substitute 2 on your list, used as the earlier ones were gone or spoken for",
    "  1 not filled: there was no more uht or powder to spare",
    "tea: 0 of 1",
    "  none arrived",
    "  1 not filled: you list no substitutes",
  ]
}

test "a list explains a unit that went to someone's essential" {
  var bob = customer("bob", [("milk", 1)])
  bob.order.set_essential("milk", true)
  bob.order.set_substitutes("milk", ["uht"])
  expect explained([customer("ann", [("uht", 3)]), bob], [("uht", 3)]) == [
    "uht: 2 of 3",
    "  3 arrived, and 3 were ordered in all",
    "  1 stood in for essentials that would have had nothing",
    "  1 not filled: you list no substitutes",
  ]
}

test "a tie goes to the household with the lowest lot that week" {
  names: List<Name> = ["ann", "bob", "cy"]
  customers = names.map(name => customer(name, [("milk", 1)]))
  winners: List<Name> = ["ann", "bob", "bob", "bob", "ann", "ann"]
  for week in 1..=6 {
    lists = plan(customers, Map.of_pairs([("milk", 1)]), week)
    expect lists[winners[week - 1]].allotments["milk"].share.own == 1
  }
}

type Few = Int where 0 <= it <= 3

// Nothing that was ordered comes, and the households that list uht are tied for it.
test "a scarce substitute goes to the lowest lots, whatever was ordered and whoever else orders" (
  orders: [(Few, Bool); 8],
  is_essential: Bool,
  uht: Few,
  week: Week,
) {
  var customers = List<Customer>(), tied = List<Name>()
  for who, (which, takes_uht) in orders {
    item = Item("i{which}")
    var one = customer(Name("h{who}"), [(item, 1)])
    one.order.set_essential(item, is_essential)
    if takes_uht {
      one.order.set_substitutes(item, ["uht"])
      tied.push(one.name)
    }

    customers.push(one)
  }

  lists = plan(customers, Map.of_pairs([("uht", uht)]), week)
  for place, name in tied.sorted_by(name => turns.lot(name, week)) {
    expect lists[name].shares()[0].total == Int(place < uht)
  }
}

// What a household wants of one item, and how many it got last time if that was too few.
data Wish { wanted: Few, is_essential: Bool, substitute: Few, last_time: Few? }

// The misses that a line counts, read from the finished list.
fn misses_before(list: PackingList, line: Need) -> Int {
  list.shares().count(share => {
    share.own == 0 and share.need.item < line.item and share.need.is_essential == line.is_essential
  })
}

test "whoever has missed more goes ahead, unless the other needs it more or was shorter of it" (
  wishes: [[Wish; 4]; 4],
  arrived: [Few; 4],
  week: Few,
) {
  items = List.filled_by(4, n => Item("i{n}"))
  customers = List.filled_by(4, who => {
    var one = customer(Name("h{who}"), [])
    for n, wish in wishes[who] {
      one.order.set_standing(items[n], wish.wanted)
      one.order.set_essential(items[n], wish.is_essential)
      if wish.substitute != n {
        one.order.set_substitutes(items[n], [items[wish.substitute]])
      }

      if wish.last_time is some(own) {
        one.history[items[n]] = turns.Shortfall { own, total: own, deliveries_without: 0 }
      }
    }

    one
  })

  goods: Goods = Map.of_pairs(List.filled_by(4, n => (items[n], Count(arrived[n]))))
  lists = plan(customers, goods, week + 1).values()
  for n, item in items {
    for me, my_list in lists {
      mine = my_list.allotments.get(item) else continue
      expect mine.misses == misses_before(my_list, mine.share.need)
      for them, their_list in lists {
        theirs = their_list.allotments.get(item) else continue
        (my_need, their_need) = (mine.share.need, theirs.share.need)
        if misses_before(my_list, my_need) <= misses_before(their_list, their_need) { continue }
        if their_need.is_essential and not my_need.is_essential { continue }
        if (wishes[them][n].last_time else 9) < (wishes[me][n].last_time else 9) { continue }
        expect mine.turn < theirs.turn
        expect mine.share.own >= min(theirs.share.own, my_need.wanted)
      }
    }
  }
}

test "households that order the same get boxes within one line of each other" (
  arrived: [Few; 12],
  week: Few,
) {
  items = List.filled_by(12, n => Item("i{n}"))
  customers =
    List.filled_by(20, who => customer(Name("h{who}"), items.map(item => (item, Quantity(1)))))
  goods: Goods = Map.of_pairs(List.filled_by(12, n => (items[n], Count(arrived[n] * 7))))
  filled =
    plan(customers, goods, week + 1).map((_, list) => list.shares().count(share => share.own > 0))
  for one in filled { expect filled.all(other => other <= one + 1) }
}
