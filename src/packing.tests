import ./explain
import ./words { Quantity }

fn customer(name: Name, lines: [(Item, Quantity)]) -> Customer {
  var order = Order()
  for (item, quantity) in lines { order.set_standing(item, quantity) }

  Customer { name, order, history: History() }
}

// The first customer's list.
fn explained(customers: [Customer], arrived: [(Item, Count)], week: Week = 1) -> List<Text> {
  lists = plan(customers, Map.of_pairs(arrived), week)
  explain.packing_list(customers[0].order, lists[customers[0].name])
}

test "a list explains one-week changes, and says nothing more of what came as usual" {
  var ann = customer("ann", [("milk", 2), ("bread", 1), ("tea", 1)])
  ann.order.change_week("bread", 0)
  ann.order.change_week("jam", 3)
  ann.order.change_week("tea", 1)
  ann.order.set_essential("soap", true)
  expect explained([ann], [("milk", 2), ("jam", 3), ("tea", 9), ("bread", 1)]) == [
    "bread: 0",
    "  you asked for 0 this week, in place of your usual 1",
    "jam: 3",
    "  you asked for 3 this week, in place of your usual 0",
    "milk: 2",
    "tea: 1",
  ]
}

test "a list explains a shortage, each substitute, and what's still missing" {
  var ann = customer("ann", [("milk", 5), ("tea", 1)])
  ann.order.set_essential("milk", true)
  ann.order.set_substitutes("milk", ["uht", "powder"])
  ann.history["milk"] = turns.Shortfall { own: 0, total: 0, deliveries_without: 1 }
  arrived: List<(Item, Count)> = [("milk", 3), ("powder", 1), ("uht", 1)]
  expect explained([ann, customer("bob", [("milk", 2)])], arrived) == [
    "milk: 2 of 5, and instead 1 uht, 1 powder",
    "  3 arrived, and 7 were ordered in all",
    "  shared one at a time, and your turn was 1 of 2 (essential, short of it last time)",
    "  uht is substitute 1 on your list",
    "  powder is substitute 2 on your list, used as the earlier ones were gone or spoken for",
    "  1 not filled: there was no more uht or powder to spare",
    "tea: 0 of 1",
    "  none arrived",
    "  1 not filled: you list no substitutes",
  ]
}

test "a list explains a unit that went to someone's essential" {
  var bob = customer("bob", [("milk", 1)])
  bob.order.set_essential("milk", true)
  bob.order.set_substitutes("milk", ["uht"])
  expect explained([customer("ann", [("uht", 3)]), bob], [("uht", 3)]) == [
    "uht: 2 of 3",
    "  3 arrived, and 3 were ordered in all",
    "  1 stood in for essentials that would have had nothing",
    "  1 not filled: you list no substitutes",
  ]
}

test "a tie goes to a different household each week" {
  names: List<Name> = ["ann", "bob", "cy"]
  customers = names.map(name => customer(name, [("milk", 1)]))
  for week in 1..=6 {
    lists = plan(customers, Map.of_pairs([("milk", 1)]), week)
    expect lists[names[(week - 1) % 3]].allotments["milk"].share.own == 1
  }
}
