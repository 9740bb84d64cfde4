import ./helpers { new_shop }
import ./order { Order }
import ./packing
import ./state { Arrival }
import ./words { Name }

// Ann is to get 2 milk and 1 uht, and Bob 1 milk.
fn proposed() -> State {
  var shop = new_shop()
  shop.run("ann", ["SET milk 3", "SUBS milk uht"])
  shop.run("bob", ["SET milk 1"])
  shop.run("keeper", ["CLOSE 1", "ARRIVED milk 3", "ARRIVED uht 1", "PROPOSE"])
  copy shop.state
}

fn fault_after(make_edit: fn(edit State)) -> Fault? {
  var state = proposed()
  make_edit(edit state)
  find_fault(state, 1)
}

fn edit_anns_order(edit state: State, make_edit: fn(edit Order)) {
  expect state.closed_orders.update((1, "ann"), order => make_edit(edit order))
}

test "the audit finds each kind of fault" {
  expect find_fault(proposed(), 1) is none
  expect fault_after(state => state.arrivals.put((1, "milk"), Arrival { count: 2 })) == :overpacked
  expect fault_after(state => state.arrivals.remove((1, "uht"))) == :overpacked
  expect fault_after(state => state.lists.put((1, "bob"), packing.PackingList {}))
    == :second_unit_too_soon
  expect fault_after(state => state.lists.remove((1, "bob"))) == :no_list
  expect fault_after(state => state.closed_orders.remove((1, "bob"))) == :not_asked_for
  expect fault_after(state => edit_anns_order(edit state, order => order.set_standing("milk", 2)))
    == :not_asked_for
  expect fault_after(
    state => edit_anns_order(edit state, order => order.set_substitutes("milk", []))
  ) == :not_asked_for
}

test "the audit finds a second substitute that another household's essential is waiting for" {
  var shop = new_shop()
  shop.run("ann", ["SET milk 1", "SUBS milk uht", "SET uht 1"])
  shop.run("bob", ["SET milk 1", "ESSENTIAL milk"])
  bob_has_one = each(false, true)
  if bob_has_one { shop.run("bob", ["SET uht 1"]) }
  shop.run("keeper", ["CLOSE 1", "ARRIVED uht 3", "PROPOSE"])
  expect find_fault(shop.state, 1) is none

  // It's no breach after all if Bob has a uht by his own order.
  shop.fake_breach_of_rule_3("bob", essential: "milk", substitute: "uht")
  expect find_fault(shop.state, 1) == if bob_has_one { none } else { :second_substitute_too_soon }

  expect shop.state.closed_orders.update((1, "bob"), order => order.set_essential("milk", false))
  expect find_fault(shop.state, 1) is none
}

type Few = Int where 0 <= it <= 4

data Wish { standing: Few, once: Few?, is_essential: Bool, substitutes: [Bool; 3] }
data TestWeek { wishes: [[Wish; 3]; 3], arrived: [Few; 3], spare: Few }

// The shop runs the store's rules, and so the audit, on each command.
test "any orders and trucks pass the audit, and leave the standing orders as they were" (
  weeks: [TestWeek; 2],
) {
  names: List<Name> = ["ann", "bob", "cy"]
  items = ["milk", "uht", "powder"]
  var shop = new_shop()
  for at, week in weeks {
    var standing = List<List<Text>>()
    for who, name in names {
      for which, item in items {
        wish = week.wishes[who][which]
        substitutes = [0, 1, 2].filter(n => n != which and wish.substitutes[n]).map(n => items[n])
        shop.run(name, ["SET {item} 1", "SUBS {item} {substitutes.join(" ")}"])
        shop.run(name, [if wish.is_essential { "ESSENTIAL {item}" } else { "OPTIONAL {item}" }])
        shop.run(name, ["SET {item} {wish.standing}"])
      }

      standing.push(shop.order_lines(name))
      for which, item in items {
        if week.wishes[who][which].once is some(once) { shop.run(name, ["ONCE {item} {once}"]) }
      }
    }

    shop.run("keeper", ["CLOSE {at + 1}"])
    for which, item in items {
      shop.run("keeper", ["ARRIVED {item} {week.arrived[which] + which * week.spare}"])
    }

    shop.run("keeper", ["PROPOSE", "CONFIRM {at + 1}"])
    for who, name in names {
      shop.run(name, ["PACKING"])
      expect shop.order_lines(name) == standing[who]
    }
  }
}
