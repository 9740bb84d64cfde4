// These tests break the store's rules on purpose, which the commands never do.
import ./helpers { new_shop }

fn is_allowed(before: State, make_edit: fn(edit State)) -> Bool {
  var after = copy before, tx = saved_state.fake_tx("", Moment.epoch())
  make_edit(edit after)
  saved_state.run_rules(before, after, edit tx)
  tx.broken_rule is none
}

test "a closed week's orders can't be changed, removed or added to" {
  var shop = new_shop()
  shop.run("ann", ["SET milk 2"])
  shop.run("keeper", ["CLOSE 1"])
  expect is_allowed(shop.state, state => state.orders.put("ann", Order()))
  expect not is_allowed(shop.state, state => state.closed_orders.put((1, "ann"), Order()))
  expect not is_allowed(shop.state, state => state.closed_orders.remove((1, "ann")))
  expect not is_allowed(shop.state, state => state.closed_orders.put((1, "bob"), Order()))
}

test "a confirmed list can't be changed" {
  var shop = new_shop()
  shop.run("ann", ["SET milk 2"])
  shop.run("keeper", ["CLOSE 1", "PROPOSE", "CONFIRM 1"])
  expect not is_allowed(shop.state, state => state.lists.put((1, "ann"), PackingList {}))
}

test "a week that fails the audit can't be confirmed" {
  var shop = new_shop()
  shop.run("ann", ["SET milk 2"])
  shop.run("keeper", ["CLOSE 1", "ARRIVED milk 2", "PROPOSE"])
  expect is_allowed(shop.state, state => { state.unpacked_week = 2 })
  shop.run("keeper", ["ARRIVED milk 1"])
  expect not is_allowed(shop.state, state => { state.unpacked_week = 2 })
}

test "a second substitute can't be proposed too soon, but one that's saved can be confirmed" {
  var shop = new_shop()
  shop.run("ann", ["SET milk 1", "SUBS milk uht", "SET uht 1"])
  shop.run("bob", ["SET milk 1", "ESSENTIAL milk"])
  shop.run("keeper", ["CLOSE 1", "ARRIVED uht 2", "PROPOSE"])
  expect is_allowed(shop.state, state => { state.proposal = 2 })

  // Ann has both uht, and now Bob is waiting for one.
  expect shop.state.closed_orders.update((1, "bob"), order => order.set_substitutes("milk", [
    "uht",
  ]))
  expect not is_allowed(shop.state, state => { state.proposal = 2 })
  shop.run("keeper", ["PROPOSE", "CONFIRM 1"])
}
