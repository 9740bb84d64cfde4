// These tests break the store's rules on purpose, which the commands never do.
import ./helpers { new_shop }

fn broken_rule(before: State, make_edit: fn(edit State)) -> Text? {
  var after = copy before, tx = saved_state.fake_tx("", Moment.epoch())
  make_edit(edit after)
  saved_state.run_rules(before, after, edit tx)
  "{try tx.broken_rule}"
}

fn is_allowed(before: State, make_edit: fn(edit State)) -> Bool {
  broken_rule(before, make_edit) is none
}

// Ann's 2 milk have come, and are in proposal 1.
fn proposed() -> State {
  var shop = new_shop()
  shop.run("ann", ["SET milk 2"])
  shop.run("keeper", ["CLOSE 1", "ARRIVED milk 2", "PROPOSE"])
  copy shop.state
}

fn renumber(edit state: State) {
  state.proposals_made += 1
  state.proposal = state.proposals_made
}

fn pack_week(edit state: State) {
  state.proposal = none
  state.unpacked_week += 1
}

test "a closed week's orders can't be changed, removed or added to" {
  var shop = new_shop()
  shop.run("ann", ["SET milk 2"])
  shop.run("keeper", ["CLOSE 1"])
  expect is_allowed(shop.state, state => state.orders.put("ann", Order()))
  expect not is_allowed(shop.state, state => state.closed_orders.put((1, "ann"), Order()))
  expect not is_allowed(shop.state, state => state.closed_orders.remove((1, "ann")))
  expect not is_allowed(shop.state, state => state.closed_orders.put((1, "bob"), Order()))
}

test "a confirmed list can't be changed" {
  var shop = new_shop()
  shop.run("ann", ["SET milk 2"])
  shop.run("keeper", ["CLOSE 1", "PROPOSE", "CONFIRM 1"])
  expect not is_allowed(shop.state, state => state.lists.put((1, "ann"), PackingList {}))
}

test "a proposal's lists and counts can't change, unless it's withdrawn or has a new number" {
  refusal = "a proposal doesn't change under its number"
  before = proposed()
  expect broken_rule(before, state => state.lists.put((1, "ann"), PackingList {})) == refusal
  expect broken_rule(before, state => state.arrivals.remove((1, "milk"))) == refusal
  expect broken_rule(before, state => { state.unpacked_week = 2 }) == refusal
  expect broken_rule(before, state => { state.proposals_made = 0 }) == refusal
  expect is_allowed(before, state => {
    state.arrivals.remove((1, "milk"))
    state.proposal = none
  })

  withdrawn = State { ..before, proposal: none }
  expect broken_rule(withdrawn, state => { state.proposal = 1 }) == refusal
  expect is_allowed(withdrawn, state => renumber(edit state))
}

test "a closed week's prices can't change, nor those of a proposal or a confirmed week" {
  var shop = new_shop()
  shop.run("keeper", ["PRICE milk 1.00", "CLOSE 1", "PROPOSE"])
  if each(false, true) { shop.run("keeper", ["CONFIRM 1"]) }
  expect not is_allowed(shop.state, state => state.cutoff_prices.remove(1))
  expect not is_allowed(shop.state, state => state.billed_prices.put(1, Prices()))
  expect not is_allowed(shop.state, state => { state.first_uncapped_week = none })
  expect not is_allowed(shop.state, state => { state.first_uncapped_week = 2 })

  shop.state.first_uncapped_week = none
  expect not is_allowed(shop.state, state => { state.first_uncapped_week = 1 })
}

test "a week can't be packed without a proposal" {
  expect broken_rule(State { ..proposed(), proposal: none }, state => pack_week(edit state))
    == "a week is only packed by confirming its proposal"
}

test "a week that fails the audit can't be confirmed" {
  var state = proposed()
  expect is_allowed(state, after => pack_week(edit after))
  state.arrivals.put((1, "milk"), Arrival { count: 1 })
  expect broken_rule(state, after => pack_week(edit after)) == "a confirmed week passes the audit"
}

test "a second substitute can't be proposed too soon, but one that's saved can be confirmed" {
  var shop = new_shop()
  shop.run("ann", ["SET milk 1", "SUBS milk uht", "SET uht 1"])
  shop.run("bob", ["SET milk 1", "ESSENTIAL milk"])
  shop.run("keeper", ["CLOSE 1", "ARRIVED uht 2", "PROPOSE"])
  expect is_allowed(shop.state, state => renumber(edit state))

  // Ann has both uht, and now Bob is waiting for one.
  shop.fake_breach_of_rule_3("bob", essential: "milk", substitute: "uht")
  expect broken_rule(shop.state, state => renumber(edit state)) == "a new proposal passes the audit"
  shop.run("keeper", ["PROPOSE", "CONFIRM 1"])
}

test "an entry can't be edited, removed or left uncounted, and a balance can't move without one" {
  var shop = new_shop()
  shop.run("keeper", ["CHARGE ann 2.00 a"])
  entry = Entry { at: shop.now, reason: :charged("b"), amount: 1 }
  appended = "an entry is only added, at the end of its account"
  expect broken_rule(shop.state, state => state.entries.put(("ann", 0, 0), entry)) == appended
  expect broken_rule(shop.state, state => state.entries.remove(("ann", 0, 0))) == appended
  expect broken_rule(shop.state, state => state.entries.put(("ann", 0, 1), entry)) == appended

  expect not is_allowed(shop.state, state => state.accounts.remove("ann"))
  expect not is_allowed(shop.state, state => state.accounts.put("ann", Account { entry_count: 1 }))
  balance = each(Dollars(2), Dollars(3), Dollars(4))
  expect (balance == 3) == is_allowed(shop.state, state => {
    state.entries.put(("ann", 0, 1), entry)
    state.accounts.put("ann", Account { entry_count: 2, balance })
  })
}

test "an account can only pass to a newcomer at zero, and then it's empty" {
  var shop = new_shop()
  shop.run("keeper", ["CHARGE ann 2.00 a"])
  newcomers = Account { holder: 1 }
  expect not is_allowed(shop.state, state => state.accounts.put("ann", newcomers))

  shop.run("keeper", ["PAID ann 2.00 b"])
  expect is_allowed(shop.state, state => state.accounts.put("ann", newcomers))
  for wrong in [
    Account {},
    Account { holder: 1, entry_count: 2 },
    Account { holder: 1, balance: 1 },
  ] {
    expect not is_allowed(shop.state, state => state.accounts.put("ann", wrong))
  }
}
