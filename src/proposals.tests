import ./helpers { new_shop, TestShop }

// Week 1 is closed, and its truck is short of milk.
fn short_week() -> TestShop {
  var shop = new_shop()
  shop.run("ann", ["SET milk 2", "SUBS milk uht", "SET tea 1"])
  shop.run("bob", ["SET milk 3", "ESSENTIAL milk", "SET bread 1", "ESSENTIAL bread"])
  shop.run("keeper", ["CLOSE 1", "ARRIVED milk 3", "ARRIVED uht 4", "ARRIVED tea 1"])
  shop
}

test "the shopkeeper reviews a proposal as a whole, by item and by box" {
  var shop = short_week()
  expect shop.send("keeper", "PROPOSE").lines() == [
    "  item bread: 1 ordered, 0 arrived",
    "  item milk: 5 ordered, 3 arrived",
    "  item uht: 0 ordered, 4 arrived, 1 used instead, 3 left over",
    "  box ann: 3 of 3, 1 substituted",
    "  box bob: 2 of 4, nothing for essential bread",
    "OK week 1, proposal 1, not confirmed",
  ]
  expect shop.send("keeper", "REVIEW") == shop.send("keeper", "PROPOSE")
  expect shop.send("keeper", "SHARES milk").lines() == [
    "  bob (essential): 2 of 3",
    "  ann: 1 of 2, and instead 1 uht",
    "OK milk, week 1, proposal 1, not confirmed",
  ]
  expect shop.send("keeper", "SHARES uht").starts_with("  ann: 1 instead of milk\nOK")
  expect shop.send("keeper", "BOX ann").starts_with("  milk: 1 of 2, and instead 1 uht\n")
  expect shop.send("keeper", "BOX cy") == "ERR missing: cy had no order in week 1"
}

test "correcting an arrival withdraws the proposal, but repeating one doesn't" {
  var shop = short_week()
  shop.run("keeper", ["PROPOSE", "ARRIVED milk 3", "ARRIVED bread 0", "REVIEW", "ARRIVED milk 2"])
  for line in ["REVIEW", "SHARES milk", "BOX ann"] {
    expect shop.send("keeper", line) == "ERR early: week 1 has no proposal, or it's out of date"
  }

  expect shop.send("keeper", "PROPOSE").ends_with("OK week 1, proposal 2, not confirmed")
  expect shop.send("keeper", "SHARES milk").starts_with("  bob (essential): 1 of 3\n")
}

test "changes after the cutoff don't reach the division" {
  var shop = short_week(), untouched = short_week()
  shop.run("ann", ["SET milk 9", "ESSENTIAL milk", "SUBS milk powder"])
  shop.run("cy", ["SET milk 1"])
  expect shop.send("keeper", "PROPOSE") == untouched.send("keeper", "PROPOSE")
}

test "there's nothing to propose before the cutoff" {
  var shop = new_shop()
  expect shop.send("keeper", "PROPOSE") == "ERR early: week 1 is still taking orders"
}
