import ./helpers { draft_for, new_shop, TestShop }

// Week 1 is closed, and its truck is short of milk.
fn short_week() -> TestShop {
  var shop = new_shop()
  shop.run("ann", ["SET milk 2", "SUBS milk uht", "SET tea 1"])
  shop.run("bob", ["SET milk 3", "ESSENTIAL milk", "SET bread 1", "ESSENTIAL bread"])
  shop.run("keeper", ["CLOSE 1", "ARRIVED milk 3", "ARRIVED uht 4", "ARRIVED tea 1"])
  shop
}

test "the shopkeeper reviews a proposal as a whole, by item and by box" {
  var shop = short_week()
  expect shop.send("keeper", "PROPOSE").lines() == [
    "  item bread: 1 ordered, 0 arrived",
    "  item milk: 5 ordered, 3 arrived",
    "  item uht: 0 ordered, 4 arrived, 1 used instead, 3 left over",
    "  box ann: 3 of 3, 1 substituted",
    "  box bob: 2 of 4, nothing for essential bread",
    "OK week 1, proposal 1, not confirmed",
  ]
  expect shop.send("keeper", "REVIEW") == shop.send("keeper", "PROPOSE")
  expect shop.send("keeper", "SHARES milk").lines() == [
    "  bob (essential, missed something else this week): 2 of 3",
    "  ann: 1 of 2, and instead 1 uht",
    "OK milk, week 1, proposal 1, not confirmed",
  ]
  expect shop.send("keeper", "SHARES uht").starts_with("  ann: 1 instead of milk\nOK")
  expect shop.send("keeper", "BOX ann").starts_with("  milk: 1 of 2, and instead 1 uht\n")
  expect shop.send("keeper", "BOX cy") == "ERR missing: cy had no order in week 1"
}

test "correcting an arrival withdraws the proposal, but repeating one doesn't" {
  var shop = short_week()
  shop.run("keeper", ["PROPOSE", "ARRIVED milk 3", "ARRIVED bread 0", "REVIEW", "ARRIVED milk 2"])
  for line in ["REVIEW", "SHARES milk", "BOX ann"] {
    expect shop.send("keeper", line) == "ERR early: week 1 has no proposal, or it's out of date"
  }

  expect shop.send("keeper", "PROPOSE").ends_with("OK week 1, proposal 2, not confirmed")
  expect shop.send("keeper", "SHARES milk")
    .starts_with("  bob (essential, missed something else this week): 1 of 3\n")
}

test "a price withdraws the proposal even if it's put back, and the same lists get the next number" {
  var shop = new_shop()
  shop.run("ann", ["SET milk 4"])
  shop.run("keeper", ["PRICE milk 4.50", "CLOSE 1", "ARRIVED milk 4 1", "PROPOSE"])
  shop.run("keeper", ["DAMAGED ann milk 1 1", "PRICE milk 4.00", "PRICE milk 4.50"])
  for line in ["REVIEW", "BOX ann", "SHARES milk"] {
    expect shop.send("keeper", line) == "ERR early: week 1 has no proposal, or it's out of date"
  }

  for line in ["DAMAGED ann milk 1 2", "CONFIRM 2"] {
    expect shop.send("keeper", line) == "ERR stale: proposal 2 isn't the current one, try PROPOSE"
  }

  third = shop.send("keeper", "PROPOSE")
  expect third.ends_with("  box ann: 3 of 4, $13.50\nOK week 1, proposal 3, not confirmed")
  expect shop.send("keeper", "PROPOSE") == third
  expect shop.send("keeper", "SHARES mlik") == "OK mlik, week 1, proposal 3, not confirmed"
}

test "a draft is refused if its arrivals or its week have gone by" {
  var shop = short_week()
  expect begin(shop.state) is :divide
  draft = draft_for(shop.state)
  if each(true, false) {
    shop.run("keeper", ["ARRIVED milk 1"])
  } else {
    shop.run("keeper", ["PROPOSE", "CONFIRM 1", "CLOSE 2"])
  }

  expect finish(edit shop.state, draft) fails reply.Rejection { code: :stale, .. }
}

test "changes after the cutoff don't reach the division" {
  var shop = short_week(), untouched = short_week()
  shop.run("ann", ["SET milk 9", "ESSENTIAL milk", "SUBS milk powder"])
  shop.run("cy", ["SET milk 1"])
  expect shop.send("keeper", "PROPOSE") == untouched.send("keeper", "PROPOSE")
}

test "there's nothing to propose before the cutoff" {
  var shop = new_shop()
  expect shop.send("keeper", "PROPOSE") == "ERR early: week 1 is still taking orders"
}

test "a household sees the list that the shopkeeper reviewed, once it's confirmed" {
  var shop = short_week()
  shop.run("keeper", ["PROPOSE"])
  reviewed = shop.send("keeper", "BOX ann")
  expect shop.send("ann", "PACKING") == "ERR early: week 1 hasn't been packed yet"

  shop.run("keeper", ["CONFIRM 1"])
  expect shop.send("ann", "PACKING") == reviewed.replace("proposal 1, not confirmed", "confirmed")
  expect shop.send("keeper", "BOX ann") == shop.send("ann", "PACKING 1")
  expect shop.send("keeper", "ARRIVED milk 9") == "ERR early: week 2 is still taking orders"
}

test "only the current proposal can be confirmed, and confirming it again does nothing" {
  var shop = short_week()
  shop.run("keeper", ["CLOSE 2", "PROPOSE", "ARRIVED milk 1"])
  expect shop.send("keeper", "CONFIRM 1").starts_with("ERR stale")
  shop.run("keeper", ["PROPOSE"])
  expect shop.send("keeper", "CONFIRM 1").starts_with("ERR stale")

  shop.run("keeper", ["CONFIRM 2", "PROPOSE"])
  expect shop.send("keeper", "CONFIRM 2").starts_with("OK week 1 is confirmed")
  expect shop.send("keeper", "REVIEW").ends_with("OK week 2, proposal 3, not confirmed")
}

test "one unit a week goes to each household in turn, however much they ask for" {
  var shop = new_shop()
  shop.run("ann", ["SET milk 999"])
  shop.run("bob", ["SET milk 1"])
  shop.run("cy", ["SET milk 2"])
  for week in 0..7 {
    shop.deliver(["milk 1"])
    name: words.Name = ["ann", "bob", "cy"][week % 3]
    expect shop.send(name, "PACKING").starts_with("  milk: 1")
  }
}

test "a household that was shorted goes first next time, even after weeks away" {
  var shop = new_shop()
  shop.run("ann", ["SET milk 1"])
  shop.run("bob", ["SET milk 1", "SET tea 1"])
  shop.deliver(["milk 2"])
  for _ in 2..=4 {
    shop.run("bob", ["SKIP"])
    shop.deliver(["milk 1"])
  }

  shop.deliver(["milk 1", "tea 1"])  // Ann would win a tie in week 5.
  expect shop.send("keeper", "SHARES milk")
    .starts_with("  bob (short of something else last time): 1\n  ann: 0 of 1\n")
}

test "a household that takes a removed one's name gets neither its lists nor its turn" {
  var shop = short_week()
  shop.run("keeper", ["REMOVE bob", "ENROL bob", "PROPOSE", "CONFIRM 1"])
  expect shop.send("bob", "PACKING") == "ERR missing: bob had no order in week 1"
  shop.run("bob", ["SET milk 1"])
  shop.deliver([])
  expect shop.send("keeper", "SHARES milk").contains("  bob: 0 of 1\n")
}

test "the last 13 packed weeks are kept" {
  var shop = new_shop()
  shop.run("ann", ["SET milk 1"])
  for _ in 0..14 { shop.deliver(["milk 1"]) }

  expect shop.send("ann", "PACKING 2") == "  milk: 1\nOK ann, week 2, confirmed"
  expect shop.send("ann", "PACKING 1") == "ERR missing: week 1 is no longer kept"
  expect shop.send("keeper", "TOTALS 1") == "ERR missing: week 1 is no longer kept"
  expect shop.state.lists.size() == 13
    and shop.state.closed_orders.size() == 13
    and shop.state.arrivals.size() == 13
    and shop.state.cutoff_prices.size() == 13
}
