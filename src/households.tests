import ./helpers { new_shop }

test "the line holds 500 households, and a removal makes room" {
  var shop = new_shop()
  for number in shop.state.households.size()..500 {
    _ = enrol(edit shop.state, Name("home-{number}"), "code")
  }

  expect shop.send("keeper", "ENROL di") == "ERR full: the line holds 500 households"
  shop.run("keeper", ["REMOVE cy", "ENROL di"])
}

test "a removed household keeps its account, but loses its turn once the week is divided afresh" {
  var shop = new_shop()
  shop.run("ann", ["SET milk 2"])
  shop.run("bob", ["SET milk 1"])
  shop.run("keeper", ["PRICE milk 4.50", "CLOSE 1", "ARRIVED milk 2", "PROPOSE", "CONFIRM 1"])
  shop.run("keeper", ["CLOSE 2", "ARRIVED milk 1"])
  expect shop.send("keeper", "PROPOSE")
    .contains("  box ann: 1 of 2, $4.50\n  box bob: 0 of 1, $0.00\nOK week 2, proposal 2,")

  shop.run("keeper", ["REMOVE ann", "PRICE milk 4.00"])
  expect shop.send("keeper", "PROPOSE")
    .contains("  box ann: 1 of 2, $4.00\n  box bob: 0 of 1, $0.00\nOK week 2, proposal 3,")

  shop.run("keeper", ["ARRIVED milk 2 2", "ARRIVED milk 1 2"])
  expect shop.send("keeper", "PROPOSE")
    .contains("  box ann: 0 of 2, $0.00\n  box bob: 1 of 1, $4.00\nOK week 2, proposal 4,")
  expect shop.send("keeper", "NEWCODE ann") == "ERR missing: no household is called ann"
  expect shop.send("keeper", "STATEMENT ann").ends_with("OK ann: balance $4.50")
}

test "a box stays with the household that ordered it, until its name passes to another" {
  var shop = new_shop()
  shop.run("keeper", ["CLOSE 1"])
  expect box_owner(shop.state, "ann", 1) is :enrolled(_)
  shop.run("keeper", ["REMOVE ann"])
  expect box_owner(shop.state, "ann", 1) is :removed

  shop.run("keeper", ["ENROL ann", "CLOSE 2"])
  expect box_owner(shop.state, "ann", 1) is :replaced
  expect box_owner(shop.state, "ann", 2) is :enrolled(_)
  shop.run("keeper", ["REMOVE ann"])
  expect box_owner(shop.state, "ann", 1) is :replaced
  expect box_owner(shop.state, "ann", 2) is :removed

  shop.state.removed.clear()  // An earlier release had no such table.
  expect box_owner(shop.state, "ann", 1) is :removed
}
