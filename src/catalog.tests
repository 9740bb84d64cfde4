import ./helpers { new_shop }

test "an item can be delisted only when no order or truck has it" {
  var shop = new_shop()
  shop.run("ann", ["SET milk 1", "SUBS milk uht"])
  expect shop.send("keeper", "DELIST uht") == "ERR in_use: uht is on ann's order"

  shop.run("keeper", ["CLOSE 1", "ARRIVED tea 1"])
  shop.run("ann", ["DROP milk"])
  expect shop.send("keeper", "DELIST milk") == "ERR in_use: milk is on ann's order for week 1"
  expect shop.send("keeper", "DELIST tea") == "ERR in_use: tea is on the truck for week 1"

  shop.run("keeper", ["PROPOSE", "CONFIRM 1", "DELIST milk", "DELIST uht", "DELIST tea"])
  expect shop.send("ann", "ITEMS") == "  bread: x\n  powder: x\nOK 2 items"
  expect shop.send("ann", "PACKING").starts_with("  milk: 0 of 1\n")
}

test "a full catalog can't grow, but an item can still be described again" {
  var shop = new_shop()
  for number in shop.state.catalog.size()..2_000 {
    _ = list_item(edit shop.state, Item("item-{number}"), "x")
  }

  expect shop.send("keeper", "ITEM jam x") == "ERR full: the catalog holds 2000 items"
  shop.run("keeper", ["ITEM milk 2 L", "DELIST tea", "ITEM jam x"])
}
