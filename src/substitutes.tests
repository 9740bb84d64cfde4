// Who gets a substitute when whole boxes are compared, as the commands show it.
import ./helpers { new_shop, TestShop }

// Milk is essential to Ann, who takes uht or powder for it, and to Bob, who only takes powder.
fn shop_without_milk() -> TestShop {
  var shop = new_shop()
  shop.run("ann", ["SET milk 1", "ESSENTIAL milk", "SUBS milk uht powder"])
  shop.run("bob", ["SET milk 1", "ESSENTIAL milk", "SUBS milk powder"])
  shop
}

test "a box with the uht that it ordered gets no more while another household waits for one" {
  var shop = shop_without_milk()
  shop.run("ann", ["SET uht 1"])
  shop.run("cy", ["SET milk 1", "ESSENTIAL milk", "SUBS milk uht"])
  shop.deliver(["uht 2", "powder 1"])
  expect shop.box_line("cy", "milk") == "0 of 1, and instead 1 uht"
  expect shop.box_line("ann", "uht") == "1"

  // Ann's turn is before Bob's.
  expect shop.box_line("ann", "milk") == "0 of 1, and instead 1 powder"
  expect shop.box_line("bob", "milk") == "0 of 1"
}

test "a box doesn't get uht for two of its lines while another household waits for one" {
  var shop = shop_without_milk()
  shop.run("keeper", ["ITEM cream x"])
  shop.run("ann", ["SET cream 1", "ESSENTIAL cream", "SUBS cream uht"])
  shop.run("cy", ["SET milk 1", "ESSENTIAL milk", "SUBS milk uht"])
  shop.deliver(["uht 2", "powder 1"])
  expect shop.box_line("cy", "milk") == "0 of 1, and instead 1 uht"

  expect shop.send("keeper", "SHARES uht").count("  ann: 1 instead of ") == 1
  expect not shop.send("keeper", "REVIEW").contains("left over")
}

test "a box may have two of a substitute when nobody is left waiting" {
  var shop = shop_without_milk()
  shop.run("ann", ["SET uht 1"])
  shop.deliver(["uht 2", "powder 1"])
  expect shop.box_line("ann", "uht") == "1"
  expect shop.box_line("ann", "milk") == "0 of 1, and instead 1 uht"
  expect shop.box_line("bob", "milk") == "0 of 1, and instead 1 powder"
}

test "one box doesn't get uht for three optional lines while another gets none" {
  var shop = new_shop()
  for item in ["cream", "milk", "yoghurt"] {
    shop.run("keeper", ["ITEM {item} x"])
    shop.run("ann", ["SET {item} 1", "SUBS {item} uht"])
  }

  shop.run("bob", ["SET milk 1", "SUBS milk uht"])
  count = each(1..5)
  shop.deliver(["uht {count}"])
  for at, (name, item) in [("ann", "yoghurt"), ("bob", "milk"), ("ann", "milk"), ("ann", "cream")] {
    expect shop.box_line(name, item).ends_with("instead 1 uht") == (at < count)
  }
}

test "a line that waits for its best substitute doesn't take its next best ahead of others" {
  var shop = new_shop()
  shop.run("ann", ["SET milk 1", "SUBS milk uht powder", "SET uht 1"])
  shop.run("bob", ["SET milk 1", "SUBS milk uht"])
  shop.run("cy", ["SET milk 1", "SUBS milk powder"])
  (powder, anns_milk) = each((1, "0 of 1"), (2, "0 of 1, and instead 1 powder"))
  shop.deliver(["uht 2", "powder {powder}"])
  expect shop.box_line("bob", "milk") == "0 of 1, and instead 1 uht"
  expect shop.box_line("cy", "milk") == "0 of 1, and instead 1 powder"
  expect shop.box_line("ann", "uht") == "1"
  expect shop.box_line("ann", "milk") == anns_milk

  reason = "    1 not filled: there was no more uht or powder to spare\n"
  expect shop.send("ann", "PACKING").contains(reason) == (powder == 1)
}

test "an optional line waits for a substitute that its box has by its own order" {
  var shop = new_shop()
  shop.run("ann", ["SET uht 1", "SET milk 1", "SUBS milk uht"])
  shop.run("bob", ["SET milk 1", "SUBS milk uht"])
  shop.deliver(["uht 2"])
  expect shop.send("keeper", "SHARES uht").contains("): 1\n  bob: 1 instead of milk\nOK")
}
