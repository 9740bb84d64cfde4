// How this week's misses move a household's turn, as the commands show it.
import ./helpers { everyone, new_shop, TestShop }

const the_six: List<Text> = ["bread", "eggs", "flour", "milk", "rice", "tea"]

// Each household orders 1 of each of the six.
fn shop_of_six(is_essential: Bool) -> TestShop {
  var shop = new_shop()
  for item in the_six {
    shop.run("keeper", ["ITEM {item} x"])
    for name in everyone {
      shop.run(name, ["SET {item} 1"])
      if is_essential { shop.run(name, ["ESSENTIAL {item}"]) }
    }
  }

  shop
}

// Delivers that many of each of the six, and returns what each household went without.
fn deliver_six(edit shop: TestShop, count: Int) -> List<Text> {
  arrivals = the_six.map(item => "{item} {count}")
  shop.deliver(arrivals.map(arrival => arrival[..]))
  everyone.map(name => the_six.filter(item => shop.box_line(name, item) != "1").join(" "))
}

test "a short truck's misses are spread over the boxes, whether or not they're essentials" {
  var shop = shop_of_six(is_essential: each(true, false))
  expect deliver_six(edit shop, 2) == ["flour tea", "eggs rice", "bread milk"]
  expect shop.send("keeper", "REVIEW").count(": 4 of 6") == 3
  expect deliver_six(edit shop, 2) == ["bread milk", "flour tea", "eggs rice"]
}

test "misses are among the grounds for a turn, in the order that they count" {
  var shop = shop_of_six(is_essential: true)
  _ = deliver_six(edit shop, 2)
  expect shop.send("keeper", "SHARES eggs").lines() == [
    "  cy (essential, missed something else this week): 1",
    "  ann (essential): 1",
    "  bob (essential): 0 of 1",
    "OK eggs, week 1, confirmed",
  ]
  expect shop.send("ann", "PACKING")
    .contains("your turn was 3 of 3 (essential, missed something else this week)\n")
  expect shop.send("keeper", "BOX ann") == shop.send("ann", "PACKING")

  _ = deliver_six(edit shop, 2)
  expect shop.send("keeper", "SHARES eggs").lines() == [
    "  bob (essential, short of it last time): 1",
    "  ann (essential, missed something else this week, short of something else last time): 1",
    "  cy (essential, short of something else last time): 0 of 1",
    "OK eggs, week 2, confirmed",
  ]
  expect shop.send("keeper", "SHARES tea")
    .starts_with("  ann (essential, short of it last time, missed something else this week): 1\n")
}

test "a miss this week outranks being short of something else last time" {
  var shop = shop_of_six(is_essential: true)
  shop.run("keeper", ["ITEM jam x"])
  shop.run("ann", ["ONCE jam 1"])
  shop.run("bob", ["ONCE jam 1"])
  expect deliver_six(edit shop, 3) == ["", "", ""]
  expect deliver_six(edit shop, 2) == ["eggs rice", "flour tea", "bread milk"]
}

test "an essential counts only missed essentials, and an optional line only missed optional ones" {
  var shop = new_shop()
  shop.run("keeper", ["ITEM jam x"])
  for name in everyone[..2] { shop.run(name, ["SET milk 1"]) }

  shop.run("bob", ["SET jam 1"])
  is_milk_essential = each(true, false)
  is_jam_essential = each(true, false)
  if is_milk_essential {
    for name in everyone[..2] { shop.run(name, ["ESSENTIAL milk"]) }
  }

  if is_jam_essential { shop.run("bob", ["ESSENTIAL jam"]) }

  shop.deliver(["milk 1"])
  winner = if is_milk_essential == is_jam_essential { "bob" } else { "ann" }
  expect shop.box_line(winner, "milk") == "1"
}

test "a miss counts even if a substitute made up for it, and wins the next substitute too" {
  var shop = new_shop()
  is_essential = each(true, false)
  shop.run("bob", ["SET bread 1", "SUBS bread tea"])
  if is_essential { shop.run("bob", ["ESSENTIAL bread"]) }
  for name in everyone[..2] {
    shop.run(name, ["SET milk 1", "SUBS milk uht"])
    if is_essential { shop.run(name, ["ESSENTIAL milk"]) }
  }

  shop.deliver(["tea 1", "uht 1"])
  expect shop.box_line("bob", "bread") == "0 of 1, and instead 1 tea"
  expect shop.box_line("bob", "milk") == "0 of 1, and instead 1 uht"
}

test "misses are counted in the order that ITEMS lists" {
  var shop = new_shop()
  for item in ["b9", "ba", "b10", "b-z", "b"] {
    shop.run("keeper", ["ITEM {item} x"])
    for name in everyone[..2] { shop.run(name, ["SET {item} 1"]) }
  }

  listed = ["b", "b-z", "b10", "b9", "ba"]
  expect shop.send("keeper", "ITEMS b").starts_with(listed.map(item => "  {item}: x\n").join(""))
  shop.deliver(["b 1", "b-z 1", "b10 1", "b9 1", "ba 1"])
  for at, item in listed { expect shop.box_line(everyone[at % 2], item) == "1" }
}
