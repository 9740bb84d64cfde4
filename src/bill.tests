import ./helpers { new_shop, TestShop }

// Ann is to get 1 milk, with 2 uht and 1 powder instead, no bread and 2 tea. Bob is to get nothing.
fn short_week() -> TestShop {
  var shop = new_shop()
  shop.run("ann", ["SET tea 2", "SET milk 5", "SUBS milk uht bread powder", "SET bread 1"])
  shop.run("bob", ["SET bread 1", "ESSENTIAL bread"])
  shop.run("keeper", ["CLOSE 1"])
  for count in ["milk 1", "uht 2", "powder 1", "tea 9"] { shop.run("keeper", ["ARRIVED {count}"]) }

  shop
}

fn set_prices(edit shop: TestShop) {
  for price in ["milk 4.50", "uht 2.00", "powder 9.99", "bread 3.00", "tea 0.00"] {
    shop.run("keeper", ["PRICE {price}"])
  }
}

test "a list ends with a bill for what was packed" {
  var unbilled = short_week(), shop = short_week()
  set_prices(edit shop)
  unbilled.run("keeper", ["PROPOSE"])
  shop.run("keeper", ["PROPOSE"])
  bill = """
      1 milk at $4.50: $4.50
      2 uht for milk at $2.00: $4.00
      1 powder for milk at $9.99: $9.99
      2 tea at $0.00: $0.00
      total $18.49
    OK ann
    """
  expect shop.send("keeper", "BOX ann")
    == unbilled.send("keeper", "BOX ann").replace("OK ann", bill)
  expect shop.send("keeper", "BOX bob").contains("you list no substitutes\n  total $0.00\nOK")
}

test "each box line of a proposal ends with its total" {
  var shop = short_week()
  set_prices(edit shop)
  proposal = shop.send("keeper", "PROPOSE")
  expect proposal.lines().filter(line => line.starts_with("  box ")) == [
    "  box ann: 6 of 8, 3 substituted, $18.49",
    "  box bob: 0 of 1, nothing for essential bread, $0.00",
  ]
  expect shop.send("keeper", "REVIEW") == proposal
}

test "a confirmed bill stays as it was, whatever happens to the catalog" {
  var shop = short_week()
  set_prices(edit shop)
  shop.run("keeper", ["PROPOSE"])
  reviewed = shop.send("keeper", "BOX ann")
  shop.run("keeper", ["CONFIRM 1", "PRICE milk 0.01"])
  shop.run("ann", ["DROP milk"])
  shop.run("keeper", ["DELIST uht"])
  expect shop.send("ann", "PACKING") == reviewed.replace("proposal 1, not confirmed", "confirmed")
}

test "a week that was confirmed with no prices never gets a bill" {
  var shop = short_week()
  shop.run("keeper", ["PROPOSE", "CONFIRM 1"])
  set_prices(edit shop)
  expect not (shop.send("ann", "PACKING") + shop.send("keeper", "REVIEW")).contains("$")
}

// ## What a substitute costs

// Bob ordered 4 beef, which Ann lists for three cheap essentials.
fn beef_week() -> TestShop {
  var shop = new_shop()
  shop.run("keeper", ["ITEM beef x", "PRICE beef 30.00"])
  shop.run("bob", ["SET beef 4", "ESSENTIAL beef"])
  for item in ["gum", "mints", "salt"] {
    shop.run("keeper", ["ITEM {item} x", "PRICE {item} 1.00"])
    shop.run("ann", ["SET {item} 1", "ESSENTIAL {item}", "SUBS {item} beef"])
  }

  shop.run("keeper", ["CLOSE 1"])
  shop
}

test "a substitute costs its own price for the week" {
  var shop = beef_week()
  shop.run("keeper", ["PRICE beef {each("30.00", "35.00")}", "ARRIVED beef 4"])
  expect shop.send("keeper", "PROPOSE")
    .contains("  box ann: 3 of 3, 3 substituted, $90.00\n  box bob: 1 of 4, $30.00\n")
  shop.run("keeper", ["CONFIRM 1"])
  expect shop.send("ann", "PACKING").contains("on your list\n  1 beef for gum at $30.00: $30.00\n")
  expect shop.send("keeper", "BALANCES") == "  ann: $90.00\n  bob: $30.00\nOK $120.00 in all"
}

test "in a week that an earlier release closed, no substitute costs more than its item" {
  var shop = short_week()
  shop.state.first_uncapped_week = none
  set_prices(edit shop)
  shop.run("keeper", ["CLOSE 2", "PROPOSE"])
  expect shop.send("keeper", "BOX ann")
    .contains("  2 uht for milk at $2.00: $4.00\n  1 powder for milk at $4.50: $4.50\n")
}

test "an earlier release's weeks keep their billing, confirmed or not, and the next one doesn't" {
  var shop = beef_week()
  shop.run("keeper", ["CLOSE 2"])
  shop.state.first_uncapped_week = none
  shop.run("keeper", ["ARRIVED beef 4", "PROPOSE", "CONFIRM 1", "ARRIVED beef 4 2", "PROPOSE"])
  expect shop.send("keeper", "BOX ann 2").contains("  total $3.00\n")

  shop.run("keeper", ["PRICE beef 20.00"])
  expect shop.send("keeper", "PROPOSE").contains(", $3.00\n  box bob: 1 of 4, $20.00\n")
  shop.run("keeper", ["CONFIRM 3", "CLOSE 3", "ARRIVED beef 4"])
  expect shop.send("keeper", "PROPOSE").contains(", $60.00\n  box bob: 1 of 4, $20.00\n")
  shop.run("keeper", ["CLOSE 4", "CONFIRM 4"])
  for week in 1..=2 {
    expect shop.send("ann", "PACKING {week}").contains("  total $3.00\n")
  }

  expect shop.send("ann", "ACCOUNT").ends_with("balance $66.00")
}

type Few = Int where 0 <= it <= 3

data Wish { wanted: Few, is_essential: Bool, substitute: Few }
data Stock { count: Few, at_cutoff: Amount, later: Amount }

test "the bills add up to the worth of the goods that were packed, whatever they stood in for" (
  wishes: [[Wish; 4]; 2],
  stocks: [Stock; 4],
) {
  items: List<Item> = ["milk", "powder", "tea", "uht"]
  names: List<words.Name> = ["ann", "bob"]
  var shop = new_shop()
  for at, item in items {
    shop.run("keeper", ["PRICE {item} {stocks[at].at_cutoff}"])
    for who, name in names {
      wish = wishes[who][at]
      if wish.wanted == 0 { continue }
      shop.run(name, ["SET {item} {wish.wanted}"])
      if wish.is_essential { shop.run(name, ["ESSENTIAL {item}"]) }
      if wish.substitute != at { shop.run(name, ["SUBS {item} {items[wish.substitute]}"]) }
    }
  }

  shop.run("keeper", ["CLOSE 1"])
  for at, item in items {
    shop.run("keeper", ["PRICE {item} {stocks[at].later}", "ARRIVED {item} {2 * stocks[at].count}"])
  }

  shop.run("keeper", ["PROPOSE", "CONFIRM 1"])
  shares = shop.state.lists.all().values().flat_map(list => list.shares())
  var worth = Dollars(0)
  for at, item in items {
    for share in shares {
      units = (share.instead.get(item) else 0) + if share.need.item == item { share.own } else { 0 }
      worth += min(stocks[at].at_cutoff, stocks[at].later) * units
    }
  }

  expect shop.send("keeper", "BALANCES").lines().last() == "OK ${worth} in all"
}
