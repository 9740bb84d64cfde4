import ./helpers { new_shop }

test "ITEMS shows a price, which ITEM keeps and DELIST clears" {
  var shop = new_shop()
  expect shop.send("keeper", "price Milk 4.50") == "OK milk: $4.50"
  expect shop.send("keeper", "ITEM milk 2 L") == "OK milk: 2 L"
  expect shop.send("ann", "ITEMS m") == "  milk: 2 L ($4.50)\nOK 1 item"

  shop.run("keeper", ["DELIST milk", "ITEM milk 2 L"])
  expect shop.send("ann", "ITEMS m") == "  milk: 2 L\nOK 1 item"
}

test "only a listed item can be priced, and only with an amount" {
  var shop = new_shop()
  for amount in ["4.5", "-1.00", "100000.00", "", "1.00 each"] {
    expect shop.send("keeper", "PRICE milk {amount}").starts_with("ERR usage")
  }

  expect shop.send("keeper", "PRICE nosuch 1.00").starts_with("ERR missing")
}

test "ORDER ends with this week's cost, if something is wanted and all of it has a price" {
  var shop = new_shop()
  shop.run("keeper", ["PRICE milk 4.50"])
  expect shop.send("ann", "ORDER") == "OK 0 items (week 1)"

  shop.run("ann", ["SET milk 2", "ONCE milk 4", "SUBS milk uht", "SET tea 1"])
  expect not shop.send("ann", "ORDER").contains("about")
  shop.run("ann", ["ONCE tea 0"])
  expect shop.send("ann", "ORDER").ends_with("\n  about $18.00 this week\nOK 2 items (week 1)")

  shop.run("ann", ["SKIP"])
  expect not shop.send("ann", "ORDER").contains("about")
  shop.run("keeper", ["PRICE tea 0.00"])
  shop.run("ann", ["USUAL tea"])
  expect shop.order_lines("ann").last() == "  about $0.00 this week"
  shop.run("ann", ["USUAL", "SET bread 3"])
  shop.run("keeper", ["PRICE bread 0.10"])
  expect shop.order_lines("ann").last() == "  about $9.30 this week"
}
