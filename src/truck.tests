import ./helpers { new_shop }

test "the totals follow the open week, and then stay as they were at the cutoff" {
  var shop = new_shop()
  shop.run("ann", ["SET milk 2", "SET tea 1", "ONCE tea 0"])
  shop.run("bob", ["SET milk 1", "ONCE milk 4"])
  expect shop.send("keeper", "TOTALS") == "  milk: 6 ordered\nOK 1 item (week 1, still open)"

  shop.run("keeper", ["CLOSE 1"])
  expect shop.send("keeper", "TOTALS") == "  milk: 6 ordered\nOK 1 item (week 1, closed)"
  expect shop.send("keeper", "TOTALS 2")
    == "  milk: 3 ordered\n  tea: 1 ordered\nOK 2 items (week 2, still open)"
  expect shop.send("keeper", "TOTALS 3") == "ERR missing: week 3 hasn't opened"
}

test "what arrived is entered after the cutoff, and can be corrected" {
  var shop = new_shop()
  shop.run("ann", ["SET milk 2"])
  expect shop.send("keeper", "ARRIVED milk 2") == "ERR early: week 1 is still taking orders"

  shop.run("keeper", ["CLOSE 1", "CLOSE 2", "ARRIVED milk 10", "ARRIVED uht 3"])
  expect shop.send("keeper", "ARRIVED milk 1") == "OK milk: 1 arrived (week 1)"
  expect shop.send("keeper", "ARRIVED caviar 1").starts_with("ERR missing")
  expect shop.send("keeper", "ARRIVED milk 1000001").starts_with("ERR usage")
  expect shop.send("keeper", "TOTALS")
    == "  milk: 2 ordered, 1 arrived\n  uht: 0 ordered, 3 arrived\nOK 2 items (week 1, closed)"
}
