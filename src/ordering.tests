import ./helpers { new_shop }

test "a household builds up its own order" {
  var shop = new_shop()
  expect shop.send("ann", "SET milk 2") == "OK milk: 2 a week (week 1)"
  expect shop.send("ann", "ESSENTIAL milk") == "OK milk: 2 a week, essential (week 1)"
  expect shop.send("ann", "SUBS milk uht powder")
    == "OK milk: 2 a week, essential, or else uht or powder (week 1)"
  shop.run("ann", ["SET bread 1", "SET tea 1", "DROP tea", "OPTIONAL milk", "SUBS milk"])
  expect shop.send("ann", "ORDER") == "  bread: 1 a week\n  milk: 2 a week\nOK 2 items (week 1)"
  expect shop.send("bob", "ORDER") == "OK 0 items (week 1)"
}

test "a quantity of 0 keeps an item's mark and substitutes, and DROP clears them" {
  var shop = new_shop()
  expect shop.send("ann", "SET milk 007") == "OK milk: 7 a week (week 1)"
  shop.run("ann", ["ESSENTIAL milk", "SUBS milk uht"])
  expect shop.send("ann", "SET milk 0") == "OK milk: 0 a week, essential, or else uht (week 1)"
  expect shop.send("keeper", "DELIST uht").starts_with("ERR in_use")

  shop.run("ann", ["DROP milk"])
  expect shop.send("ann", "SET milk 1") == "OK milk: 1 a week (week 1)"
  shop.run("keeper", ["DELIST uht"])
}

test "one-week changes can be undone, one at a time or all together" {
  var shop = new_shop()
  shop.run("ann", ["SET milk 2", "ESSENTIAL milk", "SET bread 1"])
  standing = shop.send("ann", "ORDER")

  expect shop.send("ann", "ONCE milk 5")
    == "OK milk: 2 a week, 5 this week only, essential (week 1)"
  expect shop.send("ann", "USUAL milk") == "OK milk: 2 a week, essential (week 1)"
  shop.run("ann", ["ONCE tea 1", "SKIP"])
  expect shop.send("ann", "ORDER").starts_with("  bread: 1 a week, 0 this week only\n")
  shop.run("ann", ["USUAL"])
  expect shop.send("ann", "ORDER") == standing
}

test "a skipped week stays empty when the standing order grows" {
  var shop = new_shop()
  shop.run("ann", ["SET milk 2", "SKIP", "SET tea 4", "DROP milk", "SET milk 3"])
  shop.run("bob", ["SKIP", "SET bread 1"])
  shop.run("keeper", ["CLOSE 1"])
  expect shop.send("keeper", "TOTALS 1") == "OK 0 items (week 1, closed)"
  expect shop.send("keeper", "TOTALS 2").lines() == [
    "  bread: 1 ordered",
    "  milk: 3 ordered",
    "  tea: 4 ordered",
    "OK 3 items (week 2, still open)",
  ]
}

test "ONCE and USUAL still reach an item that was added after SKIP" {
  var shop = new_shop()
  shop.run("ann", ["SKIP"])
  expect shop.send("ann", "SET tea 4") == "OK tea: 4 a week, 0 this week only (week 1)"
  (line, wanted) = each(("ONCE tea 1", 1), ("USUAL tea", 4), ("USUAL", 4))
  shop.run("ann", [line])
  expect shop.send("keeper", "TOTALS").starts_with("  tea: {wanted} ordered\n")
}

test "SKIP ends at the cutoff, or with USUAL" {
  var shop = new_shop()
  shop.run("ann", ["SKIP"])
  if each(true, false) { shop.run("keeper", ["CLOSE 1"]) } else { shop.run("ann", ["USUAL"]) }
  expect shop.send("ann", "SET tea 4").starts_with("OK tea: 4 a week (week ")
}

test "sending a change twice is the same as sending it once" {
  var shop = new_shop()
  shop.run("ann", ["SET milk 2"])
  line = each("SET milk 3", "ONCE milk 1", "DROP milk", "ESSENTIAL milk", "SUBS milk uht", "SKIP")
  first = (shop.send("ann", line), shop.send("ann", "ORDER"))
  expect (shop.send("ann", line), shop.send("ann", "ORDER")) == first
}

test "a rejected change is told why" {
  var shop = new_shop()
  shop.run("ann", ["SET milk 2"])
  for (line, refusal) in [
    ("SET milk", "usage: SET item quantity"),
    ("SET milk -1", "usage: a quantity is a whole number from 0 to 999"),
    ("ONCE milk 1000", "usage: a quantity is a whole number from 0 to 999"),
    ("SET caviar 1", "missing: no item is called caviar, try ITEMS"),
    ("ESSENTIAL tea", "missing: tea isn't on your order, so SET it first"),
    ("SUBS tea milk", "missing: tea isn't on your order, so SET it first"),
    ("SUBS milk caviar", "missing: no item is called caviar, try ITEMS"),
    ("SUBS milk milk", "usage: milk is named twice"),
    ("SUBS milk uht uht", "usage: uht is named twice"),
    ("SUBS milk a b c d e f", "full: an item can have 5 substitutes"),
  ] {
    expect shop.send("ann", line) == "ERR {refusal}"
  }
}

test "a full order can still be changed, but can't grow" {
  var shop = new_shop()
  for number in 0..max_lines {
    shop.run("keeper", ["ITEM item-{number} x"])
    shop.run("ann", ["SET item-{number} 1"])
  }

  expect shop.send("ann", "ONCE milk 1") == "ERR full: an order holds 200 items"
  shop.run("ann", ["SET item-0 0", "SET milk 1", "SET milk 2"])
}

test "a household that takes a removed one's name doesn't get its order" {
  var shop = new_shop()
  shop.run("ann", ["SET milk 2"])
  shop.run("keeper", ["REMOVE ann", "ENROL ann"])
  expect shop.send("ann", "ORDER") == "OK 0 items (week 1)"
}
