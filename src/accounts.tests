import ./helpers { new_shop, TestShop }

test "a reference is used once in each account, and sending it again changes nothing" {
  var shop = new_shop()
  expect shop.send("keeper", "PAID ann 20.00 r1") == "OK ann: balance -$20.00"
  expect shop.send("keeper", "CHARGE ann 0.00 r2") == "OK ann: balance -$20.00"
  expect shop.send("keeper", "CHARGE bob 1.00 r1") == "OK bob: balance $1.00"

  shop.now += 48h
  before = shop.send("ann", "ACCOUNT")
  for line in ["paid Ann 20.00 R1", "CHARGE ann 0.00 r2"] {
    expect shop.send("keeper", line) == "OK ann: balance -$20.00, already entered"
  }

  expect shop.send("keeper", "PAID ann 20.01 r1") == "ERR exists: ann already has paid r1: -$20.00"
  for line in ["CHARGE ann 20.00 r1", "PAID ann 0.00 r2"] {
    expect shop.send("keeper", line).starts_with("ERR exists")
  }

  expect shop.send("ann", "ACCOUNT") == before
}

test "an account's commands need a household, an amount and a reference that are well formed" {
  var shop = new_shop()
  for line in ["PAID zed 1.00 r1", "CHARGE zed 1.00 r1", "STATEMENT zed", "STATEMENT all"] {
    expect shop.send("keeper", line).starts_with("ERR missing")
  }

  for line in [
    "PAID ann 1.00",
    "PAID ann 1 r1",
    "CHARGE ann -1.00 r1",
    "PAID ann 1.00 r#1",
    "PAID ann 1.00 {"r".repeat(33)}",
    "STATEMENT",
    "STATEMENT ann 5",
    "BALANCES ann",
  ] {
    expect shop.send("keeper", line).starts_with("ERR usage")
  }

  expect shop.send("ann", "ACCOUNT bob") == "ERR usage: ACCOUNT [ALL]"
}

test "entries have their dates in the shop's zone, and keep their order if the clock goes back" {
  var shop = new_shop()
  shop.now += 14h  // It's midnight in Darwin, and still the 4th in UTC.
  shop.run("keeper", ["CHARGE ann 2.00 freight"])
  shop.now -= 1s
  shop.run("keeper", ["PAID ann 0.00 a"])
  expect shop.send("ann", "ACCOUNT").lines() == [
    "  2027-01-05 charged freight: $2.00",
    "  2027-01-04 paid a: $0.00",
    "OK ann: balance $2.00",
  ]
  expect shop.send("keeper", "STATEMENT ann") == shop.send("ann", "ACCOUNT")
  expect shop.send("bob", "ACCOUNT") == "OK bob: balance $0.00"
}

test "the entries before the last 20 are brought forward, even if they come to nothing" {
  var shop = new_shop()
  shop.run("keeper", ["PAID ann 1.00 a", "CHARGE ann 1.00 b"])
  for n in 3..=20 { shop.run("keeper", ["CHARGE ann 0.10 c{n}"]) }

  expect shop.send("ann", "ACCOUNT") == shop.send("ann", "account all")
  for (n, sum, first) in [(21, "-$1.00", "b: $1.00"), (22, "$0.00", "c3: $0.10")] {
    shop.run("keeper", ["CHARGE ann 0.10 c{n}"])
    lines = shop.send("ann", "ACCOUNT")
    expect lines.starts_with("  brought forward: {sum}\n  2027-01-04 charged {first}\n")
    expect lines.lines().size == 22
  }

  all = shop.send("keeper", "STATEMENT ann ALL")
  expect all.starts_with("  2027-01-04 paid a: -$1.00\n") and all.lines().size == 23
}

test "BALANCES lists the accounts that aren't at zero, by name" {
  var shop = new_shop()
  expect shop.send("keeper", "BALANCES") == "OK $0.00 in all"
  shop.run("keeper", ["CHARGE cy 99999.99 a", "CHARGE cy 0.01 b", "PAID ann 0.50 a"])
  shop.run("keeper", ["CHARGE bob 1.00 a", "PAID bob 1.00 b"])
  expect shop.send("keeper", "BALANCES") == "  ann: -$0.50\n  cy: $100000.00\nOK $99999.50 in all"
}

// ## Removed households

test "a removed household's account stays, and its name is in use until that's at zero" {
  var shop = new_shop()
  shop.run("keeper", ["REMOVE bob"])
  expect shop.send("keeper", "STATEMENT bob") == "OK bob: balance $0.00"

  (first, second, balance) = each(("CHARGE", "PAID", "$0.01"), ("PAID", "CHARGE", "-$0.01"))
  shop.run("keeper", ["{first} bob 0.01 a"])
  expect shop.send("keeper", "BALANCES") == "  bob (removed): {balance}\nOK {balance} in all"
  expect shop.send("keeper", "ENROL bob")
    == "ERR in_use: bob was removed, but has a balance of {balance}"

  shop.run("keeper", ["{second} bob 0.01 b", "ENROL bob"])
  expect shop.send("bob", "ACCOUNT ALL") == "OK bob: balance $0.00"
  expect shop.send("keeper", "PAID bob 5.00 a") == "OK bob: balance -$5.00"
  expect shop.send("keeper", "BALANCES") == "  bob: -$5.00\nOK -$5.00 in all"
  expect shop.state.entries.size() == 3
}

test "a name is in use while there are prices, and its household awaits a box" {
  var shop = new_shop()
  shop.run("bob", ["SET milk 1", "SKIP"])
  shop.run("cy", ["SET milk 0", "SET tea 1", "SKIP"])
  shop.run("keeper", ["PRICE bread 1.00", "CLOSE 1", "REMOVE cy", "CLOSE 2", "REMOVE bob"])
  expect shop.send("keeper", "ENROL bob")
    == "ERR in_use: bob was removed, but has still to be billed for week 2"
  shop.run("keeper", ["ENROL cy", "DELIST bread", "ENROL bob"])

  // The box isn't this Bob's.
  shop.run("keeper", ["PRICE milk 1.00", "REMOVE bob", "ENROL bob"])
}

// ## Bills

// Week 1 is closed with no prices, and the 3 milk that Bob wants have come.
fn bobs_milk() -> TestShop {
  var shop = new_shop()
  shop.run("bob", ["SET milk 3"])
  shop.run("keeper", ["CLOSE 1", "ARRIVED milk 3"])
  shop
}

test "CONFIRM charges a total above zero, once, with that day's date" {
  var shop = bobs_milk()
  shop.run("keeper", ["PRICE milk 1.10", "PROPOSE"])
  expect shop.send("keeper", "BALANCES") == "OK $0.00 in all"

  shop.now += 24h
  shop.run("keeper", ["CONFIRM 1", "CONFIRM 1"])
  shop.run("keeper", ["CLOSE 2", "ARRIVED milk 3", "PRICE milk 0.00", "PROPOSE", "CONFIRM 2"])
  expect shop.send("bob", "ACCOUNT") == "  2027-01-05 week 1: $3.30\nOK bob: balance $3.30"
}

test "a box whose name was reused before there were prices is charged to nobody" {
  var shop = bobs_milk()
  shop.run("keeper", ["REMOVE bob", "ENROL bob", "PRICE milk 1.00"])
  if each(false, true) { shop.run("keeper", ["REMOVE bob"]) }
  expect shop.send("keeper", "PROPOSE").contains("  box bob: 3 of 3, $3.00\n")
  shop.run("keeper", ["CONFIRM 1"])
  expect shop.send("keeper", "STATEMENT bob") == "OK bob: balance $0.00"
}

test "a household that an earlier release removed is still charged for its box" {
  var shop = bobs_milk()
  shop.run("keeper", ["REMOVE bob", "REMOVE cy", "PRICE milk 1.00"])
  shop.state.removed.clear()
  expect shop.send("keeper", "STATEMENT cy").starts_with("ERR missing")
  expect shop.send("keeper", "STATEMENT bob") == "OK bob: balance $0.00"
  expect shop.send("keeper", "ENROL bob").starts_with("ERR in_use")

  shop.run("keeper", ["PROPOSE", "CONFIRM 1"])
  expect shop.send("keeper", "BALANCES") == "  bob (removed): $3.00\nOK $3.00 in all"
  shop.run("keeper", ["PAID bob 3.00 r1", "ENROL bob"])
}

test "the largest box is billed to the cent" {
  var shop = new_shop()
  for n in 0..200 {
    shop.run("keeper", ["ITEM i{n} x", "PRICE i{n} 99999.99"])
    shop.run("ann", ["SET i{n} 999"])
  }

  expect shop.order_lines("ann").last() == "  about $19979998002.00 this week"
  shop.run("keeper", ["CLOSE 1"])
  for n in 0..200 { shop.run("keeper", ["ARRIVED i{n} 999"]) }

  shop.run("keeper", ["PROPOSE", "CONFIRM 1"])
  expect shop.send("keeper", "PAID ann 0.01 r1") == "OK ann: balance $19979998001.99"
}

test "entries outlast their weeks, and a PRICE that's first after a cutoff waits for the next" {
  var shop = new_shop()
  shop.run("ann", ["SET milk 1"])
  shop.run("keeper", ["PRICE milk 1.00"])
  for week in 1..=22 {
    shop.run("keeper", ["CLOSE {week}", "ARRIVED milk 1 {week}", "PROPOSE", "CONFIRM {week}"])
  }

  entries = List.filled_by(22, at => "  2027-01-04 week {at + 1}: $1.00\n")
  expect shop.send("ann", "ACCOUNT")
    == "  brought forward: $2.00\n{entries[2..].join("")}OK ann: balance $22.00"
  expect shop.send("ann", "ACCOUNT ALL") == "{entries.join("")}OK ann: balance $22.00"
  expect shop.send("ann", "PACKING 1").starts_with("ERR missing")
  expect shop.state.billed_prices.size() == 13

  shop.run("keeper", ["CUTOFF 2027-01-04 11:00"])
  shop.now += 1h
  shop.run("keeper", ["PRICE milk 9.00", "CLOSE 24"])
  for (week, total) in [(23, "$1.00"), (24, "$9.00")] {
    shop.run("keeper", ["ARRIVED milk 1 {week}", "PROPOSE", "CONFIRM {week}"])
    expect shop.send("ann", "PACKING").contains("\n  total {total}\n")
  }
}

test "an earlier release's proposal charges nothing, unless a price withdraws it" {
  var shop = new_shop()
  shop.run("ann", ["SET milk 2", "ONCE milk 4", "SUBS milk uht"])
  shop.run("bob", ["SET milk 3", "ESSENTIAL milk"])
  shop.run("keeper", ["CLOSE 1", "ARRIVED milk 3 1", "ARRIVED uht 2 1", "PROPOSE"])
  shop.state.cutoff_prices.clear()  // That release had no such table.
  expect not shop.send("keeper", "BOX ann").contains("$")

  if each(true, false) {
    shop.run("keeper", ["CONFIRM 1"])
    expect shop.send("keeper", "BALANCES") == "OK $0.00 in all"
  } else {
    shop.run("keeper", ["PRICE milk 4.50", "PRICE uht 2.00"])
    expect shop.send("keeper", "CONFIRM 1").starts_with("ERR stale")
    expect shop.send("keeper", "PROPOSE")
      .ends_with(", $8.50\n  box bob: 2 of 3, $9.00\nOK week 1, proposal 2, not confirmed")
  }
}
