// How the week's draw settles ties, as the commands show it.
import ./helpers { everyone, new_shop }
import ./words { Name }

test "two neighbours in the alphabet go without about as often, whoever else is on the line" {
  var shop = new_shop()
  for name in everyone[..2] { shop.run(name, ["SET milk 1", "ESSENTIAL milk"]) }

  others = each(19, 0)
  for n in 0..others {
    shop.run("keeper", ["ENROL h{n}"])
    shop.run(Name("h{n}"), ["SET tea 1"])
  }

  var anns = List<Int>(), bobs = List<Int>()
  for week in 1..=42 {
    shop.deliver(["milk {2 - week % 2}", "tea {others}"])
    if shop.box_line("bob", "milk") != "1" { anns.push(week) }
    if shop.box_line("ann", "milk") != "1" { bobs.push(week) }
  }

  expect anns == [1, 5, 9, 11, 13, 19, 21, 29, 33, 35, 41]
  expect bobs == [3, 7, 15, 17, 23, 25, 27, 31, 37, 39]
}

test "tied households take their turns in the order of that week's lots" {
  var shop = new_shop()
  shop.run("keeper", ["ENROL di"])
  for name in everyone + ["di"] { shop.run(name, ["SET milk 1"]) }
  for count in [4, 4, 4, 2] { shop.deliver(["milk {count}"]) }

  for at, shares in [
    "  ann: 1\n  bob: 1\n  cy: 1\n  di: 1\n",
    "  bob: 1\n  cy: 1\n  di: 1\n  ann: 1\n",
    "  di: 1\n  bob: 1\n  cy: 1\n  ann: 1\n",
    "  bob: 1\n  ann: 1\n  cy: 0 of 1\n  di: 0 of 1\n",
  ] {
    week = at + 1
    expect shop.send("keeper", "SHARES milk {week}") == "{shares}OK milk, week {week}, confirmed"
  }
}

test "the draw settles a tie for a substitute, even between lines for different items" {
  var shop = new_shop()
  mark = each("ESSENTIAL", "OPTIONAL")
  shop.run("keeper", ["ITEM cream x"])
  shop.run("ann", ["SET milk 1", "{mark} milk", "SUBS milk uht"])
  shop.run("bob", ["SET cream 1", "{mark} cream", "SUBS cream uht"])
  for _ in 0..2 { shop.deliver(["milk 1", "cream 1"]) }

  shop.deliver(["uht 1"])
  expect shop.send("keeper", "SHARES uht") == "  bob: 1 instead of cream\nOK uht, week 3, confirmed"
}
