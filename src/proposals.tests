import ./helpers { draft_for, new_shop, TestShop }

// Week 1 is closed, and its truck is short of milk.
fn short_week() -> TestShop {
  var shop = new_shop()
  shop.run("ann", ["SET milk 2", "SUBS milk uht", "SET tea 1"])
  shop.run("bob", ["SET milk 3", "ESSENTIAL milk", "SET bread 1", "ESSENTIAL bread"])
  shop.run("keeper", ["CLOSE 1", "ARRIVED milk 3", "ARRIVED uht 4", "ARRIVED tea 1"])
  shop
}

test "the shopkeeper reviews a proposal as a whole, by item and by box" {
  var shop = short_week()
  expect shop.send("keeper", "PROPOSE").lines() == [
    "  item bread: 1 ordered, 0 arrived",
    "  item milk: 5 ordered, 3 arrived",
    "  item uht: 0 ordered, 4 arrived, 1 used instead, 3 left over",
    "  box ann: 3 of 3, 1 substituted",
    "  box bob: 2 of 4, nothing for essential bread",
    "OK week 1, proposal 1, not confirmed",
  ]
  expect shop.send("keeper", "REVIEW") == shop.send("keeper", "PROPOSE")
  expect shop.send("keeper", "SHARES milk").lines() == [
    "  bob (essential, missed something else this week): 2 of 3",
    "  ann: 1 of 2, and instead 1 uht",
    "OK milk, week 1, proposal 1, not confirmed",
  ]
  expect shop.send("keeper", "SHARES uht").starts_with("  ann: 1 instead of milk\nOK")
  expect shop.send("keeper", "BOX ann").starts_with("  milk: 1 of 2, and instead 1 uht\n")
  expect shop.send("keeper", "BOX cy") == "ERR missing: cy had no order in week 1"
}

test "correcting an arrival withdraws the proposal, but repeating one doesn't" {
  var shop = short_week()
  shop.run("keeper", ["PROPOSE", "ARRIVED milk 3", "ARRIVED bread 0", "REVIEW", "ARRIVED milk 2"])
  for line in ["REVIEW", "SHARES milk", "BOX ann"] {
    expect shop.send("keeper", line) == "ERR early: week 1 has no proposal, or it's out of date"
  }

  expect shop.send("keeper", "PROPOSE").ends_with("OK week 1, proposal 2, not confirmed")
  expect shop.send("keeper", "SHARES milk")
    .starts_with("  bob (essential, missed something else this week): 1 of 3\n")
}

test "a price withdraws the proposal even if it's put back, and the same lists get the next number" {
  var shop = new_shop()
  shop.run("ann", ["SET milk 4"])
  shop.run("keeper", ["PRICE milk 4.50", "CLOSE 1", "ARRIVED milk 4 1", "PROPOSE"])
  shop.run("keeper", ["DAMAGED ann milk 1 1", "PRICE milk 4.00", "PRICE milk 4.50"])
  for line in ["REVIEW", "BOX ann", "SHARES milk"] {
    expect shop.send("keeper", line) == "ERR early: week 1 has no proposal, or it's out of date"
  }

  for line in ["DAMAGED ann milk 1 2", "CONFIRM 2"] {
    expect shop.send("keeper", line) == "ERR stale: proposal 2 isn't the current one, try PROPOSE"
  }

  third = shop.send("keeper", "PROPOSE")
  expect third.ends_with("  box ann: 3 of 4, $13.50\nOK week 1, proposal 3, not confirmed")
  expect shop.send("keeper", "PROPOSE") == third
  expect shop.send("keeper", "SHARES mlik") == "OK mlik, week 1, proposal 3, not confirmed"
}

test "a draft is refused if its arrivals or its week have gone by" {
  var shop = short_week()
  expect begin(shop.state) is :divide
  draft = draft_for(shop.state)
  if each(true, false) {
    shop.run("keeper", ["ARRIVED milk 1"])
  } else {
    shop.run("keeper", ["PROPOSE", "CONFIRM 1", "CLOSE 2"])
  }

  expect finish(edit shop.state, draft) fails reply.Rejection { code: :stale, .. }
}

test "changes after the cutoff don't reach the division" {
  var shop = short_week(), untouched = short_week()
  shop.run("ann", ["SET milk 9", "ESSENTIAL milk", "SUBS milk powder"])
  shop.run("cy", ["SET milk 1"])
  expect shop.send("keeper", "PROPOSE") == untouched.send("keeper", "PROPOSE")
}

test "there's nothing to propose before the cutoff" {
  var shop = new_shop()
  expect shop.send("keeper", "PROPOSE") == "ERR early: week 1 is still taking orders"
}

// Closes the open week, divides these arrivals, and confirms the result.
fn deliver(edit shop: TestShop, arrivals: [Str]) {
  shop.run("keeper", ["CLOSE {shop.state.open_week}"])
  for arrival in arrivals { shop.run("keeper", ["ARRIVED {arrival}"]) }

  shop.run("keeper", ["PROPOSE"])
  shop.run("keeper", ["CONFIRM {shop.state.proposals_made}"])
}

test "a household sees the list that the shopkeeper reviewed, once it's confirmed" {
  var shop = short_week()
  shop.run("keeper", ["PROPOSE"])
  reviewed = shop.send("keeper", "BOX ann")
  expect shop.send("ann", "PACKING") == "ERR early: week 1 hasn't been packed yet"

  shop.run("keeper", ["CONFIRM 1"])
  expect shop.send("ann", "PACKING") == reviewed.replace("proposal 1, not confirmed", "confirmed")
  expect shop.send("keeper", "BOX ann") == shop.send("ann", "PACKING 1")
  expect shop.send("keeper", "ARRIVED milk 9") == "ERR early: week 2 is still taking orders"
}

test "only the current proposal can be confirmed, and confirming it again does nothing" {
  var shop = short_week()
  shop.run("keeper", ["CLOSE 2", "PROPOSE", "ARRIVED milk 1"])
  expect shop.send("keeper", "CONFIRM 1").starts_with("ERR stale")
  shop.run("keeper", ["PROPOSE"])
  expect shop.send("keeper", "CONFIRM 1").starts_with("ERR stale")

  shop.run("keeper", ["CONFIRM 2", "PROPOSE"])
  expect shop.send("keeper", "CONFIRM 2").starts_with("OK week 1 is confirmed")
  expect shop.send("keeper", "REVIEW").ends_with("OK week 2, proposal 3, not confirmed")
}

test "one unit a week goes to each household in turn, however much they ask for" {
  var shop = new_shop()
  shop.run("ann", ["SET milk 999"])
  shop.run("bob", ["SET milk 1"])
  shop.run("cy", ["SET milk 2"])
  for week in 0..7 {
    deliver(edit shop, ["milk 1"])
    name: words.Name = ["ann", "bob", "cy"][week % 3]
    expect shop.send(name, "PACKING").starts_with("  milk: 1")
  }
}

test "a household that was shorted goes first next time, even after weeks away" {
  var shop = new_shop()
  shop.run("ann", ["SET milk 1"])
  shop.run("bob", ["SET milk 1", "SET tea 1"])
  deliver(edit shop, ["milk 2"])
  for _ in 2..=4 {
    shop.run("bob", ["SKIP"])
    deliver(edit shop, ["milk 1"])
  }

  deliver(edit shop, ["milk 1", "tea 1"])  // Ann would win a tie in week 5.
  expect shop.send("keeper", "SHARES milk")
    .starts_with("  bob (short of something else last time): 1\n  ann: 0 of 1\n")
}

test "a household that takes a removed one's name gets neither its lists nor its turn" {
  var shop = short_week()
  shop.run("keeper", ["REMOVE bob", "ENROL bob", "PROPOSE", "CONFIRM 1"])
  expect shop.send("bob", "PACKING") == "ERR missing: bob had no order in week 1"
  shop.run("bob", ["SET milk 1"])
  deliver(edit shop, [])
  expect shop.send("keeper", "SHARES milk").contains("  bob: 0 of 1\n")
}

test "the last 13 packed weeks are kept" {
  var shop = new_shop()
  shop.run("ann", ["SET milk 1"])
  for _ in 0..14 { deliver(edit shop, ["milk 1"]) }

  expect shop.send("ann", "PACKING 2") == "  milk: 1\nOK ann, week 2, confirmed"
  expect shop.send("ann", "PACKING 1") == "ERR missing: week 1 is no longer kept"
  expect shop.send("keeper", "TOTALS 1") == "ERR missing: week 1 is no longer kept"
  expect shop.state.lists.size() == 13
    and shop.state.closed_orders.size() == 13
    and shop.state.arrivals.size() == 13
    and shop.state.cutoff_prices.size() == 13
}

// ## Substitutes in a whole box

// The line about an item in a household's box, without its reasons.
fn box_line(edit shop: TestShop, name: Str, item: Str) -> Text {
  box = shop.send("keeper", "BOX {name}")
  line = box.lines().first_where(line => line.starts_with("  {item}: ")) else panic("no such line")
  line.trim_prefix("  {item}: ")
}

// Milk is essential to Ann, who takes uht or powder for it, and to Bob, who only takes powder.
fn shop_without_milk() -> TestShop {
  var shop = new_shop()
  shop.run("ann", ["SET milk 1", "ESSENTIAL milk", "SUBS milk uht powder"])
  shop.run("bob", ["SET milk 1", "ESSENTIAL milk", "SUBS milk powder"])
  shop
}

test "a box with the uht that it ordered gets no more while another household waits for one" {
  var shop = shop_without_milk()
  shop.run("ann", ["SET uht 1"])
  shop.run("cy", ["SET milk 1", "ESSENTIAL milk", "SUBS milk uht"])
  deliver(edit shop, ["uht 2", "powder 1"])
  expect box_line(edit shop, "cy", "milk") == "0 of 1, and instead 1 uht"
  expect box_line(edit shop, "ann", "uht") == "1"

  // Ann's turn is before Bob's.
  expect box_line(edit shop, "ann", "milk") == "0 of 1, and instead 1 powder"
  expect box_line(edit shop, "bob", "milk") == "0 of 1"
}

test "a box doesn't get uht for two of its lines while another household waits for one" {
  var shop = shop_without_milk()
  shop.run("keeper", ["ITEM cream x"])
  shop.run("ann", ["SET cream 1", "ESSENTIAL cream", "SUBS cream uht"])
  shop.run("cy", ["SET milk 1", "ESSENTIAL milk", "SUBS milk uht"])
  deliver(edit shop, ["uht 2", "powder 1"])
  expect box_line(edit shop, "cy", "milk") == "0 of 1, and instead 1 uht"

  expect shop.send("keeper", "SHARES uht").count("  ann: 1 instead of ") == 1
  expect not shop.send("keeper", "REVIEW").contains("left over")
}

test "a box may have two of a substitute when nobody is left waiting" {
  var shop = shop_without_milk()
  shop.run("ann", ["SET uht 1"])
  deliver(edit shop, ["uht 2", "powder 1"])
  expect box_line(edit shop, "ann", "uht") == "1"
  expect box_line(edit shop, "ann", "milk") == "0 of 1, and instead 1 uht"
  expect box_line(edit shop, "bob", "milk") == "0 of 1, and instead 1 powder"
}

test "one box doesn't get uht for three optional lines while another gets none" {
  var shop = new_shop()
  for item in ["cream", "milk", "yoghurt"] {
    shop.run("keeper", ["ITEM {item} x"])
    shop.run("ann", ["SET {item} 1", "SUBS {item} uht"])
  }

  shop.run("bob", ["SET milk 1", "SUBS milk uht"])
  count = each(1..5)
  deliver(edit shop, ["uht {count}"])
  for at, (name, item) in [("ann", "yoghurt"), ("bob", "milk"), ("ann", "milk"), ("ann", "cream")] {
    expect box_line(edit shop, name, item).ends_with("instead 1 uht") == (at < count)
  }
}

test "a line that waits for its best substitute doesn't take its next best ahead of others" {
  var shop = new_shop()
  shop.run("ann", ["SET milk 1", "SUBS milk uht powder", "SET uht 1"])
  shop.run("bob", ["SET milk 1", "SUBS milk uht"])
  shop.run("cy", ["SET milk 1", "SUBS milk powder"])
  (powder, anns_milk) = each((1, "0 of 1"), (2, "0 of 1, and instead 1 powder"))
  deliver(edit shop, ["uht 2", "powder {powder}"])
  expect box_line(edit shop, "bob", "milk") == "0 of 1, and instead 1 uht"
  expect box_line(edit shop, "cy", "milk") == "0 of 1, and instead 1 powder"
  expect box_line(edit shop, "ann", "uht") == "1"
  expect box_line(edit shop, "ann", "milk") == anns_milk

  reason = "    1 not filled: there was no more uht or powder to spare\n"
  expect shop.send("ann", "PACKING").contains(reason) == (powder == 1)
}

test "an optional line waits for a substitute that its box has by its own order" {
  var shop = new_shop()
  shop.run("ann", ["SET uht 1", "SET milk 1", "SUBS milk uht"])
  shop.run("bob", ["SET milk 1", "SUBS milk uht"])
  deliver(edit shop, ["uht 2"])
  expect shop.send("keeper", "SHARES uht").contains("): 1\n  bob: 1 instead of milk\nOK")
}

// ## Misses

const the_six: List<Text> = ["bread", "eggs", "flour", "milk", "rice", "tea"]
const everyone: List<Name> = ["ann", "bob", "cy"]

// Each household orders 1 of each of the six.
fn shop_of_six(is_essential: Bool) -> TestShop {
  var shop = new_shop()
  for item in the_six {
    shop.run("keeper", ["ITEM {item} x"])
    for name in everyone {
      shop.run(name, ["SET {item} 1"])
      if is_essential { shop.run(name, ["ESSENTIAL {item}"]) }
    }
  }

  shop
}

// Delivers that many of each of the six, and returns what each household went without.
fn deliver_six(edit shop: TestShop, count: Int) -> List<Text> {
  arrivals = the_six.map(item => "{item} {count}")
  deliver(edit shop, arrivals.map(arrival => arrival[..]))
  everyone.map(name => the_six.filter(item => box_line(edit shop, name, item) != "1").join(" "))
}

test "a short truck's misses are spread over the boxes, whether or not they're essentials" {
  var shop = shop_of_six(is_essential: each(true, false))
  expect deliver_six(edit shop, 2) == ["flour tea", "eggs rice", "bread milk"]
  expect shop.send("keeper", "REVIEW").count(": 4 of 6") == 3
  expect deliver_six(edit shop, 2) == ["bread milk", "flour tea", "eggs rice"]
}

test "misses are among the grounds for a turn, in the order that they count" {
  var shop = shop_of_six(is_essential: true)
  _ = deliver_six(edit shop, 2)
  expect shop.send("keeper", "SHARES eggs").lines() == [
    "  cy (essential, missed something else this week): 1",
    "  ann (essential): 1",
    "  bob (essential): 0 of 1",
    "OK eggs, week 1, confirmed",
  ]
  expect shop.send("ann", "PACKING")
    .contains("your turn was 3 of 3 (essential, missed something else this week)\n")
  expect shop.send("keeper", "BOX ann") == shop.send("ann", "PACKING")

  _ = deliver_six(edit shop, 2)
  expect shop.send("keeper", "SHARES eggs").lines() == [
    "  bob (essential, short of it last time): 1",
    "  ann (essential, missed something else this week, short of something else last time): 1",
    "  cy (essential, short of something else last time): 0 of 1",
    "OK eggs, week 2, confirmed",
  ]
  expect shop.send("keeper", "SHARES tea")
    .starts_with("  ann (essential, short of it last time, missed something else this week): 1\n")
}

test "a miss this week outranks being short of something else last time" {
  var shop = shop_of_six(is_essential: true)
  shop.run("keeper", ["ITEM jam x"])
  shop.run("ann", ["ONCE jam 1"])
  shop.run("bob", ["ONCE jam 1"])
  expect deliver_six(edit shop, 3) == ["", "", ""]
  expect deliver_six(edit shop, 2) == ["eggs rice", "flour tea", "bread milk"]
}

test "an essential counts only missed essentials, and an optional line only missed optional ones" {
  var shop = new_shop()
  shop.run("keeper", ["ITEM jam x"])
  for name in everyone[..2] { shop.run(name, ["SET milk 1"]) }

  shop.run("bob", ["SET jam 1"])
  is_milk_essential = each(true, false)
  is_jam_essential = each(true, false)
  if is_milk_essential {
    for name in everyone[..2] { shop.run(name, ["ESSENTIAL milk"]) }
  }

  if is_jam_essential { shop.run("bob", ["ESSENTIAL jam"]) }

  deliver(edit shop, ["milk 1"])
  expect box_line(
    edit shop,
    if is_milk_essential == is_jam_essential { "bob" } else { "ann" },
    "milk",
  ) == "1"
}

test "a miss counts even if a substitute made up for it, and wins the next substitute too" {
  var shop = new_shop()
  is_essential = each(true, false)
  shop.run("bob", ["SET bread 1", "SUBS bread tea"])
  if is_essential { shop.run("bob", ["ESSENTIAL bread"]) }
  for name in everyone[..2] {
    shop.run(name, ["SET milk 1", "SUBS milk uht"])
    if is_essential { shop.run(name, ["ESSENTIAL milk"]) }
  }

  deliver(edit shop, ["tea 1", "uht 1"])
  expect box_line(edit shop, "bob", "bread") == "0 of 1, and instead 1 tea"
  expect box_line(edit shop, "bob", "milk") == "0 of 1, and instead 1 uht"
}

test "misses are counted in the order that ITEMS lists" {
  var shop = new_shop()
  for item in ["b9", "ba", "b10", "b-z", "b"] {
    shop.run("keeper", ["ITEM {item} x"])
    for name in everyone[..2] { shop.run(name, ["SET {item} 1"]) }
  }

  listed = ["b", "b-z", "b10", "b9", "ba"]
  expect shop.send("keeper", "ITEMS b").starts_with(listed.map(item => "  {item}: x\n").join(""))
  deliver(edit shop, ["b 1", "b-z 1", "b10 1", "b9 1", "ba 1"])
  for at, item in listed { expect box_line(edit shop, everyone[at % 2], item) == "1" }
}

// ## The draw

test "two neighbours in the alphabet go without about as often, whoever else is on the line" {
  var shop = new_shop()
  for name in everyone[..2] { shop.run(name, ["SET milk 1", "ESSENTIAL milk"]) }

  others = each(19, 0)
  for n in 0..others {
    shop.run("keeper", ["ENROL h{n}"])
    shop.run(Name("h{n}"), ["SET tea 1"])
  }

  var anns = List<Int>(), bobs = List<Int>()
  for week in 1..=42 {
    deliver(edit shop, ["milk {2 - week % 2}", "tea {others}"])
    if box_line(edit shop, "bob", "milk") != "1" { anns.push(week) }
    if box_line(edit shop, "ann", "milk") != "1" { bobs.push(week) }
  }

  expect anns == [1, 5, 9, 11, 13, 19, 21, 29, 33, 35, 41]
  expect bobs == [3, 7, 15, 17, 23, 25, 27, 31, 37, 39]
}

test "tied households take their turns in the order of that week's lots" {
  var shop = new_shop()
  shop.run("keeper", ["ENROL di"])
  for name in everyone + ["di"] { shop.run(name, ["SET milk 1"]) }
  for count in [4, 4, 4, 2] { deliver(edit shop, ["milk {count}"]) }

  for at, shares in [
    "  ann: 1\n  bob: 1\n  cy: 1\n  di: 1\n",
    "  bob: 1\n  cy: 1\n  di: 1\n  ann: 1\n",
    "  di: 1\n  bob: 1\n  cy: 1\n  ann: 1\n",
    "  bob: 1\n  ann: 1\n  cy: 0 of 1\n  di: 0 of 1\n",
  ] {
    week = at + 1
    expect shop.send("keeper", "SHARES milk {week}") == "{shares}OK milk, week {week}, confirmed"
  }
}

test "the draw settles a tie for a substitute, even between lines for different items" {
  var shop = new_shop()
  mark = each("ESSENTIAL", "OPTIONAL")
  shop.run("keeper", ["ITEM cream x"])
  shop.run("ann", ["SET milk 1", "{mark} milk", "SUBS milk uht"])
  shop.run("bob", ["SET cream 1", "{mark} cream", "SUBS cream uht"])
  for _ in 0..2 { deliver(edit shop, ["milk 1", "cream 1"]) }

  deliver(edit shop, ["uht 1"])
  expect shop.send("keeper", "SHARES uht") == "  bob: 1 instead of cream\nOK uht, week 3, confirmed"
}
