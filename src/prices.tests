import ./helpers { draft_for, new_shop, TestShop }
import ./proposal_life
import ./proposals

test "ITEMS shows a price, which ITEM keeps and DELIST clears" {
  var shop = new_shop()
  expect shop.send("keeper", "price Milk 4.50") == "OK milk: $4.50"
  expect shop.send("keeper", "ITEM milk 2 L") == "OK milk: 2 L"
  expect shop.send("ann", "ITEMS m") == "  milk: 2 L ($4.50)\nOK 1 item"

  shop.run("keeper", ["DELIST milk", "ITEM milk 2 L"])
  expect shop.send("ann", "ITEMS m") == "  milk: 2 L\nOK 1 item"
}

test "only a listed item can be priced, and only with an amount" {
  var shop = new_shop()
  for amount in ["4.5", "-1.00", "100000.00", "", "1.00 each"] {
    expect shop.send("keeper", "PRICE milk {amount}").starts_with("ERR usage")
  }

  expect shop.send("keeper", "PRICE nosuch 1.00").starts_with("ERR missing")
}

test "ORDER ends with this week's cost, if something is wanted and all of it has a price" {
  var shop = new_shop()
  shop.run("keeper", ["PRICE milk 4.50"])
  expect shop.send("ann", "ORDER") == "OK 0 items (week 1)"

  shop.run("ann", ["SET milk 2", "ONCE milk 4", "SUBS milk uht", "SET tea 1"])
  expect not shop.send("ann", "ORDER").contains("about")
  shop.run("ann", ["ONCE tea 0"])
  expect shop.send("ann", "ORDER").ends_with("\n  about $18.00 this week\nOK 2 items (week 1)")

  shop.run("ann", ["SKIP"])
  expect not shop.send("ann", "ORDER").contains("about")
  shop.run("keeper", ["PRICE tea 0.00"])
  shop.run("ann", ["USUAL tea"])
  expect shop.order_lines("ann").last() == "  about $0.00 this week"
  shop.run("ann", ["USUAL", "SET bread 3"])
  shop.run("keeper", ["PRICE bread 0.10"])
  expect shop.order_lines("ann").last() == "  about $9.30 this week"
}

// ## A week's prices

fn billed_price(shop: TestShop, week: Week, item: Item) -> Amount? {
  shop.state.billed_prices.get(week)?.get(item)
}

test "a week's price is the lower of those at its cutoff and its proposal" {
  var shop = new_shop()
  shop.run("keeper", ["PRICE milk 4.00", "PRICE uht 2.00", "CLOSE 1"])
  shop.run("keeper", ["PRICE milk 0.10", "PRICE milk 5.00", "PRICE uht 1.00", "PRICE tea 3.00"])
  shop.run("keeper", ["CLOSE 2", "PROPOSE", "CONFIRM 1", "PRICE tea 9.00", "PROPOSE"])
  expect shop.state.billed_prices.get(1) == Map.of_pairs([("milk", 4), ("uht", 1), ("tea", 3)])
  expect shop.state.billed_prices.get(2) == Map.of_pairs([("milk", 5), ("uht", 1), ("tea", 3)])
}

test "only a PRICE that changes a price for the awaited week withdraws the proposal" {
  var shop = new_shop()
  shop.run("keeper", ["PRICE milk 4.00", "PRICE uht 2.00", "CLOSE 1"])
  shop.run("keeper", ["PRICE uht 1.00", "PRICE tea 3.00", "PROPOSE"])
  (line, withdraws) = each(
    ("PRICE milk 4.00", false),
    ("PRICE milk 4.01", false),
    ("PRICE milk 3.99", true),
    ("PRICE uht 1.00", false),
    ("PRICE uht 9.00", true),
    ("PRICE tea 3.01", true),
    ("PRICE bread 0.00", true),
    ("DELIST tea", false),
  )
  shop.run("keeper", [line])
  expect shop.send("keeper", "CONFIRM 1").starts_with(if withdraws { "ERR stale" } else { "OK" })
}

test "a billed week needs a price for all that's wanted or arrived, and PROPOSE names the first" {
  var shop = new_shop()
  shop.run("ann", ["SET uht 1", "SUBS uht powder", "SET bread 1", "ONCE bread 0"])
  shop.run("keeper", ["CLOSE 1", "ARRIVED tea 1", "ARRIVED powder 0", "PRICE milk 1.00"])
  for item in ["tea", "uht"] {
    expect shop.send("keeper", "PROPOSE") == "ERR missing: {item} has no price, try PRICE"
    shop.run("keeper", ["PRICE {item} 0.00"])
  }

  expect shop.send("keeper", "PROPOSE").ends_with("OK week 1, proposal 1, not confirmed")
}

test "an item that's listed again needs a new price, even though it had one at the cutoff" {
  var shop = new_shop()
  shop.run("ann", ["SET milk 1"])
  shop.run("keeper", ["PRICE milk 4.50", "PRICE tea 3.00", "CLOSE 1", "DELIST tea", "ITEM tea x"])
  shop.run("keeper", ["ARRIVED milk 1", "ARRIVED tea 1"])
  expect shop.send("keeper", "PROPOSE") == "ERR missing: tea has no price, try PRICE"

  shop.run("keeper", ["ARRIVED tea 0"])
  expect shop.send("keeper", "PROPOSE")
    == "  box ann: 1 of 1, $4.50\nOK week 1, proposal 1, not confirmed"
}

test "a week isn't billed if no item has a price when it's proposed" {
  var shop = new_shop()
  shop.run("keeper", ["PRICE tea 1.00", "CLOSE 1", "PROPOSE", "DELIST tea"])
  expect billed_price(shop, 1, "tea") == 1
  shop.run("keeper", ["ARRIVED milk 1", "PROPOSE"])
  expect not shop.state.billed_prices.has(1)
}

test "a price that's set during the division counts for that proposal" {
  var shop = new_shop()
  shop.run("ann", ["SET milk 1"])
  shop.run("keeper", ["CLOSE 1"])
  expect proposals.begin(shop.state) is :divide
  draft = draft_for(shop.state)
  shop.run("keeper", ["PRICE tea 1.00"])
  expect proposals.finish(edit shop.state, draft) fails reply.Rejection { code: :missing, .. }

  shop.run("keeper", ["PRICE milk 2.00"])
  _ = proposals.finish(edit shop.state, draft)
  expect billed_price(shop, 1, "milk") == 2
}

// ## Boxes stay as they were

// There are no prices yet, and proposal 2 has lost 2 of Ann's 4 milk. Bob has all of his.
fn damaged_week() -> TestShop {
  var shop = new_shop()
  shop.run("ann", ["SET milk 4", "SET tea 2"])
  shop.run("bob", ["SET milk 4", "SET bread 1", "ESSENTIAL bread"])
  shop.run("keeper", [
    "CLOSE 1",
    "ARRIVED milk 8",
    "ARRIVED tea 2",
    "PROPOSE",
    "DAMAGED ann milk 2 1",
  ])
  shop
}

test "the lists outlast a PROPOSE that lacks a price, and counts that change nothing" {
  var shop = damaged_week()
  shop.run("keeper", ["PRICE bread 1.00", "PRICE tea 0.00"])
  expect shop.send("keeper", "PROPOSE") == "ERR missing: milk has no price, try PRICE"
  shop.run("keeper", ["ARRIVED milk 6", "ARRIVED uht 0 1 2", "DELIST uht", "PRICE milk 1.00"])
  expect shop.send("keeper", "PROPOSE").contains("  box ann: 4 of 6, $2.00\n")

  shop.run("keeper", ["CONFIRM 3", "CLOSE 2", "PRICE milk 0.50"])
  expect shop.send("keeper", "PROPOSE").contains("  box ann: 0 of 6, $0.00\n")
}

test "lists are divided afresh if an earlier release withdrew them, or they break rule 3" {
  var shop = damaged_week()
  if each(true, false) {
    shop.state.proposal = none  // That release didn't record why.
  } else {
    shop.fake_breach_of_rule_3("bob", essential: "bread", substitute: "tea")
  }

  shop.run("keeper", ["PRICE bread 1.00", "PRICE milk 1.00", "PRICE tea 0.00"])
  expect shop.send("keeper", "PROPOSE").contains(", $3.00\n  box bob: ")
}

test "a PROPOSE that's overtaken neither replaces lists that stand, nor bills those that don't" {
  var other = damaged_week(), shop = damaged_week()
  proposal_life.withdraw_for_count(edit other.state)
  expect proposals.begin(other.state) is :divide
  draft = draft_for(other.state)
  shop.run("keeper", ["PRICE bread 1.00", "PRICE milk 1.00", "PRICE tea 0.00"])
  expect proposals.finish(edit shop.state, draft).lines.has("box ann: 4 of 6, $2.00")

  shop.run("keeper", ["PRICE milk 0.50", "ARRIVED milk 7 1 3"])
  expect proposals.finish(edit shop.state, none) fails reply.Rejection { code: :stale, .. }
}

type Few = Int where 0 <= it <= 2

type Step =
  | price(Few, Amount)
  | count(Few, Few)
  | damage(who: Few, Few)
  | remove(who: Few)
  | propose

test "whatever else is sent, the boxes are those of a shop whose prices never changed" (
  steps: [Step; 12],
) {
  names: List<words.Name> = ["ann", "bob", "cy"]
  items = ["milk", "tea", "uht"]
  var shop = new_shop()
  for name in names { shop.run(name, ["SET milk 3", "SET tea 2"]) }
  for item in items { shop.run("keeper", ["PRICE {item} 99999.99"]) }

  // Week 1 leaves histories for REMOVE to take away.
  shop.run("keeper", ["CLOSE 1", "ARRIVED milk 7", "PROPOSE", "CONFIRM 1", "CLOSE 2"])
  shop.run("keeper", ["ARRIVED milk 8", "ARRIVED tea 6", "PROPOSE", "DAMAGED bob milk 2 2"])
  var twin = copy shop
  for step in steps[..] + [Step.propose] {
    if step is :price(which, amount) {
      shop.run("keeper", ["PRICE {items[which]} {amount}"])
      continue
    }

    for is_twin in [false, true] {
      edit one = if is_twin { twin } else { shop }
      if step is :propose | :damage(_, _) { one.run("keeper", ["PROPOSE"]) }
      number = one.state.proposals_made
      _ = one.send("keeper", match step {
        :count(which, few) => "ARRIVED {items[which]} {6 + few} 2 {number}"
        :damage(who, which) => "DAMAGED {names[who]} {items[which]} 1 {number}"
        :remove(who) => "REMOVE {names[who]}"
        :propose | :price(_, _) => continue
      })
    }

    expect shop.state.lists.all().values() == twin.state.lists.all().values()
  }
}
