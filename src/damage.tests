import ./helpers { new_shop, TestShop }

test "a line that was already short keeps its reasons, and adds up what it has lost" {
  var shop = new_shop()
  shop.run("ann", ["SET milk 2", "ONCE milk 6", "SUBS milk uht"])
  shop.run("keeper", ["CLOSE 1", "ARRIVED milk 3", "ARRIVED uht 1", "PROPOSE"])
  expect shop.send("keeper", "DAMAGED ann milk 1 1") == "OK ann: 2 milk packed (week 1, proposal 2)"
  expect shop.send("keeper", "damaged Ann MILK 2 2") == "OK ann: 0 milk packed (week 1, proposal 3)"
  expect shop.box_lines("ann") == [
    "  milk: 0 of 6, and instead 1 uht",
    "    you asked for 6 this week, in place of your usual 2",
    "    3 arrived, and 6 were ordered in all",
    "    uht is substitute 1 on your list",
    "    2 not filled: there was no more uht to spare",
    "    3 damaged in packing",
  ]
}

test "no substitute is added for a damaged unit, even if one is left over" {
  var shop = new_shop()
  shop.run("ann", ["SET milk 999", "SUBS milk uht"])
  shop.run("keeper", ["CLOSE 1", "ARRIVED milk 1000", "ARRIVED uht 5", "PROPOSE"])
  shop.run("keeper", ["DAMAGED ann milk 999 1"])
  expect shop.box_lines("ann") == ["  milk: 1 of 999", "    998 damaged in packing"]
}

test "units that are packed as substitutes can't be reported, and aren't left over" {
  var shop = new_shop()
  shop.run("ann", ["SET uht 2", "SET milk 1", "SUBS milk uht"])
  shop.run("bob", ["SET milk 1", "SUBS milk uht"])
  shop.run("keeper", ["CLOSE 1", "ARRIVED uht 5", "PROPOSE"])
  expect shop.send("keeper", "DAMAGED ann uht 3 1")
    == "ERR missing: ann's box has 2 uht, not counting substitutes"
  expect shop.send("keeper", "DAMAGED ann uht 2 1") == "OK ann: 1 uht packed (week 1, proposal 2)"
  expect shop.send("keeper", "SHARES uht")
    .starts_with("  ann (missed something else this week): 1 of 2\n  ann: 1 instead of milk\n")
  expect shop.send("keeper", "REVIEW")
    .contains("  item uht: 2 ordered, 3 arrived, 2 used instead\n")
}

test "a count withdraws the result, and the lowered count is divided afresh" {
  var shop = new_shop()
  shop.run("ann", ["SET milk 2"])
  shop.run("bob", ["SET milk 2"])
  shop.run("keeper", ["PRICE milk 2.00", "PRICE tea 1.00", "CLOSE 1", "ARRIVED milk 4", "PROPOSE"])
  shop.run("keeper", ["DAMAGED ann milk 1 1", "ARRIVED milk 3", "PRICE milk 9.00"])
  expect shop.box_lines("ann")[..2] == ["  milk: 1 of 2", "    1 damaged in packing"]

  shop.run("keeper", ["ARRIVED tea 1 1 2"])
  expect shop.send("keeper", "DAMAGED bob milk 1 2").starts_with("ERR stale")
  shop.run("keeper", ["PROPOSE"])
  expect shop.send("keeper", "SHARES milk")
    == "  ann: 2\n  bob: 1 of 2\nOK milk, week 1, proposal 3, not confirmed"
  expect not (shop.box_lines("ann") + shop.box_lines("bob")).any(line => line.contains("damaged"))
}

test "a removed household's box can be put right, and only in the awaited week" {
  var shop = new_shop()
  shop.run("ann", ["SET milk 2"])
  shop.run("keeper", ["PRICE milk 1.00", "CLOSE 1", "ARRIVED milk 2", "PROPOSE", "CONFIRM 1"])
  shop.run("keeper", ["CLOSE 2", "CLOSE 3", "REMOVE ann", "ARRIVED milk 2", "PROPOSE"])
  first_week = shop.send("keeper", "REVIEW 1")
  expect shop.send("keeper", "DAMAGED ann milk 1 2") == "OK ann: 1 milk packed (week 2, proposal 3)"
  shop.run("keeper", ["CONFIRM 3"])
  expect shop.send("keeper", "REVIEW 1") == first_week
  expect shop.send("keeper", "BALANCES") == "  ann (removed): $3.00\nOK $3.00 in all"
}

// ## Rules 2 and 3

test "a box's last unit isn't taken out while another has two, and the count can be corrected" {
  var shop = new_shop()
  shop.run("ann", ["SET milk 3"])
  (mark, afresh) = each(
    ("ESSENTIAL", "  bob (essential): 2\n  ann: 1 of 3\n"),
    ("OPTIONAL", "  ann: 2 of 3\n  bob: 1 of 2\n"),
  )
  shop.run("bob", ["SET milk 2", "{mark} milk"])
  shop.run("keeper", ["CLOSE 1", "ARRIVED milk 5"])
  proposal = shop.send("keeper", "PROPOSE")
  expect shop.send("keeper", "DAMAGED bob milk 2 1")
    == "ERR unfair: one box would have two while another waits for its first, "
      + "try ARRIVED milk 3 1 1 and PROPOSE"
  expect shop.send("keeper", "REVIEW") == proposal

  shop.run("keeper", ["ARRIVED milk 3 1", "PROPOSE", "CONFIRM 2"])
  expect shop.send("keeper", "SHARES milk").starts_with(afresh)
}

test "a box's last unit can be reported if one is left over, or if no other box has two" {
  var shop = new_shop()
  (anns, bobs) = each((2, 1), (1, 0))
  shop.run("ann", ["SET milk {anns}"])
  shop.run("bob", ["SET milk 1", "ESSENTIAL milk"])
  shop.run("keeper", ["CLOSE 1", "ARRIVED milk {anns + bobs + 1}", "PROPOSE"])
  expect shop.send("keeper", "DAMAGED bob milk 1 1")
    == "OK bob: {bobs} milk packed (week 1, proposal 2)"
  expect shop.send("keeper", "REVIEW").contains("nothing for essential milk") == (bobs == 0)
  shop.run("keeper", ["CONFIRM 2"])
}

test "an essential isn't left with nothing while another box has two of its substitute" {
  var shop = new_shop()
  shop.run("ann", ["SET uht 2"])
  shop.run("bob", ["SET milk 1", "ESSENTIAL milk", "SUBS milk uht"])
  (name, line, answer) = each(
    ("bob", "ORDER", "ERR unfair"),
    ("bob", "OPTIONAL milk", "OK bob: 0 milk"),
    ("bob", "SET uht 1", "OK bob: 0 milk"),
    ("ann", "SET uht 1", "OK bob: 0 milk"),
  )
  shop.run(Name(name), [line])
  shop.run("keeper", ["CLOSE 1", "ARRIVED milk 1", "ARRIVED uht 9", "PROPOSE"])
  expect shop.send("keeper", "DAMAGED bob milk 1 1").starts_with(answer)
}

test "a saved proposal with a second substitute too soon is only renumbered if that's put right" {
  var shop = new_shop()
  shop.run("ann", ["SET uht 2", "SET tea 2"])
  shop.run("bob", ["SET milk 1", "ESSENTIAL milk"])
  shop.run("keeper", ["CLOSE 1", "ARRIVED uht 2", "ARRIVED tea 2", "PROPOSE"])
  shop.fake_breach_of_rule_3("bob", essential: "milk", substitute: "uht")
  expect shop.send("keeper", "DAMAGED ann tea 1 1").starts_with("ERR unfair")
  shop.run("keeper", [each("DAMAGED ann uht 1 1", "CONFIRM 1")])
}

// ## A plain model, from README.md's "Goods damaged in packing"

const names: List<Name> = ["ann", "bob", "cy"]
const items: List<Item> = ["milk", "powder", "uht"]

type Which = Int where 0 <= it <= 2
type Few = Int where 0 <= it <= 3

// A line's substitute, if it lists one, is the next item.
data Wish { wanted: Few, is_essential: Bool, takes_next: Bool }
data PlainLine { wish: Wish, own: Int, instead: Int }
data Model { boxes: List<List<PlainLine>>, counts: List<Int> }

fn held(lines: [PlainLine], which: Int) -> Int { lines[which].own + lines[(which + 2) % 3].instead }

fn waits_for(lines: [PlainLine], which: Int) -> Bool {
  other = lines[(which + 2) % 3]
  would_take = other.wish.wanted > 0 and other.wish.is_essential and other.wish.takes_next
  held(lines, which) == 0
    and (lines[which].wish.wanted > 0 or (would_take and other.own + other.instead == 0))
}

// Returns how the reply begins.
fn Model.damage(edit self, who: Which, which: Which, units: Int) -> Text {
  if @boxes[who][which].own < units { return "ERR missing" }
  var next = copy self
  for _ in 0..units {
    next.counts[which] -= 1
    if next.boxes.sum(lines => held(lines, which)) > next.counts[which] {
      next.boxes[who][which].own -= 1
    }
  }

  for any_item in 0..3 {
    if next.boxes.any(lines => waits_for(lines, any_item))
        and next.boxes.any(lines => held(lines, any_item) > 1) {
      return "ERR unfair"
    }
  }

  self = next
  "OK {names[who]}: {@boxes[who][which].own} {items[which]} packed"
}

fn model_of(state: State, wishes: [[Wish; 3]; 3]) -> Model {
  boxes = List.filled_by(3, who => List.filled_by(3, which => {
    share = state.lists.get((1, names[who]))?.allotments.get(items[which])?.share
    own = share?.own else 0
    PlainLine { wish: wishes[who][which], own, instead: (share?.total else 0) - own }
  }))

  Model { boxes, counts: items.map(item => Int(state.arrivals.get((1, item))?.count else 0)) }
}

test "any damage is answered as the model says, and changes no other household's list or bill" (
  wishes: [[Wish; 3]; 3],
  crates: [(Few, Few); 3],
  reports: [(Which, Which, Bool); 10],
) {
  var shop = new_shop()
  for who, name in names {
    for which, wish in wishes[who] {
      item = items[which]
      shop.run(name, ["SET {item} 1"])
      if wish.is_essential { shop.run(name, ["ESSENTIAL {item}"]) }
      if wish.takes_next { shop.run(name, ["SUBS {item} {items[(which + 1) % 3]}"]) }
      shop.run(name, ["SET {item} {wish.wanted}"])
    }
  }

  shop.run("keeper", ["CLOSE 1"])
  for which, (pairs, singles) in crates {
    item = items[which]
    shop.run("keeper", ["PRICE {item} {which}.50", "ARRIVED {item} {2 * pairs + singles}"])
  }

  shop.run("keeper", ["PROPOSE"])
  var model = model_of(shop.state, wishes), number = 1
  for (who, which, is_pair) in reports {
    others = names.filter(name => name != names[who])
    before = others.map(name => shop.box_lines(name))
    units = if is_pair { 2 } else { 1 }
    reply = shop.send("keeper", "DAMAGED {names[who]} {items[which]} {units} {number}")
    expect reply.starts_with(model.damage(who, which, units))
    expect model_of(shop.state, wishes) == model
    expect others.map(name => shop.box_lines(name)) == before
    if reply.starts_with("OK") { number += 1 }
  }

  shop.run("keeper", ["CONFIRM {number}"])
}

// ## Lines that are sent again

test "a count that's lowered as ERR unfair advises isn't undone by sending it all again" {
  var shop = new_shop()
  shop.run("ann", ["SET tea 1"])
  shop.run("bob", ["SET tea 2"])
  shop.run("keeper", ["CLOSE 1"])
  lines = ["ARRIVED tea 3 1", "PROPOSE", "DAMAGED ann tea 1 1", "ARRIVED tea 2 1 1", "PROPOSE"]
  first = lines.map(line => shop.send("keeper", line))
  expect first[2].starts_with("ERR unfair") and first[2].ends_with("try {lines[3]} and PROPOSE")
  expect first[4].contains("  box ann: 1 of 1\n  box bob: 1 of 2\nOK week 1, proposal 2,")

  again = lines.map(line => shop.send("keeper", line))
  for at in [0, 2, 3] { expect again[at].starts_with("ERR stale") }
  for at in [1, 4] { expect again[at] == first[4] }
}

type Naming = nothing | week | proposal

type Step =
  | count(Which, Few, Naming)
  | price(Which, Few)
  | propose
  | damage(who: Which, which: Which)

fn line_for(step: Step, last_made: Int) -> Text {
  match step {
    :count(which, few, :nothing) => "ARRIVED {items[which]} {3 * few}"
    :count(which, few, :week) => "ARRIVED {items[which]} {3 * few} 1"
    :count(which, few, :proposal) => "ARRIVED {items[which]} {3 * few} 1 {last_made}"
    :price(which, few) => "PRICE {items[which]} {few}.00"
    :propose => "PROPOSE"
    :damage(who, which) => "DAMAGED {names[who]} {items[which]} 1 {last_made}"
  }
}

test "once goods are damaged, no earlier lines change a box or a bill, in any order" (
  before: [Step; 4],
  after: [Step; 6],
  repeats: [u8; 16],
) {
  var shop = new_shop(), sent = List<Text>()
  for item in items {
    shop.run("keeper", ["PRICE {item} 9.00"])
    for name in names { shop.run(name, ["SET {item} 3"]) }
  }

  shop.run("keeper", ["CLOSE 1"])
  damaging: List<Step> = [:count(0, 3, :week), :propose, :damage(0, 0)]
  for step in before[..] + damaging + after[..] + [Step.propose] {
    line = line_for(step, shop.state.proposals_made)
    _ = shop.send("keeper", line)
    sent.push(line)
  }

  packed = names.map(name => shop.box_lines(name))
  for at in repeats { _ = shop.send("keeper", sent[Int(at) % sent.size]) }

  // An old PRICE does take effect, so the prices are brought back to the latest.
  for line in sent.filter(it => it.starts_with("PRICE")) { shop.run("keeper", [line]) }

  shop.run("keeper", ["PROPOSE"])
  expect names.map(name => shop.box_lines(name)) == packed
}
