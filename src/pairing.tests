import ./share { Need }

fn waiting(household: Name, substitutes: List<Item>) -> Share {
  Share(Need { household, item: "milk", wanted: 2, is_essential: true, substitutes })
}

// The substitute that each share is picked for, or "-".
fn picked(shares: [Share], left: [(Item, Count)]) -> List<Text> {
  var items: List<Text> = List.filled(shares.size, "-")
  for one in pick(shares, Map.of_pairs(left)) {
    items[one.turn] = shares[one.turn].need.substitutes[one.choice]
  }

  items
}

test "an earlier turn moves to its second choice, so that a later one gets something" {
  shares = [waiting("ann", ["uht", "powder"]), waiting("bob", ["uht"])]
  expect picked(shares, [("uht", 2), ("powder", 1)]) == ["uht", "uht"]
  expect picked(shares, [("uht", 1), ("powder", 1)]) == ["powder", "uht"]
  expect picked(shares, [("uht", 1)]) == ["uht", "-"]
}

test "a spare substitute is used before one that someone else ordered" {
  uht = Share(Need {
    household: "bob",
    item: "uht",
    wanted: 2,
    is_essential: false,
    substitutes: [],
  })

  shares = [waiting("ann", ["uht", "powder"]), uht]
  expect picked(shares, [("uht", 2), ("powder", 1)]) == ["powder", "-"]
  expect picked(shares, [("uht", 3), ("powder", 1)]) == ["uht", "-"]
}

test "one household doesn't take a substitute twice while another has none" {
  shares = [waiting("ann", ["uht"]), waiting("ann", ["uht"]), waiting("bob", ["uht"])]
  expect picked(shares, [("uht", 2)]) == ["uht", "-", "uht"]
}

test "a household that got an item by ordering it waits for others' first call on it" {
  var uht =
    Share(Need { household: "ann", item: "uht", wanted: 1, is_essential: false, substitutes: [] })
  uht.add_own()
  expect picked([waiting("ann", ["uht"]), waiting("bob", ["uht"]), uht], [("uht", 1)])
    == ["-", "uht", "-"]
}

type Few = Int where 0 <= it <= 3

// Tries every way to give each list one of its items.
fn can_cover(lists: [List<Few>], stock: [Few; 4]) -> Bool {
  first = lists.first() else return true
  first.any(item => {
    if stock[item] == 0 { return false }
    var rest = stock
    rest[item] -= 1
    can_cover(lists[1..], rest)
  })
}

test "a turn is covered exactly when some arrangement covers it and the earlier ones too" (
  lists: [[Few; 2]; 7],
  stock: [Few; 4],
  ordered: [Few; 4],
) {
  var shares = List.filled_by(7, i => waiting("h{i}", lists[i].map(n => Item("i{n}"))))
  for n, wanted in ordered {
    need = Need { household: "x", item: Item("i{n}"), wanted, is_essential: false, substitutes: [] }
    shares.push(Share(need))
  }

  items = picked(shares, List.filled_by(4, n => (Item("i{n}"), Count(stock[n]))))
  for n in 0..4 { expect items.count(item => item == "i{n}") <= stock[n] }

  var covered = List<List<Few>>()
  for turn, list in lists {
    covered.push(copy list[..])
    is_possible = can_cover(covered, stock)
    expect (items[turn] != "-") == is_possible
    if not is_possible { _ = covered.pop() }
  }
}
