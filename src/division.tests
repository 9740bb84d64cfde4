import random

fn need(item: Item, wanted: words.Quantity, substitutes: List<Item> = []) -> Need {
  Need { household: "any", item, wanted, is_essential: false, substitutes }
}

fn essential(item: Item, wanted: words.Quantity, substitutes: List<Item> = []) -> Need {
  Need { ..need(item, wanted, substitutes), is_essential: true }
}

// Each share as text, such as "1 milk, 2 uht".
fn boxes(needs: [Need], arrived: [(Item, Count)]) -> List<Text> {
  divide(needs, Map.of_pairs(arrived)).map(share => {
    var parts = share.instead.map((item, units) => "{units} {item}")
    if share.own > 0 { parts.insert(0, "{share.own} {share.need.item}") }
    parts.join(", ")
  })
}

fn own_units(needs: [Need], arrived: [(Item, Count)]) -> List<Int> {
  divide(needs, Map.of_pairs(arrived)).map(share => Int(share.own))
}

test "a scarce item goes round one unit at a time, and earlier turns get the odd ones" {
  needs = [need("milk", 5), need("milk", 1), need("milk", 5), need("milk", 5)]
  expect own_units(needs, []) == [0, 0, 0, 0]
  expect own_units(needs, [("milk", 3)]) == [1, 1, 1, 0]
  expect own_units(needs, [("milk", 9)]) == [3, 1, 3, 2]
  expect own_units(needs, [("milk", 99)]) == [5, 1, 5, 5]
}

test "each item is shared apart from the others, up to the largest quantity" {
  needs = [need("milk", 999), need("tea", 2), need("tea", 0), need("tea", 2)]
  expect own_units(needs, [("milk", 1_000), ("tea", 3), ("bread", 7)]) == [999, 2, 0, 1]
}

test "substitutes are used in the household's order, and only its own" {
  needs = [need("milk", 4, ["uht", "powder"]), need("milk", 4)]
  expect boxes(needs, [("milk", 2), ("uht", 2), ("powder", 9)])
    == ["1 milk, 2 uht, 1 powder", "1 milk"]
}

test "a substitute goes first to whoever has least, whatever their turn" {
  needs = [need("milk", 3, ["uht"]), need("milk", 3, ["uht"])]
  expect boxes(needs, [("milk", 1), ("uht", 1)]) == ["1 milk", "1 uht"]
  expect boxes(needs, [("milk", 1), ("uht", 4)]) == ["1 milk, 2 uht", "2 uht"]
}

test "only an essential's first unit comes out of what others ordered, and never their first" {
  uht = need("uht", 3)
  expect boxes([need("milk", 2, ["uht"]), uht], [("uht", 3)]) == ["", "3 uht"]
  expect boxes([essential("milk", 2, ["uht"]), uht], [("uht", 3)]) == ["1 uht", "2 uht"]
  expect boxes([essential("milk", 2, ["uht"]), uht], [("uht", 1)]) == ["", "1 uht"]
}

test "nobody gets two substitutes for an essential while a swap would give another one" {
  needs = [essential("milk", 2, ["uht", "powder"]), essential("milk", 2, ["uht"])]
  expect boxes(needs, [("uht", 1), ("powder", 1)]) == ["1 powder", "1 uht"]
}

// ## Whole boxes

// An essential that didn't come.
fn waiting(household: Name, substitutes: List<Item>) -> Need {
  Need { ..essential("milk", 1, substitutes), household }
}

fn ordered(household: Name, item: Item) -> Need { Need { ..need(item, 1), household } }

test "the latest turn gives up a second unit, and the earliest that's waiting gets it" {
  needs = [
    waiting("ann", ["uht", "soy"]),
    waiting("bob", ["uht", "soy"]),
    waiting("cy", ["soy"]),
    waiting("di", ["uht"]),
    waiting("ed", ["uht"]),
    ordered("ann", "uht"),
    ordered("bob", "uht"),
  ]
  expect boxes(needs, [("uht", 4), ("soy", 1)])[..5] == ["1 soy", "", "", "1 uht", "1 uht"]
  expect boxes(needs, [("uht", 5), ("soy", 1)])[..5] == ["1 uht", "1 soy", "", "1 uht", "1 uht"]
}

test "a line that gives up a second unit keeps its turn, and so does each that it displaces" {
  needs = [
    waiting("ann", ["uht", "soy"]),
    waiting("bob", ["soy", "powder"]),
    waiting("cy", ["powder"]),
    waiting("di", ["uht"]),
    ordered("ann", "uht"),
  ]
  expect boxes(needs, [("uht", 2), ("soy", 1), ("powder", 1)])[..4]
    == ["1 soy", "1 powder", "", "1 uht"]
}

type Few = Int where 0 <= it <= 3

// One of four households wants something that didn't come, and lists up to two of four items.
data Call { who: Few, wanted: Few, choices: [Few; 2] }

fn units_in_box(shares: [Share], household: Name, item: Item) -> Int {
  shares.filter(share => share.need.household == household).sum(share => {
    (share.instead.get(item) else 0) + if share.need.item == item { share.own } else { 0 }
  })
}

// Tries every way to give each need one of its substitutes.
fn most_covered(needs: [Need], stock: Goods) -> Int {
  first = needs.first() else return 0
  var most = most_covered(needs[1..], stock)
  for item in first.substitutes {
    if stock[item] == 0 { continue }
    var rest = copy stock
    rest[item] -= 1
    most = max(most, 1 + most_covered(needs[1..], rest))
  }

  most
}

test "no box has two of a substitute that another waits for, and as many are covered as can be" (
  calls: [Call; 7],
  orders: [[Bool; 4]; 4],
  spare: [Few; 4],
) {
  names = List.filled_by(4, n => Name("h{n}"))
  items = List.filled_by(4, n => Item("i{n}"))
  essentials = List.filled_by(calls.size, at => Need {
    ..essential(Item("gone{at}"), calls[at].wanted + 1),
    household: names[calls[at].who],
    substitutes: Set.of(calls[at].choices.map(n => items[n])).keys(),
  })

  // Everyone who ordered one of the items gets it, and `spare` is what's left after that.
  stock: Goods = Map.of_pairs(List.filled_by(4, n => (items[n], Count(spare[n]))))
  var needs = copy essentials, arrived = copy stock
  for who, household in names {
    for n, item in items {
      if not orders[who][n] { continue }
      needs.push(Need { ..need(item, 2), household })
      arrived[item] += 1
    }
  }

  shares = divide(needs, arrived)
  without = shares[..essentials.size].filter(share => share.total == 0)
  expect essentials.size - without.size == most_covered(essentials, stock)
  for share in without {
    for item in share.need.substitutes {
      if units_in_box(shares, share.need.household, item) > 0 { continue }
      for household in names { expect units_in_box(shares, household, item) <= 1 }
    }
  }
}

// ## A plain model of round 4, from README.md's words

// What a line had before round 4. An essential with none of its item got its first substitute in
// round 2.
fn before_leftovers(share: Share) -> Share {
  var earlier = Share(share.need)
  for _ in 0..share.own { earlier.add_own() }
  if share.need.is_essential and share.own == 0 and share.instead.keys().first() is some(item) {
    earlier.add_substitute(item)
  }

  earlier
}

fn best_left(shares: [Share], turn: Int, arrived: Goods) -> Item? {
  households = Set.of(shares.map(share => share.need.household)).keys()
  shares[turn].need.substitutes.first_where(item => {
    households.sum(household => units_in_box(shares, household, item)) < arrived[item]
  })
}

fn add_leftovers(edit shares: List<Share>, arrived: Goods) {
  var waited = List<Int>()
  for turn in 0..shares.size {
    if shares[turn].total > 0 { continue }
    item = best_left(shares, turn, arrived) else continue
    if units_in_box(shares, shares[turn].need.household, item) > 0 {
      waited.push(turn)
    } else {
      shares[turn].add_substitute(item)
    }
  }

  for turn in waited {
    if best_left(shares, turn, arrived) is some(item) { shares[turn].add_substitute(item) }
  }

  loop {
    turn = List
        .filled_by(shares.size, at => at)
        .filter(at => shares[at].is_short() and best_left(shares, at, arrived) is not none)
        .min_by(at => (shares[at].total, at))
      else return
    if best_left(shares, turn, arrived) is some(item) { shares[turn].add_substitute(item) }
  }
}

// Most lines are optional, and for something that didn't come, so that they compete in round 4.
test "whatever was ordered, what's left over goes round as the model says" (seed: u32) {
  var rng = random.new(seed), needs = List<Need>(), arrived = Goods()
  for n in 0..4 { arrived[Item("i{n}")] = rng.below(9) }

  for _ in 0..16 {
    item = Item("i{rng.below(12)}")
    var others = arrived.keys().filter(other => other != item)
    rng.shuffle(edit others)
    others.truncate(rng.below(4))
    needs.push(Need {
      household: Name("h{rng.below(4)}"),
      item,
      wanted: 1 + rng.below(3),
      is_essential: rng.below(5) == 0,
      substitutes: others,
    })
  }

  shares = divide(needs, arrived)
  var model = shares.map(before_leftovers)
  add_leftovers(edit model, arrived)
  expect shares == model
}
