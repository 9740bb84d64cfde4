fn need(item: Item, wanted: words.Quantity, substitutes: List<Item> = []) -> Need {
  Need { household: "any", item, wanted, is_essential: false, substitutes }
}

fn essential(item: Item, wanted: words.Quantity, substitutes: List<Item> = []) -> Need {
  Need { ..need(item, wanted, substitutes), is_essential: true }
}

// Each share as text, such as "1 milk, 2 uht".
fn boxes(needs: [Need], arrived: [(Item, Count)]) -> List<Text> {
  divide(needs, Map.of_pairs(arrived)).map(share => {
    var parts = share.instead.map((item, units) => "{units} {item}")
    if share.own > 0 { parts.insert(0, "{share.own} {share.need.item}") }
    parts.join(", ")
  })
}

fn own_units(needs: [Need], arrived: [(Item, Count)]) -> List<Int> {
  divide(needs, Map.of_pairs(arrived)).map(share => Int(share.own))
}

test "a scarce item goes round one unit at a time, and earlier turns get the odd ones" {
  needs = [need("milk", 5), need("milk", 1), need("milk", 5), need("milk", 5)]
  expect own_units(needs, []) == [0, 0, 0, 0]
  expect own_units(needs, [("milk", 3)]) == [1, 1, 1, 0]
  expect own_units(needs, [("milk", 9)]) == [3, 1, 3, 2]
  expect own_units(needs, [("milk", 99)]) == [5, 1, 5, 5]
}

test "each item is shared apart from the others, up to the largest quantity" {
  needs = [need("milk", 999), need("tea", 2), need("tea", 0), need("tea", 2)]
  expect own_units(needs, [("milk", 1_000), ("tea", 3), ("bread", 7)]) == [999, 2, 0, 1]
}

test "substitutes are used in the household's order, and only its own" {
  needs = [need("milk", 4, ["uht", "powder"]), need("milk", 4)]
  expect boxes(needs, [("milk", 2), ("uht", 2), ("powder", 9)])
    == ["1 milk, 2 uht, 1 powder", "1 milk"]
}

test "a substitute goes first to whoever has least, whatever their turn" {
  needs = [need("milk", 3, ["uht"]), need("milk", 3, ["uht"])]
  expect boxes(needs, [("milk", 1), ("uht", 1)]) == ["1 milk", "1 uht"]
  expect boxes(needs, [("milk", 1), ("uht", 4)]) == ["1 milk, 2 uht", "2 uht"]
}

test "only an essential's first unit comes out of what others ordered, and never their first" {
  uht = need("uht", 3)
  expect boxes([need("milk", 2, ["uht"]), uht], [("uht", 3)]) == ["", "3 uht"]
  expect boxes([essential("milk", 2, ["uht"]), uht], [("uht", 3)]) == ["1 uht", "2 uht"]
  expect boxes([essential("milk", 2, ["uht"]), uht], [("uht", 1)]) == ["", "1 uht"]
}

test "nobody gets two substitutes for an essential while a swap would give another one" {
  needs = [essential("milk", 2, ["uht", "powder"]), essential("milk", 2, ["uht"])]
  expect boxes(needs, [("uht", 1), ("powder", 1)]) == ["1 powder", "1 uht"]
}
