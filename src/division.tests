fn need(item: Item, wanted: words.Quantity) -> Need {
  Need { household: "any", item, wanted, is_essential: false, substitutes: [] }
}

fn own_units(needs: [Need], arrived: [(Item, Count)]) -> List<Int> {
  divide(needs, Map.of_pairs(arrived)).map(share => Int(share.own))
}

test "a scarce item goes round one unit at a time, and earlier turns get the odd ones" {
  needs = [need("milk", 5), need("milk", 1), need("milk", 5), need("milk", 5)]
  expect own_units(needs, []) == [0, 0, 0, 0]
  expect own_units(needs, [("milk", 3)]) == [1, 1, 1, 0]
  expect own_units(needs, [("milk", 9)]) == [3, 1, 3, 2]
  expect own_units(needs, [("milk", 99)]) == [5, 1, 5, 5]
}

test "each item is shared apart from the others, up to the largest quantity" {
  needs = [need("milk", 999), need("tea", 2), need("tea", 0), need("tea", 2)]
  expect own_units(needs, [("milk", 1_000), ("tea", 3), ("bread", 7)]) == [999, 2, 0, 1]
}
