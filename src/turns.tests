import ./words { Name }

fn turn(
  household: Name,
  is_essential: Bool,
  favour: Favour,
  seat: Size = 0,
  misses: Size = 0,
) -> Turn {
  need = Need { household, item: "milk", wanted: 5, is_essential, substitutes: [] }
  Turn { need, favour, misses, seat }
}

fn short(own: Quantity, total: Quantity, deliveries_without: Size) -> Favour {
  :short_of_it(Shortfall { own, total, deliveries_without })
}

test "a lot is what sha256sum gives for the name, a comma and the week" {
  expect lot("ann", 1) == "34b06851b5b501d6aa7249e84ef3b174e344dfce30c0de7d7cc779c6b6f2f104"
  expect lot("mt-ebenezer", 1040)
    == "58fbbef4764cc946035b7d775ab95cb0c592fb6589eb39ce26c7d2a2afde725d"
}

test "essentials go first, and then whoever did worst last time" {
  turns = [
    turn("essential", true, :not_short),
    turn("longest-without", false, short(0, 5, 3)),
    turn("got-nothing", false, short(0, 0, 1)),
    turn("got-substitutes", false, short(0, 5, 1)),
    turn("got-one", false, short(1, 1, 0)),
    turn("short-of-tea", false, :short_of_another),
    turn("first-seat", false, :not_short),
    turn("second-seat", false, :not_short, seat: 1),
  ]
  expect in_order(turns.reversed()) == turns[..]
}

test "misses come after being short of the item, and before being short of something else" {
  turns = [
    turn("essential", true, :not_short),
    turn("got-nothing", false, short(0, 0, 1)),
    turn("got-substitutes-and-missed", false, short(0, 5, 1), seat: 1, misses: 1),
    turn("got-substitutes", false, short(0, 5, 1)),
    turn("missed-two", false, :not_short, misses: 2),
    turn("missed-one-and-short-of-tea", false, :short_of_another, seat: 1, misses: 1),
    turn("missed-one", false, :not_short, misses: 1),
    turn("short-of-tea", false, :short_of_another),
  ]
  expect in_order(turns.reversed()) == turns[..]
}

test "a run of deliveries without an item ends with its first unit, and is forgotten once it's filled" {
  var share = Share(Need { ..turn("ann", true, :not_short).need, wanted: 2 })
  var history = next_history(next_history(History(), [share]), [share])
  expect favour(history, "milk") == short(0, 0, 2) and favour(history, "tea") == :short_of_another

  share.add_own()
  history = next_history(history, [share])
  expect favour(history, "milk") == short(1, 1, 0)

  share.add_own()
  expect favour(next_history(history, [share]), "milk") == :not_short
}
