// The items that can be ordered.
import ./money
import ./order { Order }
import ./reply { ok, rejection, Reply }
import ./state { Listing, State }
import ./truck
import ./words { Description, Item }

const max_items = 2_000

pub fn list_item(edit state: State, item: Item, description: Description) -> Reply {
  if state.catalog.size() >= max_items and not state.catalog.has(item) {
    fail rejection(:full, "the catalog holds {max_items} items")
  }

  state.catalog.put(item, Listing { description, price: state.catalog.get(item)?.price })
  ok("{item}: {description}")
}

// An item that's in use stays, so that no order changes behind a household's back.
pub fn delist(edit state: State, item: Item) -> Reply {
  claim truck.has_same_counts(state, old state)

  check_listed(state, item)
  for row in state.orders.all() {
    if names(row.value(), item) { fail rejection(:in_use, "{item} is on {row.key()}'s order") }
  }

  for row in state.closed_orders.all().from(state.unpacked_week) {
    if names(row.value(), item) {
      fail rejection(:in_use, "{item} is on {row.key().1}'s order for week {row.key().0}")
    }
  }

  if (state.arrivals.get((state.unpacked_week, item))?.count else 0) > 0 {
    fail rejection(:in_use, "{item} is on the truck for week {state.unpacked_week}")
  }

  state.arrivals.remove((state.unpacked_week, item))
  state.catalog.remove(item)
  ok("{item} is delisted")
}

fn names(order: Order, item: Item) -> Bool {
  order.lines.any((ordered, line) => ordered == item or line.substitutes.has(item))
}

pub fn show(state: State, prefix: Str) -> Reply {
  lines = state.catalog.all().with_prefix(prefix).map(row => describe(row.key(), row.value()))
  Reply { lines, summary: lines.size.with_noun("item", "items") }
}

fn describe(item: Item, listing: Listing) -> Text {
  price = listing.price else return "{item}: {listing.description}"
  "{item}: {listing.description} ({money.show(price)})"
}

pub fn check_listed(state: State, item: Item) {
  if not state.catalog.has(item) {
    fail rejection(:missing, "no item is called {item}, try ITEMS")
  }
}
