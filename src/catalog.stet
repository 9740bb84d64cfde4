// The items that can be ordered.
import ./reply { ok, rejection, Reply }
import ./state { Listing, State }
import ./words { Description, Item }

const max_items = 2_000

pub fn list_item(edit state: State, item: Item, description: Description) -> Reply {
  if state.catalog.size() >= max_items and not state.catalog.has(item) {
    fail rejection(:full, "the catalog holds {max_items} items")
  }

  state.catalog.put(item, Listing { description })
  ok("{item}: {description}")
}

pub fn show(state: State, prefix: Str) -> Reply {
  lines =
    state.catalog.all().with_prefix(prefix).map(row => "{row.key()}: {row.value().description}")
  Reply { lines, summary: lines.size.with_noun("item", "items") }
}

pub fn check_listed(state: State, item: Item) {
  if not state.catalog.has(item) {
    fail rejection(:missing, "no item is called {item}, try ITEMS")
  }
}
