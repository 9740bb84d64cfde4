// What a household can do with its order. Each command sets a value and none adds to one, so a
// caller whose link dropped can safely send it again until the cutoff. After that, it counts for
// the next week too.
import ./catalog
import ./money
import ./order { lasting, Line, Order }
import ./prices
import ./protocol { OrderChange }
import ./reply { rejection, Reply }
import ./state { State }
import ./words { Item, Name }

const max_lines = 200
const max_substitutes = 5

pub fn change(edit state: State, name: Name, order_change: OrderChange) -> Reply {
  claim if succeeds {
    every item: Item {
      is_made(order_change, item, state.line(name, item), order_of(old state, name))
    }
  }

  // Only ONCE and USUAL can put anything in a week that has been skipped.
  claim if succeeds and order_change is :skip_week { state.is_skipping(name) }
  claim if (old state).is_skipping(name)
      and order_change is not :line(_, :this_week(_)) | :usual_week {
    state.is_skipping(name)
  }

  // A quantity is accepted for any listed item, while the order has room.
  claim if order_change is :line(item, :standing(_) | :this_week(_))
      and (old state).catalog.row(item) is not none
      and ((old state).orders.row(name)?.lines.size else 0) < max_lines {
    succeeds
  }

  claim if fails { identical(state, old state) }
  claim identical(state, State { ..old state, orders: state.orders })
  claim every other: Name {
    other == name or identical(state.orders.row(other), (old state).orders.row(other))
  }

  var order = order_of(state, name)
  summary = match order_change {
    :line(item, line_change) => {
      change_line(state, edit order, item, line_change)
      describe(item, order.line(item))
    }
    :skip_week => {
      order.skip_week()
      "nothing this week, and your standing order is kept"
    }
    :usual_week => {
      order.forget_week()
      "back to your standing order"
    }
  }

  if order.lines.size > max_lines { fail rejection(:full, "an order holds {max_lines} items") }
  state.orders.put(name, order)
  Reply { summary: "{summary} (week {state.open_week})" }
}

// What a change to `order` does to its line for any one item.
spec fn is_made(order_change: OrderChange, item: Item, after: Line, order: Order) -> Bool {
  before = order.line(item)
  match order_change {
    :line(named, _) if named != item => after == before
    :line(_, :standing(quantity)) => after == Line { ..before, standing: quantity }
    :line(_, :this_week(quantity)) => after == Line { ..before, this_week: quantity }
    :line(_, :essential(is_essential)) => after == Line { ..before, is_essential }
    :line(_, :substitutes(substitutes)) => after == Line { ..before, substitutes }
    :line(_, :drop) => after == order.blank_line()
    :skip_week => after == Line { ..before, this_week: 0 }
    :usual_week => after == lasting(before)
  }
}

fn change_line(state: State, edit order: Order, item: Item, line_change: protocol.LineChange) {
  catalog.check_listed(state, item)
  match line_change {
    :standing(quantity) => order.set_standing(item, quantity)
    :this_week(quantity) => order.change_week(item, quantity)
    :drop => order.drop(item)
    :essential(is_essential) => {
      if is_essential { check_ordered(order, item) }
      order.set_essential(item, is_essential)
    }
    :substitutes(substitutes) => {
      if not substitutes.is_empty() { check_ordered(order, item) }
      check_substitutes(state, item, substitutes)
      order.set_substitutes(item, substitutes)
    }
  }
}

// Otherwise a caller who only marked an item might think that they had ordered it.
fn check_ordered(order: Order, item: Item) {
  if not order.lines.has(item) {
    fail rejection(:missing, "{item} isn't on your order, so SET it first")
  }
}

fn check_substitutes(state: State, item: Item, substitutes: [Item]) {
  if substitutes.size > max_substitutes {
    fail rejection(:full, "an item can have {max_substitutes} substitutes")
  }

  for at, substitute in substitutes {
    catalog.check_listed(state, substitute)
    if substitute == item or substitutes[..at].has(substitute) {
      fail rejection(:usage, "{substitute} is named twice")
    }
  }
}

pub fn show(state: State, name: Name) -> Reply {
  order = order_of(state, name)
  var lines = order.items().map(item => describe(item, order.line(item)))
  summary = "{lines.size.with_noun("item", "items")} (week {state.open_week})"
  if prices.estimate(state, order) is some(cost) {
    lines.push("about {money.show(cost)} this week")
  }

  Reply { lines, summary }
}

fn order_of(state: State, name: Name) -> Order { state.orders.get(name) else Order() }

fn describe(item: Item, line: Line) -> Text {
  var text = "{item}: {line.standing} a week"
  if line.this_week is some(quantity) { text.add(", {quantity} this week only") }
  if line.is_essential { text.add(", essential") }
  if not line.substitutes.is_empty() { text.add(", or else {line.substitutes.join(" or ")}") }
  text
}
