// What items cost.
import ./catalog
import ./money { Amount, Dollars }
import ./order { Order }
import ./reply { ok, Reply }
import ./state { State }
import ./words { Item }

pub fn set(edit state: State, item: Item, price: Amount) -> Reply {
  catalog.check_listed(state, item)
  _ = state.catalog.update(item, listing => { listing.price = price })
  ok("{item}: {money.show(price)}")
}

pub fn today(state: State, item: Item) -> Amount? { state.catalog.get(item)?.price }

// What an order would cost at today's prices, if it wants something and all of that has a price.
pub fn estimate(state: State, order: Order) -> Dollars? {
  var cost: Dollars? = none
  for item, line in order.lines {
    if line.wanted() > 0 {
      cost = (cost else 0) + (try today(state, item)) * line.wanted()
    }
  }

  cost
}
