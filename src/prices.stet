// What items cost today, and what they cost for a week's boxes.
import ./catalog
import ./money { Amount, Dollars, Prices }
import ./order { Order }
import ./reply { ok, rejection, Reply }
import ./state { State }
import ./truck
import ./words { Item, Week }

pub fn set(edit state: State, item: Item, price: Amount) -> Reply {
  catalog.check_listed(state, item)
  at_cutoff = state.cutoff_prices.get(state.unpacked_week)?.get(item)
  if today(state, item).map(was => capped(was, at_cutoff)) != capped(price, at_cutoff) {
    state.proposal = none
  }

  _ = state.catalog.update(item, listing => { listing.price = price })
  ok("{item}: {money.show(price)}")
}

pub fn today(state: State, item: Item) -> Amount? { state.catalog.get(item)?.price }

pub fn all_today(state: State) -> Prices {
  var all = Prices()
  for (item, listing) in state.catalog.all().to_list() {
    if listing.price is some(price) { all[item] = price }
  }

  all
}

// A price can fall after the cutoff, but a rise waits for the next week.
fn capped(price: Amount, at_cutoff: Amount?) -> Amount { min(price, at_cutoff else price) }

// The prices that a closed week would be billed at if it were proposed now, or none if it wouldn't
// be billed.
pub fn for_week(state: State, week: Week) -> Prices? {
  var all = all_today(state)
  if all.is_empty() { return none }

  if truck.items_of(state, week).filter(item => not all.has(item)).min() is some(item) {
    fail rejection(:missing, "{item} has no price, try PRICE")
  }

  at_cutoff = state.cutoff_prices.get(week) else Prices()
  for item, edit price in all { price = capped(price, at_cutoff.get(item)) }

  all
}

// What an order would cost at today's prices, if it wants something and all of that has a price.
pub fn estimate(state: State, order: Order) -> Dollars? {
  var cost: Dollars? = none
  for item, line in order.lines {
    if line.wanted() > 0 {
      cost = (cost else 0) + (try today(state, item)) * line.wanted()
    }
  }

  cost
}
