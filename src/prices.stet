// What items cost today, and what they cost for a week's boxes.
import ./catalog
import ./money { Amount, Dollars, Prices }
import ./order { Order }
import ./proposal_life
import ./reply { ok, rejection, Reply }
import ./state { State }
import ./truck
import ./words { Item, Week }

pub fn set(edit state: State, item: Item, price: Amount) -> Reply {
  claim succeeds == (old state).catalog.has(item)
  claim if succeeds {
    week = state.unpacked_week
    is_changed = week_price(state, week, item) != week_price(old state, week, item)
    state.catalog.row(item)?.price == price
      and state.proposal == if is_changed { none } else { (old state).proposal }
  }

  // Rule 17. The lists stay as they were, and are still good if they were before.
  claim identical(state.lists, (old state).lists)
  claim proposal_life.has_division(state) == proposal_life.has_division(old state)

  catalog.check_listed(state, item)
  at_cutoff = state.cutoff_prices.get(state.unpacked_week)?.get(item)
  if today(state, item).map(was => held_to_cutoff(was, at_cutoff))
      != held_to_cutoff(price, at_cutoff) {
    proposal_life.withdraw_for_price(edit state)
  }

  _ = state.catalog.update(item, listing => { listing.price = price })
  ok("{item}: {money.show(price)}")
}

pub fn today(state: State, item: Item) -> Amount? { state.catalog.get(item)?.price }

pub fn all_today(state: State) -> Prices {
  claim are_todays(result, state)

  var all = Prices()
  for (item, listing) in state.catalog.all().to_list() {
    if listing.price is some(price) { all[item] = price }
  }

  all
}

pub spec fn are_todays(prices: Prices, state: State) -> Bool {
  every item: Item { prices.get(item) == state.catalog.row(item)?.price }
}

// A price can fall after the cutoff, but a rise waits for the next week.
fn held_to_cutoff(price: Amount, at_cutoff: Amount?) -> Amount { min(price, at_cutoff else price) }

// The prices that a closed week would be billed at if it were proposed now, or none if it wouldn't
// be billed.
pub fn for_week(state: State, week: Week) -> Prices? {
  claim fails == lacks_a_price(state, week)
  claim if succeeds { are_for_week(result, state, week) }

  // Nothing costs more than it did at the cutoff.
  claim if succeeds
      and result is some(week_prices)
      and state.cutoff_prices.row(week) is some(at_cutoff) {
    every item, price in week_prices { at_cutoff.get(item) is none or price <= at_cutoff[item] }
  }

  var all = all_today(state)
  if all.is_empty() { return none }

  if truck.items_of(state, week).filter(item => not all.has(item)).min() is some(item) {
    fail rejection(:missing, "{item} has no price, try PRICE")
  }

  at_cutoff = state.cutoff_prices.get(week) else Prices()
  for item, edit price in all { price = held_to_cutoff(price, at_cutoff.get(item)) }

  all
}

pub spec fn has_any_price(state: State) -> Bool {
  any item: Item { state.catalog.row(item)?.price is not none }
}

pub spec fn lacks_a_price(state: State, week: Week) -> Bool {
  has_any_price(state) and any item: Item {
    truck.has_item(state, week, item) and state.catalog.row(item)?.price is none
  }
}

pub spec fn are_for_week(prices: Prices?, state: State, week: Week) -> Bool {
  week_prices = prices else return not has_any_price(state)
  has_any_price(state)
    and every item: Item { week_prices.get(item) == week_price(state, week, item) }
}

spec fn week_price(state: State, week: Week, item: Item) -> Amount? {
  now = try state.catalog.row(item)?.price
  if state.cutoff_prices.row(week)?.get(item) is some(then) and then < now { then } else { now }
}

// What an order would cost at today's prices, if it wants something and all of that has a price.
pub fn estimate(state: State, order: Order) -> Dollars? {
  var cost: Dollars? = none
  for item, line in order.lines {
    if line.wanted() > 0 {
      cost = (cost else 0) + (try today(state, item)) * line.wanted()
    }
  }

  cost
}
