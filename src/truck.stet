// What was ordered from the truck, and what it brought.
import ./catalog
import ./division { Goods }
import ./order { Order }
import ./proposal_life
import ./reply { ok, rejection, Reply }
import ./state { Arrival, State }
import ./words { Count, Item, Name, Week }

// Weeks are packed oldest first, so this is the one that the next truck is for.
pub fn awaited_week(state: State) -> Week? {
  if state.unpacked_week < state.open_week { state.unpacked_week } else { none }
}

pub fn check_awaited(state: State) -> Week {
  awaited_week(state) else fail rejection(:early, "week {state.open_week} is still taking orders")
}

pub fn check_kept(state: State, week: Week) {
  if state.is_forgotten(week) { fail rejection(:missing, "week {week} is no longer kept") }
}

pub fn arrivals(state: State, week: Week) -> Goods {
  claim has_counts_of(state, week, result)

  rows = state.arrivals.all().under(week).to_list()
  goods = Map.of(rows, ((key, arrival)) => (key.1, arrival.count))
  prove every row in rows {
    row.0 == (week, row.0.1) and state.arrivals.row(row.0) == row.1
  }

  prove every item, count in goods { state.arrivals.row((week, item))?.count == count }
  prove every item: Item {
    state.arrivals.row((week, item)) is none or any row in rows { row.0.1 == item }
  }

  goods
}

pub spec fn has_counts_of(state: State, week: Week, goods: Goods) -> Bool {
  every item: Item { goods.get(item) == state.arrivals.row((week, item))?.count }
}

// The count replaces any earlier one, so this also corrects a mistake. An item that's never
// entered counts as 0.
pub fn record(edit state: State, item: Item, count: Count, named: Week?, proposal: Int?) -> Reply {
  claim succeeds
    == (takes_count(old state, named)
      and (old state).catalog.has(item)
      and is_up_to_date(old state, item, count, proposal))
  claim if succeeds {
    state.arrivals.row((state.unpacked_week, item))?.count == count
      and takes_count(state, none)
      and state.count_needs_proposal == ((old state).count_needs_proposal or proposal is not none)
  } else {
    identical(state, old state)
  }

  claim state.arrivals.differs_only_at((old state).arrivals, (state.unpacked_week, item))
  claim if succeeds and count != counted(old state, item) { not proposal_life.has_division(state) }

  week = counted_week(state, named)
  catalog.check_listed(state, item)
  earlier = state.arrivals.get((week, item))?.count else 0
  if proposal is some(number) {
    proposal_life.check_last_made(state, number)
    state.count_needs_proposal = true
  } else if state.count_needs_proposal and count != earlier {
    advice = "if {earlier} is wrong, send ARRIVED {item} {count} {week} {state.proposals_made}"
    fail rejection(:stale, "week {week}'s counts have been corrected, so {advice}")
  }

  if count != earlier { proposal_life.withdraw_for_count(edit state) }
  state.arrivals.put((week, item), Arrival { count })
  state.count_needs_week = false
  ok("{item}: {count} arrived (week {week})")
}

pub spec fn takes_count(state: State, named: Week?) -> Bool {
  state.unpacked_week < state.open_week
    and if named is some(week) { week == state.unpacked_week } else { not state.count_needs_week }
}

// The count names the last proposal that was made, or doesn't have to.
spec fn is_up_to_date(state: State, item: Item, count: Count, proposal: Int?) -> Bool {
  if proposal is some(number) {
    return state.proposals_made > 0 and number == state.proposals_made
  }

  not state.count_needs_proposal or count == counted(state, item)
}

pub spec fn has_same_counts(after: State, before: State) -> Bool {
  every item: Item { counted(after, item) == counted(before, item) }
}

spec fn counted(state: State, item: Item) -> Int {
  state.arrivals.row((state.unpacked_week, item))?.count else 0
}

fn counted_week(state: State, named: Week?) -> Week {
  week = named else state.unpacked_week
  if week < state.unpacked_week { fail rejection(:stale, "week {week} is already confirmed") }

  awaited = check_awaited(state)
  if week != awaited {
    fail rejection(:early, "week {awaited} has to be packed first")
  }

  if named is none and state.count_needs_week {
    advice = "if this is for week {week}, send ARRIVED item count {week}"
    fail rejection(:stale, "week {week - 1} is confirmed, so {advice}")
  }

  week
}

pub fn show_totals(state: State, asked: Week?) -> Reply {
  week = asked else state.unpacked_week
  if week > state.open_week { fail rejection(:missing, "week {week} hasn't opened") }
  check_kept(state, week)

  ordered = totals(
    if week == state.open_week {
      state.orders.all().values()
    } else {
      state.closed_orders.all().under(week).values()
    }
  )
  arrived = arrivals(state, week)

  lines = Set.of(ordered.keys() + arrived.keys()).keys().sorted().map(item => {
    line = "{item}: {ordered.get(item) else 0} ordered"
    if arrived.get(item) is some(count) { "{line}, {count} arrived" } else { line }
  })

  stage = if week == state.open_week { "still open" } else { "closed" }
  Reply { lines, summary: "{lines.size.with_noun("item", "items")} (week {week}, {stage})" }
}

// Each item that's wanted in a closed week, or of which some arrived for it.
pub fn items_of(state: State, week: Week) -> List<Item> {
  claim every item: Item { result.has(item) == has_item(state, week, item) }

  rows = state.closed_orders.all().under(week).to_list()
  prove every row in rows { identical(state.closed_orders.row((week, row.0.1)), row.1) }
  orders = rows.map(row => row.1)
  totals(orders).keys() + arrivals(state, week).filter((_, count) => count > 0).keys()
}

pub spec fn has_item(state: State, week: Week, item: Item) -> Bool {
  (state.arrivals.row((week, item))?.count else 0) > 0 or any name: Name {
    state.closed_orders.row((week, name)) is some(order) and order.line(item).wanted() > 0
  }
}

fn totals(orders: [Order]) -> Map<Item, Int> {
  claim every item: Item {
    result.has(item) == orders.any(order => order.line(item).wanted() > 0)
  }

  var ordered = Map<Item, Int>()
  for order in orders {
    for item, line in order.lines {
      if line.wanted() > 0 { ordered.get_or_insert(item, 0) += line.wanted() }
    }
  }

  ordered
}
