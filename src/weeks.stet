// The weekly cutoff. It freezes the open week's orders and prices, and opens the next week.
import zone { LocalTime, Zone }
import ./order { lasting }
import ./prices
import ./reply { ok, rejection, Reply }
import ./state { Cutoff, State }
import ./words { Item, Name, Week }

const max_days_ahead = 366
const half_a_week = 84h

pub fn is_past_cutoff(state: State, now: Moment) -> Bool {
  state.cutoff is some(cutoff) and cutoff.at <= now
}

// There's no timer. This runs before each command instead, which nobody can tell apart. If several
// cutoffs pass with no command at all, nobody ordered a truck for them, so just one week closes.
pub fn catch_up(edit state: State, now: Moment, local: Zone) {
  claim if is_past_cutoff(old state, now) {
    is_closing_of(state, old state)
      and identical(state.cutoff, next_cutoff((old state).cutoff, now, local))
  } else {
    identical(state, old state)
  }

  if is_past_cutoff(state, now) { close_open_week(edit state, now, local) }
}

// Each order and price is filed just as it stood, and the next week starts from exactly the
// standing order.
pub spec fn is_closing_of(after: State, before: State) -> Bool {
  after.open_week == before.open_week + 1
    and (every name: Name { is_carried_over(after, before, name) })
    and files_only_open_orders(after, before)
    and after.cutoff_prices.row(before.open_week) is some(filed)
    and prices.are_todays(filed, before)
    and after.cutoff_prices.differs_only_at(before.cutoff_prices, before.open_week)
    and after.first_uncapped_week == (before.first_uncapped_week else before.open_week)
    and identical(after, State {
      ..before,
      open_week: after.open_week,
      cutoff: after.cutoff,
      orders: after.orders,
      closed_orders: after.closed_orders,
      cutoff_prices: after.cutoff_prices,
      first_uncapped_week: after.first_uncapped_week,
    })
}

spec fn files_only_open_orders(after: State, before: State) -> Bool {
  every key: (Week, Name) {
    identical(after.closed_orders.row(key), before.closed_orders.row(key))
      or (key.0 == before.open_week and before.orders.row(key.1) is not none)
  }
}

spec fn is_carried_over(after: State, before: State, name: Name) -> Bool {
  order = before.orders.row(name) else return after.orders.row(name) is none
  identical(after.closed_orders.row((before.open_week, name)), order)
    and identical(after.orders.row(name), order.for_next_week())
    and every item: Item { after.line(name, item) == lasting(order.line(item)) }
}

fn close_open_week(edit state: State, now: Moment, local: Zone) {
  claim is_closing_of(state, old state)
  claim identical(state.cutoff, next_cutoff((old state).cutoff, now, local))

  rows = state.orders.all().to_list()
  spec orders = rows
  for at, (name, order) in take rows {
    invariant files_only_open_orders(state, old state)
    invariant every done in orders[..at] { is_carried_over(state, old state, done.0) }
    invariant every other: Name {
      orders[..at].any(done => done.0 == other)
        or identical(state.orders.row(other), (old state).orders.row(other))
    }

    state.orders.put(name, order.for_next_week())
    state.closed_orders.insert((state.open_week, name), order)
  }

  state.cutoff_prices.put(state.open_week, prices.all_today(state))
  if state.first_uncapped_week is none { state.first_uncapped_week = state.open_week }
  state.open_week += 1
  state.cutoff = next_cutoff(state.cutoff, now, local)
}

// Closing early uses up this week's cutoff. The search starts half a week on, because if the zone
// has changed since it was set, the same time of day may come again within hours.
pub fn next_cutoff(current: Cutoff?, now: Moment, local: Zone) -> Cutoff? {
  cutoff = try current
  at = cutoff.repeats.next(local, max(now, cutoff.at + half_a_week))
    else panic("it's due every week")
  Cutoff { ..cutoff, at }
}

// The shopkeeper names the week, so that a repeated command doesn't close another.
pub fn close_now(edit state: State, week: Week, now: Moment, local: Zone) -> Reply {
  claim if week == (old state).open_week {
    succeeds and is_closing_of(state, old state)
  } else {
    identical(state, old state)
  }

  if week > state.open_week { fail rejection(:missing, "week {week} hasn't opened") }
  if week == state.open_week { close_open_week(edit state, now, local) }
  ok("week {week} is closed, and {status(state, local)}")
}

pub fn set_cutoff(edit state: State, wall: LocalTime, now: Moment, local: Zone) -> Reply {
  at = match local.to_moment(wall) {
    :unique(moment) | :ambiguous(moment, _) => moment
    :skipped(_, _) => fail rejection(:usage, "the clocks go forward over that time")
  }

  if not (now < at <= now + 24h * max_days_ahead) {
    fail rejection(:usage, "a cutoff has to be within the next {max_days_ahead} days")
  }

  repeats = zone.parse_cron(local.format("%M %H * * %a", at)) catch _ {
    panic("any time and weekday make a schedule")
  }

  state.cutoff = Cutoff { at, repeats }
  ok(status(state, local))
}

pub fn status(state: State, local: Zone) -> Text {
  cutoff = state.cutoff else return "week {state.open_week} is open, with no cutoff set"
  "week {state.open_week} is open until {local.format("%a %F %H:%M %Z", cutoff.at)}"
}
