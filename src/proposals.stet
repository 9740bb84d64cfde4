// PROPOSE and CONFIRM. A proposal is a numbered set of packing lists for the awaited week.
// Confirming it makes them final, and charges their bills.
import ./accounts
import ./audit
import ./division { Goods }
import ./households
import ./packing { Customer, PackingList }
import ./prices
import ./proposal_life
import ./reply { ok, rejection, Reply }
import ./review
import ./state {
  balances_follow_entries, entries_are_appended, Household, packed_weeks_kept, State,
}
import ./truck
import ./turns { History }
import ./words { Name, Week }

// ## PROPOSE

pub type Step = show | bill_afresh | divide

// What PROPOSE has to do. A proposal that's still current keeps its number, so asking again doesn't
// spoil a review.
fn next_step(state: State) -> Step {
  claim (result is :show) == (state.proposal is not none)
  claim (result is :bill_afresh)
    == (state.proposal is none and state.only_prices_changed and passes_audit(state))

  match proposal_life.status(state) {
    :current(_) => :show
    :withdrawn_by_price if passes_audit(state) => :bill_afresh
    :withdrawn_by_price | :undivided => :divide
  }
}

// Only an earlier release's lists can fail the audit, by breaking rule 3.
fn passes_audit(state: State) -> Bool { audit.find_fault(state, state.unpacked_week) is none }

// Returns the step to take. A missing price is reported here, before the long division.
pub fn begin(state: State) -> Step {
  claim fails
    == (state.unpacked_week >= state.open_week
      or (state.proposal is none and prices.lacks_a_price(state, state.unpacked_week)))
  claim if succeeds { result == next_step(state) }

  week = truck.check_awaited(state)
  if proposal_life.status(state) is not :current(_) { _ = prices.for_week(state, week) }
  next_step(state)
}

// All that a division depends on. It's copied out of the store, because the largest division takes
// many seconds, and other callers shouldn't wait for it.
pub type Job { week: Week, customers: List<Customer>, arrived: Goods }
  claim @customers.all_distinct(customer => customer.name)

pub data Draft { week: Week, arrived: Goods, lists: Map<Name, PackingList> }

pub fn Job.new(state: State) -> Job {
  claim result.week == state.unpacked_week
  claim has_orders_of(state, result.week, result.customers)
  claim truck.has_counts_of(state, result.week, result.arrived)

  week = state.unpacked_week
  Job { week, customers: customers(state, week), arrived: truck.arrivals(state, week) }
}

pub fn Job.run(self) -> Draft {
  Draft { week: @week, arrived: @arrived, lists: packing.plan(@customers, @arrived, @week) }
}

// Stores the proposal. There's a draft if the step that `begin` gave was to divide. Other calls may
// have acted since then, so the step is chosen again, and lists that stand are never replaced.
pub fn finish(edit state: State, draft: Frozen<Draft>?) -> Reply {
  // New lists are the draft's, and they were made for the counts that are stored now.
  claim if succeeds and next_step(old state) is :divide {
    draft is some(made)
      and made.week == state.unpacked_week
      and truck.has_counts_of(state, made.week, made.arrived)
      and every name, list in made.lists { identical(state.lists.row((made.week, name)), list) }
  }

  claim if draft is none or next_step(old state) is not :divide {
    identical(state.lists, (old state).lists)
  }

  claim if succeeds and (old state).proposal is none { is_issued(state, old state) }

  week = state.unpacked_week
  if draft is some(made) and (made.week != week or made.arrived != truck.arrivals(state, week)) {
    fail rejection(:stale, "the delivery changed while it was being divided, try PROPOSE again")
  }

  match next_step(state) {
    :show => {}
    :bill_afresh => issue(edit state)
    :divide => {
      made = draft else fail rejection(:stale, "the delivery has just changed, try PROPOSE again")
      issue(edit state)
      for name, list in made.lists {
        invariant every done, filed in made.lists {
          _rest.has(done) or identical(state.lists.row((week, done)), filed)
        }

        state.lists.put((week, name), list)
      }
    }
  }

  review.overview(state, week)
}

// Gives the unpacked week its prices and the next number. Prices are read here and not in the job,
// so they can't affect the division or go out of date.
fn issue(edit state: State) {
  match prices.for_week(state, state.unpacked_week) {
    some(week_prices) => state.billed_prices.put(state.unpacked_week, week_prices)
    none => state.billed_prices.remove(state.unpacked_week)
  }

  proposal_life.make_current(edit state)
}

// The proposal has the next number. It's billed at the week's prices as they are now, and none that
// it needs is missing.
spec fn is_issued(after: State, before: State) -> Bool {
  week = before.unpacked_week
  after.proposal == before.proposals_made + 1
    and prices.are_for_week(after.billed_prices.row(week), before, week)
    and not prices.lacks_a_price(before, week)
}

// The customers are just the week's closed orders. Each has its own household's history, unless
// that household has been removed.
spec fn has_orders_of(state: State, week: Week, all: [Customer]) -> Bool {
  (every name: Name {
    state.closed_orders.row((week, name)) is none or any customer in all { customer.name == name }
  })
    and every customer in all {
      identical(state.closed_orders.row((week, customer.name)), customer.order)
        and if state.households.row(customer.name) is some(household)
            and household.first_week <= week {
              identical(customer.history, household.history)
            } else {
              customer.history.is_empty()
            }
    }
}

fn customers(state: State, week: Week) -> List<Customer> {
  claim has_orders_of(state, week, result)
  claim result.all_distinct(customer => customer.name)

  orders = state.closed_orders.all().under(week).to_list()
  prove orders.all_distinct(row => row.0)
  prove every row in orders { row.0.0 == week }
  orders.map(((key, order)) => {
    history = match households.box_owner(state, key.1, week) {
      :enrolled(household) => household.history
      :removed | :replaced => History()
    }

    Customer { name: key.1, order, history }
  })
}

// ## CONFIRM

// The shopkeeper names the proposal, so only one that they've seen can be confirmed.
pub fn confirm(edit state: State, number: Int, now: Moment) -> Reply {
  // The current proposal is accepted, and its shortfalls are remembered just once.
  claim if (old state).last_confirmed == number {
    succeeds and identical(state, old state)
  } else if (old state).proposal == number {
    succeeds and state.unpacked_week == (old state).unpacked_week + 1 and every name: Name {
      is_remembered(state, old state, (old state).unpacked_week, name)
    }
  } else {
    fails and identical(state, old state)
  }

  // Each account is charged what its box costs at the proposal's prices, also just once.
  claim every name: Name {
    if state.unpacked_week == (old state).unpacked_week {
      accounts.is_untouched(state, old state, name)
    } else {
      accounts.is_charged(state, old state, (old state).unpacked_week, name, now)
    }
  }

  claim entries_are_appended(old state, state) and balances_follow_entries(old state, state)

  // A count that's sent again just afterward isn't taken for the next week.
  claim state.unpacked_week == (old state).unpacked_week or not truck.takes_count(state, none)

  if state.last_confirmed != number {
    proposal_life.check_current(state, number)
    remember_shortfalls(edit state, state.unpacked_week)
    accounts.charge_bills(edit state, state.unpacked_week, now)
    if Week.of(state.unpacked_week - packed_weeks_kept) is some(week) { forget(edit state, week) }
    proposal_life.mark_confirmed(edit state)
    state.unpacked_week += 1
    state.count_needs_week = truck.awaited_week(state) is not none
    state.count_needs_proposal = false
  }

  ok("week {state.unpacked_week - 1} is confirmed, and households can read their lists")
}

// A household's history becomes that of its list for the week. If it ordered nothing, or the list
// is a removed namesake's, it keeps what it was owed from before.
spec fn is_remembered(after: State, before: State, week: Week, name: Name) -> Bool {
  was = before.households.row(name) else return after.households.row(name) is none
  now = after.households.row(name) else return false
  if before.lists.row((week, name)) is some(list)
      and not list.allotments.is_empty()
      and was.first_week <= week {
    list.leaves_history(now.history, was.history)
      and now.code_hash == was.code_hash
      and now.first_week == was.first_week
  } else {
    identical(now, was)
  }
}

fn remember_shortfalls(edit state: State, week: Week) {
  claim every name: Name { is_remembered(state, old state, week, name) }

  lists = state.lists.all().under(week).to_list()
  for at, (key, list) in lists {
    invariant every done in lists[..at] { is_remembered(state, old state, week, done.0.1) }
    invariant every name: Name {
      lists[..at].any(done => done.0.1 == name)
        or identical(state.households.row(name), (old state).households.row(name))
    }

    prove key.0 == week and identical(state.lists.row((week, key.1)), list)
    prove every done in lists[..at] { done.0.1 != key.1 }
    if list.allotments.is_empty() { continue }
    :enrolled(household) = households.box_owner(state, key.1, week) else continue
    remembered = Household { ..household, history: list.next_history(household.history) }
    state.households.put(key.1, remembered)
  }
}

fn forget(edit state: State, week: Week) {
  claim every key: (Week, Name) {
    key.0 == week
      or (identical(state.closed_orders.row(key), (old state).closed_orders.row(key))
        and identical(state.lists.row(key), (old state).lists.row(key)))
  }

  claim state.cutoff_prices.differs_only_at((old state).cutoff_prices, week)
  claim state.billed_prices.differs_only_at((old state).billed_prices, week)

  for key in state.closed_orders.all().under(week).keys() { state.closed_orders.remove(key) }
  for key in state.arrivals.all().under(week).keys() { state.arrivals.remove(key) }
  for key in state.lists.all().under(week).keys() { state.lists.remove(key) }
  state.cutoff_prices.remove(week)
  state.billed_prices.remove(week)
}
