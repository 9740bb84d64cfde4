// A proposal is a numbered set of packing lists for the awaited week.
import ./packing { Customer }
import ./reply { Reply }
import ./review
import ./state { State }
import ./truck
import ./turns { History }

// The same orders and arrivals keep the same number, so asking again doesn't spoil a review.
pub fn propose(edit state: State) -> Reply {
  week = truck.check_awaited(state)
  if state.proposal is none {
    customers = state.closed_orders.all()
      .under(week)
      .map(row => Customer { name: row.key().1, order: row.value(), history: History() })
    for name, list in packing.plan(customers, truck.arrivals(state, week), week) {
      state.lists.put((week, name), list)
    }

    state.proposals_made += 1
    state.proposal = state.proposals_made
  }

  review.overview(state, week)
}
