// The life of the unpacked week's proposal. No other module changes the fields that record it:
// `proposal`, `proposals_made`, `last_confirmed` and `only_prices_changed`.
//
// PROPOSE makes a proposal current under the next number, and so does each DAMAGED. It stays
// current until it's confirmed, or until a price or a count withdraws it.
import ./reply { rejection }
import ./state { State }

pub type Status =
  | current(number: Size)
  | withdrawn_by_price  // Its bills are out of date, but its lists are still good.
  | undivided           // There's none yet, or a count or an earlier release withdrew it.

pub fn status(state: State) -> Status {
  if state.proposal is some(number) { return :current(number) }
  if state.only_prices_changed { :withdrawn_by_price } else { :undivided }
}

// The unpacked week has lists, and no count has changed since they were last proposed.
pub spec fn has_division(state: State) -> Bool {
  state.proposal is not none or state.only_prices_changed
}

// ## Changes of status

// Makes the week's lists and prices the current proposal, under the next number.
pub fn make_current(edit state: State) {
  // A current proposal is always the last one made, so its number can't come round again.
  require state.proposal is none or state.proposal == state.proposals_made

  state.proposals_made += 1
  state.proposal = state.proposals_made
  state.only_prices_changed = false
}

// A price can't bring back lists that a count has withdrawn.
pub fn withdraw_for_price(edit state: State) {
  if state.proposal is not none { state.only_prices_changed = true }
  state.proposal = none
}

pub fn withdraw_for_count(edit state: State) {
  state.proposal = none
  state.only_prices_changed = false
}

pub fn mark_confirmed(edit state: State) { state.last_confirmed = state.proposal.take() }

// ## Commands that name a proposal

pub fn check_current(state: State, number: Int) {
  if state.proposal != number {
    fail rejection(:stale, "proposal {number} isn't the current one, try PROPOSE")
  }
}

// The last one made may have been withdrawn, or be the one that was confirmed for the week before.
pub fn check_last_made(state: State, number: Int) {
  if number == 0 or number != state.proposals_made {
    fail rejection(:stale, "proposal {number} isn't the last one made, try PROPOSE")
  }
}
