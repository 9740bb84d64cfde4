// Passes each command to the module that carries it out. Nothing from here down waits, and a
// rejected command's edits are discarded, so it doesn't have to undo them.
import zone { Zone }
import ./accounts
import ./catalog
import ./damage
import ./households
import ./ordering
import ./prices
import ./proposal_life { has_division }
import ./proposals
import ./protocol { HouseholdQuery, KeeperChange, KeeperQuery, OrderChange, PublicQuery }
import ./reply { ok, Reply }
import ./review
import ./state {
  balances_follow_entries, entries_are_appended, lists_are_final, orders_are_frozen,
  packs_only_the_proposal, proposal_stands, State,
}
import ./truck
import ./weeks
import ./words { Item, Name, Week }

pub fn public_query(state: State, query: PublicQuery, local: Zone) -> Reply {
  match query {
    :items(prefix) => catalog.show(state, prefix)
    :week => ok(weeks.status(state, local))
  }
}

pub fn order_change(
  edit state: State,
  name: Name,
  change: OrderChange,
  now: Moment,
  local: Zone,
) -> Reply {
  // ONCE, SKIP and USUAL leave the standing order, even if they're the first command after a
  // cutoff.
  claim if change is :line(_, :this_week(_)) | :skip_week | :usual_week {
    state.keeps_standing_order(old state, name)
  }

  claim every other: Name {
    other == name or state.keeps_standing_order(old state, other)
  }

  claim every anyone: Name { accounts.is_untouched(state, old state, anyone) }

  // A change that comes at or after the cutoff doesn't reach the order that will be divided.
  claim if weeks.is_past_cutoff(old state, now) and (old state).orders.row(name) is some(order) {
    identical(state.closed_orders.row(((old state).open_week, name)), order)
  }

  weeks.catch_up(edit state, now, local)
  ordering.change(edit state, name, change)
}

pub fn household_query(state: State, name: Name, query: HouseholdQuery, local: Zone) -> Reply {
  match query {
    :order => ordering.show(state, name)
    :packing(week) => review.own_box(state, name, week)
    :account(extent) => accounts.statement(state, name, extent, local)
  }
}

pub fn keeper_change(edit state: State, change: KeeperChange, now: Moment, local: Zone) -> Reply {
  // The shopkeeper can't change a standing order, except by removing its household.
  claim every name: Name {
    change == :remove(name) or state.keeps_standing_order(old state, name)
  }

  // Only confirming changes what a household is owed, and nothing changes which lists are its own.
  claim every name: Name {
    if (old state).households.row(name) is some(was) and change != :remove(name) {
      state.households.row(name) is some(household)
        and household.first_week == was.first_week
        and (change is :confirm(_) or identical(household.history, was.history))
    }
  }

  // A count that names a week is never recorded for another, even if a cutoff has just passed.
  claim if change is :arrived(_, _, some(week), _) {
    every key: (Week, Item) {
      key.0 == week or state.arrivals.row(key) == (old state).arrivals.row(key)
    }
  }

  // Rule 19. From a DAMAGED until its week is confirmed, a count only changes by a line that names
  // the last proposal. No line that was accepted before the DAMAGED does.
  claim if succeeds
      and (old state).count_needs_proposal
      and state.unpacked_week == (old state).unpacked_week {
    state.count_needs_proposal
      and (proposal_named(change) == (old state).proposals_made
        or truck.has_same_counts(state, old state))
  }

  // Rule 17. Until its week is confirmed, only a change to a count changes or ends a division.
  claim if succeeds
      and state.unpacked_week == (old state).unpacked_week
      and truck.has_same_counts(state, old state) {
    identical(state.lists, (old state).lists) and has_division(state) == has_division(old state)
  }

  // An account is only changed by confirming a week, or by a command that names it.
  claim every name: Name {
    match change {
      :confirm(_) => true
      :paid(named, _, _) | :charge(named, _, _) | :enrol(named) if named == name => true
      else => accounts.is_untouched(state, old state, name)
    }
  }

  // The store's rules, whose proofs don't look inside a function of this size.
  claim if succeeds { orders_are_frozen(old state, state) }
  claim if succeeds { lists_are_final(old state, state) }
  claim if succeeds { proposal_stands(old state, state) }
  claim if succeeds { packs_only_the_proposal(old state, state) }
  claim if succeeds { entries_are_appended(old state, state) }
  claim if succeeds { balances_follow_entries(old state, state) }

  weeks.catch_up(edit state, now, local)
  match change {
    :list_item(item, description) => catalog.list_item(edit state, item, description)
    :price(item, price) => prices.set(edit state, item, price)
    :delist(item) => catalog.delist(edit state, item)
    :enrol(name) => households.enrol(edit state, name, households.new_code())
    :new_code(name) => households.replace_code(edit state, name, households.new_code())
    :remove(name) => households.remove(edit state, name)
    :cutoff(wall) => weeks.set_cutoff(edit state, wall, now, local)
    :close(week) => weeks.close_now(edit state, week, now, local)
    :arrived(item, count, week, number) => truck.record(edit state, item, count, week, number)
    :damaged(name, item, units, number) => damage.report(edit state, name, item, units, number)
    :confirm(number) => proposals.confirm(edit state, number, now)
    :paid(name, amount, reference) => accounts.pay(edit state, name, amount, reference, now)
    :charge(name, amount, reference) => accounts.charge(edit state, name, amount, reference, now)
  }
}

spec fn proposal_named(change: KeeperChange) -> Int? {
  match change {
    :arrived(_, _, _, some(number)) | :damaged(_, _, _, number) => number
    else => none
  }
}

pub fn keeper_query(state: State, query: KeeperQuery, local: Zone) -> Reply {
  match query {
    :households => households.show(state)
    :totals(week) => truck.show_totals(state, week)
    :review(week) => review.overview(state, week)
    :shares(item, week) => review.item_shares(state, item, week)
    :box(name, week) => review.box(state, name, week)
    :statement(name, extent) => {
      accounts.check_enrolled_or_removed(state, name)
      accounts.statement(state, name, extent, local)
    }
    :balances => accounts.balances(state)
  }
}
