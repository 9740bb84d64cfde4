// The stored data, and the rules that every change to it has to follow.
import zone
import server/saved_state
import server/store
import ./audit
import ./money { Amount, Dollars, Prices, Tariff }
import ./order { lasting, Line, Order }
import ./packing { PackingList }
import ./turns { History }
import ./words { Count, Description, Item, Name, Reference, Week }

pub const packed_weeks_kept = 13

pub data Listing { description: Description, price: Amount? = none }

pub data Household {
  code_hash: [u8; 32],
  first_week: Week,  // Earlier weeks' rows under its name belong to a household that was removed.
  history: History = Map(),
}

pub data Removed { first_week: Week }

pub data Cutoff { at: Moment, repeats: zone.Cron }

pub data Arrival { count: Count }

pub data Account {
  holder: Size = 0,  // Tells apart the households that have had this name.
  entry_count: Size = 0,
  balance: Dollars = 0,  // Credit is negative.
}

pub type Reason = week(Week) | paid(Reference) | charged(Reference)

// A payment's amount is negative.
pub data Entry { at: Moment, reason: Reason, amount: Dollars }

// An account's name and holder, and the entry's place in it, from 0.
pub type EntryKey = (Name, Size, Size)

pub data EntryIndexes { reference: store.Index<(Name, Size, Reference)> }

pub EntryIndexes is store.Indexes<EntryKey, Entry> {
  fn add_keys(edit self, key: EntryKey, entry: Entry) {
    match entry.reason {
      :week(_) => {}
      :paid(reference) | :charged(reference) => @reference.add_unique((key.0, key.1, reference))
    }
  }
}

pub data State {
  catalog: store.Table<Item, Listing> = store.Table(),
  households: store.Table<Name, Household> = store.Table(),

  // Kept until the name is reused. An earlier release's removals have no row.
  removed: store.Table<Name, Removed> = store.Table(),

  // The week that callers are ordering for.
  open_week: Week = 1,
  cutoff: Cutoff? = none,
  orders: store.Table<Name, Order> = store.Table(),

  // Each order as it stood at a week's cutoff.
  closed_orders: store.Table<(Week, Name), Order> = store.Table(),
  cutoff_prices: store.Table<Week, Prices> = store.Table(),

  // From this week on, a substitute costs its own price. An earlier release closed the weeks before
  // it, or all of them while it's none, and in those it's capped at the ordered item's price.
  first_uncapped_week: Week? = none,

  // The oldest week that hasn't been packed.
  unpacked_week: Week = 1,
  arrivals: store.Table<(Week, Item), Arrival> = store.Table(),
  lists: store.Table<(Week, Name), PackingList> = store.Table(),

  // The prices that a week's lists are billed at. A week that isn't billed has no row.
  billed_prices: store.Table<Week, Prices> = store.Table(),

  // The number of the proposal that the unpacked week's lists belong to. While it's none, any
  // lists and billed prices for that week are a withdrawn proposal's. proposal_life.stet makes
  // every change to these four fields, and says what they mean together.
  proposal: Size? = none,
  proposals_made: Size = 0,
  last_confirmed: Size? = none,
  only_prices_changed: Bool = false,

  // The unpacked week was already closed when the one before it was confirmed, and no count has
  // named it yet. So a count with no week may be a repeat from the last truck.
  count_needs_week: Bool = false,

  // The unpacked week has accepted a DAMAGED, or a count that named a proposal. So a count with no
  // proposal may be a repeat from before that.
  count_needs_proposal: Bool = false,

  // An account needs no row until it has an entry.
  accounts: store.Table<Name, Account> = store.Table(),
  entries: store.Table<EntryKey, Entry, store.InMemory, EntryIndexes> = store.Table(),
}

pub State is store.Tables

pub fn State.is_forgotten(self, week: Week) -> Bool { week < @unpacked_week - packed_weeks_kept }

pub fn State.account(self, name: Name) -> Account { @accounts.get(name) else Account {} }

// Returns none for a week that isn't billed.
pub fn State.tariff(self, week: Week) -> Tariff? {
  is_uncapped = @first_uncapped_week is some(first) and first <= week
  Tariff { prices: try @billed_prices.get(week), caps_substitutes: not is_uncapped }
}

// What a household has said about an item, for the open week.
pub spec fn State.line(self, name: Name, item: Item) -> Line {
  if @orders.row(name) is some(order) { order.line(item) } else { Line {} }
}

// The household gets nothing this week, whatever its standing order is or becomes.
pub spec fn State.is_skipping(self, name: Name) -> Bool {
  @orders.row(name)?.is_skipped == true and every item: Item { @line(name, item).this_week == 0 }
}

// The household's quantities, essentials and substitutes are as they were, but for one-week
// changes.
pub spec fn State.keeps_standing_order(self, before: State, name: Name) -> Bool {
  every item: Item {
    lasting(@line(name, item)) == lasting(before.line(name, item))
  }
}

pub const database = saved_state.Database<State>.new()

pub State is saved_state.Stored {
  // This runs after every change, and nothing is saved if a rule is broken.
  fn rules(before: State, after: State, edit tx: saved_state.Tx) {
    kept_orders = tx.keeps_rule(
      "a week's orders and prices don't change after its cutoff",
      orders_are_frozen(before, after),
    )
    proved require kept_orders

    kept_lists = tx.keeps_rule(
      "confirming doesn't change a list or a bill, and nothing does afterward",
      lists_are_final(before, after),
    )
    proved require kept_lists

    kept_proposal =
      tx.keeps_rule("a proposal doesn't change under its number", proposal_stands(before, after))
    proved require kept_proposal

    kept_weeks = tx.keeps_rule(
      "a week is only packed by confirming its proposal",
      packs_only_the_proposal(before, after),
    )
    proved require kept_weeks

    kept_entries = tx.keeps_rule(
      "an entry is only added, at the end of its account",
      entries_are_appended(before, after),
    )
    proved require kept_entries

    kept_balances = tx.keeps_rule(
      "a balance moves by just the entry that's added",
      balances_follow_entries(before, after),
    )
    proved require kept_balances

    if after.proposal is not none and after.proposal != before.proposal {
      fault = audit.find_fault(after, after.unpacked_week)
      tx.guard_rule("a new proposal passes the audit", fault is none)
    }

    // Only a proposal saved by a release that didn't audit second substitutes can have one too
    // soon, and that proposal can still be confirmed.
    if after.unpacked_week != before.unpacked_week {
      passes =
        audit.find_fault(after, before.unpacked_week) is none | some(:second_substitute_too_soon)
      tx.guard_rule("a confirmed week passes the audit", passes)
    }
  }
}

pub fn orders_are_frozen(before: State, after: State) -> Bool {
  after.closed_orders.all_changes(
    before.closed_orders,
    (key, _, _) => key.0 >= before.open_week or after.is_forgotten(key.0),
  )
    and after.cutoff_prices.all_changes(
      before.cutoff_prices,
      (week, _, _) => week >= before.open_week or after.is_forgotten(week),
    )
    and (after.first_uncapped_week else before.open_week)
      == (before.first_uncapped_week else before.open_week)
}

pub fn lists_are_final(before: State, after: State) -> Bool {
  after.lists.all_changes(
    before.lists,
    (key, _, _) => key.0 >= after.unpacked_week or after.is_forgotten(key.0),
  )
    and after.billed_prices.all_changes(
      before.billed_prices,
      (week, _, _) => week >= after.unpacked_week or after.is_forgotten(week),
    )
}

pub fn packs_only_the_proposal(before: State, after: State) -> Bool {
  after.unpacked_week == before.unpacked_week
    or (before.proposal is not none and after.unpacked_week == before.unpacked_week + 1)
}

// A number that the shopkeeper has reviewed names one division of one delivery at one set of
// prices, and is never given to another.
pub fn proposal_stands(before: State, after: State) -> Bool {
  if after.proposals_made < before.proposals_made { return false }
  number = after.proposal else return true
  if number != before.proposal {
    return before.proposals_made < number <= after.proposals_made
  }

  week = before.unpacked_week
  after.unpacked_week == week
    and after.lists.all_changes(before.lists, (key, _, _) => key.0 != week)
    and after.billed_prices.all_changes(before.billed_prices, (other, _, _) => other != week)
    and after.arrivals.all_changes(
      before.arrivals,
      (key, was, now) => key.0 != week or (was?.count else 0) == (now?.count else 0),
    )
}

pub fn entries_are_appended(before: State, after: State) -> Bool {
  after.entries.all_changes(before.entries, (key, was, _) => {
    account = before.account(key.0)
    was is none
      and key == (key.0, account.holder, account.entry_count)
      and after.account(key.0).entry_count > account.entry_count
  })
}

// An account either gains one entry, or is at zero and gives way to a newcomer's empty one.
pub fn balances_follow_entries(before: State, after: State) -> Bool {
  after.accounts.all_changes(before.accounts, (name, _, _) => {
    (was, now) = (before.account(name), after.account(name))
    if now.holder != was.holder {
      return was.balance == 0 and now.holder > was.holder and now == Account { holder: now.holder }
    }

    entry = after.entries.get((name, was.holder, was.entry_count)) else return false
    now.entry_count - 1 == was.entry_count
      and i128(now.balance.units) == i128(was.balance.units) + entry.amount.units
  })
}
