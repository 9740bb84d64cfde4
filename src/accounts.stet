// What each household owes. Entries are only ever added, and a mistake is put right by another.
import zone { Zone }
import ./bill
import ./households { box_owner }
import ./money { Amount, Dollars }
import ./prices
import ./reply { ok, rejection, Reply }
import ./state { Account, balances_follow_entries, entries_are_appended, Entry, EntryKey, State }
import ./words { Name, Reference, Week }

const recent_entries = 20

pub type Extent = recent | all

pub fn pay(
  edit state: State,
  name: Name,
  amount: Amount,
  reference: Reference,
  now: Moment,
) -> Reply {
  spec entry = Entry { at: now, reason: :paid(reference), amount: -amount }
  claim enters_once(state, old state, name, reference, entry, succeeds)

  enter_once(edit state, name, reference, Entry {
    at: now,
    reason: :paid(reference),
    amount: -amount,
  })
}

pub fn charge(
  edit state: State,
  name: Name,
  amount: Amount,
  reference: Reference,
  now: Moment,
) -> Reply {
  spec entry = Entry { at: now, reason: :charged(reference), amount }
  claim enters_once(state, old state, name, reference, entry, succeeds)

  enter_once(edit state, name, reference, Entry { at: now, reason: :charged(reference), amount })
}

// A new reference adds the entry, for any enrolled household. One that has been used changes
// nothing, and is only accepted for the same entry.
spec fn enters_once(
  after: State,
  before: State,
  name: Name,
  reference: Reference,
  entry: Entry,
  is_accepted: Bool,
) -> Bool {
  holder = before.account(name).holder
  is_used = any number: Size {
    before.entries.row((name, holder, number))?.reason is some(:paid(used) | :charged(used))
      and used == reference
  }

  is_repeat = any number: Size {
    before.entries.row((name, holder, number)) is some(earlier)
      and earlier.reason == entry.reason
      and earlier.amount == entry.amount
  }

  if not is_accepted {
    return identical(after, before) and (is_used or not before.households.has(name))
  }

  if is_used { return identical(after, before) and is_repeat }
  is_entered(after, before, name, entry)
    and every other: Name { other == name or is_untouched(after, before, other) }
}

// The reference makes it safe to send a command again if the link drops.
fn enter_once(edit state: State, name: Name, reference: Reference, entry: Entry) -> Reply {
  check_enrolled_or_removed(state, name)
  holder = state.account(name).holder
  if state.entries.find(it => it.reference, (name, holder, reference)) is some((_, earlier)) {
    if earlier.reason != entry.reason or earlier.amount != entry.amount {
      fail rejection(:exists, "{name} already has {describe(earlier)}")
    }

    return ok("{summary(state, name)}, already entered")
  }

  enter(edit state, name, entry)
  ok(summary(state, name))
}

// Charges each box of a week that's being confirmed, unless its name has passed to a newcomer.
pub fn charge_bills(edit state: State, week: Week, now: Moment) {
  claim every name: Name { is_charged(state, old state, week, name, now) }
  claim entries_are_appended(old state, state) and balances_follow_entries(old state, state)

  tariff = state.tariff(week) else return
  lists = state.lists.all().under(week).to_list()
  for at, (key, list) in lists {
    invariant every done in lists[..at] { is_charged(state, old state, week, done.0.1, now) }
    invariant every name: Name {
      lists[..at].any(done => done.0.1 == name) or is_untouched(state, old state, name)
    }

    prove key.0 == week and identical(state.lists.row((week, key.1)), list)
    prove every done in lists[..at] { done.0.1 != key.1 }
    total = bill.total(list, tariff)
    if total > 0 and box_owner(state, key.1, week) is :enrolled(_) | :removed {
      enter(edit state, key.1, Entry { at: now, reason: :week(week), amount: total })
    }
  }
}

// The account gets one entry, for just what its own box costs, or else nothing.
pub spec fn is_charged(after: State, before: State, week: Week, name: Name, now: Moment) -> Bool {
  if before.lists.row((week, name)) is some(list)
      and before.tariff(week) is some(tariff)
      and bill.cents_for_box(list, tariff) > 0
      and is_own_box(before, name, week) {
    account = before.account(name)
    after.entries.row((name, account.holder, account.entry_count)) is some(entry)
      and entry.at == now
      and entry.reason == :week(week)
      and entry.amount.units == bill.cents_for_box(list, tariff)
      and is_entered(after, before, name, entry)
  } else {
    is_untouched(after, before, name)
  }
}

pub spec fn is_own_box(state: State, name: Name, week: Week) -> Bool {
  if state.households.row(name) is some(household) { return household.first_week <= week }
  if state.removed.row(name) is some(removed) { removed.first_week <= week } else { true }
}

spec fn is_entered(after: State, before: State, name: Name, entry: Entry) -> Bool {
  (was, now) = (before.account(name), after.account(name))
  key = (name, was.holder, was.entry_count)
  before.entries.row(key) is none
    and after.entries.row(key) == entry
    and now.holder == was.holder
    and now.entry_count == was.entry_count + 1
    and now.balance.units == was.balance.units + entry.amount.units
    and every other: EntryKey {
      other.0 != name or other == key or after.entries.row(other) == before.entries.row(other)
    }
}

pub spec fn is_untouched(after: State, before: State, name: Name) -> Bool {
  after.accounts.row(name) == before.accounts.row(name) and every key: EntryKey {
    key.0 != name or after.entries.row(key) == before.entries.row(key)
  }
}

fn enter(edit state: State, name: Name, entry: Entry) {
  claim is_entered(state, old state, name, entry)
  claim every other: Name { other == name or is_untouched(state, old state, other) }

  account = state.account(name)
  state.entries.insert((name, account.holder, account.entry_count), entry)
  state.accounts.put(name, Account {
    ..account,
    entry_count: account.entry_count + 1,
    balance: account.balance + entry.amount,
  })
}

pub fn check_enrolled_or_removed(state: State, name: Name) {
  if state.households.has(name) or state.removed.has(name) { return }

  // An earlier release kept no record of a removal, so only an entry or a box can show one.
  if not state.accounts.has(name) and awaited_box(state, name) is none {
    fail rejection(:missing, "no household is called {name}")
  }
}

// The first unpacked week in which the account's holder wants something.
fn awaited_box(state: State, name: Name) -> Week? {
  for week in state.unpacked_week..state.open_week {
    order = state.closed_orders.get((Week(week), name)) else continue
    if box_owner(state, name, Week(week)) is :replaced { continue }
    if order.lines.any((_, line) => line.wanted() > 0) { return Week(week) }
  }

  none
}

// Gives a newcomer an empty account, once any removed household of that name has settled its own.
// The old entries stay, under the old holder.
pub fn start_afresh(edit state: State, name: Name) {
  account = state.account(name)
  if account.balance != 0 {
    fail rejection(
      :in_use,
      "{name} was removed, but has a balance of {money.show(account.balance)}",
    )
  }

  if awaited_box(state, name) is some(week) and not prices.all_today(state).is_empty() {
    fail rejection(:in_use, "{name} was removed, but has still to be billed for week {week}")
  }

  if state.accounts.has(name) {
    state.accounts.put(name, Account { holder: account.holder + 1 })
  }
}

pub fn statement(state: State, name: Name, extent: Extent, local: Zone) -> Reply {
  account = state.account(name)
  left_out = if extent is :all { 0 } else { max(account.entry_count - recent_entries, 0) }
  shown = List.filled_by(account.entry_count - left_out, at => {
    state.entries.get((name, account.holder, left_out + at)) else panic("no entry is removed")
  })

  var lines = shown.map(entry => "{local.format("%F", entry.at)} {describe(entry)}")
  if left_out > 0 {
    brought_forward = account.balance - shown.sum(entry => entry.amount)
    lines.insert(0, "brought forward: {money.show(brought_forward)}")
  }

  Reply { lines, summary: summary(state, name) }
}

pub fn balances(state: State) -> Reply {
  var lines = List<Text>(), total = Dollars(0)
  for (name, account) in state.accounts.all().to_list() {
    if account.balance == 0 { continue }
    mark = if state.households.has(name) { "" } else { " (removed)" }
    lines.push("{name}{mark}: {money.show(account.balance)}")
    total += account.balance
  }

  Reply { lines, summary: "{money.show(total)} in all" }
}

fn describe(entry: Entry) -> Text {
  reason = match entry.reason {
    :week(week) => "week {week}"
    :paid(reference) => "paid {reference}"
    :charged(reference) => "charged {reference}"
  }

  "{reason}: {money.show(entry.amount)}"
}

fn summary(state: State, name: Name) -> Text {
  "{name}: balance {money.show(state.account(name).balance)}"
}
