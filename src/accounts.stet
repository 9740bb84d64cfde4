// What each household owes. Entries are only ever added, and a mistake is put right by another.
import zone { Zone }
import ./bill
import ./money { Amount, Dollars }
import ./prices
import ./reply { ok, rejection, Reply }
import ./state { Account, Entry, State }
import ./words { Name, Reference, Week }

const recent_entries = 20

pub type Extent = recent | all

pub fn pay(
  edit state: State,
  name: Name,
  amount: Amount,
  reference: Reference,
  now: Moment,
) -> Reply {
  enter_once(edit state, name, reference, Entry {
    at: now,
    reason: :paid(reference),
    amount: -amount,
  })
}

pub fn charge(
  edit state: State,
  name: Name,
  amount: Amount,
  reference: Reference,
  now: Moment,
) -> Reply {
  enter_once(edit state, name, reference, Entry { at: now, reason: :charged(reference), amount })
}

// The reference makes it safe to send a command again if the link drops.
fn enter_once(edit state: State, name: Name, reference: Reference, entry: Entry) -> Reply {
  check_exists(state, name)
  holder = state.account(name).holder
  if state.entries.find(it => it.reference, (name, holder, reference)) is some((_, earlier)) {
    if earlier.reason != entry.reason or earlier.amount != entry.amount {
      fail rejection(:exists, "{name} already has {describe(earlier)}")
    }

    return ok("{summary(state, name)}, already entered")
  }

  enter(edit state, name, entry)
  ok(summary(state, name))
}

// Charges each box of a week that's being confirmed, unless its name has passed to a newcomer.
pub fn charge_bills(edit state: State, week: Week, now: Moment) {
  billed = state.billed_prices.get(week) else return
  for (key, list) in state.lists.all().under(week).to_list() {
    total = bill.total(list, billed)
    if total > 0 and first_week(state, key.1) <= week {
      enter(edit state, key.1, Entry { at: now, reason: :week(week), amount: total })
    }
  }
}

fn enter(edit state: State, name: Name, entry: Entry) {
  account = state.account(name)
  state.entries.insert((name, account.holder, account.entry_count), entry)
  state.accounts.put(name, Account {
    ..account,
    entry_count: account.entry_count + 1,
    balance: account.balance + entry.amount,
  })
}

pub fn check_exists(state: State, name: Name) {
  if state.households.has(name) or state.removed.has(name) { return }

  // An earlier release may have removed it.
  if not state.accounts.has(name) and awaited_box(state, name) is none {
    fail rejection(:missing, "no household is called {name}")
  }
}

// Boxes from before this week were for an earlier household of the same name.
pub fn first_week(state: State, name: Name) -> Week {
  state.households.get(name)?.first_week else state.removed.get(name)?.first_week else 1
}

// The first unpacked week in which the account's holder wants something.
fn awaited_box(state: State, name: Name) -> Week? {
  for week in max(state.unpacked_week, first_week(state, name))..state.open_week {
    order = state.closed_orders.get((Week(week), name)) else continue
    if order.lines.any((_, line) => line.wanted() > 0) { return Week(week) }
  }

  none
}

// Gives a newcomer an empty account, once any removed household of that name has settled its own.
// The old entries stay, under the old holder.
pub fn start_afresh(edit state: State, name: Name) {
  account = state.account(name)
  if account.balance != 0 {
    fail rejection(
      :in_use,
      "{name} was removed, but has a balance of {money.show(account.balance)}",
    )
  }

  if awaited_box(state, name) is some(week) and not prices.all_today(state).is_empty() {
    fail rejection(:in_use, "{name} was removed, but has still to be billed for week {week}")
  }

  if state.accounts.has(name) {
    state.accounts.put(name, Account { holder: account.holder + 1 })
  }
}

pub fn statement(state: State, name: Name, extent: Extent, local: Zone) -> Reply {
  account = state.account(name)
  left_out = if extent is :all { 0 } else { max(account.entry_count - recent_entries, 0) }
  shown = List.filled_by(account.entry_count - left_out, at => {
    state.entries.get((name, account.holder, left_out + at)) else panic("no entry is removed")
  })

  var lines = shown.map(entry => "{local.format("%F", entry.at)} {describe(entry)}")
  if left_out > 0 {
    brought_forward = account.balance - shown.sum(entry => entry.amount)
    lines.insert(0, "brought forward: {money.show(brought_forward)}")
  }

  Reply { lines, summary: summary(state, name) }
}

pub fn balances(state: State) -> Reply {
  var lines = List<Text>(), total = Dollars(0)
  for (name, account) in state.accounts.all().to_list() {
    if account.balance == 0 { continue }
    mark = if state.households.has(name) { "" } else { " (removed)" }
    lines.push("{name}{mark}: {money.show(account.balance)}")
    total += account.balance
  }

  Reply { lines, summary: "{money.show(total)} in all" }
}

fn describe(entry: Entry) -> Text {
  reason = match entry.reason {
    :week(week) => "week {week}"
    :paid(reference) => "paid {reference}"
    :charged(reference) => "charged {reference}"
  }

  "{reason}: {money.show(entry.amount)}"
}

fn summary(state: State, name: Name) -> Text {
  "{name}: balance {money.show(state.account(name).balance)}"
}
