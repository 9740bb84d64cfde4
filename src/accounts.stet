// What each household owes. Entries are only ever added, and a mistake is put right by another.
import zone { Zone }
import ./money { Amount, Dollars }
import ./reply { ok, rejection, Reply }
import ./state { Account, Entry, Reason, State }
import ./words { Name, Reference }

const recent_entries = 20

pub type Extent = recent | all

pub fn pay(
  edit state: State,
  name: Name,
  amount: Amount,
  reference: Reference,
  now: Moment,
) -> Reply {
  enter_once(edit state, name, reference, Entry {
    at: now,
    reason: :paid(reference),
    amount: -amount,
  })
}

pub fn charge(
  edit state: State,
  name: Name,
  amount: Amount,
  reference: Reference,
  now: Moment,
) -> Reply {
  enter_once(edit state, name, reference, Entry { at: now, reason: :charged(reference), amount })
}

// The reference makes it safe to send a command again if the link drops.
fn enter_once(edit state: State, name: Name, reference: Reference, entry: Entry) -> Reply {
  check_exists(state, name)
  holder = state.account(name).holder
  if state.entries.find(it => it.reference, (name, holder, reference)) is some((_, earlier)) {
    if earlier.reason != entry.reason or earlier.amount != entry.amount {
      fail rejection(:exists, "{name} already has {describe(earlier)}")
    }

    return ok("{summary(state, name)}, already entered")
  }

  enter(edit state, name, entry)
  ok(summary(state, name))
}

fn enter(edit state: State, name: Name, entry: Entry) {
  account = state.account(name)
  state.entries.insert((name, account.holder, account.entry_count), entry)
  state.accounts.put(name, Account {
    ..account,
    entry_count: account.entry_count + 1,
    balance: account.balance + entry.amount,
  })
}

pub fn check_exists(state: State, name: Name) {
  if not state.households.has(name) { fail rejection(:missing, "no household is called {name}") }
}

pub fn statement(state: State, name: Name, extent: Extent, local: Zone) -> Reply {
  account = state.account(name)
  left_out = if extent is :all { 0 } else { max(account.entry_count - recent_entries, 0) }
  shown = List.filled_by(account.entry_count - left_out, at => {
    state.entries.get((name, account.holder, left_out + at)) else panic("no entry is removed")
  })

  var lines = shown.map(entry => "{local.format("%F", entry.at)} {describe(entry)}")
  if left_out > 0 {
    brought_forward = account.balance - shown.sum(entry => entry.amount)
    lines.insert(0, "brought forward: {money.show(brought_forward)}")
  }

  Reply { lines, summary: summary(state, name) }
}

pub fn balances(state: State) -> Reply {
  var lines = List<Text>(), total = Dollars(0)
  for (name, account) in state.accounts.all().to_list() {
    if account.balance == 0 { continue }
    lines.push("{name}: {money.show(account.balance)}")
    total += account.balance
  }

  Reply { lines, summary: "{money.show(total)} in all" }
}

fn describe(entry: Entry) -> Text {
  reason = match entry.reason {
    :paid(reference) => "paid {reference}"
    :charged(reference) => "charged {reference}"
  }

  "{reason}: {money.show(entry.amount)}"
}

fn summary(state: State, name: Name) -> Text {
  "{name}: balance {money.show(state.account(name).balance)}"
}
