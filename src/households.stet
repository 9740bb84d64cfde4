// The households, the codes that they sign in with, and whose a week's box is. Only a code's hash
// is stored.
import codec
import sha256
import ./accounts
import ./reply { ok, rejection, Reply }
import ./state { balances_follow_entries, Household, Removed, State }
import ./words { Name, Week }

const max_households = 500

// What a connection keeps after signing in. It's checked again at each command, so a new code or a
// removal takes effect on calls that are already open.
pub type Pass { pub readonly name: Name, code_hash: [u8; 32] }

// In lower case, as codes are compared, and with no 0, 1 or 8 to mistake for a letter.
pub fn new_code() -> Text { codec.base32(Random.bytes(16)).trim_chars("=").lower_ascii() }

fn hash(code: Str) -> [u8; 32] { sha256.sha256(code) }

pub fn sign_in(state: State, name: Name, code: Str) -> Pass? {
  claim (result is not none) == (state.households.row(name)?.code_hash == hash(code))
  claim if result is some(pass) { pass.is_for(name, code) }

  pass = Pass { name, code_hash: hash(code) }
  if pass.is_valid(state) { pass } else { none }
}

pub spec fn Pass.is_for(self, name: Name, code: Str) -> Bool {
  @name == name and @code_hash == hash(code)
}

pub spec fn Pass.has_code_of(self, state: State) -> Bool {
  state.households.row(@name)?.code_hash == @code_hash
}

pub fn Pass.is_valid(self, state: State) -> Bool {
  claim result == @has_code_of(state)

  state.households.get(@name) is some(household)
    and sha256.constant_time_eq(household.code_hash, @code_hash)
}

pub fn enrol(edit state: State, name: Name, code: Str) -> Reply {
  // A newcomer inherits no entry, no debt and no closed week's box, and wipes out no balance.
  claim if succeeds {
    state.account(name).entry_count == 0
      and state.account(name).balance == 0
      and (old state).account(name).balance == 0
      and state.households.row(name)?.first_week == state.open_week
  }

  claim if succeeds { balances_follow_entries(old state, state) }

  if state.households.has(name) {
    fail rejection(:exists, "{name} is enrolled already, and NEWCODE gives it another code")
  }

  accounts.start_afresh(edit state, name)
  if state.households.size() >= max_households {
    fail rejection(:full, "the line holds {max_households} households")
  }

  state.removed.remove(name)
  state.households.insert(name, Household { code_hash: hash(code), first_week: state.open_week })
  ok("{name} signs in with LOGIN {name} {code}")
}

pub fn replace_code(edit state: State, name: Name, code: Str) -> Reply {
  _ = check_still_enrolled(state, name)
  _ = state.households.update(name, household => { household.code_hash = hash(code) })
  ok("{name} signs in with LOGIN {name} {code}")
}

pub fn remove(edit state: State, name: Name) -> Reply {
  // The account goes on being charged for just the same boxes.
  claim every week: Week {
    accounts.is_own_box(state, name, week) == accounts.is_own_box(old state, name, week)
  }

  first_week = check_still_enrolled(state, name).first_week
  state.removed.put(name, Removed { first_week })
  state.households.remove(name)
  state.orders.remove(name)
  ok("{name} is removed")
}

pub fn show(state: State) -> Reply {
  lines: List<Text> = state.households.all().map(row => "{row.key()}")
  Reply { lines, summary: lines.size.with_noun("household", "households") }
}

// Refuses a removed household, which `accounts.check_enrolled_or_removed` accepts.
fn check_still_enrolled(state: State, name: Name) -> Household {
  state.households.get(name) else fail rejection(:missing, "no household is called {name}")
}

// A week's order and box are filed under a name, and a name can pass to a newcomer. This is where
// the household that placed the order stands now.
pub type BoxOwner =
  | enrolled(Household)  // It's charged, reads its list, and has a history.
  | removed              // It's still charged, and that's all.
  | replaced             // A later household has had the name, so nobody is charged.

pub fn box_owner(state: State, name: Name, week: Week) -> BoxOwner {
  if state.households.get(name) is some(household) {
    return if household.first_week <= week { :enrolled(household) } else { :replaced }
  }

  // An earlier release kept no record of a removal, so nothing says when that household began.
  // Its closed orders still have to be paid for, so every box under its name counts as its own.
  removed = state.removed.get(name) else return :removed
  if removed.first_week <= week { :removed } else { :replaced }
}
