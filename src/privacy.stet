// Proves that a household learns nothing of the others but what its own confirmed lists say, and
// that it can't change what they see. Nothing calls this code.
import zone { Zone }
import ./commands
import ./households
import ./protocol { HouseholdQuery, OrderChange, PublicQuery }
import ./reply { Rejection, Reply }
import ./state { State }
import ./weeks
import ./words { Name, Week }

// All that a household may learn. The two states may differ in anything else: who else is enrolled,
// their codes, orders and histories and accounts, the truck, and any proposal.
pub spec fn look_alike(one: State, other: State, name: Name) -> Bool {
  identical(one.catalog, other.catalog)
    and one.open_week == other.open_week
    and one.unpacked_week == other.unpacked_week
    and one.first_uncapped_week == other.first_uncapped_week
    and identical(one.cutoff, other.cutoff)
    and identical(one.households.row(name), other.households.row(name))
    and identical(one.orders.row(name), other.orders.row(name))
    and one.accounts.row(name) == other.accounts.row(name)
    and (every number: Size {
      key = (name, one.account(name).holder, number)
      identical(one.entries.row(key), other.entries.row(key))
    })
    and every week: Week {
      identical(one.closed_orders.row((week, name)), other.closed_orders.row((week, name)))
        and (week >= one.unpacked_week
          or (identical(one.lists.row((week, name)), other.lists.row((week, name)))
            and identical(one.billed_prices.row(week), other.billed_prices.row(week))))
    }
}

// A refusal can give something away too.
type Outcome = replied(Reply) | refused(Rejection)

fn outcome(respond: fn() -> Reply fails Rejection) -> Outcome {
  :replied(respond() catch refusal { return :refused(refusal) })
}

pub fn sign_in_tells_nothing(one: State, other: State, name: Name, code: Str) -> ProofOnly<Bool>
    fails nothing {
  claim result

  (first, second) = (households.sign_in(one, name, code), households.sign_in(other, name, code))
  proof_only(if look_alike(one, other, name) { identical(first, second) })
}

pub fn public_query_tells_nothing(
  one: State,
  other: State,
  name: Name,
  query: PublicQuery,
  local: Zone,
) -> ProofOnly<Bool> fails nothing {
  claim result

  first = commands.public_query(one, query, local)
  second = commands.public_query(other, query, local)
  proof_only(if look_alike(one, other, name) { identical(first, second) })
}

pub fn own_query_tells_nothing(
  one: State,
  other: State,
  name: Name,
  query: HouseholdQuery,
  local: Zone,
) -> ProofOnly<Bool> fails nothing {
  claim result

  first = outcome(() => commands.household_query(one, name, query, local))
  second = outcome(() => commands.household_query(other, name, query, local))
  proof_only(if look_alike(one, other, name) { identical(first, second) })
}

// The states still look alike afterward, so this holds for any number of commands.
pub fn change_tells_nothing(
  edit one: State,
  edit other: State,
  name: Name,
  change: OrderChange,
  now: Moment,
  local: Zone,
) -> ProofOnly<Bool> fails nothing {
  claim result

  first = outcome(() => commands.order_change(edit one, name, change, now, local))
  second = outcome(() => commands.order_change(edit other, name, change, now, local))
  proof_only(
    if look_alike(old one, old other, name) {
      identical(first, second) and look_alike(one, other, name)
    }
  )
}

pub fn cutoff_tells_nothing(
  edit one: State,
  edit other: State,
  name: Name,
  now: Moment,
  local: Zone,
) -> ProofOnly<Bool> fails nothing {
  claim result

  weeks.catch_up(edit one, now, local)
  weeks.catch_up(edit other, now, local)
  proof_only(if look_alike(old one, old other, name) { look_alike(one, other, name) })
}

// To any other household, a change is the same as no command at all.
pub fn change_reaches_nobody_else(
  edit state: State,
  name: Name,
  bystander: Name,
  change: OrderChange,
  now: Moment,
  local: Zone,
) -> ProofOnly<Bool> fails nothing {
  claim result

  var untouched = copy state

  // allow(lost-edit): it's only there to be compared.
  weeks.catch_up(edit untouched, now, local)
  _ = outcome(() => commands.order_change(edit state, name, change, now, local))
  proof_only(bystander == name or look_alike(state, untouched, bystander))
}
