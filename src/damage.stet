// Puts one box of the current proposal right when goods are damaged in packing, without dividing
// again.
import ./audit
import ./bill
import ./money { Tariff }
import ./packing { Allotment, PackingList }
import ./promises
import ./proposal_life
import ./reply { ok, rejection, Reply }
import ./state { Arrival, State }
import ./words { Item, Name, Units, Week }

// The shopkeeper names the proposal and the result gets a new number, so a line that's sent again
// is stale.
pub fn report(edit state: State, name: Name, item: Item, units: Units, number: Int) -> Reply {
  spec was_in_box = (line_of(old state, name, item)?.share.own else 0) >= units
  spec was_current = (old state).proposal == number
  claim succeeds == (was_current and was_in_box and not is_unfair(state))
  claim if succeeds { is_reported(state, old state, name, item, units) }

  // Rule 19: a repeat takes out no more, given the store's rule that a number is never used again.
  claim if succeeds { state.proposal == number + 1 }
  claim (was_current and was_in_box) or identical(state, old state)

  // Rule 19: from here on, an old count can't put the units back.
  claim if succeeds { state.count_needs_proposal }

  // Rule 18. A bill depends only on its list and its week's prices.
  claim state.lists.differs_only_at((old state).lists, (state.unpacked_week, name))
  claim state.arrivals.differs_only_at((old state).arrivals, (state.unpacked_week, item))
  claim identical(state, State {
    ..old state,
    lists: state.lists,
    arrivals: state.arrivals,
    proposal: state.proposal,
    proposals_made: state.proposals_made,
    only_prices_changed: if succeeds { false } else { (old state).only_prices_changed },
    count_needs_proposal: state.count_needs_proposal,
  })

  proposal_life.check_current(state, number)
  week = state.unpacked_week
  var list = state.lists.get((week, name))
    else fail rejection(:missing, "{name} had no order in week {week}")
  in_box = list.allotments.get(item)?.share.own else 0
  if in_box < units {
    fail rejection(:missing, "{name}'s box has {in_box} {item}, not counting substitutes")
  }

  count = state.arrivals.get((week, item))?.count else panic("whatever is packed has arrived")
  left_over = count - units_packed(state, week, item)
  lost = units - min(units, left_over)
  edit line = list.allotments[item]
  line.share.remove_own(lost)
  line.damaged += lost

  state.lists.put((week, name), list)
  state.arrivals.put((week, item), Arrival { count: count - units })

  // Only a fresh division can move a unit from another box.
  if is_unfair(state) {
    advice = "try ARRIVED {item} {count - units} {week} {number} and PROPOSE"
    fail rejection(:unfair, "one box would have two while another waits for its first, {advice}")
  }

  proposal_life.make_current(edit state)
  state.count_needs_proposal = true
  ok("{name}: {in_box - lost} {item} packed (week {week}, proposal {state.proposals_made})")
}

fn is_unfair(state: State) -> Bool {
  fault = audit.find_fault(state, state.unpacked_week)
  fault is some(:second_unit_too_soon | :second_substitute_too_soon)
}

// The count falls by all the units, and the line loses those that aren't replaced. The box's other
// lines stay as they were.
spec fn is_reported(after: State, before: State, name: Name, item: Item, units: Int) -> Bool {
  week = before.unpacked_week
  count = before.arrivals.row((week, item))?.count else return false
  lowered = after.arrivals.row((week, item))?.count else return false
  was = line_of(before, name, item) else return false
  now = line_of(after, name, item) else return false
  lowered == count - units
    and has_lost(now, was, max(units_in_boxes(before, week, item) - lowered, 0))
    and every other: Item {
      other == item or identical(line_of(after, name, other), line_of(before, name, other))
    }
}

// The line keeps its substitutes, its turn and the grounds for it.
spec fn has_lost(now: Allotment, was: Allotment, units: Int) -> Bool {
  now.share.own == was.share.own - units
    and now.damaged == was.damaged + units
    and identical(now.share.need, was.share.need)
    and identical(now.share.instead, was.share.instead)
    and identical(now, Allotment { ..was, share: now.share, damaged: now.damaged })
}

// Rule 19: a unit that's taken out isn't charged for.
pub proof fn lost_units_are_not_billed(now: Allotment, was: Allotment, units: Int, tariff: Tariff) {
  require has_lost(now, was, units)
  claim bill.cents_for_share(now.share, tariff)
    == bill.cents_for_share(was.share, tariff)
      - units * bill.cents_each(tariff.prices, was.share.need.item)
}

spec fn line_of(state: State, name: Name, item: Item) -> Allotment? {
  state.lists.row((state.unpacked_week, name))?.allotments.get(item)
}

spec fn units_in_boxes(state: State, week: Week, item: Item) -> Int {
  state.lists.all().under(week).to_list().sum(row => promises.units_in(row.1, item))
}

fn units_packed(state: State, week: Week, item: Item) -> Int {
  claim result == units_in_boxes(state, week, item)

  state.lists.all().under(week).to_list().sum(row => units_in(row.1, item))
}

// Counts an item's use as a substitute too.
fn units_in(list: PackingList, item: Item) -> Int {
  claim result == promises.units_in(list, item)

  var units = 0
  for _, line in list.allotments {
    if line.share.need.item == item { units += line.share.own }
    units += line.share.instead.get(item) else 0
  }

  units
}
