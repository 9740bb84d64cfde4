// Puts one box of the current proposal right when goods are damaged in packing, without dividing
// again.
import ./audit
import ./packing { PackingList }
import ./reply { ok, rejection, Reply }
import ./state { Arrival, State }
import ./words { Item, Name, Units, Week }

// The shopkeeper names the proposal and the result gets a new number, so a line that's sent again
// is stale.
pub fn report(edit state: State, name: Name, item: Item, units: Units, number: Int) -> Reply {
  if state.proposal != number {
    fail rejection(:stale, "proposal {number} isn't the current one, try PROPOSE")
  }

  week = state.unpacked_week
  var list = state.lists.get((week, name))
    else fail rejection(:missing, "{name} had no order in week {week}")
  in_box = list.allotments.get(item)?.share.own else 0
  if in_box < units {
    fail rejection(:missing, "{name}'s box has {in_box} {item}, not counting substitutes")
  }

  count = state.arrivals.get((week, item))?.count else panic("whatever is packed has arrived")
  left_over = count - units_packed(state, week, item)
  lost = units - min(units, left_over)
  edit line = list.allotments[item]
  line.share.remove_own(lost)
  line.damaged += lost

  state.lists.put((week, name), list)
  state.arrivals.put((week, item), Arrival { count: count - units })

  // Only a fresh division can move a unit from another box.
  if audit.find_fault(state, week) is some(:second_unit_too_soon | :second_substitute_too_soon) {
    advice = "try ARRIVED {item} {count - units} {week} and PROPOSE"
    fail rejection(:unfair, "one box would have two while another waits for its first, {advice}")
  }

  state.proposals_made += 1
  state.proposal = state.proposals_made
  ok("{name}: {in_box - lost} {item} packed (week {week}, proposal {state.proposals_made})")
}

fn units_packed(state: State, week: Week, item: Item) -> Int {
  state.lists.all().under(week).map(row => units_in(row.value(), item)).sum()
}

// Counts an item's use as a substitute too.
fn units_in(list: PackingList, item: Item) -> Int {
  var units = 0
  for _, line in list.allotments {
    if line.share.need.item == item { units += line.share.own }
    units += line.share.instead.get(item) else 0
  }

  units
}
