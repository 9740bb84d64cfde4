// Checks a week's boxes against the households' own orders and the truck. Making the lists is
// proved, but not the lines that join it to the store, nor lists that DAMAGED has changed or an
// earlier release saved. So this works from the stored rows alone.
//
// It's more than a safety net, and a change here changes answers. It decides:
// - whether the store saves a new proposal, or a confirmed week (state.stet)
// - whether a DAMAGED gets `ERR unfair` (damage.stet)
// - whether PROPOSE keeps the lists that a price withdrew, or divides afresh (proposals.stet)
import ./state { State }
import ./words { Item, Week }

pub type Fault =
  | overpacked
  | second_unit_too_soon
  | not_asked_for
  | no_list
  | second_substitute_too_soon

// A second substitute is reported only if there's no other fault.
pub fn find_fault(state: State, week: Week) -> Fault? {
  if state.lists.count_under(week) > state.closed_orders.count_under(week) { return :not_asked_for }

  var packed = Map<Item, Int>(), awaited = Set<Item>(), doubled = Set<Item>()
  var awaited_instead = Set<Item>()
  for row in state.closed_orders.all().under(week) {
    order = row.value()
    list = state.lists.get(row.key()) else return :no_list
    var box = Map<Item, Int>()
    for item, allotment in list.allotments {
      line = order.line(item)
      share = allotment.share
      is_listed = share.instead.all((substitute, _) => line.substitutes.has(substitute))
      if share.total > line.wanted() or not is_listed { return :not_asked_for }

      box.get_or_insert(item, 0) += share.own
      for substitute, units in share.instead { box.get_or_insert(substitute, 0) += units }
    }

    for item, line in order.lines {
      if line.wanted() == 0 { continue }
      if (box.get(item) else 0) == 0 { _ = awaited.add(item) }
      if line.is_essential and (list.allotments.get(item)?.share.total else 0) == 0 {
        awaited_instead.extend(line.substitutes.filter(other => (box.get(other) else 0) == 0))
      }
    }

    for item, units in box {
      packed.get_or_insert(item, 0) += units
      if units > 1 { _ = doubled.add(item) }
    }
  }

  if packed.any((item, units) => units > (state.arrivals.get((week, item))?.count else 0)) {
    return :overpacked
  }

  if awaited.has_any(doubled) { return :second_unit_too_soon }
  if awaited_instead.has_any(doubled) { :second_substitute_too_soon } else { none }
}
