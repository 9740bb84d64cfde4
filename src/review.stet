// Views of a division: the whole of it, one item, and one household's box.
import ./bill
import ./explain
import ./households
import ./money { Tariff }
import ./packing { PackingList, Supply }
import ./proposal_life
import ./reply { rejection, Reply }
import ./state { State }
import ./truck
import ./words { Item, Name, Week }

// Names each item that's short or left over, and then each household.
pub fn overview(state: State, asked: Week?) -> Reply {
  week = divided_week(state, asked)
  lists = state.lists.all().under(week).to_list()
  shares = lists.flat_map(((_, list)) => list.shares())
  supplies = packing.supplies_of(shares, truck.arrivals(state, week))

  var lines = supplies.keys().sorted().filter_map(item => item_line(item, supplies[item]))
  tariff = state.tariff(week)
  for (key, list) in lists { lines.push(household_line(key.1, list, tariff)) }

  Reply { lines, summary: stage(state, week) }
}

fn item_line(item: Item, supply: Supply) -> Text? {
  if supply.arrived == supply.ordered and supply.used_as_substitute == 0 { return none }
  var line = "item {item}: {supply.ordered} ordered, {supply.arrived} arrived"
  if supply.used_as_substitute > 0 { line.add(", {supply.used_as_substitute} used instead") }
  left_over = supply.arrived - supply.ordered - supply.used_as_substitute
  if left_over > 0 { line.add(", {left_over} left over") }
  line
}

fn household_line(name: Name, list: PackingList, week_tariff: Tariff?) -> Text {
  shares = list.shares()
  wanted = shares.sum(share => Int(share.need.wanted))
  var line = "box {name}: {shares.sum(share => Int(share.total))} of {wanted}"

  substituted = shares.sum(share => share.total - share.own)
  if substituted > 0 { line.add(", {substituted} substituted") }

  without = shares.filter(share => share.need.is_essential and share.total == 0)
  if not without.is_empty() {
    line.add(", nothing for essential {without.map(share => share.need.item).join(", ")}")
  }

  if week_tariff is some(tariff) { line.add(", {money.show(bill.total(list, tariff))}") }
  line
}

// Who gets how much of an item, in turn order, and then who gets it as a substitute.
pub fn item_shares(state: State, item: Item, asked: Week?) -> Reply {
  week = divided_week(state, asked)
  var turns = List<(Int, Text)>(), substitutions = List<Text>()
  for row in state.lists.all().under(week) {
    name = row.key().1
    for ordered, allotment in row.value().allotments {
      if ordered == item {
        line = "{name}{explain.grounds_for_turn(allotment)}: {explain.contents(allotment.share)}"
        turns.push((allotment.turn, line))
      } else if allotment.share.instead.get(item) is some(units) {
        substitutions.push("{name}: {units} instead of {ordered}")
      }
    }
  }

  lines = turns.sorted().map(turn => turn.1) + substitutions
  Reply { lines, summary: "{item}, {stage(state, week)}" }
}

pub fn box(state: State, name: Name, asked: Week?) -> Reply {
  week = divided_week(state, asked)
  order = state.closed_orders.get((week, name))
    else fail rejection(:missing, "{name} had no order in week {week}")
  list = state.lists.get((week, name)) else panic("a divided week has a list for each order")
  var lines = explain.packing_list(order, list)
  if state.tariff(week) is some(tariff) { lines += bill.show(list, tariff) }
  Reply { lines, summary: "{name}, {stage(state, week)}" }
}

// A household sees only its own lists, and only once they're confirmed.
pub fn own_box(state: State, name: Name, asked: Week?) -> Reply {
  week = asked else latest_confirmed(state)
  if week >= state.unpacked_week { fail rejection(:early, "week {week} hasn't been packed yet") }
  if households.box_owner(state, name, week) is not :enrolled(_) {
    fail rejection(:missing, "{name} had no order in week {week}")
  }

  box(state, name, week)
}

// Before there is one, this is week 1, which the caller is then told isn't ready.
fn latest_confirmed(state: State) -> Week { max(state.unpacked_week - 1, 1) }

// Returns a week whose lists are up to date. By default that's the awaited one, if there is one.
fn divided_week(state: State, asked: Week?) -> Week {
  week = asked else truck.awaited_week(state) else latest_confirmed(state)
  is_proposed = week == state.unpacked_week and proposal_life.status(state) is :current(_)
  if week >= state.unpacked_week and not is_proposed {
    fail rejection(:early, "week {week} has no proposal, or it's out of date")
  }

  truck.check_kept(state, week)
  week
}

fn stage(state: State, week: Week) -> Text {
  if week == state.unpacked_week and proposal_life.status(state) is :current(number) {
    "week {week}, proposal {number}, not confirmed"
  } else {
    "week {week}, confirmed"
  }
}
