// The words of a packing list. Every difference from the standing order is given its reason.
import ./order { Order }
import ./packing { Allotment, PackingList }
import ./share { Share }

// A line for each item, with its reasons indented below it.
pub fn packing_list(order: Order, list: PackingList) -> List<Text> {
  var lines = List<Text>()
  for item in order.items() {
    line = order.line(item)
    var reasons = List<Text>()
    if line.wanted() != line.standing {
      reasons.push(
        "you asked for {line.wanted()} this week, in place of your usual {line.standing}"
      )
    }

    if list.allotments.get(item) is some(allotment) {
      lines.push("{item}: {contents(allotment.share)}")
      reasons += shortage_reasons(allotment)
      if allotment.damaged > 0 { reasons.push("{allotment.damaged} damaged in packing") }
    } else if line.standing > 0 {
      lines.push("{item}: 0")
    }

    for reason in reasons { lines.push("  {reason}") }
  }

  lines
}

// Such as "2", or "1 of 3, and instead 2 uht".
pub fn contents(share: Share) -> Text {
  if share.own == share.need.wanted { return "{share.own}" }
  own = "{share.own} of {share.need.wanted}"
  if share.instead.is_empty() { return own }
  substitutes = share.need.substitutes.filter_map(item => "{try share.instead.get(item)} {item}")
  "{own}, and instead {substitutes.join(", ")}"
}

// Why a household's turn came where it did, such as " (essential, short of it last time)".
pub fn grounds_for_turn(allotment: Allotment) -> Text {
  var grounds = List<Text>()
  if allotment.share.need.is_essential { grounds.push("essential") }
  if allotment.favour is :short_of_it(_) { grounds.push("short of it last time") }
  if allotment.misses > 0 { grounds.push("missed something else this week") }
  if allotment.favour is :short_of_another { grounds.push("short of something else last time") }

  if grounds.is_empty() { "" } else { " ({grounds.join(", ")})" }
}

// Why the division left a line short, before any damage.
fn shortage_reasons(allotment: Allotment) -> List<Text> {
  share = allotment.share
  if share.own + allotment.damaged == share.need.wanted { return [] }

  var reasons = supply_reasons(allotment)
  for at, item in share.need.substitutes {
    if not share.instead.has(item) { continue }
    earlier = if at == 0 { "" } else { ", used as the earlier ones were gone or spoken for" }
    reasons.push("{item} is substitute {at + 1} on your list{earlier}")
  }

  unfilled = share.need.wanted - share.total - allotment.damaged
  if unfilled > 0 {
    cause = if share.need.substitutes.is_empty() {
      "you list no substitutes"
    } else {
      "there was no more {share.need.substitutes.join(" or ")} to spare"
    }

    reasons.push("{unfilled} not filled: {cause}")
  }

  reasons
}

fn supply_reasons(allotment: Allotment) -> List<Text> {
  supply = allotment.supply
  if supply.arrived == 0 { return ["none arrived"] }

  var reasons: List<Text> = ["{supply.arrived} arrived, and {supply.ordered} were ordered in all"]
  if supply.used_as_substitute > 0 {
    reasons.push("{supply.used_as_substitute} stood in for essentials that would have had nothing")
  }

  if supply.households > 1 {
    turn = "your turn was {allotment.turn} of {supply.households}"
    reasons.push("shared one at a time, and {turn}{grounds_for_turn(allotment)}")
  }

  reasons
}
