// What the proofs of the division's rounds rest on.
part of division

// ## What holds between rounds, and between levels

// Nothing is taken back, so once an item has run out, who has it is settled.
spec fn builds_on(now: Division, before: Division) -> Bool {
  identical(now.arrived, before.arrived)
    and now.shares.size == before.shares.size
    and (every item: Item { count_of(now.left, item) <= count_of(before.left, item) })
    and every i, share in now.shares {
      share.need == before.shares[i].need
        and share.own >= before.shares[i].own
        and share.total >= before.shares[i].total
        and every item: Item {
          count_of(before.left, item) > 0 or share.units_of(item) == before.shares[i].units_of(item)
        }
    }
}

// A share has gained a unit at each level, unless it was full or its item had run out. So far, a
// substitute can only be its first unit.
spec fn is_at_level(share: Share, left: Goods, level: Int) -> Bool {
  share.total <= level
    and (share.total == share.own or share.total == 1)
    and (count_of(left, share.need.item) == 0 or share.own == min(share.need.wanted, level))
}

spec fn is_ready_for_substitutes(division: Division) -> Bool {
  every share in division.shares {
    share.own == share.need.wanted or count_of(division.left, share.need.item) == 0
  }
}

// A share has reached a level, unless it's full or its substitutes have run out.
spec fn is_topped_up(share: Share, left: Goods, level: Int) -> Bool {
  share.total >= min(share.need.wanted, level)
    or every item in share.need.substitutes { count_of(left, item) == 0 }
}

spec fn keeps_every_unit(shares: [Share], before: [Share]) -> Bool {
  shares.size == before.size and every i, share in shares {
    every item: Item { share.units_of(item) >= before[i].units_of(item) }
  }
}

spec fn are_contents_of(contents: Set<(Name, Item)>, shares: [Share]) -> Bool {
  (every share in shares {
    every item: Item {
      share.units_of(item) == 0 or contents.has((share.need.household, item))
    }
  }) and every unit in contents { not box_has_none(shares, unit.0, unit.1) }
}

// The line at `turn` had nothing, and now has one unit of the item. No other line has changed.
spec fn adds_a_first(shares: [Share], before: [Share], turn: Size, item: Item) -> Bool {
  turn < shares.size
    and shares.size == before.size
    and (every i, share in shares { i == turn or identical(share, before[i]) })
    and identical(shares[turn].need, before[turn].need)
    and before[turn].total == 0
    and shares[turn].total == 1
    and every other: Item { shares[turn].units_of(other) == Int(other == item) }
}

proof fn first_is_alone(
  shares: [Share],
  before: [Share],
  at_first: [Share],
  turn: Size,
  item: Item,
) {
  require adds_a_first(shares, before, turn, item)
  require box_has_none(before, before[turn].need.household, item)
  require every other: Item { adds_only_firsts(before, at_first, other) }
  claim every other: Item { adds_only_firsts(shares, at_first, other) }
}

proof fn first_is_listed(
  contents: Set<(Name, Item)>,
  earlier: Set<(Name, Item)>,
  shares: [Share],
  before: [Share],
  turn: Size,
  item: Item,
) {
  require adds_a_first(shares, before, turn, item), are_contents_of(earlier, before)
  require every unit: (Name, Item) {
    contents.has(unit) == (earlier.has(unit) or unit == (before[turn].need.household, item))
  }

  claim are_contents_of(contents, shares)
}

// ## What holds while essentials are covered

// No line has more than one unit, and only an essential's is a substitute.
spec fn is_within_round_2(shares: [Share]) -> Bool {
  every share in shares {
    share.total <= 1 and (share.total == share.own or share.need.is_essential)
  }
}

spec fn lines_without(shares: [Share]) -> Int { shares.count(share => share.total == 0) }

spec fn only_moves_substitutes(now: Division, before: Division) -> Bool {
  identical(now.arrived, before.arrived)
    and now.shares.size == before.shares.size
    and (every item: Item { count_of(now.left, item) == count_of(before.left, item) })
    and (every i, share in now.shares {
      share.need == before.shares[i].need and share.own == before.shares[i].own
    })
    and every item: Item {
      if every share in before.shares { share.units_instead(item) == 0 } {
        every share in now.shares { share.units_instead(item) == 0 }
      }
    }
}

// A substitute that's held was left after round 1, so each line that lists it is queued.
proof fn queue_has_every_call(queue: handover.Queue, now: Division, before: Division) {
  require builds_on(now, before), is_within_round_2(now.shares)
  require every share in before.shares { share.total == share.own }
  require every turn, share in before.shares {
    if pairing.is_waiting(share)
        and share.need.substitutes.any(item => count_of(before.left, item) > 0) {
      queue.turns.has(turn)
    }
  }

  claim handover.has_every_call(queue, now.shares)
}
