// Why `count_misses` counts the right lines.
part of turns

// The positions of an item's lines, among the first `end`.
spec fn positions_of(turns: [Turn], item: Item, end: Int) -> [Int] {
  range_list(0, end).filter(at => turns.get(at)?.need.item == item)
}

proof fn positions_stay(now: [Turn], before: [Turn], item: Item) {
  require differs_only_in_misses(now, before)
  claim positions_of(now, item, now.size) == positions_of(before, item, now.size)

  filter_same(
    range_list(0, now.size),
    at => now.get(at)?.need.item == item,
    at => before.get(at)?.need.item == item,
  )
}

// A tally's misses on some of the items.
spec fn misses_on(turns: [Turn], arrived: Goods, tally: (Name, Bool), items: [Item]) -> Int {
  turns.count(
    turn => tally_of(turn.need) == tally
      and items.has(turn.need.item)
      and is_miss(turns, turn, arrived)
  )
}

proof fn count_by_positions(turns: [Turn], item: Item, positions: [Size], test: fn(Turn) -> Bool) {
  require is_permutation(positions, positions_of(turns, item, turns.size))
  claim positions.count(at => test(turns[at]))
    == turns.count(turn => turn.need.item == item and test(turn))
}

// In an item's queue, the lines that are owed more are just the earlier ones.
proof fn place_in_queue(turns: [Turn], item: Item, queue: [Size], place: Int) {
  require is_permutation(queue, positions_of(turns, item, turns.size)), 0 <= place < queue.size
  require every at in queue { at < turns.size and turns[at].need.item == item }
  require every j in 0..queue.size {
    every i in 0..j { is_owed_more(turns[queue[i]], turns[queue[j]]) }
  }

  claim place_of(turns, turns[queue[place]]) == place

  mine = turns[queue[place]]
  count_by_positions(turns, item, queue, other => is_owed_more(other, mine))
  prove queue[..place].count(at => is_owed_more(turns[at], mine)) == place
  prove queue[place..].count(at => is_owed_more(turns[at], mine)) == 0
}

pub proof fn counts_agree<A: Exact, B: Exact>(
  xs: [A],
  ys: [B],
  f: fn(A) -> Bool,
  g: fn(B) -> Bool,
) {
  require xs.size == ys.size, every i, x in xs { f(x) == g(ys[i]) }
  claim xs.count(f) == ys.count(g)
}

// Filling in one item's misses doesn't move any other item's lines.
proof fn other_items_stay(now: [Turn], before: [Turn], arrived: Goods, item: Item) {
  require differs_only_in_misses(now, before)
  require every i, turn in now { turn.need.item == item or identical(turn, before[i]) }
  claim every i, turn in now {
    turn.need.item == item or is_miss(now, turn, arrived) == is_miss(before, before[i], arrived)
  }
}

// `earlier` are the items before `item`, whose misses have just been filled in.
proof fn item_is_settled(now: [Turn], before: [Turn], arrived: Goods, item: Item, earlier: [Item]) {
  require differs_only_in_misses(now, before)
  require every turn in before { earlier.has(turn.need.item) == (turn.need.item < item) }
  require every i, turn in now {
    if turn.need.item == item {
      turn.misses == misses_on(before, arrived, tally_of(turn.need), earlier)
    } else {
      identical(turn, before[i])
    }
  }

  require every turn in before {
    if earlier.has(turn.need.item) { turn.misses == misses_before(before, turn.need, arrived) }
  }

  claim every turn in now {
    if (earlier + [item]).has(turn.need.item) {
      turn.misses == misses_before(now, turn.need, arrived)
    }
  }

  claim every tally: (Name, Bool) {
    misses_on(now, arrived, tally, earlier + [item])
      == misses_on(before, arrived, tally, earlier) + misses_on(now, arrived, tally, [item])
  }

  other_items_stay(now, before, arrived, item)

  prove every turn in now {
    if turn.need.item <= item {
      misses_before(now, turn.need, arrived) == misses_before(before, turn.need, arrived)
    }
  } by {
    counts_agree(
      now,
      before,
      other => counts_for(other.need, turn.need) and is_miss(now, other, arrived),
      other => counts_for(other.need, turn.need) and is_miss(before, other, arrived),
    )
  }

  prove every turn in now {
    if turn.need.item == item {
      misses_before(before, turn.need, arrived)
        == misses_on(before, arrived, tally_of(turn.need), earlier)
    }
  }
}

pub proof fn sorting_keeps_misses(queue: [Turn], turns: [Turn], arrived: Goods) {
  require is_permutation(queue, turns)
  claim every need: Need {
    misses_before(queue, need, arrived) == misses_before(turns, need, arrived)
  } by {
    prove every turn in turns { place_of(queue, turn) == place_of(turns, turn) }
  }
}

// Once they're in order, the lines that go before one are the earlier ones for its item.
pub proof fn place_in_order(queue: [Turn], at: Int) {
  require has_no_ties(queue), is_in_order(queue), 0 <= at < queue.size
  claim place_of(queue, queue[at])
    == queue[..at].count(other => other.need.item == queue[at].need.item)
}
