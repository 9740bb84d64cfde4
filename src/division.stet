// Shares out a delivery in rounds, one unit at a time.
import ./share { Need, Share }
import ./words { Count, Item }

pub type Goods = Map<Item, Count>

pub fn count_of(goods: Goods, item: Item) -> Count { goods.get(item) else 0 }

spec fn packed(shares: [Share], item: Item) -> Int { shares.sum(share => share.units_of(item)) }

// `needs` are in turn order. Returns a share for each.
pub fn divide(needs: [Need], arrived: Goods) -> List<Share> {
  claim are_for(result, needs)

  // No more is packed than arrived.
  claim every item: Item { packed(result, item) <= count_of(arrived, item) }

  // Nobody has a second unit of an item while someone who ordered it has none.
  claim every waiting in result {
    if waiting.need.wanted > 0 and waiting.own == 0 {
      every other in result { other.units_of(waiting.need.item) <= 1 }
    }
  }

  claim follows_turns(result)

  // Nobody goes short while what they ordered is left over.
  claim every share in result {
    if share.is_short() {
      packed(result, share.need.item) == count_of(arrived, share.need.item)
    }
  }

  var division = Division { arrived, left: arrived, shares: needs.map(need => Share(need)) }
  for round in 1..words.max_quantity + 1 {
    invariant identical(division.arrived, arrived) and are_for(division.shares, needs)
    invariant follows_turns(division.shares)
    invariant every share in division.shares { has_had_rounds(share, division.left, round - 1) }

    division.share_ordered_items(round)
  }

  division.shares
}

spec fn are_for(shares: [Share], needs: [Need]) -> Bool {
  shares.size == needs.size and every i in 0..needs.size { shares[i].need == needs[i] }
}

// Someone who is short of an item has as many of it as anyone whose turn is later, and at most one
// fewer than anyone whose turn is earlier.
spec fn follows_turns(shares: [Share]) -> Bool {
  every i, short in shares {
    every j, other in shares {
      if short.own < short.need.wanted and other.need.item == short.need.item {
        other.own <= short.own + if j < i { 1 } else { 0 }
      }
    }
  }
}

// A share has had a unit in each round, unless it was full or its item had run out.
spec fn has_had_rounds(share: Share, left: Goods, rounds: Int) -> Bool {
  share.own <= rounds
    and (count_of(left, share.need.item) == 0 or share.own == min(share.need.wanted, rounds))
}

type Division { arrived: Goods, left: Goods, shares: List<Share> }
  claim every item: Item {
    packed(@shares, item) + count_of(@left, item) == count_of(@arrived, item)
  }

fn Division.share_ordered_items(edit self, round: Int) {
  proved require round >= 1 and follows_turns(@shares)
  proved require every share in @shares { has_had_rounds(share, @left, round - 1) }
  claim identical(@arrived, old @arrived) and @shares.size == (old @shares).size
  claim every i, share in @shares { share.need == (old @shares)[i].need }
  claim follows_turns(@shares)
  claim every share in @shares { has_had_rounds(share, @left, round) }

  for turn in 0..@shares.size {
    invariant identical(@arrived, old @arrived) and @shares.size == (old @shares).size
    invariant every i, share in @shares { share.need == (old @shares)[i].need }
    invariant follows_turns(@shares)
    invariant every i, share in @shares {
      has_had_rounds(share, @left, if i < turn { round } else { round - 1 })
    }

    share = @shares[turn]
    if share.is_short() and count_of(@left, share.need.item) > 0 { @give_own(turn) }
  }
}

fn Division.give_own(edit self, turn: Size) {
  item = @shares[turn].need.item
  @left[item] = count_of(@left, item) - 1
  @shares[turn].add_own()
}
