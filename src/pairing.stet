// Chooses a substitute for each essential that has nothing. Taking the first on each list isn't
// enough: if Ann takes UHT or powder, Bob only takes UHT, and there's one of each, Ann has to get
// the powder. So this is a bipartite matching, in which an earlier turn may be moved to another of
// its substitutes, but is never left without.
part proofs/pairing

import ./division { count_of, Goods }
import ./share { Share }
import ./words { Count, Item, Name }

// `choice` is a position in the list of substitutes of the share at `turn`.
pub data Pick { turn: Size, choice: Size }

// `left` is what remains after round 1.
pub fn pick(shares: [Share], left: Goods) -> List<Pick> {
  claim terminates
  claim never panics
  claim can_be_given(result, shares, left)

  // What nobody else ordered is tried first, so that no one goes short for no reason.
  var spare = Pool { goods: unordered(shares, left) }, all = Pool { goods: left }
  var pairing = Pairing {}
  queue = waiting_turns(shares, left)
  for at, turn in queue {
    invariant pairing.is_valid(shares) and pairing.fits(left)
    invariant every placed, _ in pairing.choices { queue[..at].has(placed) }

    if not pairing.place(shares, turn, edit spare) { _ = pairing.place(shares, turn, edit all) }
  }

  pairing.choices.map((turn, choice) => Pick { turn, choice })
}

// Each pick is for a different line that's waiting, and there's enough left for all of them.
pub spec fn can_be_given(picks: [Pick], shares: [Share], left: Goods) -> Bool {
  picks.all_distinct(one => one.turn)
    and (every one in picks {
      item_of(shares, one.turn, one.choice) is not none and is_waiting(shares[one.turn])
    })
    and every item: Item {
      picks.count(one => item_of(shares, one.turn, one.choice) == item) <= count_of(left, item)
    }
}

pub spec fn item_of(shares: [Share], turn: Int, choice: Int) -> Item? {
  shares.get(turn)?.need.substitutes.get(choice)
}

// The claims' own test, which is kept apart from `Share.is_waiting_essential` so that it checks it.
pub spec fn is_waiting(share: Share) -> Bool {
  share.need.is_essential and share.total == 0 and share.need.wanted > 0
}

fn unordered(shares: [Share], left: Goods) -> Goods {
  claim every item: Item { count_of(result, item) <= count_of(left, item) }

  var spare = copy left
  for share in shares {
    if edit spare.get(share.need.item) is some(count) {
      count = max(count - (share.need.wanted - share.total), 0)
    }
  }

  spare
}

// In turn order, except that a household's second call on the same substitutes waits for everyone
// else's first.
pub fn waiting_turns(shares: [Share], left: Goods) -> List<Size> {
  claim result.all_distinct(turn => turn)
  claim every turn in result { turn < shares.size and is_waiting(shares[turn]) }
  claim every turn, share in shares {
    if is_waiting(share) and share.need.substitutes.any(item => count_of(left, item) > 0) {
      result.has(turn)
    }
  }

  var calls = Map<(Name, Item), Int>(), queue = List<(Int, Size)>()
  for share in shares {
    if share.own > 0 { calls.increment((share.need.household, share.need.item)) }
  }

  for turn, share in shares {
    invariant queue.all_distinct(entry => entry.1)
    invariant every entry in queue { entry.1 < turn and is_waiting(shares[entry.1]) }
    invariant every i, done in shares[..turn] {
      if is_waiting(done) and done.need.substitutes.any(item => count_of(left, item) > 0) {
        queue.any(entry => entry.1 == i)
      }
    }

    if not share.is_waiting_essential() { continue }
    options = share.need.substitutes.filter(item => count_of(left, item) > 0)
    earlier =
      options.map(item => calls.get((share.need.household, item)) else 0).min() else continue
    queue.push((earlier, turn))
    for item in options { calls.increment((share.need.household, item)) }
  }

  queue.sorted().map(entry => entry.1)
}

// The goods that a search may draw on. `used_up` has the items that a search has failed on. No
// later search can get anywhere by them.
type Pool { goods: Goods, used_up: Set<Item> = Set() }

type Pairing { choices: Map<Size, Size> = Map(), holders: Map<Item, Set<Size>> = Map() }

// Searches breadth first for an item with a unit free, through the holders who could move to it.
fn Pairing.place(edit self, shares: [Share], turn: Size, edit pool: Pool) -> Bool {
  proved require @is_valid(shares) and turn < shares.size and not @choices.has(turn)
  claim terminates
  claim never panics
  claim @is_valid(shares) and identical(pool.goods, (old pool).goods)
  claim result or identical(self, old self)
  claim every placed, _ in @choices { placed == turn or (old @choices).has(placed) }
  claim every item: Item {
    @held(item) <= max((old self).held(item), count_of(pool.goods, item))
  }

  var moves = Map<Item, Pick>(), movers: List<Size> = [turn]
  while not movers.is_empty() {
    invariant identical(self, old self) and identical(pool, old pool)
    invariant @leads_back(moves, shares, turn)
    invariant every mover in movers { @is_reached(mover, moves, shares, turn) }
    decreases (unreached(shares, moves), movers.size)

    spec at_first = moves
    var full = List<Item>()
    for mover in movers {
      invariant identical(self, old self) and @leads_back(moves, shares, turn)
      invariant has_grown(moves, at_first, full, shares)

      for choice, item in shares[mover].need.substitutes {
        invariant identical(self, old self) and @leads_back(moves, shares, turn)
        invariant has_grown(moves, at_first, full, shares)

        spec earlier = moves
        if moves.has(item) or pool.used_up.has(item) { continue }
        moves[item] = Pick { turn: mover, choice }
        prove @is_reached(mover, earlier, shares, turn)
        proof search_goes_on(self, moves, earlier, item, shares, turn)
        if (@holders.get(item)?.size else 0) < count_of(pool.goods, item) {
          @shift(shares, moves, item, proof_only(turn))
          return true
        }

        full.push(item)
      }
    }

    movers = full.flat_map(item => @holders.get(item)?.keys() else [])
  }

  pool.used_up.extend(moves.keys())
  false
}

// Makes the moves that lead to `free`, from the last back to the newcomer's.
fn Pairing.shift(
  edit self,
  shares: [Share],
  moves: Map<Item, Pick>,
  free: Item,
  newcomer: ProofOnly<Size>,
) {
  proved require @is_valid(shares) and @leads_back(moves, shares, newcomer) and moves.has(free)
  proved require not @choices.has(newcomer)
  claim terminates
  claim never panics
  claim @is_valid(shares)
  claim every placed, _ in @choices { placed == newcomer or (old @choices).has(placed) }
  claim every item: Item { @held(item) == (old self).held(item) + Int(item == free) }

  var item = copy free
  loop {
    invariant @is_valid(shares) and moves.has(item)
    invariant every other: Item {
      @held(other) == (old self).held(other) + Int(other == free) - Int(other == item)
    }

    invariant every mover: Size {
      @choices.get(mover) == (old @choices).get(mover)
        or ((old self).item_for(mover, shares) is some(given_up)
          and rank(moves, given_up) >= rank(moves, item))
    }

    decreases rank(moves, item)

    Pick { turn, choice } = moves.get(item) else panic("the search reached it")
    previous = @choices.get(turn)
    prove previous == (old @choices).get(turn)
    prove if @item_for(turn, shares) is some(given_up) { rank(moves, given_up) < rank(moves, item) }
    @choices[turn] = choice
    _ = @holders.get_or_insert(item, Set()).add(turn)

    item = shares[turn].need.substitutes[previous else return]
    _ = @holders.get_or_insert(item, Set()).swap_remove(turn)
  }
}
