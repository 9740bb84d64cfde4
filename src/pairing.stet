// Chooses a substitute for each essential that has nothing. Taking the first on each list isn't
// enough: if Ann takes UHT or powder, Bob only takes UHT, and there's one of each, Ann has to get
// the powder. So this is a bipartite matching, in which an earlier turn may be moved to another of
// its substitutes, but is never left without.
import ./division { count_of, Goods }
import ./share { Share }
import ./words { Count, Item, Name }

// `choice` is a position in the list of substitutes of the share at `turn`.
pub data Pick { turn: Size, choice: Size }

// `left` is what remains after the first round.
pub fn pick(shares: [Share], left: Goods) -> List<Pick> {
  // What nobody else ordered is tried first, so that no one goes short for no reason.
  var spare = Supply { goods: unordered(shares, left) }, all = Supply { goods: left }
  var pairing = Pairing {}
  for turn in waiting_turns(shares, left) {
    if not pairing.place(shares, turn, edit spare) { _ = pairing.place(shares, turn, edit all) }
  }

  pairing.choices.map((turn, choice) => Pick { turn, choice })
}

fn unordered(shares: [Share], left: Goods) -> Goods {
  var spare = copy left
  for share in shares {
    if edit spare.get(share.need.item) is some(count) {
      count = max(count - (share.need.wanted - share.total), 0)
    }
  }

  spare
}

// In turn order, except that a household's second call on the same substitutes waits for everyone
// else's first.
pub fn waiting_turns(shares: [Share], left: Goods) -> List<Size> {
  var calls = Map<(Name, Item), Int>(), queue = List<(Int, Size)>()
  for share in shares {
    if share.own > 0 { calls.increment((share.need.household, share.need.item)) }
  }

  for turn, share in shares {
    if not (share.need.is_essential and share.total == 0 and share.is_short()) { continue }
    options = share.need.substitutes.filter(item => count_of(left, item) > 0)
    earlier =
      options.map(item => calls.get((share.need.household, item)) else 0).min() else continue
    queue.push((earlier, turn))
    for item in options { calls.increment((share.need.household, item)) }
  }

  queue.sorted().map(entry => entry.1)
}

// `used_up` has the items that a search has failed on. No later search can get anywhere by them.
type Supply { goods: Goods, used_up: Set<Item> = Set() }

type Pairing { choices: Map<Size, Size> = Map(), holders: Map<Item, Set<Size>> = Map() }

// Searches breadth first for an item with a unit free, through the holders who could move to it.
fn Pairing.place(edit self, shares: [Share], turn: Size, edit supply: Supply) -> Bool {
  var moves = Map<Item, Pick>(), movers: List<Size> = [turn]
  while not movers.is_empty() {
    var full = List<Item>()
    for mover in movers {
      for choice, item in shares[mover].need.substitutes {
        if moves.has(item) or supply.used_up.has(item) { continue }
        moves[item] = Pick { turn: mover, choice }
        if (@holders.get(item)?.size else 0) < count_of(supply.goods, item) {
          @shift(shares, moves, item)
          return true
        }

        full.push(item)
      }
    }

    movers = full.flat_map(item => @holders.get(item)?.keys() else [])
  }

  supply.used_up.extend(moves.keys())
  false
}

// Makes the moves that lead to `free`, from the last back to the newcomer's.
fn Pairing.shift(edit self, shares: [Share], moves: Map<Item, Pick>, free: Item) {
  var item = copy free
  loop {
    Pick { turn, choice } = moves.get(item) else panic("the search reached it")
    previous = @choices.get(turn)
    @choices[turn] = choice
    _ = @holders.get_or_insert(item, Set()).add(turn)

    item = shares[turn].need.substitutes[previous else return]
    _ = @holders.get_or_insert(item, Set()).swap_remove(turn)
  }
}
