// Why the pairing's search ends, and picks no more than is left.
part of pairing

spec fn Pairing.item_for(self, turn: Size, shares: [Share]) -> Item? {
  item_of(shares, turn, try @choices.get(turn))
}

spec fn Pairing.held(self, item: Item) -> Int { @holders.get(item)?.size else 0 }

// `holders` is an index of `choices`.
spec fn Pairing.is_valid(self, shares: [Share]) -> Bool {
  (every turn, choice in @choices { item_of(shares, turn, choice) is not none })
    and (every item: Item {
      every turn: Size {
        (@holders.get(item)?.has(turn) == true) == (@item_for(turn, shares) == item)
      }
    })
    and every item: Item {
      @held(item)
        == @choices.entry_list().count(entry => item_of(shares, entry.key, entry.value) == item)
    }
}

spec fn Pairing.fits(self, goods: Goods) -> Bool {
  every item: Item { @held(item) <= count_of(goods, item) }
}

// When the search reached an item.
spec fn rank(moves: Map<Item, Pick>, item: Item) -> Int {
  claim 0 <= result <= moves.size and (result < moves.size) == moves.has(item)

  moves.keys().find(item) else moves.size
}

// Each move is the newcomer's, or gives up an item that the search reached earlier.
spec fn Pairing.leads_back(self, moves: Map<Item, Pick>, shares: [Share], newcomer: Size) -> Bool {
  every item, move in moves {
    item_of(shares, move.turn, move.choice) == item
      and (move.turn == newcomer
        or (@item_for(move.turn, shares) is some(given_up)
          and rank(moves, given_up) < rank(moves, item)))
  }
}

spec fn Pairing.is_reached(
  self,
  mover: Size,
  moves: Map<Item, Pick>,
  shares: [Share],
  newcomer: Size,
) -> Bool {
  mover == newcomer or (@item_for(mover, shares) is some(item) and moves.has(item))
}

spec fn unreached(shares: [Share], moves: Map<Item, Pick>) -> Int {
  claim result >= 0

  shares.sum(share => share.need.substitutes.count(item => not moves.has(item)))
}

// `full` has the items that this step of the search has added.
spec fn has_grown(
  moves: Map<Item, Pick>,
  at_first: Map<Item, Pick>,
  full: [Item],
  shares: [Share],
) -> Bool {
  (every item, _ in at_first { moves.has(item) })
    and (every item in full { moves.has(item) })
    and unreached(shares, moves) + full.size <= unreached(shares, at_first)
}

proof fn search_goes_on(
  pairing: Pairing,
  moves: Map<Item, Pick>,
  earlier: Map<Item, Pick>,
  item: Item,
  shares: [Share],
  newcomer: Size,
) {
  require not earlier.has(item), moves.has(item), moves.keys() == earlier.keys() + [item]
  require every other, move in earlier { moves.get(other) == move }
  require item_of(shares, moves[item].turn, moves[item].choice) == item
  require pairing.leads_back(earlier, shares, newcomer),
    pairing.is_reached(moves[item].turn, earlier, shares, newcomer)
  claim pairing.leads_back(moves, shares, newcomer)
  claim unreached(shares, moves) < unreached(shares, earlier)

  prove every other: Item { moves.has(other) == (earlier.has(other) or other == item) }
  prove every other, _ in earlier { rank(moves, other) == rank(earlier, other) }
  prove rank(moves, item) == earlier.size

  listed = shares[moves[item].turn].need.substitutes
  prove listed.count(one => not moves.has(one)) < listed.count(one => not earlier.has(one))
}
