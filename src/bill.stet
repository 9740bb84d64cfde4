// What a box costs. A bill isn't stored, since its list and its week's tariff are, and can't
// change.
import ./money { Amount, Dollars, Prices, Tariff }
import ./packing { PackingList }
import ./share { Share }
import ./words { Item, Quantity }

// Units of `packed`, which is either the item that was ordered or a substitute for it.
data Line { ordered: Item, packed: Item, units: Quantity, price: Amount }

fn Line.cost(self) -> Dollars { @price * @units }

pub fn total(list: PackingList, tariff: Tariff) -> Dollars {
  claim result.units == cents_for_box(list, tariff)

  list.allotments.values().sum(allotment => cost_of(allotment.share, tariff))
}

fn cost_of(share: Share, tariff: Tariff) -> Dollars {
  claim result.units == cents_for_share(share, tariff)

  lines_of(share, tariff).sum(line => line.cost())
}

pub spec fn cents_for_box(list: PackingList, tariff: Tariff) -> Int {
  list.allotments.values().sum(line => cents_for_share(line.share, tariff))
}

pub spec fn cents_for_share(share: Share, tariff: Tariff) -> Int {
  ordered = share.need.item
  share.own * cents_each(tariff.prices, ordered)
    + share.instead.entry_list().sum(it => it.value * cents_instead(tariff, it.key, ordered))
}

spec fn cents_instead(tariff: Tariff, substitute: Item, ordered: Item) -> Int {
  cents = cents_each(tariff.prices, substitute)
  if tariff.caps_substitutes { min(cents, cents_each(tariff.prices, ordered)) } else { cents }
}

pub spec fn cents_each(prices: Prices, item: Item) -> Int { prices.get(item)?.units else 0 }

// The item's own units, and then its substitutes, best first.
fn lines_of(share: Share, tariff: Tariff) -> List<Line> {
  claim result.sum(line => line.units * line.price.units) == cents_for_share(share, tariff)

  // Only the units in the box are billed, and none costs more than its own price.
  claim result.sum(line => line.units) == share.total
  claim every line in result { line.price.units <= cents_each(tariff.prices, line.packed) }
  claim if tariff.caps_substitutes {
    every line in result {
      line.price.units <= cents_each(tariff.prices, share.need.item)
    }
  }

  ordered = share.need.item
  price = price_of(tariff.prices, ordered)
  var lines = share.instead.entry_list().map(it => {
    its_own = price_of(tariff.prices, it.key)
    unit_price = if tariff.caps_substitutes { min(its_own, price) } else { its_own }
    Line { ordered, packed: it.key, units: it.value, price: unit_price }
  })

  lines.sort_by(line => share.need.substitutes.find(line.packed) else panic("it was listed"))
  lines.insert(0, Line { ordered, packed: ordered, units: share.own, price })
  lines
}

fn price_of(prices: Prices, item: Item) -> Amount {
  prices.get(item) else panic("a billed week has a price for all that was wanted or arrived")
}

pub fn show(list: PackingList, tariff: Tariff) -> List<Text> {
  lines = list.shares().flat_map(share => lines_of(share, tariff)).filter(line => line.units > 0)
  lines.map(describe) + ["total {money.show(total(list, tariff))}"]
}

fn describe(line: Line) -> Text {
  replaced = if line.packed == line.ordered { "" } else { " for {line.ordered}" }
  "{line.units} {line.packed}{replaced} at {money.show(line.price)}: {money.show(line.cost())}"
}
