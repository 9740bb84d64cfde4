// Checks the commands about money against a plain model, which counts in cents and shares no code
// with them. It takes its boxes from a twin shop that never hears of money, so prices and debts
// can't have affected who gets what.
import ./helpers { new_shop, TestShop }
import ./words { Item, Name }

const items: List<Item> = ["milk", "powder", "uht"]
const names: List<Name> = ["ann", "bob"]

type Which = Int where 0 <= it <= 2
type Who = Int where 0 <= it <= 1
type Few = Int where 0 <= it <= 3

type Step =
  | price(Which, Few)
  | price_all([Few; 3])
  | order(Who, Which, Few)
  | close
  | propose(counts: [Few; 3])
  | damage(Who, Which, is_pair: Bool, counts: [Few; 3])
  | confirm
  | week(counts: [Few; 3])
  | enter(Who, is_payment: Bool, amount: Few, reference: Which)
  | settle(Who)
  | remove(Who)
  | enrol(Who)

// Each enrolment is a new Home, whatever its name.
data Home {
  name: Name,
  is_removed: Bool = false,
  wants: [Int; 3] = [3, 0, 1],
  entries: List<(Text, Int)> = [],
}

data ClosedWeek { prices: Map<Item, Int>, homes: Map<Int, Home> }

data Model {
  shop: TestShop,
  twin: TestShop,
  prices: Map<Item, Int> = Map(),
  homes: List<Home> = [],
  unpacked: List<ClosedWeek> = [],
  reviewed: Map<Int, Int>? = none,  // The proposal's total for each home.
}

fn dollars(cents: Int) -> Text { "{cents.abs() / 100}.{(cents.abs() % 100).zero_pad(2)}" }

fn shown(cents: Int) -> Text {
  (if cents < 0 { "-$" } else { "$" }) + dollars(cents)
}

fn Home.balance(self) -> Int { @entries.sum(entry => entry.1) }

fn Model.holder(self, name: Name) -> Int {
  @homes.find_last_where(home => home.name == name) else panic("never enrolled")
}

fn Model.both(edit self, who: Name, line: Str) {
  @shop.run(who, [line])
  @twin.run(who, [line])
}

fn Model.move_in(edit self, name: Name) {
  @homes.push(Home { name })
  for line in ["SET milk 3", "SET uht 1", "SUBS milk uht powder"] { @both(name, line) }
}

fn Model.week_price(self, item: Item) -> Int? {
  (week, now) = (try @unpacked.first(), try @prices.get(item))
  if week.prices.get(item) is some(then) and then < now { then } else { now }
}

fn Model.price(edit self, item: Item, cents: Int) {
  before = @week_price(item)
  @prices[item] = cents
  @shop.run("keeper", ["PRICE {item} {dollars(cents)}"])
  if @week_price(item) != before { @reviewed = none }
}

fn Model.close(edit self) {
  @both("keeper", "CLOSE {@twin.state.open_week}")
  var homes = Map<Int, Home>()
  for id, home in @homes {
    if not home.is_removed { homes[id] = home }
  }

  @unpacked.push(ClosedWeek { prices: @prices, homes })
}

fn send_count(edit shop: TestShop, item: Item, count: Int) {
  proposal = if shop.state.proposals_made > 0 { "{shop.state.proposals_made}" } else { "" }
  shop.run("keeper", ["ARRIVED {item} {count} {shop.state.unpacked_week} {proposal}"])
}

fn Model.propose(edit self, counts: [Few; 3]) {
  week = @unpacked.first() else return
  number = @twin.state.unpacked_week
  for at, item in items {
    count = counts[at] * at + counts[0]
    send_count(edit @shop, item, count)
    send_count(edit @twin, item, count)
  }

  reply = @shop.send("keeper", "PROPOSE")
  @reviewed = none
  for at, item in items {
    is_needed = counts[at] * at + counts[0] > 0 or week.homes.any((_, home) => home.wants[at] > 0)
    if is_needed and not @prices.is_empty() and not @prices.has(item) {
      expect reply.starts_with("ERR missing: {item} ")
      return
    }
  }

  @twin.run("keeper", ["PROPOSE"])
  var totals = Map<Int, Int>()
  for id, home in week.homes {
    list = @twin.state.lists.get((number, home.name)) else panic("no list")
    expect @shop.state.lists.get((number, home.name)) == list
    if @prices.is_empty() { continue }

    var total = 0
    for item, allotment in list.allotments {
      price = @week_price(item) else panic("no price")
      total += allotment.share.own * price
      for other, units in allotment.share.instead {
        total += units * (@week_price(other) else panic("no price"))
      }
    }

    totals[id] = total
    line = reply.lines().first_where(line => line.starts_with("  box {home.name}: ")) else ""
    expect line.ends_with(", {shown(total)}")
    expect @shop.send("keeper", "BOX {home.name}").contains("  total {shown(total)}\nOK")
  }

  @reviewed = totals
}

// The total falls by what the twin's box loses.
fn Model.damage(edit self, name: Name, item: Item, units: Int) {
  line = "DAMAGED {name} {item} {units}"
  reply = @shop.send("keeper", "{line} {@shop.state.proposals_made}")
  var totals = @reviewed else {
    expect reply.starts_with("ERR stale")
    return
  }

  before = @units_packed(name, item)
  twins_reply = @twin.send("keeper", "{line} {@twin.state.proposals_made}")
  expect reply.cut_text(", proposal ").0 == twins_reply.cut_text(", proposal ").0
  lost = before - @units_packed(name, item)
  for id, edit total in totals {
    if @homes[id].name == name and lost > 0 {
      total -= lost * (@week_price(item) else panic("no price"))
    }
  }

  @reviewed = totals
}

fn Model.units_packed(self, name: Name, item: Item) -> Int {
  @twin.state.lists.get((@twin.state.unpacked_week, name))?.allotments.get(item)?.share.own else 0
}

fn Model.confirm(edit self) {
  was_confirmed = @shop.state.last_confirmed == @shop.state.proposals_made
  reply = @shop.send("keeper", "CONFIRM {@shop.state.proposals_made}")
  totals = @reviewed.take() else {
    expect reply.starts_with(if was_confirmed { "OK" } else { "ERR stale" })
    return
  }

  for id, total in totals {
    if total > 0 {
      @homes[id].entries.push(("week {@twin.state.unpacked_week}", total))
    }
  }

  expect reply.starts_with("OK week {@twin.state.unpacked_week} is confirmed")
  @twin.run("keeper", ["CONFIRM {@twin.state.proposals_made}"])
  _ = @unpacked.remove(0)
}

fn Model.enter(edit self, name: Name, is_payment: Bool, cents: Int, reference: Str) {
  (verb, word, sign) = if is_payment { ("PAID", "paid", -1) } else { ("CHARGE", "charged", 1) }
  entry = ("{word} {reference}", sign * cents)
  reply = @shop.send("keeper", "{verb} {name} {dollars(cents)} {reference}")
  edit home = @homes[@holder(name)]
  if home.entries.has(entry) {
    expect reply == "OK {name}: balance {shown(home.balance())}, already entered"
  } else if home.entries.any(earlier => earlier.0.ends_with(" {reference}")) {
    expect reply.starts_with("ERR exists")
  } else {
    home.entries.push(entry)
    expect reply == "OK {name}: balance {shown(home.balance())}"
  }
}

fn Model.enrol(edit self, name: Name) {
  id = @holder(name)
  awaits_box = @unpacked.any(week => week.homes.get(id) is some(home) and home.wants != [0, 0, 0])
  if not @homes[id].is_removed {
    expect @shop.send("keeper", "ENROL {name}").starts_with("ERR exists")
  } else if @homes[id].balance() != 0 or (awaits_box and not @prices.is_empty()) {
    expect @shop.send("keeper", "ENROL {name}").starts_with("ERR in_use")
  } else {
    @both("keeper", "ENROL {name}")
    @move_in(name)
  }
}

fn Model.take_step(edit self, step: Step) {
  match step {
    :price(which, few) => @price(items[which], few * 35)
    :price_all(fews) => for at, item in items { @price(item, fews[at] * 35) }
    :order(who, which, few) => {
      id = @holder(names[who])
      if @homes[id].is_removed { return }
      @both(names[who], "SET {items[which]} {few}")
      @homes[id].wants[which] = few
    }
    :close => @close()
    :propose(counts) => @propose(counts)
    :damage(who, which, is_pair, counts) => {
      if @reviewed is none { @propose(counts) }
      @damage(names[who], items[which], if is_pair { 2 } else { 1 })
    }
    :confirm => @confirm()
    :week(counts) => {
      if @unpacked.is_empty() { @close() }
      @propose(counts)
      @confirm()
    }
    :enter(who, is_payment, few, which) => @enter(names[who], is_payment, few * 35, "r{which}")
    :settle(who) => {
      home = @homes[@holder(names[who])]
      @enter(home.name, home.balance() > 0, home.balance().abs(), "s{home.entries.size}")
    }
    :remove(who) => {
      id = @holder(names[who])
      if not replace(edit @homes[id].is_removed, true) { @both("keeper", "REMOVE {names[who]}") }
    }
    :enrol(who) => @enrol(names[who])
  }
}

fn Model.check_accounts(edit self) {
  var balances = "", sum = 0
  for name in names {
    home = @homes[@holder(name)]
    lines = home.entries.map(entry => "  2027-01-04 {entry.0}: {shown(entry.1)}\n")
    expect @shop.send("keeper", "STATEMENT {name} ALL")
      == "{lines.join("")}OK {name}: balance {shown(home.balance())}"

    mark = if home.is_removed { " (removed)" } else { "" }
    if home.balance() != 0 { balances.add("  {name}{mark}: {shown(home.balance())}\n") }
    sum += home.balance()
  }

  expect @shop.send("keeper", "BALANCES") == "{balances}OK {shown(sum)} in all"
}

test "whatever the shopkeeper sends, the bills and accounts are those of the model" (
  steps: [Step; 40],
) {
  var model = Model { shop: new_shop(), twin: new_shop() }
  for name in names { model.move_in(name) }
  for step in steps {
    model.take_step(step)
    model.check_accounts()
  }
}
