// Parses a line into a request. Commands and names may be typed in either case.
import time
import zone { LocalTime }
import ./accounts { Extent }
import ./money { Amount }
import ./reply { rejection }
import ./words {
  max_count, max_quantity, Count, Description, Item, Name, Quantity, Reference, Units, Week,
}

pub type Request =
  | help
  | quit
  | sign_in(name: Name, code: Text)
  | keeper_sign_in(token: Text)
  | public_query(PublicQuery)
  | order_change(OrderChange)
  | household_query(HouseholdQuery)
  | keeper_change(KeeperChange)
  | keeper_query(KeeperQuery)
  | propose

// For anyone who has signed in.
pub type PublicQuery = items(prefix: Text) | week

pub type OrderChange = line(item: Item, change: LineChange) | skip_week | usual_week

pub type LineChange =
  | standing(Quantity)
  | this_week(Quantity?)
  | essential(Bool)
  | substitutes(List<Item>)
  | drop

pub type HouseholdQuery = order | packing(Week?) | account(Extent)

pub type KeeperChange =
  | list_item(item: Item, description: Description)
  | price(item: Item, price: Amount)
  | delist(Item)
  | enrol(Name)
  | new_code(Name)
  | remove(Name)
  | cutoff(LocalTime)
  | close(Week)
  | arrived(item: Item, count: Count, week: Week?, proposal: Int?)
  | damaged(name: Name, item: Item, units: Units, proposal: Int)
  | confirm(proposal: Int)
  | paid(name: Name, amount: Amount, reference: Reference)
  | charge(name: Name, amount: Amount, reference: Reference)

pub type KeeperQuery =
  | households
  | totals(Week?)
  | review(Week?)
  | shares(item: Item, week: Week?)
  | box(name: Name, week: Week?)
  | statement(name: Name, extent: Extent)
  | balances

// Who a command is offered to by HELP.
pub type Audience = anyone | stranger | signed_in | household | keeper

table Verb   | audience: Audience | arguments: Str                   | purpose: Str {
  login      | :stranger          | " household code"                | "sign in"
  keeper     | :stranger          | " token"                         | "sign in as the shopkeeper"
  items      | :signed_in         | " [prefix]"                      | "list what can be ordered"
  week       | :signed_in         | ""                               | "show the week and its cutoff"
  order      | :household         | ""                               | "show your order"
  set        | :household         | " item quantity"                 | "get this many every week"
  drop       | :household         | " item"                          | "take an item off your order"
  once       | :household         | " item quantity"                 | "get this many for one week only"
  skip       | :household         | ""                               | "get nothing for one week"
  usual      | :household         | " [item]"                        | "undo ONCE and SKIP"
  essential  | :household         | " item"                          | "mark an item that you can't do without"
  optional   | :household         | " item"                          | "undo ESSENTIAL"
  subs       | :household         | " item [substitute ...]"         | "list what will do instead, best first. A substitute costs its own price"
  packing    | :household         | " [week]"                        | "show what was packed for you, and why"
  account    | :household         | " [ALL]"                         | "show your charges and payments"
  item       | :keeper            | " item description"              | "add an item, or describe it again"
  price      | :keeper            | " item amount"                   | "set an item's price, such as 4.50"
  delist     | :keeper            | " item"                          | "remove an item that nobody orders"
  enrol      | :keeper            | " household"                     | "add a household, and get its code"
  newcode    | :keeper            | " household"                     | "replace a lost code"
  remove     | :keeper            | " household"                     | "remove a household and its standing order"
  households | :keeper            | ""                               | "list the households"
  cutoff     | :keeper            | " yyyy-mm-dd hh:mm"              | "close orders then, and weekly after that"
  close      | :keeper            | " week"                          | "close orders now"
  totals     | :keeper            | " [week]"                        | "add up what was ordered and what came"
  arrived    | :keeper            | " item count [week [proposal]]"  | "enter or correct what the truck brought"
  propose    | :keeper            | ""                               | "divide what arrived"
  review     | :keeper            | " [week]"                        | "show a division"
  shares     | :keeper            | " item [week]"                   | "show who gets an item"
  box        | :keeper            | " household [week]"              | "show a packing list"
  damaged    | :keeper            | " household item count proposal" | "report goods damaged in one box"
  confirm    | :keeper            | " proposal"                      | "make a division final, and charge its bills"
  paid       | :keeper            | " household amount reference"    | "enter a payment"
  charge     | :keeper            | " household amount reference"    | "enter a charge, such as freight"
  statement  | :keeper            | " household [ALL]"               | "show an account"
  balances   | :keeper            | ""                               | "list what's owed"
  help       | :anyone            | ""                               | "list the commands"
  quit       | :anyone            | ""                               | "hang up"
}

fn Verb.usage(self) -> Text { "{@name.upper_ascii()}{@arguments}" }

pub fn help(audiences: [Audience]) -> List<Text> {
  Verb.all
    .filter(verb => audiences.has(verb.audience))
    .map(verb => "{verb.usage()}: {verb.purpose}")
}

// Goes by the first word alone, since the rest may not even be text.
pub fn is_sign_in(line: [u8]) -> Bool {
  word = line.words().first() else return false
  word.equals_no_case_ascii(Verb.login.name) or word.equals_no_case_ascii(Verb.keeper.name)
}

pub fn parse(line: [u8]) -> Request {
  text = line.utf8() else fail rejection(:unknown, "that isn't text")
  words = text.words().list()
  verb = Verb.from_name((words.first() else "").lower_ascii())
    else fail rejection(:unknown, "no such command, try HELP")

  match (verb, words[1..]) {
    (:help, []) => :help
    (:quit, []) => :quit
    (:login, [name, code]) => :sign_in(parse_name(name), code.lower_ascii())
    (:keeper, [token]) => :keeper_sign_in(token)
    (:items, []) => :public_query(:items(""))
    (:items, [prefix]) => :public_query(:items(prefix.lower_ascii()))
    (:week, []) => :public_query(:week)
    (:order, []) => :household_query(:order)
    (:set, [item, quantity]) => line_change(item, :standing(parse_quantity(quantity)))
    (:drop, [item]) => line_change(item, :drop)
    (:once, [item, quantity]) => line_change(item, :this_week(parse_quantity(quantity)))
    (:skip, []) => :order_change(:skip_week)
    (:usual, []) => :order_change(:usual_week)
    (:usual, [item]) => line_change(item, :this_week(none))
    (:essential, [item]) => line_change(item, :essential(true))
    (:optional, [item]) => line_change(item, :essential(false))
    (:subs, [item, ..]) => line_change(item, :substitutes(words[2..].map(parse_item)))
    (:packing, [] | [_]) => :household_query(:packing(parse_any_week(words.get(1))))
    (:account, [] | [_]) => :household_query(:account(parse_extent(words.get(1), verb)))
    (:item, [item, _, ..]) =>
      :keeper_change(:list_item(parse_item(item), parse_description(words[2..])))
    (:price, [item, amount]) => :keeper_change(:price(parse_item(item), parse_amount(amount)))
    (:delist, [item]) => :keeper_change(:delist(parse_item(item)))
    (:enrol, [name]) => :keeper_change(:enrol(parse_name(name)))
    (:newcode, [name]) => :keeper_change(:new_code(parse_name(name)))
    (:remove, [name]) => :keeper_change(:remove(parse_name(name)))
    (:households, []) => :keeper_query(:households)
    (:cutoff, [date, clock]) => :keeper_change(:cutoff(parse_local_time(date, clock)))
    (:close, [week]) => :keeper_change(:close(parse_week(week)))
    (:totals, [] | [_]) => :keeper_query(:totals(parse_any_week(words.get(1))))
    (:arrived, [item, count] | [item, count, _]) => :keeper_change(
      :arrived(parse_item(item), parse_count(count), parse_any_week(words.get(3)), none)
    )
    (:arrived, [item, count, week, number]) => :keeper_change(
      :arrived(parse_item(item), parse_count(count), parse_week(week), parse_proposal(number, verb))
    )
    (:propose, []) => :propose
    (:review, [] | [_]) => :keeper_query(:review(parse_any_week(words.get(1))))
    (:shares, [item] | [item, _]) =>
      :keeper_query(:shares(parse_item(item), parse_any_week(words.get(2))))
    (:box, [name] | [name, _]) =>
      :keeper_query(:box(parse_name(name), parse_any_week(words.get(2))))
    (:damaged, [name, item, count, number]) => :keeper_change(
      :damaged(parse_name(name), parse_item(item), parse_units(count), parse_proposal(number, verb))
    )
    (:confirm, [number]) => :keeper_change(:confirm(parse_proposal(number, verb)))
    (:paid, [name, amount, reference]) =>
      :keeper_change(:paid(parse_name(name), parse_amount(amount), parse_reference(reference)))
    (:charge, [name, amount, reference]) =>
      :keeper_change(:charge(parse_name(name), parse_amount(amount), parse_reference(reference)))
    (:statement, [name] | [name, _]) =>
      :keeper_query(:statement(parse_name(name), parse_extent(words.get(2), verb)))
    (:balances, []) => :keeper_query(:balances)
    else => fail rejection(:usage, verb.usage())
  }
}

fn line_change(item: Str, change: LineChange) -> Request {
  :order_change(:line(parse_item(item), change))
}

fn parse_quantity(word: Str) -> Quantity {
  if word.parse_digits(10) is some(number) and Quantity.of(number) is some(quantity) {
    return quantity
  }

  fail rejection(:usage, "a quantity is a whole number from 0 to {max_quantity}")
}

fn parse_count(word: Str) -> Count {
  if word.parse_digits(10) is some(number) and Count.of(number) is some(count) { return count }
  fail rejection(:usage, "a count is a whole number from 0 to {max_count}")
}

fn parse_units(word: Str) -> Units {
  if word.parse_digits(10) is some(number) and Units.of(number) is some(units) { return units }
  fail rejection(:usage, "a damaged count is a whole number from 1 to {max_quantity}")
}

fn parse_proposal(word: Str, verb: Verb) -> Int {
  word.parse_digits(10) else fail rejection(:usage, verb.usage())
}

fn parse_amount(word: Str) -> Amount {
  money.parse(word) else fail rejection(:usage, "an amount has two decimals, from 0.00 to 99999.99")
}

fn parse_extent(word: Str?, verb: Verb) -> Extent {
  given = word else return :recent
  if given.equals_no_case_ascii("all") { :all } else { fail rejection(:usage, verb.usage()) }
}

fn parse_any_week(word: Str?) -> Week? { parse_week(try word) }

fn parse_week(word: Str) -> Week {
  if word.parse_digits(10) is some(number) and Week.of(number) is some(week) { return week }
  fail rejection(:usage, "a week is a number, which WEEK shows")
}

fn parse_local_time(date_word: Str, clock_word: Str) -> LocalTime {
  date = time.Date.parse(date_word) else fail rejection(:usage, "a date is like 2027-01-14")
  clock =
    time.TimeOfDay.parse("{clock_word}:00") else fail rejection(:usage, "a time is like 17:00")
  LocalTime { date, time: clock }
}

fn parse_name(word: Str) -> Name {
  Name.of(word.lower_ascii())
    else fail rejection(:usage, "a household is up to 32 letters, digits and hyphens")
}

fn parse_item(word: Str) -> Item {
  Item.of(word.lower_ascii())
    else fail rejection(:usage, "an item is up to 32 letters, digits and hyphens")
}

fn parse_reference(word: Str) -> Reference {
  Reference.of(word.lower_ascii())
    else fail rejection(:usage, "a reference is up to 32 letters, digits and hyphens")
}

fn parse_description(words: [Str]) -> Description {
  Description.of(words.join(" "))
    else fail rejection(:usage, "a description is up to 120 bytes of printable text")
}
