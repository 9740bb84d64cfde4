// A shop with no network and no disk, for the tests of commands.
import tzdata
import zone { Zone }
import server/saved_state
import ./commands
import ./proposals
import ./protocol
import ./reply { Reply }
import ./state { State }
import ./weeks
import ./words { Item, Name }

pub const everyone: List<Name> = ["ann", "bob", "cy"]

pub data TestShop { state: State = State {}, now: Moment, local: Zone }

// It's 10:00 on Monday 4 January 2027 in Darwin.
pub fn new_shop() -> TestShop {
  local = tzdata.load("Australia/Darwin") else panic("no such zone")
  var shop = TestShop { now: Moment.from_seconds(1_799_022_600), local }
  for item in ["milk", "uht", "powder", "bread", "tea"] { shop.run("keeper", ["ITEM {item} x"]) }
  for name in everyone { shop.run("keeper", ["ENROL {name}"]) }

  shop
}

// Handles a line as talk.stet does, including the store's rules, and returns the reply.
pub fn TestShop.send(edit self, who: Name, line: Str) -> Text {
  var draft = copy @state, tx = saved_state.fake_tx("", @now)
  answer = @respond(edit draft, who, line) catch refusal { return refusal.wire().trim_end() }
  saved_state.run_rules(@state, draft, edit tx)
  expect tx.broken_rule is none
  @state = draft
  answer.wire().replace("\r\n", "\n").trim_end()
}

// Sends lines that all have to be accepted.
pub fn TestShop.run(edit self, who: Name, lines: [Str]) {
  for line in lines {
    answer = @send(who, line)
    expect not answer.starts_with("ERR")
  }
}

// Closes the open week, divides these arrivals, and confirms the result.
pub fn TestShop.deliver(edit self, arrivals: [Str]) {
  @run("keeper", ["CLOSE {@state.open_week}"])
  for arrival in arrivals { @run("keeper", ["ARRIVED {arrival}"]) }

  @run("keeper", ["PROPOSE"])
  @run("keeper", ["CONFIRM {@state.proposals_made}"])
}

// A household's order, without the summary that names the week.
pub fn TestShop.order_lines(edit self, name: Name) -> List<Text> { body_of(@send(name, "ORDER")) }

// A household's box, without the summary that names the proposal.
pub fn TestShop.box_lines(edit self, name: Str) -> List<Text> {
  body_of(@send("keeper", "BOX {name}"))
}

// The line about an item in a household's box, without its reasons.
pub fn TestShop.box_line(edit self, name: Str, item: Str) -> Text {
  lines = @box_lines(name)
  line = lines.first_where(line => line.starts_with("  {item}: ")) else panic("no such line")
  line.trim_prefix("  {item}: ")
}

fn body_of(reply: Str) -> List<Text> {
  reply.lines().filter(line => line.starts_with(" ")).map(line => copy line)
}

// Makes week 1's proposal break rule 3, as one that an earlier release saved may. No command can do
// that, so this edits the closed order behind the store's back. The household has to have nothing
// for the essential, and then seems to have listed a substitute that another box has two of.
pub fn TestShop.fake_breach_of_rule_3(edit self, name: Name, essential: Item, substitute: Item) {
  expect @state.closed_orders.update((1, name), it => it.set_substitutes(essential, [substitute]))
}

pub fn draft_for(state: State) -> Frozen<proposals.Draft> { Frozen.of(proposals.Job(state).run()) }

fn TestShop.respond(self, edit state: State, who: Name, line: Str) -> Reply {
  request = protocol.parse(line)
  if request is not :keeper_change(_) | :order_change(_) {
    weeks.catch_up(edit state, @now, @local)
  }

  match request {
    :public_query(query) => commands.public_query(state, query, @local)
    :keeper_change(change) => commands.keeper_change(edit state, change, @now, @local)
    :keeper_query(query) => commands.keeper_query(state, query, @local)
    :order_change(change) => commands.order_change(edit state, who, change, @now, @local)
    :household_query(query) => commands.household_query(state, who, query, @local)
    :propose => match proposals.begin(state) {
      :show | :bill_afresh => proposals.finish(edit state, none)
      :divide => proposals.finish(edit state, draft_for(state))
    }
    :help | :quit | :sign_in(_, _) | :keeper_sign_in(_) => panic("that needs a connection")
  }
}
